import ./moves { Choices }
import ./samples { Sketch, cellar_of, merlot, pump }

test "a wash that's spare before a tank is emptied is no use to it" {
  cellar = cellar_of([(100, :dirty(merlot)), (300, :dirty(merlot)), (200, :dirty(merlot))])
  var booked = Timetable(cellar)
  expect WashQueue(cellar, cellar.start, booked).late_room == 0

  // All three tanks are in use until the last day, which has two washes.
  for _ in cellar.workdays {
    _ = booked.book(cellar, [pump(0, 1, 1000), pump(1, 2, 1000)])
  }

  expect WashQueue(cellar, cellar.start, booked).late_room == 100
}

test "the estimate is exact if there's only one day" (sketch: Sketch) {
  var cellar = sketch.cellar(), effort = 100_000
  cellar.workdays.truncate(1)
  queue = WashQueue(cellar, cellar.start, Timetable(cellar))
  moves.for_each(cellar, cellar.start, Choices { breadth: :wide }, edit effort, move => {
    var after = copy cellar.start, booked = Timetable(cellar)
    if booked.book(cellar, move) is none { return }
    for step in move { expect steps.apply(cellar, edit after, step) succeeds }
    expect queue.late_room_after(cellar, move, cellar.start, after)
      == WashQueue(cellar, after, booked).late_room
  })
}
