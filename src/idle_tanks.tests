import ./cellar { Tank }
import ./samples { cellar_of, hire, merlot, offered, pump }

test "a tank that the plan has no use for isn't hired" {
  var cellar = offered([(100, 1), (1000, 1), (300, 5), (200, 2)])
  for offer in [2, 3] {
    cellar.offers[offer].hire = hire(1, none, cellar.offers[offer].price())
  }

  cellar.room_needed = 200
  all = cellar.offer_ids()
  plan = audit.check(cellar.hiring(all), [
    [pump(0, 2, 950), :drain(0), :wash(0), pump(2, 0, 950), :wash(2)],
  ])
  expect struck_out(cellar, Choice { taken: all, cellar: cellar.hiring(all), plan }).taken == [1, 3]
}

test "a tank that only takes wine and gives it back isn't hired, and its wash goes to another" {
  cellar = Cellar {
    ..cellar_of([(1000, :filled(merlot, 1000)), (500, :dirty(none))]),
    workdays: [samples.september(1)],
    washes_per_day: 1,
    offers: [Tank { name: "H", capacity: 150, minimum: 0, hire: hire(1, 1, 400) }],
  }

  hired = cellar.hiring([0])
  plan = audit.check(hired, [[pump(0, 2, 150), pump(2, 0, 150), :wash(2)]])
  choice = struck_out(cellar, Choice { taken: [0], cellar: hired, plan })
  expect choice.taken == [] and choice.plan.days.map(day => day.steps) == [[:wash(1)]]
}
