import random
import ./cellar { Contents, Liters }
import ./samples { cellar_of, hire, merlot, pump }

// It has three days, each of 2,000 L and two washes. A timetable doesn't look inside the tanks.
fn roomy() -> Cellar {
  cellar_of(List<(Liters, Contents)>.filled(8, (5000, :clean)))
}

test "a job waits for the pump, and a later one may overtake it unless they share a tank" {
  (a, b, c, d) = (pump(0, 1, 1500), pump(2, 3, 1000), pump(3, 4, 500), pump(5, 6, 500))
  expect lay_out(roomy(), [[a], [b], [c], [d]], []) == [[a, d], [b, c]]
}

test "a job is never split over a night" {
  expect lay_out(roomy(), [[pump(0, 1, 1001), pump(1, 0, 1000)]], []) is none
}

test "idle tanks are washed ahead of the job that needs them" {
  fill = [pump(0, 1, 1), pump(0, 2, 1), pump(0, 3, 1)]
  expect lay_out(roomy(), [[:wash(1), :wash(2), :wash(3), fill[0], fill[1], fill[2]]], [])
    == [[:wash(1), :wash(2)], [:wash(3), fill[0], fill[1], fill[2]]]
}

test "a tank isn't washed before it's emptied" {
  job: List<Step> = [pump(0, 1, 1000), :wash(0), pump(1, 0, 1000)]
  expect lay_out(roomy(), [[pump(2, 3, 1)], job], []) == [[pump(2, 3, 1)], job]
}

test "extras are dropped when the days run out, but jobs aren't" {
  washes: List<Step> = List.filled_by(7, id => Step.wash(id))
  expect lay_out(roomy(), [], washes)?.size == 3
  expect lay_out(roomy(), washes.map(step => List.filled(1, step)), []) is none
}

test "the job that tops up an underfilled tank can't wait for another day" {
  job: List<Step> = [:wash(1), :wash(2), :wash(3), pump(0, 1, 1)]
  var urgent = roomy()
  expect lay_out(urgent, [job], []) is not none
  urgent = Cellar { ..urgent, start: [Contents.filled(merlot, 1)] + urgent.start[1..] }
  expect lay_out(urgent, [job], []) is none
}

test "the washable tanks are those that a wash can be booked for" (seed: u32) {
  cellar = roomy()
  var rng = random.new(seed), timetable = Timetable(cellar), tanks = cellar.tank_ids()
  for _ in 0..rng.below(8) {
    rng.shuffle(edit tanks)
    job: List<Step> = [pump(tanks[0], tanks[1], rng.between(1, 2000)), :wash(tanks[0])]
    _ = timetable.book(cellar, job[..rng.between(1, 2)])
  }

  washable = timetable.washable(cellar, tanks)
  for tank in tanks {
    is_booked = timetable.book(cellar, [:wash(tank)]) is not none
    expect washable.has(tank) == is_booked
  }
}

// Tank 7 is hired.
fn hiring(from: Int, until: Int?) -> Cellar {
  var cellar = roomy()
  cellar.tanks[7].hire = hire(from, until)
  cellar
}

fn out_and_back() -> List<Step> { [pump(0, 7, 500), :wash(0), pump(7, 0, 500)] }

test "a job waits for a hired tank to arrive, but not for one that has gone" {
  job = out_and_back()
  expect lay_out(hiring(3, none), [job], []) == [[], [], job]
  expect lay_out(hiring(1, 2), [[pump(0, 1, 2000)], job], [])
    == [[pump(0, 1, 2000)], job + [:wash(7)]]
  expect lay_out(hiring(1, 1), [[pump(0, 1, 2000)], job], []) is none
}

test "a tank that goes back keeps a wash, which later jobs can't take" {
  job = out_and_back()
  other: List<Step> = [:wash(1), pump(2, 1, 1)]
  expect lay_out(hiring(1, 1), [job, other], []) == [job + [:wash(7)], other]
  expect lay_out(hiring(1, 2), [job, other], []) == [job + other, [:wash(7)]]
  expect lay_out(Cellar { ..hiring(1, 1), washes_per_day: 1 }, [job], []) is none
}

test "a tank that goes back keeps the pumping that will empty it" {
  (out, other, back) = (pump(0, 7, 1000), pump(1, 2, 1), pump(7, 0, 1000))
  expect lay_out(hiring(1, 1), [[out], [back], [other]], []) == [[out, back, :wash(7)], [other]]
  expect lay_out(hiring(1, 1), [[out], [other]], []) is none
}
