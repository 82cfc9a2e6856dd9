import random
import ./audit
import ./cellar { Liters, Tank }
import ./samples { Sketch, cellar_of, hire, house_red, merlot, pump, syrah, white }

const test_effort = 300_000

// Returns each day's steps, once they've passed the audit.
fn plan(cellar: Cellar, effort: Int = test_effort) -> List<List<Step>>? {
  :found(proposal) = run(cellar, effort) else return none
  expect audit.check(cellar, proposal.days) succeeds
  proposal.days
}

test "a cellar that's ready needs no work" {
  expect plan(cellar_of([(1000, :filled(merlot, 900)), (500, :clean)])) == []
}

test "a half-empty tank goes into smaller ones that it fills" {
  cellar = cellar_of([(2000, :filled(merlot, 1400)), (1000, :clean), (800, :clean), (500, :clean)])
  expect plan(cellar) == [[pump(0, 1, 950), pump(0, 3, 450), :wash(0)]]
}

test "a wine that fits no other tank is racked out and back on one day" {
  cellar = cellar_of([(1000, :on_sediment(merlot, 950, 50)), (3000, :clean)])
  expect plan(cellar) == [[pump(0, 1, 950), :drain(0), :wash(0), pump(1, 0, 950), :wash(1)]]
}

test "two wines swap tanks through a third" {
  cellar = cellar_of([(600, :filled(merlot, 500)), (550, :filled(syrah, 540)), (5000, :clean)])
  days = plan(cellar) else panic("there's a plan")
  expect audit.check(cellar, days).end[..2] == [:filled(syrah, 540), :filled(merlot, 500)]

  expect plan(Cellar { ..cellar, liters_per_day: 1539, blends: [] }) is none
}

test "one empty tank is passed down a row of wines, a day for each" {
  lees = [merlot, syrah, white].map(wine => (Liters(1500), Contents.on_sediment(wine, 1400, 50)))
  days = plan(cellar_of(lees + [(1500, :clean)])) else panic("there's a plan")
  expect days.map(day => liters_pumped(day)) == [1400, 1400, 1400]
  expect plan(cellar_of(lees + lees[..1] + [(1500, :clean)])) is none
}

test "a wine that's fine where it is moves, to free a tank for the harvest" {
  tanks = cellar_of([(2000, :filled(merlot, 1900)), (1000, :clean), (1000, :clean)])
  expect plan(Cellar { ..tanks, room_needed: 2000 }) == []
  expect plan(Cellar { ..tanks, room_needed: 2000, smallest_harvest_tank: 1500 })
    == [[pump(0, 1, 1000), pump(0, 2, 900), :wash(0)]]
}

test "whatever is proposed passes the audit" (sketch: Sketch) {
  cellar = sketch.cellar()
  if run(cellar, 20_000) is :found(proposal) { expect audit.check(cellar, proposal.days) succeeds }
}

test "a tank with a floating lid is racked over several days" {
  var cellar = cellar_of([(5000, :on_sediment(merlot, 4900, 100)), (5000, :clean)])
  expect plan(cellar) is none

  for edit tank in cellar.tanks { tank.minimum = 500 }
  expect plan(cellar)?.map(day => liters_pumped(day)) == [2000, 2000, 900]
}

test "a plan that needs one blend doesn't take another as a shortcut" {
  cellar = cellar_of([
    (600, :filled(merlot, 500)),
    (550, :filled(syrah, 540)),
    (5000, :clean),
    (100, :filled(merlot, 5)),
    (100, :filled(syrah, 88)),
  ])
  days = plan(cellar) else panic("there's a plan")
  end = audit.check(cellar, days).end
  expect end.sum(each => if each.wine() == house_red { each.level() } else { 0 }) <= 100
}

// The first tank is the only one that's large enough for the harvest, and only the second can take
// its wine. Both have floating lids. The small tanks need no work.
fn with_slow_tank(liters: Liters, liters_per_day: Liters, small_tanks: Size) -> Cellar {
  var tanks: List<(Liters, Contents)> = [(50_000, :filled(house_red, liters)), (45_000, :clean)]
  for id in 0..small_tanks {
    size = 2000 + 10 * id
    tanks.push((size, if id % 4 == 0 { :clean } else { :filled(id % 3, size - 10) }))
  }

  var cellar = cellar_of(tanks)
  for id in 0..2 { cellar.tanks[id].minimum = 500 }
  Cellar {
    ..cellar,
    blends: [],
    workdays: List.filled(liters.ceil_div(liters_per_day), cellar.workdays[0]),
    room_needed: 50_000,
    smallest_harvest_tank: 50_000,
    liters_per_day,
  }
}

test "a tank with a floating lid is emptied for the harvest over three days" {
  days = plan(with_slow_tank(30_000, liters_per_day: 10_000, small_tanks: 20))
  expect days?.map(day => liters_pumped(day)) == [10_000, 10_000, 10_000]
}

test "a tank that takes days to empty is freed for the harvest, with no day to spare" (seed: u32) {
  var rng = random.new(seed)
  (liters, liters_per_day) = (rng.between(10_000, 45_000), rng.between(1000, 15_000))
  var cellar = with_slow_tank(liters, liters_per_day, rng.below(30))

  // The wine may have to go into ordinary tanks, and fill one on each day.
  if rng.chance(0.5) {
    count = cellar.workdays.size
    size = liters.ceil_div(count)
    ordinary = Tank { name: "T", capacity: size, minimum: size * 9 / 10 }
    cellar = Cellar {
      ..cellar,
      tanks: cellar.tanks[..1] + List.filled(count, ordinary) + cellar.tanks[2..],
      start: cellar.start[..1] + List.filled(count, Contents.clean) + cellar.start[2..],
    }
  } else if rng.chance(0.5) {
    cellar.smallest_harvest_tank = 45_000  // Then the harvest has less room until the last day.
  }

  expect plan(cellar) is not none
}

fn Cellar.add_tank(edit self, capacity: Int, percent: Int, contents: Contents) {
  tank = Tank { name: "T{@tanks.size}", capacity, minimum: capacity * percent / 100 }
  self = Cellar { ..self, tanks: @tanks + [tank], start: @start + [contents] }
}

fn largest_dirty_tanks(cellar: Cellar, count: Size) -> Int {
  dirty = cellar.tank_ids().filter(id => cellar.start[id] is :dirty(_))
  dirty.map(id => Int(cellar.tanks[id].capacity)).sorted().last_items(count).sum()
}

// The harvest needs every large tank, and as many small ones as there's then time to wash. Each
// large tank's wine fits under a floating lid. The remnants offer many moves that don't help.
fn short_of_washes(edit rng: random.Rng) -> Cellar {
  (large_tanks, days) = (rng.between(1, 3), rng.between(1, 3))
  var cellar = Cellar { ..cellar_of([]), blends: [] }
  cellar.workdays.truncate(days)
  cellar.liters_per_day = 30_000 * large_tanks.ceil_div(days)
  cellar.washes_per_day = large_tanks.ceil_div(days) + rng.below(2)
  for wine in 0..large_tanks {
    size = rng.between(8000, 30_000)
    cellar.add_tank(size, 95, :filled(wine, size))
    cellar.add_tank(31_000 + size, 20, :filled(wine, 31_000))
    cellar.room_needed += size
  }

  washes = cellar.washes_per_day * days
  for _ in 0..washes + rng.below(30) { cellar.add_tank(rng.between(2000, 3500), 95, :dirty(none)) }
  for id in 0..rng.between(8, 15) {
    cellar.add_tank(400 + 100 * id, 20, :filled(house_red, 200 + 50 * id))
  }

  cellar.room_needed += largest_dirty_tanks(cellar, washes - large_tanks)
  cellar
}

test "large tanks are emptied when there's no time to wash many small ones" (seed: u32) {
  var rng = random.new(seed)
  expect plan(short_of_washes(edit rng)) is not none
}

test "a large tank is emptied even if the small ones are only a liter short" (seed: u32) {
  var rng = random.new(seed), cellar = short_of_washes(edit rng)
  cellar.room_needed = largest_dirty_tanks(cellar, cellar.washes_per_day * cellar.workdays.size) + 1
  expect plan(cellar) is not none
}

test "a large tank's wine goes into clean tanks if there's no time to wash others" (seed: u32) {
  set_time_limit(120s)
  var rng = random.new(seed), cellar = short_of_washes(edit rng)

  // The first wine's floating lid is now at the top, so it needs tanks that the harvest can't use.
  liters = cellar.start[0].level()
  cellar.start[1] = :filled(0, cellar.tanks[1].capacity)
  cellar.smallest_harvest_tank = 2000
  count = liters.ceil_div(1000)
  for _ in 0..count { cellar.add_tank(liters.ceil_div(count), 95, :clean) }
  expect plan(cellar, effort: 20_000_000) is not none  // The program has ten times as much.
}

test "a wine waits overnight in a hired tank, which then goes back washed" {
  var cellar = cellar_of([(1500, :on_sediment(merlot, 1400, 50)), (1500, :clean)])
  cellar.tanks[1].hire = hire(2, 3)
  expect plan(cellar) == [[], [pump(0, 1, 1400), :drain(0), :wash(0)], [pump(1, 0, 1400), :wash(1)]]

  cellar.tanks[1].hire = hire(2, 2)
  expect plan(cellar) is none
}

test "hired tanks of one size aren't interchangeable if their dates differ" {
  lees = [merlot, syrah].map(wine => (Liters(1000), Contents.on_sediment(wine, 950, 50)))
  var cellar = cellar_of(lees + [(5000, :clean), (5000, :clean)])
  cellar.tanks[2].hire = hire(1, 1)
  cellar.tanks[3].hire = hire(3, 3)
  expect plan(cellar)?.map(day => liters_pumped(day)) == [1900, 0, 1900]
}

// Each wine can go into the hired tank on one day, and back on the next.
test "many wines take turns in one hired tank, which has to go back" {
  set_time_limit(120s)
  for seed in 0..60 {
    var rng = random.new(seed), cellar = Cellar { ..cellar_of([]), blends: [] }
    for id in 0..45 {
      size = rng.between(1000, 20_000)
      (wine, liters) = (rng.below(20), size - size / 50)
      cellar.add_tank(
        size,
        95,
        if id < 14 { :on_sediment(wine, liters, size / 60) } else { :filled(wine, liters) },
      )
    }

    cellar.liters_per_day = cellar.tanks[..14].map(tank => tank.capacity).max() else 0
    cellar.workdays = samples.september(1).through(samples.september(30))
    cellar.add_tank(cellar.liters_per_day, 0, :clean)
    cellar.tanks[45].hire = hire(2, 29)
    expect (seed, plan(cellar, effort: 1_000_000) is not none) == (seed, true)
  }
}
