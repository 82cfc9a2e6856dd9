import ./cellar { Blend, Contents, Liters }
import ./model
import ./planted { tight_cellar }
import ./samples {
  cellar_of, hire, house_red, merlot, syrah, tiny_cellar, tiny_cellar_with_blends,
  tiny_cellar_with_hires, white,
}

fn blockers_in(cellar: Cellar) -> List<Blocker> { find(cellar, 100_000) }

test "the harvest can't have more than the wine leaves, or than its own tanks hold" {
  cellar = cellar_of([(1000, :filled(merlot, 950)), (500, :clean), (500, :clean)])
  expect blockers_in(Cellar { ..cellar, room_needed: 1000 }) == []
  expect blockers_in(Cellar { ..cellar, room_needed: 1001 }) == [:no_layout_with_room]
  expect blockers_in(Cellar { ..cellar, room_needed: 1051 }) == [:too_little_space(1050)]
  expect blockers_in(Cellar { ..cellar, room_needed: 1001, smallest_harvest_tank: 501 })
    == [:too_little_space(1000)]
}

test "the pump may be too slow for a day's job, or for all of them" {
  expect blockers_in(cellar_of([(3000, :on_sediment(merlot, 2900, 100)), (3000, :clean)]))
    == [:too_large_to_rack(0, 2600)]
  expect blockers_in(cellar_of([(9000, :filled(merlot, 4000)), (4000, :clean)]))
    == [:too_far_to_settle(0, 4000)]
  row = List<(Liters, Contents)>.filled(4, (2000, :on_sediment(merlot, 1900, 0)))
  expect blockers_in(cellar_of(row + [(2000, :clean)])) == [:too_much_to_rack(7600)]
}

test "racking needs a tank that isn't taken by another wine" {
  cellar = cellar_of([(100, :on_sediment(merlot, 90, 5)), (1000, :filled(white, 900))])
  expect blockers_in(cellar) == [:nowhere_to_rack(0)]
}

test "a wine that fits no combination is given the nearest amounts that do" {
  cellar = cellar_of([(2000, :filled(white, 1200)), (1000, :clean), (500, :clean)])
  expect blockers_in(cellar)
    == [:no_combination(Lot { wines: [white], liters: 1200 }, [1000, 1350])]
}

test "two wines can't both have the only tank that fits them, unless they may be blended" {
  cellar = cellar_of([(500, :filled(merlot, 480)), (1000, :filled(syrah, 480))])
  expect blockers_in(Cellar { ..cellar, blends: [] }) == [:no_layout]
  expect blockers_in(cellar) == []
}

test "a blend of a blend joins all of their wines" {
  blends: List<Blend> = [
    Blend { wine: 4, parts: [house_red, white] },
    Blend { wine: house_red, parts: [merlot, syrah] },
  ]
  tanks = cellar_of([(9, :filled(merlot, 1)), (9, :filled(syrah, 2)), (9, :filled(white, 3))])
  cellar = Cellar { ..tanks, blends, wines: tanks.wines + ["Everything"] }
  expect lots_of(cellar) == [Lot { wines: [merlot, syrah, white], liters: 6 }]
}

// Small efforts are tried too, since giving up mustn't be taken for an answer.
test "no blocker is reported for a cellar that has a plan" (seed: u32) {
  set_time_limit(120s)
  cellar = tiny_cellar(seed)
  if [0, 1, 5, 40, 90, 100_000].any(effort => not find(cellar, effort).is_empty()) {
    expect not model.has_plan(cellar)
  }
}

test "no blocker is reported for a cellar whose blends overlap or nest, if it has a plan" {
  set_time_limit(120s)
  var blocked = 0
  for seed in 0..300 {
    cellar = tiny_cellar_with_blends(seed)
    if blockers_in(cellar).is_empty() { continue }
    expect (seed, model.has_plan(cellar)) == (seed, false)
    blocked += 1
  }

  expect blocked > 30
}

test "no blocker is reported for a tight cellar of real size that has a plan" {
  set_time_limit(120s)
  (tank_count, seeds) = each((4, 1000), (8, 500), (16, 200), (40, 40), (150, 5))
  for seed in 0..seeds {
    cellar = tight_cellar(seed, tank_count)
    for effort in [0, 300, 5000, 1_000_000] { expect (seed, find(cellar, effort)) == (seed, []) }
  }
}

// Otherwise the test above would pass even if a blocker were off by a liter.
test "one liter more of room, or less of pumping, blocks many of those cellars" {
  set_time_limit(120s)
  var found = List<Blocker>()
  for seed in 0..1000 {
    cellar = tight_cellar(seed, 4)
    found.append(blockers_in(Cellar { ..cellar, room_needed: cellar.room_needed + 1 }))
    found.append(blockers_in(Cellar { ..cellar, liters_per_day: cellar.liters_per_day - 1 }))
  }

  expect found.count(each => each is :too_little_space(_)) >= 10
  expect found.count(each => each is :no_layout_with_room) >= 10
  expect found.count(each => each is :too_much_to_rack(_)) >= 10
  expect found.count(each => each is :too_large_to_rack(_, _)) >= 10
}

test "a tank that goes back can take a wine while it's racked, but not on harvest day" {
  var cellar = cellar_of([(1000, :on_sediment(merlot, 950, 50)), (700, :clean), (700, :clean)])
  for id in [1, 2] { cellar.tanks[id].hire = hire(1, 3) }
  expect blockers_in(cellar) == []
  expect blockers_in(Cellar { ..cellar, room_needed: 51 }) == [:too_little_space(50)]

  cellar = Cellar { ..cellar, start: [:filled(merlot, 700), :clean, :clean] }
  expect blockers_in(cellar) == [:no_combination(Lot { wines: [merlot], liters: 700 }, [900])]
  cellar.tanks[1].hire = hire(1, none)
  expect blockers_in(cellar) == []
}

test "no blocker is reported for a cellar that has a plan with its hired tanks" {
  set_time_limit(120s)
  var blocked = 0
  for seed in 0..300 {
    cellar = tiny_cellar_with_hires(seed)
    if blockers_in(cellar).is_empty() { continue }
    expect (seed, model.has_plan(cellar)) == (seed, false)
    blocked += 1
  }

  expect blocked > 30
}
