import ./cellar { Blend, Contents, Liters }
import ./model
import ./samples { cellar_of, house_red, merlot, syrah, tiny_cellar, white }

fn blockers_in(cellar: Cellar) -> List<Blocker> { find(cellar, 100_000) }

test "the harvest can't have more than the wine leaves, or than its own tanks hold" {
  cellar = cellar_of([(1000, :filled(merlot, 950)), (500, :clean), (500, :clean)])
  expect blockers_in(Cellar { ..cellar, room_needed: 1000 }) == []
  expect blockers_in(Cellar { ..cellar, room_needed: 1001 }) == [:no_layout_with_room]
  expect blockers_in(Cellar { ..cellar, room_needed: 1051 }) == [:too_little_space(1050)]
  expect blockers_in(Cellar { ..cellar, room_needed: 1001, smallest_harvest_tank: 501 })
    == [:too_little_space(1000)]
}

test "the pump may be too slow for a day's job, or for all of them" {
  expect blockers_in(cellar_of([(3000, :on_sediment(merlot, 2900, 100)), (3000, :clean)]))
    == [:too_large_to_rack(0, 2600)]
  expect blockers_in(cellar_of([(9000, :filled(merlot, 4000)), (4000, :clean)]))
    == [:too_far_to_settle(0, 4000)]
  row = List<(Liters, Contents)>.filled(4, (2000, :on_sediment(merlot, 1900, 0)))
  expect blockers_in(cellar_of(row + [(2000, :clean)])) == [:too_much_to_rack(7600)]
}

test "racking needs a tank that isn't taken by another wine" {
  cellar = cellar_of([(100, :on_sediment(merlot, 90, 5)), (1000, :filled(white, 900))])
  expect blockers_in(cellar) == [:nowhere_to_rack(0)]
}

test "a wine that fits no combination is given the nearest amounts that do" {
  cellar = cellar_of([(2000, :filled(white, 1200)), (1000, :clean), (500, :clean)])
  expect blockers_in(cellar)
    == [:no_combination(Lot { wines: [white], liters: 1200 }, [1000, 1350])]
}

test "two wines can't both have the only tank that fits them, unless they may be blended" {
  cellar = cellar_of([(500, :filled(merlot, 480)), (1000, :filled(syrah, 480))])
  expect blockers_in(Cellar { ..cellar, blends: [] }) == [:no_layout]
  expect blockers_in(cellar) == []
}

test "a blend of a blend joins all of their wines" {
  blends: List<Blend> = [
    Blend { wine: 4, parts: [house_red, white] },
    Blend { wine: house_red, parts: [merlot, syrah] },
  ]
  tanks = cellar_of([(9, :filled(merlot, 1)), (9, :filled(syrah, 2)), (9, :filled(white, 3))])
  cellar = Cellar { ..tanks, blends, wines: tanks.wines + ["Everything"] }
  expect lots_of(cellar) == [Lot { wines: [merlot, syrah, white], liters: 6 }]
}

// Small efforts are tried too, since giving up mustn't be taken for an answer.
test "no blocker is reported for a cellar that has a plan" (seed: u32) {
  set_time_limit(120s)
  cellar = tiny_cellar(seed)
  if [0, 1, 5, 40, 90, 100_000].any(effort => not find(cellar, effort).is_empty()) {
    expect not model.has_plan(cellar)
  }
}
