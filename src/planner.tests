import random
import ./cellar { Blend, WineId }
import ./model
import ./planted { tight_cellar }
import ./samples {
  house_red, merlot, syrah, tiny_cellar, tiny_cellar_with_blends, tiny_cellar_with_hires, white,
}

const test_effort = 3_000_000

// The search is allowed to miss a plan, but a change that makes it miss one of these is a setback.
test "in tiny cellars, it finds a plan exactly when trying everything does" {
  set_time_limit(120s)
  var plans = 0
  for seed in 0..400 {
    cellar = tiny_cellar(seed)
    is_planned = decide(cellar, test_effort) is :planned(_)
    expect (seed, is_planned) == (seed, model.has_plan(cellar))
    if is_planned { plans += 1 }
  }

  expect 100 < plans < 300
}

test "with tanks left alone, it finds a plan exactly when trying everything does" {
  set_time_limit(120s)
  var plans = 0
  for seed in 0..400 {
    cellar = Cellar { ..tiny_cellar(seed), room_needed: seed % 3 }
    left = cellar.tank_ids().filter(id => id == seed % 5 or id == seed % 7)
    is_planned = decide(cellar.leaving(Set.of(left)), test_effort) is :planned(_)
    expect (seed, is_planned) == (seed, model.has_plan(cellar, left))
    if is_planned and not left.is_empty() { plans += 1 }
  }

  expect 50 < plans < 300
}

test "it never blends when the wines can be kept apart" {
  set_time_limit(120s)
  var blended_plans = 0
  for seed in 0..400 {
    cellar = tiny_cellar(seed)
    :planned(plan) = decide(cellar, test_effort) else continue
    if not plan.end.any(each => each.wine() == house_red) { continue }
    expect not model.has_plan(Cellar { ..cellar, blends: [] })
    blended_plans += 1
  }

  expect blended_plans > 5
}

fn least_blended(cellar: Cellar, effort: Int) -> Plan? {
  :planned(first) = decide(cellar, effort) else return none
  with_less_blending(cellar, first, effort).last() else first
}

// Each wine that the plan puts into a blend, with that blend.
fn blendings(cellar: Cellar, plan: Plan) -> List<(WineId, WineId)> {
  var contents = copy cellar.start, found = List<(WineId, WineId)>()
  for step in plan.days.flat_map(day => day.steps) {
    wines = step.tanks().filter_map(id => contents[id].wine())
    steps.apply(cellar, edit contents, step)
    :pump(pump) = step else continue
    mix = contents[pump.target].wine() else panic("the tank has just been filled")
    for wine in wines {
      if wine != mix { found.push_unique((wine, mix)) }
    }
  }

  found
}

fn approving_only(cellar: Cellar, kept: [(WineId, WineId)]) -> Cellar {
  var stricter = copy cellar
  stricter.blends = cellar.blends.map(blend => {
    Blend { ..blend, parts: blend.parts.filter(wine => kept.has((wine, blend.wine))) }
  })

  stricter
}

test "a wine only goes into a blend if the plan's other blending isn't enough" {
  set_time_limit(120s)
  of_all_three = Blend { wine: house_red, parts: [merlot, syrah, white] }
  var plans = 0, missed = List<Int>()
  for seed in 0..4000 {
    unblended = Cellar { ..tiny_cellar(seed), blends: [] }
    if blockers.find(unblended, test_effort).is_empty() { continue }
    for cellar in [tiny_cellar_with_blends(seed), Cellar { ..unblended, blends: [of_all_three] }] {
      plan = least_blended(cellar, test_effort) else continue
      made = blendings(cellar, plan)
      if made.size <= 2 { continue }
      plans += 1
      for left_out in made {
        stricter = approving_only(cellar, made.filter(each => each != left_out))
        if not model.has_plan(stricter) { continue }
        expect decide(stricter, test_effort) is not :planned(_)
        missed.push_unique(seed)
      }
    }
  }

  // The search misses the plan with less blending for these two, even if it's given no other.
  expect missed == [2102, 3258]
  expect plans > 30
}

fn approved(cellar: Cellar) -> List<(WineId, WineId)> {
  cellar.blends.flat_map(blend => blend.parts.map(wine => (wine, blend.wine)))
}

// A crowded cellar whose part-full tanks often have to be blended, with many ways to do it.
fn remnants(seed: Int) -> Cellar {
  var rng = random.new(seed), tanks = List<(Liters, Contents)>()
  wines = List<WineId>.filled_by(rng.between(4, 7), wine => wine)
  for wine in wines + rng.sample(wines, 3) {
    size = 500 * rng.between(1, 6)
    tanks.push((size, :filled(wine, if rng.chance(0.7) { size } else { rng.between(50, size) })))
  }

  tanks.push((500 * rng.between(1, 6), :clean))
  Cellar {
    ..samples.cellar_of(tanks),
    wines: List.filled_by(wines.size + 4, wine => "W{wine}"),
    blends: List.filled_by(4, at => Blend { wine: wines.size + at, parts: rng.sample(wines, 3) }),
    liters_per_day: 3000,
  }
}

// The effort is low, so that these searches run out of it as those of a large cellar do.
test "in crowded cellars, no plan is found with just the rest of a plan's blending" {
  set_time_limit(120s)
  effort = 100_000
  var sizes = List<Int>()
  for seed in 0..300 {
    cellar = if seed % 3 == 0 { tight_cellar(seed, 8 + seed % 7) } else { remnants(seed) }
    plan = least_blended(cellar, effort) else continue
    made = blendings(cellar, plan)
    sizes.push(made.size)
    if made.is_empty() { continue }

    // The other wines keep to the blends that they're in, or may go into any of theirs.
    var rests = made.map(left_out => made.filter(each => each != left_out))
    held = cellar.start.filter_map(each => each.wine())
    unblended = held.filter(wine => made.all(each => each.0 != wine))
    for wine in held.filter(wine => not unblended.has(wine)) {
      rests.push_unique(
        approved(cellar).filter(each => each.0 != wine and not unblended.has(each.0))
      )
    }

    for stricter in rests.map(rest => approving_only(cellar, rest))
        + [Cellar { ..cellar, blends: [] }] {
      is_planned = decide(stricter, effort) is :planned(_)
      expect (seed, is_planned) == (seed, false)
    }
  }

  expect sizes.count(size => size > 4) > 10
}

test "a remedy that's offered really gives a plan" {
  set_time_limit(120s)
  var remedies = 0
  for seed in 0..400 {
    cellar = Cellar { ..tiny_cellar(seed), blends: [], workdays: [samples.september(1)] }
    :not_found(_, some(remedy)) = decide(cellar, test_effort) else continue
    remedies += 1
    expect model.has_plan(match remedy {
      :more_days(count) => Cellar { ..cellar, workdays: List.filled(count, cellar.harvest_day) }
      :higher_limits(liters, washes) => Cellar {
        ..cellar,
        liters_per_day: liters,
        washes_per_day: washes,
      }
    })
  }

  expect remedies > 5
}

test "it finds plans that need blends that overlap or nest" {
  set_time_limit(120s)
  var plans = 0, missed = List<Int>()
  for seed in 0..1000 {
    if blockers.find(tiny_cellar(seed), test_effort).is_empty() { continue }
    cellar = tiny_cellar_with_blends(seed)
    verdict = decide(cellar, test_effort)
    if verdict is :impossible(_) { continue }  // blockers.tests compares these with the model.
    if verdict is :planned(_) {
      expect model.has_plan(cellar)
      plans += 1
    } else if model.has_plan(cellar) {
      missed.push(seed)
    }
  }

  // This one begins by blending in a liter or two, only so that the result may join another blend.
  // The search never stops a pump before a tank is empty, full or at its minimum.
  expect missed == [428]
  expect plans > 10
}

test "a tight cellar of real size that has a plan is never called impossible" (seed: u32) {
  set_time_limit(120s)
  expect decide(tight_cellar(seed, 6 + seed % 25), 300_000) is not :impossible(_)
}

test "with hired tanks, it finds a plan exactly when trying everything does" {
  set_time_limit(120s)
  var plans = 0
  for seed in 0..150 {
    cellar = tiny_cellar_with_hires(seed)
    is_planned = decide(cellar, test_effort) is :planned(_)
    expect (seed, is_planned) == (seed, model.has_plan(cellar))
    if is_planned { plans += 1 }
  }

  expect 50 < plans < 100
}

test "extra days come at the end, and move no hired tank's dates" {
  var cellar = samples.cellar_of([(1000, :on_sediment(merlot, 950, 50)), (1000, :clean)])
  cellar.tanks[1].hire = samples.hire(3, 3)
  cellar.washes_per_day = 1
  expect decide(cellar, test_effort) is :not_found(_, some(:higher_limits(2000, 2)))

  // A tank that stays can still be used on the extra days.
  cellar.tanks[1].hire = samples.hire(3, none)
  cellar.room_needed = 1000
  cellar.workdays.truncate(2)
  expect decide(cellar, test_effort) is :not_found(_, some(:more_days(3)))
}
