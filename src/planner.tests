import ./model
import ./planted { tight_cellar }
import ./samples { house_red, merlot, tiny_cellar, tiny_cellar_with_blends, tiny_cellar_with_hires }

const test_effort = 3_000_000

// The search is allowed to miss a plan, but a change that makes it miss one of these is a setback.
test "in tiny cellars, it finds a plan exactly when trying everything does" {
  set_time_limit(120s)
  var plans = 0
  for seed in 0..400 {
    cellar = tiny_cellar(seed)
    is_planned = decide(cellar, test_effort) is :planned(_)
    expect (seed, is_planned) == (seed, model.has_plan(cellar))
    if is_planned { plans += 1 }
  }

  expect 100 < plans < 300
}

test "with tanks left alone, it finds a plan exactly when trying everything does" {
  set_time_limit(120s)
  var plans = 0
  for seed in 0..400 {
    cellar = Cellar { ..tiny_cellar(seed), room_needed: seed % 3 }
    left = cellar.tank_ids().filter(id => id == seed % 5 or id == seed % 7)
    is_planned = decide(cellar.leaving(Set.of(left)), test_effort) is :planned(_)
    expect (seed, is_planned) == (seed, model.has_plan(cellar, left))
    if is_planned and not left.is_empty() { plans += 1 }
  }

  expect 50 < plans < 300
}

test "it never blends when the wines can be kept apart" {
  set_time_limit(120s)
  var blended_plans = 0
  for seed in 0..400 {
    cellar = tiny_cellar(seed)
    :planned(plan) = decide(cellar, test_effort) else continue
    if not plan.end.any(each => each.wine() == house_red) { continue }
    expect not model.has_plan(Cellar { ..cellar, blends: [] })
    blended_plans += 1
  }

  expect blended_plans > 5
}

test "a remedy that's offered really gives a plan" {
  set_time_limit(120s)
  var remedies = 0
  for seed in 0..400 {
    cellar = Cellar { ..tiny_cellar(seed), blends: [], workdays: [samples.september(1)] }
    :not_found(_, some(remedy)) = decide(cellar, test_effort) else continue
    remedies += 1
    expect model.has_plan(match remedy {
      :more_days(count) => Cellar { ..cellar, workdays: List.filled(count, cellar.harvest_day) }
      :higher_limits(liters, washes) => Cellar {
        ..cellar,
        liters_per_day: liters,
        washes_per_day: washes,
      }
    })
  }

  expect remedies > 5
}

test "it finds plans that need blends that overlap or nest" {
  set_time_limit(120s)
  var plans = 0, missed = List<Int>()
  for seed in 0..1000 {
    if blockers.find(tiny_cellar(seed), test_effort).is_empty() { continue }
    cellar = tiny_cellar_with_blends(seed)
    verdict = decide(cellar, test_effort)
    if verdict is :impossible(_) { continue }  // blockers.tests compares these with the model.
    if verdict is :planned(_) {
      expect model.has_plan(cellar)
      plans += 1
    } else if model.has_plan(cellar) {
      missed.push(seed)
    }
  }

  // This one begins by blending in a liter or two, only so that the result may join another blend.
  // The search never stops a pump before a tank is empty, full or at its minimum.
  expect missed == [428]
  expect plans > 10
}

test "a tight cellar of real size that has a plan is never called impossible" (seed: u32) {
  set_time_limit(120s)
  expect decide(tight_cellar(seed, 6 + seed % 25), 300_000) is not :impossible(_)
}

test "with hired tanks, it finds a plan exactly when trying everything does" {
  set_time_limit(120s)
  var plans = 0
  for seed in 0..150 {
    cellar = tiny_cellar_with_hires(seed)
    is_planned = decide(cellar, test_effort) is :planned(_)
    expect (seed, is_planned) == (seed, model.has_plan(cellar))
    if is_planned { plans += 1 }
  }

  expect 50 < plans < 100
}

test "extra days come at the end, and move no hired tank's dates" {
  var cellar = samples.cellar_of([(1000, :on_sediment(merlot, 950, 50)), (1000, :clean)])
  cellar.tanks[1].hire = samples.hire(3, 3)
  cellar.washes_per_day = 1
  expect decide(cellar, test_effort) is :not_found(_, some(:higher_limits(2000, 2)))

  // A tank that stays can still be used on the extra days.
  cellar.tanks[1].hire = samples.hire(3, none)
  cellar.room_needed = 1000
  cellar.workdays.truncate(2)
  expect decide(cellar, test_effort) is :not_found(_, some(:more_days(3)))
}
