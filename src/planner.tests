import ./model
import ./samples { house_red, tiny_cellar }

const test_effort = 3_000_000

// The search is allowed to miss a plan, but a change that makes it miss one of these is a setback.
test "in tiny cellars, it finds a plan exactly when trying everything does" {
  set_time_limit(120s)
  var plans = 0
  for seed in 0..400 {
    cellar = tiny_cellar(seed)
    is_planned = decide(cellar, test_effort) is :planned(_)
    expect (seed, is_planned) == (seed, model.has_plan(cellar))
    if is_planned { plans += 1 }
  }

  expect 100 < plans < 300
}

test "it never blends when the wines can be kept apart" {
  set_time_limit(120s)
  var blended_plans = 0
  for seed in 0..400 {
    cellar = tiny_cellar(seed)
    :planned(plan) = decide(cellar, test_effort) else continue
    if not plan.end.any(each => each.wine() == house_red) { continue }
    expect not model.has_plan(Cellar { ..cellar, blends: [] })
    blended_plans += 1
  }

  expect blended_plans > 5
}

test "a remedy that's offered really gives a plan" {
  set_time_limit(120s)
  var remedies = 0
  for seed in 0..400 {
    cellar = Cellar { ..tiny_cellar(seed), blends: [], workdays: [samples.september(1)] }
    :not_found(_, some(remedy)) = decide(cellar, test_effort) else continue
    remedies += 1
    expect model.has_plan(match remedy {
      :more_days(count) => Cellar { ..cellar, workdays: List.filled(count, cellar.harvest_day) }
      :higher_limits(liters, washes) => Cellar {
        ..cellar,
        liters_per_day: liters,
        washes_per_day: washes,
      }
    })
  }

  expect remedies > 5
}
