import ./model
import ./samples { tiny_cellar }

const test_effort = 3_000_000

// The search is allowed to miss a plan, but a change that makes it miss one of these is a setback.
test "in tiny cellars, it finds a plan exactly when trying everything does" {
  set_time_limit(120s)
  var plans = 0
  for seed in 0..400 {
    cellar = Cellar { ..tiny_cellar(seed), blends: [] }
    is_planned = decide(cellar, test_effort) is :planned(_)
    expect (seed, is_planned) == (seed, model.has_plan(cellar))
    if is_planned { plans += 1 }
  }

  expect 100 < plans < 300
}
