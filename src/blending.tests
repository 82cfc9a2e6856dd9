import random
import ./blockers
import ./cellar { Blend, Contents, Liters, WineId }
import ./choice { blend_or_hire, hired_for, topping_up }
import ./model
import ./planted { tight_cellar }
import ./samples { house_red, merlot, syrah, tiny_cellar, tiny_cellar_with_blends, white }
import ./steps

const test_effort = 3_000_000

fn least_blended(cellar: Cellar, effort: Int) -> Plan? {
  :planned(first) = planner.decide(cellar, effort) else return none
  plans_with_less(cellar, first, effort).last() else first
}

// Each wine that the plan puts into a blend, with that blend.
fn blendings(cellar: Cellar, plan: Plan) -> List<(WineId, WineId)> {
  var contents = copy cellar.start, found = List<(WineId, WineId)>()
  for step in plan.days.flat_map(day => day.steps) {
    wines = step.tanks().filter_map(id => contents[id].wine())
    steps.apply(cellar, edit contents, step)
    :pump(pump) = step else continue
    mix = contents[pump.target].wine() else panic("the tank has just been filled")
    for wine in wines {
      if wine != mix { found.push_unique((wine, mix)) }
    }
  }

  found
}

fn approving_only(cellar: Cellar, kept: [(WineId, WineId)]) -> Cellar {
  var stricter = copy cellar
  stricter.blends = cellar.blends.map(blend => {
    Blend { ..blend, parts: blend.parts.filter(wine => kept.has((wine, blend.wine))) }
  })

  stricter
}

test "a wine only goes into a blend if the plan's other blending isn't enough" {
  set_time_limit(120s)
  of_all_three = Blend { wine: house_red, parts: [merlot, syrah, white] }
  var plans = 0, missed = List<Int>()
  for seed in 0..4000 {
    unblended = Cellar { ..tiny_cellar(seed), blends: [] }
    if blockers.find(unblended, test_effort).is_empty() { continue }
    for cellar in [tiny_cellar_with_blends(seed), Cellar { ..unblended, blends: [of_all_three] }] {
      plan = least_blended(cellar, test_effort) else continue
      made = blendings(cellar, plan)
      if made.size <= 2 { continue }
      plans += 1
      for left_out in made {
        stricter = approving_only(cellar, made.filter(each => each != left_out))
        if not model.has_plan(stricter) { continue }
        expect planner.decide(stricter, test_effort) is not :planned(_)
        missed.push_unique(seed)
      }
    }
  }

  // The search misses the plan with less blending for these two, even if it's given no other.
  expect missed == [2102, 3258]
  expect plans > 30
}

fn approved(cellar: Cellar) -> List<(WineId, WineId)> {
  cellar.blends.flat_map(blend => blend.parts.map(wine => (wine, blend.wine)))
}

// A crowded cellar whose part-full tanks often have to be blended, with many ways to do it.
fn remnants(seed: Int) -> Cellar {
  var rng = random.new(seed), tanks = List<(Liters, Contents)>()
  wines = List<WineId>.filled_by(rng.between(4, 7), wine => wine)
  for wine in wines + rng.sample(wines, 3) {
    size = 500 * rng.between(1, 6)
    tanks.push((size, :filled(wine, if rng.chance(0.7) { size } else { rng.between(50, size) })))
  }

  tanks.push((500 * rng.between(1, 6), :clean))
  Cellar {
    ..samples.cellar_of(tanks),
    wines: List.filled_by(wines.size + 4, wine => "W{wine}"),
    blends: List.filled_by(4, at => Blend { wine: wines.size + at, parts: rng.sample(wines, 3) }),
    liters_per_day: 3000,
  }
}

// The effort is low, so that these searches run out of it as those of a large cellar do.
test "in crowded cellars, no plan is found with just the rest of a plan's blending" {
  set_time_limit(120s)
  effort = 100_000
  var sizes = List<Int>()
  for seed in 0..300 {
    cellar = if seed % 3 == 0 { tight_cellar(seed, 8 + seed % 7) } else { remnants(seed) }
    plan = least_blended(cellar, effort) else continue
    made = blendings(cellar, plan)
    sizes.push(made.size)
    if made.is_empty() { continue }

    // The other wines keep to the blends that they're in, or may go into any of theirs.
    var rests = made.map(left_out => made.filter(each => each != left_out))
    held = cellar.start.filter_map(each => each.wine())
    unblended = held.filter(wine => made.all(each => each.0 != wine))
    for wine in held.filter(wine => not unblended.has(wine)) {
      rests.push_unique(
        approved(cellar).filter(each => each.0 != wine and not unblended.has(each.0))
      )
    }

    for stricter in rests.map(rest => approving_only(cellar, rest))
        + [Cellar { ..cellar, blends: [] }] {
      is_planned = planner.decide(stricter, effort) is :planned(_)
      expect (seed, is_planned) == (seed, false)
    }
  }

  expect sizes.count(size => size > 4) > 10
}

test "a plan that hires nothing isn't given up for one that hires and blends less" {
  cellar = blend_or_hire(each(0, 400))
  blended = hired_for(cellar, topping_up())
  expect plans_with_less(blended.cellar, blended.plan, test_effort).size == 1
  expect reduced(cellar, blended, test_effort).taken == []
}
