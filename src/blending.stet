// Looks for plans that blend less, since one wine's need for a blend is no reason to blend another.
import ./approvals
import ./audit { Plan }
import ./batches
import ./cellar { Cellar }
import ./choice { Choice }
import ./idle_tanks
import ./planner
import ./preference

// Leaves out the blending that it can, and strikes the idle tanks out of each plan on the way.
pub fn reduced(cellar: Cellar, take choice: Choice, effort: Int) -> Choice {
  claim if (old choice).is_for(cellar) { result.is_for(cellar) }

  loop {
    var best = idle_tanks.struck_out(cellar, choice)
    for plan in plans_with_less(choice.cellar, choice.plan, effort) {
      // The offers come before blending in the order of preference.
      less_blended = idle_tanks.struck_out(cellar, Choice { ..choice, plan })
      if not preference.outranks(cellar, best.taken, less_blended.taken) { best = less_blended }
    }

    if best.taken == choice.taken { return best }
    choice = best  // With fewer tanks, the search may find less blending that it missed before.
  }
}

// Looks for a plan with only the rest of the blending, until there's no wine that it can leave out.
// It returns each one that it finds, so the last blends least.
fn plans_with_less(cellar: Cellar, first: Plan, effort: Int) -> List<Plan> {
  claim every plan in result { plan.is_for(cellar) }

  var used = approvals.used_by(cellar, first), plans = List<Plan>()
  loop {
    // The batches are small, since one search that fails holds up the rest of its batch.
    found = batches.first_found(approvals.stricter_than(cellar, used), batch_size: 4, stricter => {
      planner.propose(stricter, effort, :retry)
    })

    (failures, less_blended) = found else return plans
    plan = planner.audited(cellar, less_blended.daily_steps())

    // The approvals that couldn't be left out go to the back, to be tried again after the others.
    now = approvals.used_by(cellar, plan)
    used = Set.of(used[min(failures, used.size)..] + now).keys().filter(each => now.has(each))
    plans.push(plan)
  }
}
