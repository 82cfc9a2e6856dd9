// Decides for one set of tanks: a plan that has passed the audit, or what blocked one.
import ./approvals
import ./audit { Plan }
import ./batches
import ./blockers { Blocker }
import ./cellar { Cellar, Contents, Liters, max_liters }
import ./search { Outcome, Proposal }
import ./steps { Step }

pub type Verdict =
  | planned(Plan)
  | impossible(List<Blocker>)
  | not_found(closest: List<Contents>, remedy: Remedy?)  // There may still be a plan.

// A change with which the search did find a plan.
pub type Remedy = more_days(workdays: Size) | higher_limits(liters: Liters, washes: Size)

// Extra days are dated harvest day, when every tank that goes back has gone.
pub fn Remedy.applied_to(self, cellar: Cellar) -> Cellar {
  match self {
    :more_days(count) => Cellar {
      ..cellar,
      workdays: List.filled_by(count, day => cellar.workdays.get(day) else cellar.harvest_day),
    }
    :higher_limits(liters, washes) => Cellar {
      ..cellar,
      liters_per_day: liters,
      washes_per_day: washes,
    }
  }
}

// This is a few seconds of searching. A large cellar has more moves, and needs more of them.
pub fn usual_effort(cellar: Cellar) -> Int { 200_000_000 + 5_000 * cellar.tanks.size.pow(2) }

// A plan may blend more than it has to, until it's been through `with_less_blending`.
pub fn decide(cellar: Cellar, effort: Int) -> Verdict {
  claim if result is :planned(plan) { plan.is_for(cellar) }
  claim if result is :impossible(reasons) { not audit.has_plan(cellar) and not reasons.is_empty() }
  claim if result is :not_found(_, some(remedy)) { audit.has_plan(remedy.applied_to(cellar)) }

  reasons = blockers.find(cellar, effort / 10)
  if not reasons.is_empty() { return :impossible(reasons) }

  verdict_on(cellar, search_blending_last(cellar, effort), effort)
}

// Only looks for a plan, and not for what blocked one. It's quicker than `decide`.
pub fn propose(cellar: Cellar, effort: Int) -> Plan? {
  claim if result is some(plan) { plan.is_for(cellar) }

  if not blockers.find(cellar, effort / 10).is_empty() { return none }
  :found(proposal) = search_blending_last(cellar, effort) else return none
  audited(cellar, proposal.days)
}

// Blending can't be undone, so it's only tried when the wines can't be kept apart.
fn search_blending_last(cellar: Cellar, effort: Int) -> Outcome {
  unblended = Cellar { ..cellar, blends: [] }
  if not cellar.blends.is_empty() and search_unless_blocked(unblended, effort) is some(proposal) {
    return :found(proposal)
  }

  search.run(cellar, effort)
}

fn search_unless_blocked(cellar: Cellar, effort: Int) -> Proposal? {
  if not blockers.find(cellar, effort / 10).is_empty() { return none }
  :found(proposal) = search.run(cellar, effort) else return none
  proposal
}

// One wine's need for a blend is no reason to blend another. So this looks for a plan with only the
// rest of the blending, until there's no wine that it can leave out. It returns each one that it
// finds, so the last blends least.
pub fn with_less_blending(cellar: Cellar, first: Plan, effort: Int) -> List<Plan> {
  claim every plan in result { plan.is_for(cellar) }

  var used = approvals.used_by(cellar, first), plans = List<Plan>()
  loop {
    // The batches are small, since a search that fails holds up the rest of its batch for long.
    stricter = approvals.stricter_than(cellar, used)
    found = batches.first_found(stricter, batch_size: 4, each => search_fully(each, effort))
    (failures, days) = found else break
    plan = audited(cellar, days)

    // The approvals that couldn't be left out go to the back, to be tried again after the others.
    now = approvals.used_by(cellar, plan)
    used = Set.of(used[min(failures, used.size)..] + now).keys().filter(each => now.has(each))
    plans.push(plan)
  }

  plans
}

// Tries as hard as `decide` would if these were the only blends in the file.
fn search_fully(cellar: Cellar, effort: Int) -> List<List<Step>>? {
  if not blockers.find(cellar, effort / 10).is_empty() { return none }
  :planned(plan) = verdict_on(cellar, search.run(cellar, effort), effort) else return none
  plan.days.map(day => day.steps)
}

fn verdict_on(cellar: Cellar, outcome: Outcome, effort: Int) -> Verdict {
  match outcome {
    :found(proposal) => :planned(audited(cellar, proposal.days))
    :stuck(closest) => look_for_remedy(cellar, closest, effort / 4)
  }
}

pub fn audited(cellar: Cellar, days: [List<Step>]) -> Plan {
  audit.check(cellar, days) catch breach { panic("the search broke a rule: {breach}") }
}

// Searches again with more days, and then with higher daily limits. By luck, that can turn up a
// plan that doesn't need them after all.
fn look_for_remedy(cellar: Cellar, closest: [Contents], effort: Int) -> Verdict {
  for eased in [
    with_more_days(cellar),
    with_limits_times(cellar, 2),
    with_limits_times(cellar, 8),
  ] {
    :found(proposal) = search.run(eased, effort) else continue
    days = without_spare_days(eased, proposal.days)
    _ = audit.check(cellar, days) catch _ {
      remedy = remedy_for(cellar, days)
      _ = audited(remedy.applied_to(cellar), days)  // The user will be told that this works.
      return :not_found(closest, remedy)
    }

    return :planned(audited(cellar, days))
  }

  :not_found(closest, none)
}

fn with_more_days(cellar: Cellar) -> Cellar {
  Remedy.more_days(cellar.workdays.size + 30 + 2 * cellar.tanks.size).applied_to(cellar)
}

fn with_limits_times(cellar: Cellar, factor: Size) -> Cellar {
  Cellar {
    ..cellar,
    liters_per_day: Liters(min(cellar.liters_per_day * factor, max_liters)),
    washes_per_day: cellar.washes_per_day * factor,
  }
}

// A plan may end with days that only wash tanks that nothing needs.
fn without_spare_days(cellar: Cellar, take days: List<List<Step>>) -> List<List<Step>> {
  while not days.is_empty() {
    _ = audit.check(cellar, days[..days.size - 1]) catch _ { break }
    days.truncate(days.size - 1)
  }

  days
}

fn remedy_for(cellar: Cellar, days: [List<Step>]) -> Remedy {
  if days.size > cellar.workdays.size { return :more_days(days.size) }

  var liters = Int(cellar.liters_per_day), washes = Int(cellar.washes_per_day)
  for day in days {
    liters = max(liters, steps.liters_pumped(day))
    washes = max(washes, steps.wash_count(day))
  }

  :higher_limits(liters, washes)
}
