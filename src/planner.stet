// Decides for one set of tanks: a plan that has passed the audit, or what blocked one.
import ./audit { Plan }
import ./blockers { Blocker }
import ./cellar { Cellar, Contents, Liters, max_liters }
import ./search
import ./steps { Step }

pub type Verdict =
  | planned(Plan)
  | impossible(List<Blocker>)
  | not_found(closest: List<Contents>, remedy: Remedy?)  // There may still be a plan.

// A change with which the search did find a plan.
pub type Remedy = more_days(workdays: Size) | higher_limits(liters: Liters, washes: Size)

// Extra days are dated harvest day, when every tank that goes back has gone.
pub fn Remedy.applied_to(self, cellar: Cellar) -> Cellar {
  match self {
    :more_days(count) => Cellar {
      ..cellar,
      workdays: List.filled_by(count, day => cellar.workdays.get(day) else cellar.harvest_day),
    }
    :higher_limits(liters, washes) => Cellar {
      ..cellar,
      liters_per_day: liters,
      washes_per_day: washes,
    }
  }
}

// This is a few seconds of searching. A large cellar has more moves, and needs more of them.
pub fn usual_effort(cellar: Cellar) -> Int { 200_000_000 + 5_000 * cellar.tanks.size.pow(2) }

// Blockers are looked for before every search, so that has to be cheap. One that's missed only
// leaves the search to fail.
fn effort_for_blockers(effort: Int) -> Int { effort / 10 }

// Up to three remedies are tried, and together they take less than the search that failed.
fn effort_per_remedy(effort: Int) -> Int { effort / 4 }

// Every method looks for blockers, and searches if there are none. This is all that they differ in.
// `retry` is for a cellar with less blending, whose caller tries the wines apart once for them all.
pub table Method | tries_wines_apart_first: Bool | looks_for_remedy: Bool {
  full           | true                          | true
  quick          | true                          | false
  retry          | false                         | true
}

// A plan may blend more than it has to, until it's been through `blending.reduced`.
pub fn decide(cellar: Cellar, effort: Int, method: Method = :full) -> Verdict {
  claim if result is :planned(plan) { plan.is_for(cellar) }
  claim if result is :impossible(reasons) { not audit.has_plan(cellar) and not reasons.is_empty() }
  claim if result is :not_found(_, some(remedy)) { audit.has_plan(remedy.applied_to(cellar)) }

  reasons = find_blockers(cellar, effort)
  if not reasons.is_empty() { return :impossible(reasons) }

  // Blending can't be undone, so it's only tried when the wines can't be kept apart.
  if method.tries_wines_apart_first and not cellar.blends.is_empty() {
    apart = decide(without_blends(cellar), effort, :quick)
    if apart is :planned(plan) { return :planned(audited(cellar, plan.daily_steps())) }
  }

  match search.run(cellar, effort) {
    :found(proposal) => :planned(audited(cellar, proposal.days))
    :stuck(closest) if method.looks_for_remedy => look_for_remedy(cellar, closest, effort)
    :stuck(closest) => :not_found(closest, none)
  }
}

// This is `decide`, for a caller to whom it doesn't matter what blocked a plan.
pub fn propose(cellar: Cellar, effort: Int, method: Method) -> Plan? {
  claim if result is some(plan) { plan.is_for(cellar) }

  if decide(cellar, effort, method) is :planned(plan) { plan } else { none }
}

pub fn find_blockers(cellar: Cellar, effort: Int) -> List<Blocker> {
  blockers.find(cellar, effort_for_blockers(effort))
}

pub fn audited(cellar: Cellar, days: [List<Step>]) -> Plan {
  audit.check(cellar, days) catch breach { panic("the search broke a rule: {breach}") }
}

// Searches again with more days, and then with higher daily limits.
fn look_for_remedy(cellar: Cellar, closest: [Contents], effort: Int) -> Verdict {
  for eased in [
    with_more_days(cellar),
    with_limits_times(cellar, 2),
    with_limits_times(cellar, 8),
  ] {
    :found(proposal) = search.run(eased, effort_per_remedy(effort)) else continue
    days = without_spare_days(eased, proposal.days)

    // By luck, the plan may need no remedy after all.
    if audit.accepted(cellar, days) is some(plan) { return :planned(plan) }

    remedy = remedy_for(cellar, days)
    _ = audited(remedy.applied_to(cellar), days)  // The user will be told that this works.
    return :not_found(closest, remedy)
  }

  :not_found(closest, none)
}

fn without_blends(cellar: Cellar) -> Cellar { Cellar { ..cellar, blends: [] } }

fn with_more_days(cellar: Cellar) -> Cellar {
  Remedy.more_days(cellar.workdays.size + 30 + 2 * cellar.tanks.size).applied_to(cellar)
}

fn with_limits_times(cellar: Cellar, factor: Size) -> Cellar {
  Cellar {
    ..cellar,
    liters_per_day: Liters(min(cellar.liters_per_day * factor, max_liters)),
    washes_per_day: cellar.washes_per_day * factor,
  }
}

// A plan may end with days that only wash tanks that nothing needs.
fn without_spare_days(cellar: Cellar, take days: List<List<Step>>) -> List<List<Step>> {
  while not days.is_empty() and audit.accepted(cellar, days[..days.size - 1]) is not none {
    days.truncate(days.size - 1)
  }

  days
}

fn remedy_for(cellar: Cellar, days: [List<Step>]) -> Remedy {
  if days.size > cellar.workdays.size { return :more_days(days.size) }

  var liters = Int(cellar.liters_per_day), washes = Int(cellar.washes_per_day)
  for day in days {
    liters = max(liters, steps.liters_pumped(day))
    washes = max(washes, steps.wash_count(day))
  }

  :higher_limits(liters, washes)
}
