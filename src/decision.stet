// Decides what the user is told: a plan and the tanks to hire for it, or what blocked one.
import ./approvals
import ./audit
import ./blending
import ./blockers { Blocker }
import ./cellar { Cellar, Contents, Liters }
import ./choice { Choice }
import ./extra_tank
import ./hiring
import ./planner { Remedy }
import ./proofs/more_tanks

// The reasons and the closest attempt are for the cellar with all of its offers. `extra_tank` is
// the size of one more tank that would give a plan.
pub type Decision =
  | planned(Choice)
  | impossible(reasons: List<Blocker>, extra_tank: Liters?)
  | not_found(closest: List<Contents>, remedy: Remedy?, extra_tank: Liters?)

pub fn decide(cellar: Cellar, effort: Int) -> Decision {
  claim if result is :planned(choice) { choice.is_for(cellar) }
  claim if result is :impossible(reasons, _) {
    not audit.has_plan_with_offers(cellar) and not reasons.is_empty()
  }

  claim if result is :not_found(_, some(remedy), _) {
    any hired: Cellar {
      hired.is_hired_from(cellar) and audit.has_plan(remedy.applied_to(hired))
    }
  }

  claim if result is :impossible(_, some(size)) | :not_found(_, _, some(size)) {
    extra_tank.is_enough(cellar, size)
  }

  first = first_decision(cellar, effort)
  :planned(choice) = first else return first
  :planned(with_less_blending_by_offers(cellar, choice, effort))
}

// The offers are only looked at if no plan is found with the cellar's own tanks.
fn first_decision(cellar: Cellar, effort: Int) -> Decision {
  claim if result is :impossible(_, _) { not audit.has_plan_with_offers(cellar) }

  alone = planner.decide(cellar.hiring([]), effort)
  if alone is :planned(plan) {
    return :planned(hiring.choice_from(cellar, [], plan, effort))
  }

  own_tanks_may_do = alone is not :impossible(_)
  all = cellar.offer_ids()
  hired = cellar.hiring(all)
  with_all = if all.is_empty() { copy alone } else { planner.decide(hired, effort) }
  match with_all {
    :planned(plan) => {
      choice = hiring.choice_from(cellar, all, plan, effort)
      :planned(hiring.choose(cellar, choice, own_tanks_may_do, effort) else choice)
    }
    :impossible(reasons) => {
      proof more_tanks.all_offers_are_as_good_as_some(cellar, hired)
      :impossible(reasons, extra_tank.find(cellar, effort))
    }
    :not_found(closest, remedy) => {
      with_fewer = hiring.choose(cellar, none, own_tanks_may_do, effort)
      if with_fewer is some(choice) { return :planned(choice) }
      if remedy is not none { return :not_found(closest, remedy, none) }
      if alone is :not_found(_, some(other)) { return :not_found(closest, other, none) }
      :not_found(closest, none, extra_tank.find(cellar, effort))
    }
  }
}

// The choice already blends as little as the search can with its own tanks. But if it hires
// nothing, the offers may lead the search to a plan that blends less, and still hires nothing.
fn with_less_blending_by_offers(cellar: Cellar, take choice: Choice, effort: Int) -> Choice {
  claim if (old choice).is_for(cellar) { result.is_for(cellar) }

  if cellar.offers.is_empty() or not choice.taken.is_empty() { return choice }
  for stricter in approvals.stricter_than(cellar, approvals.used_by(cellar, choice.plan)) {
    found = hiring.plan_that_hires_nothing(stricter, effort) else continue
    plan = planner.audited(cellar.hiring([]), found.daily_steps())
    less_blended = hiring.choice_from(cellar, [], plan, effort)
    return with_less_blending_by_offers(cellar, less_blended, effort)
  }

  choice
}
