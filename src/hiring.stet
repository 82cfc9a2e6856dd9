// Decides which offers to take.
import parallel
import ./approvals
import ./audit
import ./batches
import ./blending
import ./blockers { Blocker }
import ./cellar { Cellar, Contents, Liters }
import ./choice { Choice }
import ./extra_tank
import ./planner { Remedy }
import ./preference { dearest_first, most_to_compare, winner }
import ./proofs/more_tanks

// The reasons and the closest attempt are for the cellar with all of its offers. `extra_tank` is
// the size of one more tank that would give a plan.
pub type Decision =
  | planned(Choice)
  | impossible(reasons: List<Blocker>, extra_tank: Liters?)
  | not_found(closest: List<Contents>, remedy: Remedy?, extra_tank: Liters?)

pub fn decide(cellar: Cellar, effort: Int) -> Decision {
  claim if result is :planned(choice) { choice.is_for(cellar) }
  claim if result is :impossible(reasons, _) {
    not audit.has_plan_with_offers(cellar) and not reasons.is_empty()
  }

  claim if result is :not_found(_, some(remedy), _) {
    any hired: Cellar {
      hired.is_hired_from(cellar) and audit.has_plan(remedy.applied_to(hired))
    }
  }

  claim if result is :impossible(_, some(size)) | :not_found(_, _, some(size)) {
    extra_tank.is_enough(cellar, size)
  }

  own = cellar.hiring([])
  alone = planner.decide(own, effort)
  if alone is :planned(plan) {
    choice = blending.reduced(cellar, Choice { taken: [], cellar: own, plan }, effort)
    return :planned(retried_with_offers(cellar, choice, effort))
  }

  must_hire = alone is :impossible(_)
  all = cellar.offer_ids()
  hired = cellar.hiring(all)
  with_all = if all.is_empty() { copy alone } else { planner.decide(hired, effort) }
  match with_all {
    :planned(plan) => {
      whole = blending.reduced(cellar, Choice { taken: all, cellar: hired, plan }, effort)
      choice = best_choice(cellar, whole, must_hire, effort) else whole
      :planned(retried_with_offers(cellar, choice, effort))
    }
    :impossible(reasons) => {
      proof more_tanks.all_offers_are_as_good_as_some(cellar, hired)
      :impossible(reasons, extra_tank.find(cellar, effort))
    }
    :not_found(closest, remedy) => {
      if best_choice(cellar, none, must_hire, effort) is some(choice) {
        return :planned(retried_with_offers(cellar, choice, effort))
      }

      if remedy is not none { return :not_found(closest, remedy, none) }
      if alone is :not_found(_, some(other)) { return :not_found(closest, other, none) }
      :not_found(closest, none, extra_tank.find(cellar, effort))
    }
  }
}

// With less blending and only the cellar's own tanks, no plan was found. But the offers may still
// lead the search to one that hires nothing, as they would if that were all the blending in the
// file.
fn retried_with_offers(cellar: Cellar, take choice: Choice, effort: Int) -> Choice {
  claim if (old choice).is_for(cellar) { result.is_for(cellar) }

  if cellar.offers.is_empty() or not choice.taken.is_empty() { return choice }
  for stricter in approvals.stricter_than(cellar, approvals.used_by(cellar, choice.plan)) {
    if not planner.find_blockers(stricter, effort).is_empty() { continue }
    whole = given_just(stricter, cellar.offer_ids(), effort)

    // Going through the sets of offers can take a minute, which is too long to do for each wine.
    found = if stricter.blends.is_empty() {
      best_choice(stricter, whole, must_hire: false, effort)
    } else {
      whole
    }

    other = found else continue
    if not other.taken.is_empty() { continue }
    plan = planner.audited(choice.cellar, other.plan.daily_steps())
    return retried_with_offers(
      cellar,
      blending.reduced(cellar, Choice { ..choice, plan }, effort),
      effort,
    )
  }

  choice
}

// `whole` is what the search found when it was given every offer.
fn best_choice(cellar: Cellar, whole: Choice?, must_hire: Bool, effort: Int) -> Choice? {
  proved require if whole is some(choice) { choice.is_for(cellar) }
  claim if result is some(choice) { choice.is_for(cellar) }

  all = cellar.offer_ids()
  if all.size <= 1 { return whole }

  var best = if all.size <= most_to_compare {
    cheapest(cellar, all, whole, effort)
  } else {
    first = all[..most_to_compare]
    of_first = cheapest(cellar, first, given_just(cellar, first, effort), effort)
    winner(cellar, whole.map(choice => lean(cellar, choice, effort)), of_first)
  }

  // Even a dear offer may lead the search to a plan that hires nothing, if there can be one.
  worth_trying = all.filter(offer => {
    at_best: List<Size> = if must_hire { [offer] } else { [] }
    best is not some(choice) or preference.outranks(cellar, at_best, choice.taken)
  })

  for single in parallel.map(worth_trying, offer => given_just(cellar, [offer], effort)) {
    best = winner(cellar, best, single)
  }

  best
}

// What `whole` would be, if the file had only these offers.
fn given_just(cellar: Cellar, offers: [Size], effort: Int) -> Choice? {
  claim if result is some(choice) { choice.is_for(cellar) }

  hired = cellar.hiring(offers)
  plan = try planner.propose(hired, effort, :full)
  blending.reduced(cellar, Choice { taken: offers, cellar: hired, plan }, effort)
}

// Tries each set of these offers but the empty one and the whole. The search may miss a plan with
// many tanks and find one with few, so one set's failure says nothing about another.
fn cheapest(cellar: Cellar, offers: [Size], whole: Choice?, effort: Int) -> Choice? {
  proved require if whole is some(choice) { choice.is_for(cellar) }
  claim if result is some(choice) { choice.is_for(cellar) }

  var sets: List<List<Size>> = [[]]
  for offer in offers { sets.append(sets.map(set => set + [offer])) }
  sets.retain(set => 0 < set.size < offers.size)
  sets.sort_by(set => preference.rank(cellar, set))
  winner(cellar, first_with_plan(cellar, sets, effort), whole)
}

// Leaves out one tank at a time, the dearest first, until none can be.
fn lean(cellar: Cellar, take choice: Choice, effort: Int) -> Choice {
  claim if (old choice).is_for(cellar) { result.is_for(cellar) }

  while choice.taken.size > 1 {
    sets =
      dearest_first(cellar, choice.taken).map(offer => choice.taken.filter(each => each != offer))
    choice = first_with_plan(cellar, sets, effort) else break
  }

  choice
}

fn first_with_plan(cellar: Cellar, sets: [List<Size>], effort: Int) -> Choice? {
  claim if result is some(choice) { choice.is_for(cellar) }

  // A cellar with blends is searched twice, once without them.
  effort_each = if cellar.blends.is_empty() { effort } else { effort / 2 }

  // The batches are large, since many sets are ruled out with no search.
  (at, plan) = try batches.first_found(sets, batch_size: 8, set => {
    planner.propose(cellar.hiring(set), effort_each, :quick)
  })

  blending.reduced(
    cellar,
    Choice { taken: sets[at], cellar: cellar.hiring(sets[at]), plan },
    effort,
  )
}
