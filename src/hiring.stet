// Chooses which offers to take. The search may miss a plan with many tanks and find one with few,
// so one set's failure says nothing about another.
import parallel
import ./audit { Plan }
import ./batches
import ./blending
import ./cellar { Cellar }
import ./choice { Choice }
import ./planner
import ./preference { dearest_first, most_to_compare, winner }

// Compares smaller sets of the offers with `given_all`, which is what the search found with them
// all. `own_tanks_may_do` is false if a blocker has ruled out every plan that hires nothing.
pub fn choose(cellar: Cellar, given_all: Choice?, own_tanks_may_do: Bool, effort: Int) -> Choice? {
  proved require if given_all is some(choice) { choice.is_for(cellar) }
  claim if result is some(choice) { choice.is_for(cellar) }

  all = cellar.offer_ids()
  if all.size <= 1 { return given_all }

  var best = if all.size <= most_to_compare {
    winner(cellar, try_subsets(cellar, all, effort), given_all)
  } else {
    first = all[..most_to_compare]
    of_first = winner(cellar, try_subsets(cellar, first, effort), try_set(cellar, first, effort))
    winner(cellar, given_all.map(choice => drop_offers_in_turn(cellar, choice, effort)), of_first)
  }

  // Each offer that could still win gets a full search alone. Even a dear one may lead the search
  // to a plan that hires nothing, if there can be one.
  worth_trying = all.filter(offer => {
    at_best: List<Size> = if own_tanks_may_do { [] } else { [offer] }
    best is not some(choice) or preference.outranks(cellar, at_best, choice.taken)
  })

  for single in parallel.map(worth_trying, offer => try_set(cellar, [offer], effort)) {
    best = winner(cellar, best, single)
  }

  best
}

// Searches with the offers, in case they lead to a plan that turns out to need none of them.
pub fn plan_that_hires_nothing(cellar: Cellar, effort: Int) -> Plan? {
  if not planner.find_blockers(cellar, effort).is_empty() { return none }
  given_all = try_set(cellar, cellar.offer_ids(), effort)

  // Going through the sets of offers can take a minute, which is too long to do for each wine.
  found = if cellar.blends.is_empty() {
    choose(cellar, given_all, own_tanks_may_do: true, effort)
  } else {
    given_all
  }

  if found is some(choice) and choice.taken.is_empty() { choice.plan } else { none }
}

// Makes a choice of a plan that was found with these offers. It may take fewer, and blend less.
pub fn choice_from(cellar: Cellar, offers: [Size], take plan: Plan, effort: Int) -> Choice {
  blending.reduced(cellar, Choice { taken: offers, cellar: cellar.hiring(offers), plan }, effort)
}

// Searches as hard as if these were the only offers in the file.
fn try_set(cellar: Cellar, offers: [Size], effort: Int) -> Choice? {
  claim if result is some(choice) { choice.is_for(cellar) }

  plan = try planner.propose(cellar.hiring(offers), effort, :full)
  choice_from(cellar, offers, plan, effort)
}

// Tries each set of these offers but the empty one and the whole, in the order of preference.
fn try_subsets(cellar: Cellar, offers: [Size], effort: Int) -> Choice? {
  claim if result is some(choice) { choice.is_for(cellar) }

  var sets: List<List<Size>> = [[]]
  for offer in offers { sets.append(sets.map(set => set + [offer])) }
  sets.retain(set => 0 < set.size < offers.size)
  sets.sort_by(set => preference.rank(cellar, set))
  first_with_plan(cellar, sets, effort)
}

// Leaves out one tank at a time, the dearest first, until none can be.
fn drop_offers_in_turn(cellar: Cellar, take choice: Choice, effort: Int) -> Choice {
  claim if (old choice).is_for(cellar) { result.is_for(cellar) }

  while choice.taken.size > 1 {
    sets =
      dearest_first(cellar, choice.taken).map(offer => choice.taken.filter(each => each != offer))
    choice = first_with_plan(cellar, sets, effort) else break
  }

  choice
}

fn first_with_plan(cellar: Cellar, sets: [List<Size>], effort: Int) -> Choice? {
  claim if result is some(choice) { choice.is_for(cellar) }

  // A cellar with blends is searched twice, once without them.
  effort_each = if cellar.blends.is_empty() { effort } else { effort / 2 }

  // The batches are large, since blockers rule out many sets with no search.
  (at, plan) = try batches.first_found(sets, batch_size: 8, set => {
    planner.propose(cellar.hiring(set), effort_each, :quick)
  })

  choice_from(cellar, sets[at], plan, effort)
}
