// Decides which offers to take. A set of offers is a list of positions in Cellar.offers.
import parallel
import ./audit { Plan }
import ./cellar { Cellar }
import ./planner { Verdict }

// The verdict is for the cellar with the offers that are `taken`. Without a plan, that's all of
// them.
pub data Decision { taken: List<Size>, verdict: Verdict }

data Choice { taken: List<Size>, plan: Plan }

pub fn decide(cellar: Cellar, effort: Int) -> Decision {
  claim if result.verdict is :planned(plan) { plan.is_for(cellar.hiring(result.taken)) }

  alone = planner.decide(cellar, effort)
  if alone is :planned(_) or cellar.offers.is_empty() {
    return Decision { taken: [], verdict: alone }
  }

  all = cellar.offer_ids()
  with_all = planner.decide(cellar.hiring(all), effort)
  if with_all is not :impossible(_) and cheapest(cellar, effort) is some(choice) {
    return Decision { taken: choice.taken, verdict: :planned(choice.plan) }
  }

  Decision { taken: all, verdict: with_all }
}

// Tries each set but the empty one and the whole. The search may miss a plan with many tanks and
// find one with few, so one set's failure says nothing about another.
fn cheapest(cellar: Cellar, effort: Int) -> Choice? {
  var sets: List<List<Size>> = [[]]
  for offer in cellar.offer_ids() { sets.append(sets.map(set => set + [offer])) }
  sets.retain(set => 0 < set.size < cellar.offers.size)
  first_with_plan(cellar, sets.sorted_by(set => (price(cellar, set), set.size, copy set)), effort)
}

fn price(cellar: Cellar, taken: [Size]) -> Int { taken.sum(offer => cellar.offers[offer].price()) }

// This many sets are searched at the same time. It has no effect on the answer.
const batch_size = 8

fn first_with_plan(cellar: Cellar, sets: [List<Size>], effort: Int) -> Choice? {
  // A cellar with blends is searched twice, once without them.
  effort_each = if cellar.blends.is_empty() { effort } else { effort / 2 }
  for batch in sets.chunks(batch_size) {
    proposals = parallel.map(batch, set => planner.propose(cellar.hiring(set), effort_each))
    for at, taken in batch {
      days = proposals[at] else continue
      return Choice { taken, plan: planner.finish(cellar.hiring(taken), days, effort) }
    }
  }

  none
}
