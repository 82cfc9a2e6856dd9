// Decides which offers to take. A set of offers is a list of positions in Cellar.offers.
import parallel
import ./audit { Plan }
import ./cellar { Cellar, TankId }
import ./planner { Verdict }
import ./steps { Pump, Step }

// The verdict is for the cellar with the offers that are `taken`. Without a plan, that's all of
// them.
pub data Decision { taken: List<Size>, verdict: Verdict }

data Choice { taken: List<Size>, plan: Plan }

// With more offers than this, there are too many sets to try them all.
const most_to_compare = 6

pub fn decide(cellar: Cellar, effort: Int) -> Decision {
  claim if result.verdict is :planned(plan) { plan.is_for(cellar.hiring(result.taken)) }

  alone = planner.decide(cellar, effort)
  if alone is :planned(_) or cellar.offers.is_empty() {
    return Decision { taken: [], verdict: alone }
  }

  all = cellar.offer_ids()
  with_all = planner.decide(cellar.hiring(all), effort)
  if with_all is :impossible(_) { return Decision { taken: all, verdict: with_all } }

  whole: Choice? = if with_all is :planned(plan) {
    without_idle_tanks(cellar, Choice { taken: all, plan })
  } else {
    none
  }

  best = if all.size <= most_to_compare {
    cheapest(cellar, effort) else whole
  } else {
    lean(cellar, whole, effort)
  }

  choice = best else return Decision { taken: all, verdict: with_all }
  Decision { taken: choice.taken, verdict: :planned(choice.plan) }
}

// Tries each set but the empty one and the whole. The search may miss a plan with many tanks and
// find one with few, so one set's failure says nothing about another.
fn cheapest(cellar: Cellar, effort: Int) -> Choice? {
  var sets: List<List<Size>> = [[]]
  for offer in cellar.offer_ids() { sets.append(sets.map(set => set + [offer])) }
  sets.retain(set => 0 < set.size < cellar.offers.size)
  first_with_plan(cellar, sets.sorted_by(set => (price(cellar, set), set.size, copy set)), effort)
}

// Leaves out one tank at a time, the dearest first, until none can be. If the search got lost among
// all the offers, it may still find a plan with one.
fn lean(cellar: Cellar, whole: Choice?, effort: Int) -> Choice? {
  singles = dearest_first(cellar, cellar.offer_ids()).reversed().map(offer => List.filled(1, offer))
  var choice = try (whole else first_with_plan(cellar, singles, effort))
  while choice.taken.size > 1 {
    sets =
      dearest_first(cellar, choice.taken).map(offer => choice.taken.filter(each => each != offer))
    choice = first_with_plan(cellar, sets, effort) else break
  }

  choice
}

fn dearest_first(cellar: Cellar, offers: [Size]) -> List<Size> {
  offers.sorted_by(offer => (-cellar.offers[offer].price(), -offer))
}

fn price(cellar: Cellar, taken: [Size]) -> Int { taken.sum(offer => cellar.offers[offer].price()) }

// This many sets are searched at the same time. It has no effect on the answer.
const batch_size = 8

fn first_with_plan(cellar: Cellar, sets: [List<Size>], effort: Int) -> Choice? {
  // A cellar with blends is searched twice, once without them.
  effort_each = if cellar.blends.is_empty() { effort } else { effort / 2 }
  for batch in sets.chunks(batch_size) {
    proposals = parallel.map(batch, set => planner.propose(cellar.hiring(set), effort_each))
    for at, taken in batch {
      days = proposals[at] else continue
      plan = planner.finish(cellar.hiring(taken), days, effort)
      return without_idle_tanks(cellar, Choice { taken, plan })
    }
  }

  none
}

// A tank that no order names and the harvest doesn't need isn't paid for, even if the search would
// have missed the plan without it.
fn without_idle_tanks(cellar: Cellar, take choice: Choice) -> Choice {
  for offer in dearest_first(cellar, choice.taken) {
    tank = cellar.tanks.size + choice.taken.count(each => each < offer)
    if choice.plan.days.any(day => day.steps.any(step => step.tanks().has(tank))) { continue }

    taken = choice.taken.filter(each => each != offer)
    days = choice.plan.days.map(day => day.steps.map(step => renumbered(step, tank)))
    plan = audit.check(cellar.hiring(taken), days) catch _ { continue }
    choice = Choice { taken, plan }
  }

  choice
}

fn renumbered(step: Step, removed: TankId) -> Step {
  match step {
    :pump(pump) => :pump(Pump {
      ..pump,
      source: new_id(pump.source, removed),
      target: new_id(pump.target, removed),
    })
    :drain(tank) => :drain(new_id(tank, removed))
    :wash(tank) => :wash(new_id(tank, removed))
  }
}

fn new_id(tank: TankId, removed: TankId) -> TankId {
  if tank > removed { tank - 1 } else { tank }
}
