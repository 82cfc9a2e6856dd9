// Looks for the size of one more tank with which a blocked cellar has a plan.
import parallel
import ./audit
import ./blockers
import ./cellar { Cellar, Liters, Tank, max_liters }
import ./planner

const size_step = 100

// Whether there's a plan with a tank of this size that has no minimum fill, and some of the offers.
pub spec fn is_enough(cellar: Cellar, size: Liters) -> Bool {
  any taken: List<Size> { audit.has_plan(added_to(cellar, size).hiring(taken)) }
}

fn added_to(cellar: Cellar, size: Liters) -> Cellar {
  cellar.with_tanks([Tank { name: "extra", capacity: size, minimum: 0 }])
}

// No plan was found with one step less, where 0 L is the cellar as it is.
pub fn find(cellar: Cellar, effort: Int) -> Liters? {
  claim if result is some(size) { is_enough(cellar, size) and size > 0 and size % 100 == 0 }

  var too_small: Liters = 0, enough = largest_useful(cellar)
  if not gives_plan(cellar, enough, effort) { return none }
  while enough - too_small > size_step {
    size = (too_small + enough) / (2 * size_step) * size_step
    if gives_plan(cellar, size, effort) { enough = size } else { too_small = size }
  }

  enough
}

// A tank holds one lot at a time, or is room for the harvest.
fn largest_useful(cellar: Cellar) -> Liters {
  lot = blockers.lots_of(cellar).first()?.liters else 0
  room = max(cellar.room_needed, cellar.smallest_harvest_tank)
  Liters(min(max(max(lot, room), 1), max_liters).round_up(size_step))
}

// The search is the one that the file would get with the tank in it, with none or all of its
// offers.
fn gives_plan(cellar: Cellar, size: Liters, effort: Int) -> Bool {
  claim if result { is_enough(cellar, size) }

  var sets: List<List<Size>> = [[]]
  sets.push_unique(cellar.offer_ids())
  verdicts = parallel.map(sets, set => planner.decide(added_to(cellar, size).hiring(set), effort))
  verdicts.any(verdict => verdict is :planned(_))
}
