// Looks for the size of one more tank with which a blocked cellar has a plan.
import parallel
import ./audit
import ./blockers
import ./cellar { Cellar, Liters, Tank, max_liters }
import ./planner

const size_step = 100

// A thorough search is the one that the file would get with the tank in it.
type Care = quick | thorough

// Whether there's a plan with a tank of this size that has no minimum fill, and some of the offers.
pub spec fn is_enough(cellar: Cellar, size: Liters) -> Bool {
  any larger: Cellar {
    larger.extends(cellar, [Tank { name: "extra", capacity: size, minimum: 0 }])
      and audit.has_plan_with_offers(larger)
  }
}

// No plan was found with one step less, where 0 L is the cellar as it is.
pub fn find(cellar: Cellar, effort: Int) -> Liters? {
  claim if result is some(size) { is_enough(cellar, size) and size > 0 and size % 100 == 0 }

  largest = largest_useful(cellar)
  if not gives_plan(cellar, largest, :thorough, effort) { return none }

  // A search that fails takes all the effort that it's given, so quick ones get near the size
  // first.
  var enough = narrow_down(cellar, 0, largest, :quick, effort), stride = size_step
  while stride < enough and gives_plan(cellar, enough - stride, :thorough, effort) {
    enough -= stride
    stride *= 2
  }

  narrow_down(cellar, max(enough - stride, 0), enough, :thorough, effort)
}

// Returns a size that gives a plan, where one step less didn't.
fn narrow_down(
  cellar: Cellar,
  too_small: Liters,
  enough: Liters,
  care: Care,
  effort: Int,
) -> Liters {
  claim if is_enough(cellar, enough) { is_enough(cellar, result) }
  claim if too_small % 100 == 0 and enough % 100 == 0 and too_small < enough {
    result % 100 == 0 and result > too_small
  }

  var low = too_small, high = enough
  while high - low > size_step {
    invariant if too_small % 100 == 0 and enough % 100 == 0 and too_small < enough {
      too_small <= low < high and low % 100 == 0 and high % 100 == 0
    }

    size = (low + high) / (2 * size_step) * size_step
    if gives_plan(cellar, size, care, effort) { high = size } else { low = size }
  }

  high
}

// A tank holds one lot at a time, or is room for the harvest.
fn largest_useful(cellar: Cellar) -> Liters {
  lot = blockers.lots_of(cellar).first()?.liters else 0
  room = max(cellar.room_needed, cellar.smallest_harvest_tank)
  Liters(min(max(max(lot, room), 1), max_liters).round_up(size_step))
}

// It tries none of the offers, and all of them.
fn gives_plan(cellar: Cellar, size: Liters, care: Care, effort: Int) -> Bool {
  claim if result { is_enough(cellar, size) }

  larger = cellar.with_tanks([Tank { name: "extra", capacity: size, minimum: 0 }])
  var sets: List<List<Size>> = [[]]
  sets.push_unique(cellar.offer_ids())
  parallel.map(sets, set => is_planned(larger, set, care, effort)).has(true)
}

fn is_planned(cellar: Cellar, taken: [Size], care: Care, effort: Int) -> Bool {
  claim if result { audit.has_plan_with_offers(cellar) }

  hired = cellar.hiring(taken)
  match care {
    :quick => planner.propose(hired, effort / 8, :quick) is not none
    :thorough => planner.propose(hired, effort, :full) is not none
  }
}
