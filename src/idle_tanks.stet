// Takes the hired tanks that a plan doesn't need out of it. This edits the plan, and doesn't
// search.
import ./audit { Plan }
import ./cellar { Cellar, TankId }
import ./choice { Choice }
import ./planner
import ./preference { dearest_first }
import ./steps { Pump, Step }
import ./timetable

// A tank isn't paid for if the plan keeps the rules with that tank and its orders struck out, even
// if the search would have missed the plan without it.
pub fn struck_out(cellar: Cellar, take choice: Choice) -> Choice {
  claim if (old choice).is_for(cellar) { result.is_for(cellar) }

  for offer in dearest_first(cellar, choice.taken) {
    tank = cellar.tanks.size + choice.taken.count(each => each < offer)
    taken = choice.taken.filter(each => each != offer)
    hired = cellar.hiring(taken)
    plan = without_tank(hired, choice.plan, tank) else continue
    choice = Choice { taken, cellar: hired, plan }
  }

  choice
}

// `smaller` is the plan's cellar without that tank.
fn without_tank(smaller: Cellar, plan: Plan, tank: TankId) -> Plan? {
  claim if result is some(rest) { rest.is_for(smaller) }

  days = plan.days.map(day => {
    day.steps.filter(step => not step.tanks().has(tank)).map(step => renumbered(step, tank))
  })

  rest = try audit.accepted(smaller, days)
  if not plan.days.any(day => day.steps.has(:wash(tank))) { return rest }

  // The tank's wash is now spare, so it may go to another.
  jobs = days.filter(day => not day.is_empty())
  washed = timetable.lay_out_and_wash(smaller, jobs, rest.end) else return rest
  planner.audited(smaller, washed)
}

fn renumbered(step: Step, removed: TankId) -> Step {
  match step {
    :pump(pump) => :pump(Pump {
      ..pump,
      source: new_id(pump.source, removed),
      target: new_id(pump.target, removed),
    })
    :drain(tank) => :drain(new_id(tank, removed))
    :wash(tank) => :wash(new_id(tank, removed))
  }
}

fn new_id(tank: TankId, removed: TankId) -> TankId {
  if tank > removed { tank - 1 } else { tank }
}
