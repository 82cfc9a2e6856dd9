// Works through a proposed plan step by step, and accepts it only if it keeps every rule. This is
// the only way to make a Plan, so the search that proposes one doesn't have to be trusted.
import ./cellar { Cellar, Contents }
import ./steps { Step, clear_total }

// `night` is what the tanks hold when the day's steps are done.
pub data Day { steps: List<Step>, night: List<Contents> }

// `days` lines up with the cellar's workdays. There's no work on those that come after it.
pub type Plan { pub readonly days: List<Day>, pub readonly end: List<Contents> }

pub type Breach =
  | too_much_pumping
  | too_much_washing
  | underfilled
  | too_many_days
  | not_racked
  | too_little_room

spec fn meets_minimums(cellar: Cellar, tanks: [Contents]) -> Bool {
  tanks.size == cellar.tanks.size and every id in 0..tanks.size {
    match tanks[id] {
      :clean | :dirty(_) => true
      :filled(_, liters) => liters >= cellar.tanks[id].minimum
      :on_sediment(_, liters, sediment) => liters + sediment >= cellar.tanks[id].minimum
    }
  }
}

spec fn is_within_limits(cellar: Cellar, steps: [Step]) -> Bool {
  steps.sum(step => if step is :pump(pump) { Int(pump.liters) } else { 0 }) <= cellar.liters_per_day
    and steps.count(step => step is :wash(_)) <= cellar.washes_per_day
}

fn check_minimums(cellar: Cellar, tanks: [Contents]) {
  require tanks.size == cellar.tanks.size
  claim succeeds == meets_minimums(cellar, tanks)

  for id, tank in cellar.tanks {
    if not tank.keeps(tanks[id]) { fail Breach.underfilled }
  }
}

fn work_day(cellar: Cellar, edit tanks: [Contents], day: [Step]) {
  claim clear_total(tanks) == clear_total(old tanks)
  claim if succeeds { steps.apply.calls.size == day.size }
  claim if succeeds {
    meets_minimums(cellar, tanks) and is_within_limits(cellar, day)
  }

  if steps.liters_pumped(day) > cellar.liters_per_day { fail Breach.too_much_pumping }

  if steps.wash_count(day) > cellar.washes_per_day { fail Breach.too_much_washing }

  for step in day { steps.apply(cellar, edit tanks, step) }
  check_minimums(cellar, tanks)
}

// The liters of tanks that are empty, washed and large enough for the harvest.
pub fn harvest_room(cellar: Cellar, tanks: [Contents]) -> Int {
  var room = 0
  for id, tank in cellar.tanks {
    if tanks[id] is :clean { room += cellar.room_in(tank) }
  }

  room
}

spec fn washed_room(cellar: Cellar, tanks: [Contents], count: Int) -> Int {
  range_list(0, count).sum(id => {
    capacity = Int(cellar.tanks[id].capacity)
    if tanks[id] is :clean and capacity >= cellar.smallest_harvest_tank { capacity } else { 0 }
  })
}

pub fn check(cellar: Cellar, proposal: [List<Step>]) -> Plan {
  claim if succeeds { result.days.map(day => day.steps) == proposal }
  claim if succeeds { work_day.calls.size == proposal.size }
  claim if succeeds {
    result.end == if result.days.last() is some(day) { day.night } else { cellar.start }
  }

  // The tanks end with all that they began with, less exactly the declared sediment.
  claim if succeeds {
    result.end.sum(each => each.level())
      == cellar.start.sum(each => each.level()) - cellar.start.sum(each => Int(each.sediment()))
  }

  // The minimums hold every night, including those after the work has ended.
  claim if succeeds {
    every day in result.days { meets_minimums(cellar, day.night) }
  }

  claim if succeeds { meets_minimums(cellar, result.end) }

  claim if succeeds {
    every day in result.days { is_within_limits(cellar, day.steps) }
  }

  // The cellar is ready in time for the harvest.
  claim if succeeds {
    result.days.size <= cellar.workdays.size
      and (every each in result.end { each is not :on_sediment(_, _, _) })
      and washed_room(cellar, result.end, cellar.tanks.size) >= cellar.room_needed
  }

  if proposal.size > cellar.workdays.size { fail Breach.too_many_days }

  var tanks = copy cellar.start, days = List<Day>()
  for day in proposal {
    work_day(cellar, edit tanks, day)
    days.push(Day { steps: day, night: tanks })
  }

  check_minimums(cellar, tanks)  // A plan may have no days at all.
  if tanks.any(each => each.needs_racking()) { fail Breach.not_racked }
  if harvest_room(cellar, tanks) < cellar.room_needed { fail Breach.too_little_room }

  Plan { days, end: tanks }
}
