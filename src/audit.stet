// Works through a proposed plan step by step, and accepts it only if it keeps every rule. This is
// the only way to make a Plan, so the search that proposes one doesn't have to be trusted.
import time
import ./cellar { Cellar, Contents, Hire, LeftTank, TankId }
import ./steps { Step, after_steps, are_allowed, clear_total }

// `night` is what the tanks hold when the day's steps are done.
pub data Day { steps: List<Step>, night: List<Contents> }

// `days` lines up with the cellar's workdays. There's no work on those that come after it.
pub type Plan { pub readonly days: List<Day>, pub readonly end: List<Contents> }

pub type Breach =
  | too_much_pumping
  | too_much_washing
  | underfilled
  | too_many_days
  | not_racked
  | too_little_room
  | outside_hire
  | not_returnable

spec fn meets_minimums(cellar: Cellar, tanks: [Contents]) -> Bool {
  tanks.size == cellar.tanks.size and every id in 0..tanks.size {
    match tanks[id] {
      :clean | :dirty(_) => true
      :filled(_, liters) => liters >= cellar.tanks[id].minimum
      :on_sediment(_, liters, sediment) => liters + sediment >= cellar.tanks[id].minimum
    }
  }
}

spec fn is_within_limits(cellar: Cellar, steps: [Step]) -> Bool {
  steps.sum(step => if step is :pump(pump) { Int(pump.liters) } else { 0 }) <= cellar.liters_per_day
    and steps.count(step => step is :wash(_)) <= cellar.washes_per_day
}

pub spec fn is_good_day(cellar: Cellar, morning: [Contents], day: [Step]) -> Bool {
  are_allowed(cellar, morning, day)
    and is_within_limits(cellar, day)
    and meets_minimums(cellar, after_steps(morning, day))
}

pub spec fn after_days(cellar: Cellar, days: [List<Step>]) -> [Contents] {
  claim result.size == cellar.tanks.size

  last = days.last() else return cellar.start
  after_steps(after_days(cellar, days[..days.size - 1]), last)
}

pub spec fn are_good_days(cellar: Cellar, days: [List<Step>]) -> Bool {
  every at, day in days { is_good_day(cellar, after_days(cellar, days[..at]), day) }
}

spec fn is_here(cellar: Cellar, id: TankId, date: time.Date) -> Bool {
  tank = cellar.tanks.get(id) else return false
  match tank.hire {
    none => true
    some(Hire { from, until: none, .. }) => from <= date
    some(Hire { from, until: some(until), .. }) => from <= date <= until
  }
}

pub spec fn has_its_tanks(cellar: Cellar, day: [Step], date: time.Date) -> Bool {
  every step in day {
    match step {
      :pump(pump) => is_here(cellar, pump.source, date) and is_here(cellar, pump.target, date)
      :drain(tank) | :wash(tank) => is_here(cellar, tank, date)
    }
  }
}

// Whether there's a workday for each day's steps, on which all of their tanks are in the cellar.
pub spec fn keeps_dates(cellar: Cellar, days: [List<Step>]) -> Bool {
  days.size <= cellar.workdays.size
    and every at, day in days { has_its_tanks(cellar, day, cellar.workdays[at]) }
}

// No step touches a tank that has gone, so it ends as it was when it left.
pub spec fn are_returnable(cellar: Cellar, tanks: [Contents]) -> Bool {
  every id, tank in cellar.tanks {
    if tank.hire is some(Hire { until: some(_), .. }) { tanks.get(id) is some(:clean) }
  }
}

// A tank that's left alone isn't excused from its minimum, or from being racked.
spec fn may_be_left(left: LeftTank) -> Bool {
  match left.contents {
    :clean | :dirty(_) => true
    :filled(_, liters) => liters >= left.tank.minimum
    :on_sediment(_, _, _) => false
  }
}

pub spec fn is_ready(cellar: Cellar, tanks: [Contents]) -> Bool {
  meets_minimums(cellar, tanks)
    and (every each in tanks { each is not :on_sediment(_, _, _) })
    and are_returnable(cellar, tanks)
    and (every left in cellar.left_alone { may_be_left(left) })
    and washed_room(cellar, tanks, cellar.tanks.size) >= cellar.room_needed
}

// Whether a crew that takes exactly these steps, in this order, keeps every rule.
pub spec fn keeps_rules(cellar: Cellar, days: [List<Step>]) -> Bool {
  keeps_dates(cellar, days)
    and are_good_days(cellar, days)
    and is_ready(cellar, after_days(cellar, days))
}

pub spec fn has_plan(cellar: Cellar) -> Bool {
  any days: List<List<Step>> { keeps_rules(cellar, days) }
}

pub spec fn has_plan_with_offers(own: Cellar) -> Bool {
  any hired: Cellar { hired.is_hired_from(own) and has_plan(hired) }
}

// Any Plan has passed the audit for some cellar. This says that it's right for this one.
pub spec fn Plan.is_for(self, cellar: Cellar) -> Bool {
  work = @days.map(day => day.steps)
  keeps_rules(cellar, work) and @end == after_days(cellar, work)
}

pub fn Plan.daily_steps(self) -> List<List<Step>> { @days.map(day => day.steps) }

fn check_minimums(cellar: Cellar, tanks: [Contents]) {
  require tanks.size == cellar.tanks.size
  claim succeeds == meets_minimums(cellar, tanks)

  for id, tank in cellar.tanks {
    if not tank.keeps(tanks[id]) { fail Breach.underfilled }
  }
}

fn work_day(cellar: Cellar, edit tanks: [Contents], day: [Step]) {
  claim clear_total(tanks) == clear_total(old tanks)
  claim succeeds == is_good_day(cellar, old tanks, day)
  claim if succeeds { tanks == after_steps(old tanks, day) }

  if steps.liters_pumped(day) > cellar.liters_per_day { fail Breach.too_much_pumping }

  if steps.wash_count(day) > cellar.washes_per_day { fail Breach.too_much_washing }

  for at, step in day {
    invariant tanks == after_steps(old tanks, day[..at])
    invariant are_allowed(cellar, old tanks, day[..at])

    steps.apply(cellar, edit tanks, step)
  }

  check_minimums(cellar, tanks)
}

fn check_dates(cellar: Cellar, days: [List<Step>]) {
  claim succeeds == keeps_dates(cellar, days)

  if days.size > cellar.workdays.size { fail Breach.too_many_days }
  for at, day in days {
    if not day.all(
      step => step.tanks().all(id => cellar.tanks[id].is_here_on(cellar.workdays[at]))
    ) {
      fail Breach.outside_hire
    }
  }
}

fn check_returns(cellar: Cellar, tanks: [Contents]) {
  require tanks.size == cellar.tanks.size
  claim succeeds == are_returnable(cellar, tanks)

  for id, tank in cellar.tanks {
    if tank.goes_back() and tanks[id] is not :clean { fail Breach.not_returnable }
  }
}

fn check_left_alone(cellar: Cellar) {
  claim succeeds == every left in cellar.left_alone { may_be_left(left) }

  for left in cellar.left_alone {
    if left.contents.needs_racking() { fail Breach.not_racked }
    if not left.tank.keeps(left.contents) { fail Breach.underfilled }
  }
}

// The liters of tanks that are empty, washed, large enough for the harvest and still here for it.
pub fn harvest_room(cellar: Cellar, tanks: [Contents]) -> Int {
  var room = 0
  for id, tank in cellar.tanks {
    if tanks[id] is :clean { room += cellar.room_in(tank) }
  }

  room
}

pub spec fn washed_room(cellar: Cellar, tanks: [Contents], count: Int) -> Int {
  range_list(0, count).sum(id => {
    capacity = Int(cellar.tanks[id].capacity)
    stays = cellar.tanks[id].hire is not some(Hire { until: some(_), .. })
    if tanks[id] is :clean and capacity >= cellar.smallest_harvest_tank and stays {
      capacity
    } else {
      0
    }
  })
}

pub fn check(cellar: Cellar, proposal: [List<Step>]) -> Plan {
  // It accepts every proposal that keeps the rules, and no other.
  claim succeeds == keeps_rules(cellar, proposal)

  // The plan has the proposal's steps, and what they leave in the tanks.
  claim if succeeds { result.days.map(day => day.steps) == proposal }
  claim if succeeds { result.end == after_days(cellar, proposal) }
  claim if succeeds {
    every at, day in result.days {
      day.night == after_days(cellar, proposal.first_items(at + 1))
    }
  }

  claim if succeeds {
    result.end == if result.days.last() is some(day) { day.night } else { cellar.start }
  }

  // The tanks end with all that they began with, less exactly the declared sediment.
  claim if succeeds {
    result.end.sum(each => each.level())
      == cellar.start.sum(each => each.level()) - cellar.start.sum(each => Int(each.sediment()))
  }

  check_dates(cellar, proposal)
  check_left_alone(cellar)

  var tanks = copy cellar.start, days = List<Day>()
  for done, day in proposal {
    invariant tanks == after_days(cellar, proposal[..done])
    invariant are_good_days(cellar, proposal[..done])
    invariant days.size == done  // Each day that's been worked is kept.
    invariant clear_total(tanks) == clear_total(cellar.start)  // No day loses any wine.

    // Each of them has the contents that it left for the night.
    invariant every at, each in days { each.night == after_days(cellar, proposal[..at + 1]) }

    work_day(cellar, edit tanks, day)
    days.push(Day { steps: day, night: tanks })
  }

  check_minimums(cellar, tanks)  // A plan may have no days at all.
  if tanks.any(each => each.needs_racking()) { fail Breach.not_racked }
  check_returns(cellar, tanks)
  if harvest_room(cellar, tanks) < cellar.room_needed { fail Breach.too_little_room }

  // At the start and at the end, what isn't clear wine is sediment.
  proof level_is_wine_and_sediment(cellar.start)
  proof level_is_wine_and_sediment(tanks)
  prove tanks.sum(each => Int(each.sediment())) == 0
  Plan { days, end: tanks }
}

// This is `check`, for a caller to whom it doesn't matter which rule was broken.
pub fn accepted(cellar: Cellar, proposal: [List<Step>]) -> Plan? {
  check(cellar, proposal) catch _ { none }
}

proof fn level_is_wine_and_sediment(tanks: [Contents]) {
  claim tanks.sum(each => each.level())
    == clear_total(tanks) + tanks.sum(each => Int(each.sediment()))
}
