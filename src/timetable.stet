// Puts jobs on workdays. A job is a run of steps after which every tank meets its minimum fill. Its
// pumping is all done on one day, so no night falls inside it. Jobs that share a tank keep their
// order, and the others may overtake each other to fill a day.
import ./cellar { Cellar, Contents, TankId }
import ./loans { Loan }
import ./steps { Step }

data Load { liters: Int = 0, washes: Int = 0 }

// Days are positions in Cellar.workdays.
pub type Timetable {
  loads: List<Load>,
  last_used: List<Size>,  // For each tank, the day of its latest step, or else of its arrival.
  next_is_urgent: Bool,   // A tank starts below its minimum, so the first job can't wait.
  loans: List<Loan>,      // There's always time left to return them. It isn't in `loads`.
}

pub fn Timetable.new(cellar: Cellar) -> Timetable {
  Timetable {
    loads: [],
    last_used: cellar.tanks.map(tank => {
      if tank.hire is some(hire) { cellar.workdays.count(date => date < hire.from) } else { 0 }
    }),
    next_is_urgent: not cellar.underfilled(cellar.start).is_empty(),
    loans: loans.of(cellar),
  }
}

// Books the job as early as it can be done, and returns the day of each step. Returns none, and
// books nothing, if there's no day for it.
pub fn Timetable.book(edit self, cellar: Cellar, job: [Step]) -> List<Size>? {
  tanks = job.flat_map(step => step.tanks())
  earliest = tanks.map(tank => @last_used[tank]).max() else 0

  // Waiting only helps until each of the job's washes could have a free day to itself.
  enough = max(@loads.size, earliest) + job.size + @loans.size
  end = if @next_is_urgent { 1 } else { min(cellar.workdays.size, enough) }
  for day in earliest..end {
    loans = @loans.filter_map(loan => loan.after(job, day))
    if loans.size < @loans.size { break }
    (loads, days) = @try_on(cellar, job, day, loans) else continue
    @loads = loads
    @loans = loans
    for tank in tanks { @last_used[tank] = day }
    @next_is_urgent = false
    return days
  }

  none
}

// A tank that's already empty is washed on the first day that has a wash to spare, which leaves
// later days for the tanks that can't be washed any sooner. `loans` are as the job leaves them.
fn Timetable.try_on(
  self,
  cellar: Cellar,
  job: [Step],
  day: Size,
  loans: [Loan],
) -> (List<Load>, List<Size>)? {
  liters = steps.liters_pumped(job)
  if (@loads.get(day)?.liters else 0) + liters > cellar.liters_per_day { return none }

  var loads = copy @loads, days = List.filled(job.size, day)
  loads.grow_to(day + 1, Load {})
  loads[day].liters += liters
  if not can_return(cellar, loads, loans) { return none }
  for position, step in job {
    :wash(tank) = step else continue
    is_emptied_today = job[..position].any(earlier => earlier.tanks().has(tank))
    first = if is_emptied_today { day } else { @last_used[tank] }
    days[position] = try add_wash(cellar, edit loads, first, day, loans)
  }

  (loads, days)
}

// Takes the first spare wash from `first` to `last` that no loan needs, and returns its day.
fn add_wash(cellar: Cellar, edit loads: [Load], first: Size, last: Size, loans: [Loan]) -> Size? {
  for day in first..=last {
    if loads[day].washes == cellar.washes_per_day { continue }
    loads[day].washes += 1
    if can_return(cellar, loads, loans) { return day }
    loads[day].washes -= 1
  }

  none
}

fn can_return(cellar: Cellar, loads: [Load], loans: [Loan]) -> Bool {
  loans.all(loan => not loan.needs_wash) or with_returns(cellar, loads, loans) is not none
}

// Adds the work of emptying and washing each loan as early as it can be done. Returns none if one
// would be late.
fn with_returns(cellar: Cellar, take loads: List<Load>, loans: [Loan]) -> List<Load>? {
  for loan in loans {
    if not loan.needs_wash { continue }
    var day = loan.last_used, left = loan.liters
    loop {
      if day == loan.end { return none }
      loads.grow_to(day + 1, Load {})
      pumped = min(left, cellar.liters_per_day - loads[day].liters)
      loads[day].liters += pumped
      left -= pumped
      if left == 0 and loads[day].washes < cellar.washes_per_day { break }
      day += 1
    }

    loads[day].washes += 1
  }

  loads
}

pub fn Timetable.washes_left(self, cellar: Cellar) -> Int {
  cellar.washes_per_day * cellar.workdays.size
    - @loads.sum(load => load.washes)
    - @loans.count(loan => loan.needs_wash)
}

// Returns those of the tanks that could each be booked a wash, if they're taken in this order.
pub fn Timetable.washable(self, cellar: Cellar, tanks: [TankId]) -> List<TankId> {
  loads = with_returns(cellar, @loads, @loans) else panic("no booking makes a loan late")
  var spare = loads.map(load => cellar.washes_per_day - load.washes), found = List<TankId>()
  free_days = cellar.workdays.size - loads.size
  spare.push(cellar.washes_per_day * free_days)  // Any tank can use these, so they count as one.
  for tank in tanks {
    first = @last_used[tank]
    wait = spare[first..].find_where(washes => washes > 0) else continue
    spare[first + wait] -= 1
    found.push(tank)
  }

  found
}

// Returns each day's steps, or none if a job doesn't fit. After the jobs, which have to leave the
// loans empty, those are washed. Then as many of the `extras` are done as there's time for, with
// the first ones preferred.
pub fn lay_out(cellar: Cellar, jobs: [List<Step>], extras: [Step]) -> List<List<Step>>? {
  var timetable = Timetable(cellar), booked = List<(Size, Step)>()
  for job in jobs {
    for position, day in try timetable.book(cellar, job) { booked.push((day, job[position])) }
  }

  returns = timetable.loans.filter(loan => loan.needs_wash).map(loan => Step.wash(loan.tank))
  for step in returns + extras {
    if timetable.book(cellar, [step]) is some(days) { booked.push((days[0], step)) }
  }

  var orders = List<List<Step>>()
  for (day, step) in booked {
    orders.grow_to(day + 1, [])
    orders[day].push(step)
  }

  orders
}

// Gives the spare washes to the tanks that are dirty at the jobs' `end`, the largest first.
pub fn lay_out_and_wash(cellar: Cellar, jobs: [List<Step>], end: [Contents]) -> List<List<Step>>? {
  dirty = cellar.tank_ids().filter(id => end[id] is :dirty(_) and not cellar.tanks[id].goes_back())
  lay_out(cellar, jobs, dirty.sorted_by(id => -cellar.tanks[id].capacity).map(id => Step.wash(id)))
}
