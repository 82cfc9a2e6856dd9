// Puts jobs on workdays. A job is a run of steps after which every tank meets its minimum fill. Its
// pumping is all done on one day, so no night falls inside it. Jobs that share a tank keep their
// order, and the others may overtake each other to fill a day.
import ./cellar { Cellar, TankId }
import ./steps { Step }

data Load { liters: Int = 0, washes: Int = 0 }

// Days are positions in Cellar.workdays.
pub type Timetable {
  loads: List<Load>,
  last_used: List<Size>,  // For each tank, the day of its latest step.
  next_is_urgent: Bool,   // A tank starts below its minimum, so the first job can't wait.
}

pub fn Timetable.new(cellar: Cellar) -> Timetable {
  Timetable {
    loads: [],
    last_used: List.filled(cellar.tanks.size, 0),
    next_is_urgent: not cellar.underfilled(cellar.start).is_empty(),
  }
}

// Books the job as early as it can be done, and returns the day of each step. Returns none, and
// books nothing, if there's no day for it.
pub fn Timetable.book(edit self, cellar: Cellar, job: [Step]) -> List<Size>? {
  tanks = job.flat_map(step => step.tanks())
  earliest = tanks.map(tank => @last_used[tank]).max() else 0

  // Waiting only helps until each of the job's washes could have a free day to itself.
  end = if @next_is_urgent { 1 } else { min(cellar.workdays.size, @loads.size + job.size) }
  for day in earliest..end {
    (loads, days) = @try_on(cellar, job, day) else continue
    @loads = loads
    for tank in tanks { @last_used[tank] = day }
    @next_is_urgent = false
    return days
  }

  none
}

// A tank that's already empty is washed on the first day that has a wash to spare, which leaves
// later days for the tanks that can't be washed any sooner.
fn Timetable.try_on(self, cellar: Cellar, job: [Step], day: Size) -> (List<Load>, List<Size>)? {
  liters = steps.liters_pumped(job)
  if (@loads.get(day)?.liters else 0) + liters > cellar.liters_per_day { return none }

  var loads = copy @loads, days = List.filled(job.size, day)
  loads.grow_to(day + 1, Load {})
  loads[day].liters += liters
  for position, step in job {
    :wash(tank) = step else continue
    is_emptied_today = job[..position].any(earlier => earlier.tanks().has(tank))
    first = if is_emptied_today { day } else { @last_used[tank] }
    wait = try loads[first..day + 1].find_where(load => load.washes < cellar.washes_per_day)
    days[position] = first + wait
    loads[first + wait].washes += 1
  }

  (loads, days)
}

pub fn Timetable.washes_left(self, cellar: Cellar) -> Int {
  cellar.washes_per_day * cellar.workdays.size - @loads.sum(load => load.washes)
}

// Returns those of the tanks that could each be booked a wash, if they're taken in this order.
pub fn Timetable.washable(self, cellar: Cellar, tanks: [TankId]) -> List<TankId> {
  var spare = @loads.map(load => cellar.washes_per_day - load.washes), found = List<TankId>()
  free_days = cellar.workdays.size - @loads.size
  spare.push(cellar.washes_per_day * free_days)  // Any tank can use these, so they count as one.
  for tank in tanks {
    first = @last_used[tank]
    wait = spare[first..].find_where(washes => washes > 0) else continue
    spare[first + wait] -= 1
    found.push(tank)
  }

  found
}

// Returns each day's steps, or none if a job doesn't fit. After the jobs, as many of the `extras`
// are done as there's time for, with the first ones preferred.
pub fn lay_out(cellar: Cellar, jobs: [List<Step>], extras: [Step]) -> List<List<Step>>? {
  var timetable = Timetable(cellar), booked = List<(Size, Step)>()
  for job in jobs {
    for position, day in try timetable.book(cellar, job) { booked.push((day, job[position])) }
  }

  for step in extras {
    if timetable.book(cellar, [step]) is some(days) { booked.push((days[0], step)) }
  }

  var orders = List<List<Step>>()
  for (day, step) in booked {
    orders.grow_to(day + 1, [])
    orders[day].push(step)
  }

  orders
}
