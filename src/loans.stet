// Follows the hired tanks that go back, so that the timetable keeps time to empty and wash them.
import ./cellar { Cellar, TankId }
import ./steps { Step }

// Days are positions in Cellar.workdays.
pub data Loan {
  tank: TankId,
  end: Size,  // The first day on which the tank is gone.
  last_used: Size = 0,
  liters: Int = 0,
  needs_wash: Bool = false,
}

// The first to go back comes first.
pub fn of(cellar: Cellar) -> List<Loan> {
  loans = cellar.tank_ids().filter_map(tank => {
    until = try cellar.tanks[tank].hire?.until
    Loan { tank, end: cellar.workdays.count(date => date <= until) }
  })

  loans.sorted_by(loan => loan.end)
}

// Returns none if the day is too late for the job. While the tank holds wine, that goes for every
// job, or else work after it has gone could tie up the tanks that its wine needs.
pub fn Loan.after(self, job: [Step], day: Size) -> Loan? {
  var loan = self
  for step in job {
    if not step.tanks().has(@tank) { continue }
    if day >= @end { return none }
    loan.last_used = day
    loan.needs_wash = step is not :wash(_)
    if step is :pump(pump) {
      loan.liters += if pump.target == @tank { pump.liters } else { -pump.liters }
    }
  }

  if loan.liters > 0 and day >= @end { none } else { loan }
}
