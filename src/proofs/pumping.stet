// What every plan needs of the pump.
part of blockers

spec fn pumped(day: [Step]) -> Int {
  day.sum(step => if step is :pump(pump) { Int(pump.liters) } else { 0 })
}

spec fn unracked(contents: Contents) -> Int {
  if contents is :on_sediment(_, liters, _) { liters } else { 0 }
}

// All the wine that's on its sediment has to go through the pump.
proof fn racking_takes_pumping(cellar: Cellar, days: [List<Step>]) {
  require are_good_days(cellar, days)
  claim cellar.start.sum(unracked) - after_days(cellar, days).sum(unracked)
    <= cellar.liters_per_day * days.size

  last = days.last() else return
  earlier = days[..days.size - 1]
  racking_takes_pumping(cellar, earlier)
  racking_in_a_day(cellar, after_days(cellar, earlier), last)
}

proof fn racking_in_a_day(cellar: Cellar, tanks: [Contents], day: [Step]) {
  require are_allowed(cellar, tanks, day)
  claim tanks.sum(unracked) - after_steps(tanks, day).sum(unracked) <= pumped(day)

  last = day.last() else return
  earlier = day[..day.size - 1]
  racking_in_a_day(cellar, tanks, earlier)
  racking_in_a_step(cellar, after_steps(tanks, earlier), last)
}

proof fn racking_in_a_step(cellar: Cellar, tanks: [Contents], step: Step) {
  require is_allowed(cellar, tanks, step)
  claim tanks.sum(unracked) - after_step(tanks, step).sum(unracked) <= pumped([step])
}

// A tank gains or loses no more than is pumped, and its sediment stays until it's drawn off.
proof fn one_tank_in_a_day(cellar: Cellar, tanks: [Contents], day: [Step], id: TankId) {
  require are_allowed(cellar, tanks, day), id < tanks.size
  claim (after_steps(tanks, day)[id].clear_liters() - tanks[id].clear_liters()).abs() <= pumped(day)
  claim unracked(tanks[id]) - unracked(after_steps(tanks, day)[id]) <= pumped(day)
  claim if after_steps(tanks, day)[id] is :on_sediment(_, _, sediment) {
    tanks[id].needs_racking() and tanks[id].sediment() == sediment
  }

  if not day.is_empty() { one_tank_in_a_day(cellar, tanks, day[..day.size - 1], id) }
}

spec fn last_draw(cellar: Cellar, id: TankId) -> Int {
  require id < cellar.tanks.size

  min(cellar.start[id].level(), cellar.tanks[id].minimum) - cellar.start[id].sediment()
}

// If a day's pumping can't take a tank from its minimum down to its sediment, it's never racked.
proof fn too_large_stays_unracked(cellar: Cellar, days: [List<Step>], id: TankId) {
  require are_good_days(cellar, days), id < cellar.tanks.size
  require cellar.start[id].needs_racking(), last_draw(cellar, id) > cellar.liters_per_day
  claim after_days(cellar, days)[id] is :on_sediment(_, liters, sediment)
    and liters >= last_draw(cellar, id)
    and sediment == cellar.start[id].sediment()

  last = days.last() else return
  earlier = days[..days.size - 1]
  too_large_stays_unracked(cellar, earlier, id)
  one_tank_in_a_day(cellar, after_days(cellar, earlier), last, id)
}

spec fn pump_copes_with(cellar: Cellar, id: TankId) -> Bool {
  require id < cellar.tanks.size

  match cellar.start[id] {
    :on_sediment(_, _, _) => last_draw(cellar, id) <= cellar.liters_per_day
    :filled(_, liters) => min(liters, cellar.tanks[id].minimum - liters) <= cellar.liters_per_day
    :clean | :dirty(_) => true
  }
}

proof fn each_tank_takes_pumping(cellar: Cellar, days: [List<Step>], id: TankId) {
  require keeps_rules(cellar, days), id < cellar.tanks.size
  claim pump_copes_with(cellar, id)

  if cellar.start[id].needs_racking() {
    if last_draw(cellar, id) > cellar.liters_per_day { too_large_stays_unracked(cellar, days, id) }
  } else if days.first() is some(first_day) {
    one_tank_in_a_day(cellar, cellar.start, first_day, id)
  }
}

spec fn has_enough_pumping(cellar: Cellar) -> Bool {
  cellar.start.sum(unracked) <= cellar.liters_per_day * cellar.workdays.size
    and every id in 0..cellar.tanks.size { pump_copes_with(cellar, id) }
}

proof fn a_plan_needs_pumping(cellar: Cellar) {
  claim if has_plan(cellar) { has_enough_pumping(cellar) }

  prove every days: List<List<Step>> {
    if keeps_rules(cellar, days) { has_enough_pumping(cellar) }
  } by {
    racking_takes_pumping(cellar, days)
    prove every id in 0..cellar.tanks.size { pump_copes_with(cellar, id) } by {
      each_tank_takes_pumping(cellar, days, id)
    }
  }
}
