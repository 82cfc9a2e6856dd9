// What follows for the wine from any plan that keeps the rules. These claims would fail if the
// rules themselves were wrong. Nothing here is built into the program.
import time
import ./audit { after_days, are_good_days, has_its_tanks, keeps_rules }
import ./cellar { Cellar, Contents, TankId, WineId }
import ./steps {
  Step, after_step, after_steps, are_allowed, blended_by_step, blended_by_steps, is_allowed,
  wine_total,
}

spec fn held(tanks: [Contents], wine: WineId) -> Int {
  tanks.sum(each => if each.wine() == wine { each.level() } else { 0 })
}

spec fn declared_loss(cellar: Cellar, wine: WineId) -> Int {
  cellar.start.sum(each => if each.wine() == wine { Int(each.sediment()) } else { 0 })
}

spec fn blended_by_days(cellar: Cellar, days: [List<Step>], wine: WineId) -> Int {
  last = days.last() else return 0
  earlier = days[..days.size - 1]
  blended_by_days(cellar, earlier, wine) + blended_by_steps(after_days(cellar, earlier), last, wine)
}

// Only a blend can gain liters, and only a part of one can give them up.
spec fn may_change(cellar: Cellar, wine: WineId, liters: Int) -> Bool {
  (liters <= 0 or any blend in cellar.blends { blend.wine == wine })
    and (liters >= 0 or any blend in cellar.blends { blend.parts.has(wine) })
}

pub proof fn every_wine_is_accounted_for(cellar: Cellar, days: [List<Step>], wine: WineId) {
  require keeps_rules(cellar, days)
  claim held(after_days(cellar, days), wine)
    == held(cellar.start, wine) - declared_loss(cellar, wine) + blended_by_days(cellar, days, wine)
  claim may_change(cellar, wine, blended_by_days(cellar, days, wine))

  days_keep_wine(cellar, days, wine)
}

proof fn days_keep_wine(cellar: Cellar, days: [List<Step>], wine: WineId) {
  require are_good_days(cellar, days)
  claim wine_total(after_days(cellar, days), wine)
    == wine_total(cellar.start, wine) + blended_by_days(cellar, days, wine)
  claim may_change(cellar, wine, blended_by_days(cellar, days, wine))

  last = days.last() else return
  earlier = days[..days.size - 1]
  days_keep_wine(cellar, earlier, wine)
  steps_keep_wine(cellar, after_days(cellar, earlier), last, wine)
}

proof fn steps_keep_wine(cellar: Cellar, tanks: [Contents], day: [Step], wine: WineId) {
  require are_allowed(cellar, tanks, day)
  claim wine_total(after_steps(tanks, day), wine)
    == wine_total(tanks, wine) + blended_by_steps(tanks, day, wine)
  claim may_change(cellar, wine, blended_by_steps(tanks, day, wine))

  last = day.last() else return
  earlier = day[..day.size - 1]
  steps_keep_wine(cellar, tanks, earlier, wine)
  step_keeps_wine(cellar, after_steps(tanks, earlier), last, wine)
}

proof fn step_keeps_wine(cellar: Cellar, tanks: [Contents], step: Step, wine: WineId) {
  require is_allowed(cellar, tanks, step)
  claim wine_total(after_step(tanks, step), wine)
    == wine_total(tanks, wine) + blended_by_step(tanks, step, wine)
  claim may_change(cellar, wine, blended_by_step(tanks, step, wine))
}

pub spec fn is_within_capacity(cellar: Cellar, tanks: [Contents]) -> Bool {
  tanks.size == cellar.tanks.size
    and every id, tank in cellar.tanks { tanks[id].level() <= tank.capacity }
}

pub proof fn no_tank_overflows(cellar: Cellar, days: [List<Step>]) {
  require are_good_days(cellar, days)
  claim is_within_capacity(cellar, after_days(cellar, days))

  last = days.last() else return
  earlier = days[..days.size - 1]
  no_tank_overflows(cellar, earlier)
  steps_stay_within_capacity(cellar, after_days(cellar, earlier), last)
}

proof fn steps_stay_within_capacity(cellar: Cellar, tanks: [Contents], day: [Step]) {
  require are_allowed(cellar, tanks, day), is_within_capacity(cellar, tanks)
  claim is_within_capacity(cellar, after_steps(tanks, day))

  if not day.is_empty() {
    steps_stay_within_capacity(cellar, tanks, day[..day.size - 1])
  }
}

// On any night after which it has no working day left, a tank that goes back is empty and washed.
pub proof fn a_tank_goes_back_washed(
  cellar: Cellar,
  days: [List<Step>],
  id: TankId,
  until: time.Date,
  worked: Size,
) {
  require keeps_rules(cellar, days), id < cellar.tanks.size, worked <= days.size
  require cellar.tanks[id].hire?.until == until
  require every day in worked..days.size { cellar.workdays[day] > until }
  claim after_days(cellar, days[..worked])[id] is :clean
  decreases days.size - worked

  if worked == days.size { return }
  a_tank_goes_back_washed(cellar, days, id, until, worked + 1)
  an_absent_tank_is_unchanged(
    cellar,
    after_days(cellar, days[..worked]),
    days[worked],
    id,
    cellar.workdays[worked],
  )
}

// Until a hired tank arrives, it holds only what it began with, which is nothing.
pub proof fn a_tank_is_unused_until_it_arrives(
  cellar: Cellar,
  days: [List<Step>],
  id: TankId,
  from: time.Date,
  worked: Size,
) {
  require keeps_rules(cellar, days), id < cellar.tanks.size, worked <= days.size
  require cellar.tanks[id].hire?.from == from
  require every day in 0..worked { cellar.workdays[day] < from }
  claim after_days(cellar, days[..worked])[id] == cellar.start[id]
  decreases worked

  if worked == 0 { return }
  day = worked - 1
  a_tank_is_unused_until_it_arrives(cellar, days, id, from, day)
  an_absent_tank_is_unchanged(
    cellar,
    after_days(cellar, days[..day]),
    days[day],
    id,
    cellar.workdays[day],
  )
}

proof fn an_absent_tank_is_unchanged(
  cellar: Cellar,
  tanks: [Contents],
  day: [Step],
  id: TankId,
  date: time.Date,
) {
  require has_its_tanks(cellar, day, date), id < tanks.size, id < cellar.tanks.size
  require not cellar.tanks[id].is_here_on(date)
  claim after_steps(tanks, day)[id] == tanks[id]

  if not day.is_empty() {
    an_absent_tank_is_unchanged(cellar, tanks, day[..day.size - 1], id, date)
  }
}

// The crew knows a tank by its name, so this is about names and not about positions.
pub proof fn a_tank_left_alone_is_never_used(
  whole: Cellar,
  left: Set<TankId>,
  own: Cellar,
  hired: Cellar,
  days: [List<Step>],
  id: TankId,
) {
  require own.leaves(whole, left), hired.is_hired_from(own), keeps_rules(hired, days)
  require id < whole.tanks.size, left.has(id), has_its_own_name(whole, id)

  // No order names it.
  claim every day in days {
    every step in day { not names(hired, step, whole.tanks[id].name) }
  }

  // What's handed over for the map has it as it was at the start.
  claim any each in hired.left_alone { each.position == id }
  claim every each in hired.left_alone {
    if each.position == id {
      each.tank == whole.tanks[id] and each.contents == whole.start[id]
    }
  }

  // The harvest has all of its room in washed tanks with other names.
  claim room_without(hired, after_days(hired, days), whole.tanks[id].name) >= whole.room_needed

  name = whole.tanks[id].name
  prove range_list(0, whole.tanks.size).map(at => TankId(at))[id] == id
  prove own.left_alone.map(each => each.position).has(id)
  prove every tank in own.tanks { tank.name != name }
  prove every tank in hired.tanks { tank.name != name }
  all_room_is_in_other_tanks(hired, after_days(hired, days), name)
}

proof fn all_room_is_in_other_tanks(cellar: Cellar, tanks: [Contents], name: Text) {
  require tanks.size == cellar.tanks.size, every tank in cellar.tanks { tank.name != name }
  claim room_without(cellar, tanks, name) == audit.washed_room(cellar, tanks, cellar.tanks.size)
}

spec fn has_its_own_name(cellar: Cellar, id: TankId) -> Bool {
  name = cellar.tanks[id].name
  (every other, tank in cellar.tanks { other == id or tank.name != name })
    and every offer in cellar.offers { offer.name != name }
}

spec fn names(cellar: Cellar, step: Step, name: Text) -> Bool {
  any id in step.tanks() { cellar.tanks.get(id) is some(tank) and tank.name == name }
}

spec fn room_without(cellar: Cellar, tanks: [Contents], name: Text) -> Int {
  range_list(0, cellar.tanks.size).sum(id => {
    tank = cellar.tanks[id]
    if tanks[id] is :clean and tank.name != name { Int(cellar.room_in(tank)) } else { 0 }
  })
}
