// Why more empty tanks never take a plan away: the crew can do the same work, and leave them alone.
// `ids` gives the place of each of the small cellar's tanks in the large one.
import /src/audit {
  after_days, are_good_days, has_plan, has_plan_with_offers, is_good_day, is_ready, keeps_dates,
  keeps_rules, washed_room,
}
import /src/cellar { Cellar, Contents, Tank, TankId }
import /src/steps { Pump, Step, after_step, after_steps, are_allowed, is_allowed }

spec fn are_places(ids: [TankId], count: Int) -> Bool {
  (every id in ids { id < count }) and every later in 0..ids.size {
    every earlier in 0..later { ids[earlier] < ids[later] }
  }
}

// Whether the large cellar's tanks hold what the small one's do, and its others are clean.
spec fn mirrors(small: [Contents], large: [Contents], ids: [TankId]) -> Bool {
  ids.size == small.size
    and are_places(ids, large.size)
    and (every at, id in ids { large[id] == small[at] })
    and every id, contents in large { ids.has(id) or contents is :clean }
}

spec fn is_part_of(small: Cellar, large: Cellar, ids: [TankId]) -> Bool {
  mirrors(small.start, large.start, ids)
    and (every at, id in ids { large.tanks[id] == small.tanks[at] })
    and large.left_alone == small.left_alone
    and large.blends == small.blends
    and large.workdays == small.workdays
    and large.room_needed == small.room_needed
    and large.smallest_harvest_tank == small.smallest_harvest_tank
    and large.liters_per_day == small.liters_per_day
    and large.washes_per_day == small.washes_per_day
}

spec fn place(ids: [TankId], tank: TankId) -> TankId { ids.get(tank) else tank }

spec fn moved_step(step: Step, ids: [TankId]) -> Step {
  match step {
    :pump(pump) =>
      :pump(Pump { ..pump, source: place(ids, pump.source), target: place(ids, pump.target) })
    :drain(tank) => :drain(place(ids, tank))
    :wash(tank) => :wash(place(ids, tank))
  }
}

spec fn moved_day(day: List<Step>, ids: [TankId]) -> List<Step> {
  day.map(step => moved_step(step, ids))
}

spec fn moved_days(days: List<List<Step>>, ids: [TankId]) -> List<List<Step>> {
  days.map(day => moved_day(day, ids))
}

proof fn a_step_carries_over(
  small: Cellar,
  large: Cellar,
  ids: [TankId],
  few: [Contents],
  many: [Contents],
  step: Step,
) {
  require is_part_of(small, large, ids), mirrors(few, many, ids), is_allowed(small, few, step)
  claim is_allowed(large, many, moved_step(step, ids))
  claim mirrors(after_step(few, step), after_step(many, moved_step(step, ids)), ids)
}

proof fn steps_carry_over(
  small: Cellar,
  large: Cellar,
  ids: [TankId],
  few: [Contents],
  many: [Contents],
  day: List<Step>,
) {
  require is_part_of(small, large, ids), mirrors(few, many, ids), are_allowed(small, few, day)
  claim are_allowed(large, many, moved_day(day, ids))
  claim mirrors(after_steps(few, day), after_steps(many, moved_day(day, ids)), ids)
  decreases day.size

  last = day.last() else return
  earlier = day[..day.size - 1]
  steps_carry_over(small, large, ids, few, many, earlier)
  prove moved_day(day, ids)[..day.size - 1] == moved_day(earlier, ids)
  a_step_carries_over(
    small,
    large,
    ids,
    after_steps(few, earlier),
    after_steps(many, moved_day(earlier, ids)),
    last,
  )
}

proof fn a_day_carries_over(
  small: Cellar,
  large: Cellar,
  ids: [TankId],
  few: [Contents],
  many: [Contents],
  day: List<Step>,
) {
  require is_part_of(small, large, ids), mirrors(few, many, ids), is_good_day(small, few, day)
  require many.size == large.tanks.size
  claim is_good_day(large, many, moved_day(day, ids))
  claim mirrors(after_steps(few, day), after_steps(many, moved_day(day, ids)), ids)

  steps_carry_over(small, large, ids, few, many, day)
}

proof fn days_carry_over(small: Cellar, large: Cellar, ids: [TankId], days: List<List<Step>>) {
  require is_part_of(small, large, ids), are_good_days(small, days)
  claim are_good_days(large, moved_days(days, ids))
  claim mirrors(after_days(small, days), after_days(large, moved_days(days, ids)), ids)
  decreases days.size

  last = days.last() else return
  earlier = days[..days.size - 1]
  days_carry_over(small, large, ids, earlier)
  prove moved_days(days, ids)[..days.size - 1] == moved_days(earlier, ids)
  a_day_carries_over(
    small,
    large,
    ids,
    after_days(small, earlier),
    after_days(large, moved_days(earlier, ids)),
    last,
  )
}

// The first `count` of the small cellar's tanks are among the first `end` of the large one's.
proof fn room_carries_over(
  small: Cellar,
  large: Cellar,
  ids: [TankId],
  few: [Contents],
  many: [Contents],
  count: Int,
  end: Int,
) {
  require is_part_of(small, large, ids), mirrors(few, many, ids), many.size == large.tanks.size
  require 0 <= count <= ids.size, 0 <= end <= many.size, count == 0 or ids[count - 1] < end
  claim washed_room(small, few, count) <= washed_room(large, many, end)
  decreases end

  if count == 0 { return }
  room_carries_over(
    small,
    large,
    ids,
    few,
    many,
    if ids[count - 1] == end - 1 { count - 1 } else { count },
    end - 1,
  )
}

proof fn a_plan_carries_over(small: Cellar, large: Cellar, ids: [TankId], days: List<List<Step>>) {
  require is_part_of(small, large, ids), keeps_rules(small, days)
  claim keeps_rules(large, moved_days(days, ids))

  days_carry_over(small, large, ids, days)
  room_carries_over(
    small,
    large,
    ids,
    after_days(small, days),
    after_days(large, moved_days(days, ids)),
    ids.size,
    large.tanks.size,
  )
}

proof fn more_tanks_keep_a_plan(small: Cellar, large: Cellar, ids: [TankId]) {
  require is_part_of(small, large, ids)
  claim if has_plan(small) { has_plan(large) }

  prove every days: List<List<Step>> {
    if keeps_rules(small, days) { has_plan(large) }
  } by {
    a_plan_carries_over(small, large, ids, days)
  }
}

proof fn some_offers_are_a_part(own: Cellar, taken: List<Size>, partly: Cellar, fully: Cellar) {
  require partly.extends(own, own.offers_among(taken)), fully.extends(own, own.offers)
  claim if has_plan(partly) { has_plan(fully) }

  chosen = range_list(0, own.offers.size).filter(id => taken.any(each => each == id))
  ids = range_list(0, own.tanks.size).map(id => TankId(id))
    + chosen.map(id => TankId(own.tanks.size + id))
  prove are_places(ids, fully.tanks.size)
  prove mirrors(partly.start, fully.start, ids)
  more_tanks_keep_a_plan(partly, fully, ids)
}

pub proof fn all_offers_are_as_good_as_some(own: Cellar, fully: Cellar) {
  require fully.extends(own, own.offers)
  claim if has_plan_with_offers(own) { has_plan(fully) }

  prove every partly: Cellar {
    every taken: List<Size> {
      if partly.extends(own, own.offers_among(taken)) and has_plan(partly) { has_plan(fully) }
    }
  } by {
    some_offers_are_a_part(own, taken, partly, fully)
  }
}
