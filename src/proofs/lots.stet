// Why a cellar that has a plan has the layouts that blockers looks for. The plan itself passes
// through them, since no step changes a lot's liters. `lot_of` gives each wine its lot's number.
part of blockers

spec fn joins(lot_of: [Int], blends: [Blend]) -> Bool {
  every blend in blends {
    every part in blend.parts { lot_of.get(part) == lot_of.get(blend.wine) }
  }
}

spec fn number_of(lot_of: [Int], lot: Lot) -> Int? { lot_of.get(try lot.wines.first()) }

spec fn share(lot_of: [Int], contents: Contents, number: Int?) -> Int {
  if contents.wine() is some(wine) and lot_of.get(wine) == number {
    contents.clear_liters()
  } else {
    0
  }
}

spec fn lot_total(lot_of: [Int], tanks: [Contents], number: Int?) -> Int {
  tanks.sum(contents => share(lot_of, contents, number))
}

// Whether the tanks hold each lot's liters, and none of them is overfull.
spec fn holds_lots(cellar: Cellar, lot_of: [Int], lots: [Lot], tanks: [Contents]) -> Bool {
  joins(lot_of, cellar.blends)
    and is_within_capacity(cellar, tanks)
    and lots.all_distinct(lot => number_of(lot_of, lot))
    and every lot in lots {
      lot.liters == lot_total(lot_of, tanks, number_of(lot_of, lot))
    }
}

spec data Arrangement { lot_of: List<Int>, tanks: List<Contents> }

spec fn are_lots_of(cellar: Cellar, lots: [Lot]) -> Bool {
  any lot_of: List<Int> { holds_lots(cellar, lot_of, lots, cellar.start) }
}

spec fn can_spare(cellar: Cellar, lots: [Lot], id: TankId) -> Bool {
  any each: Arrangement {
    holds_lots(cellar, each.lot_of, lots, each.tanks) and each.tanks.get(id)?.clear_liters() == 0
  }
}

// Whether each tank that has been racked so far is one that the wines can do without.
spec fn has_spared(cellar: Cellar, lots: [Lot], tanks: [Contents]) -> Bool {
  every id, at_start in cellar.start {
    if at_start.needs_racking() {
      tanks.get(id) is some(:on_sediment(_, _, _)) or can_spare(cellar, lots, id)
    }
  }
}

proof fn a_step_keeps_a_lot(
  cellar: Cellar,
  lot_of: [Int],
  tanks: [Contents],
  step: Step,
  number: Int?,
) {
  require joins(lot_of, cellar.blends), is_allowed(cellar, tanks, step)
  claim lot_total(lot_of, after_step(tanks, step), number) == lot_total(lot_of, tanks, number)
}

proof fn steps_keep_lots(
  cellar: Cellar,
  lot_of: [Int],
  lots: [Lot],
  tanks: [Contents],
  day: [Step],
) {
  require are_allowed(cellar, tanks, day)
  require holds_lots(cellar, lot_of, lots, tanks), has_spared(cellar, lots, tanks)
  claim holds_lots(cellar, lot_of, lots, after_steps(tanks, day))
  claim has_spared(cellar, lots, after_steps(tanks, day))

  last = day.last() else return
  steps_keep_lots(cellar, lot_of, lots, tanks, day[..day.size - 1])
  before = Arrangement { lot_of, tanks: after_steps(tanks, day[..day.size - 1]) }

  // Just before a tank is drained, all the wine is in the others.
  prove if last is :drain(id) { can_spare(cellar, lots, id) }
  prove every lot in lots {
    lot.liters == lot_total(lot_of, after_step(before.tanks, last), number_of(lot_of, lot))
  } by {
    a_step_keeps_a_lot(cellar, lot_of, before.tanks, last, number_of(lot_of, lot))
  }
}

proof fn days_keep_lots(cellar: Cellar, lot_of: [Int], lots: [Lot], days: [List<Step>]) {
  require are_good_days(cellar, days), holds_lots(cellar, lot_of, lots, cellar.start)
  claim holds_lots(cellar, lot_of, lots, after_days(cellar, days))
  claim has_spared(cellar, lots, after_days(cellar, days))

  last = days.last() else return
  earlier = days[..days.size - 1]
  days_keep_lots(cellar, lot_of, lots, earlier)
  steps_keep_lots(cellar, lot_of, lots, after_days(cellar, earlier), last)
}

spec fn contents_at(tanks: [Contents], id: TankId) -> Contents { tanks.get(id) else :clean }

spec fn lot_total_in(lot_of: [Int], tanks: [Contents], free: [TankId], number: Int?) -> Int {
  free.sum(id => share(lot_of, contents_at(tanks, id), number))
}

spec fn washed_room_in(cellar: Cellar, tanks: [Contents], free: [TankId]) -> Int {
  free.sum(id => if contents_at(tanks, id) is :clean {
    room_of(cellar, kind_of(cellar.tanks, id))
  } else {
    0
  })
}

spec fn is_well_filled(kind: Kind, contents: Contents) -> Bool {
  contents.is_empty() or kind.minimum <= contents.clear_liters() <= kind.capacity
}

spec fn is_in_lot(lot_of: [Int], contents: Contents, number: Int?) -> Bool {
  contents.wine() is some(wine) and lot_of.get(wine) == number
}

// The layout in which each lot has the tanks that it's in.
spec fn layout_of(
  cellar: Cellar,
  lot_of: [Int],
  lots: [Lot],
  tanks: [Contents],
  free: [TankId],
) -> [Split] {
  first = lots.first() else return []
  number = number_of(lot_of, first)
  group = free.filter(id => is_in_lot(lot_of, contents_at(tanks, id), number))
  rest = free.filter(id => not is_in_lot(lot_of, contents_at(tanks, id), number))
  [Split { group: kinds_of(cellar.tanks, group), rest: kinds_of(cellar.tanks, rest) }]
    + layout_of(cellar, lot_of, lots[1..], tanks, rest)
}

proof fn a_lot_fits_its_tanks(
  cellar: Cellar,
  lot_of: [Int],
  tanks: [Contents],
  free: [TankId],
  number: Int?,
) {
  require every id in free {
    is_well_filled(kind_of(cellar.tanks, id), contents_at(tanks, id))
  }

  claim is_fit(
    kinds_of(cellar.tanks, free.filter(id => is_in_lot(lot_of, contents_at(tanks, id), number))),
    lot_total_in(lot_of, tanks, free, number),
  )

  if not free.is_empty() {
    a_lot_fits_its_tanks(cellar, lot_of, tanks, free[..free.size - 1], number)
  }
}

proof fn contents_give_a_layout(
  cellar: Cellar,
  lot_of: [Int],
  lots: [Lot],
  tanks: [Contents],
  free: [TankId],
) {
  require every id in free {
    is_well_filled(kind_of(cellar.tanks, id), contents_at(tanks, id))
  }

  require every lot in lots {
    lot.liters == lot_total_in(lot_of, tanks, free, number_of(lot_of, lot))
  }

  require lots.all_distinct(lot => number_of(lot_of, lot))
  require washed_room_in(cellar, tanks, free) >= cellar.room_needed
  claim is_layout(
    cellar,
    lots,
    kinds_of(cellar.tanks, free),
    layout_of(cellar, lot_of, lots, tanks, free),
  )

  first = lots.first() else return
  number = number_of(lot_of, first)
  group = free.filter(id => is_in_lot(lot_of, contents_at(tanks, id), number))
  rest = free.filter(id => not is_in_lot(lot_of, contents_at(tanks, id), number))
  prove is_permutation(group + rest, free)
  prove is_permutation(kinds_of(cellar.tanks, group + rest), kinds_of(cellar.tanks, free))
  a_lot_fits_its_tanks(cellar, lot_of, tanks, free, number)
  prove washed_room_in(cellar, tanks, rest) == washed_room_in(cellar, tanks, free)
  contents_give_a_layout(cellar, lot_of, lots[1..], tanks, rest)
}

// `eased` is the same cellar, though it may ask for less room.
proof fn a_plan_ends_in_a_layout(cellar: Cellar, eased: Cellar, lots: [Lot], ids: [TankId]) {
  require eased == Cellar { ..cellar, room_needed: eased.room_needed }
  require eased.room_needed <= cellar.room_needed, are_staying_ids(cellar, ids)
  claim if has_plan(cellar) and are_lots_of(cellar, lots) { has_layout(eased, lots, ids) }

  prove every days: List<List<Step>> {
    every lot_of: List<Int> {
      if keeps_rules(cellar, days) and holds_lots(cellar, lot_of, lots, cellar.start) {
        has_layout(eased, lots, ids)
      }
    }
  } by {
    days_keep_lots(cellar, lot_of, lots, days)
    a_ready_cellar_is_a_layout(eased, lot_of, lots, after_days(cellar, days), ids)
  }
}

spec fn are_all_ids(cellar: Cellar, ids: [TankId]) -> Bool {
  ids.size == cellar.tanks.size and every at, id in ids { id == at }
}

spec fn are_staying_ids(cellar: Cellar, ids: [TankId]) -> Bool {
  any all: List<TankId> {
    are_all_ids(cellar, all) and ids == all.filter(id => not cellar.tanks[id].goes_back())
  }
}

proof fn a_ready_cellar_is_a_layout(
  cellar: Cellar,
  lot_of: [Int],
  lots: [Lot],
  tanks: [Contents],
  ids: [TankId],
) {
  require is_ready(cellar, tanks),
    holds_lots(cellar, lot_of, lots, tanks),
    are_staying_ids(cellar, ids)
  claim has_layout(cellar, lots, ids)

  contents_give_a_layout(cellar, lot_of, lots, tanks, ids)
}

spec fn is_daytime(cellar: Cellar, daytime: Cellar) -> Bool {
  daytime.room_needed == 0
    and daytime.tanks == cellar.tanks.map(tank => Tank { ..tank, minimum: 0, hire: none })
}

proof fn a_spare_tank_leaves_a_layout(
  cellar: Cellar,
  daytime: Cellar,
  lots: [Lot],
  each: Arrangement,
  ids: [TankId],
  spare: TankId,
) {
  require is_daytime(cellar, daytime), are_all_ids(cellar, ids)
  require holds_lots(cellar, each.lot_of, lots, each.tanks),
    each.tanks.get(spare)?.clear_liters() == 0
  claim has_layout(daytime, lots, ids.filter(id => id != spare))

  others = ids.filter(id => id != spare)
  contents_give_a_layout(daytime, each.lot_of, lots, each.tanks, others)
}

proof fn racking_needs_a_layout(
  cellar: Cellar,
  daytime: Cellar,
  lots: [Lot],
  ids: [TankId],
  tank: TankId,
) {
  require is_daytime(cellar, daytime), are_all_ids(cellar, ids)
  require has_plan(cellar), are_lots_of(cellar, lots)
  require tank < cellar.tanks.size and cellar.start[tank].needs_racking()
  claim has_layout(daytime, lots, ids.filter(id => id != tank))

  prove every days: List<List<Step>> {
    every lot_of: List<Int> {
      if keeps_rules(cellar, days) and holds_lots(cellar, lot_of, lots, cellar.start) {
        can_spare(cellar, lots, tank)
      }
    }
  } by {
    days_keep_lots(cellar, lot_of, lots, days)
  }

  prove every each: Arrangement {
    if holds_lots(cellar, each.lot_of, lots, each.tanks)
        and each.tanks.get(tank)?.clear_liters() == 0 {
      has_layout(daytime, lots, ids.filter(id => id != tank))
    }
  } by {
    a_spare_tank_leaves_a_layout(cellar, daytime, lots, each, ids, tank)
  }
}
