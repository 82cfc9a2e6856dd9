// Why the search for a layout only fails if there's none, or if its effort runs out.
part of blockers

// A lot's own tanks, and those that are left for the lots after it.
spec data Split { group: List<Kind>, rest: List<Kind> }
spec data Layout { splits: List<Split> }

spec fn is_fit(group: [Kind], liters: Int) -> Bool {
  total_minimum(group) <= liters <= total_capacity(group)
}

spec fn suits(split: Split, lot: Lot, free: [Kind]) -> Bool {
  is_among(split.group + split.rest, free) and is_fit(split.group, lot.liters)
}

spec fn room_of(cellar: Cellar, kind: Kind) -> Int {
  if kind.capacity >= cellar.smallest_harvest_tank { kind.capacity } else { 0 }
}

spec fn total_room(cellar: Cellar, free: [Kind]) -> Int { free.sum(kind => room_of(cellar, kind)) }

// Whether each lot can have tanks of its own that it fills well enough, and the harvest the rest.
spec fn is_layout(cellar: Cellar, lots: [Lot], free: [Kind], splits: [Split]) -> Bool {
  lot = lots.first() else return total_room(cellar, free) >= cellar.room_needed
  split = splits.first() else return false
  suits(split, lot, free) and is_layout(cellar, lots[1..], split.rest, splits[1..])
}

spec fn has_layout(cellar: Cellar, lots: [Lot], free: [TankId]) -> Bool {
  free.all_distinct(id => id) and any layout: Layout {
    is_layout(cellar, lots, kinds_of(cellar.tanks, free), layout.splits)
  }
}

spec fn has_space(cellar: Cellar, lots: [Lot], free: [Kind]) -> Bool {
  total_room(cellar, free) >= cellar.room_needed
    and total_capacity(free) - lots.sum(lot => lot.liters) >= cellar.room_needed
}

proof fn a_layout_needs_space(cellar: Cellar, lots: [Lot], free: [Kind], splits: [Split]) {
  require is_layout(cellar, lots, free, splits)
  claim has_space(cellar, lots, free)

  if lots.is_empty() { return }
  split = splits[0]
  a_layout_needs_space(cellar, lots[1..], split.rest, splits[1..])
  part_is_no_more(split.group + split.rest, free, kind => Int(kind.capacity))
  part_is_no_more(split.rest, free, kind => room_of(cellar, kind))
}

proof fn more_tanks_do_no_harm(
  cellar: Cellar,
  lots: [Lot],
  used: [Kind],
  splits: [Split],
  free: [TankId],
) {
  require is_layout(cellar, lots, used, splits)
  require is_among(used, kinds_of(cellar.tanks, free)), free.all_distinct(id => id)
  claim has_layout(cellar, lots, free)

  part_is_no_more(used, kinds_of(cellar.tanks, free), kind => room_of(cellar, kind))
}

proof fn what_a_layout_shows(cellar: Cellar, lots: [Lot], free: [TankId]) {
  claim if has_layout(cellar, lots, free) {
    has_space(cellar, lots, kinds_of(cellar.tanks, free))
      and (lots.is_empty() or has_layout(cellar, lots[1..], free))
  }

  if not has_layout(cellar, lots, free) { return }
  all = kinds_of(cellar.tanks, free)
  prove every layout: Layout {
    if is_layout(cellar, lots, all, layout.splits) { has_space(cellar, lots, all) }
  } by {
    a_layout_needs_space(cellar, lots, all, layout.splits)
  }

  if lots.is_empty() { return }
  prove every layout: Layout {
    if is_layout(cellar, lots, all, layout.splits) { has_layout(cellar, lots[1..], free) }
  } by {
    more_tanks_do_no_harm(cellar, lots[1..], layout.splits[0].rest, layout.splits[1..], free)
  }
}

spec fn untaken(free: [TankId], taken: [TankId]) -> [TankId] {
  claim if free.all_distinct(id => id) { result.all_distinct(id => id) }

  free.filter(id => not taken.has(id))
}

proof fn only_the_taken_are_lost(tanks: [Tank], free: [TankId], taken: [TankId], kind: Kind) {
  require free.all_distinct(id => id)
  claim kinds_of(tanks, free).count_of(kind)
    <= kinds_of(tanks, untaken(free, taken)).count_of(kind) + kinds_of(tanks, taken).count_of(kind)
  decreases free.size

  last = free.last() else return
  earlier = free[..free.size - 1]
  if taken.find(last) is some(at) {
    only_the_taken_are_lost(tanks, earlier, taken.without(at), kind)
    prove every id in earlier { taken.without(at).has(id) == taken.has(id) }
    filter_same(earlier, id => not taken.without(at).has(id), id => not taken.has(id))
  } else {
    only_the_taken_are_lost(tanks, earlier, taken, kind)
  }
}

// Whether a combination that's tried for the first lot leaves a layout for the others.
spec fn has_first_fit(cellar: Cellar, lots: [Lot], free: [TankId], stock: Stock) -> Bool {
  lot = lots.first() else return false
  any goal: Combination {
    stock.will_find(lot.liters, lot.liters, goal)
      and has_layout(cellar, lots[1..], untaken(free, goal.ids))
  }
}

proof fn some_fit_leads_on(cellar: Cellar, lots: [Lot], free: [TankId], stock: Stock) {
  require not lots.is_empty(), stock.is_of(cellar.tanks, free)
  claim if lots[0].liters > 0 and has_layout(cellar, lots, free) {
    has_first_fit(cellar, lots, free, stock)
  }

  if lots[0].liters <= 0 or not has_layout(cellar, lots, free) { return }
  prove every layout: Layout {
    if is_layout(cellar, lots, kinds_of(cellar.tanks, free), layout.splits) {
      has_first_fit(cellar, lots, free, stock)
    }
  } by {
    combinations.no_fit_is_missed(
      stock,
      cellar.tanks,
      free,
      lots[0].liters,
      lots[0].liters,
      layout.splits[0].group,
    )
    prove every goal: Combination {
      if is_among(kinds_of(cellar.tanks, goal.ids), layout.splits[0].group) {
        has_layout(cellar, lots[1..], untaken(free, goal.ids))
      }
    } by {
      like_tanks_do_as_well(cellar, lots, free, layout.splits, goal.ids)
    }
  }
}

proof fn like_tanks_do_as_well(
  cellar: Cellar,
  lots: [Lot],
  free: [TankId],
  splits: [Split],
  taken: [TankId],
) {
  require free.all_distinct(id => id), not lots.is_empty()
  require is_layout(cellar, lots, kinds_of(cellar.tanks, free), splits)
  require is_among(kinds_of(cellar.tanks, taken), splits[0].group)
  claim has_layout(cellar, lots[1..], untaken(free, taken))

  left = untaken(free, taken)
  prove every kind: Kind {
    splits[0].rest.count_of(kind) <= kinds_of(cellar.tanks, left).count_of(kind)
  } by {
    only_the_taken_are_lost(cellar.tanks, free, taken, kind)
  }

  more_tanks_do_no_harm(cellar, lots[1..], splits[0].rest, splits[1..], left)
}
