// Looks for reasons why no plan can exist. Each one is something that every plan would need, so a
// reason is certain, but finding none doesn't mean that there's a plan.
import ./audit { after_days, are_good_days, has_plan, is_ready, keeps_rules }
import ./cellar { Blend, Cellar, Contents, Tank, TankId, WineId }
import ./combinations { Combination, Stock }
import ./guarantees { is_within_capacity }
import ./proofs/kinds {
  Kind, is_among, kind_of, kinds_of, part_is_no_more, total_capacity, total_minimum,
}
import ./steps { Step, after_step, after_steps, are_allowed, is_allowed }

part proofs/layouts, proofs/lots, proofs/pumping

// Wines that blends connect, and their liters once they're all racked. Most are a single wine. It's
// generous to treat the others as one wine, which is the safe side to err on.
pub data Lot { wines: List<WineId>, liters: Int }

pub type Blocker =
  | left_on_sediment(name: Text)  // These two are tanks that are left alone.
  | left_underfilled(name: Text)
  | too_little_space(most: Int)
  | too_much_to_rack(liters: Int)
  | too_large_to_rack(tank: TankId, liters: Int)  // They'd all have to move on one day.
  | too_far_to_settle(tank: TankId, liters: Int)
  | nowhere_to_rack(tank: TankId)
  | no_combination(lot: Lot, nearest_fits: List<Int>)
  | no_layout
  | no_layout_with_room

pub fn find(cellar: Cellar, effort: Int) -> List<Blocker> {
  claim if has_plan(cellar) { result.is_empty() }

  lots = lots_of(cellar)
  left_alone_blockers(cellar)
    + pumping_blockers(cellar)
    + racking_blockers(cellar, lots, effort)
    + layout_blockers(cellar, lots, effort)
}

// Largest first, since those have the fewest combinations to choose from.
pub fn lots_of(cellar: Cellar) -> List<Lot> {
  claim are_lots_of(cellar, result)

  var lot_of = List.filled_by(cellar.wines.size, wine => wine)
  for done, blend in cellar.blends {
    // Joining two lots never parts the wines of an earlier blend.
    invariant joins(lot_of, cellar.blends[..done])

    joined = blend.parts.map(part => lot_of[part])
    leader = lot_of[blend.wine]
    lot_of = lot_of.map(lot => if joined.has(lot) { leader } else { lot })
  }

  var lots = Map<Int, Lot>()
  for done, contents in cellar.start {
    invariant every number, lot in lots { number_of(lot_of, lot) == number }
    invariant every number: Int {
      (lots.get(number)?.liters else 0) == lot_total(lot_of, cellar.start[..done], number)
    }

    wine = contents.wine() else continue
    edit lot = lots.get_or_insert(lot_of[wine], Lot { wines: [], liters: 0 })
    lot.wines.push_unique(wine)
    lot.liters += contents.clear_liters()
  }

  sorted = lots.values().sorted_by(lot => -lot.liters)
  prove holds_lots(cellar, lot_of, sorted, cellar.start)
  sorted
}

fn left_alone_blockers(cellar: Cellar) -> List<Blocker> {
  claim if has_plan(cellar) { result.is_empty() }

  var found = List<Blocker>()
  for left in cellar.left_alone {
    if left.contents.needs_racking() { found.push(:left_on_sediment(left.tank.name)) }
    if not left.tank.keeps(left.contents) { found.push(:left_underfilled(left.tank.name)) }
  }

  found
}

fn pumping_blockers(cellar: Cellar) -> List<Blocker> {
  claim if has_plan(cellar) { result.is_empty() }

  proof a_plan_needs_pumping(cellar)
  var found = List<Blocker>(), to_rack = 0
  for id, tank in cellar.tanks {
    invariant to_rack == cellar.start[..id].sum(unracked)

    contents = cellar.start[id]
    if contents.needs_racking() {
      to_rack += contents.clear_liters()

      // On the last day of its racking, the tank goes from its minimum or more to empty.
      last_day = min(contents.level(), tank.minimum) - contents.sediment()
      if last_day > cellar.liters_per_day { found.push(:too_large_to_rack(id, last_day)) }
    } else if not tank.keeps(contents) {
      least = min(tank.shortfall(contents), contents.level())
      if least > cellar.liters_per_day { found.push(:too_far_to_settle(id, least)) }
    }
  }

  if to_rack > cellar.liters_per_day * cellar.workdays.size {
    found.push(:too_much_to_rack(to_rack))
  }

  found
}

// When a tank is drained, all the wine is in the others, though they needn't be well filled. It's
// generous to treat the hired tanks as if they were all here that day.
fn racking_blockers(cellar: Cellar, lots: [Lot], effort: Int) -> List<Blocker> {
  proved require are_lots_of(cellar, lots)
  claim if has_plan(cellar) { result.is_empty() }

  daytime = Cellar {
    ..cellar,
    tanks: cellar.tanks.map(tank => Tank { ..tank, minimum: 0, hire: none }),
    room_needed: 0,
  }

  racked = cellar.tank_ids().filter(id => cellar.start[id].needs_racking())
  prove every tank in racked {
    if has_plan(cellar) {
      has_layout(daytime, lots, cellar.tank_ids().filter(id => id != tank))
    }
  } by {
    racking_needs_a_layout(cellar, daytime, lots, cellar.tank_ids(), tank)
  }

  racked.filter_map(tank => {
    others = cellar.tank_ids().filter(id => id != tank)
    if has_no_layout(daytime, lots, others, effort / racked.size) {
      Blocker.nowhere_to_rack(tank)
    } else {
      none
    }
  })
}

// These are about harvest day, when the tanks that go back have gone. They get more general as they
// go, and the later ones would only repeat the earlier ones.
fn layout_blockers(cellar: Cellar, lots: [Lot], effort: Int) -> List<Blocker> {
  proved require are_lots_of(cellar, lots)
  claim if has_plan(cellar) { result.is_empty() }

  var found = List<Blocker>()
  ids = cellar.tank_ids().filter(id => not cellar.tanks[id].goes_back())
  proof a_plan_ends_in_a_layout(cellar, cellar, lots, ids)
  proof a_plan_ends_in_a_layout(cellar, Cellar { ..cellar, room_needed: 0 }, lots, ids)
  proof what_a_layout_shows(cellar, lots, ids)
  capacity = ids.sum(id => Int(cellar.tanks[id].capacity))
  air = capacity - lots.sum(lot => lot.liters)
  most = min(air, ids.sum(id => Int(cellar.room_if_kept(cellar.tanks[id]))))
  if most < cellar.room_needed { found.push(:too_little_space(most)) }

  stock = Stock(cellar.tanks, ids)
  for done, lot in lots {
    invariant if has_layout(cellar, lots, ids) {
      found.is_empty() and has_layout(cellar, lots[done..], ids)
    }

    proof some_fit_leads_on(cellar, lots[done..], ids, stock)
    proof what_a_layout_shows(cellar, lots[done..], ids)
    var left = effort / lots.size
    if not has_fit(stock, lot.liters, lot.liters, edit left) and left > 0 {
      found.push(
        :no_combination(lot, nearest_fits(stock, capacity, lot.liters, effort / lots.size))
      )
    }
  }

  if not found.is_empty() { return found }
  if has_no_layout(Cellar { ..cellar, room_needed: 0 }, lots, ids, effort) { return [:no_layout] }
  if has_no_layout(cellar, lots, ids, effort) { [:no_layout_with_room] } else { [] }
}

fn has_fit(stock: Stock, liters: Int, available: Int, edit effort: Int) -> Bool {
  var fits = stock.fits(liters, available)
  fits.next(edit effort) is not none
}

// Returns the nearest amounts below and above `liters` that do fit, or nothing if that takes too
// long.
fn nearest_fits(stock: Stock, capacity: Int, liters: Int, effort: Int) -> List<Int> {
  var left = effort
  below = first_where(1, liters, amount => not has_fit(stock, amount, liters, edit left)) - 1
  above = first_where(liters, capacity, amount => has_fit(stock, liters, amount, edit left))
  if left <= 0 { [] } else if below == 0 { [above] } else { [below, above] }
}

// A binary search from `low` to `high`. The test holds for `high`, and for all after the answer.
fn first_where(low: Int, high: Int, holds: fn(Int) -> Bool) -> Int {
  var first = low, last = high
  while first < last {
    middle = first + (last - first) / 2
    if holds(middle) { last = middle } else { first = middle + 1 }
  }

  first
}

// It's only true if every way was tried before the effort ran out.
fn has_no_layout(cellar: Cellar, lots: [Lot], free: [TankId], effort: Int) -> Bool {
  claim if has_layout(cellar, lots, free) { not result }

  var left = effort
  not finds_layout(cellar, lots, free, edit left) and left > 0
}

// Gives each lot some of the free tanks, and leaves room for the harvest in the rest.
fn finds_layout(cellar: Cellar, lots: [Lot], free: [TankId], edit effort: Int) -> Bool {
  claim effort <= old effort
  claim if has_layout(cellar, lots, free) { result or effort <= 0 }

  proof what_a_layout_shows(cellar, lots, free)
  effort -= 10 * free.size
  air = free.sum(id => Int(cellar.tanks[id].capacity)) - lots.sum(lot => lot.liters)
  room = free.sum(id => Int(cellar.room_if_kept(cellar.tanks[id])))
  if min(air, room) < cellar.room_needed { return false }
  lot = lots.first() else return true

  stock = Stock(cellar.tanks, free)
  var fits = stock.fits(lot.liters, lot.liters)
  proof some_fit_leads_on(cellar, lots, free, stock)
  while fits.next(edit effort) is some(taken) {
    invariant if effort > 0 and has_layout(cellar, lots, free) {
      any goal: Combination {
        fits.will_find(goal) and has_layout(cellar, lots[1..], untaken(free, goal.ids))
      }
    }

    if finds_layout(cellar, lots[1..], free.filter(id => not taken.has(id)), edit effort) {
      return true
    }
  }

  false
}
