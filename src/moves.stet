// Lists the moves that the search may try next. A move is a few steps that are all allowed, though
// it may leave a tank below its minimum for a later move to put right.
import ./cellar { Cellar, Contents, Liters, TankId, WineId }
import ./combinations { Stock }
import ./pool { Amounts, Pool, transfer_steps }
import ./steps { Pump, Step }

// A narrow search keeps to the likeliest moves, so that it can cope with a large cellar.
pub table Breadth | fits_per_tank: Int | effort_per_fit: Int {
  narrow          | 1                  | 150
  wide            | 4                  | 600
}

pub data Choices {
  breadth: Breadth,
  // If this is given, a wine with no underfilled tank may only move into these empty tanks.
  focus: List<TankId>? = none,
  may_blend: Bool = false,
}

pub fn list(
  cellar: Cellar,
  contents: [Contents],
  choices: Choices,
  edit effort: Int,
) -> List<List<Step>> {
  var moves = List<List<Step>>()
  empty = cellar.tank_ids().filter(id => contents[id].is_empty())
  underfilled = cellar.underfilled(contents)
  for wine in Set.of(contents.filter_map(each => each.wine())) {
    pool = Pool(cellar, contents, wine)
    is_underfilled = pool.members.any(id => underfilled.has(id))
    focus = if is_underfilled { none } else { choices.focus }
    usable = empty.filter(id => focus is not some(ids) or ids.has(id))
    stock = Stock(cellar.tanks, usable.sorted_by(id => washing_rank(contents[id], wine)))

    if is_underfilled { moves.push(pool.regroup([], [])) }
    targets = pool.members + stock.one_of_each_kind()
    for source in pool.members {
      is_oversize = contents[source].clear_liters() > cellar.liters_per_day
      if choices.breadth is :narrow and not is_oversize { continue }
      for target in targets {
        add_part_transfers(cellar, contents, source, target, none, edit moves)
      }
    }

    for leaving in tanks_to_leave(pool.members, underfilled, choices.breadth) {
      for entering in tanks_to_enter(
        cellar,
        stock,
        pool.amounts(leaving),
        choices.breadth,
        edit effort,
      ) {
        moves.push(pool.regroup(leaving, entering))
      }
    }
  }

  if choices.may_blend { add_blends(cellar, contents, edit moves) }
  moves.retain(move => not move.is_empty())
  moves
}

fn add_blends(cellar: Cellar, contents: [Contents], edit moves: List<List<Step>>) {
  for blend in cellar.blends {
    members =
      cellar.tank_ids().filter(id => contents[id].wine() is some(wine) and blend.allows(wine))
    for source in members {
      for target in members {
        if contents[source].wine() == contents[target].wine() { continue }
        add_part_transfers(cellar, contents, source, target, blend.wine, edit moves)
      }
    }
  }
}

// Adds single pumps that stop when one of the tanks is empty, full or at its minimum, or when the
// day is over. That's how a tank is emptied over several days, if its minimum allows it.
fn add_part_transfers(
  cellar: Cellar,
  contents: [Contents],
  source: TankId,
  target: TankId,
  blend: WineId?,
  edit moves: List<List<Step>>,
) {
  most = min(
    min(contents[source].clear_liters(), cellar.liters_per_day),
    cellar.tanks[target].headroom(contents[target]),
  )

  if source == target or most == 0 { return }
  var amounts: List<Int> = [most]
  amounts.push_unique(min(most, cellar.tanks[source].surplus(contents[source])))
  amounts.push_unique(min(most, cellar.tanks[target].shortfall(contents[target])))
  for liters in amounts {
    if liters == 0 { continue }
    moves.push(transfer_steps(contents, [Pump { source, target, liters: Liters(liters), blend }]))
  }
}

// Of two tanks that are otherwise alike, the one with the lower rank is filled.
fn washing_rank(empty: Contents, wine: WineId) -> Int {
  if empty == :dirty(wine) { 0 } else if empty is :clean { 1 } else { 2 }
}

// Any other group of a wine's tanks can be emptied by several moves in a row.
fn tanks_to_leave(
  members: [TankId],
  underfilled: [TankId],
  breadth: Breadth,
) -> List<List<TankId>> {
  var groups = List<List<TankId>>()
  for position, tank in members {
    groups.push([tank])
    for other in members[..position] {
      if breadth is :wide or underfilled.has(tank) or underfilled.has(other) {
        groups.push([other, tank])
      }
    }
  }

  if members.size > 2 { groups.push(members) }
  groups
}

fn tanks_to_enter(
  cellar: Cellar,
  stock: Stock,
  amounts: Amounts,
  breadth: Breadth,
  edit effort: Int,
) -> List<List<TankId>> {
  var groups = List<List<TankId>>(), sizes: List<Int> = [amounts.moving]
  overflow = amounts.moving - amounts.headroom
  if overflow <= 0 { groups.push([]) } else { sizes.push_unique(overflow) }

  spare = amounts.moving + amounts.surplus
  var supplies: List<Int> = [spare - amounts.shortfall]
  supplies.push_unique(spare)
  for liters in sizes {
    for available in supplies {
      for group in varied_fits(stock, liters, available, breadth, edit effort) {
        groups.push_unique(group)
      }
    }
  }

  // The wine can also wait for part of a day in tanks that are too large for it.
  for liters in sizes {
    buffers = varied_fits(stock, liters, Int.max_value(), breadth, edit effort)
    if breadth is :wide {
      for group in buffers { groups.push_unique(group) }
    } else if buffers.min_by(group => group.sum(id => Int(cellar.tanks[id].capacity)))
        is some(group) {
      groups.push_unique(group)
    }
  }

  groups
}

// Returns a few combinations for each choice of the largest tank.
fn varied_fits(
  stock: Stock,
  liters: Int,
  available: Int,
  breadth: Breadth,
  edit effort: Int,
) -> List<List<TankId>> {
  var fits = stock.fits(liters, available), found = List<List<TankId>>()
  var allowance = breadth.effort_per_fit + stock.size()
  effort -= allowance
  while fits.next(edit allowance) is some(group) {
    found.push(group)
    latest = found.last_items(breadth.fits_per_tank)
    if latest.size == breadth.fits_per_tank and latest[0][0] == group[0] { fits.skip_largest() }
  }

  effort += allowance
  found
}
