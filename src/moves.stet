// Lists the moves that the search may try next. A move is a few steps that are all allowed, though
// it may leave a tank below its minimum for a later move to put right.
import ./cellar { Cellar, Contents, Liters, TankId, WineId }
import ./combinations { Stock }
import ./pool { Amounts, Pool, transfer_steps }
import ./steps { Pump, Step }

pub type Count = Int where it >= 1

// A narrow search keeps to the likeliest moves, so that it can cope with a large cellar. Even a
// wide one has to leave some out, if a wine has dozens of tanks or there are dozens of empty ones.
pub table Breadth | partners: Size | fits: Count | fits_per_tank: Size | buffers: Size
    | effort_per_fit: Int {
  narrow | 6  | 10 | 1 | 1  | 150
  wide   | 16 | 40 | 4 | 20 | 600
}

// Whether wine may go into the tanks that were dirty before any work.
pub type DirtyTanks = usable | left_empty

pub data Choices {
  breadth: Breadth,
  // If this is given, a wine with no underfilled tank may only move into these empty tanks.
  focus: List<TankId>? = none,
  may_blend: Bool = false,
  dirty_tanks: DirtyTanks = :usable,
}

// Making and judging a step takes about as long as trying this many tanks for a combination.
const effort_per_step = 20

// Passes each move to `visit`, and stops early if the effort runs out.
pub fn for_each(
  cellar: Cellar,
  contents: [Contents],
  choices: Choices,
  edit effort: Int,
  visit: fn(List<Step>),
) {
  var empty = cellar.tank_ids().filter(id => contents[id].is_empty())
  if choices.dirty_tanks is :left_empty { empty.retain(id => cellar.start[id] is not :dirty(_)) }
  for wine in Set.of(contents.filter_map(each => each.wine())) {
    effort -= contents.size
    pool = Pool(cellar, contents, wine)
    underfilled = Set.of(pool.members.filter(id => not cellar.tanks[id].keeps(contents[id])))
    focus = if underfilled.is_empty() { choices.focus } else { none }
    usable = empty.filter(id => focus is not some(ids) or ids.has(id))
    ranked = usable.sorted_by(id => washing_rank(contents[id], wine))
    stock = Stock(cellar.tanks, ranked)

    // A move that takes days can only use tanks that one day's pumping brings to their minimum.
    quick_to_fill = ranked.filter(id => cellar.tanks[id].minimum <= cellar.liters_per_day)
    overnight_stock = Stock(cellar.tanks, quick_to_fill)

    if not underfilled.is_empty() { offer(pool.regroup([], []), edit effort, visit) }
    sources = pool.members.filter(id => {
      choices.breadth is :wide or contents[id].clear_liters() > cellar.liters_per_day
    })

    offer_part_transfers(
      cellar,
      contents,
      sources,
      pool.members + stock.one_of_each_kind(),
      none,
      edit effort,
      visit,
    )
    for leaving in tanks_to_leave(pool.members, underfilled, choices.breadth) {
      if effort <= 0 { return }
      amounts = pool.amounts(leaving)
      offered = if amounts.moving > cellar.liters_per_day { overnight_stock } else { stock }
      groups = tanks_to_enter(cellar, offered, amounts, choices.breadth, edit effort)
      for entering in groups { offer(pool.regroup(leaving, entering), edit effort, visit) }
    }
  }

  if not choices.may_blend { return }
  for blend in cellar.blends {
    ids = cellar.tank_ids().filter(id => contents[id].wine() is some(wine) and blend.allows(wine))
    offer_part_transfers(cellar, contents, ids, ids, blend.wine, edit effort, visit)
  }
}

fn offer(move: List<Step>, edit effort: Int, visit: fn(List<Step>)) {
  effort -= effort_per_step * move.size
  if not move.is_empty() { visit(move) }
}

// Offers single pumps. With a `blend`, it's only those between different wines.
fn offer_part_transfers(
  cellar: Cellar,
  contents: [Contents],
  sources: [TankId],
  targets: [TankId],
  blend: WineId?,
  edit effort: Int,
  visit: fn(List<Step>),
) {
  for source in sources {
    if effort <= 0 { return }
    for target in targets {
      if source == target { continue }
      if blend is not none and contents[source].wine() == contents[target].wine() { continue }
      for liters in part_amounts(cellar, contents, source, target) {
        pump = Pump { source, target, liters: Liters(liters), blend }
        offer(transfer_steps(contents, [pump]), edit effort, visit)
      }
    }
  }
}

// A pump may stop when one of the tanks is empty, full or at its minimum, or when the day is over.
// That's how a tank is emptied over several days, if its minimum allows it.
fn part_amounts(cellar: Cellar, contents: [Contents], source: TankId, target: TankId) -> List<Int> {
  most = min(
    min(contents[source].clear_liters(), cellar.liters_per_day),
    cellar.tanks[target].headroom(contents[target]),
  )

  var amounts: List<Int> = [most]
  amounts.push_unique(min(most, cellar.tanks[source].surplus(contents[source])))
  amounts.push_unique(min(most, cellar.tanks[target].shortfall(contents[target])))
  amounts.retain(liters => liters > 0)
  amounts
}

// Of two tanks that are otherwise alike, the one with the lower rank is filled.
fn washing_rank(empty: Contents, wine: WineId) -> Int {
  if empty == :dirty(wine) { 0 } else if empty is :clean { 1 } else { 2 }
}

// Any other group of a wine's tanks can be emptied by several moves in a row.
fn tanks_to_leave(
  members: [TankId],
  underfilled: Set<TankId>,
  breadth: Breadth,
) -> List<List<TankId>> {
  var groups = List<List<TankId>>()
  for position, tank in members {
    groups.push([tank])
    for other in members[..position].last_items(breadth.partners) {
      if breadth is :wide or underfilled.has(tank) or underfilled.has(other) {
        groups.push([other, tank])
      }
    }
  }

  if members.size > 2 { groups.push(members) }
  groups
}

fn tanks_to_enter(
  cellar: Cellar,
  stock: Stock,
  amounts: Amounts,
  breadth: Breadth,
  edit effort: Int,
) -> List<List<TankId>> {
  var groups = List<List<TankId>>(), sizes: List<Int> = [amounts.moving]
  overflow = amounts.moving - amounts.headroom
  if overflow <= 0 { groups.push([]) } else { sizes.push_unique(overflow) }

  spare = amounts.moving + amounts.surplus
  var supplies: List<Int> = [spare - amounts.shortfall]
  supplies.push_unique(spare)
  for liters in sizes {
    for available in supplies {
      fits = varied_fits(stock, liters, available, breadth, edit effort)
      for position in 0..fits.size by fits.size / breadth.fits + 1 {
        groups.push_unique(fits[position])
      }
    }
  }

  // The wine can also wait for part of a day in tanks that are too large for it.
  for liters in sizes {
    buffers = varied_fits(stock, liters, Int.max_value(), breadth, edit effort)
    by_size = buffers.sorted_by(group => group.sum(id => Int(cellar.tanks[id].capacity)))
    for group in by_size.first_items(breadth.buffers) { groups.push_unique(group) }
  }

  groups
}

// Returns a few combinations for each choice of the largest tank.
fn varied_fits(
  stock: Stock,
  liters: Int,
  available: Int,
  breadth: Breadth,
  edit effort: Int,
) -> List<List<TankId>> {
  var fits = stock.fits(liters, available), found = List<List<TankId>>()
  var allowance = breadth.effort_per_fit + stock.size()
  effort -= allowance
  while fits.next(edit allowance) is some(group) {
    found.push(group)
    latest = found.last_items(breadth.fits_per_tank)
    if latest.size == breadth.fits_per_tank and latest[0][0] == group[0] { fits.skip_largest() }
  }

  effort += allowance
  found
}
