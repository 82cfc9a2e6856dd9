// The tanks of one wine, and how to share the wine out when it leaves some tanks and enters others.
import ./cellar { Cellar, Contents, Liters, Tank, TankId, WineId }
import ./steps { Pump, Step }

data Share { tank: TankId, liters: Int }

// A move tops up at most this many tanks, or else all of a large wine's moves would be long.
const max_top_ups = 6

pub type Pool {
  tanks: [Tank],
  contents: [Contents],
  pub readonly wine: WineId,
  pub readonly members: List<TankId>,
  shortfalls: List<Share>,  // Smallest first, so that what's spare tops up the most tanks.
  surpluses: List<Share>,   // Largest first, like headrooms, so that there are few transfers.
  headrooms: List<Share>,
}

// The amounts that decide which empty tanks could take the wine from the tanks that it's leaving.
pub data Amounts {
  moving: Int,
  headroom: Int,  // This and the rest are totals for the tanks that the wine stays in.
  surplus: Int,
  shortfall: Int,
}

fn shares(ids: [TankId], liters: fn(TankId) -> Int) -> List<Share> {
  ids.map(tank => Share { tank, liters: liters(tank) }).filter(share => share.liters > 0)
}

pub fn Pool.new(cellar: Cellar, contents: [Contents], wine: WineId) -> Pool {
  tanks = cellar.tanks[..]
  members = cellar.tank_ids().filter(id => contents[id].wine() == wine)
  fillable = members.filter(id => not contents[id].needs_racking())
  Pool {
    tanks,
    contents,
    wine,
    shortfalls: shares(fillable, id => tanks[id].shortfall(contents[id]))
      .sorted_by(share => share.liters)
      .first_items(max_top_ups),
    surpluses: shares(members, id => tanks[id].surplus(contents[id]))
      .sorted_by(share => -share.liters),
    headrooms: shares(members, id => tanks[id].headroom(contents[id]))
      .sorted_by(share => -share.liters),
    members,
  }
}

fn total_without(all: [Share], leaving: [TankId]) -> Int {
  all.sum(share => if leaving.has(share.tank) { 0 } else { share.liters })
}

pub fn Pool.amounts(self, leaving: [TankId]) -> Amounts {
  Amounts {
    moving: leaving.sum(id => Int(@contents[id].clear_liters())),
    headroom: total_without(@headrooms, leaving),
    surplus: total_without(@surpluses, leaving),
    shortfall: total_without(@shortfalls, leaving),
  }
}

// Returns the steps that empty `leaving` into `entering` and the wine's other tanks, which have to
// have room for it. As far as the wine allows, they bring every tank up to its minimum.
pub fn Pool.regroup(self, leaving: [TankId], entering: [TankId]) -> List<Step> {
  amounts = @amounts(leaving)
  var sources = shares(leaving, id => @contents[id].clear_liters())
  var targets = @minimum_shares(leaving, entering, amounts.moving + amounts.surplus)

  var missing = targets.sum(share => share.liters) - amounts.moving
  for share in @surpluses {
    if missing <= 0 or leaving.has(share.tank) { continue }
    sources.push(Share { tank: share.tank, liters: min(share.liters, missing) })
    missing -= min(share.liters, missing)
  }

  if missing < 0 { @spread(-missing, edit targets, leaving) }
  transfer_steps(@contents, pair_up(sources, targets))
}

// Gives each tank what it needs to meet its minimum, or nothing if there isn't that much left.
fn Pool.minimum_shares(self, leaving: [TankId], entering: [TankId], available: Int) -> List<Share> {
  var targets = List<Share>(), left = available
  targets.reserve(entering.size + @shortfalls.size + 1)
  for tank in entering { targets.push(Share { tank, liters: @tanks[tank].minimum }) }
  for share in @shortfalls {
    if not leaving.has(share.tank) { targets.push(share) }
  }

  for edit target in targets {
    if target.liters > left { target.liters = 0 }
    left -= target.liters
  }

  targets
}

// Fills the targets to the brim, and then the wine's other tanks, until the liters are placed.
fn Pool.spread(self, liters: Int, edit targets: List<Share>, leaving: [TankId]) {
  var left = liters
  for edit target in targets {
    extra = min(left, @tanks[target.tank].headroom(@contents[target.tank]) - target.liters)
    target.liters += extra
    left -= extra
  }

  for share in @headrooms {
    if left == 0 { return }
    if leaving.has(share.tank) or targets.any(target => target.tank == share.tank) { continue }
    targets.push(Share { tank: share.tank, liters: min(left, share.liters) })
    left -= min(left, share.liters)
  }

  if left > 0 { panic("the tanks were chosen to have room for the wine") }
}

// The sources and the targets have the same total.
fn pair_up(take sources: List<Share>, targets: [Share]) -> List<Pump> {
  var pumps = List<Pump>(), next = 0
  pumps.reserve(sources.size + targets.size)
  for target in targets {
    var wanted = target.liters
    while wanted > 0 {
      edit source = sources[next]
      liters = min(wanted, source.liters)
      pumps.push(Pump { source: source.tank, target: target.tank, liters: Liters(liters) })
      wanted -= liters
      source.liters -= liters
      if source.liters == 0 { next += 1 }
    }
  }

  pumps
}

// Adds the washes that have to come before the pumps, and the drains that follow them. No tank may
// be both a source and a target.
pub fn transfer_steps(contents: [Contents], pumps: [Pump]) -> List<Step> {
  var steps = List<Step>()
  steps.reserve(2 * pumps.size)
  for position, pump in pumps {
    source = contents[pump.source]
    if contents[pump.target] is :dirty(last_wine) and last_wine != source.wine() {
      steps.push_unique(:wash(pump.target))
    }

    steps.push(:pump(pump))
    if not source.needs_racking() { continue }

    drawn = pumps[..position + 1].sum(each => if each.source == pump.source {
      Int(each.liters)
    } else {
      0
    })

    if drawn == source.clear_liters() { steps.push(:drain(pump.source)) }
  }

  steps
}
