// A slow, plain version of the problem, written from SPEC.md and README.md. It tries every order of
// washing and of pumping single liters, so it knows for certain whether a tiny cellar has a plan.
// It uses only the cellar's data, and none of the program's functions.
import time
import ./cellar { Cellar }

const no_wine = -1
const unknown_wine = -2

// In an empty tank, `wine` is what it last held, or no_wine if it's been washed.
data Vat { wine: Int, liters: Int, sediment: Int = 0, must_rack: Bool = false }
data State { vats: List<Vat>, washes: Int }

// The tanks in `left` are to be left alone. They're still among the cellar's tanks here.
pub fn has_plan(cellar: Cellar, left: [Size] = []) -> Bool {
  require cellar.left_alone.is_empty()

  start = cellar.start.map(contents => match contents {
    :clean => Vat { wine: no_wine, liters: 0 }
    :dirty(wine) => Vat { wine: wine else unknown_wine, liters: 0 }
    :filled(wine, liters) => Vat { wine, liters }
    :on_sediment(wine, liters, sediment) => Vat {
      wine,
      liters: liters + sediment,
      sediment,
      must_rack: true,
    }
  })

  var mornings: List<List<Vat>> = [start], seen = Set<List<Vat>>()
  for day, date in cellar.workdays {
    tomorrow = cellar.workdays.get(day + 1) else cellar.harvest_day
    nights =
      evenings(cellar, left, date, mornings).filter(vats => keeps_overnight(cellar, vats, tomorrow))
    if nights.any(vats => is_ready(cellar, left, vats)) { return true }

    // A morning that's been tried may lead further once another tank has arrived.
    if cellar.tanks.any(tank => tank.hire is some(hire) and hire.from > date) { seen.clear() }
    mornings = nights.filter(vats => not seen.has(vats))
    seen.extend(mornings)
  }

  false
}

fn keeps_overnight(cellar: Cellar, vats: [Vat], tomorrow: time.Date) -> Bool {
  for id, vat in vats {
    is_leaving = cellar.tanks[id].hire?.until is some(until) and until < tomorrow
    if is_leaving and vat.wine != no_wine { return false }
    if 0 < vat.liters < cellar.tanks[id].minimum { return false }
  }

  true
}

fn is_ready(cellar: Cellar, left: [Size], vats: [Vat]) -> Bool {
  var room = 0
  for id, tank in cellar.tanks {
    if left.has(id) { continue }
    if tank.hire?.until is not none {
      if vats[id].wine != no_wine { return false }
    } else if vats[id].wine == no_wine and tank.capacity >= cellar.smallest_harvest_tank {
      room += tank.capacity
    }
  }

  room >= cellar.room_needed and vats.all(vat => not vat.must_rack)
}

// All that the tanks could hold after a day's work. Each round pumps one more liter.
fn evenings(
  cellar: Cellar,
  left: [Size],
  date: time.Date,
  mornings: [List<Vat>],
) -> List<List<Vat>> {
  var here = cellar.tanks.map(
    tank => tank.hire is not some(hire) or hire.from <= date <= (hire.until else date)
  )
  for id in left { here[id] = false }
  var seen = Set<State>(), round = mornings.map(vats => State { vats, washes: 0 })
  for _ in 0..=cellar.liters_per_day {
    var next_round = List<State>()
    while round.pop() is some(state) {
      if seen.has(state) { continue }
      seen.add(state)
      for id, vat in state.vats {
        if not here[id] { continue }
        if vat.liters == 0 and vat.wine != no_wine and state.washes < cellar.washes_per_day {
          var washed = State { ..state, washes: state.washes + 1 }
          washed.vats[id].wine = no_wine
          round.push(washed)
        }

        for target in 0..state.vats.size {
          if here[target] { next_round.append(pump_a_liter(cellar, state, id, target)) }
        }
      }
    }

    round = next_round
  }

  Set.of(seen.map(state => state.vats)).keys()
}

fn pump_a_liter(cellar: Cellar, state: State, source: Int, target: Int) -> List<State> {
  (giver, taker) = (state.vats[source], state.vats[target])
  if source == target or giver.liters == 0 or taker.must_rack { return [] }
  if taker.liters == cellar.tanks[target].capacity { return [] }

  var results = List<Int>()
  if taker.wine == no_wine or taker.wine == giver.wine {
    results.push(giver.wine)
  } else if taker.liters > 0 {
    for blend in cellar.blends {
      wines = (blend.parts + [blend.wine]).map(wine => Int(wine))
      if wines.has(giver.wine) and wines.has(taker.wine) { results.push(blend.wine) }
    }
  }

  results.map(wine => {
    var next = copy state
    next.vats[target] = Vat { wine, liters: taker.liters + 1 }
    next.vats[source].liters -= 1
    if giver.must_rack and giver.liters - 1 == giver.sediment {
      next.vats[source] = Vat { wine: unknown_wine, liters: 0 }
    }

    next
  })
}
