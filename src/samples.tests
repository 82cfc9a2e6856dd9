// Cellars and steps for the other tests.
import random
import time
import ./cellar { Blend, Cellar, Contents, Hire, Liters, Tank, TankId }
import ./steps { Pump, Step }

pub const merlot = 0
pub const syrah = 1
pub const white = 2
pub const house_red = 3

pub fn september(day: Int) -> time.Date { time.Date.of(2027, 9, day) else panic("not a date") }

// Each tank is a capacity and its contents, and has to be 90% full overnight. There are three days.
pub fn cellar_of(tanks: [(Liters, Contents)]) -> Cellar {
  Cellar {
    tanks: List.filled_by(tanks.size, id => {
      Tank { name: "T{id}", capacity: tanks[id].0, minimum: tanks[id].0 * 9 / 10 }
    }),
    start: tanks.map(tank => tank.1),
    wines: ["Merlot", "Syrah", "White", "House red"],
    blends: [Blend { wine: house_red, parts: [merlot, syrah] }],
    workdays: [september(1), september(2), september(3)],
    harvest_day: september(4),
    room_needed: 0,
    smallest_harvest_tank: 0,
    liters_per_day: 2000,
    washes_per_day: 2,
  }
}

// The dates are days of September.
pub fn hire(from: Int, until: Int?, price: Size = 0) -> Hire {
  Hire { from: september(from), until: until.map(day => september(day)), price }
}

// The wine has to wait in hired tanks while it's racked. Each offer is a size and a price.
pub fn offered(offers: [(Liters, Size)]) -> Cellar {
  Cellar {
    ..cellar_of([(1000, :on_sediment(merlot, 950, 50))]),
    washes_per_day: 3,
    offers: offers.map(((capacity, price)) => {
      Tank { name: "H", capacity, minimum: capacity, hire: hire(1, 3, price) }
    }),
  }
}

pub fn pump(source: TankId, target: TankId, liters: Liters) -> Step {
  :pump(Pump { source, target, liters })
}

pub type Few = Int where 0 <= it <= 3
pub type Several = Int where 1 <= it <= 12
pub type Use = clean | dirty | filled | to_rack
pub data TankSketch { capacity: Several, slack: Few, use: Use, wine: Few, air: Several, loss: Few }
pub type TankSketches = List<TankSketch> where it.size <= 6

// A tiny cellar, in a form that can be generated.
pub data Sketch { tanks: TankSketches, room: Several?, liters_per_day: Several, washes: Few }

fn TankSketch.contents(self) -> Contents {
  level = max(@capacity - @air / 3, 1)
  loss = min(@loss, level - 1)
  match @use {
    :clean => :clean
    :dirty => :dirty(none)
    :filled => :filled(@wine, level)
    :to_rack => :on_sediment(@wine, level - loss, loss)
  }
}

pub fn Sketch.cellar(self) -> Cellar {
  Cellar {
    ..cellar_of([]),
    tanks: @tanks.map(tank => {
      Tank { name: "T", capacity: tank.capacity, minimum: max(tank.capacity - tank.slack, 0) }
    }),
    start: @tanks.map(tank => tank.contents()),
    room_needed: @room else 0,
    liters_per_day: @liters_per_day * 3,
    washes_per_day: @washes + 1,
  }
}

// A crowded cellar of three to five tiny tanks. Unlike a generated Sketch, it's seldom trivial.
pub fn tiny_cellar(seed: Int) -> Cellar {
  var rng = random.new(seed), tanks = List<Tank>(), start = List<Contents>()
  for id in 0..3 + rng.below(3) {
    capacity = 2 + rng.below(8)
    minimum = if rng.below(8) == 0 { 0 } else { capacity - rng.below(3) }
    level = if rng.below(5) == 0 { 1 + rng.below(capacity) } else { capacity - rng.below(2) }
    loss = rng.below(min(level, 2))
    tanks.push(Tank { name: "T{id}", capacity, minimum })
    start.push(match rng.below(8) {
      0 | 1 => :clean
      2 => :dirty(none)
      3 | 4 => :on_sediment(rng.below(3), level - loss, loss)
      else => :filled(rng.below(3), level)
    })
  }

  Cellar {
    ..cellar_of([]),
    tanks,
    start,
    room_needed: rng.below(10),
    smallest_harvest_tank: rng.below(6),
    liters_per_day: 4 + rng.below(18),
    washes_per_day: 1 + rng.below(2),
  }
}

// A tiny cellar whose blends overlap, nest, or both. The seed also chooses their order.
pub fn tiny_cellar_with_blends(seed: Int) -> Cellar {
  var rng = random.stream(seed, 1), cellar = tiny_cellar(seed)
  (rose, table_wine) = (4, 5)
  cellar.wines.append(["Rosé", "Table wine"])
  cellar.blends.push(Blend {
    wine: rose,
    parts: [if rng.chance(0.5) { syrah } else { house_red }, white],
  })

  if rng.chance(0.5) {
    cellar.blends.push(Blend { wine: table_wine, parts: [rose, merlot] })
  }

  rng.shuffle(edit cellar.blends)
  cellar
}

// Tiny tanks for hire, on any of a tiny cellar's three days. Their sizes and prices often tie.
fn tiny_offers(seed: Int, count: Size) -> List<Tank> {
  var rng = random.stream(seed, 2), offers = List<Tank>()
  for number in 0..count {
    capacity = 3 + rng.below(6)
    minimum = if rng.below(4) == 0 { 0 } else { capacity - rng.below(3) }
    from = max(rng.below(4), 1)
    until: Int? = if rng.below(4) == 0 { none } else { rng.between(from, 3) }
    offers.push(Tank {
      name: "H{number}",
      capacity,
      minimum,
      hire: hire(from, until, rng.below(4)),
    })
  }

  offers
}

// None of its own tanks is empty, and it may have fewer than `most_tanks`.
pub fn tiny_cellar_with_offers(seed: Int, most_tanks: Size, offers: Size) -> Cellar {
  cellar = tiny_cellar(seed)
  own = cellar.tank_ids().filter(id => not cellar.start[id].is_empty()).first_items(most_tanks)
  Cellar {
    ..cellar,
    tanks: own.map(id => cellar.tanks[id]),
    start: own.map(id => cellar.start[id]),
    room_needed: cellar.room_needed * (seed % 2) / 2,
    offers: tiny_offers(seed, offers),
  }
}

pub fn tiny_cellar_with_hires(seed: Int) -> Cellar {
  tiny_cellar_with_offers(seed, most_tanks: 3, offers: 2).hiring([0, 1])
}
