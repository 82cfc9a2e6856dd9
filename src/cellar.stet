// What the cellar master describes: the tanks, the wines in them, and what has to be done by when.
import time

// Far more than any tank holds, and small enough that no total can overflow.
pub const max_liters = 1_000_000_000

pub type Liters = Int where 0 <= it <= max_liters
pub type TankId = Size  // A position in Cellar.tanks, and in any list of Contents.
pub type WineId = Size  // A position in Cellar.wines.

// A hired tank is here on both of these days. With no `until`, it stays through the harvest.
pub data Hire { from: time.Date, until: time.Date?, price: Size }

// `minimum` is the least that the tank may hold overnight, unless it's empty.
pub data Tank {
  name: Text,
  capacity: Liters,
  minimum: Liters,
  hire: Hire? = none,  // It's none for the cellar's own tanks.
} where minimum <= capacity

pub type Contents =
  | clean
  | dirty(last_wine: WineId?)  // It's none after sediment, or if nobody knows.
  | filled(wine: WineId, liters: Liters)
  | on_sediment(wine: WineId, liters: Liters, sediment: Liters)  // The wine has to be racked.

// Permission to mix any of `parts` with each other or with `wine`, which is what the mix becomes.
pub data Blend { wine: WineId, parts: List<WineId> }

// A tank that's left alone. `position` is its place among all of the cellar's own tanks.
pub data LeftTank { position: Size, tank: Tank, contents: Contents }

pub data Cellar {
  tanks: List<Tank>,
  start: List<Contents>,  // What each tank holds before any work.
  wines: List<Text>,
  blends: List<Blend>,
  workdays: List<time.Date>,
  harvest_day: time.Date,
  room_needed: Liters,
  smallest_harvest_tank: Liters,
  liters_per_day: Liters,
  washes_per_day: Size,
  // The tanks for hire. A plan can only use those that are in `tanks` too.
  offers: List<Tank> = [],
  // These aren't in `tanks`, so no step can name them and they give no room. They're in order.
  left_alone: List<LeftTank> = [],
} where start.size == tanks.size and every id, tank in tanks { start[id].level() <= tank.capacity }

// Returns none for an empty tank.
pub fn Contents.wine(self) -> WineId? {
  match self {
    :clean | :dirty(_) => none
    :filled(wine, _) | :on_sediment(wine, _, _) => wine
  }
}

pub fn Contents.is_empty(self) -> Bool { self is :clean | :dirty(_) }

pub fn Contents.needs_racking(self) -> Bool { self is :on_sediment(_, _, _) }

// The wine that a pump can draw, which leaves out the sediment.
pub fn Contents.clear_liters(self) -> Liters {
  match self {
    :clean | :dirty(_) => 0
    :filled(_, liters) | :on_sediment(_, liters, _) => liters
  }
}

pub fn Contents.sediment(self) -> Liters {
  if self is :on_sediment(_, _, sediment) { sediment } else { 0 }
}

// All that's in the tank, sediment included.
pub fn Contents.level(self) -> Int { @clear_liters() + @sediment() }

// Whether the tank may be left like this overnight.
pub fn Tank.keeps(self, contents: Contents) -> Bool {
  contents.is_empty() or contents.level() >= @minimum
}

pub fn Tank.goes_back(self) -> Bool { @hire is some(hire) and hire.until is not none }

pub fn Tank.price(self) -> Int { @hire?.price else 0 }

pub fn Tank.has_same_dates(self, other: Tank) -> Bool {
  @hire?.from == other.hire?.from and @hire?.until == other.hire?.until
}

pub fn Tank.is_here_on(self, date: time.Date) -> Bool {
  hire = @hire else return true
  hire.from <= date and (hire.until is not some(until) or date <= until)
}

pub fn Blend.allows(self, wine: WineId) -> Bool { wine == @wine or @parts.has(wine) }

// The room that this tank gives the harvest, once it's empty and washed.
pub fn Cellar.room_in(self, tank: Tank) -> Liters {
  if tank.goes_back() { 0 } else { @room_if_kept(tank) }
}

pub fn Cellar.room_if_kept(self, tank: Tank) -> Liters {
  if tank.capacity >= @smallest_harvest_tank { tank.capacity } else { 0 }
}

// The tanks that can't be left overnight, if they hold these contents.
pub fn Cellar.underfilled(self, contents: [Contents]) -> List<TankId> {
  @tank_ids().filter(id => not @tanks[id].keeps(contents[id]))
}

pub fn Cellar.tank_ids(self) -> List<TankId> { List.filled_by(@tanks.size, id => id) }

pub fn Cellar.offer_ids(self) -> List<Size> { List.filled_by(@offers.size, id => id) }

// Whether this is `base` with more tanks, which are empty and washed, and come after its own.
pub spec fn Cellar.extends(self, base: Cellar, added: [Tank]) -> Bool {
  @tanks == base.tanks + added
    and @start == base.start + added.map(_ => Contents.clean)
    and Cellar { ..self, tanks: base.tanks, start: base.start } == base
}

pub spec fn Cellar.offers_among(self, taken: [Size]) -> [Tank] {
  range_list(0, @offers.size).filter(id => taken.any(each => each == id)).map(id => @offers[id])
}

// Whether this is the `own` cellar with some of its offers, each at most once.
pub spec fn Cellar.is_hired_from(self, own: Cellar) -> Bool {
  any taken: List<Size> { @extends(own, own.offers_among(taken)) }
}

pub fn Cellar.with_tanks(self, added: [Tank]) -> Cellar {
  claim result.extends(self, added)

  Cellar { ..self, tanks: @tanks + added, start: @start + List.filled(added.size, Contents.clean) }
}

// `taken` has positions in `offers`. The tanks keep the file's order.
pub fn Cellar.hiring(self, taken: [Size]) -> Cellar {
  claim result.extends(self, @offers_among(taken))
  claim result.is_hired_from(self)

  var added = List<Tank>()
  for at, offer in @offers {
    invariant added
      == range_list(0, at).filter(id => taken.any(each => each == id)).map(id => @offers[id])

    if taken.has(at) { added.push(offer) }
  }

  @with_tanks(added)
}

// Whether this is the `whole` cellar with just these tanks left alone, holding what they began
// with.
pub spec fn Cellar.leaves(self, whole: Cellar, left: Set<TankId>) -> Bool {
  ids = range_list(0, whole.tanks.size).map(id => TankId(id))
  others = ids.filter(id => not left.has(id))
  @tanks == others.map(id => whole.tanks[id])
    and @start == others.map(id => whole.start[id])
    and @left_alone.map(each => each.position) == ids.filter(id => left.has(id))
    and (every each in @left_alone {
      whole.tanks.get(each.position) == each.tank
        and whole.start.get(each.position) == each.contents
    })
    and Cellar { ..self, tanks: whole.tanks, start: whole.start, left_alone: [] } == whole
}

// Moves these tanks to `left_alone`. The others keep their order.
pub fn Cellar.leaving(self, left: Set<TankId>) -> Cellar {
  require @left_alone.is_empty()
  claim result.leaves(self, left)

  prove @tank_ids() == range_list(0, @tanks.size).map(id => TankId(id))
  others = @tank_ids().filter(id => not left.has(id))
  Cellar {
    ..self,
    tanks: others.map(id => @tanks[id]),
    start: others.map(id => @start[id]),
    left_alone: @tank_ids()
      .filter(id => left.has(id))
      .map(id => LeftTank { position: id, tank: @tanks[id], contents: @start[id] }),
  }
}

// The liters that can be pumped in.
pub fn Tank.headroom(self, contents: Contents) -> Int {
  if contents.needs_racking() { 0 } else { @capacity - contents.level() }
}

// The liters that the tank needs to reach its minimum.
pub fn Tank.shortfall(self, contents: Contents) -> Int { max(@minimum - contents.level(), 0) }

// The liters that can be drawn without taking the tank below its minimum.
pub fn Tank.surplus(self, contents: Contents) -> Int {
  min(max(contents.level() - @minimum, 0), contents.clear_liters())
}
