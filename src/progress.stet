// Measures how far the cellar is from ready. The measure is a sum over the tanks, so a move is
// judged by looking only at the tanks that it changes.
import splitmix
import ./cellar { Cellar, Contents, Tank, TankId }

pub data Progress {
  unracked_tanks: Int = 0,
  unracked_liters: Int = 0,
  underfilled_tanks: Int = 0,
  liters_to_settle: Int = 0,  // For each underfilled tank, to top it up or empty it.
  loaned_tanks: Int = 0,      // Hired tanks that have to go back, and have wine in them.
  liters_to_return: Int = 0,  // What those hold, beyond their part of `liters_to_settle`.
  room: Int = 0,              // It counts empty tanks that are still dirty.

  // The part of `room` that there's no time to wash. That depends on the timetable, and not on any
  // one tank, so the search sets it.
  late_room: Int = 0,

  // These are hashes, in which two tanks of the same size, minimum and dates are interchangeable.
  layout: u64 = 0,
  empty_tanks: u64 = 0,
}

pub fn Progress.new(cellar: Cellar, contents: [Contents]) -> Progress {
  var progress = Progress {}
  for id, each in contents {
    progress.count(cellar, id, shape_of(cellar.tanks[id]), each, 1)
  }

  progress
}

pub fn Progress.change(edit self, cellar: Cellar, id: TankId, before: Contents, after: Contents) {
  shape = shape_of(cellar.tanks[id])
  @count(cellar, id, shape, before, -1)
  @count(cellar, id, shape, after, 1)
}

fn hash(numbers: [Int]) -> u64 {
  var state: u64 = 0
  for number in numbers { state = splitmix.mix(state +% u64.wrap(number) +% 1) }
  state
}

// Adds the tank's part of each sum, or takes it away if `sign` is -1.
fn Progress.count(
  edit self,
  cellar: Cellar,
  id: TankId,
  shape: u64,
  contents: Contents,
  sign: Int,
) {
  tank = cellar.tanks[id]
  if contents.needs_racking() {
    @unracked_tanks += sign
    @unracked_liters += sign * contents.clear_liters()
  }

  if not tank.keeps(contents) {
    @underfilled_tanks += sign
    @liters_to_settle += sign * to_settle(tank, contents)
  }

  if contents.is_empty() {
    @room += sign * cellar.room_in(tank)
    @empty_tanks = @empty_tanks +% shape *% u64.wrap(sign)
  } else if tank.goes_back() {
    @loaned_tanks += sign
    @liters_to_return += sign * (contents.clear_liters() - to_settle(tank, contents))
  }

  held = match contents {
    :clean => hash([0])
    :dirty(wine) => hash([1, wine else -1])
    :filled(wine, liters) => hash([2, wine, liters])
    :on_sediment(wine, liters, sediment) => hash([3, wine, liters, sediment])
  }

  @layout = @layout +% splitmix.mix(shape ^ held) *% u64.wrap(sign)
}

fn to_settle(tank: Tank, contents: Contents) -> Int {
  min(tank.shortfall(contents), contents.clear_liters())
}

fn shape_of(tank: Tank) -> u64 {
  shape = hash([tank.capacity, tank.minimum])
  hire = tank.hire else return shape
  from = hire.from.day_number()
  shape ^ if hire.until is some(until) { hash([from, until.day_number()]) } else { hash([from]) }
}

pub fn Progress.room_missing(self, cellar: Cellar) -> Int {
  max(cellar.room_needed - (@room - @late_room), 0)
}

// Whether only washing is left to do, and there's time for it.
pub fn Progress.is_done(self, cellar: Cellar) -> Bool {
  @unracked_tanks == 0
    and @underfilled_tanks == 0
    and @loaned_tanks == 0
    and @room_missing(cellar) == 0
}

// Two states with the same outlook have much the same moves ahead of them.
pub fn Progress.outlook(self) -> u64 {
  @empty_tanks +% hash([@unracked_liters, @underfilled_tanks])
}
