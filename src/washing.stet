// Works out which dirty tanks there's time to wash for the harvest. The others give it no room.
import ./cellar { Cellar, Contents, TankId }
import ./steps { Step }
import ./timetable { Timetable }

pub type WashQueue {
  in_time: List<TankId>,  // Largest first.
  late: Set<TankId>,
  pub readonly late_room: Int,
  spare_washes: Int,  // What's left once `in_time` are washed.
}

// The largest tanks get the washes that the timetable has left.
pub fn WashQueue.new(cellar: Cellar, contents: [Contents], timetable: Timetable) -> WashQueue {
  dirty = cellar.tank_ids().filter(id => contents[id] is :dirty(_) and room(cellar, id) > 0)
  in_time = timetable.washable(cellar, dirty.sorted_by(id => -room(cellar, id)))
  late = Set.of(dirty).difference(Set.of(in_time))
  WashQueue {
    late_room: late.keys().sum(id => room(cellar, id)),
    spare_washes: timetable.washes_left(cellar) - in_time.size,
    in_time,
    late,
  }
}

fn room(cellar: Cellar, id: TankId) -> Int { cellar.room_in(cellar.tanks[id]) }

pub fn WashQueue.is_full(self) -> Bool { @spare_washes == 0 or not @late.is_empty() }

// Estimates `late_room` after a move, which takes the tanks from `before` to `after`. It's quick
// because it only counts the washes, and doesn't give them days.
pub fn WashQueue.late_room_after(
  self,
  cellar: Cellar,
  move: [Step],
  before: [Contents],
  after: [Contents],
) -> Int {
  // No step takes more than one wash, now or later.
  if @late.is_empty() and @spare_washes >= move.size { return 0 }

  var emptied = List<TankId>(), filled = List<TankId>(), loaned = List<TankId>()
  for step in move {
    :pump(pump) = step else continue
    if after[pump.source].is_empty() and not cellar.tanks[pump.source].goes_back() {
      emptied.push_unique(pump.source)
    }

    // A tank that goes back has a wash set aside as soon as it's filled.
    if before[pump.target] is :clean and cellar.tanks[pump.target].goes_back() {
      loaned.push_unique(pump.target)
    }

    if before[pump.target] is :dirty(_) and room(cellar, pump.target) > 0 {
      filled.push_unique(pump.target)
    }
  }

  still_late = @late_room - filled.sum(id => if @late.has(id) { room(cellar, id) } else { 0 })
  extra_washes =
    steps.wash_count(move) + emptied.size + loaned.size - filled.count(id => not @late.has(id))
  shortage = extra_washes - @spare_washes
  if shortage <= 0 { return still_late }

  // The smallest tanks go without.
  var smallest = emptied
  for id in @in_time.last_items(shortage + filled.size) {
    if not filled.has(id) { smallest.push(id) }
  }

  smallest.sort_by(id => room(cellar, id))
  still_late + smallest.first_items(shortage).sum(id => room(cellar, id))
}
