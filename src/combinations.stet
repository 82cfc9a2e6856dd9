// Finds combinations of tanks that are large enough for a wine, and that it fills well enough.
import ./cellar { Tank, TankId }
import ./proofs/kinds {
  Kind, is_among, kind_of, kinds_of, part_is_no_more, total_capacity, total_minimum, without_one,
}

part proofs/fits

data Entry {
  id: TankId,
  capacity: Int,
  minimum: Int,
  capacity_from_here: Int,  // The total of this entry and all that follow it.
  next_kind: Size,          // The next entry with another capacity, minimum or dates.
}

// Tanks to choose from, largest first.
pub type Stock { entries: List<Entry> }

pub spec fn Stock.is_of(self, tanks: [Tank], ids: [TankId]) -> Bool {
  are_in_order(tanks, @entries)
    and is_permutation(entry_kinds(tanks, @entries), kinds_of(tanks, ids))
}

// Tanks with the same capacity, minimum and dates are interchangeable, so of those, a combination
// always takes the ones that come first in `ids`.
pub fn Stock.new(tanks: [Tank], ids: [TankId]) -> Stock {
  claim result.is_of(tanks, ids)

  var entries = List<Entry>(), total = 0
  sorted = ids.sorted_by(each => (-tanks[each].capacity, tanks[each].minimum))
  spec all = kinds_of(tanks, sorted)
  for position, id in reverse sorted {
    invariant entries.size == sorted.size - position and total == total_capacity(all[position..])
    invariant every at, entry in entries {
      entry.id == sorted[sorted.size - 1 - at] and describes(entry, all, sorted.size - 1 - at)
    }

    tank = tanks[id]
    total += tank.capacity
    var next_kind: Size = position + 1
    if entries.last() is some(next)
        and next.capacity == tank.capacity
        and next.minimum == tank.minimum
        and tanks[next.id].has_same_dates(tank) {
      next_kind = next.next_kind
    }

    entries.push(Entry {
      id,
      capacity: tank.capacity,
      minimum: tank.minimum,
      capacity_from_here: total,
      next_kind,
    })
  }

  entries.reverse()
  prove entry_kinds(tanks, entries) == all
  Stock { entries }
}

pub fn Stock.size(self) -> Size { @entries.size }

pub fn Stock.one_of_each_kind(self) -> List<TankId> {
  var ids = List<TankId>(), position: Size = 0
  while @entries.get(position) is some(entry) {
    ids.push(entry.id)
    position = entry.next_kind
  }

  ids
}

// A depth-first search for combinations, which can be resumed.
pub type Fits {
  entries: [Entry],
  capacity_missing: Int,
  wine_left: Int,
  chosen: List<Size> = [],
  position: Size = 0,  // The next entry to try.
}

pub spec data Combination { ids: List<TankId> }

// Whether `next` has yet to return this combination, and will if it's given enough effort.
pub spec fn Fits.will_find(self, goal: Combination) -> Bool {
  is_ahead(@entries, @chosen, @position, @capacity_missing, @wine_left, goal.ids)
}

pub spec fn Stock.will_find(self, liters: Int, available: Int, goal: Combination) -> Bool {
  leads_to(@entries, [], 0, liters, available, goal.ids)
}

// Looks for tanks that hold `liters` or more, and whose minimums add up to `available` or less. No
// combination has a tank that it could do without.
pub fn Stock.fits(self, liters: Int, available: Int) -> Fits {
  require liters > 0
  claim every goal: Combination {
    result.will_find(goal) == @will_find(liters, available, goal)
  }

  Fits { entries: @entries, capacity_missing: liters, wine_left: available }
}

// Each tank that's tried uses up one unit of `effort`. Returns none if there are no more
// combinations, or if the effort has run out.
pub fn Fits.next(edit self, edit effort: Int) -> List<TankId>? {
  claim effort <= old effort
  claim every goal: Combination {
    if (old self).will_find(goal) {
      if result is some(ids) { ids == goal.ids or @will_find(goal) } else { effort <= 0 }
    }
  }

  while effort > 0 {
    invariant every goal: Combination {
      if (old self).will_find(goal) { @will_find(goal) }
    }

    effort -= 1
    if @position == @entries.size or @entries[@position].capacity_from_here < @capacity_missing {
      if @chosen.is_empty() { return none }
      @put_back()
      continue
    }

    entry = @entries[@position]
    if entry.minimum > @wine_left {
      @position = entry.next_kind
      continue
    }

    @chosen.push(@position)
    @position += 1
    @capacity_missing -= entry.capacity
    @wine_left -= entry.minimum
    if @capacity_missing <= 0 {
      found = @chosen.map(position => @entries[position].id)
      @put_back()
      return found
    }
  }

  none
}

// Skips the other combinations that begin with the same tank as the current one.
pub fn Fits.skip_largest(edit self) {
  while not @chosen.is_empty() { @put_back() }
}

fn Fits.put_back(edit self) {
  entry = @entries[@chosen.pop() else panic("a tank has been chosen")]
  @capacity_missing += entry.capacity
  @wine_left += entry.minimum
  @position = entry.next_kind
}
