// Why the search for combinations misses none.
part of combinations

// Whether the search comes to `goal` by adding tanks from `position` on to those that are `taken`.
spec fn leads_to(
  entries: [Entry],
  taken: [TankId],
  position: Int,
  missing: Int,
  left: Int,
  goal: [TankId],
) -> Bool {
  decreases max(entries.size - position, 0)

  entry = entries.get(position) else return false
  if entry.capacity_from_here < missing or entry.next_kind <= position { return false }
  if leads_to(entries, taken, entry.next_kind, missing, left, goal) { return true }
  if entry.minimum > left { return false }
  if entry.capacity >= missing { return goal == taken + [entry.id] }
  leads_to(
    entries,
    taken + [entry.id],
    position + 1,
    missing - entry.capacity,
    left - entry.minimum,
    goal,
  )
}

// The same, but it may first put back some of the tanks that it has chosen.
spec fn is_ahead(
  entries: [Entry],
  chosen: [Size],
  position: Int,
  missing: Int,
  left: Int,
  goal: [TankId],
) -> Bool {
  if leads_to(entries, ids_at(entries, chosen), position, missing, left, goal) { return true }
  last = chosen.last() else return false
  entry = entries.get(last) else return false
  is_ahead(
    entries,
    chosen[..chosen.size - 1],
    entry.next_kind,
    missing + entry.capacity,
    left + entry.minimum,
    goal,
  )
}

spec fn ids_at(entries: [Entry], positions: [Size]) -> [TankId] {
  positions.map(position => entries.get(position)?.id else 0)
}

spec fn entry_kinds(tanks: [Tank], entries: [Entry]) -> [Kind] {
  entries.map(entry => kind_of(tanks, entry.id))
}

// Whether this is the right entry for that position in a list of kinds.
spec fn describes(entry: Entry, kinds: [Kind], position: Int) -> Bool {
  0 <= position < entry.next_kind <= kinds.size
    and entry.capacity == kinds[position].capacity
    and entry.minimum == kinds[position].minimum
    and entry.capacity_from_here == total_capacity(kinds[position..])
    and every other in position..entry.next_kind { kinds[other] == kinds[position] }
}

spec fn are_in_order(tanks: [Tank], entries: [Entry]) -> Bool {
  every position, entry in entries { describes(entry, entry_kinds(tanks, entries), position) }
}

// The first tanks of the kinds that are `wanted`, up to the one that makes enough.
spec fn pick(
  tanks: [Tank],
  entries: [Entry],
  position: Int,
  missing: Int,
  wanted: [Kind],
) -> [TankId] {
  claim is_among(kinds_of(tanks, result), wanted)
  decreases max(entries.size - position, 0)

  entry = entries.get(position) else return []
  kind = kind_of(tanks, entry.id)
  if missing <= 0 or entry.next_kind <= position { return [] }
  if not wanted.has(kind) {
    return pick(tanks, entries, entry.next_kind, missing, wanted)
  }

  [entry.id]
    + pick(tanks, entries, position + 1, missing - entry.capacity, without_one(wanted, kind))
}

proof fn pick_is_found(
  tanks: [Tank],
  entries: [Entry],
  taken: [TankId],
  position: Int,
  missing: Int,
  left: Int,
  wanted: [Kind],
) {
  require are_in_order(tanks, entries), 0 <= position <= entries.size
  require is_among(wanted, entry_kinds(tanks, entries)[position..])
  require 0 < missing <= total_capacity(wanted), total_minimum(wanted) <= left
  claim leads_to(
    entries,
    taken,
    position,
    missing,
    left,
    taken + pick(tanks, entries, position, missing, wanted),
  )
  decreases entries.size - position

  all = entry_kinds(tanks, entries)
  part_is_no_more(wanted, all[position..], each => Int(each.capacity))
  prove position < entries.size
  (entry, kind) = (entries[position], all[position])
  prove describes(entry, all, position)
  if not wanted.has(kind) {
    prove all[position..] == all[position..entry.next_kind] + all[entry.next_kind..]
    prove every other in wanted { all[position..entry.next_kind].count_of(other) == 0 }
    pick_is_found(tanks, entries, taken, entry.next_kind, missing, left, wanted)
  } else if entry.capacity < missing {
    prove all[position..] == [kind] + all[position + 1..]
    pick_is_found(
      tanks,
      entries,
      taken + [entry.id],
      position + 1,
      missing - entry.capacity,
      left - entry.minimum,
      without_one(wanted, kind),
    )
  }
}

// If some of the tanks would do, the search finds a combination that takes no other kinds, and no
// more of each.
pub proof fn no_fit_is_missed(
  stock: Stock,
  tanks: [Tank],
  ids: [TankId],
  liters: Int,
  available: Int,
  wanted: [Kind],
) {
  require stock.is_of(tanks, ids), is_among(wanted, kinds_of(tanks, ids))
  require 0 < liters <= total_capacity(wanted), total_minimum(wanted) <= available
  claim any goal: Combination {
    stock.will_find(liters, available, goal) and is_among(kinds_of(tanks, goal.ids), wanted)
  }

  pick_is_found(tanks, stock.entries, [], 0, liters, available, wanted)
}
