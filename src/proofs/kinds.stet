// Tanks of the same kind are interchangeable, so these proofs count kinds and not tanks.
import /src/cellar { Liters, Tank, TankId }

pub spec data Kind { capacity: Liters, minimum: Liters }

pub spec fn kind_of(tanks: [Tank], id: TankId) -> Kind {
  tank = tanks.get(id) else return Kind { capacity: 0, minimum: 0 }
  Kind { capacity: tank.capacity, minimum: tank.minimum }
}

pub spec fn kinds_of(tanks: [Tank], ids: [TankId]) -> [Kind] { ids.map(id => kind_of(tanks, id)) }

// Whether `all` has at least as many tanks of each kind.
pub spec fn is_among(group: [Kind], all: [Kind]) -> Bool {
  every kind: Kind { group.count_of(kind) <= all.count_of(kind) }
}

pub spec fn total_capacity(group: [Kind]) -> Int { group.sum(kind => Int(kind.capacity)) }
pub spec fn total_minimum(group: [Kind]) -> Int { group.sum(kind => Int(kind.minimum)) }

pub spec fn without_one(group: [Kind], kind: Kind) -> [Kind] {
  claim every other: Kind {
    result.count_of(other)
      == group.count_of(other) - if other == kind and group.has(kind) { 1 } else { 0 }
  }

  at = group.find(kind) else return group
  group.without(at)
}

pub proof fn part_is_no_more(group: [Kind], all: [Kind], amount: fn(Kind) -> Int) {
  require is_among(group, all), every kind in all { amount(kind) >= 0 }
  claim group.sum(amount) <= all.sum(amount)
  decreases group.size

  last = group.last() else return
  part_is_no_more(group[..group.size - 1], without_one(all, last), amount)
}
