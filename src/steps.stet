// The three things that the crew can do to a tank, and when each of them is allowed.
import ./cellar { Cellar, Contents, Liters, TankId, WineId }

// `blend` is the wine that the target becomes, if it holds a different wine from the source.
pub data Pump { source: TankId, target: TankId, liters: Liters, blend: WineId? = none }

pub type Step = pump(Pump) | drain(TankId) | wash(TankId)

pub type Refusal =
  | same_tank
  | nothing_to_pump
  | too_little_wine
  | overflow
  | unwashed
  | onto_sediment
  | unapproved_blend
  | not_drawn_off
  | not_dirty

pub fn Step.tanks(self) -> List<TankId> {
  match self {
    :pump(pump) => [pump.source, pump.target]
    :drain(tank) | :wash(tank) => [tank]
  }
}

pub fn liters_pumped(steps: [Step]) -> Int {
  steps.sum(step => if step is :pump(pump) { Int(pump.liters) } else { 0 })
}

pub fn wash_count(steps: [Step]) -> Int { steps.count(step => step is :wash(_)) }

// The wine in the whole cellar, without its sediment.
pub spec fn clear_total(tanks: [Contents]) -> Int { tanks.sum(each => Int(each.clear_liters())) }

pub spec fn wine_total(tanks: [Contents], wine: WineId) -> Int {
  tanks.sum(each => if each.wine() == wine { Int(each.clear_liters()) } else { 0 })
}

spec fn is_approved(cellar: Cellar, first: WineId, second: WineId, mix: WineId) -> Bool {
  any blend in cellar.blends {
    blend.wine == mix
      and (first == mix or blend.parts.has(first))
      and (second == mix or blend.parts.has(second))
  }
}

// Whether a tank may go from `before` to `after` by receiving `wine`.
spec fn is_safe_filling(cellar: Cellar, before: Contents, wine: WineId, after: Contents) -> Bool {
  :filled(now, _) = after else return false
  match before {
    :clean => now == wine
    :dirty(last_wine) => now == wine and last_wine == wine
    :filled(held, _) => if held == wine {
      now == wine
    } else {
      is_approved(cellar, held, wine, now)
    }
    :on_sediment(_, _, _) => false
  }
}

// Whether the crew may take this step, when the tanks hold these contents.
pub spec fn is_allowed(cellar: Cellar, tanks: [Contents], step: Step) -> Bool {
  match step {
    :pump(pump) => may_pump(cellar, tanks, pump)
    :drain(tank) => tank < tanks.size and tanks[tank] is :on_sediment(_, 0, _)
    :wash(tank) => tank < tanks.size and tanks[tank] is :dirty(_)
  }
}

spec fn may_pump(cellar: Cellar, tanks: [Contents], pump: Pump) -> Bool {
  source = tanks.get(pump.source) else return false
  target = tanks.get(pump.target) else return false
  tank = cellar.tanks.get(pump.target) else return false
  wine = source.wine() else return false
  pump.source != pump.target
    and 0 < pump.liters <= source.clear_liters()
    and target.level() + pump.liters <= tank.capacity
    and match target {
      :clean => true
      :dirty(last_wine) => last_wine == wine
      :filled(held, _) =>
        held == wine or (pump.blend is some(mix) and is_approved(cellar, held, wine, mix))
      :on_sediment(_, _, _) => false
    }
}

// What the tanks hold after a step. It only means something if the step is allowed.
pub spec fn after_step(tanks: [Contents], step: Step) -> [Contents] {
  claim result.size == tanks.size

  match step {
    :pump(pump) => after_pump(tanks, pump)
    :drain(tank) if tank < tanks.size => tanks.with_item_at(tank, :dirty(none))
    :wash(tank) if tank < tanks.size => tanks.with_item_at(tank, :clean)
    else => tanks
  }
}

spec fn after_pump(tanks: [Contents], pump: Pump) -> [Contents] {
  source = tanks.get(pump.source) else return tanks
  target = tanks.get(pump.target) else return tanks
  wine = source.wine() else return tanks
  left = Liters.of(source.clear_liters() - pump.liters) else return tanks
  level = Liters.of(target.level() + pump.liters) else return tanks
  drawn: Contents = if source is :on_sediment(_, _, sediment) {
    :on_sediment(wine, left, sediment)
  } else if left == 0 {
    :dirty(wine)
  } else {
    :filled(wine, left)
  }

  mix = if target is :filled(held, _) and held != wine { pump.blend else wine } else { wine }
  tanks.with_item_at(pump.source, drawn).with_item_at(pump.target, :filled(mix, level))
}

pub spec fn after_steps(tanks: [Contents], steps: [Step]) -> [Contents] {
  claim result.size == tanks.size

  last = steps.last() else return tanks
  after_step(after_steps(tanks, steps[..steps.size - 1]), last)
}

// Whether each step is allowed once those before it have been taken.
pub spec fn are_allowed(cellar: Cellar, tanks: [Contents], steps: [Step]) -> Bool {
  every at, step in steps { is_allowed(cellar, after_steps(tanks, steps[..at]), step) }
}

// The liters that a step turns into this wine, less those of it that go into a blend. When two
// wines meet, both what's pumped and all that the target held become the blend.
pub spec fn blended_by_step(tanks: [Contents], step: Step, wine: WineId) -> Int {
  :pump(pump) = step else return 0
  added = tanks.get(pump.source)?.wine() else return 0
  some(:filled(held, liters)) = tanks.get(pump.target) else return 0
  if held == added { return 0 }
  (if pump.blend == wine { pump.liters + liters } else { 0 })
    - (if added == wine { pump.liters } else { 0 })
    - (if held == wine { liters } else { 0 })
}

pub spec fn blended_by_steps(tanks: [Contents], steps: [Step], wine: WineId) -> Int {
  last = steps.last() else return 0
  earlier = steps[..steps.size - 1]
  blended_by_steps(tanks, earlier, wine) + blended_by_step(after_steps(tanks, earlier), last, wine)
}

// Takes one step, or refuses it and leaves the tanks as they were.
pub fn apply(cellar: Cellar, edit tanks: [Contents], step: Step) {
  claim succeeds == is_allowed(cellar, old tanks, step)
  claim if succeeds { tanks == after_step(old tanks, step) }
  claim if fails { tanks == old tanks }

  // No wine is lost or invented.
  claim clear_total(tanks) == clear_total(old tanks)

  // Unless it's an order to blend, a step can't change how much there is of any one wine.
  claim if step is not :pump(Pump { blend: some(_), .. }) {
    every wine: WineId { wine_total(tanks, wine) == wine_total(old tanks, wine) }
  }

  // An order to blend takes from its two wines exactly what it gives to the blend.
  claim if succeeds {
    every wine: WineId {
      wine_total(tanks, wine)
        == wine_total(old tanks, wine) + blended_by_step(old tanks, step, wine)
    }
  }

  // A step only changes the tanks that it names.
  claim every id in 0..tanks.size {
    if tanks[id] != (old tanks)[id] {
      match step {
        :pump(pump) => id == pump.source or id == pump.target
        :drain(tank) | :wash(tank) => id == tank
      }
    }
  }

  // Wine only goes into a washed tank, onto itself or into an approved blend, and never overflows.
  claim if succeeds and step is :pump(pump) {
    (old tanks)[pump.source].wine() is some(wine)
      and is_safe_filling(cellar, (old tanks)[pump.target], wine, tanks[pump.target])
      and tanks[pump.target].level() == (old tanks)[pump.target].level() + pump.liters
      and tanks[pump.target].level() <= cellar.tanks[pump.target].capacity
  }

  // The source keeps its wine and its sediment, or remembers the wine that it was emptied of.
  claim if succeeds and step is :pump(pump) {
    tanks[pump.source].needs_racking() == (old tanks)[pump.source].needs_racking()
      and tanks[pump.source].sediment() == (old tanks)[pump.source].sediment()
      and (tanks[pump.source].wine() == (old tanks)[pump.source].wine()
        or tanks[pump.source] == :dirty((old tanks)[pump.source].wine()))
  }

  // A drained tank can't take any wine until it's washed, and only an empty tank is washed.
  claim if succeeds and step is :drain(tank) { tanks[tank] == :dirty(none) }
  claim if succeeds and step is :wash(tank) {
    (old tanks)[tank] is :dirty(_) and tanks[tank] is :clean
  }

  match step {
    :pump(pump) => {
      if pump.source == pump.target { fail Refusal.same_tank }
      if pump.liters == 0 { fail Refusal.nothing_to_pump }
      wine = tanks[pump.source].wine() else fail Refusal.too_little_wine
      source = after_drawing(tanks[pump.source], pump.liters)
      mix = wine_after_filling(cellar, tanks[pump.target], wine, pump.blend)
      level = tanks[pump.target].level() + pump.liters
      if level > cellar.tanks[pump.target].capacity { fail Refusal.overflow }

      tanks[pump.source] = source
      tanks[pump.target] = :filled(mix, level)
    }
    :drain(tank) => {
      if tanks[tank] is not :on_sediment(_, 0, _) { fail Refusal.not_drawn_off }
      tanks[tank] = :dirty(none)
    }
    :wash(tank) => {
      if tanks[tank] is not :dirty(_) { fail Refusal.not_dirty }
      tanks[tank] = :clean
    }
  }
}

fn after_drawing(source: Contents, drawn: Liters) -> Contents {
  match source {
    :filled(wine, liters) if drawn == liters => :dirty(wine)
    :filled(wine, liters) if drawn < liters => :filled(wine, liters - drawn)
    :on_sediment(wine, liters, sediment) if drawn <= liters =>
      :on_sediment(wine, liters - drawn, sediment)
    else => fail Refusal.too_little_wine
  }
}

fn wine_after_filling(cellar: Cellar, target: Contents, wine: WineId, blend: WineId?) -> WineId {
  match target {
    :clean => wine
    :dirty(last_wine) => if last_wine == wine { wine } else { fail Refusal.unwashed }
    :on_sediment(_, _, _) => fail Refusal.onto_sediment
    :filled(held, _) if held == wine => wine
    :filled(held, _) => {
      mix = blend else fail Refusal.unapproved_blend
      if not cellar.blends.any(
        each => each.wine == mix and each.allows(held) and each.allows(wine)
      ) {
        fail Refusal.unapproved_blend
      }

      mix
    }
  }
}
