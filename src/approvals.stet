// Finds which of the approved blending a plan uses, so that it can be planned again with less.
import ./audit { Plan }
import ./cellar { Blend, Cellar, WineId }
import ./steps

// Permission for one wine to go into one blend.
pub data Approval { part: WineId, mix: WineId }

pub fn used_by(cellar: Cellar, plan: Plan) -> List<Approval> {
  var contents = copy cellar.start, used = Set<Approval>()
  for day in plan.days {
    for step in day.steps {
      if step is :pump(pump) and pump.blend is some(mix) {
        for id in [pump.source, pump.target] {
          if contents[id].wine() is some(part) and part != mix { used.add(Approval { part, mix }) }
        }
      }

      steps.apply(cellar, edit contents, step) catch _ { panic("a plan only has allowed steps") }
    }
  }

  used.keys()
}

pub fn blends_less(cellar: Cellar, plan: Plan, other: Plan) -> Bool {
  (used, used_by_other) = (used_by(cellar, plan), used_by(cellar, other))
  used.size < used_by_other.size and used.all(each => used_by_other.has(each))
}

// Returns the cellars to plan again, after a plan that used these approvals. A plan for any of them
// blends fewer of the cellar's wines, or else the same wines with fewer approvals. The first ones
// each leave out one of `used`, in its order.
pub fn stricter_than(cellar: Cellar, used: [Approval]) -> List<Cellar> {
  if used.is_empty() { return [] }
  var sets = used.map(left_out => used.filter(each => each != left_out))

  // To leave one wine as it is, the others may have to go into blends that the plan didn't use.
  all = cellar.blends.flat_map(blend => blend.parts.map(part => Approval { part, mix: blend.wine }))
  held = Set.of(cellar.start.filter_map(contents => contents.wine()))
  blended = Set.of(used.map(each => each.part).filter(part => held.has(part)))
  usable = all.filter(each => blended.has(each.part) or not held.has(each.part))
  for wine in blended { sets.push(usable.filter(each => each.part != wine)) }

  sets.push([])
  Set.of(sets.map(kept => limited_to(cellar, kept))).map(blends => Cellar { ..cellar, blends })
}

fn limited_to(cellar: Cellar, kept: [Approval]) -> List<Blend> {
  cellar.blends.filter_map(blend => {
    parts = blend.parts.filter(part => kept.has(Approval { part, mix: blend.wine }))
    if parts.is_empty() { none } else { Blend { ..blend, parts } }
  })
}
