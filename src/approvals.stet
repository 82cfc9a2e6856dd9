// Finds which of the approved blending a plan uses, so that it can be planned again with less.
import ./cellar { Blend, Cellar, WineId }
import ./steps { Step }

// Permission for one wine to go into one blend.
pub data Approval { part: WineId, mix: WineId }

pub fn used_by(cellar: Cellar, days: [List<Step>]) -> List<Approval> {
  var contents = copy cellar.start, used = Set<Approval>()
  for day in days {
    for step in day {
      if step is :pump(pump) and pump.blend is some(mix) {
        for id in [pump.source, pump.target] {
          if contents[id].wine() is some(part) and part != mix { used.add(Approval { part, mix }) }
        }
      }

      steps.apply(cellar, edit contents, step) catch _ { panic("a plan only has allowed steps") }
    }
  }

  used.keys()
}

pub fn limited_to(cellar: Cellar, kept: [Approval]) -> Cellar {
  blends = cellar.blends.filter_map(blend => {
    parts = blend.parts.filter(part => kept.has(Approval { part, mix: blend.wine }))
    if parts.is_empty() { none } else { Blend { ..blend, parts } }
  })

  Cellar { ..cellar, blends }
}
