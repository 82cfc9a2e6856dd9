// A set of offers to take, with a plan. Any set of offers is a list of positions in Cellar.offers,
// in the file's order.
import ./audit { Plan }
import ./cellar { Cellar }

// `cellar` has the offers that are taken among its tanks.
pub data Choice { taken: List<Size>, cellar: Cellar, plan: Plan }

pub spec fn Choice.is_for(self, own: Cellar) -> Bool {
  @cellar.is_hired_from(own) and @plan.is_for(@cellar)
}
