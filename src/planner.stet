// Decides what the cellar master is told: a plan that has passed the audit, or what blocked one.
import ./audit { Plan }
import ./cellar { Cellar }
import ./search { Outcome, Proposal }

pub type Verdict = planned(Plan) | not_found

// This is a few seconds of searching. A large cellar has more moves, and needs more of them.
pub fn usual_effort(cellar: Cellar) -> Int { 200_000_000 + 5_000 * cellar.tanks.size.pow(2) }

pub fn decide(cellar: Cellar, effort: Int) -> Verdict {
  match search_blending_last(cellar, effort) {
    :found(proposal) => :planned(audited(cellar, proposal))
    :stuck(_) => :not_found
  }
}

// Blending can't be undone, so it's only tried when the wines can't be kept apart.
fn search_blending_last(cellar: Cellar, effort: Int) -> Outcome {
  unblended = search.run(Cellar { ..cellar, blends: [] }, effort)
  if unblended is :found(_) or cellar.blends.is_empty() {
    unblended
  } else {
    search.run(cellar, effort)
  }
}

fn audited(cellar: Cellar, proposal: Proposal) -> Plan {
  audit.check(cellar, proposal.days) catch breach { panic("the search broke a rule: {breach}") }
}
