// Decides what the cellar master is told: a plan that has passed the audit, or what blocked one.
import ./audit { Plan }
import ./cellar { Cellar }
import ./search { Proposal }

pub type Verdict = planned(Plan) | not_found

// This is a few seconds of searching. A large cellar has more moves, and needs more of them.
pub fn usual_effort(cellar: Cellar) -> Int { 200_000_000 + 5_000 * cellar.tanks.size.pow(2) }

pub fn decide(cellar: Cellar, effort: Int) -> Verdict {
  match search.run(cellar, effort) {
    :found(proposal) => :planned(audited(cellar, proposal))
    :stuck(_) => :not_found
  }
}

fn audited(cellar: Cellar, proposal: Proposal) -> Plan {
  audit.check(cellar, proposal.days) catch breach { panic("the search broke a rule: {breach}") }
}
