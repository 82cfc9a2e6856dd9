// The one order of preference among choices. Each of these only settles a tie in those before it:
// 1. the lower price
// 2. fewer hired tanks
// 3. the earliest offer that the other set lacks
// 4. less blending
import ./approvals
import ./cellar { Cellar }
import ./choice { Choice }

// With more offers than this, there are too many sets to try them all.
pub const most_to_compare = 6

// The first three parts of the order, as a key to sort by. The lowest is best.
pub fn rank(cellar: Cellar, set: [Size]) -> (Int, Size, List<Size>) {
  (price(cellar, set), set.size, set)
}

// With too many offers to compare, a tie in price is only settled if `set` shows that `other` has a
// tank to spare.
pub fn outranks(cellar: Cellar, set: [Size], other: [Size]) -> Bool {
  stays_tied = cellar.offers.size > most_to_compare
    and price(cellar, set) == price(cellar, other)
    and not set.all(offer => other.has(offer))
  not stays_tied and rank(cellar, set) < rank(cellar, other)
}

// The whole order. It may be that neither choice beats the other.
fn beats(cellar: Cellar, choice: Choice, other: Choice) -> Bool {
  if choice.taken != other.taken { return outranks(cellar, choice.taken, other.taken) }
  approvals.blends_less(choice.cellar, choice.plan, other.plan)
}

// A tie goes to `first`.
pub fn winner(cellar: Cellar, take first: Choice?, take second: Choice?) -> Choice? {
  claim result == old first or result == old second

  holder = first else return second
  challenger = second else return holder
  if beats(cellar, challenger, holder) { challenger } else { holder }
}

// The order in which to try doing without each offer.
pub fn dearest_first(cellar: Cellar, offers: [Size]) -> List<Size> {
  offers.sorted_by(offer => rank(cellar, [offer])).reversed()
}

fn price(cellar: Cellar, set: [Size]) -> Int { set.sum(offer => cellar.offers[offer].price()) }
