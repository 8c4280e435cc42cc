// The last resort, for a lump sum that pays no finding. It doesn't say which causes it refunds, so
// this infers them from the amounts.
import ./tracing { Difference, explained_cents }
import ./units { Money }

// Each one more doubles the search for causes that add up.
const max_combined = 12

// From the likeliest to be still owed, to the least.
type Standing = owed | unknown | refunded | lowers_bill

// Puts the causes in the order that what's left of the overcharge should go to them. `paid` has the
// differences that are known to be refunded, and the credits that did it.
pub fn likeliest_owed_first(differences: [Difference], paid: [Difference]) -> List<Difference> {
  claim explained_cents(result) == explained_cents(differences)

  costs = differences.map(difference => difference.effect.total())
  standings = infer(costs, positions_besides(paid, differences))
  var ranked = List<(Standing, Difference)>()
  for at, difference in differences { ranked.push((standings[at], difference)) }
  ranked.sort_by(((standing, _)) => Int(standing))
  ranked.map(((_, difference)) => difference)
}

// A later line may have changed a difference's amounts since it was paid, and then it goes by its
// cause.
fn positions_besides(paid: [Difference], differences: [Difference]) -> List<Int> {
  var others = List.filled_by(differences.size, at => at)
  for refunded in paid {
    found = others.find_where(at => differences[at] == refunded)
      else others.find_where(at => differences[at].cause == refunded.cause)
      else continue
    others.remove(found)
  }

  others
}

fn infer(costs: [Money], in_doubt: [Int]) -> List<Standing> {
  var standings = costs.map(cost => if cost < 0 { Standing.lowers_bill } else { Standing.refunded })
  var unmatched = in_doubt.filter(at => costs[at] >= 0)

  // A credit that matches a cause to the cent refunds it, but not a second of the same size.
  for credit in in_doubt.filter(at => costs[at] < 0) {
    matched = unmatched.find_where(at => costs[at] == -costs[credit]) else continue
    unmatched.remove(matched)
  }

  for at in unmatched { standings[at] = :unknown }

  // The other credits may each cover several causes, or part of one, so go by what's left.
  left = costs.sum()
  owed: List<Int> = if unmatched.first_where(at => costs[at] == left) is some(only) {
    [only]
  } else {
    adding_up_to(left, unmatched.first_items(max_combined), costs) else []
  }

  for at in owed { standings[at] = :owed }
  standings
}

// Picks some of the positions, the earlier the better, whose costs add up to the total.
fn adding_up_to(total: Money, positions: [Int], costs: [Money]) -> List<Int>? {
  if total == 0 { return [] }
  if total < 0 { return none }
  first = try positions.first()
  others = adding_up_to(total - costs[first], positions[1..], costs)
    else return adding_up_to(total, positions[1..], costs)
  [first] + others
}
