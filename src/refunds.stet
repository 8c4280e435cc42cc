// A lump sum doesn't say which causes it refunds, so this infers them from the amounts.
import ./tracing { Difference, explained_cents }
import ./units { Money }

// Each one more doubles the search for causes that add up.
const max_combined = 12

// From the likeliest to be still owed, to the least.
type Standing = owed | unknown | refunded | lowers_bill

// Puts the causes in the order that what's left of the overcharge should go to them.
pub fn likeliest_owed_first(differences: [Difference]) -> List<Difference> {
  claim explained_cents(result) == explained_cents(differences)

  standings = infer(differences.map(difference => difference.effect.total()))
  var ranked = List<(Standing, Difference)>()
  for at, difference in differences { ranked.push((standings[at], difference)) }
  ranked.sort_by(((standing, _)) => Int(standing))
  ranked.map(((_, difference)) => difference)
}

fn infer(costs: [Money]) -> List<Standing> {
  var standings = costs.map(cost => if cost < 0 { Standing.lowers_bill } else { Standing.unknown })
  var unmatched = List.filled_by(costs.size, at => at).filter(at => costs[at] >= 0)

  // A credit that matches a cause to the cent refunds it, but not a second of the same size.
  for credit in costs.filter(cost => cost < 0) {
    matched = unmatched.find_where(at => costs[at] == -credit) else continue
    standings[unmatched.remove(matched)] = :refunded
  }

  // The other credits may each cover several causes, or part of one, so go by what's left.
  left = costs.sum()
  owed: List<Int> = if unmatched.first_where(at => costs[at] == left) is some(only) {
    [only]
  } else {
    adding_up_to(left, unmatched.first_items(max_combined), costs) else []
  }

  for at in owed { standings[at] = :owed }
  standings
}

// Picks some of the positions, the earlier the better, whose costs add up to the total.
fn adding_up_to(total: Money, positions: [Int], costs: [Money]) -> List<Int>? {
  if total == 0 { return [] }
  if total < 0 { return none }
  first = try positions.first()
  others = adding_up_to(total - costs[first], positions[1..], costs)
    else return adding_up_to(total, positions[1..], costs)
  [first] + others
}
