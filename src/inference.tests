import ./audit { verdict_on }
import ./bills { BilledSurcharge, Line }
import ./samples { heavy_and_residential, heavy_charge, sample_adjustment, sample_charge }
import ./tracing { Cause }

// Lists each difference's cost, and how much of it is disputed.
fn disputed_after(credit: Money) -> List<(Money, Money)> {
  :disputed(comparison) =
    verdict_on([heavy_and_residential(), sample_adjustment(credit: credit)]) else return []
  comparison.findings.map(finding => (finding.difference.effect.total(), finding.disputed))
}

// Lists the causes that are disputed after some lump sums, with what's asked for each.
fn left_disputed(charge: Line, credits: [Money]) -> List<(Cause, Money)> {
  lines = [charge] + credits.map(credit => sample_adjustment(credit: -credit))
  :disputed(comparison) = verdict_on(lines) else return []
  comparison.findings
    .filter(finding => finding.disputed > 0)
    .map(finding => (finding.difference.cause, finding.disputed))
    .sorted_by(((cause, _)) => "{cause}")
}

test "only what hasn't been credited is disputed" {
  expect disputed_after(0) == [(3.30, 3.30), (4.40, 4.40)]
  expect disputed_after(-1) == [(3.30, 3.30), (4.40, 3.40), (-1, 0)]
  expect disputed_after(-7.69) == [(3.30, 0.01), (4.40, 0), (-7.69, 0)]
  expect verdict_on([heavy_and_residential(), sample_adjustment(credit: -7.70)]) is :settled
  expect verdict_on([heavy_and_residential(), sample_adjustment(credit: -7.71)]) is :undercharged(_)
}

test "a credit goes to the cause that it matches" {
  expect disputed_after(-3.30) == [(4.40, 4.40), (3.30, 0), (-3.30, 0)]
  expect disputed_after(-4.40) == [(3.30, 3.30), (4.40, 0), (-4.40, 0)]
}

test "a credit that covers all causes but one leaves that one in dispute" {
  wrong_fuel_too = Line { ..heavy_and_residential(), fuel: 2.40 }
  expect verdict_on([wrong_fuel_too, sample_adjustment(credit: -7.70)]) is :disputed(comparison)
    and comparison.findings[0].difference.cause == :fuel
    and comparison.findings.map(finding => finding.disputed) == [0.50, 0, 0, 0]
}

test "a cause that a credit matches counts as refunded, even if it matches what's left too" {
  lines = [
    heavy_and_residential(),
    sample_adjustment(credit: -3.30),
    sample_adjustment(credit: -1.10),
  ]
  expect verdict_on(lines) is :disputed(comparison)
    and comparison.findings[0].difference.cause == :surcharge("residential")
    and comparison.findings[0].disputed == 3.30
}

test "a credit refunds only one of two causes that cost the same" {
  charge = heavy_charge(fees: [("address", 4), ("remote", 4), ("gift", 1)])
  expect left_disputed(charge, [3.30, 4]) == [(:surcharge("gift"), 1), (:surcharge("remote"), 4)]
}

test "a credit for two causes leaves the other two in dispute" {
  charge = heavy_charge(fees: [("address", 18), ("remote", 4), ("gift", 1)])
  expect left_disputed(charge, [21.30]) == [(:surcharge("gift"), 1), (:surcharge("remote"), 4)]
}

type Dollars = Int where 1 <= it <= 12
type CreditNumber = Int where 0 <= it <= 3
data UndueFee { dollars: Dollars, refunded_by: CreditNumber? }

fn cost_of(fee: UndueFee) -> Money { Money.units(fee.dollars * 100) }

// Credits that add up to the largest rows are for those rows, whatever the carrier meant. A later
// credit for one of them then fits nothing.
fn pay_largest_before_another(charge: Line, credits: [Money]) -> Bool {
  for from in 0..credits.size {
    asked = left_disputed(charge, credits[..from]).map(((_, disputed)) => disputed).sorted()
    for to in from + 1..credits.size {
      for count in 2..=asked.size {
        if asked.last_items(count).sum() == credits[from..to].sum() { return true }
      }
    }
  }

  false
}

test "a credit that matches the two largest rows is for them, though three others add up to it too" {
  charge = heavy_charge(fees: [("address", 9), ("remote", 8), ("gift", 7), ("sunday", 6.70)])
  expect left_disputed(charge, [17])
    == [(:surcharge("gift"), 7), (:surcharge("sunday"), 6.70), (:weight, 3.30)]
}

test "lump sums that refund whole causes leave whole causes in dispute" (drawn: [UndueFee?; 6]) {
  fees = drawn.filter_map(fee => fee)
  var charge = sample_charge()
  for at, fee in fees {
    charge.surcharges.push(BilledSurcharge { name: "{at}", amount: cost_of(fee) })
  }

  refunds = fees.filter(fee => fee.refunded_by is not none).group_by(fee => fee.refunded_by else 0)
  credits = refunds.map((_, group) => group.sum(fee => cost_of(fee)))
  asked = left_disputed(charge, credits)
  owed = fees.filter(fee => fee.refunded_by is none).map(fee => cost_of(fee))
  expect asked.sum(((_, disputed)) => disputed) == owed.sum()

  is_one_each = refunds.all((_, group) => group.size == 1)
  if not is_one_each and pay_largest_before_another(charge, credits) { return }
  for (cause, disputed) in asked {
    expect charge.surcharges.any(fee => cause == :surcharge(fee.name) and disputed == fee.amount)
  }

  // With a credit for each, the only doubt is between causes that cost the same.
  if is_one_each {
    expect asked.map(((_, disputed)) => disputed).sorted() == owed.sorted()
  }
}
