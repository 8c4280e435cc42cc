import time
import ./bills { BilledSurcharge }
import ./tracing { Cause }
import ./samples {
  day, heavy_charge, sample_adjustment, sample_charge, sample_contract, sample_shipment,
}

fn verdict_on(lines: [Line], at_least: Money = 0) -> Verdict {
  run(sample_contract(), [sample_shipment()], lines, at_least).cases[0].verdict
}

// It's 3.30 too much for the weight, and 4.40 for the surcharge.
fn overcharge() -> Line { heavy_charge(fuel: 1.90, fees: [("residential", 4)]) }

// Lists each difference's cost, and how much of it is disputed.
fn disputed_after(credit: Money) -> List<(Money, Money)> {
  :disputed(comparison) =
    verdict_on([overcharge(), sample_adjustment(credit: credit)]) else return []
  comparison.findings.map(finding => (finding.difference.effect.total(), finding.disputed))
}

test "only what hasn't been credited is disputed" {
  expect disputed_after(0) == [(3.30, 3.30), (4.40, 4.40)]
  expect disputed_after(-1) == [(3.30, 3.30), (4.40, 3.40), (-1, 0)]
  expect disputed_after(-7.69) == [(3.30, 0.01), (4.40, 0), (-7.69, 0)]
  expect verdict_on([overcharge(), sample_adjustment(credit: -7.70)]) is :settled
  expect verdict_on([overcharge(), sample_adjustment(credit: -7.71)]) is :undercharged(_)
}

test "a credit goes to the cause that it matches" {
  expect disputed_after(-3.30) == [(4.40, 4.40), (3.30, 0), (-3.30, 0)]
  expect disputed_after(-4.40) == [(3.30, 3.30), (4.40, 0), (-4.40, 0)]
}

test "a credit that covers all causes but one leaves that one in dispute" {
  wrong_fuel_too = Line { ..overcharge(), fuel: 2.40 }
  expect verdict_on([wrong_fuel_too, sample_adjustment(credit: -7.70)]) is :disputed(comparison)
    and comparison.findings[0].difference.cause == :fuel
    and comparison.findings.map(finding => finding.disputed) == [0.50, 0, 0, 0]
}

test "a cause that a credit matches counts as refunded, even if it matches what's left too" {
  lines = [overcharge(), sample_adjustment(credit: -3.30), sample_adjustment(credit: -1.10)]
  expect verdict_on(lines) is :disputed(comparison)
    and comparison.findings[0].difference.cause == :surcharge("residential")
    and comparison.findings[0].disputed == 3.30
}

// Lists the causes that are disputed after some lump sums, with what's asked for each.
fn left_disputed(charge: Line, credits: [Money]) -> List<(Cause, Money)> {
  lines = [charge] + credits.map(credit => sample_adjustment(credit: -credit))
  :disputed(comparison) = verdict_on(lines) else return []
  comparison.findings
    .filter(finding => finding.disputed > 0)
    .map(finding => (finding.difference.cause, finding.disputed))
    .sorted_by(((cause, _)) => "{cause}")
}

test "a credit refunds only one of two causes that cost the same" {
  charge = heavy_charge(fees: [("address", 4), ("remote", 4), ("gift", 1)])
  expect left_disputed(charge, [3.30, 4]) == [(:surcharge("gift"), 1), (:surcharge("remote"), 4)]
}

test "a credit for two causes leaves the other two in dispute" {
  charge = heavy_charge(fees: [("address", 18), ("remote", 4), ("gift", 1)])
  expect left_disputed(charge, [21.30]) == [(:surcharge("gift"), 1), (:surcharge("remote"), 4)]
}

type Dollars = Int where 1 <= it <= 12
type CreditNumber = Int where 0 <= it <= 3
data UndueFee { dollars: Dollars, refunded_by: CreditNumber? }

fn cost_of(fee: UndueFee) -> Money { Money.units(fee.dollars * 100) }

// Credits that add up to the largest rows are for those rows, whatever the carrier meant. A later
// credit for one of them then fits nothing.
fn pay_largest_before_another(charge: Line, credits: [Money]) -> Bool {
  for from in 0..credits.size {
    asked = left_disputed(charge, credits[..from]).map(((_, disputed)) => disputed).sorted()
    for to in from + 1..credits.size {
      for count in 2..=asked.size {
        if asked.last_items(count).sum() == credits[from..to].sum() { return true }
      }
    }
  }

  false
}

test "a credit that matches the two largest rows is for them, though three others add up to it too" {
  charge = heavy_charge(fees: [("address", 9), ("remote", 8), ("gift", 7), ("sunday", 6.70)])
  expect left_disputed(charge, [17])
    == [(:surcharge("gift"), 7), (:surcharge("sunday"), 6.70), (:weight, 3.30)]
}

test "lump sums that refund whole causes leave whole causes in dispute" (drawn: [UndueFee?; 6]) {
  fees = drawn.filter_map(fee => fee)
  var charge = sample_charge()
  for at, fee in fees {
    charge.surcharges.push(BilledSurcharge { name: "{at}", amount: cost_of(fee) })
  }

  refunds = fees.filter(fee => fee.refunded_by is not none).group_by(fee => fee.refunded_by else 0)
  credits = refunds.map((_, group) => group.sum(fee => cost_of(fee)))
  asked = left_disputed(charge, credits)
  owed = fees.filter(fee => fee.refunded_by is none).map(fee => cost_of(fee))
  expect asked.sum(((_, disputed)) => disputed) == owed.sum()

  is_one_each = refunds.all((_, group) => group.size == 1)
  if not is_one_each and pay_largest_before_another(charge, credits) { return }
  for (cause, disputed) in asked {
    expect charge.surcharges.any(fee => cause == :surcharge(fee.name) and disputed == fee.amount)
  }

  // With a credit for each, the only doubt is between causes that cost the same.
  if is_one_each {
    expect asked.map(((_, disputed)) => disputed).sorted() == owed.sorted()
  }
}

test "the lines that fit no shipment are listed by date" {
  lines = [("B2", "10-23"), ("C3", "10-16"), ("B2", "10-09")].map(((tracking, date)) => Line {
    ..sample_adjustment(date),
    tracking,
  })

  expect run(sample_contract(), [], lines).strays == lines.reversed()
}

test "a parcel isn't judged without its charge and its price" {
  expect verdict_on([]) is :unbilled
  expect verdict_on([Line { ..sample_adjustment(), freight: 50 }]) is :charge_missing

  abroad = Shipment { ..sample_shipment(), postal_code: "K1A" }
  expect run(sample_contract(), [abroad], [overcharge()]).cases[0].verdict
    is :unpriced(:no_zone("K1A"))
}

test "a parcel is judged however many lines it has" {
  fees = List.filled(200, Line { ..sample_adjustment(), fuel: 0.01 })
  expect verdict_on([sample_charge()] + fees) is :disputed(comparison)
    and comparison.disputed() == 2.00
}

fn audit_reused(lines: [Line]) -> Audit {
  run(sample_contract(), [sample_shipment(sent: "11-16"), sample_shipment()], lines)
}

test "an overcharge is held back if a credit under its reused number may be for it" {
  lines = [overcharge(), sample_charge("11-20", "11-16"), sample_adjustment("11-27", -7.70)]
  cases = audit_reused(lines).cases
  expect cases[0].verdict is :held(_, :credit(credit)) and credit.invoice == "11-27"
  expect cases[1].verdict is :undercharged(_)
}

test "a refund of fuel alone holds an overcharge back too" {
  refund = Line { ..sample_adjustment("11-27"), fuel: -0.30 }
  lines = [Line { ..sample_charge(), fuel: 1.50 }, sample_charge("11-20", "11-16"), refund]
  expect audit_reused(lines).cases[0].verdict is :held(_, :credit(credit))
    and credit.invoice == "11-27"
}

// The number is used on the 5th and the 7th, so either parcel may have been picked up on the 8th.
fn audit_reused_soon(lines: [Line]) -> Audit {
  run(sample_contract(), [sample_shipment(), sample_shipment(sent: "10-07")], lines)
}

test "an overcharge is held back if a credit's ship date fits it as well as a later parcel" {
  credit = Line { ..sample_adjustment("10-16", -7.70), shipped: day("10-08") }
  cases = audit_reused_soon([overcharge(), sample_charge(shipped: "10-07"), credit]).cases
  expect cases[0].verdict is :held(_, :credit(source)) and source.invoice == "10-16"
}

test "giving that credit the day of either record settles it" {
  (shipped, is_disputed) = each(("10-05", false), ("10-07", true))
  credit = Line { ..sample_adjustment("10-16", -7.70), shipped: day(shipped) }
  verdict = audit_reused_soon([overcharge(), credit]).cases[0].verdict
  expect if is_disputed { verdict is :disputed(_) } else { verdict is :settled }
}

test "a charge whose ship date fits two parcels is marked as assumed" {
  charges = [sample_charge(shipped: "10-07"), sample_charge("10-16", shipped: "10-08")]
  expect audit_reused_soon(charges).cases[1].parcel.assumed == charges[1..]
}

table Use | shipped: Str | charged: Str {
  first   | "10-05"      | "10-09"
  second  | "11-16"      | "11-20"
}

type Delay = Int where 0 <= it <= 60
type Excess = Money where 0 < it <= 50
type Part = freight | discount | surcharge | fuel
type Refund = unpaid | lump_sum | reversal

// An undue adjustment. The carrier knows whose it is, but its lines may not say.
data Mistake {
  use: Use,
  part: Part,
  excess: Excess,
  refund: Refund,
  delays: (Delay, Delay),
  gives_ship_date: (Bool, Bool),
}

fn with_amount(line: Line, part: Part, amount: Money) -> Line {
  match part {
    :freight => Line { ..line, freight: amount }
    :discount => Line { ..line, discount: amount }
    :surcharge => Line { ..line, surcharges: [BilledSurcharge { name: "address", amount }] }
    :fuel => Line { ..line, fuel: amount }
  }
}

fn lines_for(mistake: Mistake) -> List<Line> {
  shipped = day(mistake.use.shipped)
  var fee = with_amount(sample_adjustment(mistake.use.charged), mistake.part, mistake.excess)
  fee.date = fee.date.plus_days(mistake.delays.0) else panic("it's soon after")
  if mistake.gives_ship_date.0 { fee.shipped = shipped }

  var refund = sample_adjustment()
  refund.date = fee.date.plus_days(mistake.delays.1) else panic("it's soon after")
  if mistake.gives_ship_date.1 { refund.shipped = shipped }
  match mistake.refund {
    :unpaid => [fee]
    :lump_sum => [Line { ..refund, credit: -fee.total() }, fee]
    :reversal => [with_amount(refund, mistake.part, -fee.total()), fee]
  }
}

test "the carrier is never asked for what it has refunded, however it labels its lines" (
  drawn: [Mistake?; 4],
) {
  mistakes = drawn.filter_map(mistake => mistake)
  lines = mistakes.flat_map(mistake => lines_for(mistake))
    + Use.all.map(use => sample_charge(use.charged, use.shipped))
  var disputed: Money = 0
  for case in audit_reused(lines).cases {
    if case.verdict is :disputed(comparison) { disputed += comparison.disputed() }
  }

  owed = mistakes.filter(mistake => mistake.refund == :unpaid).sum(mistake => Money(mistake.excess))
  is_clear = mistakes.all(mistake => mistake.gives_ship_date == (true, true))
    or mistakes.all(mistake => mistake.refund == :unpaid)
  expect if is_clear { disputed == owed } else { disputed <= owed }
}

type Label = blank | mistyped
type PickupDelay = Int where 0 <= it <= 7
type Refunded = weight | surcharge | both

test "what one line has refunded isn't asked for again, though the line lost its number" (
  label: Label,
  refunded: Refunded,
  is_itemized: Bool,
  pickup: PickupDelay?,
  delay: Delay,
) {
  var refund = sample_adjustment()
  if refunded != :surcharge {
    refund = Line { ..refund, freight: -4, discount: 1, fuel: -0.30 }
  }

  if refunded != :weight {
    refund.surcharges.push(BilledSurcharge { name: "residential", amount: -4 })
    refund.fuel -= 0.40
  }

  if not is_itemized { refund = sample_adjustment(credit: refund.total()) }
  refund.tracking = if label == :blank { "" } else { "AI" }
  refund.date = days_on(delay)
  refund.shipped = pickup.map(days => days_on(days))
  expect verdict_on([overcharge(), refund]) is :held(found, :credit(credit))
    and found.disputed() == 7.70
    and credit == refund.source
}

// Counts from the day that `sample_shipment` was sent.
fn days_on(days: Int) -> time.Date { day("10-05").plus_days(days) else panic("it's near") }

// Fuel rises on the 1st of December, and the price goes from 13.20 to 13.50.
fn verdict_near_rise(lines: [Line], sent: Str = "11-28", at_least: Money = 0) -> Verdict {
  run(sample_contract(), [sample_shipment(sent: sent)], lines, at_least).cases[0].verdict
}

fn picked_up(shipped: Str, fuel: Money) -> Line { Line { ..sample_charge("12-04", shipped), fuel } }

test "a bill is held back up to 0.05 over a higher price for its later ship date, and no further" {
  expect verdict_near_rise([picked_up("12-01", 1.19)]) is :undercharged(_)
  expect verdict_near_rise([picked_up("12-01", 1.20)]) is :settled
  expect verdict_near_rise([picked_up("12-01", each(1.21, 1.50, 1.51, 1.55))]) is :held(_, doubt)
    and doubt == :later_pickup(day("12-01"), 13.50)
  expect verdict_near_rise([picked_up("12-01", 1.56)]) is :disputed(found)
    and found.disputed() == 0.36
  expect verdict_near_rise([picked_up("11-30", each(1.21, 1.50))]) is :disputed(_)
}

test "nothing is allowed over a later price that's lower" {
  var tables = samples.sample_tables()
  tables.fuel.text = tables.fuel.text.replace(",12.5", ",9.9")
  records = [sample_shipment(sent: "11-28")]
  expect run(contract.parse(tables), records, [picked_up("12-01", 1.21)]).cases[0].verdict
    is :disputed(_)
}

test "correcting the day sent settles it" {
  expect verdict_near_rise([picked_up("12-01", 1.50)], sent: "12-01") is :settled
}

test "any of a parcel's charges may give that date, but no adjustment" {
  fuel = Line { ..sample_adjustment("12-11"), shipped: day("12-01"), fuel: 0.30 }
  expect verdict_near_rise([picked_up("11-30", 1.20), fuel]) is :disputed(_)
  expect verdict_near_rise([picked_up("11-30", 1.20), Line { ..fuel, kind: :charge }])
    is :held(_, :later_pickup(_, _))
  expect verdict_near_rise([picked_up("12-02", 1.20), Line { ..fuel, kind: :charge }])
      is :held(_, :later_pickup(named, _))
    and named == day("12-02")
}

test "a credit in doubt is named before a later ship date" {
  loose = Line { ..sample_adjustment("12-11", -0.30), tracking: "" }
  misdated = Line { ..sample_adjustment("12-11", -5), shipped: day("11-01") }
  expect verdict_near_rise([picked_up("12-01", 1.50), each(loose, misdated)])
    is :held(_, :credit(_))
}

test "a parcel is too small unless one of its differences is large enough by itself" {
  expect verdict_on([overcharge()], at_least: 4.40) == verdict_on([overcharge()])
  expect verdict_on([overcharge()], at_least: each(4.41, 7.70, 10_000_000)) is :too_small(found)
    and found.disputed() == 7.70
}

test "a difference counts by what's left of it after the credits" {
  lines = [overcharge(), sample_adjustment(credit: -1)]
  expect verdict_on(lines, at_least: 3.40) is :disputed(_)
  expect verdict_on(lines, at_least: 3.41) is :too_small(_)
}

test "only an overcharge can be too small" {
  expect verdict_on([sample_charge()], at_least: 1) is :settled
  expect verdict_on([Line { ..sample_charge(), fuel: 1.19 }], at_least: 1) is :undercharged(_)
}

test "a parcel that's too small isn't held back, whatever the doubt" {
  loose = Line { ..sample_adjustment("12-11", -0.30), tracking: "" }
  misdated = Line { ..sample_adjustment("12-11", -5), shipped: day("11-01") }
  lines = [picked_up("12-01", 1.50)] + [loose, misdated].first_items(each(0..=2))
  expect verdict_near_rise(lines, at_least: 0.30) is :held(_, _)
  expect verdict_near_rise(lines, at_least: 0.31) is :too_small(_)
}

test "a loose credit for a small difference still holds back a parcel that has a large one" {
  loose = Line { ..sample_adjustment(credit: -3.30), tracking: "" }
  expect verdict_on([overcharge(), loose], at_least: 4) is :held(found, :credit(_))
    and found.disputed() == 7.70
}
