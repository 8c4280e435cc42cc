import time
import ./bills { BilledSurcharge }
import ./samples {
  day, heavy_and_residential, sample_adjustment, sample_charge, sample_contract, sample_shipment,
}

pub fn verdict_on(lines: [Line], at_least: Money = 0) -> Verdict {
  run(sample_contract(), [sample_shipment()], lines, at_least).cases[0].verdict
}

test "the lines that fit no shipment are listed by date" {
  lines = [("B2", "10-23"), ("C3", "10-16"), ("B2", "10-09")].map(((tracking, date)) => Line {
    ..sample_adjustment(date),
    tracking,
  })

  expect run(sample_contract(), [], lines).strays == lines.reversed()
}

test "a parcel isn't judged without its charge and its price" {
  expect verdict_on([]) is :unbilled
  expect verdict_on([Line { ..sample_adjustment(), freight: 50 }]) is :charge_missing

  abroad = Shipment { ..sample_shipment(), postal_code: "K1A" }
  expect run(sample_contract(), [abroad], [heavy_and_residential()]).cases[0].verdict
    is :unpriced(:no_zone("K1A"))
}

test "a parcel is judged however many lines it has" {
  fees = List.filled(200, Line { ..sample_adjustment(), fuel: 0.01 })
  expect verdict_on([sample_charge()] + fees) is :disputed(comparison)
    and comparison.disputed() == 2.00
}

fn audit_reused(lines: [Line]) -> Audit {
  run(sample_contract(), [sample_shipment(sent: "11-16"), sample_shipment()], lines)
}

test "an overcharge is held back if a credit under its reused number may be for it" {
  lines = [
    heavy_and_residential(),
    sample_charge("11-20", "11-16"),
    sample_adjustment("11-27", -7.70),
  ]
  cases = audit_reused(lines).cases
  expect cases[0].verdict is :held(_, :credit(credit)) and credit.invoice == "11-27"
  expect cases[1].verdict is :undercharged(_)
}

test "a refund of fuel alone holds an overcharge back too" {
  refund = Line { ..sample_adjustment("11-27"), fuel: -0.30 }
  lines = [Line { ..sample_charge(), fuel: 1.50 }, sample_charge("11-20", "11-16"), refund]
  expect audit_reused(lines).cases[0].verdict is :held(_, :credit(credit))
    and credit.invoice == "11-27"
}

// The number is used on the 5th and the 7th, so either parcel may have been picked up on the 8th.
fn audit_reused_soon(lines: [Line]) -> Audit {
  run(sample_contract(), [sample_shipment(), sample_shipment(sent: "10-07")], lines)
}

test "an overcharge is held back if a credit's ship date fits it as well as a later parcel" {
  credit = Line { ..sample_adjustment("10-16", -7.70), shipped: day("10-08") }
  cases =
    audit_reused_soon([heavy_and_residential(), sample_charge(shipped: "10-07"), credit]).cases
  expect cases[0].verdict is :held(_, :credit(source)) and source.invoice == "10-16"
}

test "a credit that fits two parcels is settled by giving it the day of either record" {
  (shipped, is_disputed) = each(("10-05", false), ("10-07", true))
  credit = Line { ..sample_adjustment("10-16", -7.70), shipped: day(shipped) }
  verdict = audit_reused_soon([heavy_and_residential(), credit]).cases[0].verdict
  expect if is_disputed { verdict is :disputed(_) } else { verdict is :settled }
}

test "a charge whose ship date fits two parcels is marked as assumed" {
  charges = [sample_charge(shipped: "10-07"), sample_charge("10-16", shipped: "10-08")]
  expect audit_reused_soon(charges).cases[1].parcel.assumed == charges[1..]
}

table Use | shipped: Str | charged: Str {
  first   | "10-05"      | "10-09"
  second  | "11-16"      | "11-20"
}

type Delay = Int where 0 <= it <= 60
type Excess = Money where 0 < it <= 50
type Part = freight | discount | surcharge | fuel
type Refund = unpaid | lump_sum | reversal

// An undue adjustment. The carrier knows whose it is, but its lines may not say.
data Mistake {
  use: Use,
  part: Part,
  excess: Excess,
  refund: Refund,
  delays: (Delay, Delay),
  gives_ship_date: (Bool, Bool),
}

fn with_amount(line: Line, part: Part, amount: Money) -> Line {
  match part {
    :freight => Line { ..line, freight: amount }
    :discount => Line { ..line, discount: amount }
    :surcharge => Line { ..line, surcharges: [BilledSurcharge { name: "address", amount }] }
    :fuel => Line { ..line, fuel: amount }
  }
}

fn lines_for(mistake: Mistake) -> List<Line> {
  shipped = day(mistake.use.shipped)
  var fee = with_amount(sample_adjustment(mistake.use.charged), mistake.part, mistake.excess)
  fee.date = fee.date.plus_days(mistake.delays.0) else panic("it's soon after")
  if mistake.gives_ship_date.0 { fee.shipped = shipped }

  var refund = sample_adjustment()
  refund.date = fee.date.plus_days(mistake.delays.1) else panic("it's soon after")
  if mistake.gives_ship_date.1 { refund.shipped = shipped }
  match mistake.refund {
    :unpaid => [fee]
    :lump_sum => [Line { ..refund, credit: -fee.total() }, fee]
    :reversal => [with_amount(refund, mistake.part, -fee.total()), fee]
  }
}

test "the carrier is never asked for what it has refunded, however it labels its lines" (
  drawn: [Mistake?; 4],
) {
  mistakes = drawn.filter_map(mistake => mistake)
  lines = mistakes.flat_map(mistake => lines_for(mistake))
    + Use.all.map(use => sample_charge(use.charged, use.shipped))
  var disputed: Money = 0
  for case in audit_reused(lines).cases {
    if case.verdict is :disputed(comparison) { disputed += comparison.disputed() }
  }

  owed = mistakes.filter(mistake => mistake.refund == :unpaid).sum(mistake => Money(mistake.excess))
  is_clear = mistakes.all(mistake => mistake.gives_ship_date == (true, true))
    or mistakes.all(mistake => mistake.refund == :unpaid)
  expect if is_clear { disputed == owed } else { disputed <= owed }
}

type Label = blank | mistyped
type PickupDelay = Int where 0 <= it <= 7
type Refunded = weight | surcharge | both

test "what one line has refunded isn't asked for again, though the line lost its number" (
  label: Label,
  refunded: Refunded,
  is_itemized: Bool,
  pickup: PickupDelay?,
  delay: Delay,
) {
  var refund = sample_adjustment()
  if refunded != :surcharge {
    refund = Line { ..refund, freight: -4, discount: 1, fuel: -0.30 }
  }

  if refunded != :weight {
    refund.surcharges.push(BilledSurcharge { name: "residential", amount: -4 })
    refund.fuel -= 0.40
  }

  if not is_itemized { refund = sample_adjustment(credit: refund.total()) }
  refund.tracking = if label == :blank { "" } else { "AI" }
  refund.date = days_on(delay)
  refund.shipped = pickup.map(days => days_on(days))
  expect verdict_on([heavy_and_residential(), refund]) is :held(found, :credit(credit))
    and found.disputed() == 7.70
    and credit == refund.source
}

// Counts from the day that `sample_shipment` was sent.
fn days_on(days: Int) -> time.Date { day("10-05").plus_days(days) else panic("it's near") }

// Fuel rises on the 1st of December, and the price goes from 13.20 to 13.50.
fn verdict_near_rise(lines: [Line], sent: Str = "11-28", at_least: Money = 0) -> Verdict {
  run(sample_contract(), [sample_shipment(sent: sent)], lines, at_least).cases[0].verdict
}

fn picked_up(shipped: Str, fuel: Money) -> Line { Line { ..sample_charge("12-04", shipped), fuel } }

test "a bill is held back up to 0.05 over a higher price for its later ship date, and no further" {
  expect verdict_near_rise([picked_up("12-01", 1.19)]) is :undercharged(_)
  expect verdict_near_rise([picked_up("12-01", 1.20)]) is :settled
  expect verdict_near_rise([picked_up("12-01", each(1.21, 1.50, 1.51, 1.55))]) is :held(_, doubt)
    and doubt == :later_pickup(day("12-01"), 13.50)
  expect verdict_near_rise([picked_up("12-01", 1.56)]) is :disputed(found)
    and found.disputed() == 0.36
  expect verdict_near_rise([picked_up("11-30", each(1.21, 1.50))]) is :disputed(_)
}

test "nothing is allowed over a later price that's lower" {
  var tables = samples.sample_tables()
  tables.fuel.text = tables.fuel.text.replace(",12.5", ",9.9")
  records = [sample_shipment(sent: "11-28")]
  expect run(contract.parse(tables), records, [picked_up("12-01", 1.21)]).cases[0].verdict
    is :disputed(_)
}

test "correcting the day sent settles a later pickup" {
  expect verdict_near_rise([picked_up("12-01", 1.50)], sent: "12-01") is :settled
}

test "any of a parcel's charges may give the later ship date, but no adjustment" {
  fuel = Line { ..sample_adjustment("12-11"), shipped: day("12-01"), fuel: 0.30 }
  expect verdict_near_rise([picked_up("11-30", 1.20), fuel]) is :disputed(_)
  expect verdict_near_rise([picked_up("11-30", 1.20), Line { ..fuel, kind: :charge }])
    is :held(_, :later_pickup(_, _))
  expect verdict_near_rise([picked_up("12-02", 1.20), Line { ..fuel, kind: :charge }])
      is :held(_, :later_pickup(named, _))
    and named == day("12-02")
}

test "a credit in doubt is named before a later ship date" {
  loose = Line { ..sample_adjustment("12-11", -0.30), tracking: "" }
  misdated = Line { ..sample_adjustment("12-11", -5), shipped: day("11-01") }
  expect verdict_near_rise([picked_up("12-01", 1.50), each(loose, misdated)])
    is :held(_, :credit(_))
}

test "a parcel is too small unless one of its differences is large enough by itself" {
  expect verdict_on([heavy_and_residential()], at_least: 4.40)
    == verdict_on([heavy_and_residential()])
  expect verdict_on([heavy_and_residential()], at_least: each(4.41, 7.70, 10_000_000))
      is :too_small(found)
    and found.disputed() == 7.70
}

test "a difference counts by what's left of it after the credits" {
  lines = [heavy_and_residential(), sample_adjustment(credit: -1)]
  expect verdict_on(lines, at_least: 3.40) is :disputed(_)
  expect verdict_on(lines, at_least: 3.41) is :too_small(_)
}

test "only an overcharge can be too small" {
  expect verdict_on([sample_charge()], at_least: 1) is :settled
  expect verdict_on([Line { ..sample_charge(), fuel: 1.19 }], at_least: 1) is :undercharged(_)
}

test "a parcel that's too small isn't held back, whatever the doubt" {
  loose = Line { ..sample_adjustment("12-11", -0.30), tracking: "" }
  misdated = Line { ..sample_adjustment("12-11", -5), shipped: day("11-01") }
  lines = [picked_up("12-01", 1.50)] + [loose, misdated].first_items(each(0..=2))
  expect verdict_near_rise(lines, at_least: 0.30) is :held(_, _)
  expect verdict_near_rise(lines, at_least: 0.31) is :too_small(_)
}

test "a loose credit for a small difference still holds back a parcel that has a large one" {
  loose = Line { ..sample_adjustment(credit: -3.30), tracking: "" }
  expect verdict_on([heavy_and_residential(), loose], at_least: 4) is :held(found, :credit(_))
    and found.disputed() == 7.70
}
