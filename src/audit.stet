// Decides what to do about each parcel.
import time { Date }
import ./bills { Line, Source, billed_cents, net_amounts }
import ./contract { Contract }
import ./findings {
  Finding, difference_cents, is_within_cost, disputed_cents, with_larger, cents_with_larger,
  cents_not_let_go, asks_for_the_largest,
}
import ./loose_credits { LooseCredits, is_loose, loose_among, may_refund }
import ./matching { Parcel }
import ./refunds as payments
import ./pricing { Quote, Unpriced, cents, contract_cents }
import ./sheet { IgnoredColumn }
import ./shipments { Shipment }
import ./units { Money }

pub type Comparison {
  pub readonly billed: Money,
  pub readonly expected: Money,
  pub readonly findings: List<Finding>,
}
  // The explained differences add up to the billed cents minus the expected cents.
  claim difference_cents(@findings) == @billed.units - @expected.units
  // If the carrier refunds what's disputed, it has been paid the contract's price, and no less.
  claim disputed_cents(@findings) == max(@billed.units - @expected.units, 0)
  // No cause is blamed for more than it cost.
  claim every finding in @findings { is_within_cost(finding) }

pub fn Comparison.disputed(self) -> Money { @findings.sum(finding => finding.disputed) }

fn compare(contract: Contract, quote: Quote, lines: [Line]) -> Comparison {
  claim result.billed.units == billed_cents(lines) and result.expected.units == cents(quote.price)

  findings = payments.findings_of(contract, quote, lines)
  Comparison { billed: net_amounts(lines).total(), expected: quote.price.total(), findings }
}

// Why an overcharge may not be one.
pub type Doubt =
  | credit(Source)                         // That credit may have been meant for it.
  | later_pickup(day: Date, price: Money)  // The price for the carrier's date explains the bill.

pub type Verdict =
  | disputed(Comparison)
  | held(Comparison, Doubt)
  | too_small(Comparison)  // It's overcharged, but every difference is let go.
  | undercharged(Comparison)
  | settled
  | unpriced(Unpriced)
  | charge_missing  // There are adjustments, but not the charge that they adjust.
  | unbilled

// Just one kind of verdict fits each parcel, so an overcharge can't get one that hides it.
// `loose` has the bills' loose credits.
pub spec fn fits(
  verdict: Verdict,
  contract: Contract,
  parcel: Parcel,
  loose: [Line],
  at_least: Money,
) -> Bool {
  opaque
  expected = contract_cents(contract, parcel.shipment) else return verdict is :unpriced(_)
  if parcel.lines.size == 0 { return verdict is :unbilled }
  if every line in parcel.lines { line.kind == :adjustment } { return verdict is :charge_missing }

  billed = billed_cents(parcel.lines)
  match verdict {
    :disputed(found) => billed > expected
      and compares(found, billed, expected)
      and not asks_nothing(found, at_least)
      and has_no_credit_in_doubt(parcel, found, loose)
      and not may_be_priced_later(contract, parcel)
    :held(found, :credit(source)) => billed > expected
      and compares(found, billed, expected)
      and not asks_nothing(found, at_least)
      and is_held_by(source, parcel, found, loose)
    :held(found, :later_pickup(day, price)) => billed > expected
      and compares(found, billed, expected)
      and not asks_nothing(found, at_least)
      and has_no_credit_in_doubt(parcel, found, loose)
      and is_later_price(day, price, contract, parcel)
    :undercharged(found) => billed < expected and compares(found, billed, expected)
    :settled => billed == expected
    :too_small(found) =>
      billed > expected and compares(found, billed, expected) and asks_nothing(found, at_least)
    :unpriced(_) | :charge_missing | :unbilled => false
  }
}

spec fn compares(comparison: Comparison, billed: Int, expected: Int) -> Bool {
  comparison.billed.units == billed and comparison.expected.units == expected
}

// Each difference counts alone, so two small ones don't make a large one.
spec fn asks_nothing(comparison: Comparison, at_least: Money) -> Bool {
  every finding in comparison.findings { finding.disputed.units < at_least.units }
}

// The credit may refund the parcel's whole overcharge, what's disputed for one of its findings,
// or for its largest findings together.
pub spec fn may_refund_any(credit: Line, shipment: Shipment, comparison: Comparison) -> Bool {
  may_refund(credit, comparison.billed.units - comparison.expected.units, shipment.sent)
    or any at, finding in comparison.findings {
      may_refund(credit, finding.disputed.units, shipment.sent)
        or may_refund(credit, cents_with_larger(comparison.findings, at), shipment.sent)
    }
}

// A loose credit of all that the list asked for fits its parcel, whatever was let go.
pub proof fn fits_what_was_asked(
  credit: Line,
  shipment: Shipment,
  comparison: Comparison,
  at_least: Money,
) {
  require not asks_nothing(comparison, at_least)
  require may_refund(credit, cents_not_let_go(comparison.findings, at_least), shipment.sent)
  claim may_refund_any(credit, shipment, comparison)

  asks_for_the_largest(comparison.findings, at_least)
}

spec fn has_no_credit_in_doubt(parcel: Parcel, comparison: Comparison, loose: [Line]) -> Bool {
  parcel.doubtful_credit is none
    and every credit in loose { not may_refund_any(credit, parcel.shipment, comparison) }
}

// A credit with the parcel's own number is named before a loose one.
spec fn is_held_by(source: Source, parcel: Parcel, comparison: Comparison, loose: [Line]) -> Bool {
  if parcel.doubtful_credit is some(own) { return source == own }
  any credit in loose {
    credit.source == source and may_refund_any(credit, parcel.shipment, comparison)
  }
}

// The contract's price for the shipment, had it been sent on that day.
spec fn cents_on(day: Date, contract: Contract, shipment: Shipment) -> Int? {
  contract_cents(contract, Shipment { ..shipment, sent: day })
}

// The line is a charge with a later ship date, whose price is at least the parcel's whole bill, or
// is a rise and within 5 cents of it.
spec fn excuses_bill(line: Line, contract: Contract, parcel: Parcel) -> Bool {
  line.kind == :charge
    and line.shipped is some(day)
    and day > parcel.shipment.sent
    and cents_on(day, contract, parcel.shipment) is some(price)
    and (price >= billed_cents(parcel.lines)
      or (contract_cents(contract, parcel.shipment) is some(first)
        and price > first
        and price + 5 >= billed_cents(parcel.lines)))
}

pub spec fn may_be_priced_later(contract: Contract, parcel: Parcel) -> Bool {
  any line in parcel.lines { excuses_bill(line, contract, parcel) }
}

spec fn is_later_price(day: Date, price: Money, contract: Contract, parcel: Parcel) -> Bool {
  cents_on(day, contract, parcel.shipment) == price.units
    and any line in parcel.lines { line.shipped == day and excuses_bill(line, contract, parcel) }
}

fn find_loose_credit(loose: LooseCredits, shipment: Shipment, comparison: Comparison) -> Source? {
  claim match result {
    none => every credit in loose.all { not may_refund_any(credit, shipment, comparison) }
    some(source) => any credit in loose.all {
      credit.source == source and may_refund_any(credit, shipment, comparison)
    }
  }

  var refunds = [comparison.billed - comparison.expected]
    + comparison.findings.map(finding => finding.disputed)
    + with_larger(comparison.findings).map(largest => largest.disputed)
  refunds.dedup()  // With one finding, all three are the same.
  for refund in refunds {
    if loose.find(refund, shipment.sent) is some(source) { return source }
  }

  none
}

// How far a bill may be over a later ship date's higher price, since the carrier rounds its own
// way.
const rounding_allowance: Money = 0.05

// The carrier prices by its own ship date, which may come after a change in the contract.
fn find_later_pickup(contract: Contract, parcel: Parcel, comparison: Comparison) -> Doubt? {
  proved require comparison.billed.units == billed_cents(parcel.lines)
  proved require contract_cents(contract, parcel.shipment) == comparison.expected.units
  proved require comparison.billed > comparison.expected
  claim match result {
    none => not may_be_priced_later(contract, parcel)
    some(doubt) =>
      doubt is :later_pickup(day, price) and is_later_price(day, price, contract, parcel)
  }

  for line in parcel.lines {
    day = line.shipped else continue
    if line.kind != :charge or day <= parcel.shipment.sent { continue }
    redated = Shipment { ..copy parcel.shipment, sent: day }
    later = pricing.quote(contract, redated) catch _ { continue }
    price = later.price.total()
    if price > comparison.expected and comparison.billed <= price + rounding_allowance {
      return :later_pickup(day, price)
    }
  }

  none
}

fn judge(contract: Contract, parcel: Parcel, loose: LooseCredits, at_least: Money) -> Verdict {
  claim fits(result, contract, parcel, loose.all, at_least)

  // The amount has no say in how the overcharge is split among its causes.
  claim if result is :disputed(found) | :held(found, _) | :too_small(found) {
    pricing.quote(contract, parcel.shipment) returns priced
      and compare(contract, priced, parcel.lines) returns _
      and found == compare(contract, priced, parcel.lines)
  }

  // A dispute counts all of the parcel's credits, and is never made while one is in doubt.
  claim if result is :disputed(comparison) {
    disputed_cents(comparison.findings) == billed_cents(parcel.lines) - comparison.expected.units
      and disputed_cents(comparison.findings) > 0
      and parcel.doubtful_credit is none
  }

  quote = pricing.quote(contract, parcel.shipment) catch reason { return :unpriced(reason) }
  if parcel.lines.is_empty() { return :unbilled }
  if not parcel.lines.any(line => line.kind == :charge) { return :charge_missing }
  comparison = compare(contract, quote, parcel.lines)
  if comparison.billed == comparison.expected { return :settled }
  if comparison.billed < comparison.expected { return :undercharged(comparison) }
  if comparison.findings.all(finding => finding.is_let_go(at_least)) {
    return :too_small(comparison)
  }

  credit = parcel.doubtful_credit else find_loose_credit(loose, parcel.shipment, comparison)
  if credit is some(source) { return :held(comparison, :credit(source)) }

  if find_later_pickup(contract, parcel, comparison) is some(doubt) {
    return :held(comparison, doubt)
  }

  :disputed(comparison)
}

// If a disputed parcel has a difference of the amount or more, the amount leaves its verdict alone.
pub proof fn keeps_large_disputes(
  contract: Contract,
  parcel: Parcel,
  loose: LooseCredits,
  at_least: Money,
) {
  claim if judge(contract, parcel, loose, 0) returns :disputed(found)
      and judge(contract, parcel, loose, at_least) returns verdict
      and any finding in found.findings { finding.disputed >= at_least } {
    verdict == :disputed(found)
  }
}

pub data Case { parcel: Parcel, verdict: Verdict }

// `cases` has one for each shipment, and `strays` are the lines that fit none. Both go by date.
pub data Audit {
  cases: List<Case>,
  strays: List<Line>,
  at_least: Money,
  ignored_columns: List<IgnoredColumn>,
}

spec fn parcels_of(cases: [Case]) -> [Parcel] { cases.map(case => case.parcel) }

// The refund was taken off this parcel's bill, or else gave a ship date that rules this parcel out
// and was taken off another's.
spec fn is_accounted_for(
  refund: Line,
  parcel: Parcel,
  cases: [Case],
  shipments: [Shipment],
) -> Bool {
  parcel.lines.has(refund)
    or (matching.rules_out(refund, parcel.shipment, shipments)
      and any other in cases { other.parcel.lines.has(refund) })
}

pub fn run(contract: Contract, shipments: [Shipment], lines: [Line], at_least: Money = 0) -> Audit {
  claim result.at_least == at_least

  // Each shipment has one case, and no line is lost or counted twice.
  claim every shipment: Shipment {
    matching.parcels_for(parcels_of(result.cases), shipment)
      == matching.records_of(shipments, shipment)
  }

  claim every line: Line {
    matching.times_placed(parcels_of(result.cases), result.strays, line)
      == matching.times_in(lines, line)
  }

  // Each case has the lines, the doubts and the verdict that the rules give it.
  claim every case in result.cases {
    matching.is_gathered_from(case.parcel, shipments, lines)
      and fits(case.verdict, contract, case.parcel, loose_among(lines, shipments), at_least)
  }

  // That verdict is the one that `keeps_large_disputes` is about.
  claim every case in result.cases {
    case.verdict == judge(contract, case.parcel, loose_credits.collect(shipments, lines), at_least)
  }

  claim every line in result.strays { matching.is_stray(line, shipments, lines) }

  // No dispute is made while money that came back under its number is unaccounted for.
  claim every case in result.cases {
    every line in lines {
      if case.verdict is :disputed(_)
          and line.tracking == case.parcel.shipment.tracking
          and line.date >= case.parcel.shipment.sent
          and billed_cents([line]) < 0 {
        is_accounted_for(line, case.parcel, result.cases, shipments)
      }
    }
  }

  // Nor is one made while a loose credit may have refunded it.
  claim every case in result.cases {
    every line in lines {
      if case.verdict is :disputed(comparison) and is_loose(line, shipments) {
        not may_refund_any(line, case.parcel.shipment, comparison)
      }
    }
  }

  // Nor if the bill is within the contract's price for the ship date on one of its charges.
  claim every case in result.cases {
    every line in case.parcel.lines {
      if case.verdict is :disputed(_)
          and line.kind == :charge
          and line.shipped is some(day)
          and cents_on(day, contract, case.parcel.shipment) is some(price) {
        billed_cents(case.parcel.lines) > price
      }
    }
  }

  // A rise that was due on that date isn't disputed because of a few cents of rounding.
  claim every case in result.cases {
    every line in case.parcel.lines {
      if case.verdict is :disputed(comparison)
          and line.kind == :charge
          and line.shipped is some(day)
          and cents_on(day, contract, case.parcel.shipment) is some(price)
          and price > comparison.expected.units {
        billed_cents(case.parcel.lines) - price > 5
      }
    }
  }

  // A loose credit is on no parcel's bill.
  claim every case in result.cases {
    every line in case.parcel.lines { not is_loose(line, shipments) }
  }

  var gathered = matching.gather(shipments, lines)
  gathered.parcels.sort_by(parcel => (parcel.shipment.sent, parcel.shipment.tracking[..]))
  gathered.strays.sort_by(line => (line.date, line.source.file[..], line.source.line))

  loose = loose_credits.collect(shipments, lines)
  var cases = List<Case>()
  spec parcels = gathered.parcels
  spec strays = gathered.strays
  for parcel in take gathered.parcels {
    cases.push(Case { verdict: judge(contract, parcel, loose, at_least), parcel })
  }

  prove parcels_of(cases) == parcels

  prove every case in cases {
    every line in lines {
      if case.verdict is :disputed(_)
          and line.tracking == case.parcel.shipment.tracking
          and line.date >= case.parcel.shipment.sent
          and billed_cents([line]) < 0 {
        is_accounted_for(line, case.parcel, cases, shipments)
      }
    }
  } by {
    matching.refunds_are_placed(case.parcel, parcels, strays, shipments, lines)
  }

  Audit { cases, strays: gathered.strays, at_least, ignored_columns: contract.ignored_columns }
}
