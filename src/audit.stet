// Decides what to do about each parcel.
part audit_rules, audit_proofs

import time { Date }
import ./bills { Line, Source, billed_cents, net_amounts }
import ./contract { Contract }
import ./findings {
  Finding, difference_cents, is_within_cost, disputed_cents, with_larger, cents_with_larger,
  cents_not_let_go, asks_for_the_largest,
}
import ./loose_credits { LooseCredits, is_loose, loose_among, may_refund }
import ./matching { Parcel }
import ./pricing { Quote, Unpriced, cents, contract_cents }
import ./refunds
import ./sheet { IgnoredColumn }
import ./shipments { Shipment }
import ./units { Money }

pub type Comparison {
  pub readonly billed: Money,
  pub readonly expected: Money,
  pub readonly findings: List<Finding>,
}
  // The explained differences add up to the billed cents minus the expected cents.
  claim difference_cents(@findings) == @billed.units - @expected.units
  // If the carrier refunds what's disputed, it has been paid the contract's price, and no less.
  claim disputed_cents(@findings) == max(@billed.units - @expected.units, 0)
  // No cause is blamed for more than it cost.
  claim every finding in @findings { is_within_cost(finding) }

pub fn Comparison.disputed(self) -> Money { @findings.sum(finding => finding.disputed) }

fn compare(contract: Contract, quote: Quote, lines: [Line]) -> Comparison {
  claim result.billed.units == billed_cents(lines) and result.expected.units == cents(quote.price)

  findings = refunds.findings_of(contract, quote, lines)
  Comparison { billed: net_amounts(lines).total(), expected: quote.price.total(), findings }
}

// Why an overcharge may not be one.
pub type Doubt =
  | credit(Source)                         // That credit may have been meant for it.
  | later_pickup(day: Date, price: Money)  // The price for the carrier's date explains the bill.

pub type Verdict =
  | disputed(Comparison)
  | held(Comparison, Doubt)
  | too_small(Comparison)  // It's overcharged, but every difference is let go.
  | undercharged(Comparison)
  | settled
  | unpriced(Unpriced)
  | charge_missing  // There are adjustments, but not the charge that they adjust.
  | unbilled

fn find_loose_credit(loose: LooseCredits, shipment: Shipment, comparison: Comparison) -> Source? {
  claim match result {
    none => every credit in loose.all { not may_refund_any(credit, shipment, comparison) }
    some(source) => any credit in loose.all {
      credit.source == source and may_refund_any(credit, shipment, comparison)
    }
  }

  var amounts = [comparison.billed - comparison.expected]
    + comparison.findings.map(finding => finding.disputed)
    + with_larger(comparison.findings).map(largest => largest.disputed)
  amounts.dedup()  // With one finding, all three are the same.
  for amount in amounts {
    if loose.find(amount, shipment.sent) is some(source) { return source }
  }

  none
}

// How far a bill may be over a later ship date's higher price, since the carrier rounds its own
// way.
const rounding_allowance: Money = 0.05

// The carrier prices by its own ship date, which may come after a change in the contract.
fn find_later_pickup(contract: Contract, parcel: Parcel, comparison: Comparison) -> Doubt? {
  proved require comparison.billed.units == billed_cents(parcel.lines)
  proved require contract_cents(contract, parcel.shipment) == comparison.expected.units
  proved require comparison.billed > comparison.expected
  claim match result {
    none => not may_be_priced_later(contract, parcel)
    some(doubt) =>
      doubt is :later_pickup(day, price) and is_later_price(day, price, contract, parcel)
  }

  for line in parcel.lines {
    day = line.shipped else continue
    if line.kind != :charge or day <= parcel.shipment.sent { continue }
    redated = Shipment { ..copy parcel.shipment, sent: day }
    later = pricing.quote(contract, redated) catch _ { continue }
    price = later.price.total()
    if price > comparison.expected and comparison.billed <= price + rounding_allowance {
      return :later_pickup(day, price)
    }
  }

  none
}

fn judge(contract: Contract, parcel: Parcel, loose: LooseCredits, at_least: Money) -> Verdict {
  claim fits(result, contract, parcel, loose.all, at_least)

  // The amount has no say in how the overcharge is split among its causes.
  claim if result is :disputed(found) | :held(found, _) | :too_small(found) {
    pricing.quote(contract, parcel.shipment) returns priced
      and compare(contract, priced, parcel.lines) returns _
      and found == compare(contract, priced, parcel.lines)
  }

  quote = pricing.quote(contract, parcel.shipment) catch reason { return :unpriced(reason) }
  if parcel.lines.is_empty() { return :unbilled }
  if not parcel.lines.any(line => line.kind == :charge) { return :charge_missing }
  comparison = compare(contract, quote, parcel.lines)
  if comparison.billed == comparison.expected { return :settled }
  if comparison.billed < comparison.expected { return :undercharged(comparison) }
  if comparison.findings.all(finding => finding.is_let_go(at_least)) {
    return :too_small(comparison)
  }

  credit = parcel.doubtful_credit else find_loose_credit(loose, parcel.shipment, comparison)
  if credit is some(source) { return :held(comparison, :credit(source)) }

  if find_later_pickup(contract, parcel, comparison) is some(doubt) {
    return :held(comparison, doubt)
  }

  :disputed(comparison)
}

pub data Case { parcel: Parcel, verdict: Verdict }

// `cases` has one for each shipment, and `strays` are the lines that fit none. Both go by date.
pub data Audit {
  cases: List<Case>,
  strays: List<Line>,
  at_least: Money,
  ignored_columns: List<IgnoredColumn>,
}

pub fn run(contract: Contract, shipments: [Shipment], lines: [Line], at_least: Money = 0) -> Audit {
  claim result.at_least == at_least

  // Each shipment has one case, and no line is lost or counted twice.
  claim every shipment: Shipment {
    matching.parcels_for(parcels_of(result.cases), shipment)
      == matching.records_of(shipments, shipment)
  }

  claim every line: Line {
    matching.times_placed(parcels_of(result.cases), result.strays, line)
      == matching.times_in(lines, line)
  }

  // Each case has the lines, the doubts and the verdict that the rules give it.
  claim every case in result.cases {
    matching.is_gathered_from(case.parcel, shipments, lines)
      and fits(case.verdict, contract, case.parcel, loose_among(lines, shipments), at_least)
  }

  // That verdict is the one that `keeps_large_disputes` is about.
  claim every case in result.cases {
    case.verdict == judge(contract, case.parcel, loose_credits.collect(shipments, lines), at_least)
  }

  claim every line in result.strays { matching.is_stray(line, shipments, lines) }

  // No dispute is made while money that came back under its number is unaccounted for.
  claim every case in result.cases { accounts_for_refunds(case, result.cases, shipments, lines) }

  // Nor is one made while a loose credit may have refunded it.
  claim every case in result.cases { heeds_loose_credits(case, shipments, lines) }

  // Nor if the bill is within the contract's price for the ship date on one of its charges.
  claim every case in result.cases { heeds_ship_dates(case, contract) }

  // A rise that was due on that date isn't disputed because of a few cents of rounding.
  claim every case in result.cases { allows_for_rounding(case, contract) }

  // A loose credit is on no parcel's bill.
  claim every case in result.cases {
    every line in case.parcel.lines { not is_loose(line, shipments) }
  }

  var gathered = matching.gather(shipments, lines)
  gathered.parcels.sort_by(parcel => (parcel.shipment.sent, parcel.shipment.tracking[..]))
  gathered.strays.sort_by(line => (line.date, line.source.file[..], line.source.line))

  loose = loose_credits.collect(shipments, lines)
  var cases = List<Case>()
  spec parcels = gathered.parcels
  spec strays = gathered.strays
  for parcel in take gathered.parcels {
    cases.push(Case { verdict: judge(contract, parcel, loose, at_least), parcel })
  }

  prove parcels_of(cases) == parcels
  proof refunds_are_accounted_for(contract, cases, strays, shipments, lines, loose.all, at_least)

  Audit { cases, strays: gathered.strays, at_least, ignored_columns: contract.ignored_columns }
}
