// README.md's rules for a parcel's verdict, as the claims state them. None of this runs, and it's
// kept apart from the code so that one slip can't change both.
part of audit

// Just one kind of verdict fits each parcel, so an overcharge can't get one that hides it.
// `loose` has the bills' loose credits.
pub spec fn fits(
  verdict: Verdict,
  contract: Contract,
  parcel: Parcel,
  loose: [Line],
  at_least: Money,
) -> Bool {
  opaque
  expected = contract_cents(contract, parcel.shipment) else return verdict is :unpriced(_)
  if parcel.lines.size == 0 { return verdict is :unbilled }
  if every line in parcel.lines { line.kind == :adjustment } { return verdict is :charge_missing }

  billed = billed_cents(parcel.lines)
  match verdict {
    :disputed(found) => billed > expected
      and compares(found, billed, expected)
      and not asks_nothing(found, at_least)
      and has_no_credit_in_doubt(parcel, found, loose)
      and not may_be_priced_later(contract, parcel)
    :held(found, :credit(source)) => billed > expected
      and compares(found, billed, expected)
      and not asks_nothing(found, at_least)
      and is_held_by(source, parcel, found, loose)
    :held(found, :later_pickup(day, price)) => billed > expected
      and compares(found, billed, expected)
      and not asks_nothing(found, at_least)
      and has_no_credit_in_doubt(parcel, found, loose)
      and is_later_price(day, price, contract, parcel)
    :undercharged(found) => billed < expected and compares(found, billed, expected)
    :settled => billed == expected
    :too_small(found) =>
      billed > expected and compares(found, billed, expected) and asks_nothing(found, at_least)
    :unpriced(_) | :charge_missing | :unbilled => false
  }
}

spec fn compares(comparison: Comparison, billed: Int, expected: Int) -> Bool {
  comparison.billed.units == billed and comparison.expected.units == expected
}

// Each difference counts alone, so two small ones don't make a large one.
spec fn asks_nothing(comparison: Comparison, at_least: Money) -> Bool {
  every finding in comparison.findings { finding.disputed.units < at_least.units }
}

// The credit may refund the parcel's whole overcharge, what's disputed for one of its findings,
// or for its largest findings together.
pub spec fn may_refund_any(credit: Line, shipment: Shipment, comparison: Comparison) -> Bool {
  may_refund(credit, comparison.billed.units - comparison.expected.units, shipment.sent)
    or any at, finding in comparison.findings {
      may_refund(credit, finding.disputed.units, shipment.sent)
        or may_refund(credit, cents_with_larger(comparison.findings, at), shipment.sent)
    }
}

spec fn has_no_credit_in_doubt(parcel: Parcel, comparison: Comparison, loose: [Line]) -> Bool {
  parcel.doubtful_credit is none
    and every credit in loose { not may_refund_any(credit, parcel.shipment, comparison) }
}

// A credit with the parcel's own number is named before a loose one.
spec fn is_held_by(source: Source, parcel: Parcel, comparison: Comparison, loose: [Line]) -> Bool {
  if parcel.doubtful_credit is some(own) { return source == own }
  any credit in loose {
    credit.source == source and may_refund_any(credit, parcel.shipment, comparison)
  }
}

// The contract's price for the shipment, had it been sent on that day.
spec fn cents_on(day: Date, contract: Contract, shipment: Shipment) -> Int? {
  contract_cents(contract, Shipment { ..shipment, sent: day })
}

// The line is a charge with a later ship date, whose price is at least the parcel's whole bill, or
// is a rise and within 5 cents of it.
spec fn excuses_bill(line: Line, contract: Contract, parcel: Parcel) -> Bool {
  line.kind == :charge
    and line.shipped is some(day)
    and day > parcel.shipment.sent
    and cents_on(day, contract, parcel.shipment) is some(price)
    and (price >= billed_cents(parcel.lines)
      or (contract_cents(contract, parcel.shipment) is some(first)
        and price > first
        and price + 5 >= billed_cents(parcel.lines)))
}

pub spec fn may_be_priced_later(contract: Contract, parcel: Parcel) -> Bool {
  any line in parcel.lines { excuses_bill(line, contract, parcel) }
}

spec fn is_later_price(day: Date, price: Money, contract: Contract, parcel: Parcel) -> Bool {
  cents_on(day, contract, parcel.shipment) == price.units
    and any line in parcel.lines { line.shipped == day and excuses_bill(line, contract, parcel) }
}

spec fn parcels_of(cases: [Case]) -> [Parcel] { cases.map(case => case.parcel) }

// The refund was taken off this parcel's bill, or else gave a ship date that rules this parcel out
// and was taken off another's.
spec fn is_accounted_for(
  refund: Line,
  parcel: Parcel,
  cases: [Case],
  shipments: [Shipment],
) -> Bool {
  parcel.lines.has(refund)
    or (matching.rules_out(refund, parcel.shipment, shipments)
      and any other in cases { other.parcel.lines.has(refund) })
}

// The rules below say what a dispute must never do, without looking at `fits`.
spec fn accounts_for_refunds(
  case: Case,
  cases: [Case],
  shipments: [Shipment],
  lines: [Line],
) -> Bool {
  every line in lines {
    if case.verdict is :disputed(_)
        and line.tracking == case.parcel.shipment.tracking
        and line.date >= case.parcel.shipment.sent
        and billed_cents([line]) < 0 {
      is_accounted_for(line, case.parcel, cases, shipments)
    }
  }
}

spec fn heeds_loose_credits(case: Case, shipments: [Shipment], lines: [Line]) -> Bool {
  every line in lines {
    if case.verdict is :disputed(comparison) and is_loose(line, shipments) {
      not may_refund_any(line, case.parcel.shipment, comparison)
    }
  }
}

spec fn heeds_ship_dates(case: Case, contract: Contract) -> Bool {
  every line in case.parcel.lines {
    if case.verdict is :disputed(_)
        and line.kind == :charge
        and line.shipped is some(day)
        and cents_on(day, contract, case.parcel.shipment) is some(price) {
      billed_cents(case.parcel.lines) > price
    }
  }
}

spec fn allows_for_rounding(case: Case, contract: Contract) -> Bool {
  every line in case.parcel.lines {
    if case.verdict is :disputed(comparison)
        and line.kind == :charge
        and line.shipped is some(day)
        and cents_on(day, contract, case.parcel.shipment) is some(price)
        and price > comparison.expected.units {
      billed_cents(case.parcel.lines) - price > 5
    }
  }
}
