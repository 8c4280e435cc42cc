// What follows from the verdict's rules, for --at-least and for refunds. None of this runs.
part of audit

// A loose credit of all that the list asked for fits its parcel, whatever was let go.
pub proof fn fits_what_was_asked(
  credit: Line,
  shipment: Shipment,
  comparison: Comparison,
  at_least: Money,
) {
  require not asks_nothing(comparison, at_least)
  require may_refund(credit, cents_not_let_go(comparison.findings, at_least), shipment.sent)
  claim may_refund_any(credit, shipment, comparison)

  asks_for_the_largest(comparison.findings, at_least)
}

// If a disputed parcel has a difference of the amount or more, the amount leaves its verdict alone.
pub proof fn keeps_large_disputes(
  contract: Contract,
  parcel: Parcel,
  loose: LooseCredits,
  at_least: Money,
) {
  claim if judge(contract, parcel, loose, 0) returns :disputed(found)
      and judge(contract, parcel, loose, at_least) returns verdict
      and any finding in found.findings { finding.disputed >= at_least } {
    verdict == :disputed(found)
  }
}

proof fn refunds_are_accounted_for(
  contract: Contract,
  cases: [Case],
  strays: [Line],
  shipments: [Shipment],
  lines: [Line],
  loose: [Line],
  at_least: Money,
) {
  require every case in cases { matching.is_gathered_from(case.parcel, shipments, lines) }
  require every case in cases { fits(case.verdict, contract, case.parcel, loose, at_least) }
  require every line in strays { matching.is_stray(line, shipments, lines) }
  require every line: Line {
    matching.times_placed(parcels_of(cases), strays, line) == matching.times_in(lines, line)
  }

  claim every case in cases { accounts_for_refunds(case, cases, shipments, lines) } by {
    matching.refunds_are_placed(case.parcel, parcels_of(cases), strays, shipments, lines)
  }
}
