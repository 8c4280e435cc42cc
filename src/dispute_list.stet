// The spreadsheet to send to the carrier, with the differences of each disputed parcel.
import csv
import time { Date }
import ./audit { Audit, Case, Comparison, fits, may_be_priced_later, may_refund_any }
import ./bills { Line, billed_cents, invoice_list }
import ./contract { Contract }
import ./findings { Finding }
import ./matching { Parcel }
import ./pricing { contract_cents }
import ./tracing { Cause, Values }
import ./units { Money, weight_text }

pub data Row {
  tracking: Text,
  sent: Date,
  reference: Text,
  invoices: Text,
  parcel_billed: Money,
  parcel_expected: Money,
  cause: Text,
  expected: Text,
  billed: Text,
  freight: Money,
  discount: Money,
  surcharges: Money,
  fuel: Money,
  credit: Money,
  difference: Money,
  disputed: Money,
  assumed: Text,
}

Row is csv.Csv

fn cause_text(cause: Cause) -> Text {
  match cause {
    :weight => "weight"
    :zone => "zone"
    :rate => "rate"
    :discount => "discount"
    :surcharge(name) => "surcharge: {name}"
    :fuel => "fuel"
    :duplicate(invoice) => "duplicate on {invoice}"
    :credit(invoice) => "credit on {invoice}"
  }
}

fn values_text(values: Values) -> (Text, Text) {
  match values {
    :weights(expected, billed) => (weight_text(expected), weight_text(billed))
    :zones(expected, billed) => (expected, billed)
    :amounts(expected, billed) => ("{expected}", "{billed}")
    :neither => ("", "")
  }
}

fn row_for(parcel: Parcel, comparison: Comparison, finding: Finding, at_least: Money) -> Row {
  (expected, billed) = values_text(finding.difference.values)
  effect = finding.difference.effect
  Row {
    tracking: parcel.shipment.tracking,
    sent: parcel.shipment.sent,
    reference: parcel.shipment.reference,
    invoices: invoice_list(parcel.lines),
    parcel_billed: comparison.billed,
    parcel_expected: comparison.expected,
    cause: cause_text(finding.difference.cause),
    expected,
    billed,
    freight: effect.freight,
    discount: effect.discount,
    surcharges: effect.surcharges,
    fuel: effect.fuel,
    credit: effect.credit,
    difference: effect.total(),
    disputed: if finding.is_let_go(at_least) { 0 } else { finding.disputed },
    assumed: invoice_list(parcel.assumed),
  }
}

fn rows_for(case: Case, at_least: Money) -> List<Row> {
  claim are_rows_for(result, case, at_least)

  // The carrier is never asked for a difference of less than the amount.
  claim every row in result { row.disputed == 0 or row.disputed >= at_least }

  :disputed(comparison) = case.verdict else return []
  var rows = comparison.findings.map(finding => row_for(case.parcel, comparison, finding, at_least))
  prove rows.sum(row => row.disputed.units)
    == comparison.findings.sum(finding => if finding.disputed < at_least {
      0
    } else {
      finding.disputed.units
    })

  prove are_rows_for(rows, case, at_least)
  leave_off_small(edit rows, at_least)
  rows
}

// A parcel's rows have to add up to its overcharge. So those that are let go are left off only if
// they cancel out, and otherwise they stay and ask for nothing.
fn leave_off_small(edit rows: List<Row>, at_least: Money) {
  proved require every row in rows { row.disputed == 0 or row.disputed >= at_least }
  claim rows.sum(row => row.difference.units) == (old rows).sum(row => row.difference.units)
  claim rows.sum(row => row.disputed.units) == (old rows).sum(row => row.disputed.units)
  claim every row in rows { (old rows).has(row) }
  claim every row in old rows { row.disputed < at_least or rows.has(row) }

  small = rows.sum(row => if row.disputed < at_least { row.difference } else { 0 })
  prove rows.sum(row => row.difference.units)
    == small.units
      + rows.sum(row => if row.disputed >= at_least { row.difference.units } else { 0 })
  if small == 0 { rows.retain(row => row.disputed >= at_least) }
}

spec fn small_cents(comparison: Comparison, at_least: Money) -> Int {
  comparison.findings.sum(finding => if finding.disputed < at_least {
    finding.disputed.units
  } else {
    0
  })
}

// A disputed parcel's rows name it, add up to its overcharge, and ask for all of that but the small
// differences. Others have no rows.
spec fn are_rows_for(rows: [Row], case: Case, at_least: Money) -> Bool {
  :disputed(comparison) = case.verdict else return rows.size == 0
  over = comparison.billed.units - comparison.expected.units
  rows.sum(row => row.difference.units) == over
    and rows.sum(row => row.disputed.units) == max(over, 0) - small_cents(comparison, at_least)
    and every row in rows {
      row.tracking == case.parcel.shipment.tracking
        and row.sent == case.parcel.shipment.sent
        and row.parcel_billed == comparison.billed
        and row.parcel_expected == comparison.expected
        and adds_up(row)
    }
}

spec fn adds_up(row: Row) -> Bool {
  parts = row.freight.units
    + row.discount.units
    + row.surcharges.units
    + row.fuel.units
    + row.credit.units
  row.difference.units == parts and 0 <= row.disputed.units <= max(parts, 0)
}

// For a case that audit.run made with nothing let go, the list asks for just what was billed over
// the contract's price. It leaves out only a parcel that has no price or no charge, has a credit in
// doubt, is held back by a loose credit that fits it, or has a bill that the price for a charge's
// later ship date explains.
pub proof fn asks_for_the_overcharge(contract: Contract, case: Case, loose: [Line]) {
  require fits(case.verdict, contract, case.parcel, loose, 0)
  claim if rows_for(case, 0) returns rows {
    rows.sum(row => row.disputed.units)
      == if contract_cents(contract, case.parcel.shipment) is some(price)
          and case.parcel.lines.any(line => line.kind == :charge)
          and case.parcel.doubtful_credit is none
          and not may_be_priced_later(contract, case.parcel)
          and not (case.verdict is :held(found, _)
            and any credit in loose { may_refund_any(credit, case.parcel.shipment, found) }) {
              max(billed_cents(case.parcel.lines) - price, 0)
            } else {
              0
            }
  }
}

// A row that asks for the amount or more without it is on the list with it, just as it was.
pub proof fn keeps_large_rows(case: Case, at_least: Money) {
  claim if rows_for(case, 0) returns plain and rows_for(case, at_least) returns rows {
    every row in plain {
      if row.disputed >= at_least { rows.has(row) }
    }
  }
}

pub fn render(audit: Audit) -> Text {
  // The rows of each case are written once, in order, and no others are.
  claim any to_csv(rows) returned text {
    identical(rows, audit.cases.flat_map(case => rows_for(case, audit.at_least))) and result == text
  }

  to_csv(audit.cases.flat_map(case => rows_for(case, audit.at_least)))
}

fn to_csv(rows: [Row]) -> Text {
  claim csv.Writer.write_record.calls.size == rows.size
  claim before csv.Writer.write_record<Row>(_, row) {
    rows.get(csv.Writer.write_record.calls.size) == row
  }

  // A spreadsheet would round a long tracking number if it took it for a number.
  formats = csv.column_names<Row>().map(name => {
    is_label = name is "tracking" | "reference" | "invoices" | "assumed"
    if is_label { csv.ColumnFormat.words } else { csv.ColumnFormat.general }
  })

  var writer = csv.Writer.for_people(',', formats, line_ending: :lf)
  writer.write_header<Row>()
  for row in rows {
    writer.write_record(row) catch _ { panic("every row fits the header") }
  }

  "\u{feff}{writer.take_text()}"  // Excel needs this mark to read UTF-8.
}
