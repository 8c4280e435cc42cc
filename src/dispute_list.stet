// The spreadsheet to send to the carrier, with a row for each difference in a disputed parcel.
import csv
import time { Date }
import ./audit { Audit, Comparison, Finding }
import ./bills { invoice_list }
import ./matching { Parcel }
import ./units { Money }

data Row {
  tracking: Text,
  sent: Date,
  reference: Text,
  invoices: Text,
  parcel_billed: Money,
  parcel_expected: Money,
  cause: Text,
  expected: Text,
  billed: Text,
  freight: Money,
  discount: Money,
  surcharges: Money,
  fuel: Money,
  credit: Money,
  difference: Money,
  disputed: Money,
  assumed: Text,
}

Row is csv.Csv

fn row_for(parcel: Parcel, comparison: Comparison, finding: Finding) -> Row {
  (cause, expected, billed) = finding.difference.cause.describe()
  effect = finding.difference.effect
  Row {
    tracking: parcel.shipment.tracking,
    sent: parcel.shipment.sent,
    reference: parcel.shipment.reference,
    invoices: invoice_list(parcel.lines),
    parcel_billed: comparison.billed,
    parcel_expected: comparison.expected,
    cause,
    expected,
    billed,
    freight: effect.freight,
    discount: effect.discount,
    surcharges: effect.surcharges,
    fuel: effect.fuel,
    credit: effect.credit,
    difference: effect.total(),
    disputed: finding.open,
    assumed: invoice_list(parcel.assumed),
  }
}

pub fn render(audit: Audit) -> Text {
  // A spreadsheet would round a long tracking number if it took it for a number.
  formats = csv.column_names<Row>().map(name => {
    is_label = name is "tracking" | "reference" | "invoices" | "assumed"
    if is_label { csv.ColumnFormat.words } else { csv.ColumnFormat.general }
  })

  var writer = csv.Writer.for_people(',', formats, line_ending: :lf)
  writer.write_header<Row>()
  for case in audit.cases {
    :disputed(comparison) = case.verdict else continue
    for finding in comparison.findings {
      writer.write_record(row_for(case.parcel, comparison, finding)) catch _ {
        panic("every row fits the header")
      }
    }
  }

  "\u{feff}{writer.take_text()}"  // Excel needs this mark to read UTF-8.
}
