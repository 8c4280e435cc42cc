import ./bills { BilledSurcharge, Line }
import ./samples {
  heavy_charge, sample_adjustment, sample_audit, sample_charge, sample_contract, sample_shipment,
}
import ./shipments { Shipment }

fn first_cell(column: Str, shipments: [Shipment], lines: [Line]) -> Text? {
  rows = csv.rows(render(audit.run(sample_contract(), shipments, lines)), ',')
  rows[1][try rows[0].find_where(name => name == column)]
}

// The list's rows for one parcel.
pub fn rows_at(at_least: Money, lines: [Line], record: Shipment = sample_shipment()) -> List<Row> {
  rows_for(audit.run(sample_contract(), [record], lines, at_least).cases[0], at_least)
}

// Gives each row's cause, its difference and what it asks for.
pub fn listed_at(at_least: Money, lines: [Line]) -> List<Text> {
  rows_at(at_least, lines).map(row => "{row.cause} {row.difference} {row.disputed}")
}

// Gives each row's cause and what it asks for, sorted by cause.
pub fn disputes(rows: [Row]) -> List<(Text, Money)> {
  rows.map(row => (row.cause, row.disputed)).sorted()
}

test "the list has the disputed parcels, and none that's credited or held back" {
  expect csv.rows(render(sample_audit()), ',').map(cells => cells.join(",")) == [
    "tracking,sent,reference,invoices,parcel_billed,parcel_expected,cause,expected,billed,freight,discount,surcharges,fuel,credit,difference,disputed,assumed",
    "1Z001,2026-10-05,order 501,W41; W47,26.40,13.20,weight,4,15,16.00,-4.00,0.00,1.20,0.00,13.20,13.20,",
    "1Z003,2026-10-06,order 503,W41; W47,16.50,13.20,zone,2,5,4.00,-1.00,0.00,0.30,0.00,3.30,3.30,",
    "1Z003,2026-10-06,order 503,W41; W47,16.50,13.20,surcharge: residential,0.00,4.00,0.00,0.00,4.00,0.40,0.00,4.40,0.00,",
    "1Z003,2026-10-06,order 503,W41; W47,16.50,13.20,credit on W47,,,0.00,0.00,0.00,0.00,-4.40,-4.40,0.00,",
    "1Z009,2026-12-28,order 791,W01,15.75,13.50,surcharge: peak,0.00,2.00,0.00,0.00,2.00,0.25,0.00,2.25,2.25,",
  ]
}

test "a spreadsheet won't round a tracking number or run a reference" {
  tracking = "9400100000000000000001"
  shipment = Shipment { ..sample_shipment(tracking), reference: "=1+1" }
  charge = Line { ..sample_charge(), tracking, fuel: 2 }
  expect first_cell("tracking", [shipment], [charge]) == "'{tracking}"
  expect first_cell("reference", [shipment], [charge]) == "'=1+1"
}

test "a row names the invoices whose lines were only assumed to be this parcel's" {
  shipments = [sample_shipment(sent: "09-01"), sample_shipment()]
  fee = Line {
    ..sample_adjustment(),
    source: bills.Source { file: "", line: 2, invoice: "W42" },
    fuel: 1,
  }

  expect first_cell("assumed", shipments, [sample_charge(), fee]) == "W42"

  next = Line { ..fee, source: bills.Source { ..fee.source, invoice: "W43" } }
  expect first_cell("assumed", shipments, [sample_charge(), fee, fee, next]) == "W42; W43"
}

test "each cause is printed with its two values, and what it did to each part of the price" {
  wrong = Line { ..sample_charge("10-09"), freight: 18, discount: -2, fuel: 2 }
  found = audit.run(sample_contract(), [sample_shipment()], [wrong, sample_charge("10-16")])
  expect csv.rows(render(found), ',')[1..].map(cells => cells[3..].join(",")) == [
    "10-09; 10-16,31.20,13.20,rate,16.00,18.00,2.00,-0.50,0.00,0.15,0.00,1.65,1.65,",
    "10-09; 10-16,31.20,13.20,discount,-4.50,-2.00,0.00,2.50,0.00,0.25,0.00,2.75,2.75,",
    "10-09; 10-16,31.20,13.20,fuel,1.60,2.00,0.00,0.00,0.00,0.40,0.00,0.40,0.40,",
    "10-09; 10-16,31.20,13.20,duplicate on 10-16,,,16.00,-4.00,0.00,1.20,0.00,13.20,13.20,",
  ]
}

test "a small difference beside a large one asks for nothing, and stays so that the rows add up" {
  expect listed_at(0.01, [heavy_charge(fuel: 1.51)]) == ["weight 3.30 3.30", "fuel 0.01 0.01"]
  expect listed_at(each(0.02, 3.30), [heavy_charge(fuel: 1.51)])
    == ["weight 3.30 3.30", "fuel 0.01 0.00"]
  expect listed_at(3.31, [heavy_charge(fuel: 1.51)]) == []
}

test "a credit or an undercharge that lowers what's asked for stays too" {
  expect listed_at(1, [heavy_charge(fuel: 1.49)]) == ["weight 3.30 3.29", "fuel -0.01 0.00"]
  expect listed_at(1, [heavy_charge(), sample_adjustment(credit: -1)])
    == ["weight 3.30 2.30", "credit on 10-16 -1.00 0.00"]
}

test "differences that ask for nothing are left off if they cancel out" {
  lines = [heavy_charge(fuel: 3.50), sample_adjustment(credit: -2)]
  expect listed_at(0, lines) == ["weight 3.30 3.30", "fuel 2.00 0.00", "credit on 10-16 -2.00 0.00"]
  expect listed_at(each(0.01, 3.30), lines) == ["weight 3.30 3.30"]
}

type Cents = Int where -4 <= it <= 6

test "the list asks for just the rows that were large enough without the amount, and adds up" (
  fees: [Cents; 4],
  credit: Cents,
  smallest: Cents,
) {
  var charge = sample_charge()
  for at, fee in fees {
    charge.surcharges.push(BilledSurcharge { name: "{at}", amount: Money.units(fee) })
  }

  lines = [charge, sample_adjustment(credit: -Money.units(credit.abs()))]
  at_least = Money.units(max(smallest, 1))
  (all, listed) = (rows_at(0, lines), rows_at(at_least, lines))
  large = all.filter(row => row.disputed >= at_least)
  expect listed.filter(row => row.disputed != 0) == large
  expect listed.is_empty() == large.is_empty()
  if listed.first() is some(first) {
    over = first.parcel_billed - first.parcel_expected
    expect listed.sum(row => row.difference) == over
    needed = if large.sum(row => row.difference) == over { large } else { all }
    expect listed.map(row => row.cause) == needed.map(row => row.cause)
  }
}
