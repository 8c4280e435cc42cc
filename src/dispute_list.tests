import ./bills { BilledSurcharge, Line }
import ./carrier { Bracket, Layout, View, Zone, laid_out }
import ./samples {
  charge_at, day, heavy_charge, sample_adjustment, sample_audit, sample_charge, sample_contract,
  sample_shipment, with_freight,
}
import ./shipments { Shipment }

test "the list has the disputed parcels, and none that's credited or held back" {
  expect csv.rows(render(sample_audit()), ',').map(cells => cells.join(",")) == [
    "tracking,sent,reference,invoices,parcel_billed,parcel_expected,cause,expected,billed,freight,discount,surcharges,fuel,credit,difference,disputed,assumed",
    "1Z001,2026-10-05,order 501,W41; W47,26.40,13.20,weight,4,15,16.00,-4.00,0.00,1.20,0.00,13.20,13.20,",
    "1Z003,2026-10-06,order 503,W41; W47,16.50,13.20,zone,2,5,4.00,-1.00,0.00,0.30,0.00,3.30,3.30,",
    "1Z003,2026-10-06,order 503,W41; W47,16.50,13.20,surcharge: residential,0.00,4.00,0.00,0.00,4.00,0.40,0.00,4.40,0.00,",
    "1Z003,2026-10-06,order 503,W41; W47,16.50,13.20,credit on W47,,,0.00,0.00,0.00,0.00,-4.40,-4.40,0.00,",
    "1Z009,2026-12-28,order 791,W01,15.75,13.50,surcharge: peak,0.00,2.00,0.00,0.00,2.00,0.25,0.00,2.25,2.25,",
  ]
}

fn first_cell(column: Str, shipments: [Shipment], lines: [Line]) -> Text? {
  rows = csv.rows(render(audit.run(sample_contract(), shipments, lines)), ',')
  rows[1][try rows[0].find_where(name => name == column)]
}

test "a spreadsheet won't round a tracking number or run a reference" {
  tracking = "9400100000000000000001"
  shipment = Shipment { ..sample_shipment(tracking), reference: "=1+1" }
  charge = Line { ..sample_charge(), tracking, fuel: 2 }
  expect first_cell("tracking", [shipment], [charge]) == "'{tracking}"
  expect first_cell("reference", [shipment], [charge]) == "'=1+1"
}

test "a row names the invoices whose lines were only assumed to be this parcel's" {
  shipments = [sample_shipment(sent: "09-01"), sample_shipment()]
  fee = Line {
    ..sample_adjustment(),
    source: bills.Source { file: "", line: 2, invoice: "W42" },
    fuel: 1,
  }

  expect first_cell("assumed", shipments, [sample_charge(), fee]) == "W42"

  next = Line { ..fee, source: bills.Source { ..fee.source, invoice: "W43" } }
  expect first_cell("assumed", shipments, [sample_charge(), fee, fee, next]) == "W42; W43"
}

test "each cause is printed with its two values, and what it did to each part of the price" {
  wrong = Line { ..sample_charge("10-09"), freight: 18, discount: -2, fuel: 2 }
  found = audit.run(sample_contract(), [sample_shipment()], [wrong, sample_charge("10-16")])
  expect csv.rows(render(found), ',')[1..].map(cells => cells[3..].join(",")) == [
    "10-09; 10-16,31.20,13.20,rate,16.00,18.00,2.00,-0.50,0.00,0.15,0.00,1.65,1.65,",
    "10-09; 10-16,31.20,13.20,discount,-4.50,-2.00,0.00,2.50,0.00,0.25,0.00,2.75,2.75,",
    "10-09; 10-16,31.20,13.20,fuel,1.60,2.00,0.00,0.00,0.00,0.40,0.00,0.40,0.40,",
    "10-09; 10-16,31.20,13.20,duplicate on 10-16,,,16.00,-4.00,0.00,1.20,0.00,13.20,13.20,",
  ]
}

fn rows_at(at_least: Money, lines: [Line]) -> List<Row> {
  rows_for(audit.run(sample_contract(), [sample_shipment()], lines, at_least).cases[0], at_least)
}

// Gives each row's cause, its difference and what it asks for.
fn asked_at(at_least: Money, lines: [Line]) -> List<Text> {
  rows_at(at_least, lines).map(row => "{row.cause} {row.difference} {row.disputed}")
}

test "a small difference beside a large one asks for nothing, and stays so that the rows add up" {
  expect asked_at(0.01, [heavy_charge(fuel: 1.51)]) == ["weight 3.30 3.30", "fuel 0.01 0.01"]
  expect asked_at(each(0.02, 3.30), [heavy_charge(fuel: 1.51)])
    == ["weight 3.30 3.30", "fuel 0.01 0.00"]
  expect asked_at(3.31, [heavy_charge(fuel: 1.51)]) == []
}

test "a credit or an undercharge that lowers what's asked for stays too" {
  expect asked_at(1, [heavy_charge(fuel: 1.49)]) == ["weight 3.30 3.29", "fuel -0.01 0.00"]
  expect asked_at(1, [heavy_charge(), sample_adjustment(credit: -1)])
    == ["weight 3.30 2.30", "credit on 10-16 -1.00 0.00"]
}

test "differences that ask for nothing are left off if they cancel out" {
  lines = [heavy_charge(fuel: 3.50), sample_adjustment(credit: -2)]
  expect asked_at(0, lines) == ["weight 3.30 3.30", "fuel 2.00 0.00", "credit on 10-16 -2.00 0.00"]
  expect asked_at(each(0.01, 3.30), lines) == ["weight 3.30 3.30"]
}

type Cents = Int where -4 <= it <= 6

test "the list asks for just the rows that were large enough without the amount, and adds up" (
  fees: [Cents; 4],
  credit: Cents,
  smallest: Cents,
) {
  var charge = sample_charge()
  for at, fee in fees {
    charge.surcharges.push(BilledSurcharge { name: "{at}", amount: Money.units(fee) })
  }

  lines = [charge, sample_adjustment(credit: -Money.units(credit.abs()))]
  at_least = Money.units(max(smallest, 1))
  (all, listed) = (rows_at(0, lines), rows_at(at_least, lines))
  large = all.filter(row => row.disputed >= at_least)
  expect listed.filter(row => row.disputed != 0) == large
  expect listed.is_empty() == large.is_empty()
  if listed.first() is some(first) {
    over = first.parcel_billed - first.parcel_expected
    expect listed.sum(row => row.difference) == over
    needed = if large.sum(row => row.difference) == over { large } else { all }
    expect listed.map(row => row.cause) == needed.map(row => row.cause)
  }
}

// The tests below send a drawn parcel's list to the carrier, which answers it.
type DrawnBracket = Bracket where it != :heaviest

table FuelError | amount: Money {
  right         | 0
  cent_low      | -0.01
  cent_high     | 0.01
  high          | 0.35
}

type Twist = plain | charged_twice | signature_left_off | partly_credited

// The record has the lower of the two brackets and zones, and the charge has the higher.
data Drawn {
  brackets: (DrawnBracket, DrawnBracket),
  zones: (Zone, Zone),
  is_december: Bool,
  is_dear: Bool,
  has_low_discount: Bool,
  is_residential: Bool,
  has_address_fee: Bool,
  fuel_error: FuelError,
  twist: Twist,
}

data Rated { bracket: Bracket, zone: Zone }

fn Drawn.right(self) -> Rated {
  Rated {
    bracket: Bracket.all[min(Int(@brackets.0), Int(@brackets.1))],
    zone: Zone.all[min(Int(@zones.0), Int(@zones.1))],
  }
}

fn Drawn.billed(self) -> Rated {
  Rated {
    bracket: Bracket.all[max(Int(@brackets.0), Int(@brackets.1))],
    zone: Zone.all[max(Int(@zones.0), Int(@zones.1))],
  }
}

fn Drawn.sent(self) -> Str {
  if @is_december { "12-01" } else { "10-05" }
}

fn Drawn.charge(self, rated: Rated) -> Line {
  var view = View {
    bracket: rated.bracket,
    zone: rated.zone,
    markup: if @is_dear { 1.20 } else { 0 },
    has_low_discount: @has_low_discount,
    has_winter_fuel: @is_december,
    fuel_error: @fuel_error.amount,
  }

  if @has_address_fee {
    view.fees.push(BilledSurcharge { name: "address", amount: 2.50 })
  }

  if @is_residential {
    view.fees.push(BilledSurcharge { name: "residential", amount: 4 })
  }

  view.charge("12-04", @sent())
}

// Lists the rows that ask for something, once the carrier has given those answers.
fn Drawn.asked(self, answers: [Line] = [], at_least: Money = 0) -> List<Row> {
  record = Shipment {
    ..sample_shipment(sent: @sent()),
    weight: @right().bracket.weight,
    zone: @right().zone.code,
    surcharges: if @twist == :signature_left_off { ["signature"] } else { [] },
  }

  var lines: List<Line> = [@charge(@billed())]
  if @twist == :charged_twice { lines.push(@charge(@billed())) }
  if @twist == :partly_credited { lines.push(sample_adjustment("12-11", -1.07)) }
  case = audit.run(sample_contract(), [record], lines + answers, at_least).cases[0]
  rows_for(case, at_least).filter(row => row.disputed > 0)
}

// Gives back what those rows ask for, in their own columns.
fn Drawn.refund(self, rows: [Row]) -> Line {
  var line = sample_adjustment("12-18")
  for row in rows {
    line.freight -= row.freight
    line.discount -= row.discount
    line.fuel -= row.fuel - (row.difference - row.disputed)
    for fee in @charge(@billed()).surcharges {
      if row.cause == "surcharge: {fee.name}" or row.cause.starts_with("duplicate") {
        line.surcharges.push(BilledSurcharge { name: fee.name, amount: -fee.amount })
      }
    }
  }

  line
}

fn claims(rows: [Row]) -> List<(Text, Money)> {
  rows.map(row => (row.cause, row.disputed)).sorted()
}

// What a refund gives as the weight and the zone.
type Statement = nothing | what_it_pays | all_that_is_right

fn Drawn.stating(self, statement: Statement, paid: Row, refund: Line) -> Line {
  if statement == :nothing { return refund }
  is_all = statement == :all_that_is_right
  Line {
    ..refund,
    weight: (if is_all or paid.cause == "weight" { @right() } else { @billed() }).bracket.weight,
    zone: (if is_all or paid.cause == "zone" { @right() } else { @billed() }).zone.code,
  }
}

test "a refund of any one row's amounts pays that row, and leaves the others as they were" (
  drawn: Drawn,
  statement: Statement,
  layout: Layout,
) {
  before = drawn.asked()
  for paid in before.filter(row => row.disputed == row.difference) {
    after = drawn.asked(laid_out(drawn.stating(statement, paid, drawn.refund([paid])), layout))

    // Nothing says which was paid of two rows that have the same amounts.
    twins = before.filter(row => drawn.refund([row]) == drawn.refund([paid]))
    readings = if statement == :what_it_pays { [copy paid] } else { twins }
    expect readings.map(gone => claims(before.filter(row => row != gone))).has(claims(after))
  }
}

// It's 4 lb to zone 5, billed as 15 lb in zone 8. That's 13.20 too much for the weight, and 9.90
// for the zone.
fn heavy_and_far() -> Line { charge_at(15, "8", 44) }

fn later_fee(name: Str, amount: Money) -> Line {
  Line { ..sample_adjustment("10-23"), surcharges: [BilledSurcharge { name, amount }] }
}

test "a row that was paid stays paid, whatever is billed or credited later" {
  paid = [heavy_and_far(), with_freight(sample_adjustment(), -16)]
  expect asked_at(0, paid) == ["zone 9.90 9.90"]
  expect asked_at(0, paid + [later_fee("signature", 6)])
    == ["zone 9.90 9.90", "surcharge: signature 6.00 6.00"]
  expect asked_at(0, paid + [sample_adjustment("10-23", -1)])
    == ["zone 9.90 8.90", "credit on 10-23 -1.00 0.00"]
}

test "of two rows with the same amounts, a refund pays the one that asked for all of them" {
  record = Shipment { ..sample_shipment(), weight: 8, zone: "2" }
  charge = Line { ..sample_charge(), weight: 15, freight: 32, discount: -8, fuel: 2.40 }
  lines = [charge, sample_adjustment(credit: -1), with_freight(sample_adjustment(), -8)]
  asked = List.filled_by(2, more => {
    rows = rows_for(audit.run(sample_contract(), [record], lines[..2 + more]).cases[0], 0)
    claims(rows.filter(row => row.disputed > 0))
  })

  expect asked == [[("weight", 6.60), ("zone", 5.60)], [("zone", 5.60)]]
}

test "a weight that the table bears out counts for more than a row that the refund matches" {
  // In zone 8, the weight costs just what the zone's row asks for.
  charge = Line { ..heavy_and_far(), weight: 8, freight: 28, discount: -7, fuel: 2.10 }
  expect asked_at(0, [charge]) == ["weight 3.30 3.30", "zone 6.60 6.60"]
  expect asked_at(0, [charge, with_freight(sample_adjustment(), -8)]) == ["weight 3.30 3.30"]
  expect asked_at(0, [charge, Line { ..with_freight(sample_adjustment(), -8), weight: 4 }])
    == ["zone 3.30 3.30"]
}

type Form = one_sum | sum_per_row | in_columns(Layout) | columns_per_row

fn Drawn.payment(self, rows: [Row], form: Form) -> List<Line> {
  match form {
    :one_sum => [sample_adjustment("12-18", -rows.sum(row => row.disputed))]
    :sum_per_row => rows.map(row => sample_adjustment("12-18", -row.disputed))
    :in_columns(layout) => laid_out(@refund(rows), layout)
    :columns_per_row => rows.map(row => @refund([row]))
  }
}

test "once the carrier pays just what the list asked for, with any amount, the parcel leaves it" (
  drawn: Drawn,
  form: Form,
  is_last_row_first: Bool,
) {
  all = drawn.asked()
  for at_least in all.map(row => row.disputed) {
    var asked = drawn.asked(at_least: at_least)
    if is_last_row_first { asked.reverse() }

    // No columns add up to a row that a credit or an undercharge has cut by more than a cent.
    is_whole = asked.all(row => row.difference - row.disputed <= 0.01)
    payment = drawn.payment(asked, if is_whole or form is :sum_per_row { form } else { :one_sum })
    expect claims(drawn.asked(payment, at_least)) == []
    expect claims(drawn.asked(payment)) == claims(all.filter(row => row.disputed < at_least))
  }
}

test "rows that are paid beside a duplicate's reversal stay paid, though that's a cent short" {
  (bracket, zone, is_december, is_dear) = each(
    (Bracket.heavy, Zone.near, false, true),
    (Bracket.light, Zone.middle, true, true),
    (Bracket.light, Zone.far, false, false),
  )
  drawn = Drawn {
    brackets: (:lightest, bracket),
    zones: (:near, zone),
    is_december,
    is_dear,
    has_low_discount: bracket == :light,
    is_residential: not is_dear,
    has_address_fee: false,
    fuel_error: :cent_low,
    twist: :charged_twice,
  }

  asked = drawn.asked(at_least: 3)
  payment = drawn.payment(each(asked, asked.reversed()), :columns_per_row)
  expect claims(drawn.asked(payment)) == claims(drawn.asked().filter(row => row.disputed < 3))
}

test "nor is a parcel disputed if the payment of what its list asked for has no number" (
  drawn: Drawn,
) {
  for at_least in drawn.asked().map(row => row.disputed) {
    payment = drawn.payment(drawn.asked(at_least: at_least), :one_sum)
    loose = payment.map(line => Line { ..line, tracking: "" })
    expect claims(drawn.asked(loose, at_least)) == [] and claims(drawn.asked(loose)) == []
  }
}

// Its rows ask for 13.20, 9.90, 5.00 and 2.99, since its fuel is a cent low.
fn with_four_rows() -> Line {
  surcharges = later_fee("address", 5).surcharges + later_fee("gift", 3).surcharges
  Line { ..heavy_and_far(), surcharges, fuel: 3.29 }
}

fn left_after(answers: [Line]) -> List<(Text, Money)> {
  claims(rows_at(0, [with_four_rows()] + answers).filter(row => row.disputed > 0))
}

test "the largest rows may be paid in parts, or in a column that isn't theirs" {
  answers: List<Line> = each(
    [sample_adjustment(credit: -10), sample_adjustment("10-23", -13.10)],
    [Line { ..sample_adjustment(), freight: -23.10 }],
    [later_fee("goodwill", -23.10)],
  )

  expect left_after(answers) == [("surcharge: address", 5), ("surcharge: gift", 2.99)]
}

test "rows that one sum has paid stay paid after another credit" {
  expect left_after([sample_adjustment(credit: -23.10), sample_adjustment("10-23", -1)])
    == [("surcharge: address", 5), ("surcharge: gift", 1.99)]
}

test "a refund isn't taken for a row that its total matches, if its columns are another's" {
  expect left_after([later_fee("address", -2.99)])
    == [("surcharge: address", 2.01), ("surcharge: gift", 2.99), ("weight", 13.20), ("zone", 9.90)]

  // The table prices the weight at 24.00 in zone 8, which comes to 19.80.
  charge = Line { ..heavy_and_far(), surcharges: later_fee("address", 19.80).surcharges }
  expect asked_at(0, [charge, with_freight(sample_adjustment(), -24)])
    == ["zone 3.30 3.30", "surcharge: address 19.80 19.80"]
}

test "nor is the first part of a refund, if the rest is on the same invoice" {
  // The freight and the discount of the weight's row come to 12.00.
  charge = Line { ..heavy_and_far(), freight: 58.55, discount: -14.64, fuel: 4.39 }
  expect asked_at(0, [charge]) == ["weight 13.20 13.20", "zone 9.90 9.90", "rate 12.00 12.00"]
  expect asked_at(0, [charge] + laid_out(with_freight(sample_adjustment(), -16), :two_lines))
    == ["zone 9.90 9.90", "rate 12.00 12.00"]
}

test "nor is the last part of a duplicate's reversal" {
  // Once the freight is taken back, the doubled surcharge asks for as much as that part gives back.
  charge = Line { ..heavy_and_far(), surcharges: later_fee("signature", 3.30).surcharges }
  reversal = Line {
    ..with_freight(sample_adjustment(), -44),
    surcharges: later_fee("signature", -3.30).surcharges,
  }

  expect asked_at(0, [charge, charge] + laid_out(reversal, :two_lines)) == asked_at(0, [charge])
}

test "nor does any other part of that reversal, or of its charge, count by its total" {
  // With 7.70, the charge comes to as much as its freight. With 3.85, its other parts come
  // to -3.85.
  fee: Money = each(7.70, 3.85)
  charge = Line { ..heavy_and_far(), surcharges: later_fee("signature", fee).surcharges }
  reversal = Line {
    ..with_freight(sample_adjustment(), -44),
    surcharges: later_fee("signature", -fee).surcharges,
  }

  lines = [charge, charge] + laid_out(reversal, :line_per_column)
  expect asked_at(0, lines) == asked_at(0, [charge])
}

test "a lump sum that pays a row leaves the others as they were, whatever weight it gives" {
  // The table would bear out 15 lb, which the charge doesn't state.
  charge = Line { ..heavy_and_far(), weight: none, surcharges: later_fee("address", 5).surcharges }
  rows = rows_at(0, [charge, Line { ..sample_adjustment(credit: -5), weight: 15 }])
  expect claims(rows.filter(row => row.disputed > 0)) == [("rate", 19.80), ("zone", 3.30)]
}

test "a new weight or zone counts the same, whether its saving comes in columns or in one sum" (
  parcel: Drawn,
) {
  // The saving is the contract's.
  drawn = Drawn { ..parcel, is_dear: false, has_low_discount: false, twist: :plain }
  (right, billed) = (drawn.right(), drawn.billed())
  for bracket in Bracket.all[Int(right.bracket)..=Int(billed.bracket)] {
    for zone in Zone.all[Int(right.zone)..=Int(billed.zone)] {
      change = drawn.charge(Rated { bracket, zone }).amounts().minus(drawn.charge(billed).amounts())
      stated = Line { ..sample_adjustment("12-18"), weight: bracket.weight, zone: zone.code }
      in_columns = Line {
        ..stated,
        freight: change.freight,
        discount: change.discount,
        fuel: change.fuel,
      }

      left = claims(drawn.asked([Line { ..stated, credit: change.total() }]))
      expect left == claims(drawn.asked([in_columns]))
      expect left.all(((cause, _)) => {
        (cause != "weight" or bracket != right.bracket) and (cause != "zone" or zone != right.zone)
      })
    }
  }
}

test "a lump sum that isn't just the saving corrects nothing, whatever weight it gives" {
  lump_sum = Line { ..sample_adjustment(credit: each(-19.79, -19.81)), weight: 4, zone: "8" }
  expect left_after([lump_sum]) == left_after([Line { ..lump_sum, weight: none, zone: none }])
}

test "one that is corrects a weight that was off the table too" {
  charge = Line { ..heavy_and_far(), weight: 90, freight: 140, discount: -35, fuel: 10.50 }
  expect asked_at(0, [charge, Line { ..sample_adjustment(credit: -99), weight: 4 }])
    == ["zone 3.30 3.30"]
}
