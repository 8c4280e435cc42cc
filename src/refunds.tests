// These tests send a drawn parcel's list to the carrier, which answers it.
import ./bills { BilledSurcharge }
import ./carrier { Bracket, Layout, View, Zone, laid_out }
import ./dispute_list { Row, disputes, rows_at }
import ./samples { sample_adjustment, sample_shipment }
import ./shipments { Shipment }
import ./units { Money }

type DrawnBracket = Bracket where it != :heaviest

table FuelError | amount: Money {
  right         | 0
  cent_low      | -0.01
  cent_high     | 0.01
  high          | 0.35
}

type Twist = plain | charged_twice | signature_left_off | partly_credited

// The record has the lower of the two brackets and zones, and the charge has the higher.
data Drawn {
  brackets: (DrawnBracket, DrawnBracket),
  zones: (Zone, Zone),
  is_december: Bool,
  is_dear: Bool,
  has_low_discount: Bool,
  is_residential: Bool,
  has_address_fee: Bool,
  fuel_error: FuelError,
  twist: Twist,
}

data Rated { bracket: Bracket, zone: Zone }

fn Drawn.right(self) -> Rated {
  Rated {
    bracket: Bracket.all[min(Int(@brackets.0), Int(@brackets.1))],
    zone: Zone.all[min(Int(@zones.0), Int(@zones.1))],
  }
}

fn Drawn.billed(self) -> Rated {
  Rated {
    bracket: Bracket.all[max(Int(@brackets.0), Int(@brackets.1))],
    zone: Zone.all[max(Int(@zones.0), Int(@zones.1))],
  }
}

fn Drawn.sent(self) -> Str {
  if @is_december { "12-01" } else { "10-05" }
}

fn Drawn.charge(self, rated: Rated) -> Line {
  var view = View {
    bracket: rated.bracket,
    zone: rated.zone,
    markup: if @is_dear { 1.20 } else { 0 },
    has_low_discount: @has_low_discount,
    has_winter_fuel: @is_december,
    fuel_error: @fuel_error.amount,
  }

  if @has_address_fee {
    view.fees.push(BilledSurcharge { name: "address", amount: 2.50 })
  }

  if @is_residential {
    view.fees.push(BilledSurcharge { name: "residential", amount: 4 })
  }

  view.charge("12-04", @sent())
}

// Lists the rows that ask for something, once the carrier has given those answers.
fn Drawn.disputed_rows(self, answers: [Line] = [], at_least: Money = 0) -> List<Row> {
  record = Shipment {
    ..sample_shipment(sent: @sent()),
    weight: @right().bracket.weight,
    zone: @right().zone.code,
    surcharges: if @twist == :signature_left_off { ["signature"] } else { [] },
  }

  var lines: List<Line> = [@charge(@billed())]
  if @twist == :charged_twice { lines.push(@charge(@billed())) }
  if @twist == :partly_credited { lines.push(sample_adjustment("12-11", -1.07)) }
  rows_at(at_least, lines + answers, record).filter(row => row.disputed > 0)
}

// Gives back what those rows ask for, in their own columns.
fn Drawn.refund(self, rows: [Row]) -> Line {
  var line = sample_adjustment("12-18")
  for row in rows {
    line.freight -= row.freight
    line.discount -= row.discount
    line.fuel -= row.fuel - (row.difference - row.disputed)
    for fee in @charge(@billed()).surcharges {
      if row.cause == "surcharge: {fee.name}" or row.cause.starts_with("duplicate") {
        line.surcharges.push(BilledSurcharge { name: fee.name, amount: -fee.amount })
      }
    }
  }

  line
}

// What a refund gives as the weight and the zone.
type Statement = nothing | what_it_pays | all_that_is_right

fn Drawn.stating(self, statement: Statement, paid: Row, refund: Line) -> Line {
  if statement == :nothing { return refund }
  is_all = statement == :all_that_is_right
  Line {
    ..refund,
    weight: (if is_all or paid.cause == "weight" { @right() } else { @billed() }).bracket.weight,
    zone: (if is_all or paid.cause == "zone" { @right() } else { @billed() }).zone.code,
  }
}

type Form = one_sum | sum_per_row | in_columns(Layout) | columns_per_row

fn Drawn.payment(self, rows: [Row], form: Form) -> List<Line> {
  match form {
    :one_sum => [sample_adjustment("12-18", -rows.sum(row => row.disputed))]
    :sum_per_row => rows.map(row => sample_adjustment("12-18", -row.disputed))
    :in_columns(layout) => laid_out(@refund(rows), layout)
    :columns_per_row => rows.map(row => @refund([row]))
  }
}

test "a refund of any one row's amounts pays that row, and leaves the others as they were" (
  drawn: Drawn,
  statement: Statement,
  layout: Layout,
) {
  before = drawn.disputed_rows()
  for paid in before.filter(row => row.disputed == row.difference) {
    after =
      drawn.disputed_rows(laid_out(drawn.stating(statement, paid, drawn.refund([paid])), layout))

    // Nothing says which was paid of two rows that have the same amounts.
    twins = before.filter(row => drawn.refund([row]) == drawn.refund([paid]))
    readings = if statement == :what_it_pays { [copy paid] } else { twins }
    expect readings.map(gone => disputes(before.filter(row => row != gone))).has(disputes(after))
  }
}

test "once the carrier pays just what the list asked for, with any amount, the parcel leaves it" (
  drawn: Drawn,
  form: Form,
  is_last_row_first: Bool,
) {
  all = drawn.disputed_rows()
  for at_least in all.map(row => row.disputed) {
    var rows = drawn.disputed_rows(at_least: at_least)
    if is_last_row_first { rows.reverse() }

    // No columns add up to a row that a credit or an undercharge has cut by more than a cent.
    is_whole = rows.all(row => row.difference - row.disputed <= 0.01)
    payment = drawn.payment(rows, if is_whole or form is :sum_per_row { form } else { :one_sum })
    expect disputes(drawn.disputed_rows(payment, at_least)) == []
    expect disputes(drawn.disputed_rows(payment))
      == disputes(all.filter(row => row.disputed < at_least))
  }
}

test "rows that are paid beside a duplicate's reversal stay paid, though that's a cent short" {
  (bracket, zone, is_december, is_dear) = each(
    (Bracket.heavy, Zone.near, false, true),
    (Bracket.light, Zone.middle, true, true),
    (Bracket.light, Zone.far, false, false),
  )
  drawn = Drawn {
    brackets: (:lightest, bracket),
    zones: (:near, zone),
    is_december,
    is_dear,
    has_low_discount: bracket == :light,
    is_residential: not is_dear,
    has_address_fee: false,
    fuel_error: :cent_low,
    twist: :charged_twice,
  }

  rows = drawn.disputed_rows(at_least: 3)
  payment = drawn.payment(each(rows, rows.reversed()), :columns_per_row)
  expect disputes(drawn.disputed_rows(payment))
    == disputes(drawn.disputed_rows().filter(row => row.disputed < 3))
}

test "a parcel isn't disputed if the payment of what its list asked for has no number" (
  drawn: Drawn,
) {
  for at_least in drawn.disputed_rows().map(row => row.disputed) {
    payment = drawn.payment(drawn.disputed_rows(at_least: at_least), :one_sum)
    loose = payment.map(line => Line { ..line, tracking: "" })
    expect disputes(drawn.disputed_rows(loose, at_least)) == []
      and disputes(drawn.disputed_rows(loose)) == []
  }
}

test "a new weight or zone counts the same, whether its saving comes in columns or in one sum" (
  parcel: Drawn,
) {
  // The saving is the contract's.
  drawn = Drawn { ..parcel, is_dear: false, has_low_discount: false, twist: :plain }
  (right, billed) = (drawn.right(), drawn.billed())
  for bracket in Bracket.all[Int(right.bracket)..=Int(billed.bracket)] {
    for zone in Zone.all[Int(right.zone)..=Int(billed.zone)] {
      change = drawn.charge(Rated { bracket, zone }).amounts().minus(drawn.charge(billed).amounts())
      stated = Line { ..sample_adjustment("12-18"), weight: bracket.weight, zone: zone.code }
      in_columns = Line {
        ..stated,
        freight: change.freight,
        discount: change.discount,
        fuel: change.fuel,
      }

      left = disputes(drawn.disputed_rows([Line { ..stated, credit: change.total() }]))
      expect left == disputes(drawn.disputed_rows([in_columns]))
      expect left.all(((cause, _)) => {
        (cause != "weight" or bracket != right.bracket) and (cause != "zone" or zone != right.zone)
      })
    }
  }
}
