import ./samples { day, sample_adjustment, sample_charge, sample_shipment }

// The number A1 is used on 5 October, and again on 16 November.
fn gather_reused(lines: [Line]) -> Gathered {
  gather([sample_shipment(sent: "10-05"), sample_shipment(sent: "11-16")], lines)
}

fn invoices(lines: [Line]) -> Text { lines.map(line => line.source.invoice).join(" ") }

// Lists the invoices of each parcel, and then those of the strays.
fn places(gathered: Gathered) -> List<Text> {
  gathered.parcels.map(parcel => invoices(parcel.lines)) + [invoices(gathered.strays)]
}

fn both_charges() -> List<Line> { [sample_charge("11-20", "11-16"), sample_charge("10-09")] }

test "an adjustment that gives a ship date goes back to that shipment" {
  late = Line { ..sample_adjustment("12-04", -1), shipped: day("10-05") }
  gathered = gather_reused(both_charges() + [late])
  expect places(gathered) == ["10-09 12-04", "11-20", ""]
  expect gathered.parcels.all(
    parcel => parcel.assumed.is_empty() and parcel.doubtful_credit is none
  )
}

test "an adjustment with no ship date goes to the newest parcel that has been charged" {
  adjustments = ["11-20", "11-17", "10-16"].map(date => sample_adjustment(date))
  gathered = gather_reused(adjustments + both_charges())
  expect places(gathered) == ["10-09 10-16 11-17", "11-20 11-20", ""]
  expect invoices(gathered.parcels[0].assumed) == "11-17"
}

test "before any charge, an adjustment goes to the last shipment that had been sent" {
  adjustments = ["10-04", "10-05", "11-15", "11-16"].map(date => sample_adjustment(date))
  expect places(gather_reused(adjustments)) == ["10-05 11-15", "11-16", "10-04"]
}

test "a pickup may be a week after the record, but not before it" {
  charges = ["10-04", "10-12", "10-13"].map(date => sample_charge(date, shipped: date))
  expect places(gather_reused(charges)) == ["10-12", "", "10-04 10-13"]
}

test "a line can't reach a later shipment by naming its date" {
  early = Line { ..sample_adjustment("11-13"), shipped: day("11-16") }
  expect places(gather_reused([early])) == ["", "", "11-13"]
}

test "an adjustment follows a charge whose shipment is missing from the records" {
  gathered = gather([sample_shipment()], both_charges() + [sample_adjustment("11-27")])
  expect places(gathered) == ["10-09", "11-20 11-27"]
}

test "a credit that isn't surely one parcel's puts the others in doubt" {
  undated = gather_reused(both_charges() + [sample_adjustment("11-27", -1)])
  expect undated.parcels.map(parcel => parcel.doubtful_credit is not none) == [true, false]

  misdated = gather_reused([Line { ..sample_adjustment("10-30", -1), shipped: day("10-30") }])
  expect misdated.parcels.map(parcel => parcel.doubtful_credit is not none) == [true, false]
}

test "a credit for the earlier parcel may refund a line that was assumed to be the later one's" {
  fee = Line { ..sample_adjustment("11-27"), freight: 5 }
  date = each("11-26", "11-27", "12-04")
  refund = Line { ..sample_adjustment(date, -5), shipped: day("10-05") }
  gathered = gather_reused(both_charges() + [refund, fee])
  expect gathered.parcels[0].doubtful_credit is none
  expect (gathered.parcels[1].doubtful_credit is not none) == (date != "11-26")
}

type Number = a | b
type Day = Int where 0 <= it <= 20
data DrawnLine { number: Number, date: Day, shipped: Day?, is_charge: Bool, is_credit: Bool }

fn nth_day(n: Int) -> Date { day("10-01").plus_days(n) else panic("it's in October") }

// The day on which the line's shipment was sent, worked out from README.md's words.
fn model_owner(line: DrawnLine, all: [DrawnLine], sent: [(Number, Day)]) -> Int? {
  charged = all
    .filter(other => other.is_charge and other.number == line.number and other.date <= line.date)
    .filter_map(other => other.shipped)
  (first, last) = match line.shipped else charged.max() {
    some(named) => (named - 7, Int(named))
    none => (0, Int(line.date))
  }

  if last > line.date { return none }
  sent.filter(use => use.0 == line.number and first <= use.1 <= last).map(use => Int(use.1)).max()
}

// The days of the shipments that the line could be for.
fn model_candidates(line: DrawnLine, sent: [(Number, Day)]) -> List<Int> {
  days = sent.filter(use => use.0 == line.number).map(use => Int(use.1))
  named = line.shipped else return days.filter(n => n <= line.date)
  if days.has(named) { [named] } else { days.filter(n => named - 7 <= n <= named) }
}

test "every line is where a plain model puts it" (
  uses: List<(Number, Day)>,
  drawn: List<DrawnLine>,
) {
  sent = Set.of(uses).keys()  // Two records can't share a number and a day.
  shipments =
    sent.map(((number, n)) => Shipment { ..sample_shipment(number.name), sent: nth_day(n) })
  var lines = List<Line>()
  for id, line in drawn {
    lines.push(Line {
      source: Source { file: "", line: id, invoice: "" },
      date: nth_day(line.date),
      kind: if line.is_charge and line.shipped is not none { :charge } else { :adjustment },
      tracking: line.number.name,
      shipped: line.shipped.map(n => nth_day(n)),
      credit: if line.is_credit { -1 } else { 0 },
    })
  }

  gathered = gather(shipments, lines)
  owners = drawn.map(line => model_owner(line, drawn, sent))
  expect gathered.strays.size == owners.count(owner => owner is none)
  expect gathered.parcels.size == shipments.size
  for parcel in gathered.parcels {
    n = time.days_between(nth_day(0), parcel.shipment.sent)
    var ids = List<Int>(), is_in_doubt = false
    var assumed_days = List<Day>(), other_credit_days = List<Day>()
    for id, line in drawn {
      if line.number.name != parcel.shipment.tracking { continue }
      candidates = model_candidates(line, sent)
      if owners[id] == n {
        ids.push(id)
        if candidates.size > 1 { assumed_days.push(line.date) }
      } else if line.is_credit and line.date >= n {
        other_credit_days.push(line.date)
        if candidates.has(n) or owners[id] is none { is_in_doubt = true }
      }
    }

    if other_credit_days.any(credited => assumed_days.any(assumed => assumed <= credited)) {
      is_in_doubt = true
    }

    expect parcel.lines.map(line => line.source.line).sorted() == ids
    expect parcel.lines.map(line => (line.date, line.kind == :adjustment)).is_sorted()
    expect parcel.assumed.size == assumed_days.size
    expect (parcel.doubtful_credit is not none) == is_in_doubt
  }
}
