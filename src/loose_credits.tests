import ./audit { Audit, Verdict }
import ./bills { BilledSurcharge }
import ./samples { day, sample_adjustment, sample_charge, sample_contract, sample_shipment }

// It's 1.00 too much for the surcharge, and 0.50 for the fuel.
fn overcharge(tracking: Str = "A1") -> Line {
  surcharges: List<BilledSurcharge> = [BilledSurcharge { name: "gift", amount: 1 }]
  Line { ..sample_charge(), tracking, surcharges, fuel: 1.70 }
}

fn credit_of(refund: Money, tracking: Str = "", date: Str = "10-16") -> Line {
  Line { ..sample_adjustment(date, -refund), tracking }
}

// A1 and B2 are both overcharged, and were sent on 10-05.
fn verdicts_after(others: [Line]) -> List<Verdict> {
  records = [sample_shipment(), sample_shipment("B2")]
  audit.run(sample_contract(), records, [overcharge(), overcharge("B2")] + others).cases
    .map(case => case.verdict)
}

fn is_held_after(others: [Line]) -> Bool { verdicts_after(others)[0] is :held(_, _) }

test "a loose credit can't be dated before its parcel was sent" {
  expect not is_held_after([credit_of(1.50, date: "10-04")])
  expect is_held_after([credit_of(1.50, date: "10-05")])
  expect is_held_after([credit_of(1.50, date: "10-05"), credit_of(1.50, date: "10-04")])
}

test "a loose credit's ship date is its parcel's day, or up to 7 days later" {
  (shipped, is_held) = each(("10-04", false), ("10-05", true), ("10-12", true), ("10-13", false))
  expect is_held_after([Line { ..credit_of(1.50), shipped: day(shipped) }]) == is_held
}

test "a loose credit has to match what's still asked for, and not what a cause cost" {
  part_refund = credit_of(0.20, "A1")
  (refund, is_held): (Money, Bool) =
    each((1.30, true), (1, true), (0.30, true), (1.50, false), (0.50, false), (0.20, false))
  expect is_held_after([part_refund, credit_of(refund)]) == is_held
}

test "a loose line counts by its total, whatever its parts" {
  expect is_held_after([Line { ..credit_of(2), fuel: 0.50 }])
  expect not is_held_after([Line { ..credit_of(1.50), fuel: each(1.50, 3) }])
}

test "the right number settles a loose credit, and frees the other parcels that it held" {
  expect verdicts_after([credit_of(1.50, "AI")]) is [:held(_, _), :held(_, _)]
  expect verdicts_after([credit_of(1.50, "A1")]) is [:settled, :disputed(_)]
  expect verdicts_after([credit_of(1.50, "ACCOUNT")]) is [:disputed(_), :disputed(_)]
}

test "a credit whose number is in the records isn't loose, even if it fits no shipment" {
  stray = Line { ..credit_of(1.50, "B2", date: "10-06"), shipped: day("10-07") }
  expect verdicts_after([stray]) is [:disputed(_), :held(_, _)]
}

test "the credit that's named doesn't depend on the order of the bills" {
  credits = ["b.csv", "a.csv"].map(file => {
    Line { ..credit_of(1.50), source: Source { file, line: 2, invoice: file } }
  })

  expect verdicts_after(each(credits, credits.reversed()))[0] is :held(_, :credit(named))
    and named.file == "b.csv"
}

type Day = Int where 0 <= it <= 12
type Dimes = Int where 0 <= it <= 3

table Number | text: Str {
  blank      | ""
  unknown    | "X9"
  account    | "ACCOUNT"
}

data DrawnParcel { sent: Day, fee: Dimes, fuel: Dimes }
data DrawnCredit { number: Number, date: Day, shipped: Day?, refund: Dimes }

fn date_of(drawn: Day) -> Date { Date { year: 2026, month: 10, day: drawn + 1 } }

fn money_of(dimes: Dimes) -> Money { Money.units(dimes * 10) }

// README.md's rule. The fee and the fuel are a row each.
fn holds_back(credit: DrawnCredit, parcel: DrawnParcel) -> Bool {
  shipped = credit.shipped else parcel.sent
  credit.number != :account
    and credit.refund > 0
    and [parcel.fee + parcel.fuel, parcel.fee, parcel.fuel].has(credit.refund)
    and parcel.sent <= credit.date
    and shipped - 7 <= parcel.sent <= shipped
}

fn audit_drawn(parcels: [DrawnParcel], credits: [DrawnCredit]) -> Audit {
  var records = List<Shipment>(), lines = List<Line>()
  for at, parcel in parcels {
    records.push(Shipment { ..sample_shipment("{at}"), sent: date_of(parcel.sent) })
    var charge = Line { ..sample_charge("10-23"), tracking: "{at}", shipped: date_of(parcel.sent) }
    charge.surcharges.push(BilledSurcharge { name: "signature", amount: money_of(parcel.fee) })
    charge.fuel += money_of(parcel.fuel)
    lines.push(charge)
  }

  for at, credit in credits {
    lines.push(Line {
      ..credit_of(money_of(credit.refund), credit.number.text),
      source: Source { file: "credits.csv", line: at, invoice: "W42" },
      date: date_of(credit.date),
      shipped: credit.shipped.map(drawn => date_of(drawn)),
    })
  }

  audit.run(sample_contract(), records, lines)
}

test "loose credits hold back just the parcels that they fit, and change nothing else" (
  parcels: [DrawnParcel; 3],
  credits: [DrawnCredit; 4],
) {
  (before, after) = (audit_drawn(parcels, []), audit_drawn(parcels, credits))
  expect after.strays.size == credits.size
  for at, case in after.cases {
    expect case.parcel == before.cases[at].parcel
    parcel = parcels[case.parcel.shipment.tracking.to_int() else panic("it's a position")]
    if credits.any(credit => holds_back(credit, parcel)) {
      expect case.verdict is :held(found, :credit(named))
        and before.cases[at].verdict == :disputed(found)
        and holds_back(credits[named.line], parcel)
    } else {
      expect case.verdict == before.cases[at].verdict
    }
  }
}

test "a loose credit for several rows has to be for the largest, and fit by its dates" {
  // With these, the rows ask for 2.00, 1.00, 1.00, 0.50 and 0.25.
  fees: List<(Str, Money)> = [("a", 0.25), ("b", 2), ("c", 1)]
  surcharges = fees.map(((name, amount)) => BilledSurcharge { name, amount })
  more = Line { ..sample_adjustment(), surcharges }
  (refund, is_held): (Money, Bool) =
    each((3, true), (4, true), (4.50, true), (2.50, false), (1.50, false), (4.25, false))
  expect is_held_after([more, credit_of(refund)]) == is_held
  expect not is_held_after([more, credit_of(refund, date: "10-04")])
}
