import ./samples {
  heavy_charge, sample_adjustment, sample_audit, sample_charge, sample_contract, sample_shipment,
}
import ./shipments { Shipment }

fn summary_of(lines: [Line], at_least: Money = 0) -> Text {
  render(audit.run(sample_contract(), [sample_shipment()], lines, at_least))
}

test "every parcel and every billed cent is in one row, and what's undecided is listed" {
  expect render(sample_audit()) == """
                        parcels  billed  over contract
    Disputed                  3   58.65          18.75
    Held back                 2   33.38           6.68
    Undercharged              1    7.20          -6.00
    Right, or credited        5   90.43
    Not priced                1   11.55
    Not billed                1    0.00
    No shipment                   12.00
    Total                    13  213.21

    Parcels to check by hand:
      1Z005 sent 2026-10-07  6.00 is held back, since the credit at bills/week47.csv:8 may be for it
      1Z006 sent 2026-11-17  the zone chart doesn't cover the postal code "30301"
      1Z010 sent 2027-01-02  0.68 is held back, since the carrier's ship date is 2027-01-04, when its price is 14.18

    Lines that fit more than one parcel, and whose they're assumed to be:
      bills/week47.csv:8  1Z005 sent 2026-11-16  -6.00

    Other lines that fit no shipment:
      bills/week47.csv:9  no number  12.00

    """
}

test "a right bill says that nothing is disputed, and no more" {
  expect summary_of([sample_charge()]) == """
                        parcels  billed  over contract
    Disputed                  0    0.00
    Right, or credited        1   13.20
    Total                     1   13.20

    """
}

test "an adjustment without its charge is pointed out" {
  expect summary_of([sample_adjustment(credit: -1)])
    .ends_with("  A1 sent 2026-10-05  the bills have adjustments for it, but not its charge\n")
}

fn reason_for(shipment: Shipment) -> Text {
  (_, reason) = render(audit.run(sample_contract(), [shipment], []))
    .cut_text("Parcels to check by hand:\n  A1 sent {shipment.sent}  ")
  (reason else "not listed").trim_end()
}

test "a parcel that the contract can't price is listed with the reason, even before it's billed" {
  parcel = sample_shipment()
  expect reason_for(Shipment { ..parcel, service: "air" })
    == `the contract has no service named "air"`
  expect reason_for(Shipment { ..parcel, surcharges: ["gift"] })
    == `the contract has no surcharge named "gift"`
  expect reason_for(Shipment { ..parcel, weight: 70.5 })
    == "the contract has no rate for weight 70.5 in zone 5"
  expect reason_for(sample_shipment(sent: "08-31"))
    == "the contract has no fuel percentage for 2026-08-31"
}

test "a credit that fits no shipment comes with a warning" {
  credit = Line { ..sample_adjustment(credit: -1200), tracking: "B2" }
  expect summary_of([sample_charge(), credit])
    .ends_with("none refunds something in the list:\n  bill.csv:2  B2  -1,200.00\n")
}

test "a bill can't send codes to the terminal" {
  expect not summary_of([Line { ..sample_charge(), tracking: "\u{1b}[2J" }]).contains("\u{1b}")
}

test "a refund of fuel that fits no shipment comes with the warning too" {
  refund = Line { ..sample_adjustment(), tracking: "", fuel: -0.30 }
  expect summary_of([sample_charge(), refund])
    .ends_with("none refunds something in the list:\n  bill.csv:2  no number  -0.30\n")
}

test "the parcels that are too small have a row, and needn't be checked by hand" {
  summary = render(sample_audit(at_least: 3))
  expect summary.starts_with("""
                        parcels  billed  over contract
    Disputed                  2   42.90          16.50
    Held back                 1   19.20           6.00
    Too small                 2   29.93           2.93
    Undercharged              1    7.20          -6.00
    Right, or credited        5   90.43
    Not priced                1   11.55
    Not billed                1    0.00
    No shipment                   12.00
    Total                    13  213.21

    2.93 was let go in all, in differences under 3.00.

    """)

  expect summary.contains("1Z005 sent 2026-10-07  6.00 is held") and not summary.contains("1Z010")
}

test "nothing is said of letting go if nothing was let go" {
  expect render(sample_audit(at_least: 0.68)) == render(sample_audit())
}

test "what's let go counts the small differences of a disputed parcel" {
  expect summary_of([heavy_charge(fuel: 1.51)], at_least: 1) == """
              parcels  billed  over contract
    Disputed        1   16.51           3.31
    Total           1   16.51

    0.01 was let go in all, in differences under 1.00.

    """
}

test "what's let go counts what's left after the credits, and nothing of a parcel that's held back" {
  credit = sample_adjustment(credit: -2.50)
  expect summary_of([heavy_charge(fuel: 1.51), credit], at_least: 1).contains("\n0.81 was let go")

  held = [heavy_charge(fuel: 1.51), Line { ..credit, tracking: "", credit: -3.30 }]
  expect summary_of(held, at_least: 1) == summary_of(held)
}
