import ./carrier { laid_out }
import ./dispute_list { listed_at, disputes, rows_at }
import ./samples {
  heavy_and_far, later_fee, sample_adjustment, sample_charge, sample_shipment, with_freight,
}
import ./shipments { Shipment }

// Its rows ask for 13.20, 9.90, 5.00 and 2.99, since its fuel is a cent low.
fn with_four_rows() -> Line {
  surcharges = later_fee("address", 5).surcharges + later_fee("gift", 3).surcharges
  Line { ..heavy_and_far(), surcharges, fuel: 3.29 }
}

// What's asked for that charge, once the carrier has given these answers.
pub fn left_after(answers: [Line]) -> List<(Text, Money)> {
  disputes(rows_at(0, [with_four_rows()] + answers).filter(row => row.disputed > 0))
}

test "of two rows with the same amounts, a refund pays the one that asked for all of them" {
  record = Shipment { ..sample_shipment(), weight: 8, zone: "2" }
  charge = Line { ..sample_charge(), weight: 15, freight: 32, discount: -8, fuel: 2.40 }
  lines = [charge, sample_adjustment(credit: -1), with_freight(sample_adjustment(), -8)]
  rows = List.filled_by(2, more => {
    rows = rows_at(0, lines[..2 + more], record)
    disputes(rows.filter(row => row.disputed > 0))
  })

  expect rows == [[("weight", 6.60), ("zone", 5.60)], [("zone", 5.60)]]
}

test "the largest rows may be paid in parts, or in a column that isn't theirs" {
  answers: List<Line> = each(
    [sample_adjustment(credit: -10), sample_adjustment("10-23", -13.10)],
    [Line { ..sample_adjustment(), freight: -23.10 }],
    [later_fee("goodwill", -23.10)],
  )

  expect left_after(answers) == [("surcharge: address", 5), ("surcharge: gift", 2.99)]
}

test "a refund isn't taken for a row that its total matches, if its columns are another's" {
  expect left_after([later_fee("address", -2.99)])
    == [("surcharge: address", 2.01), ("surcharge: gift", 2.99), ("weight", 13.20), ("zone", 9.90)]

  // The table prices the weight at 24.00 in zone 8, which comes to 19.80.
  charge = Line { ..heavy_and_far(), surcharges: later_fee("address", 19.80).surcharges }
  expect listed_at(0, [charge, with_freight(sample_adjustment(), -24)])
    == ["zone 3.30 3.30", "surcharge: address 19.80 19.80"]
}

test "a refund's first part isn't matched by its total, if the rest is on the same invoice" {
  // The freight and the discount of the weight's row come to 12.00.
  charge = Line { ..heavy_and_far(), freight: 58.55, discount: -14.64, fuel: 4.39 }
  expect listed_at(0, [charge]) == ["weight 13.20 13.20", "zone 9.90 9.90", "rate 12.00 12.00"]
  expect listed_at(0, [charge] + laid_out(with_freight(sample_adjustment(), -16), :two_lines))
    == ["zone 9.90 9.90", "rate 12.00 12.00"]
}

test "the last part of a duplicate's reversal isn't matched by its total" {
  // Once the freight is taken back, the doubled surcharge asks for as much as that part gives back.
  charge = Line { ..heavy_and_far(), surcharges: later_fee("signature", 3.30).surcharges }
  reversal = Line {
    ..with_freight(sample_adjustment(), -44),
    surcharges: later_fee("signature", -3.30).surcharges,
  }

  expect listed_at(0, [charge, charge] + laid_out(reversal, :two_lines)) == listed_at(0, [charge])
}

test "no column of a duplicate or of its reversal is matched by its total" {
  // With 7.70, the charge comes to as much as its freight. With 3.85, its other parts come
  // to -3.85.
  fee: Money = each(7.70, 3.85)
  charge = Line { ..heavy_and_far(), surcharges: later_fee("signature", fee).surcharges }
  reversal = Line {
    ..with_freight(sample_adjustment(), -44),
    surcharges: later_fee("signature", -fee).surcharges,
  }

  lines = [charge, charge] + laid_out(reversal, :line_per_column)
  expect listed_at(0, lines) == listed_at(0, [charge])
}
