import ./dispute_list { listed_at, disputes, rows_at }
import ./readings { left_after }
import ./samples { heavy_and_far, later_fee, sample_adjustment, with_freight }

test "a row that was paid stays paid, whatever is billed or credited later" {
  paid = [heavy_and_far(), with_freight(sample_adjustment(), -16)]
  expect listed_at(0, paid) == ["zone 9.90 9.90"]
  expect listed_at(0, paid + [later_fee("signature", 6)])
    == ["zone 9.90 9.90", "surcharge: signature 6.00 6.00"]
  expect listed_at(0, paid + [sample_adjustment("10-23", -1)])
    == ["zone 9.90 8.90", "credit on 10-23 -1.00 0.00"]
}

test "rows that one sum has paid stay paid after another credit" {
  expect left_after([sample_adjustment(credit: -23.10), sample_adjustment("10-23", -1)])
    == [("surcharge: address", 5), ("surcharge: gift", 1.99)]
}

test "a lump sum that pays a row leaves the others as they were, whatever weight it gives" {
  // The table would bear out 15 lb, which the charge doesn't state.
  charge = Line { ..heavy_and_far(), weight: none, surcharges: later_fee("address", 5).surcharges }
  rows = rows_at(0, [charge, Line { ..sample_adjustment(credit: -5), weight: 15 }])
  expect disputes(rows.filter(row => row.disputed > 0)) == [("rate", 19.80), ("zone", 3.30)]
}
