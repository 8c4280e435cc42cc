import ./dispute_list { listed_at }
import ./readings { left_after }
import ./samples { heavy_and_far, sample_adjustment, with_freight }

test "a weight that the table bears out counts for more than a row that the refund matches" {
  // In zone 8, the weight costs just what the zone's row asks for.
  charge = Line { ..heavy_and_far(), weight: 8, freight: 28, discount: -7, fuel: 2.10 }
  expect listed_at(0, [charge]) == ["weight 3.30 3.30", "zone 6.60 6.60"]
  expect listed_at(0, [charge, with_freight(sample_adjustment(), -8)]) == ["weight 3.30 3.30"]
  expect listed_at(0, [charge, Line { ..with_freight(sample_adjustment(), -8), weight: 4 }])
    == ["zone 3.30 3.30"]
}

test "a lump sum that isn't just the saving corrects nothing, whatever weight it gives" {
  lump_sum = Line { ..sample_adjustment(credit: each(-19.79, -19.81)), weight: 4, zone: "8" }
  expect left_after([lump_sum]) == left_after([Line { ..lump_sum, weight: none, zone: none }])
}

test "a lump sum of just the saving corrects a weight that was off the table" {
  charge = Line { ..heavy_and_far(), weight: 90, freight: 140, discount: -35, fuel: 10.50 }
  expect listed_at(0, [charge, Line { ..sample_adjustment(credit: -99), weight: 4 }])
    == ["zone 3.30 3.30"]
}
