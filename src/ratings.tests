import ./samples { charge_at, flowing_from, sample_adjustment, sample_charge, with_freight }
import ./tracing { explained }

test "a later reweighing replaces the first weight" {
  reweighed = with_freight(Line { ..sample_adjustment(), weight: 15 }, 16)
  expect explained([sample_charge(), reweighed]) == [(:weight, :weights(4, 15), flowing_from(16))]
}

test "a refunded zone isn't blamed, though the refund doesn't name it" {
  refund = with_freight(sample_adjustment(), -12)
  expect explained([charge_at(15, "8", 44), refund])
    == [(:weight, :weights(4, 15), flowing_from(16))]
}

test "a refunded weight isn't blamed, though the refund doesn't name it" {
  refund = with_freight(sample_adjustment(), -24)
  expect explained([charge_at(15, "8", 44), refund]) == [(:zone, :zones("5", "8"), flowing_from(4))]
}

test "a reversed charge isn't blamed when it's billed again as an adjustment" {
  later = [with_freight(sample_adjustment(), -32), with_freight(sample_adjustment(), 18)]
  expect explained([charge_at(15, "5", 32)] + later) == [(:rate, :amounts(16, 18), flowing_from(2))]
}

test "a refunded zone isn't blamed when a reweighing costs the same" {
  refund = with_freight(Line { ..sample_adjustment(), zone: "5" }, -4)
  reweighed = with_freight(Line { ..sample_adjustment(), weight: 8 }, 4)
  expect explained([charge_at(4, "8", 20), refund, reweighed])
    == [(:weight, :weights(4, 8), flowing_from(4))]
}

test "a reweighing that's taken back isn't blamed, whichever weight the refund gives" {
  reweighed = with_freight(Line { ..sample_adjustment(), weight: 15 }, 12)
  weight: Weight? = each(none, 8, 15)
  refund = with_freight(Line { ..sample_adjustment(), weight }, -12)
  expect explained([charge_at(8, "5", 20), reweighed, refund])
    == [(:weight, :weights(4, 8), flowing_from(4))]
}

test "a charge that states no weight or zone is blamed on its rate" {
  unstated = Line { ..charge_at(4, "5", 20), weight: none, zone: none }
  expect explained([unstated]) == [(:rate, :amounts(16, 20), flowing_from(4))]
}

test "a refunded reweighing isn't blamed when it cost as much as the charge" {
  reweighed = with_freight(Line { ..sample_adjustment(), weight: 15 }, 16)
  rerated = with_freight(sample_adjustment(), 2)
  refund = with_freight(Line { ..sample_adjustment(), weight: 4 }, -16)
  expect explained([sample_charge(), reweighed, rerated, refund])
    == [(:rate, :amounts(16, 18), flowing_from(2))]
}

test "a refunded reweighing isn't blamed when its fuel is refunded on a line of its own" {
  reweighed = with_freight(Line { ..sample_adjustment(), weight: 15 }, 12)
  refund = Line { ..sample_adjustment(), freight: -12, discount: 3 }
  fuel_refund = Line { ..sample_adjustment(), fuel: -0.90 }
  expect explained([charge_at(8, "5", 20), reweighed, refund, fuel_refund])
    == [(:weight, :weights(4, 8), flowing_from(4))]
}

test "a refunded weight isn't blamed when the rate is wrong too" {
  refund = with_freight(sample_adjustment(), -16)
  expect explained([charge_at(15, "5", 34), refund]) == [(:rate, :amounts(16, 18), flowing_from(2))]
}

test "a refunded reweighing isn't blamed when the zone changed in between" {
  heavy = Line { ..sample_adjustment(), weight: 15, zone: "8" }
  later = [(heavy, 24), (sample_adjustment(), -12), (heavy, 12), (heavy, -24)].map(
    ((line, freight)) => with_freight(line, Money.units(freight * 100))
  )
  expect explained([charge_at(4, "8", 20)] + later) == [(:zone, :zones("5", "8"), flowing_from(4))]
}

test "a line with no freight doesn't move the blame, whatever weight and zone it gives" {
  credit = Line { ..sample_adjustment(credit: -5), weight: 4, zone: each("5", "0") }
  expect explained([charge_at(15, "5", 32), credit])[0]
    == (:weight, :weights(4, 15), flowing_from(16))
  expect explained([charge_at(4, "5", 18), Line { ..credit, weight: 15 }])[0]
    == (:rate, :amounts(16, 18), flowing_from(2))
}
