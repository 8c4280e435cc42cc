import ./bills { BilledSurcharge }
import ./carrier { laid_out }
import ./samples {
  charge_at, charge_with, flowing_from, sample_adjustment, sample_charge, with_freight,
}
import ./tracing { explained }

test "a second charge for the freight is a duplicate, until it's reversed" {
  twice = [sample_charge("10-09"), sample_charge("10-16")]
  expect explained(twice) == [(:duplicate("10-16"), :neither, flowing_from(16))]
  expect explained(twice + [with_freight(sample_adjustment("10-23"), -16)]).is_empty()
}

test "a charge that's reversed and billed again is judged by the new bill" {
  (reversal, again) = (with_freight(sample_adjustment(), -44), charge_at(8, "5", 20))
  later = if each(true, false) { [reversal, again] } else { [again, reversal] }
  expect explained([charge_at(15, "8", 44)] + later) == [(:weight, :weights(4, 8), flowing_from(4))]
}

test "a charge that's refunded as a lump sum and billed again is judged by the new bill" {
  lines = [charge_at(15, "5", 32), sample_adjustment(credit: -26.40), charge_at(8, "5", 20)]
  expect explained(lines) == [(:weight, :weights(4, 8), flowing_from(4))]
}

test "a charge that's reversed on two lines and billed again is judged by the new bill" {
  reversal = laid_out(with_freight(sample_adjustment(), -32), :two_lines)
  expect explained([charge_at(15, "5", 32)] + reversal + [charge_at(4, "8", 20)])
    == [(:zone, :zones("5", "8"), flowing_from(4))]
}

test "a charge that's reversed with its reweighing and billed again is judged by the new bill" {
  reweighed = with_freight(Line { ..sample_adjustment(), weight: 15 }, 16)
  reversal = with_freight(sample_adjustment(), -32)
  expect explained([sample_charge(), reweighed, charge_at(4, "8", 20), reversal])
    == [(:zone, :zones("5", "8"), flowing_from(4))]
}

test "a charge whose freight alone is reversed and billed again is judged by the new bill" {
  var first = charge_at(15, "5", 32)
  first.surcharges.push(BilledSurcharge { name: "signature", amount: 6 })
  lines = [first, with_freight(sample_adjustment(), -32), charge_at(4, "8", 20)]
  expect explained(lines, ["signature"]) == [(:zone, :zones("5", "8"), flowing_from(4))]
}

test "a refunded reweighing that cost as much as the charge doesn't hide a later reversal" {
  reweighed = with_freight(Line { ..sample_adjustment(), weight: 15 }, 16)
  rerated = with_freight(sample_adjustment(), 2)
  refund = with_freight(sample_adjustment(), -16)
  later = [sample_adjustment(credit: -14.85), charge_at(4, "8", 20)]
  expect explained([sample_charge(), reweighed, rerated, refund] + later)
    == [(:zone, :zones("5", "8"), flowing_from(4))]
}

test "a refund on each of two charges isn't a reversal, though they add up to one" {
  (heavy, refund) = (charge_at(15, "5", 32), with_freight(sample_adjustment(), -16))
  expect explained([heavy, heavy, refund, refund]) == [
    (:duplicate("10-09"), :neither, flowing_from(32)),
    (:rate, :amounts(16, 0), flowing_from(-16)),
  ]
}

test "a duplicate may be reversed after the parcel is reweighed" {
  reweighed = with_freight(Line { ..sample_adjustment(), weight: 8 }, 4)
  reversal = each(with_freight(sample_adjustment(), -16), sample_adjustment(credit: -13.20))
  expect explained([sample_charge(), sample_charge("10-16"), reweighed, reversal])
    == [(:weight, :weights(4, 8), flowing_from(4))]
}

test "a refunded surcharge isn't blamed when a duplicate costs the same" {
  fee = BilledSurcharge { name: "address", amount: -12 }
  refund = Line { ..sample_adjustment("10-23"), surcharges: [fee], fuel: -1.20 }
  expect explained([charge_with("address", 12, 2.40), sample_charge("10-16"), refund])
    == [(:duplicate("10-16"), :neither, flowing_from(16))]
}
