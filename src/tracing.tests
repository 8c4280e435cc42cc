import ./bills { BilledSurcharge }
import ./refunds
import ./reversals
import ./samples {
  charge_at, charge_with, flowing_from, sample_adjustment, sample_charge, sample_contract,
  sample_shipment, with_freight,
}
import ./shipments { Shipment }

// The differences that the command finds in these lines, for a sample parcel with those
// `surcharges`.
pub fn explained(lines: [Line], surcharges: List<Text> = []) -> List<(Cause, Values, Price)> {
  contract = sample_contract()
  quote = pricing.quote(contract, Shipment { ..sample_shipment(), surcharges })
  found = refunds.findings_of(contract, quote, lines).map(finding => finding.difference)

  // A payment could hide a slip in tracing, so in these examples that has to agree by itself.
  traced = explain(contract, quote, reversals.strike_out(lines).map(entry => entry.line))
  expect traced.size == found.size and traced.all(difference => found.has(difference))

  found.map(difference => (difference.cause, difference.values, difference.effect))
}

test "a right price has nothing to explain, whatever weight and zone are printed" {
  expect explained([charge_at(each(4, 5, 15), each("2", "5"), 16)]).is_empty()
  expect explained([charge_at(8, "2", 16)]).is_empty()
}

test "a wrong weight flows through the discount and the fuel" {
  expect explained([charge_at(8, "5", 20)])
    == [(:weight, :weights(4, 8), Price { freight: 4.00, discount: -1.00, fuel: 0.30 })]
}

test "weight is priced in the right zone, and zone takes the rest" {
  expect explained([charge_at(8, "8", 28)])
    == [(:weight, :weights(4, 8), flowing_from(4)), (:zone, :zones("5", "8"), flowing_from(8))]
}

test "a weight or a zone that's off the table is still the cause" {
  expect explained([charge_at(90, "5", 116)]) == [(:weight, :weights(4, 90), flowing_from(100))]
  expect explained([charge_at(4, "7", 20)]) == [(:zone, :zones("5", "7"), flowing_from(4))]
}

test "a rate, a discount or fuel may be wrong by itself" {
  expect explained([charge_at(4, "5", 18)]) == [(:rate, :amounts(16, 18), flowing_from(2))]
  expect explained([Line { ..sample_charge(), discount: 0, fuel: 1.60 }])
    == [(:discount, :amounts(-4, 0), Price { discount: 4.00, fuel: 0.40 })]
  expect explained([Line { ..sample_charge(), fuel: 1.50 }])
    == [(:fuel, :amounts(1.20, 1.50), Price { fuel: 0.30 })]
}

test "a surcharge may be undue, too high or left off" {
  expect explained([charge_with("residential", 4, 1.60)])
    == [(:surcharge("residential"), :amounts(0, 4), Price { surcharges: 4.00, fuel: 0.40 })]
  expect explained([charge_with("signature", 7, 1.20)], ["signature"])
    == [(:surcharge("signature"), :amounts(6, 7), Price { surcharges: 1.00 })]
  expect explained([sample_charge()], ["residential"])
    == [(:surcharge("residential"), :amounts(4, 0), Price { surcharges: -4.00, fuel: -0.40 })]
}

test "a surcharge that the contract doesn't list takes the fuel that was charged on it" {
  fuel: Money = each(0.00, 1.80)
  expect explained([charge_with("address", 18, 1.20 + fuel)])
    == [(:surcharge("address"), :amounts(0, 18), Price { surcharges: 18.00, fuel })]
}

test "an unlisted surcharge takes its fuel beside a listed one that bears none" {
  var charge = charge_with("address", 18, 3.00)
  charge.surcharges.push(BilledSurcharge { name: "signature", amount: 6 })
  expect explained([charge]) == [
    (:surcharge("address"), :amounts(0, 18), Price { surcharges: 18.00, fuel: 1.80 }),
    (:surcharge("signature"), :amounts(0, 6), Price { surcharges: 6.00 }),
  ]
}

test "a lump-sum credit stands beside what it refunds" {
  expect explained([charge_at(8, "5", 20), sample_adjustment("10-16", -3.30)]) == [
    (:weight, :weights(4, 8), flowing_from(4)),
    (:credit("10-16"), :neither, Price { credit: -3.30 }),
  ]
}

test "a refunded surcharge isn't blamed when a new one costs the same" {
  refund = Line { ..charge_with("residential", -4, -0.40), kind: :adjustment }
  fee = Line { ..charge_with("address", 4, 0.40), kind: :adjustment }
  later = [refund, fee].map(line => Line { ..line, freight: 0, discount: 0 })
  expect explained([charge_with("residential", 4, 1.60)] + later)
    == [(:surcharge("address"), :amounts(0, 4), Price { surcharges: 4.00, fuel: 0.40 })]
}

test "a charge may have its fuel on a line of its own" {
  fuel = Line { ..sample_charge(), freight: 0, discount: 0 }
  expect explained([fuel, Line { ..sample_charge(), fuel: 0 }]).is_empty()
}

test "a surcharge that's out of its season counts as one that the contract doesn't list" {
  var tables = samples.sample_tables()
  tables.surcharges.text =
    "name,amount,fuel,over_weight,over_length,last_day\npeak,2,{each("yes", "no")},1,,2026-10-04"
  contract = contract.parse(tables)
  fuel: Money = each(0.00, 0.20)
  billed = charge_with("peak", 2, 1.20 + fuel)
  expect explain(contract, pricing.quote(contract, sample_shipment()), [billed]) == [
    Difference {
      cause: :surcharge("peak"),
      values: :amounts(0, 2),
      effect: Price { surcharges: 2.00, fuel },
    },
  ]
}
