// Proves that rows which aren't in force on the day sent never change a parcel's price.
import ./contract { Contract, have_same_rows_on }
import ./pricing { contract_cents, owed_by_name, owed_cents }
import ./shipments { Shipment }
import ./units

pub proof fn change_no_price(a: Contract, b: Contract, shipment: Shipment) {
  require have_same_rows_on(shipment.sent, a, b)
  claim contract_cents(a, shipment) == contract_cents(b, shipment)

  contract.same_zone(shipment.sent, a, b, shipment.postal_code)
  if a.services.get(shipment.service) is some(first)
      and b.services.get(shipment.service) is some(second) {
    prove every zone: Text, weight: units.Weight {
      first.list_price(zone, weight, shipment.sent)
        == second.list_price(zone, weight, shipment.sent)
    } by {
      contract.same_list_price(shipment.sent, first, second, zone, weight)
    }
  }

  same_surcharges(a, b, shipment, true)
  same_surcharges(a, b, shipment, false)
}

proof fn same_surcharges(a: Contract, b: Contract, shipment: Shipment, only_fuel_bearing: Bool) {
  require every name: Text {
    a.surcharge(name, shipment.sent) == b.surcharge(name, shipment.sent)
  }

  claim owed_cents(a, shipment, only_fuel_bearing) == owed_cents(b, shipment, only_fuel_bearing)

  prove every name: Text {
    owed_by_name(a, shipment, name, only_fuel_bearing)
      == owed_by_name(b, shipment, name, only_fuel_bearing)
  }

  prove owed_cents(a, shipment, only_fuel_bearing)
    == a.surcharges.keys().sum(name => owed_by_name(a, shipment, name, only_fuel_bearing))
  prove owed_cents(b, shipment, only_fuel_bearing)
    == b.surcharges.keys().sum(name => owed_by_name(a, shipment, name, only_fuel_bearing))

  same_sum(
    a.surcharges.keys(),
    b.surcharges.keys(),
    name => owed_by_name(a, shipment, name, only_fuel_bearing),
  )
}

spec fn are_distinct(names: [Text]) -> Bool {
  every later in 0..names.size {
    every earlier in 0..later { names[earlier] != names[later] }
  }
}

// Two lists that differ only in their order, and in names that cost nothing, cost the same.
proof fn same_sum(a: [Text], b: [Text], cost: fn(Text) -> Int) {
  require are_distinct(a), are_distinct(b)
  require every name: Text { cost(name) == 0 or a.has(name) == b.has(name) }
  claim a.sum(cost) == b.sum(cost)

  if a.last() is some(last) {
    if b.find(last) is some(at) {
      same_sum(a[..a.size - 1], b.without(at), cost)
    } else {
      same_sum(a[..a.size - 1], b, cost)
    }
  }
}
