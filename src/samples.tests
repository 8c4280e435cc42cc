// What the tests of several modules share. Their contract is the one in example/.
import time { Date }
import ./audit { Audit }
import ./bills { BilledSurcharge, Line, Source }
import ./contract { Contract, Tables }
import ./pricing { Price }
import ./sheet { Sheet }
import ./shipments { Shipment }
import ./units { Money, Weight }

const services_csv: [u8] = embed "../example/contract/services.csv"
const rates_csv: [u8] = embed "../example/contract/rates.csv"
const zones_csv: [u8] = embed "../example/contract/zones.csv"
const fuel_csv: [u8] = embed "../example/contract/fuel.csv"
const surcharges_csv: [u8] = embed "../example/contract/surcharges.csv"
const records: [u8] = embed "../example/shipments.csv"
const week41: [u8] = embed "../example/bills/week41.csv"
const week47: [u8] = embed "../example/bills/week47.csv"
const week01: [u8] = embed "../example/bills/week01.csv"

pub fn sample_tables() -> Tables {
  Tables {
    services: Sheet { name: "services.csv", text: services_csv.utf8_lossy() },
    rates: Sheet { name: "rates.csv", text: rates_csv.utf8_lossy() },
    zones: Sheet { name: "zones.csv", text: zones_csv.utf8_lossy() },
    fuel: Sheet { name: "fuel.csv", text: fuel_csv.utf8_lossy() },
    surcharges: Sheet { name: "surcharges.csv", text: surcharges_csv.utf8_lossy() },
  }
}

pub fn sample_contract() -> Contract { contract.parse(sample_tables()) }

pub fn sample_audit(at_least: Money = 0) -> Audit {
  sent = shipments.parse(Sheet { name: "shipments.csv", text: records.utf8_lossy() })
  lines = bills.parse([
    Sheet { name: "bills/week41.csv", text: week41.utf8_lossy() },
    Sheet { name: "bills/week47.csv", text: week47.utf8_lossy() },
    Sheet { name: "bills/week01.csv", text: week01.utf8_lossy() },
  ])

  audit.run(sample_contract(), sent, lines, at_least)
}

// Takes a day of 2026, such as "10-05".
pub fn day(month_and_day: Str) -> Date {
  Date.read("2026-{month_and_day}") else panic("a test's dates are valid")
}

// Its price is 16.00 of freight, less a discount of 4.00, plus 1.20 of fuel: 13.20.
pub fn sample_shipment(tracking: Str = "A1", sent: Str = "10-05") -> Shipment {
  Shipment { tracking, sent: day(sent), service: "ground", postal_code: "60601", weight: 4 }
}

// The right charge for `sample_shipment`. Its invoice is named for its date.
pub fn sample_charge(date: Str = "10-09", shipped: Str = "10-05") -> Line {
  Line {
    ..sample_adjustment(date),
    kind: :charge,
    shipped: day(shipped),
    weight: 4,
    zone: "5",
    freight: 16.00,
    discount: -4.00,
    fuel: 1.20,
  }
}

pub fn sample_adjustment(date: Str = "10-16", credit: Money = 0) -> Line {
  source = Source { file: "bill.csv", line: 2, invoice: date }
  Line { source, date: day(date), kind: :adjustment, tracking: "A1", credit }
}

// The sample parcel has a discount of 25%, and fuel at 10%.
pub fn flowing_from(freight: Money) -> Price {
  discount = -freight.div(4, :half_up)
  Price { freight, discount, fuel: (freight + discount).div(10, :half_up) }
}

pub fn with_freight(line: Line, freight: Money) -> Line {
  price = flowing_from(freight)
  Line { ..line, freight, discount: price.discount, fuel: price.fuel }
}

pub fn charge_at(weight: Weight, zone: Str, freight: Money) -> Line {
  with_freight(Line { ..sample_charge(), weight, zone }, freight)
}

pub fn charge_with(name: Str, amount: Money, fuel: Money) -> Line {
  Line { ..sample_charge(), surcharges: [BilledSurcharge { name, amount }], fuel }
}

// It's 3.30 too much for the weight, if its fuel is 1.50 and it has no `fees`.
pub fn heavy_charge(fuel: Money = 1.50, fees: [(Str, Money)] = []) -> Line {
  surcharges = fees.map(((name, amount)) => BilledSurcharge { name, amount })
  Line { ..charge_at(8, "5", 20), surcharges, fuel }
}

// It's 4 lb to zone 5, billed as 15 lb in zone 8. That's 13.20 too much for the weight, and 9.90
// for the zone.
pub fn heavy_and_far() -> Line { charge_at(15, "8", 44) }

pub fn later_fee(name: Str, amount: Money) -> Line {
  Line { ..sample_adjustment("10-23"), surcharges: [BilledSurcharge { name, amount }] }
}

// It's 3.30 too much for the weight, and 4.40 for the surcharge.
pub fn heavy_and_residential() -> Line { heavy_charge(fuel: 1.90, fees: [("residential", 4)]) }
