// Rebuilds a shipment's price from the contract.
import time { Date }
import ./contract { Contract, Service, Surcharge, VolumeRule }
import ./shipments { Shipment, Sides }
import ./units { Fee, Money, Percent, Weight, percent_of, weight_text }

// The parts of a price, or of the difference between two. As on a bill, a discount or a lump-sum
// credit is negative.
pub data Price {
  freight: Money = 0,
  discount: Money = 0,
  surcharges: Money = 0,
  fuel: Money = 0,
  credit: Money = 0,
}

pub fn Price.total(self) -> Money { @freight + @discount + @surcharges + @fuel + @credit }

pub fn Price.plus(self, other: Price) -> Price {
  Price {
    freight: @freight + other.freight,
    discount: @discount + other.discount,
    surcharges: @surcharges + other.surcharges,
    fuel: @fuel + other.fuel,
    credit: @credit + other.credit,
  }
}

pub fn Price.minus(self, other: Price) -> Price {
  Price {
    freight: @freight - other.freight,
    discount: @discount - other.discount,
    surcharges: @surcharges - other.surcharges,
    fuel: @fuel - other.fuel,
    credit: @credit - other.credit,
  }
}

pub spec fn cents(price: Price) -> Int {
  price.freight.units
    + price.discount.units
    + price.surcharges.units
    + price.fuel.units
    + price.credit.units
}

// What turns a list price into a full price, for one service on one day.
pub data Terms { discount: Percent, minimum: Fee, fuel: Percent }

// `fuel_bearing` is the part of `total` that fuel is charged on.
pub data Surcharges { total: Money = 0, fuel_bearing: Money = 0 }

pub fn Surcharges.add(edit self, amount: Money, bears_fuel: Bool) {
  @total += amount
  if bears_fuel { @fuel_bearing += amount }
}

pub fn Terms.discount_on(self, freight: Money) -> Money {
  -min(percent_of(freight, @discount), max(freight - @minimum, 0))
}

// Fuel is charged on the freight after its discount.
pub fn Terms.with_fuel(self, freight: Money, discount: Money, surcharges: Surcharges) -> Price {
  fuel = percent_of(freight + discount + surcharges.fuel_bearing, @fuel)
  Price { freight, discount, surcharges: surcharges.total, fuel }
}

pub fn Terms.price(self, freight: Money, surcharges: Surcharges) -> Price {
  @with_fuel(freight, @discount_on(freight), surcharges)
}

// In millionths of a cubic unit, since each side is in hundredths.
fn volume(sides: Sides) -> Int { sides.length.units * sides.width.units * sides.height.units }

pub fn billable_weight(scale: Weight, sides: Sides?, volume_rule: VolumeRule?) -> Weight {
  // It's the least weight that covers both the scale's and a bulky box's volume / divisor.
  claim result >= scale
  claim if sides is some(box) and volume_rule is some(rule) and is_bulky(box, rule) {
    covers(result.units, box, rule) and (result == scale or not covers(result.units - 1, box, rule))
  } else {
    result == scale
  }

  (some(box), some(rule)) = (sides, volume_rule) else return scale
  if volume(box) <= rule.bulky_over * 1_000_000 { return scale }
  max(scale, Weight.units(volume(box).ceil_div(rule.divisor * 1000)))
}

spec fn is_bulky(box: Sides, rule: VolumeRule) -> Bool {
  box.length.units * box.width.units * box.height.units > rule.bulky_over * 100 * 100 * 100
}

spec fn covers(thousandths: Int, box: Sides, rule: VolumeRule) -> Bool {
  thousandths * rule.divisor * 1000 >= box.length.units * box.width.units * box.height.units
}

fn is_due(name: Str, surcharge: Surcharge, shipment: Shipment) -> Bool {
  is_heavy = surcharge.over_weight is some(limit) and shipment.weight > limit
  is_long = surcharge.over_length is some(limit)
    and shipment.sides is some(box)
    and max(box.length, max(box.width, box.height)) > limit
  is_heavy or is_long or shipment.surcharges.any(listed => listed == name)
}

// The contract's price for a shipment, with the inputs that gave it.
pub data Quote {
  service: Text,
  weight: Weight,
  zone: Text,
  surcharge_names: List<Text>,
  surcharges: Surcharges,
  terms: Terms,
  price: Price,
}

pub type Unpriced =
  | unknown_service(Text)
  | unknown_surcharge(Text)
  | no_zone(postal_code: Text)
  | no_rate(zone: Text, weight: Weight)
  | no_fuel_rate(Date)

pub fn Unpriced.describe(self) -> Text {
  match self {
    :unknown_service(name) => "the contract has no service named \"{name}\""
    :unknown_surcharge(name) => "the contract has no surcharge named \"{name}\""
    :no_zone(postal_code) => "the zone chart doesn't cover the postal code \"{postal_code}\""
    :no_rate(zone, weight) =>
      "the contract has no rate for weight {weight_text(weight)} in zone {zone}"
    :no_fuel_rate(day) => "the contract has no fuel percentage for {day}"
  }
}

pub fn quote(contract: Contract, shipment: Shipment) -> Quote {
  service =
    contract.services.get(shipment.service) else fail Unpriced.unknown_service(shipment.service)
  zone = shipment.zone
    else contract.zone_of(shipment.postal_code)
    else fail Unpriced.no_zone(shipment.postal_code)
  weight = billable_weight(shipment.weight, shipment.sides, service.volume_rule)
  freight = service.list_price(zone, weight) else fail Unpriced.no_rate(zone, weight)
  fuel = service.fuel_percent(shipment.sent) else fail Unpriced.no_fuel_rate(shipment.sent)
  for name in shipment.surcharges {
    if not contract.surcharges.has(name) { fail Unpriced.unknown_surcharge(name) }
  }

  var surcharge_names = List<Text>(), surcharges = Surcharges {}
  for name, surcharge in contract.surcharges {
    if is_due(name, surcharge, shipment) {
      surcharge_names.push(name)
      surcharges.add(surcharge.amount, surcharge.bears_fuel)
    }
  }

  terms = Terms { discount: service.discount, minimum: service.minimum, fuel }
  price = terms.price(freight, surcharges)
  Quote { service: shipment.service, weight, zone, surcharge_names, surcharges, terms, price }
}
