// Rebuilds a shipment's price from the contract.
import time { Date }
import ./contract { Contract, Service, Surcharge, VolumeRule }
import ./shipments { Shipment, Sides }
import ./units { Fee, Money, Percent, Weight, percent_of, share, weight_text }

// The parts of a price, or of the difference between two. As on a bill, a discount or a lump-sum
// credit is negative.
pub data Price {
  freight: Money = 0,
  discount: Money = 0,
  surcharges: Money = 0,
  fuel: Money = 0,
  credit: Money = 0,
}

pub fn Price.total(self) -> Money { @freight + @discount + @surcharges + @fuel + @credit }

pub fn Price.plus(self, other: Price) -> Price {
  Price {
    freight: @freight + other.freight,
    discount: @discount + other.discount,
    surcharges: @surcharges + other.surcharges,
    fuel: @fuel + other.fuel,
    credit: @credit + other.credit,
  }
}

pub fn Price.minus(self, other: Price) -> Price {
  Price {
    freight: @freight - other.freight,
    discount: @discount - other.discount,
    surcharges: @surcharges - other.surcharges,
    fuel: @fuel - other.fuel,
    credit: @credit - other.credit,
  }
}

pub spec fn cents(price: Price) -> Int {
  price.freight.units
    + price.discount.units
    + price.surcharges.units
    + price.fuel.units
    + price.credit.units
}

pub fn sum_prices<T>(items: [T], price_of: fn(T) -> Price) -> Price {
  claim cents(result) == items.sum(item => cents(price_of(item)))
  claim result.credit.units == items.sum(item => price_of(item).credit.units)

  var sum = Price {}
  for item in items { sum = sum.plus(price_of(item)) }
  sum
}

// What turns a list price into a full price, for one service on one day.
pub data Terms { discount: Percent, minimum: Fee, fuel: Percent }

// `fuel_bearing` is the part of `total` that fuel is charged on.
pub data Surcharges { total: Money = 0, fuel_bearing: Money = 0 }

pub fn Surcharges.add(edit self, amount: Money, bears_fuel: Bool) {
  @total += amount
  if bears_fuel { @fuel_bearing += amount }
}

pub fn Terms.discount_on(self, freight: Money) -> Money {
  -min(percent_of(freight, @discount), max(freight - @minimum, 0))
}

// Fuel is charged on the freight after its discount.
pub fn Terms.with_fuel(self, freight: Money, discount: Money, surcharges: Surcharges) -> Price {
  fuel = percent_of(freight + discount + surcharges.fuel_bearing, @fuel)
  Price { freight, discount, surcharges: surcharges.total, fuel }
}

pub fn Terms.price(self, freight: Money, surcharges: Surcharges) -> Price {
  @with_fuel(freight, @discount_on(freight), surcharges)
}

// In millionths of a cubic unit, since each side is in hundredths.
fn volume(sides: Sides) -> Int { sides.length.units * sides.width.units * sides.height.units }

pub fn billable_weight(scale: Weight, sides: Sides?, volume_rule: VolumeRule?) -> Weight {
  // It's the least weight that covers both the scale's and a bulky box's volume / divisor.
  claim result >= scale
  claim if sides is some(box) and volume_rule is some(rule) and is_bulky(box, rule) {
    covers(result.units, box, rule) and (result == scale or not covers(result.units - 1, box, rule))
  } else {
    result == scale
  }

  (some(box), some(rule)) = (sides, volume_rule) else return scale
  if volume(box) <= rule.bulky_over * 1_000_000 { return scale }
  max(scale, Weight.units(volume(box).ceil_div(rule.divisor * 1000)))
}

spec fn is_bulky(box: Sides, rule: VolumeRule) -> Bool {
  box.length.units * box.width.units * box.height.units > rule.bulky_over * 100 * 100 * 100
}

spec fn covers(thousandths: Int, box: Sides, rule: VolumeRule) -> Bool {
  thousandths * rule.divisor * 1000 >= box.length.units * box.width.units * box.height.units
}

fn is_due(contract: Contract, name: Str, surcharge: Surcharge, shipment: Shipment) -> Bool {
  claim result == owes(contract, shipment, name, surcharge)

  is_due_alone(name, surcharge, shipment) or match surcharge.due_with {
    none => false
    some(:all) => true
    some(:surcharge(other)) =>
      contract.surcharge(other, shipment.sent) is some(fee) and is_due_alone(other, fee, shipment)
  }
}

spec fn owes(contract: Contract, shipment: Shipment, name: Str, surcharge: Surcharge) -> Bool {
  if surcharge.due_with is some(:all) or incurs(shipment, name, surcharge) { return true }
  some(:surcharge(leader)) = surcharge.due_with else return false
  contract.surcharge(leader, shipment.sent) is some(led_by) and incurs(shipment, leader, led_by)
}

// Goes by the record and the surcharge's own limits.
fn is_due_alone(name: Str, surcharge: Surcharge, shipment: Shipment) -> Bool {
  claim result == incurs(shipment, name, surcharge)

  is_heavy = surcharge.over_weight is some(limit) and shipment.weight > limit
  is_long = surcharge.over_length is some(limit)
    and shipment.sides is some(box)
    and max(box.length, max(box.width, box.height)) > limit
  is_heavy or is_long or shipment.surcharges.any(listed => listed == name)
}

spec fn incurs(shipment: Shipment, name: Str, surcharge: Surcharge) -> Bool {
  if any ordered in shipment.surcharges { ordered == name } { return true }
  if surcharge.over_weight is some(limit) and limit < shipment.weight { return true }
  (some(limit), some(box)) = (surcharge.over_length, shipment.sides) else return false
  limit < box.length or limit < box.width or limit < box.height
}

pub spec fn owed_by_name(
  contract: Contract,
  shipment: Shipment,
  name: Str,
  only_fuel_bearing: Bool,
) -> Int {
  fee = contract.surcharge(name, shipment.sent) else return 0
  counts = owes(contract, shipment, name, fee) and (fee.bears_fuel or not only_fuel_bearing)
  if counts { fee.amount.units } else { 0 }
}

pub spec fn owed_cents(contract: Contract, shipment: Shipment, only_fuel_bearing: Bool) -> Int {
  contract.surcharges.entry_list()
    .sum(entry => owed_by_name(contract, shipment, entry.key, only_fuel_bearing))
}

fn surcharges_due(contract: Contract, shipment: Shipment) -> (List<Text>, Surcharges) {
  claim result.1.total.units == owed_cents(contract, shipment, only_fuel_bearing: false)
  claim result.1.fuel_bearing.units == owed_cents(contract, shipment, only_fuel_bearing: true)
  claim 0 <= result.1.fuel_bearing <= result.1.total

  var due = List<(Int, Text)>(), surcharges = Surcharges {}
  for name, seasons in contract.surcharges {
    row = seasons.on(shipment.sent) else continue
    if is_due(contract, name, row.value, shipment) {
      due.push((row.line, name))
      surcharges.add(row.value.amount, row.value.bears_fuel)
    }
  }

  // They're traced in this order, which decides how fuel is rounded among them. So it goes by the
  // rows in force, and not by where the file first has each name.
  due.sort()
  (due.map(((_, name)) => name), surcharges)
}

pub spec data ExactPrice { freight: Int, discount: Int, surcharges: Int, fuel: Int }

// README.md's steps, in cents. It's none if the tables don't cover the shipment. The weight and
// the three lookups have claims of their own.
pub spec fn contract_price(contract: Contract, shipment: Shipment) -> ExactPrice? {
  service = try contract.services.get(shipment.service)
  tariff = try service.tariff(shipment.sent)
  zone = try (shipment.zone else contract.zone_of(shipment.postal_code, shipment.sent))
  weight = billable_weight(shipment.weight, shipment.sides, tariff.volume_rule)
  freight = (try service.list_price(zone, weight, shipment.sent)).units
  fuel_percent = try service.fuel_percent(shipment.sent)
  if any name in shipment.surcharges { contract.surcharge(name, shipment.sent) is none } {
    return none
  }

  discounted = max(freight - share(freight, tariff.discount), tariff.minimum.units)
  fuel_bearing = owed_cents(contract, shipment, only_fuel_bearing: true)
  ExactPrice {
    freight,
    discount: discounted - freight,
    surcharges: owed_cents(contract, shipment, only_fuel_bearing: false),
    fuel: share(discounted + fuel_bearing, fuel_percent),
  }
}

pub spec fn contract_cents(contract: Contract, shipment: Shipment) -> Int? {
  price = try contract_price(contract, shipment)
  price.freight + price.discount + price.surcharges + price.fuel
}

// The contract's price for a shipment, with the inputs that gave it.
pub data Quote {
  day: Date,  // Its rows are the ones in force on this day.
  service: Text,
  weight: Weight,
  zone: Text,
  surcharge_names: List<Text>,
  surcharges: Surcharges,
  terms: Terms,
  price: Price,
}

pub type Unpriced =
  | unknown_service(Text)
  | unknown_surcharge(Text)
  | no_zone(postal_code: Text)
  | wrong_length(postal_code: Text)
  | no_rate(zone: Text, weight: Weight)
  | no_fuel_rate(Date)
  | service_on_other_days(Text)
  | surcharge_on_other_days(Text)
  | zone_on_other_days(postal_code: Text)
  | rate_on_other_days(zone: Text, weight: Weight)

pub fn Unpriced.describe(self) -> Text {
  match self {
    :unknown_service(name) => "the contract has no service named \"{name}\""
    :unknown_surcharge(name) => "the contract has no surcharge named \"{name}\""
    :no_zone(postal_code) => "the zone chart doesn't cover the postal code \"{postal_code}\""
    :wrong_length(postal_code) =>
      "the zone chart has a prefix for the postal code \"{postal_code}\", but its length is wrong"
    :no_rate(zone, weight) =>
      "the contract has no rate for weight {weight_text(weight)} in zone {zone}"
    :no_fuel_rate(day) => "the contract has no fuel percentage for {day}"
    :service_on_other_days(name) => "the contract has the service \"{name}\" only for other days"
    :surcharge_on_other_days(name) =>
      "the contract has the surcharge \"{name}\" only for other days"
    :zone_on_other_days(postal_code) =>
      "the zone chart covers the postal code \"{postal_code}\" only for other days"
    :rate_on_other_days(zone, weight) =>
      "the contract has a rate for weight {weight_text(weight)} in zone {zone} only for other days"
  }
}

fn why_no_zone(contract: Contract, postal_code: Str) -> Unpriced {
  if contract.ever_covers(postal_code) {
    :zone_on_other_days(postal_code)
  } else if contract.has_prefix_of(postal_code) {
    :wrong_length(postal_code)
  } else {
    :no_zone(postal_code)
  }
}

fn why_no_rate(service: Service, zone: Str, weight: Weight) -> Unpriced {
  if service.ever_rates(zone, weight) {
    :rate_on_other_days(zone, weight)
  } else {
    :no_rate(zone, weight)
  }
}

fn why_no_surcharge(contract: Contract, name: Str) -> Unpriced {
  if contract.surcharges.has(name) {
    :surcharge_on_other_days(name)
  } else {
    :unknown_surcharge(name)
  }
}

pub fn quote(contract: Contract, shipment: Shipment) -> Quote {
  // What the tables cover is priced, and nothing else is.
  claim fails == (contract_price(contract, shipment) is none)
  claim if succeeds {
    contract_price(contract, shipment) is some(exact)
      and result.price.freight.units == exact.freight
      and result.price.discount.units == exact.discount
      and result.price.surcharges.units == exact.surcharges
      and result.price.fuel.units == exact.fuel
      and result.price.credit == 0
  }

  // Too low a price would make a false dispute. No discount or fee takes it below the minimum.
  claim if succeeds {
    contract.services.get(shipment.service)?.tariff(shipment.sent) is some(chosen)
      and cents(result.price) >= chosen.minimum.units
  }

  day = shipment.sent
  service =
    contract.services.get(shipment.service) else fail Unpriced.unknown_service(shipment.service)
  tariff = service.tariff(day) else fail Unpriced.service_on_other_days(shipment.service)
  zone = shipment.zone
    else contract.zone_of(shipment.postal_code, day)
    else fail why_no_zone(contract, shipment.postal_code)
  weight = billable_weight(shipment.weight, shipment.sides, tariff.volume_rule)
  freight = service.list_price(zone, weight, day) else fail why_no_rate(service, zone, weight)
  fuel = service.fuel_percent(day) else fail Unpriced.no_fuel_rate(day)
  for name in shipment.surcharges {
    if contract.surcharge(name, day) is none { fail why_no_surcharge(contract, name) }
  }

  (surcharge_names, surcharges) = surcharges_due(contract, shipment)
  terms = Terms { discount: tariff.discount, minimum: tariff.minimum, fuel }
  price = terms.price(freight, surcharges)
  Quote { day, service: shipment.service, weight, zone, surcharge_names, surcharges, terms, price }
}
