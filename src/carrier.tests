// A made-up carrier, for the tests that draw a parcel's bills. It has its own copy of the example's
// prices and shares no code with the audit's pricing, so that one slip can't change both.
import ./bills { BilledSurcharge, Line }
import ./samples { sample_adjustment, sample_charge }
import ./units { Money, Weight }

// It has a price for each Zone.
pub table Bracket | weight: Weight | prices: [Money; 3] {
  lightest        | 1              | [9, 11, 13]
  light           | 4              | [12, 16, 20]
  medium          | 8              | [16, 20, 28]
  heavy           | 15             | [24, 32, 44]
  heaviest        | 30             | [60, 84, 120]
}

pub table Zone | code: Str {
  near         | "2"
  middle       | "5"
  far          | "8"
}

// What the carrier believes about a parcel. The defaults are right for `sample_shipment`.
pub data View {
  bracket: Bracket = :light,
  zone: Zone = :middle,
  markup: Money = 0,  // This is added to the list price.
  has_low_discount: Bool = false,
  fees: List<BilledSurcharge> = [],  // Only the residential one bears fuel.
  has_winter_fuel: Bool = false,     // That's 12.5%, and not 10%.
  fuel_error: Money = 0,
}

pub fn View.list_price(self) -> Money { @bracket.prices[Int(@zone)] }

pub fn View.charge(self, date: Str = "10-09", shipped: Str = "10-05") -> Line {
  freight = @list_price() + @markup
  discount = -min(freight.div(if @has_low_discount { 10 } else { 4 }, :half_up), freight - 8)
  fueled = freight + discount + amount_of("residential", @fees)
  Line {
    ..sample_charge(date, shipped),
    weight: @bracket.weight,
    zone: @zone.code,
    freight,
    discount,
    surcharges: @fees,
    fuel: fueled.div(if @has_winter_fuel { 8 } else { 10 }, :half_up) + @fuel_error,
  }
}

fn amount_of(name: Str, fees: [BilledSurcharge]) -> Money {
  fees.sum(fee => if fee.name == name { fee.amount } else { 0 })
}

// The adjustment that turns one charge into another. It states the weight and zone of `label`.
pub fn adjustment(from: Line, to: Line, label: Line) -> Line {
  names = Set.of((from.surcharges + to.surcharges).map(fee => fee.name)).keys()
  changes = names.map(name => BilledSurcharge {
    name,
    amount: amount_of(name, to.surcharges) - amount_of(name, from.surcharges),
  })

  Line {
    ..sample_adjustment(),
    weight: label.weight,
    zone: label.zone,
    freight: to.freight - from.freight,
    discount: to.discount - from.discount,
    surcharges: changes.filter(fee => fee.amount != 0),
    fuel: to.fuel - from.fuel,
  }
}

pub type Layout = one_line | two_lines | line_per_column

pub fn laid_out(line: Line, layout: Layout) -> List<Line> {
  blank = Line { ..line, freight: 0, discount: 0, surcharges: [], fuel: 0 }
  match layout {
    :one_line => [line]
    :two_lines => [
      Line { ..line, surcharges: [], fuel: 0 },
      Line { ..line, freight: 0, discount: 0 },
    ]
    :line_per_column => [
      Line { ..blank, freight: line.freight },
      Line { ..blank, discount: line.discount },
      Line { ..blank, surcharges: line.surcharges },
      Line { ..blank, fuel: line.fuel },
    ]
  }
}
