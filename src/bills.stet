// The carrier's billed lines.
import csv
import time { Date }
import ./pricing { Price, cents, sum_prices }
import ./sheet { Filled, Sheet, code_key, each_row, list_items, name_key, zone_key }
import ./units { Amount, Money, Weight }

// A charge is a parcel's first billing. An adjustment adds to it or takes from it later.
pub type Kind = charge | adjustment

// What the user writes as the number of a line that's for no parcel, such as a rebate.
pub const account_number = "ACCOUNT"

pub data BilledSurcharge { name: Text, amount: Money }
pub data Source { file: Text, line: Int, invoice: Text }

pub Source is Shown {
  fn text(self) -> Text { "{@file}:{@line}" }
}

// Every amount adds to what's owed, so a discount or a credit is negative.
pub data Line {
  source: Source,
  date: Date,
  kind: Kind,
  tracking: Text,
  shipped: Date? = none,  // The carrier's date for the parcel.
  weight: Weight? = none,
  zone: Text? = none,
  freight: Money = 0,
  discount: Money = 0,
  surcharges: List<BilledSurcharge> = [],
  fuel: Money = 0,
  credit: Money = 0,  // A lump sum, for which the carrier doesn't say what it corrects.
}

// All but the lump sum.
pub fn Line.itemized(self) -> Price {
  surcharges = @surcharges.sum(surcharge => surcharge.amount)
  Price { freight: @freight, discount: @discount, surcharges, fuel: @fuel }
}

pub fn Line.amounts(self) -> Price { Price { ..@itemized(), credit: @credit } }

pub fn Line.total(self) -> Money { @amounts().total() }

pub fn Line.charges_freight(self) -> Bool { @kind == :charge and @freight > 0 }

pub fn net_amounts(lines: [Line]) -> Price {
  claim cents(result) == billed_cents(lines)
  claim cents(result) - result.credit.units == itemized_cents(lines)

  sum_prices(lines, line => line.amounts())
}

pub spec fn billed_cents(lines: [Line]) -> Int {
  itemized_cents(lines) + lines.sum(line => line.credit.units)
}

pub spec fn itemized_cents(lines: [Line]) -> Int {
  lines.sum(line => {
    surcharges = line.surcharges.sum(surcharge => surcharge.amount.units)
    line.freight.units + line.discount.units + surcharges + line.fuel.units
  })
}

// A credit lowers some part of the price. Freight counts together with its discount, since an
// added weight brings more discount with it.
pub spec fn is_credit(line: Line) -> Bool {
  [line.freight.units + line.discount.units, line.fuel.units, line.credit.units].any(n => n < 0)
    or any surcharge in line.surcharges { surcharge.amount.units < 0 }
}

// A line may give one thing back and charge more for another, so its total doesn't tell.
pub fn Line.gives_back(self) -> Bool {
  claim result == is_credit(self)

  // Whatever form it takes, a line that lowers the bill is never overlooked.
  claim if billed_cents([self]) < 0 { result }

  @freight + @discount < 0
    or @fuel < 0
    or @credit < 0
    or @surcharges.any(surcharge => surcharge.amount < 0)
}

// Names each invoice once.
pub fn invoice_list(lines: [Line]) -> Text {
  Set.of(lines.map(line => line.source.invoice)).keys().join("; ")
}

type BilledWeight = Weight where 0 <= it <= 1_000_000, "must be from 0 to 1,000,000"

data Row {
  invoice: Filled,
  date: Date,
  kind: Text,
  tracking: Text,
  shipped: Date?,
  weight: BilledWeight?,
  zone: Text,
  freight: Amount?,
  discount: Amount?,
  surcharges: Text,
  fuel: Amount?,
  credit: Amount?,
}

Row is csv.Csv

pub fn parse(files: [Sheet]) -> List<Line> {
  // An invoice that was supplied twice would look like double billing.
  var lines = List<Line>(), file_by_invoice = Map<(Text, Date), Int>()
  for position, file in files {
    each_row<Row>(file, [], (row, line) => {
      first = file_by_invoice.get_or_insert((code_key(row.invoice), row.date), position)
      if first != position {
        fail file.invalid(line, "invoice {row.invoice} was already read from {files[first].name}")
      }

      lines.push(parse_row(row, file, line))
    })
  }

  lines
}

fn parse_row(row: Row, file: Sheet, line: Int) -> Line {
  kind = Kind.from_name(name_key(row.kind))
    else fail file.invalid(line, "kind: must be charge or adjustment")
  tracking = code_key(row.tracking)
  names_parcel = not tracking.is_empty() and tracking != account_number
  if kind == :charge and row.shipped is none and names_parcel {
    fail file.invalid(line, "shipped: a charge needs its ship date")
  }

  // With the wrong sign, these would be disputed as if the carrier had charged them.
  (discount, credit) = (row.discount else 0, row.credit else 0)
  if kind == :charge and discount > 0 { fail file.invalid(line, "discount: must be negative") }
  if credit > 0 { fail file.invalid(line, "credit: must be negative") }

  surcharges = list_items(row.surcharges).map(item => {
    parse_surcharge(item)
      else fail file.invalid(line, "surcharges: must be like residential=4.00; signature=6.00")
  })

  Line {
    source: Source { file: file.name, line, invoice: row.invoice },
    date: row.date,
    kind,
    tracking,
    shipped: row.shipped,
    weight: if row.weight is some(weight) and weight > 0 { weight } else { none },
    zone: if row.zone.is_blank() { none } else { zone_key(row.zone) },
    freight: row.freight else 0,
    discount,
    surcharges,
    fuel: row.fuel else 0,
    credit,
  }
}

fn parse_surcharge(item: Str) -> BilledSurcharge? {
  (name, some(number)) = item.cut('=') else return none
  if name.is_blank() { return none }
  amount = try Amount.of(try Money.read(number.trim()))
  BilledSurcharge { name: name_key(name), amount }
}
