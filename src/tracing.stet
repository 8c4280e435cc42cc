// Explains the gap between a parcel's expected price and its bill. It starts from the contract's
// price, swaps in the carrier's inputs one at a time, and records what each swap costs.
import ./bills { Line, billed_cents, itemized_cents, net_amounts }
import ./contract { Contract }
import ./pricing { Price, Quote, Surcharges, cents }
import ./ratings { Rating, rated_by }
import ./units { Money, Weight }

// The input that differed.
pub type Cause =
  | weight
  | zone
  | rate
  | discount
  | surcharge(name: Text)
  | fuel
  | duplicate(invoice: Text)
  | credit(invoice: Text)

// What that input should have been, and what was billed. A duplicate or a credit has neither.
pub type Values =
  | weights(expected: Weight, billed: Weight)
  | zones(expected: Text, billed: Text)
  | amounts(expected: Money, billed: Money)
  | neither

// `effect` is what the cause added to each part of the price.
pub data Difference { cause: Cause, values: Values = :neither, effect: Price }

pub spec fn explained_cents(differences: [Difference]) -> Int {
  differences.sum(difference => cents(difference.effect))
}

// Takes one parcel's lines, oldest first.
pub fn explain(contract: Contract, quote: Quote, lines: [Line]) -> List<Difference> {
  // The differences add up to the billed cents minus the expected cents.
  claim explained_cents(result) == billed_cents(lines) - cents(quote.price)

  (singles, duplicates) = split_duplicates(lines)
  reprice(contract, quote, singles) + duplicates + lump_sums(singles)
}

// A first billing may take several lines, so only a second charge for freight is a duplicate.
pub fn split_duplicates(lines: [Line]) -> (List<Line>, List<Difference>) {
  claim billed_cents(result.0) + explained_cents(result.1) == billed_cents(lines)

  var singles = List<Line>(), duplicates = List<Difference>()
  for line in lines {
    if line.charges_freight() and singles.any(earlier => earlier.charges_freight()) {
      duplicates.push(Difference { cause: :duplicate(line.source.invoice), effect: line.amounts() })
    } else {
      singles.push(line)
    }
  }

  (singles, duplicates)
}

pub fn lump_sums(lines: [Line]) -> List<Difference> {
  claim explained_cents(result) == billed_cents(lines) - itemized_cents(lines)

  lines.filter(line => line.credit != 0).map(line => {
    Difference { cause: :credit(line.source.invoice), effect: Price { credit: line.credit } }
  })
}

// The way from one price to another.
type Trail { price: Price, differences: List<Difference> = [] }

fn Trail.step(edit self, take cause: Cause, take values: Values, next: Price) {
  claim @price == next
  claim explained_cents(@differences) - cents(@price)
    == explained_cents(old @differences) - cents(old @price)

  if next != @price {
    @differences.push(Difference { cause, values, effect: next.minus(@price) })
  }

  @price = next
}

fn reprice(contract: Contract, quote: Quote, lines: [Line]) -> List<Difference> {
  claim explained_cents(result) == itemized_cents(lines) - cents(quote.price)

  service = contract.services.get(quote.service) else panic("the quote is from this contract")
  (terms, billed) = (quote.terms, Price { ..net_amounts(lines), credit: 0 })
  Rating { weight, zone } = rated_by(service, quote, lines)
  var trail = Trail { price: quote.price }

  // If the carrier's weight or zone is off the table, its own freight says what that cost.
  by_weight = service.list_price(quote.zone, weight, quote.day) else billed.freight
  by_zone = service.list_price(zone, weight, quote.day) else billed.freight
  trail.step(:weight, :weights(quote.weight, weight), terms.price(by_weight, quote.surcharges))
  trail.step(:zone, :zones(quote.zone, zone), terms.price(by_zone, quote.surcharges))
  trail.step(
    :rate,
    :amounts(by_zone, billed.freight),
    terms.price(billed.freight, quote.surcharges),
  )
  trail.step(
    :discount,
    :amounts(terms.discount_on(billed.freight), billed.discount),
    terms.with_fuel(billed.freight, billed.discount, quote.surcharges),
  )

  // The contract can't say if a surcharge that isn't in force bears fuel, so the bill decides.
  fees = compare_surcharges(contract, quote, lines)
  widest = as_billed(quote, fees)
  unlisted_bears_fuel = terms.with_fuel(billed.freight, billed.discount, widest).fuel == billed.fuel

  var surcharges = quote.surcharges
  for fee in fees {
    surcharges.add(fee.billed - fee.expected, fee.bears_fuel else unlisted_bears_fuel)
    trail.step(
      :surcharge(fee.name),
      :amounts(fee.expected, fee.billed),
      terms.with_fuel(billed.freight, billed.discount, surcharges),
    )
  }

  trail.step(:fuel, :amounts(trail.price.fuel, billed.fuel), billed)
  trail.differences
}

data ComparedFee { name: Text, expected: Money, billed: Money, bears_fuel: Bool? }

// Lists each surcharge that's due or was billed.
fn compare_surcharges(contract: Contract, quote: Quote, lines: [Line]) -> List<ComparedFee> {
  var billed_by_name = Map<Text, Money>()
  for name in quote.surcharge_names { billed_by_name[name] = 0 }
  for line in lines {
    for fee in line.surcharges { billed_by_name.get_or_insert(fee.name, 0) += fee.amount }
  }

  billed_by_name.map((name, billed) => {
    listed = contract.surcharge(name, quote.day)
    expected: Money = if listed is some(fee) and quote.surcharge_names.has(name) {
      fee.amount
    } else {
      0
    }

    ComparedFee { name, expected, billed, bears_fuel: listed?.bears_fuel }
  })
}

// The billed surcharges, as if fuel were charged on those that the contract doesn't list.
pub fn billed_surcharges(contract: Contract, quote: Quote, lines: [Line]) -> Surcharges {
  as_billed(quote, compare_surcharges(contract, quote, lines))
}

fn as_billed(quote: Quote, fees: [ComparedFee]) -> Surcharges {
  var surcharges = quote.surcharges
  for fee in fees {
    surcharges.add(fee.billed - fee.expected, fee.bears_fuel else true)
  }

  surcharges
}
