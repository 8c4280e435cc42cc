// Explains the gap between a parcel's expected price and its bill. It starts from the contract's
// price, swaps in the carrier's inputs one at a time, and records what each swap costs.
import time { Date }
import ./bills { Line, billed_cents, itemized_cents, net_amounts }
import ./contract { Contract, Service }
import ./pricing { Price, Quote, Surcharges, cents }
import ./units { Money, Weight }

// The input that differed.
pub type Cause =
  | weight
  | zone
  | rate
  | discount
  | surcharge(name: Text)
  | fuel
  | duplicate(invoice: Text)
  | credit(invoice: Text)

// What that input should have been, and what was billed. A duplicate or a credit has neither.
pub type Values =
  | weights(expected: Weight, billed: Weight)
  | zones(expected: Text, billed: Text)
  | amounts(expected: Money, billed: Money)
  | neither

// `effect` is what the cause added to each part of the price.
pub data Difference { cause: Cause, values: Values = :neither, effect: Price }

pub spec fn explained_cents(differences: [Difference]) -> Int {
  differences.sum(difference => cents(difference.effect))
}

// Takes one parcel's lines, oldest first.
pub fn explain(contract: Contract, quote: Quote, lines: [Line]) -> List<Difference> {
  // The differences add up to the billed cents minus the expected cents.
  claim explained_cents(result) == billed_cents(lines) - cents(quote.price)

  (singles, duplicates) = split_duplicates(lines)
  reprice(contract, quote, singles) + duplicates + lump_sums(singles)
}

// A first billing may take several lines, so only a second charge for freight is a duplicate.
fn split_duplicates(lines: [Line]) -> (List<Line>, List<Difference>) {
  claim billed_cents(result.0) + explained_cents(result.1) == billed_cents(lines)

  var singles = List<Line>(), duplicates = List<Difference>()
  for line in lines {
    if line.charges_freight() and singles.any(earlier => earlier.charges_freight()) {
      duplicates.push(Difference { cause: :duplicate(line.source.invoice), effect: line.amounts() })
    } else {
      singles.push(line)
    }
  }

  (singles, duplicates)
}

pub fn lump_sums(lines: [Line]) -> List<Difference> {
  claim explained_cents(result) == billed_cents(lines) - itemized_cents(lines)

  lines.filter(line => line.credit != 0).map(line => {
    Difference { cause: :credit(line.source.invoice), effect: Price { credit: line.credit } }
  })
}

// The way from one price to another.
type Trail { price: Price, differences: List<Difference> = [] }

fn Trail.step(edit self, take cause: Cause, take values: Values, next: Price) {
  claim @price == next
  claim explained_cents(@differences) - cents(@price)
    == explained_cents(old @differences) - cents(old @price)

  if next != @price {
    @differences.push(Difference { cause, values, effect: next.minus(@price) })
  }

  @price = next
}

fn reprice(contract: Contract, quote: Quote, lines: [Line]) -> List<Difference> {
  claim explained_cents(result) == itemized_cents(lines) - cents(quote.price)

  service = contract.services.get(quote.service) else panic("the quote is from this contract")
  (terms, billed) = (quote.terms, Price { ..net_amounts(lines), credit: 0 })
  Rating { weight, zone } = rated_by(service, quote, lines)
  var trail = Trail { price: quote.price }

  // If the carrier's weight or zone is off the table, its own freight says what that cost.
  by_weight = service.list_price(quote.zone, weight, quote.day) else billed.freight
  by_zone = service.list_price(zone, weight, quote.day) else billed.freight
  trail.step(:weight, :weights(quote.weight, weight), terms.price(by_weight, quote.surcharges))
  trail.step(:zone, :zones(quote.zone, zone), terms.price(by_zone, quote.surcharges))
  trail.step(
    :rate,
    :amounts(by_zone, billed.freight),
    terms.price(billed.freight, quote.surcharges),
  )
  trail.step(
    :discount,
    :amounts(terms.discount_on(billed.freight), billed.discount),
    terms.with_fuel(billed.freight, billed.discount, quote.surcharges),
  )

  // The contract can't say if a surcharge that isn't in force bears fuel, so the bill decides.
  fees = compare_surcharges(contract, quote, lines)
  widest = as_billed(quote, fees)
  unlisted_bears_fuel = terms.with_fuel(billed.freight, billed.discount, widest).fuel == billed.fuel

  var surcharges = quote.surcharges
  for fee in fees {
    surcharges.add(fee.billed - fee.expected, fee.bears_fuel else unlisted_bears_fuel)
    trail.step(
      :surcharge(fee.name),
      :amounts(fee.expected, fee.billed),
      terms.with_fuel(billed.freight, billed.discount, surcharges),
    )
  }

  trail.step(:fuel, :amounts(trail.price.fuel, billed.fuel), billed)
  trail.differences
}

data Rating { weight: Weight, zone: Text }

fn Rating.price(self, service: Service, day: Date) -> Money? {
  service.list_price(@zone, @weight, day)
}

// Returns the weight and zone that the freight was billed by. A refund may leave them out, or
// repeat the wrong ones, so each change in the freight is checked against the rate table.
fn rated_by(service: Service, quote: Quote, lines: [Line]) -> Rating {
  right = Rating { weight: quote.weight, zone: quote.zone }
  var rating = right, freight: Money = 0, rate_error: Money = 0, named = List<Rating>()
  for line in lines {
    if line.freight == 0 { continue }
    freight += line.freight
    if freight == 0 {
      (rating, rate_error) = (right, 0)
      continue
    }

    rating = Rating { weight: line.weight else rating.weight, zone: line.zone else rating.zone }

    // The line either leaves a wrong rate as it was, or puts it right.
    prices = [freight - rate_error, freight]
    if not prices.any(price => rating.price(service, quote.day) == price) {
      if named.first() != rating { named = named_ratings(rating, right, lines) }
      fitting =
        prices.flat_map(price => named.filter(other => other.price(service, quote.day) == price))
      if fitting.first() is some(other) { rating = other }
    }

    rate_error = freight - (rating.price(service, quote.day) else freight)
  }

  if freight == quote.price.freight { right } else { rating }
}

// Each pairing of a weight and a zone that the bills or the contract give, likeliest first.
fn named_ratings(stated: Rating, right: Rating, lines: [Line]) -> List<Rating> {
  weights = Set.of([stated.weight, right.weight] + lines.filter_map(line => line.weight)).keys()
  zones = Set.of([stated.zone, right.zone] + lines.filter_map(line => line.zone)).keys()
  zones.flat_map(zone => weights.map(weight => Rating { weight, zone }))
}

// `causes` are the inputs that it changes, and `in_columns` has no lump sum for them.
pub data Correction { causes: List<Cause>, in_columns: Line }

// Whether the line states a new weight or zone, and refunds just what the contract says that saves.
pub fn correction_by(contract: Contract, quote: Quote, earlier: [Line], line: Line) -> Correction? {
  claim if result is some(found) { billed_cents([found.in_columns]) == billed_cents([line]) }

  if line.weight is none and line.zone is none { return none }
  service = contract.services.get(quote.service) else panic("the quote is from this contract")
  (singles, _) = split_duplicates(earlier)
  was = rated_by(service, quote, singles)
  now = Rating { weight: line.weight else was.weight, zone: line.zone else was.zone }
  from = was.price(service, quote.day) else net_amounts(singles).freight
  to = try now.price(service, quote.day)
  if to >= from { return none }

  var causes = List<Cause>()
  if now.weight != was.weight { causes.push(:weight) }
  if now.zone != was.zone { causes.push(:zone) }
  if line.freight == to - from { return Correction { causes, in_columns: line } }
  if line.freight != 0 { return none }

  // The fuel may round another way beside the surcharges that were billed.
  for surcharges in [
    quote.surcharges,
    as_billed(quote, compare_surcharges(contract, quote, singles)),
  ] {
    change = quote.terms.price(to, surcharges).minus(quote.terms.price(from, surcharges))
    if line.credit != change.total() { continue }
    in_columns = Line {
      ..line,
      freight: change.freight,
      discount: line.discount + change.discount,
      fuel: line.fuel + change.fuel,
      credit: 0,
    }

    return Correction { causes, in_columns }
  }

  none
}

data ComparedFee { name: Text, expected: Money, billed: Money, bears_fuel: Bool? }

// Lists each surcharge that's due or was billed.
fn compare_surcharges(contract: Contract, quote: Quote, lines: [Line]) -> List<ComparedFee> {
  var billed_by_name = Map<Text, Money>()
  for name in quote.surcharge_names { billed_by_name[name] = 0 }
  for line in lines {
    for fee in line.surcharges { billed_by_name.get_or_insert(fee.name, 0) += fee.amount }
  }

  billed_by_name.map((name, billed) => {
    listed = contract.surcharge(name, quote.day)
    expected: Money = if listed is some(fee) and quote.surcharge_names.has(name) {
      fee.amount
    } else {
      0
    }

    ComparedFee { name, expected, billed, bears_fuel: listed?.bears_fuel }
  })
}

// The billed surcharges, as if fuel were charged on those that the contract doesn't list.
fn as_billed(quote: Quote, fees: [ComparedFee]) -> Surcharges {
  var surcharges = quote.surcharges
  for fee in fees {
    surcharges.add(fee.billed - fee.expected, fee.bears_fuel else true)
  }

  surcharges
}
