// Recognizes a refund that puts a parcel's weight or zone right, in columns or as a lump sum.
import ./bills { Line, billed_cents, net_amounts }
import ./contract { Contract }
import ./pricing { Quote }
import ./ratings { Rating, rated_by }
import ./tracing { Cause, billed_surcharges, split_duplicates }

// `causes` are the inputs that it changes, and `in_columns` has no lump sum for them.
pub data Correction { causes: List<Cause>, in_columns: Line }

// Whether the line states a new weight or zone, and refunds just what the contract says that saves.
pub fn correction_by(contract: Contract, quote: Quote, earlier: [Line], line: Line) -> Correction? {
  claim if result is some(found) { billed_cents([found.in_columns]) == billed_cents([line]) }

  if line.weight is none and line.zone is none { return none }
  service = contract.services.get(quote.service) else panic("the quote is from this contract")
  (singles, _) = split_duplicates(earlier)
  was = rated_by(service, quote, singles)
  now = Rating { weight: line.weight else was.weight, zone: line.zone else was.zone }
  from = was.price(service, quote.day) else net_amounts(singles).freight
  to = try now.price(service, quote.day)
  if to >= from { return none }

  var causes = List<Cause>()
  if now.weight != was.weight { causes.push(:weight) }
  if now.zone != was.zone { causes.push(:zone) }
  if line.freight == to - from { return Correction { causes, in_columns: line } }
  if line.freight != 0 { return none }

  // The fuel may round another way beside the surcharges that were billed.
  for surcharges in [quote.surcharges, billed_surcharges(contract, quote, singles)] {
    change = quote.terms.price(to, surcharges).minus(quote.terms.price(from, surcharges))
    if line.credit != change.total() { continue }
    in_columns = Line {
      ..line,
      freight: change.freight,
      discount: line.discount + change.discount,
      fuel: line.fuel + change.fuel,
      credit: 0,
    }

    return Correction { causes, in_columns }
  }

  none
}
