// Works out which weight and zone a parcel's freight was billed by, after all of its adjustments.
import time { Date }
import ./bills { Line }
import ./contract { Service }
import ./pricing { Quote }
import ./units { Money, Weight }

pub data Rating { weight: Weight, zone: Text }

pub fn Rating.price(self, service: Service, day: Date) -> Money? {
  service.list_price(@zone, @weight, day)
}

// A refund may leave them out, or repeat the wrong ones, so each change in the freight is checked
// against the rate table.
pub fn rated_by(service: Service, quote: Quote, lines: [Line]) -> Rating {
  right = Rating { weight: quote.weight, zone: quote.zone }
  var rating = right, freight: Money = 0, rate_error: Money = 0, named = List<Rating>()
  for line in lines {
    if line.freight == 0 { continue }
    freight += line.freight
    if freight == 0 {
      (rating, rate_error) = (right, 0)
      continue
    }

    rating = Rating { weight: line.weight else rating.weight, zone: line.zone else rating.zone }

    // The line either leaves a wrong rate as it was, or puts it right.
    prices = [freight - rate_error, freight]
    if not prices.any(price => rating.price(service, quote.day) == price) {
      if named.first() != rating { named = named_ratings(rating, right, lines) }
      fitting =
        prices.flat_map(price => named.filter(other => other.price(service, quote.day) == price))
      if fitting.first() is some(other) { rating = other }
    }

    rate_error = freight - (rating.price(service, quote.day) else freight)
  }

  if freight == quote.price.freight { right } else { rating }
}

// Each pairing of a weight and a zone that the bills or the contract give, likeliest first.
fn named_ratings(stated: Rating, right: Rating, lines: [Line]) -> List<Rating> {
  weights = Set.of([stated.weight, right.weight] + lines.filter_map(line => line.weight)).keys()
  zones = Set.of([stated.zone, right.zone] + lines.filter_map(line => line.zone)).keys()
  zones.flat_map(zone => weights.map(weight => Rating { weight, zone }))
}
