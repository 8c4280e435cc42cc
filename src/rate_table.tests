import random
import ./samples { day }
import ./timeline { Period, Row }

fn days_on(days: Int) -> Date { day("01-01").plus_days(days) else panic("it's near") }

data Rate { pounds: Int, first: Int, last: Int, price: Fee }

test "a table with many eras gives the price that a search of every row does" (seed: u16) {
  var rng = random.new(seed), rates = List<Rate>(), prices = Map<Weight, Timeline<Fee>>()
  for line in 0..100 {
    first = rng.below(30)
    rate = Rate {
      pounds: 1 + rng.below(30),
      first,
      last: first + rng.below(4),
      price: units.Money.units(line),
    }

    period = Period { first_day: days_on(rate.first), last_day: days_on(rate.last) }
    edit bracket = prices.get_or_insert(Weight.units(rate.pounds * 1000), Timeline())
    bracket.add(Row { line, period, value: rate.price }) catch _ { continue }
    rates.push(rate)
  }

  rate_table = RateTable(prices)
  expect rate_table.eras.size > 3
  pounds = 1 + rng.below(31)
  for sent in -1..34 {
    holding = rates.filter(rate => pounds <= rate.pounds and rate.first <= sent <= rate.last)
    expect rate_table.price(Weight.units(pounds * 1000), days_on(sent))
      == holding.min_by(rate => rate.pounds)?.price
  }
}
