// One service's rates for one zone, on all days.
import time { Date }
import ./timeline { Timeline }
import ./units { Fee, Weight }

// A lookup passes over at most this many brackets that aren't in force. A smaller number makes more
// eras, which take more memory.
const changes_per_era = 32

pub data Bracket { up_to: Weight, prices: Timeline<Fee> }

// The days are divided into eras, and each lists the positions of the brackets that are in force
// during it. So a lookup doesn't search the tables of other years, whatever weights they have.
pub type RateTable {
  pub readonly brackets: List<Bracket>,
  era_starts: List<Date>,  // The first era has no start.
  eras: List<List<Int>>,
}
  claim goes_light_to_heavy(@brackets)
  claim @era_starts.is_sorted() and @eras.size == @era_starts.size + 1
  claim every era, positions in @eras {
    lists_those_in_force(positions, @brackets, @era_starts.get(era - 1), @era_starts.get(era))
  }

// No weight has two brackets.
spec fn goes_light_to_heavy(brackets: [Bracket]) -> Bool {
  every heavier in 0..brackets.size {
    every lighter in 0..heavier { brackets[lighter].up_to < brackets[heavier].up_to }
  }
}

spec fn lists_those_in_force(
  positions: [Int],
  brackets: [Bracket],
  from: Date?,
  before: Date?,
) -> Bool {
  positions.is_sorted()
    and (every at in positions { 0 <= at < brackets.size })
    and every at, bracket in brackets {
      if bracket.prices.has_row_between(from, before) { positions.has(at) }
    }
}

pub fn RateTable.new(prices_by_weight: Map<Weight, Timeline<Fee>>) -> RateTable {
  var brackets = prices_by_weight.map((up_to, prices) => Bracket { up_to, prices })
  brackets.sort_by(bracket => bracket.up_to)

  changes = brackets.flat_map(bracket => bracket.prices.days_of_change()).sorted()
  var era_starts = changes.chunks(changes_per_era).map(days => days[0])
  era_starts.dedup()
  eras = List.filled_by(era_starts.size + 1, era => {
    in_force_between(brackets, era_starts.get(era - 1), era_starts.get(era))
  })

  RateTable { brackets, era_starts, eras }
}

fn in_force_between(brackets: [Bracket], from: Date?, before: Date?) -> List<Int> {
  claim lists_those_in_force(result, brackets, from, before)

  var positions = List<Int>()
  for at, bracket in brackets {
    if bracket.prices.has_row_between(from, before) { positions.push(at) }
  }

  positions
}

pub fn RateTable.price(self, weight: Weight, day: Date) -> Fee? {
  // It's the price of the lightest bracket in force that holds the weight.
  claim (result is none) == @brackets.all(other => not holds(other, weight, day))
  claim every one in @brackets {
    if is_lightest_to_hold(one, @brackets, weight, day) { result == one.prices.on(day)?.value }
  }

  claim result is none or any one in @brackets { is_lightest_to_hold(one, @brackets, weight, day) }

  positions = @eras[@era_starts.partition_point(start => start <= day)]
  for at in positions[positions.partition_point(lighter => @brackets[lighter].up_to < weight)..] {
    if @brackets[at].prices.on(day) is some(row) { return row.value }
  }

  none
}

spec fn holds(bracket: Bracket, weight: Weight, day: Date) -> Bool {
  weight <= bracket.up_to and bracket.prices.on(day) is not none
}

spec fn is_lightest_to_hold(
  bracket: Bracket,
  brackets: [Bracket],
  weight: Weight,
  day: Date,
) -> Bool {
  holds(bracket, weight, day) and every other in brackets {
    not holds(other, weight, day) or bracket.up_to <= other.up_to
  }
}
