// The contract's rate tables, and how they're read.
import csv
import time { Date }
import ./sheet { Filled, Sheet, code_key, each_row, list_items, name_key, zone_key }
import ./timeline { Overlap, Period, Row, Timeline, includes, period_of }
import ./units { Fee, Money, Percent, Side, StatedWeight, Weight }

pub type Divisor = Int where 1 <= it <= 1_000_000, "must be from 1 to 1,000,000"
pub type Volume = Int where 0 <= it <= 1_000_000_000_000, "must be from 0 to 1,000,000,000,000"

// A box whose volume is over `bulky_over` counts as weighing at least its volume / `divisor`.
pub data VolumeRule { divisor: Divisor, bulky_over: Volume }

data Bracket { up_to: Weight, prices: Timeline<Fee> = Timeline() }

pub type Service {
  pub readonly volume_rule: VolumeRule?,
  pub readonly discount: Percent,
  pub readonly minimum: Fee,
  brackets_by_zone: Map<Text, List<Bracket>> = Map(),
  fuel: Timeline<Percent> = Timeline(),
}
  // No weight has two brackets.
  claim every _, brackets in @brackets_by_zone { goes_light_to_heavy(brackets) }

spec fn goes_light_to_heavy(brackets: [Bracket]) -> Bool {
  every heavier in 0..brackets.size {
    every lighter in 0..heavier { brackets[lighter].up_to < brackets[heavier].up_to }
  }
}

// A surcharge is due if the shipment's record lists it, or the box is over one of its thresholds.
pub data Surcharge {
  name: Filled,
  amount: Fee,
  bears_fuel: Bool,
  over_weight: StatedWeight?,
  over_length: Side?,
}

Surcharge is csv.Csv { bears_fuel as "fuel" }

// A prefix's row in the zone chart. With no `lengths`, it covers postal codes of any length.
data Area { zone: Text, lengths: List<Int> }

pub type Contract {
  pub readonly services: Map<Text, Service> = Map(),
  pub readonly surcharges: Map<Text, Surcharge> = Map(),
  zones_by_prefix: Map<Text, Area> = Map(),
}

// Returns the freight before any discount, or none if that day's table doesn't reach that zone or
// weight.
pub fn Service.list_price(self, zone: Str, weight: Weight, day: Date) -> Money? {
  // It's the price of the lightest bracket that holds the weight, or the minimum if that's more.
  claim if @brackets_by_zone.get(zone) is some(listed) {
    (result is none) == listed.all(other => not holds(other, weight, day)) and every one in listed {
      if is_lightest_to_hold(one, listed, weight, day) and one.prices.on(day) is some(rate) {
        result is some(price) and price.units == max(rate.value.units, @minimum.units)
      }
    }
  } else {
    result is none
  }

  brackets = try @brackets_by_zone.get(zone)
  for bracket in brackets[brackets.partition_point(lighter => lighter.up_to < weight)..] {
    if bracket.prices.on(day) is some(row) { return max(Money(row.value), @minimum) }
  }

  none
}

spec fn holds(bracket: Bracket, weight: Weight, day: Date) -> Bool {
  weight <= bracket.up_to and bracket.prices.on(day) is not none
}

spec fn is_lightest_to_hold(
  bracket: Bracket,
  brackets: [Bracket],
  weight: Weight,
  day: Date,
) -> Bool {
  holds(bracket, weight, day) and every other in brackets {
    not holds(other, weight, day) or bracket.up_to <= other.up_to
  }
}

// Whether the table reaches that zone and weight on any day.
pub fn Service.ever_rates(self, zone: Str, weight: Weight) -> Bool {
  @brackets_by_zone.get(zone)?.last() is some(heaviest) and weight <= heaviest.up_to
}

pub fn Service.fuel_percent(self, day: Date) -> Percent? {
  claim (result is none) == every row in @fuel.rows { not includes(row.period, day) }
  claim every row in @fuel.rows {
    if includes(row.period, day) { result == row.value }
  }

  @fuel.on(day)?.value
}

pub fn Contract.zone_of(self, postal_code: Str) -> Text? {
  // Of the rows that cover the code, the longest prefix decides.
  claim every prefix, listed in @zones_by_prefix {
    if covers(prefix, listed, postal_code) and @is_longest_prefix(prefix, postal_code) {
      result == listed.zone
    }
  }

  // No zone comes from a row whose prefix or lengths rule the code out.
  claim if result is some(found) {
    any prefix, listed in @zones_by_prefix {
      covers(prefix, listed, postal_code) and found == listed.zone
    }
  }

  prove every prefix, _ in @zones_by_prefix {
    if prefix.size > 0 and postal_code.starts_with(prefix) { postal_code.is_boundary(prefix.size) }
  }

  length = postal_code.char_count()
  for size in reverse 1..=postal_code.size {
    invariant every prefix, listed in @zones_by_prefix {
      if covers(prefix, listed, postal_code) { prefix.size <= size }
    }

    start = postal_code.slice(0, size) else continue
    area = @zones_by_prefix.get(start) else continue
    if area.lengths.is_empty() or area.lengths.has(length) { return area.zone }
  }

  none
}

spec fn covers(prefix: Str, area: Area, postal_code: Str) -> Bool {
  prefix.size > 0
    and postal_code.starts_with(prefix)
    and (area.lengths.size == 0
      or any length in area.lengths { length == postal_code.char_count() })
}

spec fn Contract.is_longest_prefix(self, prefix: Str, postal_code: Str) -> Bool {
  every other, area in @zones_by_prefix {
    if covers(other, area, postal_code) { other.size <= prefix.size }
  }
}

// Whether the zone chart has a prefix of the code, whatever lengths its row gives.
pub fn Contract.has_prefix_of(self, postal_code: Str) -> Bool {
  for size in 1..=postal_code.size {
    if postal_code.slice(0, size) is some(start) and @zones_by_prefix.has(start) { return true }
  }

  false
}

pub data Tables { services: Sheet, rates: Sheet, zones: Sheet, fuel: Sheet, surcharges: Sheet }

pub fn parse(tables: Tables) -> Contract {
  var contract = Contract {}
  contract.add_services(tables.services)
  contract.add_rates(tables.rates)
  contract.add_zones(tables.zones)
  contract.add_fuel(tables.fuel)
  contract.add_surcharges(tables.surcharges)
  contract
}

fn read_period(file: Sheet, line: Int, first_day: Date?, last_day: Date?) -> Period {
  period_of(first_day, last_day) else fail file.invalid(line, "last_day is before first_day")
}

// To follow "is listed twice". Rows with no dates have no days to point to.
fn shared_days(period: Period, overlap: Overlap) -> Text {
  if period == Period {} and overlap.period == Period {} { return "" }
  ", on days that overlap line {overlap.line}'s"
}

// Where a table's rows needn't have dates, it may leave out these columns.
const date_columns: [Str] = ["first_day", "last_day"]

data ServiceRow {
  service: Filled,
  discount: Percent,
  minimum: Fee,
  divisor: Divisor?,
  bulky_over: Volume?,
}

ServiceRow is csv.Csv

fn Contract.add_services(edit self, file: Sheet) {
  each_row<ServiceRow>(file, [], (row, line) => {
    name = name_key(row.service)
    if @services.has(name) { fail file.invalid(line, "{name} is listed twice") }
    if row.divisor is none and row.bulky_over is not none {
      fail file.invalid(line, "bulky_over needs a divisor")
    }

    volume_rule =
      row.divisor.map(divisor => { VolumeRule { divisor, bulky_over: row.bulky_over else 0 } })
    @services[name] = Service { volume_rule, discount: row.discount, minimum: row.minimum }
  })
}

data RateRow {
  service: Filled,
  zone: Filled,
  up_to: StatedWeight,
  price: Fee,
  first_day: Date?,
  last_day: Date?,
}

RateRow is csv.Csv

fn Contract.add_rates(edit self, file: Sheet) {
  each_row<RateRow>(file, date_columns, (row, line) => {
    edit service = @services.get(name_key(row.service))
      else fail file.invalid(line, "{row.service} isn't in the table of services")
    edit brackets = service.brackets_by_zone.get_or_insert(zone_key(row.zone), [])
    at = brackets.partition_point(bracket => bracket.up_to < row.up_to)
    if brackets.get(at)?.up_to != row.up_to { brackets.insert(at, Bracket { up_to: row.up_to }) }

    period = read_period(file, line, row.first_day, row.last_day)
    brackets[at].prices.add(Row { line, period, value: row.price }) catch overlap {
      days = shared_days(period, overlap)
      fail file.invalid(line, "this service, zone and weight already have a price{days}")
    }
  })
}

data ZoneRow { prefix: Filled, zone: Filled, lengths: Text = "" }
ZoneRow is csv.Csv

fn Contract.add_zones(edit self, file: Sheet) {
  each_row<ZoneRow>(file, ["lengths"], (row, line) => {
    prefix = code_key(row.prefix)
    if @zones_by_prefix.has(prefix) { fail file.invalid(line, "{prefix} is listed twice") }
    lengths = list_items(row.lengths).map(item => {
      parse_length(item)
        else fail file.invalid(line, "lengths: must be whole numbers of 1 or more, like 5; 10")
    })

    @zones_by_prefix[prefix] = Area { zone: zone_key(row.zone), lengths }
  })
}

fn parse_length(item: Str) -> Int? {
  length = try item.to_int()
  if length >= 1 { length } else { none }
}

data FuelRow { service: Filled, first_day: Date, last_day: Date, percent: Percent }
FuelRow is csv.Csv

fn Contract.add_fuel(edit self, file: Sheet) {
  each_row<FuelRow>(file, [], (row, line) => {
    edit service = @services.get(name_key(row.service))
      else fail file.invalid(line, "{row.service} isn't in the table of services")
    period = read_period(file, line, row.first_day, row.last_day)
    service.fuel.add(Row { line, period, value: row.percent }) catch _ {
      fail file.invalid(line, "these days overlap an earlier row's")
    }
  })
}

fn Contract.add_surcharges(edit self, file: Sheet) {
  each_row<Surcharge>(file, [], (row, line) => {
    name = name_key(row.name)
    if @surcharges.has(name) { fail file.invalid(line, "{name} is listed twice") }
    @surcharges[name] = row
  })
}
