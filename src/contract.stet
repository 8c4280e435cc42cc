// The contract's rate tables, and how they're read.
part same_rows

import csv
import time { Date }
import ./rate_table { RateTable }
import ./sheet {
  Filled, IgnoredColumn, Sheet, code_key, each_contract_row, ignored_columns, list_items, name_key,
  zone_key,
}
import ./timeline { Overlap, Period, Row, Timeline, is_in_force, period_of }
import ./units { Fee, Money, Percent, Side, StatedWeight, Weight }

pub type Divisor = Int where 1 <= it <= 1_000_000, "must be from 1 to 1,000,000"
pub type Volume = Int where 0 <= it <= 1_000_000_000_000, "must be from 0 to 1,000,000,000,000"

// A box whose volume is over `bulky_over` counts as weighing at least its volume / `divisor`.
pub data VolumeRule { divisor: Divisor, bulky_over: Volume }

// A row of the table of services.
pub data Tariff { volume_rule: VolumeRule?, discount: Percent, minimum: Fee }

pub type Service {
  tariffs: Timeline<Tariff> = Timeline(),
  rates_by_zone: Map<Text, RateTable> = Map(),
  fuel: Timeline<Percent> = Timeline(),
}

pub type DueWith = all | surcharge(Text)

// A surcharge is due if the shipment's record lists it, the box is over one of its thresholds, or
// `due_with` says so.
pub data Surcharge {
  amount: Fee,
  bears_fuel: Bool,
  over_weight: StatedWeight?,
  over_length: Side?,
  due_with: DueWith?,
}

// A prefix's row in the zone chart. With no `lengths`, it covers postal codes of any length.
data Area { zone: Text, lengths: List<Int> }

pub type Contract {
  pub readonly services: Map<Text, Service> = Map(),
  pub readonly surcharges: Map<Text, Timeline<Surcharge>> = Map(),
  zones_by_prefix: Map<Text, Timeline<Area>> = Map(),
  pub readonly ignored_columns: List<IgnoredColumn> = [],
}

pub fn Service.tariff(self, day: Date) -> Tariff? {
  claim is_in_force(result, @tariffs, day)

  @tariffs.on(day)?.value
}

// Returns the freight before any discount, or none if that day's table doesn't reach that zone or
// weight.
pub fn Service.list_price(self, zone: Str, weight: Weight, day: Date) -> Money? {
  // It's the price in that zone's table, or the minimum if that's more.
  claim if @tariff(day) is some(tariff)
      and @rates_by_zone.get(zone)?.price(weight, day) is some(listed) {
    result is some(found) and found.units == max(listed.units, tariff.minimum.units)
  } else {
    result is none
  }

  price = try @rates_by_zone.get(zone)?.price(weight, day)
  max(Money(price), (try @tariff(day)).minimum)
}

// Whether the table reaches that zone and weight on any day.
pub fn Service.ever_rates(self, zone: Str, weight: Weight) -> Bool {
  @rates_by_zone.get(zone)?.brackets.last() is some(heaviest) and weight <= heaviest.up_to
}

pub fn Service.fuel_percent(self, day: Date) -> Percent? {
  claim is_in_force(result, @fuel, day)

  @fuel.on(day)?.value
}

pub fn Contract.zone_of(self, postal_code: Str, day: Date) -> Text? {
  // Of the rows in force that cover the code, the longest prefix decides.
  claim every prefix, listed in @zones_by_prefix {
    if covers(prefix, listed, postal_code, day) and @is_longest_prefix(prefix, postal_code, day) {
      result == listed.on(day)?.value.zone
    }
  }

  // No zone comes from a row whose days, prefix or lengths rule the parcel out.
  claim if result is some(found) {
    any prefix, listed in @zones_by_prefix {
      covers(prefix, listed, postal_code, day)
        and @is_longest_prefix(prefix, postal_code, day)
        and listed.on(day)?.value.zone == found
    }
  }

  prove every prefix, _ in @zones_by_prefix {
    if prefix.size > 0 and postal_code.starts_with(prefix) { postal_code.is_boundary(prefix.size) }
  }

  length = postal_code.char_count()
  for size in reverse 1..=postal_code.size {
    invariant every prefix, listed in @zones_by_prefix {
      if covers(prefix, listed, postal_code, day) { prefix.size <= size }
    }

    start = postal_code.slice(0, size) else continue
    row = @zones_by_prefix.get(start)?.on(day) else continue
    if row.value.allows(length) { return row.value.zone }
  }

  none
}

fn Area.allows(self, length: Int) -> Bool { @lengths.is_empty() or @lengths.has(length) }

spec fn covers(prefix: Str, areas: Timeline<Area>, postal_code: Str, day: Date) -> Bool {
  prefix.size > 0
    and postal_code.starts_with(prefix)
    and areas.on(day) is some(row)
    and (row.value.lengths.size == 0
      or any length in row.value.lengths { length == postal_code.char_count() })
}

spec fn Contract.is_longest_prefix(self, prefix: Str, postal_code: Str, day: Date) -> Bool {
  every other, areas in @zones_by_prefix {
    if covers(other, areas, postal_code, day) { other.size <= prefix.size }
  }
}

// Whether the zone chart covers the code on any day.
pub fn Contract.ever_covers(self, postal_code: Str) -> Bool {
  length = postal_code.char_count()
  for size in 1..=postal_code.size {
    start = postal_code.slice(0, size) else continue
    areas = @zones_by_prefix.get(start) else continue
    if areas.rows.any(row => row.value.allows(length)) { return true }
  }

  false
}

// Whether the zone chart has a prefix of the code, whatever lengths and days its rows give.
pub fn Contract.has_prefix_of(self, postal_code: Str) -> Bool {
  for size in 1..=postal_code.size {
    if postal_code.slice(0, size) is some(start) and @zones_by_prefix.has(start) { return true }
  }

  false
}

pub fn Contract.surcharge(self, name: Str, day: Date) -> Surcharge? {
  claim if @surcharges.get(name) is some(seasons) {
    is_in_force(result, seasons, day)
  } else {
    result is none
  }

  @surcharges.get(name)?.on(day)?.value
}

pub data Tables { services: Sheet, rates: Sheet, zones: Sheet, fuel: Sheet, surcharges: Sheet }

pub fn parse(tables: Tables) -> Contract {
  var contract = Contract {}
  contract.add_services(tables.services)
  contract.add_rates(tables.rates)
  contract.add_zones(tables.zones)
  contract.add_fuel(tables.fuel)
  contract.add_surcharges(tables.surcharges)
  contract.ignored_columns = ignored_columns<ServiceRow>(tables.services)
    + ignored_columns<RateRow>(tables.rates)
    + ignored_columns<ZoneRow>(tables.zones)
    + ignored_columns<FuelRow>(tables.fuel)
    + ignored_columns<SurchargeRow>(tables.surcharges)
  contract
}

fn read_period(file: Sheet, line: Int, first_day: Date?, last_day: Date?) -> Period {
  period_of(first_day, last_day) else fail file.invalid(line, "last_day is before first_day")
}

// To follow "is listed twice". Rows with no dates have no days to point to.
fn shared_days(period: Period, overlap: Overlap) -> Text {
  if period == Period {} and overlap.period == Period {} { return "" }
  ", on days that overlap line {overlap.line}'s"
}

// Where a table's rows needn't have dates, it may leave out these columns.
const date_columns: [Str] = ["first_day", "last_day"]

data ServiceRow {
  service: Filled,
  discount: Percent,
  minimum: Fee,
  divisor: Divisor?,
  bulky_over: Volume?,
  first_day: Date?,
  last_day: Date?,
}

ServiceRow is csv.Csv

fn Contract.add_services(edit self, file: Sheet) {
  each_contract_row<ServiceRow>(file, date_columns, (row, line) => {
    if row.divisor is none and row.bulky_over is not none {
      fail file.invalid(line, "bulky_over needs a divisor")
    }

    volume_rule =
      row.divisor.map(divisor => { VolumeRule { divisor, bulky_over: row.bulky_over else 0 } })
    tariff = Tariff { volume_rule, discount: row.discount, minimum: row.minimum }
    name = name_key(row.service)
    period = read_period(file, line, row.first_day, row.last_day)
    edit service = @services.get_or_insert(name, Service {})
    service.tariffs.add(Row { line, period, value: tariff }) catch overlap {
      fail file.invalid(line, "{name} is listed twice{shared_days(period, overlap)}")
    }
  })
}

data RateRow {
  service: Filled,
  zone: Filled,
  up_to: StatedWeight,
  price: Fee,
  first_day: Date?,
  last_day: Date?,
}

RateRow is csv.Csv

fn Contract.add_rates(edit self, file: Sheet) {
  var tables = Map<(Text, Text), Map<Weight, Timeline<Fee>>>()
  each_contract_row<RateRow>(file, date_columns, (row, line) => {
    name = name_key(row.service)
    if not @services.has(name) {
      fail file.invalid(line, "{row.service} isn't in the table of services")
    }

    period = read_period(file, line, row.first_day, row.last_day)
    edit brackets = tables.get_or_insert((name, zone_key(row.zone)), Map())
    edit prices = brackets.get_or_insert(row.up_to, Timeline())
    prices.add(Row { line, period, value: row.price }) catch overlap {
      days = shared_days(period, overlap)
      fail file.invalid(line, "this service, zone and weight already have a price{days}")
    }
  })

  for (name, zone), brackets in tables {
    edit service = @services.get(name) else panic("each row's service was found")
    service.rates_by_zone[zone] = RateTable(brackets)
  }
}

data ZoneRow { prefix: Filled, zone: Filled, lengths: Text = "", first_day: Date?, last_day: Date? }
ZoneRow is csv.Csv

fn Contract.add_zones(edit self, file: Sheet) {
  each_contract_row<ZoneRow>(file, ["lengths"] + date_columns, (row, line) => {
    lengths = list_items(row.lengths).map(item => {
      parse_length(item)
        else fail file.invalid(line, "lengths: must be whole numbers of 1 or more, like 5; 10")
    })

    area = Area { zone: zone_key(row.zone), lengths }
    prefix = code_key(row.prefix)
    period = read_period(file, line, row.first_day, row.last_day)
    edit areas = @zones_by_prefix.get_or_insert(prefix, Timeline())
    areas.add(Row { line, period, value: area }) catch overlap {
      fail file.invalid(line, "{prefix} is listed twice{shared_days(period, overlap)}")
    }
  })
}

fn parse_length(item: Str) -> Int? {
  length = try item.to_int()
  if length >= 1 { length } else { none }
}

data FuelRow { service: Filled, first_day: Date, last_day: Date, percent: Percent }
FuelRow is csv.Csv

fn Contract.add_fuel(edit self, file: Sheet) {
  each_contract_row<FuelRow>(file, [], (row, line) => {
    edit service = @services.get(name_key(row.service))
      else fail file.invalid(line, "{row.service} isn't in the table of services")
    period = read_period(file, line, row.first_day, row.last_day)
    service.fuel.add(Row { line, period, value: row.percent }) catch _ {
      fail file.invalid(line, "these days overlap an earlier row's")
    }
  })
}

data SurchargeRow {
  name: Filled,
  amount: Fee,
  fuel: Bool,
  over_weight: StatedWeight?,
  over_length: Side?,
  first_day: Date?,
  last_day: Date?,
  due_with: Text = "",
}

SurchargeRow is csv.Csv

fn Contract.add_surcharges(edit self, file: Sheet) {
  var references = List<(Int, Text)>(), dependents = Set<Text>()
  each_contract_row<SurchargeRow>(file, ["due_with"] + date_columns, (row, line) => {
    surcharge = Surcharge {
      amount: row.amount,
      bears_fuel: row.fuel,
      over_weight: row.over_weight,
      over_length: row.over_length,
      due_with: parse_due_with(row.due_with),
    }

    name = name_key(row.name)
    period = read_period(file, line, row.first_day, row.last_day)
    edit seasons = @surcharges.get_or_insert(name, Timeline())
    seasons.add(Row { line, period, value: surcharge }) catch overlap {
      fail file.invalid(line, "{name} is listed twice{shared_days(period, overlap)}")
    }

    if surcharge.due_with is not none { dependents.add(name) }
    if surcharge.due_with is some(:surcharge(other)) { references.push((line, other)) }
  })

  // A row may name a surcharge that's further down the file.
  for (line, other) in references {
    if not @surcharges.has(other) {
      fail file.invalid(line, "due_with: no surcharge is named {other}")
    }

    if dependents.has(other) {
      fail file.invalid(line, "due_with: {other} has a due_with itself")
    }
  }
}

fn parse_due_with(cell: Str) -> DueWith? {
  name = name_key(cell)
  if name.is_empty() { return none }
  if name == "all" { :all } else { :surcharge(name) }
}
