import ./samples { day, sample_contract, sample_tables }

fn ground(contract: Contract) -> Service {
  contract.services.get("ground") else panic("it's there")
}

test "a weight pays for the lightest bracket that holds it" {
  service = ground(sample_contract())
  expect service.list_price("5", 0.001, day("10-05")) == 11.00
  expect service.list_price("5", 5, day("10-05")) == 16.00
  expect service.list_price("5", 5.001, day("10-05")) == 20.00
  expect service.list_price("5", 70.001, day("10-05")) is none
  expect service.list_price("3", 1, day("10-05")) is none
}

test "rates may come in any order, and none is below the minimum" {
  var tables = sample_tables()
  tables.rates.text.add("Ground,02,3,10.00,,\nground,2,0.5,7.00,,\n")
  service = ground(parse(tables))
  expect service.list_price("2", 2, day("10-05")) == 10.00
  expect service.list_price("2", 0.5, day("10-05")) == 8.00
}

test "fuel goes by the day, and doesn't run on past the table" {
  service = ground(sample_contract())
  expect service.fuel_percent(day("08-31")) is none
  expect service.fuel_percent(day("11-30")) == 10
  expect service.fuel_percent(day("12-01")) == 12.5
  expect service.fuel_percent(Date { year: 2027, month: 2, day: 1 }) is none
}

test "each cell of a service's row reaches its terms" {
  services = sample_contract().services
  expect services.map((name, service) => (name, service.tariff(day("10-05")))) == [
    (
      "ground",
      Tariff {
        discount: 25,
        minimum: 8.00,
        volume_rule: VolumeRule { divisor: 139, bulky_over: 1728 },
      },
    ),
    (
      "express",
      Tariff {
        discount: 40,
        minimum: 15.00,
        volume_rule: VolumeRule { divisor: 139, bulky_over: 0 },
      },
    ),
  ]
}

test "the longest prefix gives the zone" {
  contract = sample_contract()
  expect contract.zone_of("14850", day("10-05")) == "2"
  expect contract.zone_of("14901", day("10-05")) == "5"
  expect contract.zone_of("30301", day("10-05")) is none
  expect contract.zone_of("", day("10-05")) is none
}

test "the example's chart covers a ZIP code and a ZIP+4, but neither once it has lost a zero" {
  start = each("100", "149", "606", "941")
  expect sample_contract().zone_of("{start}01{each("", "-1234")}", day("10-05")) is not none
  expect sample_contract().zone_of("{start}1{each("", "-1234")}", day("10-05")) is none
}

test "the tables' names match in any spelling" {
  var tables = sample_tables()
  tables.zones.text.add("k1a 0,008,\n")
  tables.fuel.text.add("Ground,2026-08-31,2026-08-31,9\n")
  tables.services.text.add("Air,0,0,,\n")
  tables.surcharges.text.add("Gift,1,no,,,,,\n")
  contract = parse(tables)
  expect contract.services.has("air") and contract.surcharges.has("gift")
  expect contract.zone_of("K1A0B1", day("10-05")) == "8"
  expect ground(contract).fuel_percent(day("08-31")) == 9
}

test "a postal code needn't be ASCII" {
  var tables = sample_tables()
  tables.zones.text = "prefix,zone\n1,2\nÅ,3\nÅ1,4\n"
  expect ["ÅÅ", "Å12", "1Å", "Ä1"].map(
    code => parse(tables).zone_of(code, day("10-05")) else "none"
  ) == ["3", "4", "2", "none"]
}

fn problem_after(change: fn(edit Tables)) -> Text {
  var tables = sample_tables()
  change(edit tables)
  _ = parse(tables) catch e { return e.problem }
  "none"
}

test "a contract that could be read in two ways is refused" {
  expect problem_after((edit t) => t.services.text.add("Ground,0,0,,")) == "ground is listed twice"
  expect problem_after((edit t) => t.zones.text.add("149,8,")) == "149 is listed twice"
  expect problem_after((edit t) => t.surcharges.text.add("Signature,1,no,,,,,"))
    == "signature is listed twice"
  expect problem_after((edit t) => t.rates.text.add("express,005,5.0,1,,"))
    == "this service, zone and weight already have a price"
  expect problem_after((edit t) => t.fuel.text.add("ground,2027-01-31,2027-02-06,9"))
    == "these days overlap an earlier row's"
  expect problem_after((edit t) => t.fuel.text.add("ground,2026-08-25,2026-09-01,9"))
    == "these days overlap an earlier row's"
}

test "a length has to be a whole number of 1 or more" {
  cell = each("0", "-5", "5.5", "five", "5 10", "5-10", "\"5,10\"", "5; x")
  expect problem_after((edit t) => { t.zones.text = "prefix,zone,lengths\n1,2,{cell}" })
    == "lengths: must be whole numbers of 1 or more, like 5; 10"
}

test "a prefix is listed only once, even with other lengths" {
  expect problem_after((edit t) => { t.zones.text = "prefix,zone,lengths\n1,2,5\n1,8,4" })
    == "1 is listed twice"
}

test "a contract that makes no sense is refused" {
  expect problem_after((edit t) => t.services.text.add("air,0,0,,5"))
    == "bulky_over needs a divisor"
  expect problem_after((edit t) => t.services.text.add("air,0,0,0,"))
    == "divisor: must be from 1 to 1,000,000"
  expect problem_after((edit t) => t.services.text.add("air,101,0,,"))
    == "discount: must be from 0 to 100"
  expect problem_after((edit t) => t.rates.text.add("air,2,1,1,,"))
    == "air isn't in the table of services"
  expect problem_after((edit t) => t.fuel.text.add("ground,2027-01-06,2027-01-05,9"))
    == "last_day is before first_day"
}

const dated_rates = "service,zone,up_to,price,first_day,last_day"

test "the lightest bracket is chosen among those in force, in any order" {
  rows: List<Str> = [
    "ground,2,5,13,2026-10-06,",
    "ground,2,2,11,2026-10-06,2026-10-07",
    "ground,2,5,12,,2026-10-05",
  ]

  var tables = sample_tables()
  tables.rates.text = "{dated_rates}\n{each(rows, rows.reversed()).join("\n")}"
  (sent, price): (Str, Money) = each(("10-05", 12), ("10-06", 11), ("10-07", 11), ("10-08", 13))
  expect ground(parse(tables)).list_price("2", 2, day(sent)) == price
}

test "a rate's days can't overlap another's, or run backward" {
  (days, problem) = each(
    (
      "2026-10-05,",
      "this service, zone and weight already have a price, on days that overlap line 2's",
    ),
    (",", "this service, zone and weight already have a price, on days that overlap line 2's"),
    ("2026-10-07,2026-10-06", "last_day is before first_day"),
    ("2026-10-06,2026-10-06", "none"),
  )

  text = "{dated_rates}\nground,2,5,12,,2026-10-05\nground,02,5.0,13,{days}"
  expect problem_after((edit t) => { t.rates.text = text }) == problem
}

const dated_services = """
  service,discount,minimum,divisor,bulky_over,first_day,last_day
  ground,20,10.00,,,2026-10-06,
  ground,25,8.00,,,,2026-10-05
  express,40,15.00,,,2030-01-01,
  """

test "a list price goes by that day's minimum, and a rate may name a service of other days" {
  var tables = sample_tables()
  tables.services.text = dated_services
  expect ground(parse(tables)).list_price("2", 1, day("10-05")) == 9.00
  expect ground(parse(tables)).list_price("2", 1, day("10-06")) == 10.00
}

const dated_zones = """
  prefix,zone,lengths,first_day,last_day
  149,8,4,2026-10-07,
  1,2,,,
  149,5,5,2026-10-06,2026-10-06
  """

test "the longest prefix is chosen among the rows in force, each with its own lengths" {
  var tables = sample_tables()
  tables.zones.text = dated_zones
  (sent, zone) = each(("10-05", "2"), ("10-06", "5"), ("10-07", "2"))
  expect parse(tables).zone_of("14901", day(sent)) == zone
}

test "the days of a service or a prefix can't overlap, or run backward" {
  expect problem_after((edit t) => {
    t.services.text = "{dated_services}\nGround,0,0,,,2027-01-01,"
  }) == "ground is listed twice, on days that overlap line 2's"

  expect problem_after((edit t) => { t.zones.text = "{dated_zones}\n149,2,3,,2026-10-06" })
    == "149 is listed twice, on days that overlap line 4's"

  backward = "2026-10-07,2026-10-06"
  expect problem_after((edit t) => { t.services.text = "{dated_services}\nair,0,0,,,{backward}" })
    == "last_day is before first_day"
  expect problem_after((edit t) => { t.zones.text = "{dated_zones}\n6,5,,{backward}" })
    == "last_day is before first_day"
}

const dated_surcharges = "name,amount,fuel,over_weight,over_length,first_day,last_day,due_with"

fn problem_in_surcharges(rows: [Str]) -> Text {
  problem_after((edit t) => { t.surcharges.text = "{dated_surcharges}\n{rows.join("\n")}" })
}

test "a surcharge's days can't overlap, or run backward" {
  expect problem_in_surcharges(["peak,1,no,,,,,", "Peak,2,no,,,2026-12-01,2026-12-01,"])
    == "peak is listed twice, on days that overlap line 2's"
  expect problem_in_surcharges(["peak,1,no,,,2026-12-02,2026-12-01,"])
    == "last_day is before first_day"
}

test "due_with has to name a surcharge, none of whose rows has a due_with" {
  expect problem_in_surcharges(["peak,1,no,,,,,Home", "HOME,4,no,,,,2020-01-01,"]) == "none"
  expect problem_in_surcharges(["peak,1,no,,,,,home"]) == "due_with: no surcharge is named home"
  expect problem_in_surcharges(["peak,1,no,,,,,peak"]) == "due_with: peak has a due_with itself"
  expect problem_in_surcharges([
    "home,4,no,,,2026-01-01,,",
    "peak,1,no,,,2026-01-01,,home",
    "home,4,no,,,,2020-01-01,{each("all", "gift")}",
    "gift,1,no,,,,,",
  ]) == "due_with: home has a due_with itself"
}

test "a mistake in due_with is given with the line that has it" {
  var tables = sample_tables()
  tables.surcharges.text =
    "{dated_surcharges}\na,1,no,,,,,\nb,1,no,,,,,{each("c", "x")}\nc,1,no,,,,,a"
  expect parse(tables) fails sheet.InvalidInput { file: "surcharges.csv", line: 3, .. }
}
