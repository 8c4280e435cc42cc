import ./samples { day, sample_contract, sample_shipment, sample_tables }
import ./sheet { Sheet }
import ./units { Side }

fn quote_after(change: fn(edit Shipment)) -> Quote {
  var shipment = sample_shipment()
  change(edit shipment)
  quote(sample_contract(), shipment)
}

test "the discount comes off the freight, and fuel is charged on what's left" {
  expect quote(sample_contract(), sample_shipment()).price
    == Price { freight: 16.00, discount: -4.00, fuel: 1.20 }
  expect quote(sample_contract(), sample_shipment(sent: "12-01")).price.fuel == 1.50
}

test "a discount stops at the minimum charge" {
  small = Shipment { ..sample_shipment(), zone: "2", weight: 1 }
  expect quote(sample_contract(), small).price
    == Price { freight: 9.00, discount: -1.00, fuel: 0.80 }
}

test "a surcharge isn't discounted, and bears fuel only if the contract says so" {
  expect quote_after((edit s) => { s.surcharges = ["signature", "residential", "signature"] }).price
    == Price { freight: 16.00, discount: -4.00, surcharges: 10.00, fuel: 1.60 }
}

test "a bulky box is priced by its volume" {
  at_the_limit = quote_after((edit s) => { s.sides = Sides { length: 12, width: 12, height: 12 } })
  expect at_the_limit.weight == 4

  bulky = quote_after((edit s) => { s.sides = Sides { length: 12, width: 12, height: 12.01 } })
  expect bulky.weight == 12.443 and bulky.price.freight == 32.00
}

test "a bulky box that's heavier still is priced by the scale" {
  box = Sides { length: 13.9, width: 10, height: 20 }
  rule = VolumeRule { divisor: 139, bulky_over: 0 }
  expect billable_weight(19, box, rule) == 20
  expect billable_weight(21, box, rule) == 21
  expect billable_weight(19, box, none) == 19
}

test "a heavy or long box owes its surcharge once, listed or not" {
  long = Sides { length: 1, width: 48.01, height: 1 }
  expect quote_after((edit s) => { s.weight = 50 }).surcharge_names.is_empty()
  expect quote_after((edit s) => { s.weight = 50.001 }).price.surcharges == 20.00
  expect quote_after((edit s) => { s.sides = Sides { ..long, width: 48 } }).price.surcharges == 0
  expect quote_after((edit s) => { s.sides = long }).price.surcharges == 20.00

  both = Shipment { ..sample_shipment(), weight: 60, sides: long, surcharges: ["handling"] }
  expect quote(sample_contract(), both).price.surcharges == 20.00
}

test "any of a box's sides may be the one that's too long" {
  (length, width, height): (Side, Side, Side) = each((48.01, 1, 1), (1, 48.01, 1), (1, 1, 48.01))
  expect quote_after((edit s) => { s.sides = Sides { length, width, height } }).surcharge_names
    == ["handling"]
}

test "a box's volume weight doesn't make it heavy" {
  bulky = quote_after((edit s) => { s.sides = Sides { length: 20, width: 20, height: 20 } })
  expect bulky.weight > 50 and bulky.surcharge_names.is_empty()
}

test "what the contract doesn't cover isn't guessed" {
  expect quote_after((edit s) => { s.service = "air" }) fails :unknown_service("air")
  expect quote_after((edit s) => { s.surcharges = ["gift"] }) fails :unknown_surcharge("gift")
  expect quote_after((edit s) => { s.postal_code = "30301" }) fails :no_zone("30301")
  expect quote_after((edit s) => { s.weight = 71 }) fails :no_rate("5", 71)
  expect quote_after((edit s) => { s.sent = day("08-31") }) fails :no_fuel_rate(_)
}

table Symbol | text: Str  | counts: Bool {
  one        | "1"        | true
  ring       | "Å"        | true
  hyphen     | "-"        | true
  space      | " "        | false
  mark       | "\u{200e}" | false
}

type CodeLength = Int where 1 <= it <= 4

// The chart may have a row for each start of the postal code, with a zone of its own.
data DrawnRow { lengths: [CodeLength?; 2] }

test "a parcel is priced by the longest prefix that allows its postal code's length" (
  typed: [Symbol; 4],
  rows: [DrawnRow?; 3],
) {
  code = typed.filter(symbol => symbol.counts).map(symbol => symbol.text)
  var tables = sample_tables(), expected = "doesn't cover"
  tables.zones.text = "prefix,zone,lengths\n"
  for at, zone in ["8", "2", "5"] {
    row = rows[at] else continue
    if at >= code.size { break }
    lengths = row.lengths.filter_map(length => length)
    cell = lengths.map(length => "{length}").join("; ")
    tables.zones.text.add("{code[..at + 1].join("")},{zone},{cell}\n")
    if lengths.is_empty() or lengths.any(length => length == code.size) {
      expected = "priced in zone {zone}"
    } else if expected == "doesn't cover" {
      expected = "length is wrong"
    }
  }

  header = "tracking,sent,service,postal_code,weight,length,width,height,surcharges"
  text = "{header}\nA1,2026-10-05,ground,{typed.map(symbol => symbol.text).join("")},4,,,,"
  shipment = shipments.parse(Sheet { name: "shipments.csv", text })[0]
  contract = contract.parse(tables)
  outcome = ("priced in zone {quote(contract, shipment).zone}") catch reason { reason.describe() }
  expect outcome.contains(expected)
  expect quote(contract, Shipment { ..shipment, zone: "2" }).zone == "2"
}

fn reason_under(tables: contract.Tables, shipment: Shipment) -> Text {
  contract = contract.parse(tables)
  _ = quote(contract, shipment) catch reason { return reason.describe() }
  "priced"
}

test "a rate for other days prices nothing, and the reason says so" {
  var tables = sample_tables()
  tables.rates.text = "service,zone,up_to,price,last_day\nground,5,5,16,2026-10-04\nground,5,1,9,"
  expect reason_under(tables, sample_shipment(sent: "10-04")) == "priced"
  expect reason_under(tables, Shipment { ..sample_shipment(), weight: 5 })
    == "the contract has a rate for weight 5 in zone 5 only for other days"
  expect reason_under(tables, Shipment { ..sample_shipment(), weight: 5.001 })
    == "the contract has no rate for weight 5.001 in zone 5"
}

test "a service or a zone for other days prices nothing, and the reason says so" {
  var tables = sample_tables()
  tables.zones.text = "prefix,zone,lengths,first_day\n6,5,5,2026-10-06"
  expect reason_under(tables, sample_shipment(sent: "10-06")) == "priced"
  expect reason_under(tables, sample_shipment())
    == `the zone chart covers the postal code "60601" only for other days`
  expect reason_under(tables, Shipment { ..sample_shipment(), postal_code: "6060" })
    .ends_with("its length is wrong")

  tables.services.text = """
    service,discount,minimum,divisor,bulky_over,last_day
    ground,25,8.00,,,2026-10-06
    express,40,15.00,,,
    """

  expect reason_under(tables, sample_shipment(sent: "10-06")) == "priced"
  expect reason_under(tables, sample_shipment(sent: "10-07"))
    == `the contract has the service "ground" only for other days`
}

fn with_surcharges(rows: [Str]) -> Contract {
  var tables = sample_tables()
  header = "name,amount,fuel,over_weight,over_length,first_day,last_day,due_with"
  tables.surcharges.text = "{header}\n{rows.join("\n")}"
  contract.parse(tables)
}

test "a surcharge has the amount, the fuel and the limits of its row in force" {
  contract = with_surcharges(["heavy,5,no,3,,2026-10-07,,", "heavy,4,yes,3.5,,,2026-10-05,"])
  (sent, weight, surcharges, fuel): (Str, units.StatedWeight, Money, Money) = each(
    ("10-05", 3.5, 0, 1.20),
    ("10-05", 4, 4, 1.60),
    ("10-06", 4, 0, 1.20),
    ("10-07", 3.5, 5, 1.20),
  )

  expect quote(contract, Shipment { ..sample_shipment(sent: sent), weight }).price
    == Price { freight: 16.00, discount: -4.00, surcharges, fuel }
}

test "a row for other days doesn't change the order of the surcharges that are due" {
  contract =
    with_surcharges(["a,1,yes,1,,,2026-10-04,", "b,1,yes,1,,,,", "a,1,yes,1,,2026-10-05,,"])
  expect quote(contract, sample_shipment()).surcharge_names == ["b", "a"]
}

test "a fee that's due with all is charged once on every parcel of its season" {
  contract = with_surcharges(["peak,1,no,{each("", "3", "50")},,2026-10-05,,{each("all", "ALL")}"])
  surcharges: List<Text> = each([], ["peak"])
  expect quote(contract, Shipment { ..sample_shipment(), surcharges }).price.surcharges == 1
  expect quote(contract, sample_shipment(sent: "10-04")).price.surcharges == 0
}

test "a fee is due with another by the record or by that one's limits, and by its own too" {
  contract = with_surcharges(["peak,1,no,30,,,,Handling", "handling,20,no,50,48,,2026-10-05,"])
  parcel = sample_shipment()
  long = Sides { length: 49, width: 1, height: 1 }
  (shipment, due): (Shipment, Money) = each(
    (parcel, 0),
    (Shipment { ..parcel, surcharges: ["handling"] }, 21),
    (Shipment { ..parcel, sides: long }, 21),
    (Shipment { ..parcel, sides: long, sent: day("10-06") }, 0),
    (Shipment { ..parcel, surcharges: ["peak"] }, 1),
    (Shipment { ..parcel, weight: 31 }, 1),
    (Shipment { ..parcel, weight: 51, surcharges: ["peak", "handling"] }, 21),
  )

  expect quote(contract, shipment).price.surcharges == due
}
