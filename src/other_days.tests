// From the files to the list: a dated contract gives what its rows in force give with no dates.
import ./bills { BilledSurcharge, Line }
import ./samples { sample_charge, sample_shipment, sample_tables }
import ./audit
import ./dispute_list

// The parcel is sent on the 5th. `days` marks which of the 4th, the 5th and the 6th a row covers.
table Span | cells: Str              | days: Str {
  before   | ",2026-10-04"           | "4"
  until    | ",2026-10-05"           | "45"
  only     | "2026-10-05,2026-10-05" | "5"
  from     | "2026-10-05,"           | "56"
  after    | "2026-10-06,"           | "6"
  always   | ","                     | "456"
}

type Choice = Int where 0 <= it <= 2
data DrawnRow { entry: Choice, terms: Choice, span: Span }

// Returns a table's rows with their dates, and those in force without. Leaves out any that overlap.
fn rows_from(drawn: [DrawnRow], entries: [Str], terms: [Str]) -> (Text, Text) {
  var taken = Set<(Text, Char)>(), dated = "", in_force = ""
  for row in drawn {
    entry = entries[row.entry % entries.size]
    days = row.span.days.char_list().map(day => (entry.text(), day))
    if days.any(day => taken.has(day)) { continue }
    taken.extend(days)
    dated.add("{entry},{terms[row.terms]},{row.span.cells}\n")
    if row.span.days.contains("5") { in_force.add("{entry},{terms[row.terms]},,\n") }
  }

  (dated, in_force)
}

fn contract_of(services: Str, rates: Str, zones: Str, surcharges: Str) -> Contract {
  dates = "first_day,last_day"
  var tables = sample_tables()
  tables.services.text = "service,discount,minimum,divisor,bulky_over,{dates}\n{services}"
  tables.rates.text = "service,zone,up_to,price,{dates}\nground,5,70,84,,\n{rates}"
  tables.zones.text = "prefix,zone,lengths,{dates}\n6,5,,,\n{zones}"
  tables.fuel.text = "service,{dates},percent\nground,2026-10-01,2026-10-31,12.5"
  tables.surcharges.text = "name,due_with,amount,fuel,over_weight,over_length,{dates}\n{surcharges}"
  contract.parse(tables)
}

data Drawn {
  services: List<DrawnRow>,
  rates: List<DrawnRow>,
  zones: List<DrawnRow>,
  surcharges: List<DrawnRow>,
}

test "a parcel is priced and traced by the rows in force, as if there were no others" (
  drawn: Drawn,
  is_ordered: Bool,
  billed_weight: Choice,
) {
  // The last of these rows is left out unless the service would have none in force.
  fallback = DrawnRow { entry: 0, terms: 0, span: :only }
  services = rows_from(drawn.services + [fallback], ["ground"], ["25,8,,", "20,18,,", "10,8,139,"])
  rates = rows_from(drawn.rates, ["ground,5,5", "ground,5,10", "ground,2,10"], ["16", "17", "21"])
  zones = rows_from(drawn.zones, ["60", "606"], ["2,", "5,5", "2,4"])
  fees = rows_from(
    drawn.surcharges,
    ["heavy,", "peak,all", "peak heavy,heavy"],
    ["1.03,yes,,", "2.03,yes,3,", "3.03,no,3,"],
  )

  // With no row to name, a file can't have that due_with.
  [all_fees, fees_in_force] = [fees.0, fees.1].map(rows => {
    if "\n{rows}".contains("\nheavy,") { rows } else { rows.replace(",heavy,", ",,") }
  }) else panic("there are two")

  shipment = Shipment {
    ..sample_shipment(),
    sides: shipments.Sides { length: 10, width: 10, height: 10 },
    surcharges: if is_ordered { ["heavy"] } else { [] },
  }

  charge = Line {
    ..sample_charge(),
    weight: units.Weight.units(4000 + 4000 * billed_weight),
    freight: 90,
    surcharges: ["peak", "heavy"].map(name => BilledSurcharge { name, amount: 5 }),
  }

  dated = audit.run(contract_of(services.0, rates.0, zones.0, all_fees), [shipment], [charge])
  plain = audit.run(contract_of(services.1, rates.1, zones.1, fees_in_force), [shipment], [charge])
  expect dated.cases[0].verdict is :disputed(_) | :unpriced(_)
  expect dispute_list.render(dated) == dispute_list.render(plain)
}
