import ./samples { day }

fn parse_rows(rows: Str) -> List<Shipment> {
  header = "tracking,sent,service,postal_code,weight,length,width,height,surcharges"
  parse(Sheet { name: "shipments.csv", text: "{header}\n{rows}" })
}

fn problem_in(rows: Str) -> Text {
  _ = parse_rows(rows) catch e { return e.problem }
  "none"
}

test "a record is read, with its names in one spelling" {
  expect parse_rows("1z 01,2026-10-05,Ground,k1a 0b1,2.5,10,8,6.5,Residential") == [
    Shipment {
      tracking: "1Z01",
      sent: day("10-05"),
      service: "ground",
      postal_code: "K1A0B1",
      weight: 2.5,
      sides: Sides { length: 10, width: 8, height: 6.5 },
      surcharges: ["residential"],
    },
  ]
}

test "a record may give its own reference and zone" {
  header = "tracking,sent,service,postal_code,weight,length,width,height,surcharges,reference,zone"
  text = "{header}\nA1,2026-10-05,ground,60601,1,,,,,Order 7,008"
  shipment = parse(Sheet { name: "shipments.csv", text })[0]
  expect shipment.reference == "Order 7" and shipment.zone == "8"
}

test "a number may be reused, but not on the same day" {
  first = "A1,2026-10-05,ground,60601,1,,,,\n"
  expect problem_in("{first}A1,2026-10-06,ground,60601,1,,,,") == "none"
  expect problem_in("{first}a1,2026-10-05,ground,10001,2,,,,")
    == "line 2 has the same tracking number and day"
}

test "a box that can't exist is refused" {
  expect problem_in("A1,2026-10-05,ground,60601,1,{each("10,,6", ",8,6", "10,8,", ",,6")},")
    == "give all of length, width and height, or none of them"
  expect problem_in("A1,2026-10-05,ground,60601,0,,,,")
    == "weight: must be above 0, and at most 1,000,000"
}

test "a number that's only invisible marks is blank, so it can't take the lines that have none" {
  expect problem_in("{each("", "\u{200e}", "\u{ad} \u{202a}")},2026-10-05,ground,60601,1,,,,")
    == "tracking: can't be blank"
}
