// What the command does with the lengths in the zone chart.
import server/scenarios { write_file }
import ../main { audit_rows, listed_rows, refusal, with_tool, zone_row }

test "a postal code that lost its zero isn't priced" with scenarios {
  with_tool(() => {
    write_file("contract/zones.csv", "prefix,zone,lengths\n0,8,5; 10\n1,2,5; 10\n6,5,\n")
    ended = audit_rows(
      [
        "B1,2026-10-05,ground,1001,4,,,,",
        "B2,2026-10-05,ground,01001-1234,4,,,,",
        "B3,2026-10-05,ground,10001,4,,,,",
      ],
      [
        "W41,2026-10-09,charge,B1,2026-10-05,4,8,20.00,-5.00,,1.50,",
        "W41,2026-10-09,charge,B2,2026-10-05,4,8,20.00,-5.00,residential=4.00,1.90,",
        "W41,2026-10-09,charge,B3,2026-10-05,4,5,16.00,-4.00,,1.20,",
      ],
    )

    expect listed_rows(ended) == [
      "B2,2026-10-05,,W41,20.90,16.50,surcharge: residential,0.00,4.00,0.00,0.00,4.00,0.40,0.00,4.40,4.40,",
      zone_row("B3", "2026-10-05"),
    ]

    expect ended.stderr.ends_with(
      "B1 sent 2026-10-05  the zone chart has a prefix for the postal code \"1001\", but its length is wrong\n"
    )
  })
}

test "a prefix that rules out a postal code's length leaves it to a shorter one" with scenarios {
  with_tool(() => {
    write_file("contract/zones.csv", "prefix,zone,lengths\nPA,2,\nPA20,8,7\n")
    ended = audit_rows(
      ["C1,2026-10-05,ground,PA2 0AB,4,,,,", "C2,2026-10-05,ground,PA20 9AA,4,,,,"],
      [
        "W41,2026-10-09,charge,C1,2026-10-05,4,8,20.00,-5.00,,1.50,",
        "W41,2026-10-09,charge,C2,2026-10-05,4,8,20.00,-5.00,,1.50,",
      ],
    )

    expect listed_rows(ended)
      == ["C1,2026-10-05,,W41,16.50,9.90,zone,2,8,8.00,-2.00,0.00,0.60,0.00,6.60,6.60,"]
  })
}

test "a length of 0 in the zone chart stops the audit" with scenarios {
  with_tool(() => {
    write_file("contract/zones.csv", "prefix,zone,lengths\n1,2,5; 0\n")
    expect audit_rows(
      ["A1,2026-10-05,ground,10001,4,,,,"],
      ["W41,2026-10-09,charge,A1,2026-10-05,4,5,16.00,-4.00,,1.20,"],
    )
      == refusal(
        1,
        "contract/zones.csv, line 2: lengths: must be whole numbers of 1 or more, like 5; 10",
      )
  })
}
