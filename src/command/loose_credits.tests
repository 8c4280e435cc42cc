// What the command does with a credit that has no usable number.
import server/scenarios
import ../main { audit_rows, listed_rows, with_tool, zone_row }

test "a credit with no number holds back each overcharge of its amount" with scenarios {
  with_tool(() => {
    ended = audit_rows(
      [
        "A1,2026-10-05,ground,10001,4,,,,",
        "A2,2026-10-05,ground,10001,4,,,,",
        "A3,2026-10-06,ground,10001,4,,,,",
      ],
      [
        "W41,2026-10-09,charge,A1,2026-10-05,4,5,16.00,-4.00,,1.20,",
        "W41,2026-10-09,charge,A2,2026-10-05,4,2,12.00,-3.00,residential=4.00,1.30,",
        "W41,2026-10-09,charge,A3,2026-10-06,4,5,16.00,-4.00,,1.20,",
        "W42,2026-10-16,adjustment,,,,,,,,,-3.30",
      ],
    )

    expect listed_rows(ended) == [
      "A2,2026-10-05,,W41,14.30,9.90,surcharge: residential,0.00,4.00,0.00,0.00,4.00,0.40,0.00,4.40,4.40,",
    ]

    expect ended.stderr == """
                   parcels  billed  over contract
      Disputed           1   14.30           4.40
      Held back          2   26.40           6.60
      No shipment            -3.30
      Total              3   37.40

      Parcels to check by hand:
        A1 sent 2026-10-05  3.30 is held back, since the credit at b.csv:5 may be for it
        A3 sent 2026-10-06  3.30 is held back, since the credit at b.csv:5 may be for it

      Credits that fit no shipment. Check that none refunds something in the list:
        b.csv:5  no number  -3.30

      """
  })
}

test "a credit with a mistyped number holds back only what its ship date fits" with scenarios {
  with_tool(() => {
    ended = audit_rows(
      [
        "A0,2026-09-27,ground,10001,4,,,,",
        "A1,2026-10-05,ground,10001,4,,,,",
        "A3,2026-10-06,ground,10001,4,,,,",
      ],
      [
        "W41,2026-10-09,charge,A0,2026-09-27,4,5,16.00,-4.00,,1.20,",
        "W41,2026-10-09,charge,A1,2026-10-05,4,5,16.00,-4.00,,1.20,",
        "W41,2026-10-09,charge,A3,2026-10-06,4,5,16.00,-4.00,,1.20,",
        "W42,2026-10-16,adjustment,AI,2026-10-05,,2,-4.00,1.00,,-0.30,",
      ],
    )

    expect listed_rows(ended) == [zone_row("A0", "2026-09-27"), zone_row("A3", "2026-10-06")]
    expect ended.stderr.contains("A1 sent 2026-10-05  3.30 is held back")
  })
}

test "a loose credit for one cause holds back the whole parcel, but no later one" with scenarios {
  with_tool(() => {
    ended = audit_rows(
      ["A1,2026-10-05,ground,10001,4,,,,", "A4,2026-10-17,ground,10001,4,,,,"],
      [
        "W41,2026-10-09,charge,A1,2026-10-05,4,5,16.00,-4.00,residential=4.00,1.60,",
        "W42,2026-10-16,adjustment,,,,,,,residential=-4.00,-0.40,",
        "W43,2026-10-23,charge,A4,2026-10-17,4,2,12.00,-3.00,residential=4.00,1.30,",
      ],
    )

    expect listed_rows(ended) == [
      "A4,2026-10-17,,W43,14.30,9.90,surcharge: residential,0.00,4.00,0.00,0.00,4.00,0.40,0.00,4.40,4.40,",
    ]

    expect ended.stderr.contains("A1 sent 2026-10-05  7.70 is held back")
  })
}

test "a credit to the account, or of another amount, holds nothing back" with scenarios {
  with_tool(() => {
    ended = audit_rows(
      ["A1,2026-10-05,ground,10001,4,,,,"],
      [
        "W41,2026-10-09,charge,A1,2026-10-05,4,5,16.00,-4.00,,1.20,",
        "W42,2026-10-16,adjustment,Account,,,,,,,,-3.30",
        "W42,2026-10-16,adjustment,,,,,,,,,-3.29",
      ],
    )

    expect listed_rows(ended) == [zone_row("A1", "2026-10-05")]
    expect ended.stderr.ends_with(
      "in the list:\n  b.csv:3  ACCOUNT    -3.30\n  b.csv:4  no number  -3.29\n"
    )
  })
}

test "a loose credit for a parcel's two largest rows holds it back" with scenarios {
  with_tool(() => {
    ended = audit_rows(
      ["A,2026-10-05,ground,10001,4,,,,", "B,2026-10-05,ground,10001,4,,,,"],
      [
        "W1,2026-10-09,charge,A,2026-10-05,4,5,16.00,-4.00,residential=4.00,1.61,",
        "W1,2026-10-09,charge,B,2026-10-05,4,8,20.00,-5.00,,1.50,",
        "W2,2026-10-16,adjustment,,,,,,,,,-7.70",
      ],
      each("--at-least 1", ""),
    )

    expect listed_rows(ended)
      == ["B,2026-10-05,,W1,16.50,9.90,zone,2,8,8.00,-2.00,0.00,0.60,0.00,6.60,6.60,"]
    expect ended.stderr.contains("7.71 is held back")
  })
}
