// What the command asks for after a refund under a parcel's number.
import server/scenarios
import ../main {
  audit_rows, light_parcels, listed_rows, with_plain_contract, with_tool, write_bill,
}

test "a row that's refunded column by column isn't asked for again" with scenarios {
  with_tool(() => {
    ended = audit_rows(
      ["A,2026-12-01,ground,10001,1,,,,", "B,2026-12-01,ground,10001,1,,,,"],
      [
        "W1,2026-12-04,charge,A,2026-12-01,15,5,32.00,-8.00,residential=4.00,3.50,",
        "W1,2026-12-04,charge,B,2026-12-01,8,8,28.00,-7.00,,2.63,",
        "W2,2026-12-11,adjustment,A,2026-12-01,,,-15.00,5.00,,-1.25,",
        "W2,2026-12-11,adjustment,B,2026-12-01,1,,-7.00,3.00,,-0.50,",
      ],
      each("--at-least 1", ""),
    )

    expect listed_rows(ended) == [
      "A,2026-12-01,,W1; W2,20.25,9.00,zone,2,5,8.00,-2.00,0.00,0.75,0.00,6.75,6.75,",
      "A,2026-12-01,,W1; W2,20.25,9.00,surcharge: residential,0.00,4.00,0.00,0.00,4.00,0.50,0.00,4.50,4.50,",
      "B,2026-12-01,,W1; W2,19.13,9.00,zone,2,8,12.00,-3.00,0.00,1.13,0.00,10.13,10.13,",
    ]
  })
}

test "a parcel is too small once one sum has paid all that was asked for" with scenarios {
  with_tool(() => {
    ended = audit_rows(
      ["A,2026-10-05,ground,10001,4,,,,"],
      [
        "W1,2026-10-09,charge,A,2026-10-05,15,8,44.00,-11.00,residential=4.00; signature=6.00,3.69,",
        "W2,2026-10-16,adjustment,A,2026-10-05,,,,,,,-26.40",
      ],
      "--at-least 7",
    )

    expect listed_rows(ended) == []
    expect ended.stderr.contains("Too small") and ended.stderr.contains("10.39 was let go")
  })
}

test "a weight that's corrected by a lump sum isn't asked for again" with scenarios {
  with_tool(() => {
    ended = audit_rows(
      ["A,2026-10-05,ground,60601,4,,,,"],
      [
        "W1,2026-10-09,charge,A,2026-10-05,15,8,44.00,-11.00,residential=4.00,3.70,",
        "W2,2026-10-16,adjustment,A,2026-10-05,4,8,,,,,-19.80",
      ],
      each("--at-least 1", ""),
    )

    expect listed_rows(ended) == [
      "A,2026-10-05,,W1; W2,20.90,13.20,zone,5,8,4.00,-1.00,0.00,0.30,0.00,3.30,3.30,",
      "A,2026-10-05,,W1; W2,20.90,13.20,surcharge: residential,0.00,4.00,0.00,0.00,4.00,0.40,0.00,4.40,4.40,",
    ]
  })
}

test "a second charge is a duplicate, unless either charge was taken back" with scenarios {
  with_plain_contract(() => {
    ended = audit_rows(light_parcels(3), [
      "W1,2026-10-09,charge,A1,2026-10-05,4,2,12.00,-3.00,,0.90,",
      "W1,2026-10-09,charge,A2,2026-10-05,4,2,12.00,-3.00,,0.90,",
      "W1,2026-10-09,charge,A3,2026-10-05,4,8,20.00,-5.00,,1.50,",
      "W2,2026-10-16,charge,A1,2026-10-05,4,2,12.00,-3.00,,0.90,",
      "W2,2026-10-16,charge,A2,2026-10-05,4,2,12.00,-3.00,,0.90,",
      "W2,2026-10-16,adjustment,A3,2026-10-05,,,-20.00,5.00,,-1.50,",
      "W2,2026-10-16,charge,A3,2026-10-05,8,2,16.00,-4.00,,1.20,",
      "W3,2026-10-23,adjustment,A2,2026-10-05,,,,,,,-9.90",
    ])

    expect listed_rows(ended) == [
      "A1,2026-10-05,,W1; W2,19.80,9.90,duplicate on W2,,,12.00,-3.00,0.00,0.90,0.00,9.90,9.90,",
      "A3,2026-10-05,,W1; W2,13.20,9.90,weight,4,8,4.00,-1.00,0.00,0.30,0.00,3.30,3.30,",
    ]
  })
}

test "a refund on a later bill lowers a cause or pays it, in one sum or in columns" with scenarios {
  with_plain_contract(() => {
    write_bill("b2.csv", [
      "W2,2026-10-16,adjustment,A1,,,,,,,,-1.00",
      "W2,2026-10-16,adjustment,A2,,,,,,,,-3.30",
      "W2,2026-10-16,adjustment,A3,,,,-4.00,1.00,,,",
      "W2,2026-10-16,adjustment,A3,,,,,,,-0.30,",
    ])

    ended = audit_rows(
      light_parcels(3),
      [
        "W1,2026-10-09,charge,A1,2026-10-05,8,2,16.00,-4.00,residential=4.00,1.60,",
        "W1,2026-10-09,charge,A2,2026-10-05,8,2,16.00,-4.00,residential=4.00,1.60,",
        "W1,2026-10-09,charge,A3,2026-10-05,8,8,28.00,-7.00,,2.10,",
      ],
      "b2.csv",
    )

    expect listed_rows(ended) == [
      "A1,2026-10-05,,W1; W2,16.60,9.90,weight,4,8,4.00,-1.00,0.00,0.30,0.00,3.30,3.30,",
      "A1,2026-10-05,,W1; W2,16.60,9.90,surcharge: residential,0.00,4.00,0.00,0.00,4.00,0.40,0.00,4.40,3.40,",
      "A1,2026-10-05,,W1; W2,16.60,9.90,credit on W2,,,0.00,0.00,0.00,0.00,-1.00,-1.00,0.00,",
      "A2,2026-10-05,,W1; W2,14.30,9.90,surcharge: residential,0.00,4.00,0.00,0.00,4.00,0.40,0.00,4.40,4.40,",
      "A2,2026-10-05,,W1; W2,14.30,9.90,weight,4,8,4.00,-1.00,0.00,0.30,0.00,3.30,0.00,",
      "A2,2026-10-05,,W1; W2,14.30,9.90,credit on W2,,,0.00,0.00,0.00,0.00,-3.30,-3.30,0.00,",
      "A3,2026-10-05,,W1; W2,19.80,9.90,zone,2,8,12.00,-3.00,0.00,0.90,0.00,9.90,9.90,",
    ]
  })
}
