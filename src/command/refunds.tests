// What the command asks for after a refund under a parcel's number.
import server/scenarios
import ../main { audit_rows, listed_rows, with_tool }

test "a row that's refunded column by column isn't asked for again" with scenarios {
  with_tool(() => {
    ended = audit_rows(
      ["A,2026-12-01,ground,10001,1,,,,", "B,2026-12-01,ground,10001,1,,,,"],
      [
        "W1,2026-12-04,charge,A,2026-12-01,15,5,32.00,-8.00,residential=4.00,3.50,",
        "W1,2026-12-04,charge,B,2026-12-01,8,8,28.00,-7.00,,2.63,",
        "W2,2026-12-11,adjustment,A,2026-12-01,,,-15.00,5.00,,-1.25,",
        "W2,2026-12-11,adjustment,B,2026-12-01,1,,-7.00,3.00,,-0.50,",
      ],
      each("--at-least 1", ""),
    )

    expect listed_rows(ended) == [
      "A,2026-12-01,,W1; W2,20.25,9.00,zone,2,5,8.00,-2.00,0.00,0.75,0.00,6.75,6.75,",
      "A,2026-12-01,,W1; W2,20.25,9.00,surcharge: residential,0.00,4.00,0.00,0.00,4.00,0.50,0.00,4.50,4.50,",
      "B,2026-12-01,,W1; W2,19.13,9.00,zone,2,8,12.00,-3.00,0.00,1.13,0.00,10.13,10.13,",
    ]
  })
}

test "a parcel is too small once one sum has paid all that was asked for" with scenarios {
  with_tool(() => {
    ended = audit_rows(
      ["A,2026-10-05,ground,10001,4,,,,"],
      [
        "W1,2026-10-09,charge,A,2026-10-05,15,8,44.00,-11.00,residential=4.00; signature=6.00,3.69,",
        "W2,2026-10-16,adjustment,A,2026-10-05,,,,,,,-26.40",
      ],
      "--at-least 7",
    )

    expect listed_rows(ended) == []
    expect ended.stderr.contains("Too small") and ended.stderr.contains("10.39 was let go")
  })
}

test "a weight that's corrected by a lump sum isn't asked for again" with scenarios {
  with_tool(() => {
    ended = audit_rows(
      ["A,2026-10-05,ground,60601,4,,,,"],
      [
        "W1,2026-10-09,charge,A,2026-10-05,15,8,44.00,-11.00,residential=4.00,3.70,",
        "W2,2026-10-16,adjustment,A,2026-10-05,4,8,,,,,-19.80",
      ],
      each("--at-least 1", ""),
    )

    expect listed_rows(ended) == [
      "A,2026-10-05,,W1; W2,20.90,13.20,zone,5,8,4.00,-1.00,0.00,0.30,0.00,3.30,3.30,",
      "A,2026-10-05,,W1; W2,20.90,13.20,surcharge: residential,0.00,4.00,0.00,0.00,4.00,0.40,0.00,4.40,4.40,",
    ]
  })
}
