// What the command does with a tracking number that was used twice.
import server/scenarios
import ../main { audit_rows, listed_rows, with_plain_contract }

test "a line under a reused number goes by its ship date, or else is only assumed" with scenarios {
  with_plain_contract(() => {
    ended = audit_rows(
      [
        "R1,2026-10-05,ground,10001,4,,,,",
        "R1,2026-11-16,ground,10001,4,,,,",
      ],
      [
        "W41,2026-10-09,charge,R1,2026-10-05,4,2,12.00,-3.00,,0.90,",
        "W47,2026-11-20,charge,R1,2026-11-16,4,2,12.00,-3.00,,0.90,",
        "W48,2026-11-27,adjustment,R1,2026-10-05,8,2,4.00,-1.00,,0.30,",
        "W48,2026-11-27,adjustment,R1,,,,,,residential=4.00,0.40,",
      ],
    )

    expect listed_rows(ended) == [
      "R1,2026-10-05,,W41; W48,13.20,9.90,weight,4,8,4.00,-1.00,0.00,0.30,0.00,3.30,3.30,",
      "R1,2026-11-16,,W47; W48,14.30,9.90,surcharge: residential,0.00,4.00,0.00,0.00,4.00,0.40,0.00,4.40,4.40,W48",
    ]

    expect ended.stderr.contains("assumed")
  })
}

test "a credit under a reused number holds the earlier parcel back" with scenarios {
  with_plain_contract(() => {
    ended = audit_rows(
      [
        "R1,2026-10-05,ground,10001,4,,,,",
        "R1,2026-11-16,ground,10001,4,,,,",
        "R2,2026-10-05,ground,10001,4,,,,",
      ],
      [
        "W40,2026-10-02,adjustment,R2,,,,,,residential=4.00,0.40,",
        "W41,2026-10-09,charge,R1,2026-10-05,4,5,16.00,-4.00,,1.20,",
        "W41,2026-10-09,charge,R2,2026-10-05,4,8,20.00,-5.00,,1.50,",
        "W47,2026-11-20,charge,R1,2026-11-16,4,2,12.00,-3.00,,0.90,",
        "W48,2026-11-27,adjustment,R1,,,,,,,,-3.30",
      ],
    )

    expect listed_rows(ended)
      == ["R2,2026-10-05,,W41,16.50,9.90,zone,2,8,8.00,-2.00,0.00,0.60,0.00,6.60,6.60,"]

    expect ended.stderr.contains("3.30 is held back")
  })
}
