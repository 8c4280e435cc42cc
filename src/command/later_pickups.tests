// What the command does with a parcel that's picked up after a change in the contract.
import server/scenarios { write_file }
import ../main { audit_rows, listed_rows, rising_rates, with_plain_contract, with_tool }

test "a parcel that's picked up after a rise is held back, unless it's billed more still"
    with scenarios {
  with_plain_contract(() => {
    write_file("contract/rates.csv", rising_rates)
    ended = audit_rows(
      [
        "P1,2027-01-02,ground,10001,4,,,,",
        "P2,2027-01-02,ground,10001,4,,,,",
        "P3,2027-01-02,ground,10001,4,,,,",
        "P4,2027-01-02,ground,10001,4,,,,",
        "P5,2027-01-02,ground,10001,4,,,,",
      ],
      [
        "W1,2027-01-08,charge,P1,2027-01-04,4,2,13.00,-3.25,,0.98,",
        "W1,2027-01-08,charge,P2,2027-01-04,4,5,17.00,-4.25,,1.28,",
        "W1,2027-01-08,charge,P3,2027-01-03,4,2,13.00,-3.25,,0.98,",
        "W1,2027-01-08,charge,P4,2027-01-02,4,2,12.00,-3.00,,0.90,",
        "W1,2027-01-08,charge,P5,2027-01-04,4,5,17.00,-4.25,,1.28,",
        "W2,2027-01-15,adjustment,P4,2027-01-04,,,1.00,-0.25,,0.08,",
        "W2,2027-01-15,adjustment,P5,,,,,,,,-3.30",
      ],
    )

    expect listed_rows(ended) == [
      "P2,2027-01-02,,W1,14.03,9.90,zone,2,5,4.00,-1.00,0.00,0.30,0.00,3.30,3.30,",
      "P2,2027-01-02,,W1,14.03,9.90,rate,16.00,17.00,1.00,-0.25,0.00,0.08,0.00,0.83,0.83,",
      "P3,2027-01-02,,W1,10.73,9.90,rate,12.00,13.00,1.00,-0.25,0.00,0.08,0.00,0.83,0.83,",
      "P4,2027-01-02,,W1; W2,10.73,9.90,rate,12.00,13.00,1.00,-0.25,0.00,0.08,0.00,0.83,0.83,",
    ]

    expect ended.stderr.ends_with("""
        P1 sent 2027-01-02  0.83 is held back, since the carrier's ship date is 2027-01-04, when its price is 10.73
        P5 sent 2027-01-02  0.83 is held back, since the carrier's ship date is 2027-01-04, when its price is 10.73

      """)
  })
}

test "a parcel that's picked up after a change in fuel is held back, if that day has a price"
    with scenarios {
  with_plain_contract(() => {
    write_file(
      "contract/fuel.csv",
      """
        service,first_day,last_day,percent
        ground,2026-10-05,2026-10-11,10
        ground,2026-10-12,2026-10-18,12
        """,
    )

    ended = audit_rows(
      [
        "F1,2026-10-09,ground,10001,4,,,,",
        "F2,2026-10-09,ground,10001,4,,,,",
        "F3,2026-10-16,ground,10001,4,,,,",
      ],
      [
        "W42,2026-10-16,charge,F1,2026-10-12,4,2,12.00,-3.00,,1.08,",
        "W42,2026-10-16,charge,F2,2026-10-12,4,2,12.00,-3.00,,1.09,",
        "W43,2026-10-23,charge,F3,2026-10-19,4,2,12.00,-3.00,,1.17,",
      ],
    )

    expect listed_rows(ended)
      == ["F3,2026-10-16,,W43,10.17,10.08,fuel,1.08,1.17,0.00,0.00,0.00,0.09,0.00,0.09,0.09,"]

    expect ended.stderr.ends_with("""
        F1 sent 2026-10-09  0.18 is held back, since the carrier's ship date is 2026-10-12, when its price is 10.08
        F2 sent 2026-10-09  0.19 is held back, since the carrier's ship date is 2026-10-12, when its price is 10.08

      """)
  })
}

test "a later pickup is held back if its bill is up to 0.05 over a higher price" with scenarios {
  with_tool(() => {
    ended = audit_rows(
      [
        "P1,2026-10-05,ground,10001,4,,,,",
        "P2,2026-12-05,ground,10001,4,,,,",
        "P3,2027-01-02,ground,10001,4,,,,",
        "P4,2027-01-02,ground,10001,4,,,,",
      ],
      [
        "W41,2026-10-09,charge,P1,2026-10-06,4,2,12.00,-3.00,,0.91,",
        "W50,2026-12-11,charge,P2,2026-12-07,4,2,12.00,-3.00,peak=2.00,1.39,",
        "W1,2027-01-08,charge,P3,2027-01-04,4,2,12.60,-3.15,,1.23,",
        "W1,2027-01-08,charge,P4,2027-01-04,4,2,12.60,-3.15,,1.24,",
      ],
    )

    expect listed_rows(ended) == [
      "P1,2026-10-05,,W41,9.91,9.90,fuel,0.90,0.91,0.00,0.00,0.00,0.01,0.00,0.01,0.01,",
      "P4,2027-01-02,,W1,10.69,10.13,rate,12.00,12.60,0.60,-0.15,0.00,0.05,0.00,0.50,0.50,",
      "P4,2027-01-02,,W1,10.69,10.13,fuel,1.18,1.24,0.00,0.00,0.00,0.06,0.00,0.06,0.06,",
    ]

    expect ended.stderr.contains("2.26 is held back")
  })
}

test "a refund at the new rates with no usable number only gets the warning" with scenarios {
  with_plain_contract(() => {
    write_file("contract/rates.csv", rising_rates.replace("5,5,17.00", "5,5,18.00"))
    ended = audit_rows(
      ["P1,2027-01-02,ground,10001,4,,,,"],
      [
        "W1,2027-01-08,charge,P1,2027-01-04,4,5,18.00,-4.50,,1.35,",
        "W2,2027-01-15,adjustment,,,,,-5.00,1.25,,-0.37,",
      ],
    )

    expect listed_rows(ended) == [
      "P1,2027-01-02,,W1,14.85,9.90,zone,2,5,4.00,-1.00,0.00,0.30,0.00,3.30,3.30,",
      "P1,2027-01-02,,W1,14.85,9.90,rate,16.00,18.00,2.00,-0.50,0.00,0.15,0.00,1.65,1.65,",
    ]

    expect ended.stderr.ends_with("in the list:\n  b.csv:3  no number  -4.12\n")
  })
}
