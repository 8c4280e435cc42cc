// What the command does with a contract that changes.
import server/scenarios { write_file }
import ../main { audit_rows, listed_rows, refusal, rising_rates, with_plain_contract }

test "a parcel is priced by the rates in force on the day that it was sent" with scenarios {
  with_plain_contract(() => {
    write_file(
      "contract/rates.csv",
      """
        service,zone,up_to,price,first_day,last_day
        ground,2,5,13.00,2027-01-04,
        ground,2,10,17.00,2027-01-04,
        ground,5,5,17.00,2027-01-04,
        ground,5,10,21.00,2027-01-04,
        ground,2,2,11.00,2027-01-04,
        ground,2,5,12.00,,2027-01-03
        ground,2,10,16.00,,2027-01-03
        ground,5,5,16.00,,2027-01-03
        ground,5,10,20.00,,2027-01-03
        """,
    )

    ended = audit_rows(
      [
        "A1,2027-01-03,ground,10001,4,,,,",
        "A2,2027-01-03,ground,10001,4,,,,",
        "A3,2027-01-04,ground,10001,4,,,,",
        "A4,2027-01-04,ground,10001,4,,,,",
        "A5,2027-01-03,ground,10001,2,,,,",
        "A6,2027-01-04,ground,10001,2,,,,",
      ],
      [
        "W1,2027-01-08,charge,A1,2027-01-03,4,2,12.00,-3.00,,0.90,",
        "W1,2027-01-08,charge,A2,2027-01-03,4,2,13.00,-3.25,,0.98,",
        "W1,2027-01-08,charge,A3,2027-01-04,4,2,13.00,-3.25,,0.98,",
        "W1,2027-01-08,charge,A4,2027-01-04,4,5,17.00,-4.25,,1.28,",
        "W1,2027-01-08,charge,A5,2027-01-03,2,2,12.00,-3.00,,0.90,",
        "W1,2027-01-08,charge,A6,2027-01-04,2,2,12.00,-3.00,,0.90,",
      ],
    )

    expect listed_rows(ended) == [
      "A2,2027-01-03,,W1,10.73,9.90,rate,12.00,13.00,1.00,-0.25,0.00,0.08,0.00,0.83,0.83,",
      "A4,2027-01-04,,W1,14.03,10.73,zone,2,5,4.00,-1.00,0.00,0.30,0.00,3.30,3.30,",
      "A6,2027-01-04,,W1,9.90,9.08,rate,11.00,12.00,1.00,-0.25,0.00,0.07,0.00,0.82,0.82,",
    ]
  })
}

test "a December parcel that's reweighed at January's rates is traced by December's"
    with scenarios {
  with_plain_contract(() => {
    write_file("contract/rates.csv", rising_rates)
    ended = audit_rows(
      [
        "B1,2026-12-28,ground,10001,4,,,,",
        "B2,2026-12-28,ground,10001,4,,,,",
        "B3,2026-12-28,ground,10001,4,,,,",
        "B3,2027-01-11,ground,10001,4,,,,",
      ],
      [
        "W53,2026-12-31,charge,B1,2026-12-28,4,2,12.00,-3.00,,0.90,",
        "W53,2026-12-31,charge,B2,2026-12-28,4,2,12.00,-3.00,,0.90,",
        "W53,2026-12-31,charge,B3,2026-12-28,4,2,12.00,-3.00,,0.90,",
        "W2,2027-01-15,charge,B3,2027-01-11,4,2,13.00,-3.25,,0.98,",
        "W2,2027-01-15,adjustment,B1,,8,,5.00,-1.25,,0.38,",
        "W2,2027-01-15,adjustment,B2,,8,,5.00,-1.25,,0.38,",
        "W3,2027-01-22,adjustment,B2,,,,,,,,-4.13",
      ],
    )

    expect listed_rows(ended) == [
      "B1,2026-12-28,,W53; W2,14.03,9.90,weight,4,8,4.00,-1.00,0.00,0.30,0.00,3.30,3.30,",
      "B1,2026-12-28,,W53; W2,14.03,9.90,rate,16.00,17.00,1.00,-0.25,0.00,0.08,0.00,0.83,0.83,",
    ]
  })
}

test "two rates for one day stop the audit" with scenarios {
  with_plain_contract(() => {
    write_file(
      "contract/rates.csv",
      """
        service,zone,up_to,price,first_day,last_day
        ground,2,5,12.00,,2027-01-04
        ground,2,5,13.00,2027-01-04,
        """,
    )

    ended = audit_rows(
      ["H1,2026-10-05,ground,10001,4,,,,"],
      ["W41,2026-10-09,charge,H1,2026-10-05,4,2,12.00,-3.00,,0.90,"],
    )

    expect ended == refusal(
      1,
      "contract/rates.csv, line 3: this service, zone and weight already have a price, on days that overlap line 2's",
    )
  })
}

test "a service's terms and a postal code's zone may change with the date" with scenarios {
  with_plain_contract(() => {
    write_file(
      "contract/services.csv",
      """
        service,discount,minimum,divisor,bulky_over,first_day,last_day
        ground,25,8.00,139,1728,,2027-01-03
        ground,20,9.00,139,,2027-01-04,
        """,
    )

    write_file(
      "contract/zones.csv",
      """
        prefix,zone,first_day
        1,2,
        6,5,
        606,8,2027-01-04
        """,
    )

    ended = audit_rows(
      [
        "C1,2027-01-03,ground,10001,4,10,10,10,",
        "C2,2027-01-04,ground,10001,4,10,10,10,",
        "C3,2027-01-03,ground,60601,4,,,,",
        "C4,2027-01-04,ground,60601,4,,,,",
      ],
      [
        "W1,2027-01-08,charge,C1,2027-01-03,8,2,16.00,-4.00,,1.20,",
        "W1,2027-01-08,charge,C2,2027-01-04,8,2,16.00,-3.20,,1.28,",
        "W1,2027-01-08,charge,C3,2027-01-03,4,8,20.00,-5.00,,1.50,",
        "W1,2027-01-08,charge,C4,2027-01-04,4,8,20.00,-4.00,,1.60,",
      ],
    )

    expect listed_rows(ended) == [
      "C1,2027-01-03,,W1,13.20,9.90,weight,4,8,4.00,-1.00,0.00,0.30,0.00,3.30,3.30,",
      "C3,2027-01-03,,W1,16.50,13.20,zone,5,8,4.00,-1.00,0.00,0.30,0.00,3.30,3.30,",
    ]
  })
}

test "a parcel isn't priced by a rate or a surcharge that has ended" with scenarios {
  with_plain_contract(() => {
    write_file(
      "contract/rates.csv",
      """
        service,zone,up_to,price,first_day,last_day
        ground,2,5,12.00,,2027-01-03
        ground,2,10,16.00,,2027-01-03
        ground,5,5,16.00,,2027-01-03
        ground,5,10,20.00,,2027-01-03
        """,
    )

    write_file(
      "contract/surcharges.csv",
      """
        name,amount,fuel,over_weight,over_length,first_day,last_day,due_with
        residential,4.00,yes,,,,2026-12-31,
        """,
    )

    ended = audit_rows(
      [
        "G1,2027-01-04,ground,10001,4,,,,",
        "G2,2027-01-02,ground,10001,4,,,,residential",
        "G3,2027-01-03,ground,10001,4,,,,",
      ],
      [
        "W1,2027-01-08,charge,G1,2027-01-04,4,2,13.00,-3.25,,0.98,",
        "W1,2027-01-08,charge,G2,2027-01-02,4,2,12.00,-3.00,residential=4.50,1.35,",
        "W1,2027-01-08,charge,G3,2027-01-03,4,5,16.00,-4.00,,1.20,",
      ],
    )

    expect listed_rows(ended)
      == ["G3,2027-01-03,,W1,13.20,9.90,zone,2,5,4.00,-1.00,0.00,0.30,0.00,3.30,3.30,"]

    expect ended.stderr.ends_with("""
        G2 sent 2027-01-02  the contract has the surcharge "residential" only for other days
        G1 sent 2027-01-04  the contract has a rate for weight 4 in zone 2 only for other days

      """)
  })
}

test "a peak fee is due in its season, on every parcel or with another surcharge" with scenarios {
  with_plain_contract(() => {
    write_file(
      "contract/surcharges.csv",
      """
        name,amount,fuel,over_weight,over_length,first_day,last_day,due_with
        peak,1.00,yes,,,2026-11-23,2026-12-27,all
        peak home,2.00,no,,,2026-11-23,2026-12-27,Residential
        residential,4.00,yes,,,,2027-01-03,
        residential,4.50,yes,,,2027-01-04,,
        """,
    )

    ended = audit_rows(
      [
        "D1,2026-11-23,ground,10001,4,,,,residential",
        "D2,2026-12-27,ground,10001,4,,,,",
        "D3,2026-12-28,ground,10001,4,,,,",
        "D4,2027-01-03,ground,10001,4,,,,residential",
        "D5,2027-01-04,ground,10001,4,,,,residential",
      ],
      [
        "W48,2026-11-27,charge,D1,2026-11-23,4,2,12.00,-3.00,residential=4.00; peak=1.00; peak home=2.00,1.40,",
        "W53,2026-12-31,charge,D2,2026-12-27,4,2,12.00,-3.00,peak=1.00; peak home=2.00,1.00,",
        "W53,2026-12-31,charge,D3,2026-12-28,4,2,12.00,-3.00,peak=1.00,1.00,",
        "W1,2027-01-08,charge,D4,2027-01-03,4,2,12.00,-3.00,residential=4.50,1.35,",
        "W1,2027-01-08,charge,D5,2027-01-04,4,2,12.00,-3.00,residential=4.50,1.35,",
      ],
    )

    expect listed_rows(ended) == [
      "D2,2026-12-27,,W53,13.00,11.00,surcharge: peak home,0.00,2.00,0.00,0.00,2.00,0.00,0.00,2.00,2.00,",
      "D3,2026-12-28,,W53,11.00,9.90,surcharge: peak,0.00,1.00,0.00,0.00,1.00,0.10,0.00,1.10,1.10,",
      "D4,2027-01-03,,W1,14.85,14.30,surcharge: residential,4.00,4.50,0.00,0.00,0.50,0.05,0.00,0.55,0.55,",
    ]
  })
}
