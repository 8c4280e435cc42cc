// How the command prices a parcel from its record.
import server/scenarios { run_command, write_file }
import ../main { audit_rows, inputs, listed_rows, with_plain_contract, write_bill }

test "a box is priced by its volume only if it's bulky, and a discount stops at the minimum"
    with scenarios {
  with_plain_contract(() => {
    write_file(
      "contract/rates.csv",
      """
        service,zone,up_to,price
        ground,2,1,9.00
        ground,2,5,12.00
        ground,2,20,24.00
        ground,2,30,32.00
        """,
    )

    ended = audit_rows(
      [
        "B1,2026-10-05,ground,10001,4,12,12,12,",
        "B2,2026-10-05,ground,10001,4,12,12,13,",
        "B3,2026-10-05,ground,10001,1,,,,",
      ],
      [
        "W1,2026-10-09,charge,B1,2026-10-05,13,2,24.00,-6.00,,1.80,",
        "W1,2026-10-09,charge,B2,2026-10-05,25,2,32.00,-8.00,,2.40,",
        "W1,2026-10-09,charge,B3,2026-10-05,1,2,9.00,,,0.90,",
      ],
    )

    expect listed_rows(ended) == [
      "B1,2026-10-05,,W1,19.80,9.90,weight,4,13,12.00,-3.00,0.00,0.90,0.00,9.90,9.90,",
      "B2,2026-10-05,,W1,26.40,19.80,weight,13.468,25,8.00,-2.00,0.00,0.60,0.00,6.60,6.60,",
      "B3,2026-10-05,,W1,9.90,8.80,discount,-1.00,0.00,0.00,1.00,0.00,0.10,0.00,1.10,1.10,",
    ]
  })
}

test "a record may give its zone and reference, and names match in any spelling" with scenarios {
  with_plain_contract(() => {
    write_file(
      "shipments.csv",
      """
        tracking,sent,reference,service,postal_code,zone,weight,length,width,height,surcharges
        9400 1000 0000 0000 0000 01,2026-10-05,order 7,Ground,10001,5,4,,,,
        1Z01,2026-10-06,=1+1,ground,10001,,4,,,,
        """,
    )

    write_bill("b.csv", [
      "W1,2026-10-09,charge,9400100000000000000001,2026-10-05,4,008,20.00,-5.00,,1.50,",
      "W1,2026-10-09,charge,1z01,2026-10-06,4,5,16.00,-4.00,,1.20,",
    ])

    ended = run_command("{inputs} b.csv")
    expect listed_rows(ended) == [
      "'9400100000000000000001,2026-10-05,order 7,W1,16.50,13.20,zone,5,8,4.00,-1.00,0.00,0.30,0.00,3.30,3.30,",
      "1Z01,2026-10-06,'=1+1,W1,13.20,9.90,zone,2,5,4.00,-1.00,0.00,0.30,0.00,3.30,3.30,",
    ]
  })
}
