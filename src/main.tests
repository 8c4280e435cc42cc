// These tests run the real main on a simulated machine that holds the files of example/.
import csv
import server/scenarios { CommandResult, run_command, start_command, write_file }
import ./samples { sample_audit }

const example = embed "../example/"
const inputs = "--contract contract --shipments shipments.csv"
const all_bills = "{inputs} bills/week41.csv bills/week47.csv bills/week01.csv"

fn with_tool(scene: fn()) {
  scenarios.run(main, autostart: false, () => {
    for (name, contents) in example { write_file(name, contents) }
    scene()
  })
}

fn refusal(exit_code: u8, message: Str) -> CommandResult {
  CommandResult { exit_code, stderr: "parcel-audit: {message}\n" }
}

test "the list is printed apart from the summary, whatever order the bills come in" with scenarios {
  with_tool(() => {
    expected = CommandResult {
      stdout: dispute_list.render(sample_audit()),
      stderr: summary.render(sample_audit()),
    }

    expect run_command(all_bills) == expected
    expect run_command("{inputs} bills/week01.csv bills/week47.csv bills/week41.csv") == expected
  })
}

test "an overcharge leaves the list once the bill with its credit is supplied" with scenarios {
  with_tool(() => {
    expect run_command("{inputs} bills/week41.csv").stdout.contains("1Z004")
    expect not run_command(all_bills).stdout.contains("1Z004")
  })
}

test "a mistake in a file stops the audit, and no list is printed" with scenarios {
  with_tool(() => {
    expect run_command("{all_bills} bills/week41.csv")
      == refusal(1, "bills/week41.csv, line 2: invoice W41 was already read from bills/week41.csv")
    expect run_command("{inputs} shipments.csv")
      == refusal(1, "shipments.csv, line 1: there's no column named invoice")

    write_file("contract/zones.csv", "prefix,zone\n1,\n")
    expect run_command(all_bills) == refusal(1, "contract/zones.csv, line 2: zone: can't be blank")
  })
}

test "a file that can't be read stops the audit" with scenarios {
  with_tool(() => {
    expect run_command("{all_bills} x.csv") == refusal(2, "\"x.csv\": no such file or folder")
    expect run_command("--contract bills --shipments shipments.csv bills/week41.csv")
      == refusal(2, "\"bills/services.csv\": no such file or folder")
  })
}

test "at least one bill is needed" with scenarios {
  with_tool(() => {
    expect run_command(inputs).exit_code == 2
    expect run_command("--help").stdout.contains("BILL")
  })
}

test "a reader that goes away ends the tool with 141" with scenarios {
  with_tool(() => {
    process = start_command(all_bills)
    process.close_output()
    expect process.wait_for_exit(1m) == 141
  })
}

// Changes one byte of one file, or cuts the file off there.
test "a damaged file is audited or refused with its line" (which: u8, position: u16, new_byte: u8?)
    with scenarios {
  (name, contents) = example[Int(which) % example.size]
  var damaged = copy contents
  at = Int(position) % damaged.size
  if new_byte is some(byte) { damaged[at] = byte } else { damaged.truncate(at) }

  with_tool(() => {
    write_file(name, damaged)
    ended = run_command(all_bills)
    if damaged.utf8() is none {
      expect ended.exit_code == 2 and ended.stderr.contains(name)
    } else if ended.stdout.is_empty() {
      expect ended.exit_code == 1 and ended.stderr.contains(".csv, line ")
    } else {
      expect ended.exit_code == 0 and ended.stderr.contains("Total")
    }
  })
}

// Audits these rows in place of the example's. Its rates and surcharges stay.
fn audit_rows(records: [Str], billed: [Str], options: Str = "") -> CommandResult {
  record_header = "tracking,sent,service,postal_code,weight,length,width,height,surcharges"
  bill_header =
    "invoice,date,kind,tracking,shipped,weight,zone,freight,discount,surcharges,fuel,credit"
  write_file("shipments.csv", "{record_header}\n{records.join("\n")}")
  write_file("b.csv", "{bill_header}\n{billed.join("\n")}")
  run_command("{inputs} {options} b.csv")
}

fn listed_rows(ended: CommandResult) -> List<Text> {
  expect ended.exit_code == 0
  csv.rows(ended.stdout, ',')[1..].map(cells => cells.join(","))
}

// The row for a parcel that went to zone 2, and was billed as zone 5.
fn zone_row(tracking: Str, sent: Str) -> Text {
  "{tracking},{sent},,W41,13.20,9.90,zone,2,5,4.00,-1.00,0.00,0.30,0.00,3.30,3.30,"
}

test "a credit with no number holds back each overcharge of its amount" with scenarios {
  with_tool(() => {
    ended = audit_rows(
      [
        "A1,2026-10-05,ground,10001,4,,,,",
        "A2,2026-10-05,ground,10001,4,,,,",
        "A3,2026-10-06,ground,10001,4,,,,",
      ],
      [
        "W41,2026-10-09,charge,A1,2026-10-05,4,5,16.00,-4.00,,1.20,",
        "W41,2026-10-09,charge,A2,2026-10-05,4,2,12.00,-3.00,residential=4.00,1.30,",
        "W41,2026-10-09,charge,A3,2026-10-06,4,5,16.00,-4.00,,1.20,",
        "W42,2026-10-16,adjustment,,,,,,,,,-3.30",
      ],
    )

    expect listed_rows(ended) == [
      "A2,2026-10-05,,W41,14.30,9.90,surcharge: residential,0.00,4.00,0.00,0.00,4.00,0.40,0.00,4.40,4.40,",
    ]

    expect ended.stderr == """
                   parcels  billed  over contract
      Disputed           1   14.30           4.40
      Held back          2   26.40           6.60
      No shipment            -3.30
      Total              3   37.40

      Parcels to check by hand:
        A1 sent 2026-10-05  3.30 is held back, since the credit at b.csv:5 may be for it
        A3 sent 2026-10-06  3.30 is held back, since the credit at b.csv:5 may be for it

      Credits that fit no shipment. Check that none refunds something in the list:
        b.csv:5  no number  -3.30

      """
  })
}

test "a credit with a mistyped number holds back only what its ship date fits" with scenarios {
  with_tool(() => {
    ended = audit_rows(
      [
        "A0,2026-09-27,ground,10001,4,,,,",
        "A1,2026-10-05,ground,10001,4,,,,",
        "A3,2026-10-06,ground,10001,4,,,,",
      ],
      [
        "W41,2026-10-09,charge,A0,2026-09-27,4,5,16.00,-4.00,,1.20,",
        "W41,2026-10-09,charge,A1,2026-10-05,4,5,16.00,-4.00,,1.20,",
        "W41,2026-10-09,charge,A3,2026-10-06,4,5,16.00,-4.00,,1.20,",
        "W42,2026-10-16,adjustment,AI,2026-10-05,,2,-4.00,1.00,,-0.30,",
      ],
    )

    expect listed_rows(ended) == [zone_row("A0", "2026-09-27"), zone_row("A3", "2026-10-06")]
    expect ended.stderr.contains("A1 sent 2026-10-05  3.30 is held back")
  })
}

test "a loose credit for one cause holds back the whole parcel, but no later one" with scenarios {
  with_tool(() => {
    ended = audit_rows(
      ["A1,2026-10-05,ground,10001,4,,,,", "A4,2026-10-17,ground,10001,4,,,,"],
      [
        "W41,2026-10-09,charge,A1,2026-10-05,4,5,16.00,-4.00,residential=4.00,1.60,",
        "W42,2026-10-16,adjustment,,,,,,,residential=-4.00,-0.40,",
        "W43,2026-10-23,charge,A4,2026-10-17,4,2,12.00,-3.00,residential=4.00,1.30,",
      ],
    )

    expect listed_rows(ended) == [
      "A4,2026-10-17,,W43,14.30,9.90,surcharge: residential,0.00,4.00,0.00,0.00,4.00,0.40,0.00,4.40,4.40,",
    ]

    expect ended.stderr.contains("A1 sent 2026-10-05  7.70 is held back")
  })
}

test "a credit to the account, or of another amount, holds nothing back" with scenarios {
  with_tool(() => {
    ended = audit_rows(
      ["A1,2026-10-05,ground,10001,4,,,,"],
      [
        "W41,2026-10-09,charge,A1,2026-10-05,4,5,16.00,-4.00,,1.20,",
        "W42,2026-10-16,adjustment,Account,,,,,,,,-3.30",
        "W42,2026-10-16,adjustment,,,,,,,,,-3.29",
      ],
    )

    expect listed_rows(ended) == [zone_row("A1", "2026-10-05")]
    expect ended.stderr.ends_with(
      "in the list:\n  b.csv:3  ACCOUNT    -3.30\n  b.csv:4  no number  -3.29\n"
    )
  })
}

test "a postal code that lost its zero isn't priced" with scenarios {
  with_tool(() => {
    write_file("contract/zones.csv", "prefix,zone,lengths\n0,8,5; 10\n1,2,5; 10\n6,5,\n")
    ended = audit_rows(
      [
        "B1,2026-10-05,ground,1001,4,,,,",
        "B2,2026-10-05,ground,01001-1234,4,,,,",
        "B3,2026-10-05,ground,10001,4,,,,",
      ],
      [
        "W41,2026-10-09,charge,B1,2026-10-05,4,8,20.00,-5.00,,1.50,",
        "W41,2026-10-09,charge,B2,2026-10-05,4,8,20.00,-5.00,residential=4.00,1.90,",
        "W41,2026-10-09,charge,B3,2026-10-05,4,5,16.00,-4.00,,1.20,",
      ],
    )

    expect listed_rows(ended) == [
      "B2,2026-10-05,,W41,20.90,16.50,surcharge: residential,0.00,4.00,0.00,0.00,4.00,0.40,0.00,4.40,4.40,",
      zone_row("B3", "2026-10-05"),
    ]

    expect ended.stderr.ends_with(
      "B1 sent 2026-10-05  the zone chart has a prefix for the postal code \"1001\", but its length is wrong\n"
    )
  })
}

test "a prefix that rules out a postal code's length leaves it to a shorter one" with scenarios {
  with_tool(() => {
    write_file("contract/zones.csv", "prefix,zone,lengths\nPA,2,\nPA20,8,7\n")
    ended = audit_rows(
      ["C1,2026-10-05,ground,PA2 0AB,4,,,,", "C2,2026-10-05,ground,PA20 9AA,4,,,,"],
      [
        "W41,2026-10-09,charge,C1,2026-10-05,4,8,20.00,-5.00,,1.50,",
        "W41,2026-10-09,charge,C2,2026-10-05,4,8,20.00,-5.00,,1.50,",
      ],
    )

    expect listed_rows(ended)
      == ["C1,2026-10-05,,W41,16.50,9.90,zone,2,8,8.00,-2.00,0.00,0.60,0.00,6.60,6.60,"]
  })
}

test "a length of 0 in the zone chart stops the audit" with scenarios {
  with_tool(() => {
    write_file("contract/zones.csv", "prefix,zone,lengths\n1,2,5; 0\n")
    expect audit_rows(
      ["A1,2026-10-05,ground,10001,4,,,,"],
      ["W41,2026-10-09,charge,A1,2026-10-05,4,5,16.00,-4.00,,1.20,"],
    )
      == refusal(
        1,
        "contract/zones.csv, line 2: lengths: must be whole numbers of 1 or more, like 5; 10",
      )
  })
}

// The contract of the tests below, which each give dates to some of its tables.
fn with_contract(scene: fn()) {
  with_tool(() => {
    write_file(
      "contract/services.csv",
      """
        service,discount,minimum,divisor,bulky_over
        ground,25,8.00,139,1728
        """,
    )

    write_file(
      "contract/rates.csv",
      """
        service,zone,up_to,price
        ground,2,5,12.00
        ground,2,10,16.00
        ground,5,5,16.00
        ground,5,10,20.00
        ground,8,5,20.00
        ground,8,10,28.00
        """,
    )

    write_file(
      "contract/zones.csv",
      """
        prefix,zone
        0,8
        1,2
        6,5
        """,
    )

    write_file(
      "contract/fuel.csv",
      """
        service,first_day,last_day,percent
        ground,2026-09-01,2027-03-31,10
        """,
    )

    write_file(
      "contract/surcharges.csv",
      """
        name,amount,fuel,over_weight,over_length
        residential,4.00,yes,,
        """,
    )

    scene()
  })
}

const rising_rates = """
  service,zone,up_to,price,first_day,last_day
  ground,2,5,13.00,2027-01-04,
  ground,2,10,17.00,2027-01-04,
  ground,5,5,17.00,2027-01-04,
  ground,5,10,21.00,2027-01-04,
  ground,2,5,12.00,,2027-01-03
  ground,2,10,16.00,,2027-01-03
  ground,5,5,16.00,,2027-01-03
  ground,5,10,20.00,,2027-01-03
  """

test "a parcel is priced by the rates in force on the day that it was sent" with scenarios {
  with_contract(() => {
    write_file(
      "contract/rates.csv",
      """
        service,zone,up_to,price,first_day,last_day
        ground,2,5,13.00,2027-01-04,
        ground,2,10,17.00,2027-01-04,
        ground,5,5,17.00,2027-01-04,
        ground,5,10,21.00,2027-01-04,
        ground,2,2,11.00,2027-01-04,
        ground,2,5,12.00,,2027-01-03
        ground,2,10,16.00,,2027-01-03
        ground,5,5,16.00,,2027-01-03
        ground,5,10,20.00,,2027-01-03
        """,
    )

    ended = audit_rows(
      [
        "A1,2027-01-03,ground,10001,4,,,,",
        "A2,2027-01-03,ground,10001,4,,,,",
        "A3,2027-01-04,ground,10001,4,,,,",
        "A4,2027-01-04,ground,10001,4,,,,",
        "A5,2027-01-03,ground,10001,2,,,,",
        "A6,2027-01-04,ground,10001,2,,,,",
      ],
      [
        "W1,2027-01-08,charge,A1,2027-01-03,4,2,12.00,-3.00,,0.90,",
        "W1,2027-01-08,charge,A2,2027-01-03,4,2,13.00,-3.25,,0.98,",
        "W1,2027-01-08,charge,A3,2027-01-04,4,2,13.00,-3.25,,0.98,",
        "W1,2027-01-08,charge,A4,2027-01-04,4,5,17.00,-4.25,,1.28,",
        "W1,2027-01-08,charge,A5,2027-01-03,2,2,12.00,-3.00,,0.90,",
        "W1,2027-01-08,charge,A6,2027-01-04,2,2,12.00,-3.00,,0.90,",
      ],
    )

    expect listed_rows(ended) == [
      "A2,2027-01-03,,W1,10.73,9.90,rate,12.00,13.00,1.00,-0.25,0.00,0.08,0.00,0.83,0.83,",
      "A4,2027-01-04,,W1,14.03,10.73,zone,2,5,4.00,-1.00,0.00,0.30,0.00,3.30,3.30,",
      "A6,2027-01-04,,W1,9.90,9.08,rate,11.00,12.00,1.00,-0.25,0.00,0.07,0.00,0.82,0.82,",
    ]
  })
}

test "a December parcel that's reweighed at January's rates is traced by December's"
    with scenarios {
  with_contract(() => {
    write_file("contract/rates.csv", rising_rates)
    ended = audit_rows(
      [
        "B1,2026-12-28,ground,10001,4,,,,",
        "B2,2026-12-28,ground,10001,4,,,,",
        "B3,2026-12-28,ground,10001,4,,,,",
        "B3,2027-01-11,ground,10001,4,,,,",
      ],
      [
        "W53,2026-12-31,charge,B1,2026-12-28,4,2,12.00,-3.00,,0.90,",
        "W53,2026-12-31,charge,B2,2026-12-28,4,2,12.00,-3.00,,0.90,",
        "W53,2026-12-31,charge,B3,2026-12-28,4,2,12.00,-3.00,,0.90,",
        "W2,2027-01-15,charge,B3,2027-01-11,4,2,13.00,-3.25,,0.98,",
        "W2,2027-01-15,adjustment,B1,,8,,5.00,-1.25,,0.38,",
        "W2,2027-01-15,adjustment,B2,,8,,5.00,-1.25,,0.38,",
        "W3,2027-01-22,adjustment,B2,,,,,,,,-4.13",
      ],
    )

    expect listed_rows(ended) == [
      "B1,2026-12-28,,W53; W2,14.03,9.90,weight,4,8,4.00,-1.00,0.00,0.30,0.00,3.30,3.30,",
      "B1,2026-12-28,,W53; W2,14.03,9.90,rate,16.00,17.00,1.00,-0.25,0.00,0.08,0.00,0.83,0.83,",
    ]
  })
}

test "two rates for one day stop the audit" with scenarios {
  with_contract(() => {
    write_file(
      "contract/rates.csv",
      """
        service,zone,up_to,price,first_day,last_day
        ground,2,5,12.00,,2027-01-04
        ground,2,5,13.00,2027-01-04,
        """,
    )

    ended = audit_rows(
      ["H1,2026-10-05,ground,10001,4,,,,"],
      ["W41,2026-10-09,charge,H1,2026-10-05,4,2,12.00,-3.00,,0.90,"],
    )

    expect ended == refusal(
      1,
      "contract/rates.csv, line 3: this service, zone and weight already have a price, on days that overlap line 2's",
    )
  })
}

test "a service's terms and a postal code's zone may change with the date" with scenarios {
  with_contract(() => {
    write_file(
      "contract/services.csv",
      """
        service,discount,minimum,divisor,bulky_over,first_day,last_day
        ground,25,8.00,139,1728,,2027-01-03
        ground,20,9.00,139,,2027-01-04,
        """,
    )

    write_file(
      "contract/zones.csv",
      """
        prefix,zone,first_day
        1,2,
        6,5,
        606,8,2027-01-04
        """,
    )

    ended = audit_rows(
      [
        "C1,2027-01-03,ground,10001,4,10,10,10,",
        "C2,2027-01-04,ground,10001,4,10,10,10,",
        "C3,2027-01-03,ground,60601,4,,,,",
        "C4,2027-01-04,ground,60601,4,,,,",
      ],
      [
        "W1,2027-01-08,charge,C1,2027-01-03,8,2,16.00,-4.00,,1.20,",
        "W1,2027-01-08,charge,C2,2027-01-04,8,2,16.00,-3.20,,1.28,",
        "W1,2027-01-08,charge,C3,2027-01-03,4,8,20.00,-5.00,,1.50,",
        "W1,2027-01-08,charge,C4,2027-01-04,4,8,20.00,-4.00,,1.60,",
      ],
    )

    expect listed_rows(ended) == [
      "C1,2027-01-03,,W1,13.20,9.90,weight,4,8,4.00,-1.00,0.00,0.30,0.00,3.30,3.30,",
      "C3,2027-01-03,,W1,16.50,13.20,zone,5,8,4.00,-1.00,0.00,0.30,0.00,3.30,3.30,",
    ]
  })
}

test "a parcel isn't priced by a rate or a surcharge that has ended" with scenarios {
  with_contract(() => {
    write_file(
      "contract/rates.csv",
      """
        service,zone,up_to,price,first_day,last_day
        ground,2,5,12.00,,2027-01-03
        ground,2,10,16.00,,2027-01-03
        ground,5,5,16.00,,2027-01-03
        ground,5,10,20.00,,2027-01-03
        """,
    )

    write_file(
      "contract/surcharges.csv",
      """
        name,amount,fuel,over_weight,over_length,first_day,last_day,due_with
        residential,4.00,yes,,,,2026-12-31,
        """,
    )

    ended = audit_rows(
      [
        "G1,2027-01-04,ground,10001,4,,,,",
        "G2,2027-01-02,ground,10001,4,,,,residential",
        "G3,2027-01-03,ground,10001,4,,,,",
      ],
      [
        "W1,2027-01-08,charge,G1,2027-01-04,4,2,13.00,-3.25,,0.98,",
        "W1,2027-01-08,charge,G2,2027-01-02,4,2,12.00,-3.00,residential=4.50,1.35,",
        "W1,2027-01-08,charge,G3,2027-01-03,4,5,16.00,-4.00,,1.20,",
      ],
    )

    expect listed_rows(ended)
      == ["G3,2027-01-03,,W1,13.20,9.90,zone,2,5,4.00,-1.00,0.00,0.30,0.00,3.30,3.30,"]

    expect ended.stderr.ends_with("""
        G2 sent 2027-01-02  the contract has the surcharge "residential" only for other days
        G1 sent 2027-01-04  the contract has a rate for weight 4 in zone 2 only for other days

      """)
  })
}

test "a peak fee is due in its season, on every parcel or with another surcharge" with scenarios {
  with_contract(() => {
    write_file(
      "contract/surcharges.csv",
      """
        name,amount,fuel,over_weight,over_length,first_day,last_day,due_with
        peak,1.00,yes,,,2026-11-23,2026-12-27,all
        peak home,2.00,no,,,2026-11-23,2026-12-27,Residential
        residential,4.00,yes,,,,2027-01-03,
        residential,4.50,yes,,,2027-01-04,,
        """,
    )

    ended = audit_rows(
      [
        "D1,2026-11-23,ground,10001,4,,,,residential",
        "D2,2026-12-27,ground,10001,4,,,,",
        "D3,2026-12-28,ground,10001,4,,,,",
        "D4,2027-01-03,ground,10001,4,,,,residential",
        "D5,2027-01-04,ground,10001,4,,,,residential",
      ],
      [
        "W48,2026-11-27,charge,D1,2026-11-23,4,2,12.00,-3.00,residential=4.00; peak=1.00; peak home=2.00,1.40,",
        "W53,2026-12-31,charge,D2,2026-12-27,4,2,12.00,-3.00,peak=1.00; peak home=2.00,1.00,",
        "W53,2026-12-31,charge,D3,2026-12-28,4,2,12.00,-3.00,peak=1.00,1.00,",
        "W1,2027-01-08,charge,D4,2027-01-03,4,2,12.00,-3.00,residential=4.50,1.35,",
        "W1,2027-01-08,charge,D5,2027-01-04,4,2,12.00,-3.00,residential=4.50,1.35,",
      ],
    )

    expect listed_rows(ended) == [
      "D2,2026-12-27,,W53,13.00,11.00,surcharge: peak home,0.00,2.00,0.00,0.00,2.00,0.00,0.00,2.00,2.00,",
      "D3,2026-12-28,,W53,11.00,9.90,surcharge: peak,0.00,1.00,0.00,0.00,1.00,0.10,0.00,1.10,1.10,",
      "D4,2027-01-03,,W1,14.85,14.30,surcharge: residential,4.00,4.50,0.00,0.00,0.50,0.05,0.00,0.55,0.55,",
    ]
  })
}

test "a parcel that's picked up after a rise is held back, unless it's billed more still"
    with scenarios {
  with_contract(() => {
    write_file("contract/rates.csv", rising_rates)
    ended = audit_rows(
      [
        "P1,2027-01-02,ground,10001,4,,,,",
        "P2,2027-01-02,ground,10001,4,,,,",
        "P3,2027-01-02,ground,10001,4,,,,",
        "P4,2027-01-02,ground,10001,4,,,,",
        "P5,2027-01-02,ground,10001,4,,,,",
      ],
      [
        "W1,2027-01-08,charge,P1,2027-01-04,4,2,13.00,-3.25,,0.98,",
        "W1,2027-01-08,charge,P2,2027-01-04,4,5,17.00,-4.25,,1.28,",
        "W1,2027-01-08,charge,P3,2027-01-03,4,2,13.00,-3.25,,0.98,",
        "W1,2027-01-08,charge,P4,2027-01-02,4,2,12.00,-3.00,,0.90,",
        "W1,2027-01-08,charge,P5,2027-01-04,4,5,17.00,-4.25,,1.28,",
        "W2,2027-01-15,adjustment,P4,2027-01-04,,,1.00,-0.25,,0.08,",
        "W2,2027-01-15,adjustment,P5,,,,,,,,-3.30",
      ],
    )

    expect listed_rows(ended) == [
      "P2,2027-01-02,,W1,14.03,9.90,zone,2,5,4.00,-1.00,0.00,0.30,0.00,3.30,3.30,",
      "P2,2027-01-02,,W1,14.03,9.90,rate,16.00,17.00,1.00,-0.25,0.00,0.08,0.00,0.83,0.83,",
      "P3,2027-01-02,,W1,10.73,9.90,rate,12.00,13.00,1.00,-0.25,0.00,0.08,0.00,0.83,0.83,",
      "P4,2027-01-02,,W1; W2,10.73,9.90,rate,12.00,13.00,1.00,-0.25,0.00,0.08,0.00,0.83,0.83,",
    ]

    expect ended.stderr.ends_with("""
        P1 sent 2027-01-02  0.83 is held back, since the carrier's ship date is 2027-01-04, when its price is 10.73
        P5 sent 2027-01-02  0.83 is held back, since the carrier's ship date is 2027-01-04, when its price is 10.73

      """)
  })
}

test "so is one that's picked up after a change in fuel, if that day has a price" with scenarios {
  with_contract(() => {
    write_file(
      "contract/fuel.csv",
      """
        service,first_day,last_day,percent
        ground,2026-10-05,2026-10-11,10
        ground,2026-10-12,2026-10-18,12
        """,
    )

    ended = audit_rows(
      [
        "F1,2026-10-09,ground,10001,4,,,,",
        "F2,2026-10-09,ground,10001,4,,,,",
        "F3,2026-10-16,ground,10001,4,,,,",
      ],
      [
        "W42,2026-10-16,charge,F1,2026-10-12,4,2,12.00,-3.00,,1.08,",
        "W42,2026-10-16,charge,F2,2026-10-12,4,2,12.00,-3.00,,1.09,",
        "W43,2026-10-23,charge,F3,2026-10-19,4,2,12.00,-3.00,,1.17,",
      ],
    )

    expect listed_rows(ended)
      == ["F3,2026-10-16,,W43,10.17,10.08,fuel,1.08,1.17,0.00,0.00,0.00,0.09,0.00,0.09,0.09,"]

    expect ended.stderr.ends_with("""
        F1 sent 2026-10-09  0.18 is held back, since the carrier's ship date is 2026-10-12, when its price is 10.08
        F2 sent 2026-10-09  0.19 is held back, since the carrier's ship date is 2026-10-12, when its price is 10.08

      """)
  })
}

test "a refund at the new rates with no usable number only gets the warning" with scenarios {
  with_contract(() => {
    write_file("contract/rates.csv", rising_rates.replace("5,5,17.00", "5,5,18.00"))
    ended = audit_rows(
      ["P1,2027-01-02,ground,10001,4,,,,"],
      [
        "W1,2027-01-08,charge,P1,2027-01-04,4,5,18.00,-4.50,,1.35,",
        "W2,2027-01-15,adjustment,,,,,-5.00,1.25,,-0.37,",
      ],
    )

    expect listed_rows(ended) == [
      "P1,2027-01-02,,W1,14.85,9.90,zone,2,5,4.00,-1.00,0.00,0.30,0.00,3.30,3.30,",
      "P1,2027-01-02,,W1,14.85,9.90,rate,16.00,18.00,2.00,-0.50,0.00,0.15,0.00,1.65,1.65,",
    ]

    expect ended.stderr.ends_with("in the list:\n  b.csv:3  no number  -4.12\n")
  })
}

// Each of these parcels should cost 9.90.
fn light_parcels(count: Int) -> List<Text> {
  List.filled_by(count, at => "A{at + 1},2026-10-05,ground,10001,4,,,,")
}

fn weight_row(tracking: Str, billed: Str = "13.20") -> Text {
  "{tracking},2026-10-05,,W1,{billed},9.90,weight,4,9,4.00,-1.00,0.00,0.30,0.00,3.30,3.30,"
}

test "a cent of fuel is let go with --at-least 1, and not with 0" with scenarios {
  with_contract(() => {
    billed = [
      "W1,2026-10-10,charge,A1,2026-10-05,4,2,12.00,-3.00,,0.91,",
      "W1,2026-10-10,charge,A2,2026-10-05,9,2,16.00,-4.00,,1.20,",
    ]

    ended = audit_rows(light_parcels(2), billed, "--at-least 1")
    expect listed_rows(ended) == [weight_row("A2")]
    expect ended.stderr == """
                 parcels  billed  over contract
      Disputed         1   13.20           3.30
      Too small        1    9.91           0.01
      Total            2   23.11

      0.01 was let go in all, in differences under 1.00.

      """

    with_zero = audit_rows(light_parcels(2), billed, "--at-least 0")
    expect with_zero == audit_rows(light_parcels(2), billed)
    expect listed_rows(with_zero) == [
      "A1,2026-10-05,,W1,9.91,9.90,fuel,0.90,0.91,0.00,0.00,0.00,0.01,0.00,0.01,0.01,",
      weight_row("A2"),
    ]
  })
}

test "a difference of just the amount stays" with scenarios {
  with_contract(() => {
    ended = audit_rows(
      light_parcels(3),
      [
        "W1,2026-10-10,charge,A1,2026-10-05,4,2,12.00,-3.00,address=3.29,0.90,",
        "W1,2026-10-10,charge,A2,2026-10-05,9,2,16.00,-4.00,,1.20,",
        "W1,2026-10-10,charge,A3,2026-10-05,9,2,16.00,-4.00,residential=4.00,1.60,",
      ],
      "--at-least 3.30",
    )

    expect listed_rows(ended) == [
      weight_row("A2"),
      weight_row("A3", billed: "17.60"),
      "A3,2026-10-05,,W1,17.60,9.90,surcharge: residential,0.00,4.00,0.00,0.00,4.00,0.40,0.00,4.40,4.40,",
    ]

    expect ended.stderr.contains("Too small        1   13.19           3.29")
  })
}

test "two small differences don't make a large one" with scenarios {
  with_contract(() => {
    ended = audit_rows(
      light_parcels(1),
      ["W1,2026-10-10,charge,A1,2026-10-05,9,2,16.00,-4.00,residential=4.00,1.60,"],
      "--at-least 5.00",
    )

    expect listed_rows(ended) == []
    expect ended.stderr.contains("Too small        1   17.60           7.70")
  })
}

test "what a credit leaves of a difference may be too small" with scenarios {
  with_contract(() => {
    ended = audit_rows(
      light_parcels(2),
      [
        "W1,2026-10-10,charge,A1,2026-10-05,9,2,16.00,-4.00,,1.20,",
        "W1,2026-10-10,charge,A2,2026-10-05,9,2,16.00,-4.00,,1.20,",
        "W2,2026-10-17,adjustment,A1,2026-10-05,,,,,,,-2.50",
      ],
      "--at-least 1.00",
    )

    expect listed_rows(ended) == [weight_row("A2")]
    expect ended.stderr.contains("Too small        1   10.70           0.80")
  })
}

test "a later pickup that's too small needn't be checked by hand" with scenarios {
  with_contract(() => {
    write_file(
      "contract/fuel.csv",
      """
        service,first_day,last_day,percent
        ground,2026-09-28,2026-10-04,10
        ground,2026-10-05,2026-10-11,12
        """,
    )

    ended = audit_rows(
      ["A1,2026-10-03,ground,10001,4,,,,"],
      ["W1,2026-10-10,charge,A1,2026-10-05,4,2,12.00,-3.00,,1.08,"],
      "--at-least 1.00",
    )

    expect listed_rows(ended) == []
    expect ended.stderr.contains("Too small        1   10.08           0.18")
    expect not ended.stderr.contains("by hand")
  })
}

test "a parcel that's large enough is still held back" with scenarios {
  with_contract(() => {
    ended = audit_rows(
      light_parcels(1),
      [
        "W1,2026-10-10,charge,A1,2026-10-05,9,2,16.00,-4.00,,1.20,",
        "W2,2026-10-17,adjustment,,,,,,,,,-3.30",
      ],
      "--at-least 1.00",
    )

    expect listed_rows(ended) == []
    expect ended.stderr.contains("3.30 is held back")
  })
}

test "the amount is written as in the files, and is from 0 to 10,000,000" with scenarios {
  with_tool(() => {
    for wrong in ["1.005", "-0.01", "10000000.01", "1,000", "$1", "1e2", "1E2", "one", ""] {
      ended = run_command("{all_bills} --at-least={wrong}")
      expect ended.exit_code == 2 and ended.stdout == "" and ended.stderr.contains("--at-least")
    }

    expect listed_rows(run_command("{all_bills} --at-least 10000000")) == []
    expect run_command("--help").stdout.contains("--at-least AMOUNT")
  })
}

test "a row that's refunded column by column isn't asked for again" with scenarios {
  with_tool(() => {
    ended = audit_rows(
      ["A,2026-12-01,ground,10001,1,,,,", "B,2026-12-01,ground,10001,1,,,,"],
      [
        "W1,2026-12-04,charge,A,2026-12-01,15,5,32.00,-8.00,residential=4.00,3.50,",
        "W1,2026-12-04,charge,B,2026-12-01,8,8,28.00,-7.00,,2.63,",
        "W2,2026-12-11,adjustment,A,2026-12-01,,,-15.00,5.00,,-1.25,",
        "W2,2026-12-11,adjustment,B,2026-12-01,1,,-7.00,3.00,,-0.50,",
      ],
      each("--at-least 1", ""),
    )

    expect listed_rows(ended) == [
      "A,2026-12-01,,W1; W2,20.25,9.00,zone,2,5,8.00,-2.00,0.00,0.75,0.00,6.75,6.75,",
      "A,2026-12-01,,W1; W2,20.25,9.00,surcharge: residential,0.00,4.00,0.00,0.00,4.00,0.50,0.00,4.50,4.50,",
      "B,2026-12-01,,W1; W2,19.13,9.00,zone,2,8,12.00,-3.00,0.00,1.13,0.00,10.13,10.13,",
    ]
  })
}

test "a parcel is too small once one sum has paid all that was asked for" with scenarios {
  with_tool(() => {
    ended = audit_rows(
      ["A,2026-10-05,ground,10001,4,,,,"],
      [
        "W1,2026-10-09,charge,A,2026-10-05,15,8,44.00,-11.00,residential=4.00; signature=6.00,3.69,",
        "W2,2026-10-16,adjustment,A,2026-10-05,,,,,,,-26.40",
      ],
      "--at-least 7",
    )

    expect listed_rows(ended) == []
    expect ended.stderr.contains("Too small") and ended.stderr.contains("10.39 was let go")
  })
}

test "a loose credit for a parcel's two largest rows holds it back" with scenarios {
  with_tool(() => {
    ended = audit_rows(
      ["A,2026-10-05,ground,10001,4,,,,", "B,2026-10-05,ground,10001,4,,,,"],
      [
        "W1,2026-10-09,charge,A,2026-10-05,4,5,16.00,-4.00,residential=4.00,1.61,",
        "W1,2026-10-09,charge,B,2026-10-05,4,8,20.00,-5.00,,1.50,",
        "W2,2026-10-16,adjustment,,,,,,,,,-7.70",
      ],
      each("--at-least 1", ""),
    )

    expect listed_rows(ended)
      == ["B,2026-10-05,,W1,16.50,9.90,zone,2,8,8.00,-2.00,0.00,0.60,0.00,6.60,6.60,"]
    expect ended.stderr.contains("7.71 is held back")
  })
}

test "a weight that's corrected by a lump sum isn't asked for again" with scenarios {
  with_tool(() => {
    ended = audit_rows(
      ["A,2026-10-05,ground,60601,4,,,,"],
      [
        "W1,2026-10-09,charge,A,2026-10-05,15,8,44.00,-11.00,residential=4.00,3.70,",
        "W2,2026-10-16,adjustment,A,2026-10-05,4,8,,,,,-19.80",
      ],
      each("--at-least 1", ""),
    )

    expect listed_rows(ended) == [
      "A,2026-10-05,,W1; W2,20.90,13.20,zone,5,8,4.00,-1.00,0.00,0.30,0.00,3.30,3.30,",
      "A,2026-10-05,,W1; W2,20.90,13.20,surcharge: residential,0.00,4.00,0.00,0.00,4.00,0.40,0.00,4.40,4.40,",
    ]
  })
}

// The example's surcharges, under other headings.
fn write_surcharges(headings: Str) {
  write_file(
    "contract/surcharges.csv",
    """
      name,amount,fuel,over_weight,over_length,{headings}
      residential,4.00,yes,,,,,
      signature,6.00,no,,,,,
      handling,20.00,yes,50,48,,,
      peak,2.00,yes,,,2026-12-07,2026-12-27,all
      peak handling,5.00,no,,,2026-12-07,2026-12-27,handling
      """,
  )
}

test "a contract's heading may have a space or a hyphen for its underscore" with scenarios {
  with_tool(() => {
    write_surcharges("First Day,last day,due-with")
    ended = audit_rows(
      ["A,2026-10-05,ground,10001,4,,,,", "B,2026-12-08,ground,10001,4,,,,"],
      [
        "W1,2026-10-09,charge,A,2026-10-05,4,2,12.00,-3.00,peak=2.00,1.10,",
        "W2,2026-12-11,charge,B,2026-12-08,4,2,12.00,-3.00,peak=2.00,1.38,",
      ],
    )

    expect listed_rows(ended) == [
      "A,2026-10-05,,W1,12.10,9.90,surcharge: peak,0.00,2.00,0.00,0.00,2.00,0.20,0.00,2.20,2.20,",
    ]
    expect not ended.stderr.contains("ignored")
  })
}

test "the summary names a column of the contract that's ignored, with its file" with scenarios {
  with_tool(() => {
    write_file("contract/zones.csv", "prefix,zone,frist_day\n1,2,2026-01-05\n6,5,2026-01-05\n")
    ended = audit_rows(
      ["A,2026-10-05,ground,10001,4,,,,"],
      ["W41,2026-10-09,charge,A,2026-10-05,4,5,16.00,-4.00,,1.20,"],
    )

    expect listed_rows(ended) == [zone_row("A", "2026-10-05")]
    expect ended.stderr.ends_with(
      "ignored. Check that none is misspelled:\n  contract/zones.csv  frist_day\n"
    )
  })
}

// Every heading of the example's contract is tried.
test "a changed heading in the contract is read as before, or else the user is told"
    with scenarios {
  (file, contents) = each(example.filter(((name, _)) => name.starts_with("contract/")))
  (header, rows) = contents.utf8_lossy().cut('\n')
  headings = header.split(',').map(heading => heading.text())
  with_tool(() => {
    right = run_command(all_bills)
    for at, heading in headings {
      alike = ["_", " ", "-", "\u{a0}"].map(gap => " {heading.replace("_", gap).upper_ascii()}")
      for changed in alike + ["{heading}s", "My {heading}"] {
        var spelled = copy headings
        spelled[at] = changed
        write_file(file, "{spelled.join(",")}\n{rows else ""}")
        ended = run_command(all_bills)
        if alike.has(changed) {
          expect ended == right
        } else if ended.exit_code == 0 {
          expect ended.stderr.contains("  {file}  {changed}\n")
        } else {
          expect ended.exit_code == 1 and ended.stderr.starts_with("parcel-audit: {file}, line ")
        }
      }
    }
  })
}

test "a later pickup is held back if its bill is up to 0.05 over a higher price" with scenarios {
  with_tool(() => {
    ended = audit_rows(
      [
        "P1,2026-10-05,ground,10001,4,,,,",
        "P2,2026-12-05,ground,10001,4,,,,",
        "P3,2027-01-02,ground,10001,4,,,,",
        "P4,2027-01-02,ground,10001,4,,,,",
      ],
      [
        "W41,2026-10-09,charge,P1,2026-10-06,4,2,12.00,-3.00,,0.91,",
        "W50,2026-12-11,charge,P2,2026-12-07,4,2,12.00,-3.00,peak=2.00,1.39,",
        "W1,2027-01-08,charge,P3,2027-01-04,4,2,12.60,-3.15,,1.23,",
        "W1,2027-01-08,charge,P4,2027-01-04,4,2,12.60,-3.15,,1.24,",
      ],
    )

    expect listed_rows(ended) == [
      "P1,2026-10-05,,W41,9.91,9.90,fuel,0.90,0.91,0.00,0.00,0.00,0.01,0.00,0.01,0.01,",
      "P4,2027-01-02,,W1,10.69,10.13,rate,12.00,12.60,0.60,-0.15,0.00,0.05,0.00,0.50,0.50,",
      "P4,2027-01-02,,W1,10.69,10.13,fuel,1.18,1.24,0.00,0.00,0.00,0.06,0.00,0.06,0.06,",
    ]

    expect ended.stderr.contains("2.26 is held back")
  })
}
