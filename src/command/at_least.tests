// What the command does with --at-least.
import server/scenarios { run_command, write_file }
import ../main { all_bills, audit_rows, light_parcels, listed_rows, with_plain_contract, with_tool }

fn weight_row(tracking: Str, billed: Str = "13.20") -> Text {
  "{tracking},2026-10-05,,W1,{billed},9.90,weight,4,9,4.00,-1.00,0.00,0.30,0.00,3.30,3.30,"
}

test "a cent of fuel is let go with --at-least 1, and not with 0" with scenarios {
  with_plain_contract(() => {
    billed = [
      "W1,2026-10-10,charge,A1,2026-10-05,4,2,12.00,-3.00,,0.91,",
      "W1,2026-10-10,charge,A2,2026-10-05,9,2,16.00,-4.00,,1.20,",
    ]

    ended = audit_rows(light_parcels(2), billed, "--at-least 1")
    expect listed_rows(ended) == [weight_row("A2")]
    expect ended.stderr == """
                 parcels  billed  over contract
      Disputed         1   13.20           3.30
      Too small        1    9.91           0.01
      Total            2   23.11

      0.01 was let go in all, in differences under 1.00.

      """

    with_zero = audit_rows(light_parcels(2), billed, "--at-least 0")
    expect with_zero == audit_rows(light_parcels(2), billed)
    expect listed_rows(with_zero) == [
      "A1,2026-10-05,,W1,9.91,9.90,fuel,0.90,0.91,0.00,0.00,0.00,0.01,0.00,0.01,0.01,",
      weight_row("A2"),
    ]
  })
}

test "a difference of just the amount of --at-least stays" with scenarios {
  with_plain_contract(() => {
    ended = audit_rows(
      light_parcels(3),
      [
        "W1,2026-10-10,charge,A1,2026-10-05,4,2,12.00,-3.00,address=3.29,0.90,",
        "W1,2026-10-10,charge,A2,2026-10-05,9,2,16.00,-4.00,,1.20,",
        "W1,2026-10-10,charge,A3,2026-10-05,9,2,16.00,-4.00,residential=4.00,1.60,",
      ],
      "--at-least 3.30",
    )

    expect listed_rows(ended) == [
      weight_row("A2"),
      weight_row("A3", billed: "17.60"),
      "A3,2026-10-05,,W1,17.60,9.90,surcharge: residential,0.00,4.00,0.00,0.00,4.00,0.40,0.00,4.40,4.40,",
    ]

    expect ended.stderr.contains("Too small        1   13.19           3.29")
  })
}

test "two small differences don't make a large one" with scenarios {
  with_plain_contract(() => {
    ended = audit_rows(
      light_parcels(1),
      ["W1,2026-10-10,charge,A1,2026-10-05,9,2,16.00,-4.00,residential=4.00,1.60,"],
      "--at-least 5.00",
    )

    expect listed_rows(ended) == []
    expect ended.stderr.contains("Too small        1   17.60           7.70")
  })
}

test "what a credit leaves of a difference may be too small" with scenarios {
  with_plain_contract(() => {
    ended = audit_rows(
      light_parcels(2),
      [
        "W1,2026-10-10,charge,A1,2026-10-05,9,2,16.00,-4.00,,1.20,",
        "W1,2026-10-10,charge,A2,2026-10-05,9,2,16.00,-4.00,,1.20,",
        "W2,2026-10-17,adjustment,A1,2026-10-05,,,,,,,-2.50",
      ],
      "--at-least 1.00",
    )

    expect listed_rows(ended) == [weight_row("A2")]
    expect ended.stderr.contains("Too small        1   10.70           0.80")
  })
}

test "a later pickup that's too small needn't be checked by hand" with scenarios {
  with_plain_contract(() => {
    write_file(
      "contract/fuel.csv",
      """
        service,first_day,last_day,percent
        ground,2026-09-28,2026-10-04,10
        ground,2026-10-05,2026-10-11,12
        """,
    )

    ended = audit_rows(
      ["A1,2026-10-03,ground,10001,4,,,,"],
      ["W1,2026-10-10,charge,A1,2026-10-05,4,2,12.00,-3.00,,1.08,"],
      "--at-least 1.00",
    )

    expect listed_rows(ended) == []
    expect ended.stderr.contains("Too small        1   10.08           0.18")
    expect not ended.stderr.contains("by hand")
  })
}

test "a parcel that's large enough is still held back" with scenarios {
  with_plain_contract(() => {
    ended = audit_rows(
      light_parcels(1),
      [
        "W1,2026-10-10,charge,A1,2026-10-05,9,2,16.00,-4.00,,1.20,",
        "W2,2026-10-17,adjustment,,,,,,,,,-3.30",
      ],
      "--at-least 1.00",
    )

    expect listed_rows(ended) == []
    expect ended.stderr.contains("3.30 is held back")
  })
}

test "the amount of --at-least is written as in the files, and is from 0 to 10,000,000"
    with scenarios {
  with_tool(() => {
    for wrong in ["1.005", "-0.01", "10000000.01", "1,000", "$1", "1e2", "1E2", "one", ""] {
      ended = run_command("{all_bills} --at-least={wrong}")
      expect ended.exit_code == 2 and ended.stdout == "" and ended.stderr.contains("--at-least")
    }

    expect listed_rows(run_command("{all_bills} --at-least 10000000")) == []
    expect run_command("--help").stdout.contains("--at-least AMOUNT")
  })
}

test "what asks for nothing stays on the list unless it cancels out" with scenarios {
  with_plain_contract(() => {
    ended = audit_rows(
      light_parcels(2),
      [
        "W1,2026-10-09,charge,A1,2026-10-05,8,2,16.00,-4.00,,1.21,",
        "W1,2026-10-09,charge,A2,2026-10-05,8,2,16.00,-4.00,residential=4.00,1.60,",
        "W2,2026-10-16,adjustment,A2,,,,,,,,-4.40",
      ],
      "--at-least 1",
    )

    expect listed_rows(ended) == [
      "A1,2026-10-05,,W1,13.21,9.90,weight,4,8,4.00,-1.00,0.00,0.30,0.00,3.30,3.30,",
      "A1,2026-10-05,,W1,13.21,9.90,fuel,1.20,1.21,0.00,0.00,0.00,0.01,0.00,0.01,0.00,",
      "A2,2026-10-05,,W1; W2,13.20,9.90,weight,4,8,4.00,-1.00,0.00,0.30,0.00,3.30,3.30,",
    ]

    expect ended.stderr.contains("0.01 was let go")
  })
}
