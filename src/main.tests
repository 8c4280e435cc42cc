// These tests run the real main on a simulated machine that holds the files of example/. The
// tests in command/ use the same helpers, and have a file for each subject.
import csv
import server/scenarios { CommandResult, run_command, start_command, write_file }
import ./samples { sample_audit }

pub const example = embed "../example/"
pub const inputs = "--contract contract --shipments shipments.csv"
pub const all_bills = "{inputs} bills/week41.csv bills/week47.csv bills/week01.csv"

pub fn with_tool(scene: fn()) {
  scenarios.run(main, autostart: false, () => {
    for (name, contents) in example { write_file(name, contents) }
    scene()
  })
}

// Replaces the example's contract with a small one, whose prices are the same on every day.
pub fn with_plain_contract(scene: fn()) {
  with_tool(() => {
    write_file(
      "contract/services.csv",
      """
        service,discount,minimum,divisor,bulky_over
        ground,25,8.00,139,1728
        """,
    )

    write_file(
      "contract/rates.csv",
      """
        service,zone,up_to,price
        ground,2,5,12.00
        ground,2,10,16.00
        ground,5,5,16.00
        ground,5,10,20.00
        ground,8,5,20.00
        ground,8,10,28.00
        """,
    )

    write_file(
      "contract/zones.csv",
      """
        prefix,zone
        0,8
        1,2
        6,5
        """,
    )

    write_file(
      "contract/fuel.csv",
      """
        service,first_day,last_day,percent
        ground,2026-09-01,2027-03-31,10
        """,
    )

    write_file(
      "contract/surcharges.csv",
      """
        name,amount,fuel,over_weight,over_length
        residential,4.00,yes,,
        """,
    )

    scene()
  })
}

pub const rising_rates = """
  service,zone,up_to,price,first_day,last_day
  ground,2,5,13.00,2027-01-04,
  ground,2,10,17.00,2027-01-04,
  ground,5,5,17.00,2027-01-04,
  ground,5,10,21.00,2027-01-04,
  ground,2,5,12.00,,2027-01-03
  ground,2,10,16.00,,2027-01-03
  ground,5,5,16.00,,2027-01-03
  ground,5,10,20.00,,2027-01-03
  """

pub fn write_bill(name: Str, billed: [Str]) {
  header = "invoice,date,kind,tracking,shipped,weight,zone,freight,discount,surcharges,fuel,credit"
  write_file(name, "{header}\n{billed.join("\n")}")
}

// Audits these records and billed lines in place of the example's, under the machine's contract.
pub fn audit_rows(records: [Str], billed: [Str], more_args: Str = "") -> CommandResult {
  header = "tracking,sent,service,postal_code,weight,length,width,height,surcharges"
  write_file("shipments.csv", "{header}\n{records.join("\n")}")
  write_bill("b.csv", billed)
  run_command("{inputs} {more_args} b.csv")
}

pub fn listed_rows(ended: CommandResult) -> List<Text> {
  expect ended.exit_code == 0
  csv.rows(ended.stdout, ',')[1..].map(cells => cells.join(","))
}

// The row for a parcel that went to zone 2, and was billed as zone 5.
pub fn zone_row(tracking: Str, sent: Str) -> Text {
  "{tracking},{sent},,W41,13.20,9.90,zone,2,5,4.00,-1.00,0.00,0.30,0.00,3.30,3.30,"
}

// Each of these parcels should cost 9.90.
pub fn light_parcels(count: Int) -> List<Text> {
  List.filled_by(count, at => "A{at + 1},2026-10-05,ground,10001,4,,,,")
}

pub fn refusal(exit_code: u8, message: Str) -> CommandResult {
  CommandResult { exit_code, stderr: "parcel-audit: {message}\n" }
}

test "the list is printed apart from the summary, whatever order the bills come in" with scenarios {
  with_tool(() => {
    expected = CommandResult {
      stdout: dispute_list.render(sample_audit()),
      stderr: summary.render(sample_audit()),
    }

    expect run_command(all_bills) == expected
    expect run_command("{inputs} bills/week01.csv bills/week47.csv bills/week41.csv") == expected
  })
}

test "an overcharge leaves the list once the bill with its credit is supplied" with scenarios {
  with_tool(() => {
    expect run_command("{inputs} bills/week41.csv").stdout.contains("1Z004")
    expect not run_command(all_bills).stdout.contains("1Z004")
  })
}

test "a mistake in a file stops the audit, and no list is printed" with scenarios {
  with_tool(() => {
    expect run_command("{all_bills} bills/week41.csv")
      == refusal(1, "bills/week41.csv, line 2: invoice W41 was already read from bills/week41.csv")
    expect run_command("{inputs} shipments.csv")
      == refusal(1, "shipments.csv, line 1: there's no column named invoice")

    write_file("contract/zones.csv", "prefix,zone\n1,\n")
    expect run_command(all_bills) == refusal(1, "contract/zones.csv, line 2: zone: can't be blank")
  })
}

test "a file that can't be read stops the audit" with scenarios {
  with_tool(() => {
    expect run_command("{all_bills} x.csv") == refusal(2, "\"x.csv\": no such file or folder")
    expect run_command("--contract bills --shipments shipments.csv bills/week41.csv")
      == refusal(2, "\"bills/services.csv\": no such file or folder")
  })
}

test "at least one bill is needed" with scenarios {
  with_tool(() => {
    expect run_command(inputs).exit_code == 2
    expect run_command("--help").stdout.contains("BILL")
  })
}

test "a reader that goes away ends the tool with 141" with scenarios {
  with_tool(() => {
    process = start_command(all_bills)
    process.close_output()
    expect process.wait_for_exit(1m) == 141
  })
}

// Changes one byte of one file, or cuts the file off there.
test "a damaged file is audited or refused with its line" (which: u8, position: u16, new_byte: u8?)
    with scenarios {
  (name, contents) = example[Int(which) % example.size]
  var damaged = copy contents
  at = Int(position) % damaged.size
  if new_byte is some(byte) { damaged[at] = byte } else { damaged.truncate(at) }

  with_tool(() => {
    write_file(name, damaged)
    ended = run_command(all_bills)
    if damaged.utf8() is none {
      expect ended.exit_code == 2 and ended.stderr.contains(name)
    } else if ended.stdout.is_empty() {
      expect ended.exit_code == 1 and ended.stderr.contains(".csv, line ")
    } else {
      expect ended.exit_code == 0 and ended.stderr.contains("Total")
    }
  })
}

test "an invoice that's in two bills stops the audit" with scenarios {
  with_plain_contract(() => {
    write_bill("b2.csv", ["W1,2026-10-09,charge,A1,2026-10-05,4,2,12.00,-3.00,,0.90,"])

    ended = audit_rows(
      light_parcels(1),
      ["W1,2026-10-09,charge,A1,2026-10-05,4,2,12.00,-3.00,,0.90,"],
      "b2.csv",
    )

    expect ended == refusal(1, "b.csv, line 2: invoice W1 was already read from b2.csv")
  })
}
