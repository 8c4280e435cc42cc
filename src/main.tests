// These tests run the real main on a simulated machine that holds the files of example/.
import server/scenarios { CommandResult, run_command, start_command, write_file }
import ./samples { sample_audit }

const example = embed "../example/"
const inputs = "--contract contract --shipments shipments.csv"
const both_bills = "{inputs} bills/week41.csv bills/week47.csv"

fn with_tool(scene: fn()) {
  scenarios.run(main, autostart: false, () => {
    for (name, contents) in example { write_file(name, contents) }
    scene()
  })
}

fn refusal(exit_code: u8, message: Str) -> CommandResult {
  CommandResult { exit_code, stderr: "parcel-audit: {message}\n" }
}

test "the list is printed apart from the summary, whatever order the bills come in" with scenarios {
  with_tool(() => {
    expected = CommandResult {
      stdout: dispute_list.render(sample_audit()),
      stderr: summary.render(sample_audit()),
    }

    expect run_command(both_bills) == expected
    expect run_command("{inputs} bills/week47.csv bills/week41.csv") == expected
  })
}

test "an overcharge leaves the list once the bill with its credit is supplied" with scenarios {
  with_tool(() => {
    expect run_command("{inputs} bills/week41.csv").stdout.contains("1Z004")
    expect not run_command(both_bills).stdout.contains("1Z004")
  })
}

test "a mistake in a file stops the audit, and no list is printed" with scenarios {
  with_tool(() => {
    expect run_command("{both_bills} bills/week41.csv")
      == refusal(1, "bills/week41.csv, line 2: invoice W41 was already read from bills/week41.csv")
    expect run_command("{inputs} shipments.csv")
      == refusal(1, "shipments.csv, line 1: there's no column named invoice")

    write_file("contract/zones.csv", "prefix,zone\n1,\n")
    expect run_command(both_bills) == refusal(1, "contract/zones.csv, line 2: zone: can't be blank")
  })
}

test "a file that can't be read stops the audit" with scenarios {
  with_tool(() => {
    expect run_command("{both_bills} x.csv") == refusal(2, "\"x.csv\": no such file or folder")
    expect run_command("--contract bills --shipments shipments.csv bills/week41.csv")
      == refusal(2, "\"bills/services.csv\": no such file or folder")
  })
}

test "at least one bill is needed" with scenarios {
  with_tool(() => {
    expect run_command(inputs).exit_code == 2
    expect run_command("--help").stdout.contains("BILL")
  })
}

test "a reader that goes away ends the tool with 141" with scenarios {
  with_tool(() => {
    process = start_command(both_bills)
    process.close_output()
    expect process.wait_for_exit(1m) == 141
  })
}

// Changes one byte of one file, or cuts the file off there.
test "a damaged file is audited or refused with its line" (which: u8, position: u16, new_byte: u8?)
    with scenarios {
  (name, contents) = example[Int(which) % example.size]
  var damaged = copy contents
  at = Int(position) % damaged.size
  if new_byte is some(byte) { damaged[at] = byte } else { damaged.truncate(at) }

  with_tool(() => {
    write_file(name, damaged)
    ended = run_command(both_bills)
    if damaged.utf8() is none {
      expect ended.exit_code == 2 and ended.stderr.contains(name)
    } else if ended.stdout.is_empty() {
      expect ended.exit_code == 1 and ended.stderr.contains(".csv, line ")
    } else {
      expect ended.exit_code == 0 and ended.stderr.contains("Total")
    }
  })
}
