// What the command does with the headings of the contract's files.
import server/scenarios { run_command, write_file }
import ../main { all_bills, audit_rows, example, listed_rows, with_tool, zone_row }

// The example's surcharges, under other headings.
fn write_surcharges(headings: Str) {
  write_file(
    "contract/surcharges.csv",
    """
      name,amount,fuel,over_weight,over_length,{headings}
      residential,4.00,yes,,,,,
      signature,6.00,no,,,,,
      handling,20.00,yes,50,48,,,
      peak,2.00,yes,,,2026-12-07,2026-12-27,all
      peak handling,5.00,no,,,2026-12-07,2026-12-27,handling
      """,
  )
}

test "a contract's heading may have a space or a hyphen for its underscore" with scenarios {
  with_tool(() => {
    write_surcharges("First Day,last day,due-with")
    ended = audit_rows(
      ["A,2026-10-05,ground,10001,4,,,,", "B,2026-12-08,ground,10001,4,,,,"],
      [
        "W1,2026-10-09,charge,A,2026-10-05,4,2,12.00,-3.00,peak=2.00,1.10,",
        "W2,2026-12-11,charge,B,2026-12-08,4,2,12.00,-3.00,peak=2.00,1.38,",
      ],
    )

    expect listed_rows(ended) == [
      "A,2026-10-05,,W1,12.10,9.90,surcharge: peak,0.00,2.00,0.00,0.00,2.00,0.20,0.00,2.20,2.20,",
    ]
    expect not ended.stderr.contains("ignored")
  })
}

test "the summary names a column of the contract that's ignored, with its file" with scenarios {
  with_tool(() => {
    write_file("contract/zones.csv", "prefix,zone,frist_day\n1,2,2026-01-05\n6,5,2026-01-05\n")
    ended = audit_rows(
      ["A,2026-10-05,ground,10001,4,,,,"],
      ["W41,2026-10-09,charge,A,2026-10-05,4,5,16.00,-4.00,,1.20,"],
    )

    expect listed_rows(ended) == [zone_row("A", "2026-10-05")]
    expect ended.stderr.ends_with(
      "ignored. Check that none is misspelled:\n  contract/zones.csv  frist_day\n"
    )
  })
}

// Every heading of the example's contract is tried.
test "a changed heading in the contract is read as before, or else the user is told"
    with scenarios {
  (file, contents) = each(example.filter(((name, _)) => name.starts_with("contract/")))
  (header, rows) = contents.utf8_lossy().cut('\n')
  headings = header.split(',').map(heading => heading.text())
  with_tool(() => {
    right = run_command(all_bills)
    for at, heading in headings {
      alike = ["_", " ", "-", "\u{a0}"].map(gap => " {heading.replace("_", gap).upper_ascii()}")
      for changed in alike + ["{heading}s", "My {heading}"] {
        var spelled = copy headings
        spelled[at] = changed
        write_file(file, "{spelled.join(",")}\n{rows else ""}")
        ended = run_command(all_bills)
        if alike.has(changed) {
          expect ended == right
        } else if ended.exit_code == 0 {
          expect ended.stderr.contains("  {file}  {changed}\n")
        } else {
          expect ended.exit_code == 1 and ended.stderr.starts_with("parcel-audit: {file}, line ")
        }
      }
    }
  })
}
