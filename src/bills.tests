import ./samples { day }

fn bill(take name: Text, rows: Str) -> Sheet {
  header = "invoice,date,kind,tracking,shipped,weight,zone,freight,discount,surcharges,fuel,credit"
  Sheet { name, text: "{header}\n{rows}" }
}

fn only_line(row: Str) -> Line { parse([bill("a.csv", row)])[0] }

fn problem_in(row: Str) -> Text {
  _ = only_line(row) catch e { return e.problem }
  "none"
}

test "a line is read, and all of its amounts count" {
  line = only_line("W1,2026-10-09,Charge,a 1,2026-10-05,4,005,16,-4,Gift = 4; b=0.5,1.20,-0.05")
  expect line.source == Source { file: "a.csv", line: 2, invoice: "W1" }
  expect (line.date, line.kind, line.tracking) == (day("10-09"), :charge, "A1")
  expect line.shipped == day("10-05") and line.weight == 4 and line.zone == "5"
  expect line.surcharges[0] == BilledSurcharge { name: "gift", amount: 4 }
  expect line.total() == 17.65
}

test "a space that was pasted from a web page doesn't part a refund from its parcel or its fee" {
  space = each("\u{a0}", "\t", "\u{202f}", "\u{200b}")
  line =
    only_line("W1,2026-10-09,adjustment,1Z{space}01{space},,,05{space},,,{space}gift{space}=-4,,")
  expect (line.tracking, line.zone, line.surcharges[0].name) == ("1Z01", "5", "gift")
}

test "each amount is read into its own part of the price" {
  line = only_line("W1,2026-10-09,adjustment,A1,,,,1,2,a=4; a=8,16,-32")
  expect line.amounts() == Price { freight: 1, discount: 2, surcharges: 12, fuel: 16, credit: -32 }
  expect line.kind == :adjustment and line.shipped is none and line.zone is none
}

test "a weight of 0 says nothing about the parcel" {
  expect only_line("W1,2026-10-09,adjustment,A1,,0,,,,,,-1").weight is none
}

test "a line can give something back while it costs more" {
  expect only_line("W1,2026-10-09,adjustment,A1,,,,-4,1,address=18,1.50,").gives_back()
  expect only_line("W1,2026-10-09,adjustment,A1,,,,,-1,,,").gives_back()
  expect not only_line("W1,2026-10-09,adjustment,A1,,,,4,-1,,0.30,").gives_back()
}

test "a cent off any one part of the price is a credit" {
  amounts = each("-0.01,,,,", ",-0.01,,,", ",,a=1; b=-0.01,,", ",,,-0.01,", ",,,,-0.01")
  expect only_line("W1,2026-10-09,adjustment,A1,,,,{amounts}").gives_back()
  expect not only_line("W1,2026-10-09,adjustment,A1,,,,1,-1,a=0,0,0").gives_back()
}

test "a line that could be misread is refused" {
  expect problem_in("W1,2026-10-09,refund,A1,,,,,,,,") == "kind: must be charge or adjustment"
  expect problem_in("W1,2026-10-09,charge,A1,,,,,,,,") == "shipped: a charge needs its ship date"
  expect problem_in("W1,2026-10-09,charge,A1,2026-10-05,,,16,{each("0.01", "4")},,,")
    == "discount: must be negative"
  expect problem_in("W1,2026-10-09,adjustment,A1,,,,,,,,-3.304")
    == "credit: must be a number with at most 2 decimal places"
  expect problem_in("W1,2026-10-09,adjustment,A1,,,,,,,,{each("0.01", "5")}")
    == "credit: must be negative"
  expect problem_in("W1,2026-10-09,adjustment,A1,,,,,,{each("a", "=1", "a=1.005", "a=1e9")},,")
    == "surcharges: must be like residential=4.00; signature=6.00"
}

test "a fee on the account needs no parcel" {
  expect only_line("W1,2026-10-09,charge,,,,,,,pickup=12,,").total() == 12
}

test "an invoice can't be supplied twice" {
  row = "W1,2026-10-09,adjustment,A1,,,,,,,,-1\n"
  expect parse([bill("a.csv", row + row)]).size == 2

  _ = parse([bill("a.csv", row), bill("b.csv", row)]) catch e {
    expect "{e}" == "b.csv, line 2: invoice W1 was already read from a.csv"
    return
  }

  expect false
}

test "an invoice's number may come round again on another date, but not in another spelling" {
  first = bill("a.csv", "W1,2026-10-09,adjustment,A1,,,,,,,,-1")
  expect parse([first, bill("b.csv", "W1,2027-10-09,adjustment,A1,,,,,,,,-1")]).size == 2
  expect parse([
    first,
    bill("b.csv", "w 1,2026-10-09,adjustment,A1,,,,,,,,-1"),
  ]) fails sheet.InvalidInput { file: "b.csv", line: 2, .. }
}

test "a rebate that's billed as a charge can be marked as the account's, with no ship date" {
  expect problem_in("W1,2026-10-09,charge,{each("", "account", "Account")},,,,,,,,-3.30") == "none"
}
