// Tells the user where every billed cent went, and lists what the audit couldn't decide.
import unicode
import ./audit { Audit, Case, Doubt, Verdict }
import ./bills { Line, net_amounts }
import ./sheet { IgnoredColumn }
import ./units { Money }

table Group      | label: Str {
  disputed       | "Disputed"
  held           | "Held back"
  too_small      | "Too small"
  undercharged   | "Undercharged"
  settled        | "Right, or credited"
  unpriced       | "Not priced"
  charge_missing | "Charge missing"
  unbilled       | "Not billed"
}

table group_of(verdict: Verdict) -> Group {
  :disputed(_)     => :disputed
  :held(_, _)      => :held
  :too_small(_)    => :too_small
  :undercharged(_) => :undercharged
  :settled         => :settled
  :unpriced(_)     => :unpriced
  :charge_missing  => :charge_missing
  :unbilled        => :unbilled
}

// Billed minus expected, if the parcel was compared and they differ.
fn excess(verdict: Verdict) -> Money? {
  match verdict {
    :disputed(found) | :held(found, _) | :too_small(found) | :undercharged(found) =>
      found.billed - found.expected
    :settled | :unpriced(_) | :charge_missing | :unbilled => none
  }
}

fn money_text(amount: Money) -> Text { amount.text().with_commas() }

fn totals(audit: Audit) -> Text {
  var rows: List<List<Text>> = [["", "parcels", "billed", "over contract"]]
  var all_billed = net_amounts(audit.strays).total()
  for group in Group.all {
    var count = 0, billed: Money = 0, over: Money? = none
    for case in audit.cases {
      if group_of(case.verdict) != group { continue }
      count += 1
      billed += net_amounts(case.parcel.lines).total()
      if excess(case.verdict) is some(amount) { over = (over else 0) + amount }
    }

    if count == 0 and group != :disputed { continue }
    over_text = over.map(amount => money_text(amount)) else ""
    rows.push([group.label, count.with_commas(), money_text(billed), over_text])
    all_billed += billed
  }

  if not audit.strays.is_empty() {
    rows.push(["No shipment", "", money_text(net_amounts(audit.strays).total())])
  }

  rows.push(["Total", audit.cases.size.with_commas(), money_text(all_billed)])
  unicode.format_table(rows, [:left, :right, :right, :right])
}

// A parcel that's held back is held back whole, so none of it has been let go.
fn let_go_note(audit: Audit) -> Text {
  var let_go: Money = 0
  for case in audit.cases {
    if case.verdict is :disputed(found) | :too_small(found) {
      for finding in found.findings {
        if finding.is_let_go(audit.at_least) { let_go += finding.disputed }
      }
    }
  }

  if let_go == 0 { return "" }
  "\n{money_text(let_go)} was let go in all, in differences under {money_text(audit.at_least)}.\n"
}

fn parcel_name(case: Case) -> Text {
  "{case.parcel.shipment.tracking} sent {case.parcel.shipment.sent}"
}

fn doubt_text(doubt: Doubt) -> Text {
  match doubt {
    :credit(source) => "the credit at {source} may be for it"
    :later_pickup(day, price) =>
      "the carrier's ship date is {day}, when its price is {money_text(price)}"
  }
}

fn undecided_reason(case: Case) -> Text? {
  match case.verdict {
    :held(found, doubt) => "{money_text(found.disputed())} is held back, since {doubt_text(doubt)}"
    :unpriced(reason) => reason.describe()
    :charge_missing => "the bills have adjustments for it, but not its charge"
    :disputed(_) | :too_small(_) | :undercharged(_) | :settled | :unbilled => none
  }
}

fn line_row(line: Line, take name: Text) -> List<Text> {
  ["", "{line.source}", name, money_text(line.total())]
}

fn stray_row(line: Line) -> List<Text> {
  line_row(line, if line.tracking.is_empty() { "no number" } else { line.tracking })
}

fn column_row(column: IgnoredColumn) -> List<Text> { ["", column.file, column.heading] }

fn section(heading: Str, rows: [List<Text>]) -> Text {
  if rows.is_empty() { return "" }
  "\n{heading}:\n{unicode.format_table(rows, [:left, :left, :left, :right])}"
}

pub fn render(audit: Audit) -> Text {
  var undecided = List<List<Text>>(), assumed = List<List<Text>>()
  for case in audit.cases {
    if undecided_reason(case) is some(reason) { undecided.push(["", parcel_name(case), reason]) }
    for line in case.parcel.assumed { assumed.push(line_row(line, parcel_name(case))) }
  }

  credits = audit.strays.filter(line => line.gives_back()).map(line => stray_row(line))
  others = audit.strays.filter(line => not line.gives_back()).map(line => stray_row(line))
  ignored = audit.ignored_columns.map(column => column_row(column))
  totals(audit)
    + let_go_note(audit)
    + section("Columns of the contract that are ignored. Check that none is misspelled", ignored)
    + section("Parcels to check by hand", undecided)
    + section("Lines that fit more than one parcel, and whose they're assumed to be", assumed)
    + section(
      "Credits that fit no shipment. Check that none refunds something in the list",
      credits,
    )
    + section("Other lines that fit no shipment", others)
}
