// Finds the rows of a parcel's list that a refund may be paying.
import ./bills { Line }
import ./findings { Finding }
import ./pricing { Price }
import ./tracing { Cause, Difference }
import ./units { Weight }

// A refund may take several lines, and the one with its discount alone raises the bill.
pub fn may_be_part_of_refund(line: Line) -> Bool {
  not line.charges_freight() and (line.total() <= 0 or line.total() == line.discount)
}

data Part {
  amounts: Price,
  weight: Weight?,
  named: List<Text>,    // The labels of the causes that it says it's for.
  rows: List<Finding>,  // What was asked for just before it.
}

// A parcel's latest lines, which may be the parts of one refund.
pub type Run { parts: List<Part> = [] }

pub fn Run.new() -> Run { Run {} }

// `corrected` has the labels of the weight or zone that the line puts right.
pub fn Run.add(edit self, line: Line, corrected: [Text], listed: [Finding]) {
  fees = line.surcharges.filter(fee => fee.amount < 0)
  @parts.push(Part {
    amounts: line.amounts(),
    weight: line.weight,
    named: corrected + fees.map(fee => Cause.surcharge(fee.name, 0, 0).label()),
    rows: listed.filter(row => row.open > 0),
  })
}

// The last `line_count` lines pay the rows in `paid`, and leave those in `owed` still asked for.
pub data Reading { line_count: Int, paid: List<Difference>, owed: List<Difference> }

// Returns the readings that are equally likely, in the order of the list. They take as many lines
// as they can.
pub fn Run.readings(self) -> List<Reading> {
  var best = List<Reading>(), refund = Refund {}
  for at, part in reverse @parts {
    refund.amounts = refund.amounts.plus(part.amounts)
    refund.named.extend(part.named)

    groups = refund.groups_in(part.rows)
    if groups.is_empty() { continue }
    best = groups.map(group => reading_of(@parts.size - at, group, part.rows))
    if best.any(reading => pays_weight_over(part.weight, reading)) {
      best.retain(reading => pays_weight_over(part.weight, reading))
    }
  }

  best
}

// Of rows that have the same amounts, a refund that states a lower weight is for the weight.
fn pays_weight_over(stated: Weight?, reading: Reading) -> Bool {
  stated is some(weight)
    and reading.paid.any(row => row.cause is :weight(_, billed) and billed > weight)
}

fn reading_of(line_count: Int, group: [Int], rows: [Finding]) -> Reading {
  var reading = Reading { line_count, paid: [], owed: [] }
  for at, row in rows {
    if group.has(at) {
      reading.paid.push(row.difference)
    } else {
      reading.owed.push(row.difference)
    }
  }

  reading
}

// Some lines taken together.
type Refund { amounts: Price = Price {}, named: Set<Text> = Set() }

// Returns the positions of the rows in each group that it may pay.
fn Refund.groups_in(self, rows: [Finding]) -> List<List<Int>> {
  var groups = List<List<Int>>()
  for at, row in rows {
    if row.difference.effect.plus(@amounts) == Price {} { groups.push([at]) }
  }

  groups.filter(group => not @is_for_others(group.map(at => rows[at]), rows))
}

// What a refund says it's for counts for more than what its amount happens to match.
fn Refund.is_for_others(self, group: [Finding], rows: [Finding]) -> Bool {
  if group.any(row => row.difference.cause is :duplicate(_)) { return false }  // It has every part.
  rows.any(row => @named.has(row.label()) and not group.has(row))
}
