// Finds the findings that a refund may be paying.
import ./bills { Line }
import ./entries { Entry }
import ./findings { Finding }
import ./pricing { Price }
import ./tracing { Cause, Difference }
import ./units { Money, Weight }

data Part {
  amounts: Price,
  weight: Weight?,
  named: List<Cause>,       // The causes that it says it's for.
  findings: List<Finding>,  // What was disputed just before it, if a refund may begin with it.
  is_unfinished: Bool,
}

// A parcel's latest lines, which may be the parts of one refund.
pub type Run { parts: List<Part> = [], begins_in_reversal: Bool = false }

pub fn Run.new() -> Run { Run {} }

// Begins after a line that's no refund. If that was struck, the rest of its reversal may be next.
pub fn Run.after(entry: Entry, goes_on: Bool) -> Run {
  Run { begins_in_reversal: entry.is_remnant and goes_on }
}

pub fn Run.add(edit self, line: Line, goes_on: Bool, take named: List<Cause>, listed: [Finding]) {
  @parts.push(Part {
    amounts: line.amounts(),
    weight: line.weight,
    named,
    findings: listed.filter(finding => finding.disputed > 0),
    is_unfinished: goes_on,
  })
}

fn Run.is_unfinished(self) -> Bool { @parts.last() is some(last) and last.is_unfinished }

// The parts from there on have all of a refund's columns, so their total means something.
fn Run.is_whole_from(self, start: Int) -> Bool {
  is_cut = if @parts.get(start - 1) is some(before) {
    before.is_unfinished and not before.findings.is_empty()
  } else {
    @begins_in_reversal
  }

  not is_cut and not @is_unfinished()
}

// The reading's lines can't begin another refund, but may be in the middle of a longer one.
pub fn Run.pass_over(edit self, reading: Reading) {
  if not @is_unfinished() {
    self = Run()
    return
  }

  for edit part in @parts.last_items(reading.line_count) { part.findings.clear() }
}

// The last `line_count` lines pay the findings in `paid`, for which that much was `disputed`, and
// leave those in `owed`.
pub data Reading {
  line_count: Int,
  paid: List<Difference>,
  disputed: Money,
  owed: List<Difference>,
}

// Returns the readings that are equally likely, in the order of the list. One that fits column by
// column takes as many lines as it can. One that only fits by its total takes as few, but all that
// go together on an invoice.
pub fn Run.readings(self) -> List<Reading> {
  var best = List<Reading>(), refund = Refund {}
  for at, part in reverse @parts {
    refund.amounts = refund.amounts.plus(part.amounts)
    refund.named.extend(part.named)

    var groups =
      refund.groups_in(part.findings, (effect, _) => effect.plus(refund.amounts) == Price {})
    if groups.is_empty() and @is_whole_from(at) and (best.is_empty() or part.is_unfinished) {
      groups = refund.groups_in(part.findings, (_, disputed) => disputed == -refund.amounts.total())
    }

    if groups.is_empty() { continue }
    best = groups.map(group => reading_of(@parts.size - at, group, part.findings))
    prefer(edit best, reading => pays_weight_over(part.weight, reading))
    prefer(edit best, reading => reading.disputed == -refund.amounts.total())
  }

  best
}

fn prefer(edit readings: List<Reading>, is_likelier: fn(Reading) -> Bool) {
  if readings.any(is_likelier) { readings.retain(is_likelier) }
}

// Of findings that have the same amounts, a refund that states a lower weight is for the weight.
fn pays_weight_over(stated: Weight?, reading: Reading) -> Bool {
  stated is some(weight)
    and reading.paid.any(finding => finding.values is :weights(_, billed) and billed > weight)
}

fn reading_of(line_count: Int, group: [Int], findings: [Finding]) -> Reading {
  var reading = Reading { line_count, paid: [], disputed: 0, owed: [] }
  for at, finding in findings {
    if group.has(at) {
      reading.paid.push(finding.difference)
      reading.disputed += finding.disputed
    } else {
      reading.owed.push(finding.difference)
    }
  }

  reading
}

// Some lines taken together.
type Refund { amounts: Price = Price {}, named: Set<Cause> = Set() }

// Tries each finding alone, and the two largest, the three largest and so on. `fits` is given their
// columns and what's disputed for them. Returns the positions of the findings in each group that it
// may pay.
fn Refund.groups_in(self, findings: [Finding], fits: fn(Price, Money) -> Bool) -> List<List<Int>> {
  var groups = List<List<Int>>()
  for at, finding in findings {
    if fits(finding.difference.effect, finding.disputed) { groups.push([at]) }
  }

  largest = List.filled_by(findings.size, at => at).sorted_by(at => -findings[at].disputed)
  var effect = Price {}, disputed: Money = 0
  for rank, at in largest {
    (effect, disputed) =
      (effect.plus(findings[at].difference.effect), disputed + findings[at].disputed)
    if rank > 0 and fits(effect, disputed) { groups.push(largest[..=rank]) }
  }

  groups.filter(group => not @is_for_others(group.map(at => findings[at]), findings))
}

// What a refund says it's for counts for more than what its amount happens to match.
fn Refund.is_for_others(self, group: [Finding], findings: [Finding]) -> Bool {
  // It has every part.
  if group.any(finding => finding.difference.cause is :duplicate(_)) { return false }
  findings.any(finding => @names(finding.difference.cause) and not group.has(finding))
    or (@amounts.freight < 0 and has_freight(findings) and not has_freight(group))
}

fn Refund.names(self, cause: Cause) -> Bool {
  match cause {
    :discount => @amounts.freight == 0 and @amounts.discount < 0
    :fuel => @amounts.fuel == @amounts.total()
    else => @named.has(cause)
  }
}

fn has_freight(findings: [Finding]) -> Bool {
  findings.any(finding => finding.difference.effect.freight > 0)
}
