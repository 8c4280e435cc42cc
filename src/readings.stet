// Matches a refund with the findings that it may be paying. A refund may take several lines, and
// nothing says where it begins, so each of a parcel's latest lines is tried as its first.
import ./bills { Line }
import ./entries { Entry }
import ./findings { Finding, Largest, with_larger }
import ./pricing { Price }
import ./tracing { Cause, Difference }
import ./units { Money, Weight }

// The last `line_count` lines pay the differences in `paid`, and leave those in `owed`.
pub data Reading {
  line_count: Int,
  paid: List<Difference>,
  disputed: Money,  // This is for those that are paid.
  owed: List<Difference>,
}

// The lines from some line through the latest, taken as one refund.
type Candidate {
  findings: List<Finding>,     // Those that were disputed just before its first line.
  with_larger: List<Largest>,  // It has one for each of them.
  weight: Weight?,             // The one that its first line states.
  begins_midway: Bool,         // The line before it may have some of its columns.
  first_line_goes_on: Bool,
  line_count: Int = 0,
  amounts: Price = Price {},
  named: Set<Cause> = Set(),  // The causes of `findings` that its lines say they're for.
}

// The refunds that a parcel's latest line may end.
pub type Candidates {
  longest_first: List<Candidate> = [],
  last_line_goes_on: Bool = false,
  next_begins_midway: Bool = false,
}

pub fn Candidates.new() -> Candidates { Candidates {} }

// Starts again after an entry that's no refund. After a remnant, the rest of its reversal may be
// next.
pub fn Candidates.after(entry: Entry, goes_on: Bool) -> Candidates {
  Candidates { next_begins_midway: entry.is_remnant and goes_on }
}

// The line lengthens each candidate, and begins one if anything was disputed just `before` it.
pub fn Candidates.add(edit self, line: Line, goes_on: Bool, named: [Cause], before: [Finding]) {
  findings = before.filter(finding => finding.disputed > 0)
  begins_one = not findings.is_empty()
  if begins_one {
    @longest_first.push(Candidate {
      with_larger: with_larger(findings),
      findings,
      weight: line.weight,
      begins_midway: @next_begins_midway,
      first_line_goes_on: goes_on,
    })
  }

  amounts = line.amounts()
  for edit candidate in @longest_first {
    candidate.line_count += 1
    candidate.amounts = candidate.amounts.plus(amounts)
    for cause in named {
      if candidate.findings.any(finding => finding.difference.cause == cause) {
        candidate.named.add(cause)
      }
    }
  }

  @last_line_goes_on = goes_on
  @next_begins_midway = begins_one and goes_on
}

// The reading's lines are spoken for, so no other refund begins among them. If they go on, they may
// still be the middle of one that began earlier.
pub fn Candidates.keep_around(edit self, reading: Reading) {
  goes_on = @last_line_goes_on
  @longest_first.retain(candidate => goes_on and candidate.line_count > reading.line_count)
  @next_begins_midway = false
}

// Returns the readings that are equally likely, in the order of the list. They all take the same
// lines.
pub fn Candidates.readings(self) -> List<Reading> {
  var best = List<Reading>()
  for _, candidate in reverse @longest_first {
    // A match column by column takes as many lines as it can.
    var groups = candidate.groups_by_columns()
    if groups.is_empty() and @may_go_by_total(candidate, has_shorter_match: not best.is_empty()) {
      groups = candidate.groups_by_total()
    }

    if not groups.is_empty() { best = candidate.likeliest_of(groups) }
  }

  best
}

fn Candidates.may_go_by_total(self, candidate: Candidate, has_shorter_match: Bool) -> Bool {
  // A total means nothing if some of the refund's columns are left out of it.
  if candidate.begins_midway or @last_line_goes_on { return false }

  // Lines that go together on an invoice count together, whatever the later ones match alone.
  if candidate.first_line_goes_on { return true }

  // Otherwise a match in total takes as few lines as it can.
  not has_shorter_match
}

// The positions of some findings that are paid together.
type Group = List<Int>

fn Candidate.groups_by_columns(self) -> List<Group> {
  @groups_where((effect, _) => effect.plus(@amounts) == Price {})
}

fn Candidate.groups_by_total(self) -> List<Group> {
  total = @amounts.total()
  @groups_where((_, disputed) => disputed == -total)
}

// Tries each finding alone, and the two largest, the three largest and so on. `fits` is given their
// columns and what's disputed for them.
fn Candidate.groups_where(self, fits: fn(Price, Money) -> Bool) -> List<Group> {
  var groups = List<Group>()
  for at, finding in @findings {
    if fits(finding.difference.effect, finding.disputed) { groups.push([at]) }
  }

  for largest in @with_larger {
    if largest.count > 1 and fits(largest.effect, largest.disputed) {
      positions = List.filled_by(@findings.size, at => at)
      groups.push(positions.filter(at => @with_larger[at].count <= largest.count))
    }
  }

  groups.filter(group => not @is_for_others(group.map(at => @findings[at])))
}

// What a refund says it's for counts for more than what its amount happens to match.
fn Candidate.is_for_others(self, matched: [Finding]) -> Bool {
  // A duplicate has every part of a price, so nothing rules it out.
  if matched.any(finding => finding.difference.cause is :duplicate(_)) { return false }
  @findings.any(finding => @names(finding.difference.cause) and not matched.has(finding))
    or (@amounts.freight < 0 and has_freight(@findings) and not has_freight(matched))
}

fn Candidate.names(self, cause: Cause) -> Bool {
  match cause {
    :discount => @amounts.freight == 0 and @amounts.discount < 0
    :fuel => @amounts.fuel == @amounts.total()
    else => @named.has(cause)
  }
}

fn has_freight(findings: [Finding]) -> Bool {
  findings.any(finding => finding.difference.effect.freight > 0)
}

// Of groups that have the same amounts, a refund that states a lower weight pays the weight, and
// otherwise one for which just that much is disputed.
fn Candidate.likeliest_of(self, groups: [Group]) -> List<Reading> {
  var readings = groups.map(group => @reading_of(group))
  prefer(edit readings, reading => @lowers_weight_in(reading))
  prefer(edit readings, reading => reading.disputed == -@amounts.total())
  readings
}

fn prefer(edit readings: List<Reading>, is_likelier: fn(Reading) -> Bool) {
  if readings.any(is_likelier) { readings.retain(is_likelier) }
}

fn Candidate.lowers_weight_in(self, reading: Reading) -> Bool {
  @weight is some(stated)
    and reading.paid.any(paid => paid.values is :weights(_, billed) and billed > stated)
}

fn Candidate.reading_of(self, group: Group) -> Reading {
  var reading = Reading { line_count: @line_count, paid: [], disputed: 0, owed: [] }
  for at, finding in @findings {
    if group.has(at) {
      reading.paid.push(finding.difference)
      reading.disputed += finding.disputed
    } else {
      reading.owed.push(finding.difference)
    }
  }

  reading
}
