// Where a parcel was charged more than once, finds the charges that the carrier took back. What
// was wrong with those isn't to be blamed, and the charge that replaced them is no duplicate.
import ./bills { Line, billed_cents }
import ./readings { may_go_on }
import ./units { Money }

// How much of a billing a reversal takes back. Its other parts may stand, or be refunded on other
// lines.
type Extent = everything | freight

// Whether a charge is taken back together with the lines that followed it.
type Reach = with_adjustments | alone

fn Extent.amount_in(self, line: Line) -> Money {
  match self {
    :everything => line.total()
    :freight => line.freight
  }
}

spec fn Extent.cents_in(self, line: Line) -> Int {
  if self == :everything { billed_cents([line]) } else { line.freight.units }
}

fn Extent.struck_from(self, line: Line) -> Line {
  claim billed_cents([result]) == billed_cents([line]) - @cents_in(line)

  match self {
    :everything => Line {
      source: line.source,
      date: line.date,
      kind: line.kind,
      tracking: line.tracking,
    }
    :freight => Line { ..line, weight: none, zone: none, freight: 0, is_struck: true }
  }
}

// Takes one parcel's lines, oldest first. Strikes out each charge that was taken back, along with
// its adjustments and its reversal, but always leaves one charge.
pub fn strike_out(lines: [Line]) -> List<Line> {
  claim billed_cents(result) == billed_cents(lines)

  // A refund that matches a charge alone may be part of a billing that's reversed later.
  strike_each(strike_each(lines, :with_adjustments), :alone)
}

fn strike_each(lines: [Line], reach: Reach) -> List<Line> {
  claim billed_cents(result) == billed_cents(lines)

  var standing = List<Line>(), charges_left = lines.count(line => line.charges_freight())
  for done, line in lines {
    invariant billed_cents(standing) == billed_cents(lines[..done])

    may_reverse = charges_left > 1 and not refunds_a_surcharge(line, standing)
    standing.push(line)
    if not may_reverse { continue }

    // The total of a refund's first line means nothing, if its fuel is still to come.
    is_cut = line.freight < 0 and line.fuel == 0 and may_go_on(line, lines.get(done + 1))
    for extent in Extent.all {
      if is_cut and extent == :everything { continue }
      reversed = find_reversed(standing, extent, reach) else continue
      strike(edit standing, reversed, extent)
      move_to_end(edit standing, reversed)
      charges_left -= 1
      break
    }
  }

  standing
}

// Such a line says what it's for, so it isn't a reversal, even if it's as large as a charge.
fn refunds_a_surcharge(line: Line, earlier: [Line]) -> Bool {
  line.freight == 0 and line.surcharges.any(refunded => {
    earlier.any(other => other.surcharges.any(fee => fee.name == refunded.name))
  })
}

// If the last line takes back a charge, returns the positions of the lines that cancel out.
fn find_reversed(lines: [Line], extent: Extent, reach: Reach) -> List<Int>? {
  claim if result is some(found) {
    are_positions(found, 0, lines.size) and cents_at(lines, found, extent) == 0
  }

  last = lines.size - 1
  if last < 0 or extent.amount_in(lines[last]) >= 0 { return none }
  var run: List<Int> = [last]
  for at in reverse 0..last {
    invariant are_positions(run, at, lines.size)

    run.push(at)
    is_charge = lines[at].charges_freight()
    cancels = sum_at(lines, run, extent) == 0
    if not is_charge {
      if cancels { return none }  // It only refunds adjustments.
      continue
    }

    cancels_alone = sum_at(lines, [last, at], extent) == 0
    if cancels and (cancels_alone or not is_refund_on_each(lines, extent)) { return run }
    if cancels_alone and reach == :alone { return [last, at] }

    // This charge may be the new billing, which an invoice can give before the reversal.
    run.retain(later => lines[later].kind == :adjustment)
  }

  none
}

// The last line repeats a refund that was made while two charges stood, so each has had one.
fn is_refund_on_each(lines: [Line], extent: Extent) -> Bool {
  (earlier, last) = (lines[..lines.size - 1], lines[lines.size - 1])
  twin = earlier.find_last_where(line => extent.amount_in(line) == extent.amount_in(last))
  twin is some(at) and earlier[..at].count(line => line.charges_freight()) > 1
}

fn sum_at(lines: [Line], positions: [Int], extent: Extent) -> Money {
  claim result.units == cents_at(lines, positions, extent)

  var sum: Money = 0
  for at in positions { sum += extent.amount_in(lines[at]) }
  sum
}

spec fn cents_at(lines: [Line], positions: [Int], extent: Extent) -> Int {
  positions.sum(at => if lines.get(at) is some(line) { extent.cents_in(line) } else { 0 })
}

// They're in range, and go from last to first, so none is there twice.
spec fn are_positions(positions: [Int], from: Int, to: Int) -> Bool {
  every i, at in positions {
    from <= at < to and every other in positions[..i] { at < other }
  }
}

fn strike(edit lines: List<Line>, positions: [Int], extent: Extent) {
  proved require are_positions(positions, 0, lines.size)
  claim billed_cents(lines) == billed_cents(old lines) - cents_at(old lines, positions, extent)

  for done, at in positions {
    invariant every later in positions[done..] { identical(lines[later], (old lines)[later]) }
    invariant billed_cents(lines)
      == billed_cents(old lines) - cents_at(old lines, positions[..done], extent)

    lines[at] = extent.struck_from(lines[at])
  }
}

// What's left of a struck charge goes beside its reversal, so that it doesn't change the rows that
// the refunds in between are compared with.
fn move_to_end(edit lines: List<Line>, positions: [Int]) {
  claim billed_cents(lines) == billed_cents(old lines)

  var moved = List<Line>()
  for at in positions {
    invariant billed_cents(lines) + billed_cents(moved) == billed_cents(old lines)

    moved.insert(0, lines.remove(at))
  }

  lines.append(moved)
}
