// Where a parcel was charged more than once, finds the charges that the carrier took back. What
// was wrong with those isn't to be blamed, and the charge that replaced them is no duplicate.
import ./bills { Line, billed_cents }
import ./entries { Entry, entered_cents, may_go_on }
import ./units { Money }

// How much of a billing a reversal takes back. Its other parts may stand, or be refunded on other
// lines.
type Extent = everything | freight

// Whether a charge is taken back together with the lines that followed it.
type Reach = with_adjustments | alone

fn Extent.amount_in(self, entry: Entry) -> Money {
  match self {
    :everything => entry.line.total()
    :freight => entry.line.freight
  }
}

spec fn Extent.cents_in(self, entry: Entry) -> Int {
  if self == :everything { billed_cents([entry.line]) } else { entry.line.freight.units }
}

fn Extent.struck_from(self, entry: Entry) -> Entry {
  claim billed_cents([result.line]) == billed_cents([entry.line]) - @cents_in(entry)

  line = entry.line
  match self {
    :everything => Entry {
      line: Line { source: line.source, date: line.date, kind: line.kind, tracking: line.tracking },
    }
    :freight => Entry {
      line: Line { ..line, weight: none, zone: none, freight: 0 },
      is_remnant: true,
    }
  }
}

// Takes one parcel's lines, oldest first. Strikes out each charge that was taken back, along with
// its adjustments and its reversal, but always leaves one charge.
pub fn strike_out(lines: [Line]) -> List<Entry> {
  claim entered_cents(result) == billed_cents(lines)

  entries = lines.map(line => Entry { line })
  if count_charges(entries) <= 1 { return entries }

  // A refund that matches a charge alone may be part of a billing that's reversed later.
  strike_each(strike_each(entries, :with_adjustments), :alone)
}

fn count_charges(entries: [Entry]) -> Int { entries.count(entry => entry.line.charges_freight()) }

fn strike_each(entries: [Entry], reach: Reach) -> List<Entry> {
  claim entered_cents(result) == entered_cents(entries)

  var standing = List<Entry>(), charges_left = count_charges(entries)
  for done, entry in entries {
    invariant entered_cents(standing) == entered_cents(entries[..done])

    may_reverse = charges_left > 1 and not refunds_a_surcharge(entry.line, standing)
    standing.push(entry)
    if not may_reverse { continue }

    // The total of a refund's first line means nothing, if its fuel is still to come.
    is_cut = entry.line.freight < 0 and entry.line.fuel == 0 and may_go_on(entries, done)
    for extent in Extent.all {
      if is_cut and extent == :everything { continue }
      reversed = find_reversed(standing, extent, reach) else continue
      strike(edit standing, reversed, extent)
      move_to_end(edit standing, reversed)
      charges_left -= 1
      break
    }
  }

  standing
}

// Such a line says what it's for, so it isn't a reversal, even if it's as large as a charge.
fn refunds_a_surcharge(line: Line, earlier: [Entry]) -> Bool {
  line.freight == 0 and line.surcharges.any(refunded => {
    earlier.any(other => other.line.surcharges.any(fee => fee.name == refunded.name))
  })
}

// If the last line takes back a charge, returns the positions of the lines that cancel out.
fn find_reversed(entries: [Entry], extent: Extent, reach: Reach) -> List<Int>? {
  claim if result is some(found) {
    are_positions(found, 0, entries.size) and cents_at(entries, found, extent) == 0
  }

  last = entries.size - 1
  if last < 0 or extent.amount_in(entries[last]) >= 0 { return none }
  var run: List<Int> = [last]
  for at in reverse 0..last {
    invariant are_positions(run, at, entries.size)

    run.push(at)
    is_charge = entries[at].line.charges_freight()
    cancels = sum_at(entries, run, extent) == 0
    if not is_charge {
      if cancels { return none }  // It only refunds adjustments.
      continue
    }

    cancels_alone = sum_at(entries, [last, at], extent) == 0
    if cancels and (cancels_alone or not is_refund_on_each(entries, extent)) { return run }
    if cancels_alone and reach == :alone { return [last, at] }

    // This charge may be the new billing, which an invoice can give before the reversal.
    run.retain(later => entries[later].line.kind == :adjustment)
  }

  none
}

// The last line repeats a refund that was made while two charges stood, so each has had one.
fn is_refund_on_each(entries: [Entry], extent: Extent) -> Bool {
  (earlier, last) = (entries[..entries.size - 1], entries[entries.size - 1])
  twin = earlier.find_last_where(entry => extent.amount_in(entry) == extent.amount_in(last))
  twin is some(at) and count_charges(earlier[..at]) > 1
}

fn sum_at(entries: [Entry], positions: [Int], extent: Extent) -> Money {
  claim result.units == cents_at(entries, positions, extent)

  var sum: Money = 0
  for at in positions { sum += extent.amount_in(entries[at]) }
  sum
}

spec fn cents_at(entries: [Entry], positions: [Int], extent: Extent) -> Int {
  positions.sum(at => if entries.get(at) is some(entry) { extent.cents_in(entry) } else { 0 })
}

// They're in range, and go from last to first, so none is there twice.
spec fn are_positions(positions: [Int], from: Int, to: Int) -> Bool {
  every i, at in positions {
    from <= at < to and every other in positions[..i] { at < other }
  }
}

fn strike(edit entries: List<Entry>, positions: [Int], extent: Extent) {
  proved require are_positions(positions, 0, entries.size)
  claim entered_cents(entries)
    == entered_cents(old entries) - cents_at(old entries, positions, extent)

  for done, at in positions {
    invariant every later in positions[done..] { identical(entries[later], (old entries)[later]) }

    // Each entry loses just its own amount, since no position comes twice.
    invariant entered_cents(entries)
      == entered_cents(old entries) - cents_at(old entries, positions[..done], extent)

    entries[at] = extent.struck_from(entries[at])
  }
}

// What's left of a struck charge goes beside its reversal, so that it doesn't change the rows that
// the refunds in between are compared with.
fn move_to_end(edit entries: List<Entry>, positions: [Int]) {
  claim entered_cents(entries) == entered_cents(old entries)

  var moved = List<Entry>()
  for at in positions {
    invariant entered_cents(entries) + entered_cents(moved) == entered_cents(old entries)

    moved.insert(0, entries.remove(at))
  }

  entries.append(moved)
}
