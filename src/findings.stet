// How much to dispute of each of a parcel's differences.
part findings_proofs

import ./pricing { Price, cents }
import ./tracing { Difference, explained_cents }
import ./units { Money }

// `disputed` is what's left of the difference after the parcel's credits and undercharges. The list
// prints a finding as a row.
pub data Finding { difference: Difference, disputed: Money }

// `at_least` is the smallest amount that's worth asking for.
pub fn Finding.is_let_go(self, at_least: Money) -> Bool { @disputed < at_least }

pub spec fn difference_cents(findings: [Finding]) -> Int {
  findings.sum(finding => cents(finding.difference.effect))
}

pub spec fn disputed_cents(findings: [Finding]) -> Int {
  findings.sum(finding => finding.disputed.units)
}

pub spec fn is_within_cost(finding: Finding) -> Bool {
  0 <= finding.disputed.units <= max(cents(finding.difference.effect), 0)
}

// Shares the net overcharge among its causes, in order.
pub fn settle(take differences: List<Difference>) -> List<Finding> {
  claim difference_cents(result) == explained_cents(old differences)
  claim disputed_cents(result) == max(explained_cents(old differences), 0)
  claim every finding in result { is_within_cost(finding) }

  net = differences.sum(difference => difference.effect.total())
  var findings = List<Finding>(), left = max(net, 0)
  for done, difference in take differences {
    invariant disputed_cents(findings) + left.units == max(explained_cents(old differences), 0)
    invariant 0 <= left.units <= max(explained_cents(old differences), 0)
    invariant left == 0 or disputed_cents(findings) >= explained_cents((old differences)[..done])

    disputed = min(left, max(difference.effect.total(), 0))
    left -= disputed
    findings.push(Finding { difference, disputed })
  }

  findings
}

// What's disputed for that finding and all the larger ones together. Of equal findings, the earlier
// counts as larger.
pub spec fn cents_with_larger(findings: [Finding], at: Int) -> Int {
  own = findings.get(at)?.disputed.units else return 0
  findings[..=at].sum(finding => if finding.disputed.units >= own {
    finding.disputed.units
  } else {
    0
  })
    + findings[at + 1..].sum(finding => if finding.disputed.units > own {
      finding.disputed.units
    } else {
      0
    })
}

// Some of the largest findings, added up.
pub data Largest { count: Int = 0, effect: Price = Price {}, disputed: Money = 0 }

// Gives each finding together with all the larger ones, in the order of the findings.
pub fn with_larger(findings: [Finding]) -> List<Largest> {
  claim result.size == findings.size
  claim every at, largest in result { largest.disputed.units == cents_with_larger(findings, at) }

  var order = List.filled_by(findings.size, at => at)
  spec positions = order
  order.sort_by(at => (-findings[at].disputed.units, at))
  var sums = List.filled(findings.size, Largest {}), sum = Largest {}
  for rank, at in order {
    invariant sum.disputed.units == order[..rank].sum(other => cents_of(findings, other))
    invariant every done in order[..rank] {
      sums[done].disputed.units == cents_with_larger(findings, done)
    }

    proof sums_by_rank(findings, positions, order, rank)
    sum.count += 1
    sum.effect = sum.effect.plus(findings[at].difference.effect)
    sum.disputed += findings[at].disputed
    sums[at] = sum
  }

  sums
}
