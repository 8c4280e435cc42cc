// How much to dispute of each of a parcel's differences.
import ./pricing { cents }
import ./tracing { Difference, explained_cents }
import ./units { Money }

// `disputed` is what's left of the difference after the parcel's credits and undercharges. The list
// prints a finding as a row.
pub data Finding { difference: Difference, disputed: Money }

// `at_least` is the smallest amount that's worth asking for.
pub fn Finding.is_let_go(self, at_least: Money) -> Bool { @disputed < at_least }

pub spec fn difference_cents(findings: [Finding]) -> Int {
  findings.sum(finding => cents(finding.difference.effect))
}

pub spec fn disputed_cents(findings: [Finding]) -> Int {
  findings.sum(finding => finding.disputed.units)
}

pub spec fn is_within_cost(finding: Finding) -> Bool {
  0 <= finding.disputed.units <= max(cents(finding.difference.effect), 0)
}

// Shares the net overcharge among its causes, in order.
pub fn settle(differences: [Difference]) -> List<Finding> {
  claim difference_cents(result) == explained_cents(differences)
  claim disputed_cents(result) == max(explained_cents(differences), 0)
  claim every finding in result { is_within_cost(finding) }

  net = differences.sum(difference => difference.effect.total())
  var findings = List<Finding>(), left = max(net, 0)
  for done, difference in differences {
    invariant disputed_cents(findings) + left.units == max(explained_cents(differences), 0)
    invariant 0 <= left.units <= max(explained_cents(differences), 0)
    invariant left == 0 or disputed_cents(findings) >= explained_cents(differences[..done])

    disputed = min(left, max(difference.effect.total(), 0))
    left -= disputed
    findings.push(Finding { difference, disputed })
  }

  findings
}

// What's disputed for that finding and all the larger ones together. Of equal findings, the earlier
// counts as larger.
pub spec fn cents_with_larger(findings: [Finding], at: Int) -> Int {
  own = findings.get(at)?.disputed.units else return 0
  findings[..=at].sum(finding => if finding.disputed.units >= own {
    finding.disputed.units
  } else {
    0
  })
    + findings[at + 1..].sum(finding => if finding.disputed.units > own {
      finding.disputed.units
    } else {
      0
    })
}

pub fn with_larger(findings: [Finding], at: Int) -> Money {
  claim result.units == cents_with_larger(findings, at)

  own = findings[at].disputed
  findings[..=at].sum(finding => if finding.disputed >= own { finding.disputed } else { 0 })
    + findings[at + 1..].sum(finding => if finding.disputed > own { finding.disputed } else { 0 })
}

pub spec fn cents_not_let_go(findings: [Finding], at_least: Money) -> Int {
  findings.sum(finding => if finding.disputed >= at_least { finding.disputed.units } else { 0 })
}

// Whatever is let go, what's left is one finding together with all the larger ones.
pub proof fn asks_for_the_largest(findings: [Finding], at_least: Money) {
  require any finding in findings { finding.disputed >= at_least }
  claim any at in 0..findings.size {
    cents_with_larger(findings, at) == cents_not_let_go(findings, at_least)
  }

  at = last_smallest(findings, at_least)
  prove findings == findings[..=at] + findings[at + 1..]
}

// The position of the last of the smallest findings that aren't let go, or -1 if all are.
spec fn last_smallest(findings: [Finding], at_least: Money) -> Int {
  claim -1 <= result < findings.size
  claim result < 0 or findings[result].disputed >= at_least
  claim every at, finding in findings {
    if finding.disputed >= at_least {
      result >= 0
        and if at <= result {
          finding.disputed >= findings[result].disputed
        } else {
          finding.disputed > findings[result].disputed
        }
    }
  }

  last = findings.last() else return -1
  earlier = last_smallest(findings[..findings.size - 1], at_least)
  if last.disputed >= at_least and (earlier < 0 or last.disputed <= findings[earlier].disputed) {
    findings.size - 1
  } else {
    earlier
  }
}
