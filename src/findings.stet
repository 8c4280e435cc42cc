// What to ask for each of a parcel's differences.
import ./pricing { cents }
import ./tracing { Difference, explained_cents }
import ./units { Money }

// `open` is what's left of the difference after the parcel's credits and undercharges.
pub data Finding { difference: Difference, open: Money }

// `at_least` is the smallest amount that's worth asking for.
pub fn Finding.is_let_go(self, at_least: Money) -> Bool { @open < at_least }

pub spec fn difference_cents(findings: [Finding]) -> Int {
  findings.sum(finding => cents(finding.difference.effect))
}

pub spec fn open_cents(findings: [Finding]) -> Int { findings.sum(finding => finding.open.units) }

pub spec fn is_within_cost(finding: Finding) -> Bool {
  0 <= finding.open.units <= max(cents(finding.difference.effect), 0)
}

// Shares the net overcharge among its causes, in order.
pub fn settle(differences: [Difference]) -> List<Finding> {
  claim difference_cents(result) == explained_cents(differences)
  claim open_cents(result) == max(explained_cents(differences), 0)
  claim every finding in result { is_within_cost(finding) }

  net = differences.sum(difference => difference.effect.total())
  var findings = List<Finding>(), left = max(net, 0)
  for done, difference in differences {
    invariant open_cents(findings) + left.units == max(explained_cents(differences), 0)
    invariant 0 <= left.units <= max(explained_cents(differences), 0)
    invariant left == 0 or open_cents(findings) >= explained_cents(differences[..done])

    open = min(left, max(difference.effect.total(), 0))
    left -= open
    findings.push(Finding { difference, open })
  }

  findings
}

// What that row and all the larger ones ask for together. Of equal rows, the earlier counts as
// larger.
pub spec fn cents_with_larger(findings: [Finding], at: Int) -> Int {
  row = findings.get(at) else return 0
  own = row.open.units
  findings[..=at].sum(finding => if finding.open.units >= own { finding.open.units } else { 0 })
    + findings[at + 1..].sum(finding => if finding.open.units > own {
      finding.open.units
    } else {
      0
    })
}

pub fn with_larger(findings: [Finding], at: Int) -> Money {
  claim result.units == cents_with_larger(findings, at)

  own = findings[at].open
  findings[..=at].sum(finding => if finding.open >= own { finding.open } else { 0 })
    + findings[at + 1..].sum(finding => if finding.open > own { finding.open } else { 0 })
}

pub spec fn asked_cents(findings: [Finding], at_least: Money) -> Int {
  findings.sum(finding => if finding.open >= at_least { finding.open.units } else { 0 })
}

// Whatever is let go, what's left is one row together with all the larger ones.
pub proof fn asks_for_the_largest(findings: [Finding], at_least: Money) {
  require any finding in findings { finding.open >= at_least }
  claim any at in 0..findings.size {
    cents_with_larger(findings, at) == asked_cents(findings, at_least)
  }

  at = last_smallest(findings, at_least)
  prove findings == findings[..=at] + findings[at + 1..]
}

// The position of the last of the smallest rows that aren't let go, or -1 if all are.
spec fn last_smallest(findings: [Finding], at_least: Money) -> Int {
  claim -1 <= result < findings.size
  claim result < 0 or findings[result].open >= at_least
  claim every at, finding in findings {
    if finding.open >= at_least {
      result >= 0
        and if at <= result {
          finding.open >= findings[result].open
        } else {
          finding.open > findings[result].open
        }
    }
  }

  last = findings.last() else return -1
  earlier = last_smallest(findings[..findings.size - 1], at_least)
  if last.open >= at_least and (earlier < 0 or last.open <= findings[earlier].open) {
    findings.size - 1
  } else {
    earlier
  }
}
