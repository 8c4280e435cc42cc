// What to ask for each of a parcel's differences.
import ./pricing { cents }
import ./tracing { Difference, explained_cents }
import ./units { Money }

// `open` is what's left of the difference after the parcel's credits and undercharges.
pub data Finding { difference: Difference, open: Money }

pub fn Finding.label(self) -> Text { @difference.cause.label() }

// `at_least` is the smallest amount that's worth asking for.
pub fn Finding.is_let_go(self, at_least: Money) -> Bool { @open < at_least }

pub spec fn difference_cents(findings: [Finding]) -> Int {
  findings.sum(finding => cents(finding.difference.effect))
}

pub spec fn open_cents(findings: [Finding]) -> Int { findings.sum(finding => finding.open.units) }

pub spec fn is_within_cost(finding: Finding) -> Bool {
  0 <= finding.open.units <= max(cents(finding.difference.effect), 0)
}

// Shares the net overcharge among its causes, in order.
pub fn settle(differences: [Difference]) -> List<Finding> {
  claim difference_cents(result) == explained_cents(differences)
  claim open_cents(result) == max(explained_cents(differences), 0)
  claim every finding in result { is_within_cost(finding) }

  net = differences.sum(difference => difference.effect.total())
  var findings = List<Finding>(), left = max(net, 0)
  for done, difference in differences {
    invariant open_cents(findings) + left.units == max(explained_cents(differences), 0)
    invariant 0 <= left.units <= max(explained_cents(differences), 0)
    invariant left == 0 or open_cents(findings) >= explained_cents(differences[..done])

    open = min(left, max(difference.effect.total(), 0))
    left -= open
    findings.push(Finding { difference, open })
  }

  findings
}

pub spec fn asked_cents(findings: [Finding], at_least: Money) -> Int {
  findings.sum(finding => if finding.open >= at_least { finding.open.units } else { 0 })
}
