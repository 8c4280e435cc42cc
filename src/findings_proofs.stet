// Proofs about a parcel's largest findings. None of this runs.
part of findings

spec fn cents_of(findings: [Finding], at: Int) -> Int { findings.get(at)?.disputed.units else 0 }

spec fn is_no_smaller(findings: [Finding], a: Int, b: Int) -> Bool {
  cents_of(findings, a) > cents_of(findings, b)
    or (cents_of(findings, a) == cents_of(findings, b) and a <= b)
}

spec fn counted(findings: [Finding], other: Int, at: Int) -> Int {
  if is_no_smaller(findings, other, at) { cents_of(findings, other) } else { 0 }
}

// `order` has the positions from the largest finding to the smallest. Those up to some rank add up
// to that finding with the larger ones.
proof fn sums_by_rank(findings: [Finding], positions: [Int], order: [Int], rank: Int) {
  require positions.size == findings.size, every i, p in positions { p == i }
  require is_permutation(positions, order), 0 <= rank < order.size
  require every later in 0..order.size {
    every earlier in 0..later { not is_no_smaller(findings, order[later], order[earlier]) }
  }

  claim order[..=rank].sum(other => cents_of(findings, other))
    == cents_with_larger(findings, order[rank])

  at = order[rank]
  prove 0 <= at < findings.size
  prove order[..=rank].sum(other => cents_of(findings, other))
    == order.sum(other => counted(findings, other, at))
  prove order.sum(other => counted(findings, other, at))
    == positions.sum(other => counted(findings, other, at))
  prove positions == positions[..=at] + positions[at + 1..]
}

pub spec fn cents_not_let_go(findings: [Finding], at_least: Money) -> Int {
  findings.sum(finding => if finding.disputed >= at_least { finding.disputed.units } else { 0 })
}

// Whatever is let go, what's left is one finding together with all the larger ones.
pub proof fn asks_for_the_largest(findings: [Finding], at_least: Money) {
  require any finding in findings { finding.disputed >= at_least }
  claim any at in 0..findings.size {
    cents_with_larger(findings, at) == cents_not_let_go(findings, at_least)
  }

  at = last_smallest(findings, at_least)
  prove findings == findings[..=at] + findings[at + 1..]
}

// The position of the last of the smallest findings that aren't let go, or -1 if all are.
spec fn last_smallest(findings: [Finding], at_least: Money) -> Int {
  claim -1 <= result < findings.size
  claim result < 0 or findings[result].disputed >= at_least
  claim every at, finding in findings {
    if finding.disputed >= at_least {
      result >= 0
        and if at <= result {
          finding.disputed >= findings[result].disputed
        } else {
          finding.disputed > findings[result].disputed
        }
    }
  }

  last = findings.last() else return -1
  earlier = last_smallest(findings[..findings.size - 1], at_least)
  if last.disputed >= at_least and (earlier < 0 or last.disputed <= findings[earlier].disputed) {
    findings.size - 1
  } else {
    earlier
  }
}
