// The carrier answers the list that it was sent. So each refund is compared with the parcel's
// findings as they stood before it, and if it pays some of them, the others stay as they were.
import ./bills { Line, billed_cents, invoice_list, net_amounts }
import ./contract { Contract }
import ./corrections { correction_by }
import ./findings { Finding, difference_cents, is_within_cost, disputed_cents, settle }
import ./pricing { Price, Quote, cents, sum_prices }
import ./readings { Reading, Run, may_be_part_of_refund }
import ./refunds
import ./reversals
import ./tracing { Cause, Difference, explained_cents }
import ./units { Money }

// Takes one parcel's lines, oldest first.
pub fn findings_of(contract: Contract, quote: Quote, lines: [Line]) -> List<Finding> {
  claim difference_cents(result) == billed_cents(lines) - cents(quote.price)
  claim disputed_cents(result) == max(billed_cents(lines) - cents(quote.price), 0)
  claim every finding in result { is_within_cost(finding) }

  standing = reversals.strike_out(lines)

  // Most parcels have no refund, and this spares them a copy of each line.
  if not standing.any(line => may_be_part_of_refund(line)) {
    return Ledger { traced: standing }.findings(contract, quote)
  }

  var ledger = Ledger {}, run = Run()
  for done, line in standing {
    invariant ledger.cents() == billed_cents(standing[..done])

    next: read Line? = standing.get(done + 1)
    if may_be_part_of_refund(line) {
      ledger.add_refund(contract, quote, edit run, line, next)
    } else {
      ledger.add(line)
      run = Run.after(line, next)
    }
  }

  ledger.findings(contract, quote)
}

// The differences that a refund paid, and its own. Its columns are set aside and not traced, since
// that would price the other findings anew.
data Payment { differences: List<Difference>, set_aside: List<Difference> = [] }

// A parcel's lines so far. If they end with a payment, `owed` has the findings that it left, in
// order.
type Ledger { traced: List<Line> = [], payments: List<Payment> = [], owed: List<Difference> = [] }

spec fn Ledger.cents(self) -> Int {
  billed_cents(@traced) + @payments.sum(payment => explained_cents(payment.set_aside))
}

fn Ledger.add(edit self, take line: Line) {
  @traced.push(line)
  @owed.clear()
}

fn Ledger.findings(self, contract: Contract, quote: Quote) -> List<Finding> {
  claim difference_cents(result) == @cents() - cents(quote.price)
  claim disputed_cents(result) == max(@cents() - cents(quote.price), 0)
  claim every finding in result { is_within_cost(finding) }

  var differences = tracing.explain(contract, quote, @traced), paid = List<Difference>()
  for payment in @payments {
    differences.extend(payment.set_aside)

    // Findings that were refunded column by column leave the list.
    if sum_prices(payment.differences, difference => difference.effect) == Price {}
        and without(payment.differences, differences) is some(others) {
      differences = others
    } else {
      paid.extend(payment.differences)
    }
  }

  ranked = refunds.likeliest_owed_first(differences, paid)
  if @owed.is_empty() { return settle(ranked) }
  others = without(@owed, ranked) else panic("a payment changes no other finding")
  settle(@owed + others)
}

fn without(unwanted: [Difference], differences: [Difference]) -> List<Difference>? {
  claim if result is some(others) {
    explained_cents(others) == explained_cents(differences) - explained_cents(unwanted)
  }

  var others = copy differences
  for difference in unwanted { others.remove(try others.find(difference)) }
  others
}

fn Ledger.add_refund(
  edit self,
  contract: Contract,
  quote: Quote,
  edit run: Run,
  line: Line,
  next: read Line?,
) {
  claim @cents() == (old self).cents() + billed_cents([line])

  correction = correction_by(contract, quote, @traced, line)
  run.add(line, next, correction?.causes else [], @findings(contract, quote))
  found = run.readings()
  first = found.first() else {
    @add(correction?.in_columns else line)
    return
  }

  // If tracing its columns does as well, the rate table can go on to explain later lines.
  @add(line)
  if not are_lump_sums(@traced.last_items(first.line_count))
      and found.any(reading => @agrees_with(reading, contract, quote)) {
    run.pass_over(first)
  } else {
    @pay(first)
    run = Run()
  }
}

// Whether the trace has none of the findings that the reading pays, and disputes the same as it
// does.
fn Ledger.agrees_with(self, reading: Reading, contract: Contract, quote: Quote) -> Bool {
  var paid = copy self
  paid.pay(reading)
  traced = @findings(contract, quote)
  in_dispute(traced) == in_dispute(paid.findings(contract, quote))
    and not traced.any(finding => reading.paid.any(gone => gone.cause == finding.difference.cause))
}

fn in_dispute(findings: [Finding]) -> List<(Cause, Price, Money)> {
  findings
    .filter(finding => finding.disputed > 0)
    .map(finding => (finding.difference.cause, finding.difference.effect, finding.disputed))
}

fn are_lump_sums(lines: [Line]) -> Bool {
  lines.all(line => line.itemized() == Price {} and line.surcharges.is_empty())
}

// Takes the last lines as a payment.
fn Ledger.pay(edit self, reading: Reading) {
  claim @cents() == (old self).cents()

  @owed = reading.owed
  refund = @traced.split_off(@traced.size - reading.line_count)

  // Lump sums keep their places among the credits. A weight or zone on one could move the blame.
  if are_lump_sums(refund) {
    @payments.push(Payment { differences: reading.paid + tracing.lump_sums(refund) })
    @traced.append(without_ratings(refund))
    return
  }

  credit = Difference { cause: :credit(invoice_list(refund)), effect: net_amounts(refund) }
  @payments.push(Payment { differences: reading.paid + [credit], set_aside: [credit] })
}

fn without_ratings(lines: [Line]) -> List<Line> {
  claim billed_cents(result) == billed_cents(lines)

  lines.map(line => Line { ..line, weight: none, zone: none })
}
