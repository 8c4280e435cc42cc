// What a parcel has been billed so far, and which of its findings have been paid.
import ./bills { Line, billed_cents, invoice_list, net_amounts }
import ./contract { Contract }
import ./findings { Finding, difference_cents, disputed_cents, is_within_cost, settle }
import ./inference
import ./pricing { Price, Quote, cents, sum_prices }
import ./readings { Reading }
import ./tracing { Cause, Difference, explained_cents }
import ./units { Money }

// The differences that a refund paid, and its own. Its columns are set aside and not traced, since
// that would price the other findings anew.
data Payment { differences: List<Difference>, set_aside: List<Difference> = [] }

// `traced` has the lines that aren't set aside. If the last line made a payment, `owed` has the
// differences that it left, in order.
pub type Ledger {
  pub readonly traced: List<Line> = [],
  payments: List<Payment> = [],
  owed: List<Difference> = [],
}

pub fn Ledger.new() -> Ledger { Ledger {} }

pub spec fn Ledger.cents(self) -> Int {
  billed_cents(@traced) + @payments.sum(payment => explained_cents(payment.set_aside))
}

pub fn Ledger.add(edit self, take line: Line) {
  @traced.push(line)
  @owed.clear()
}

pub fn Ledger.findings(self, contract: Contract, quote: Quote) -> List<Finding> {
  claim difference_cents(result) == @cents() - cents(quote.price)
  claim disputed_cents(result) == max(@cents() - cents(quote.price), 0)
  claim every finding in result { is_within_cost(finding) }

  var differences = tracing.explain(contract, quote, @traced), paid = List<Difference>()
  for payment in @payments {
    differences.extend(payment.set_aside)

    // Findings that were refunded column by column leave the list.
    if sum_prices(payment.differences, difference => difference.effect) == Price {}
        and without(payment.differences, differences) is some(others) {
      differences = others
    } else {
      paid.extend(payment.differences)
    }
  }

  ranked = inference.likeliest_owed_first(differences, paid)
  if @owed.is_empty() { return settle(ranked) }
  others = without(@owed, ranked) else panic("a payment changes no other finding")
  settle(@owed + others)
}

fn without(unwanted: [Difference], differences: [Difference]) -> List<Difference>? {
  claim if result is some(others) {
    explained_cents(others) == explained_cents(differences) - explained_cents(unwanted)
  }

  var others = copy differences
  for difference in unwanted { others.remove(try others.find(difference)) }
  others
}

// The reading takes the line as the end of a payment. This says whether tracing its columns would
// do as well, by leaving none of the paid causes and disputing the same.
pub fn Ledger.tracing_agrees(
  self,
  contract: Contract,
  quote: Quote,
  line: Line,
  reading: Reading,
) -> Bool {
  earlier = @traced.last_items(reading.line_count - 1)
  if is_lump_sum(line) and earlier.all(is_lump_sum) { return false }

  var after = copy self
  after.add(line)
  if_traced = after.findings(contract, quote)
  after.pay(reading)
  in_dispute(if_traced) == in_dispute(after.findings(contract, quote))
    and not if_traced.any(
      finding => reading.paid.any(paid => paid.cause == finding.difference.cause)
    )
}

fn is_lump_sum(line: Line) -> Bool { line.itemized() == Price {} and line.surcharges.is_empty() }

fn in_dispute(findings: [Finding]) -> List<(Cause, Price, Money)> {
  findings
    .filter(finding => finding.disputed > 0)
    .map(finding => (finding.difference.cause, finding.difference.effect, finding.disputed))
}

// Takes the last lines as a payment.
pub fn Ledger.pay(edit self, reading: Reading) {
  claim @cents() == (old self).cents()

  @owed = reading.owed
  refund = @traced.split_off(@traced.size - reading.line_count)

  // Lump sums keep their places among the credits. A weight or zone on one could move the blame.
  if refund.all(is_lump_sum) {
    @payments.push(Payment { differences: reading.paid + tracing.lump_sums(refund) })
    @traced.append(without_ratings(refund))
    return
  }

  credit = Difference { cause: :credit(invoice_list(refund)), effect: net_amounts(refund) }
  @payments.push(Payment { differences: reading.paid + [credit], set_aside: [credit] })
}

fn without_ratings(lines: [Line]) -> List<Line> {
  claim billed_cents(result) == billed_cents(lines)

  lines.map(line => Line { ..line, weight: none, zone: none })
}
