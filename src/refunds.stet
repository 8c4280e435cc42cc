// Settles what a parcel's refunds mean. A refund may fit several readings, and what it says counts
// for more than what its amount matches. So they're tried in README.md's order:
//
// 1. It takes back a whole charge, or all of its freight, if there's another (reversals.stet).
// 2. It's for what it says: a weight or zone that the rate table bears out (corrections.stet), a
//    surcharge that it names, or the column that it's in. That rules out the findings that step 3
//    could otherwise match.
// 3. It pays the findings whose amounts it matches, column by column or else in total
//    (readings.stet).
// 4. It pays none. Its columns are traced with the other lines (tracing.stet), and what a lump sum
//    is for is inferred (inference.stet).
//
// The carrier answers the list that it was sent. So steps 2 and 3 compare each refund with the
// findings as they stood just before it, which a Ledger gives.
import ./bills { Line, billed_cents }
import ./contract { Contract }
import ./corrections { Correction, correction_by }
import ./entries { entered_cents, may_go_on }
import ./findings { Finding, difference_cents, disputed_cents, is_within_cost }
import ./ledger { Ledger }
import ./pricing { Quote, cents }
import ./readings { Candidates, Reading }
import ./reversals
import ./tracing { Cause }

// Takes one parcel's lines, oldest first.
pub fn findings_of(contract: Contract, quote: Quote, lines: [Line]) -> List<Finding> {
  claim difference_cents(result) == billed_cents(lines) - cents(quote.price)
  claim disputed_cents(result) == max(billed_cents(lines) - cents(quote.price), 0)
  claim every finding in result { is_within_cost(finding) }

  entries = reversals.strike_out(lines)  // Step 1.
  var ledger = Ledger(), candidates = Candidates()
  for done, entry in entries {
    invariant ledger.cents() == entered_cents(entries[..done])

    line = entry.line
    goes_on = may_go_on(entries, done)
    if not entry.may_be_part_of_refund() {
      ledger.add(line)
      candidates = Candidates.after(entry, goes_on)
      continue
    }

    correction = correction_by(contract, quote, ledger.traced, line)  // Step 2.
    named = named_causes(line, correction)

    candidates.add(line, goes_on, named, ledger.findings(contract, quote))
    readings = candidates.readings()  // Step 3.
    match meaning_of(contract, quote, ledger, line, correction, readings) {
      :payment(reading) => {
        ledger.add(line)
        ledger.pay(reading)
        candidates = Candidates()
      }
      :traced_payment(reading) => {
        ledger.add(line)
        candidates.keep_around(reading)
      }
      :correction(in_columns) => ledger.add(in_columns)
      :unmatched => ledger.add(line)
    }
  }

  ledger.findings(contract, quote)  // Step 4.
}

fn named_causes(line: Line, correction: Correction?) -> List<Cause> {
  refunded = line.surcharges.filter(fee => fee.amount < 0)
  (correction?.causes else []) + refunded.map(fee => Cause.surcharge(fee.name))
}

// What one line of a refund comes to.
type Meaning =
  | payment(Reading)              // It ends a refund that pays some findings, and leaves the rest.
  | traced_payment(Reading)       // Tracing it does as well, and can go on to explain later lines.
  | correction(in_columns: Line)  // It pays no finding, but puts a weight or zone right.
  | unmatched                     // It's left for step 4, unless a later line completes it.

fn meaning_of(
  contract: Contract,
  quote: Quote,
  ledger: Ledger,
  line: Line,
  correction: Correction?,
  readings: [Reading],
) -> Meaning {
  if readings.first() is some(likeliest) {
    is_traceable = readings.any(reading => ledger.tracing_agrees(contract, quote, line, reading))
    return if is_traceable { :traced_payment(likeliest) } else { :payment(likeliest) }
  }

  if correction is some(found) { :correction(found.in_columns) } else { :unmatched }
}
