// A parcel's lines as they stand once its reversals are struck out, and which may make up a refund.
import ./bills { Line, billed_cents }

// A remnant is what's left of a line whose freight canceled out in a reversal.
pub data Entry { line: Line, is_remnant: Bool = false }

pub spec fn entered_cents(entries: [Entry]) -> Int {
  entries.sum(entry => billed_cents([entry.line]))
}

// A refund may take several lines, and the one with its discount alone raises the bill.
pub fn Entry.may_be_part_of_refund(self) -> Bool {
  not @line.charges_freight()
    and not @is_remnant
    and (@line.total() <= 0 or @line.total() == @line.discount)
}

// Whether the next entry may have the rest of this one's columns.
pub fn may_go_on(entries: [Entry], at: Int) -> Bool {
  line = entries[at].line
  entries.get(at + 1) is some(next)
    and next.may_be_part_of_refund()
    and next.line.source.invoice == line.source.invoice
    and next.line.credit == 0
    and line.credit == 0
}
