// What the steps of gathering promise each other. Only their proofs use this.
part of matching

spec fn times_waiting(groups: Map<Text, List<Line>>, wanted: Line) -> Int {
  groups.entry_list().sum(group => times_in(group.value, wanted))
}

// Oldest first, and a day's charges before its adjustments.
spec fn is_in_billing_order(lines: [Line]) -> Bool {
  every later in 0..lines.size {
    every earlier in 0..later {
      lines[earlier].date < lines[later].date
        or (lines[earlier].date == lines[later].date
          and (charged_day(lines[earlier]) is not none or charged_day(lines[later]) is none))
    }
  }
}

spec fn is_owner(owner: Int?, line: Line, uses: [Shipment], lines: [Line]) -> Bool {
  at = owner else return fits_none(line, uses, lines)
  0 <= at < uses.size and belongs_to(line, uses[at], uses, lines)
}

spec fn owned_by(owner: Int?, lines: [Line], owners: [Int?], done: Int) -> [Line] {
  claim every line in result {
    any position in 0..done {
      position < lines.size
        and position < owners.size
        and lines[position] == line
        and owners[position] == owner
    }
  }

  claim every position in 0..done {
    if done <= lines.size and done <= owners.size and owners[position] == owner {
      result.has(lines[position])
    }
  }

  if done <= 0 or done > lines.size or done > owners.size { return [] }
  earlier = owned_by(owner, lines, owners, done - 1)
  if owners[done - 1] == owner { earlier + [lines[done - 1]] } else { earlier }
}

spec fn are_placed(
  parcels: [Parcel],
  strays: [Line],
  lines: [Line],
  owners: [Int?],
  done: Int,
) -> Bool {
  strays == owned_by(none, lines, owners, done)
    and every at, parcel in parcels { parcel.lines == owned_by(at, lines, owners, done) }
}

spec fn lists_assumed(parcel: Parcel, uses: [Shipment]) -> Bool {
  parcel.assumed == parcel.lines.filter(line => is_assumed(line, uses))
    and every line in parcel.assumed { parcel.assumed[0].date <= line.date }
}

proof fn order_is_ignored(parcel: Parcel, uses: [Shipment], a: [Line], b: [Line]) {
  require is_permutation(a, b), follows_rules(parcel, uses, a)
  claim follows_rules(parcel, uses, b)

  prove has_right_doubts(parcel, uses, b)
}

pub proof fn refunds_are_placed(
  parcel: Parcel,
  parcels: [Parcel],
  strays: [Line],
  shipments: [Shipment],
  lines: [Line],
) {
  require is_gathered_from(parcel, shipments, lines)
  require every line in strays { is_stray(line, shipments, lines) }
  require every line: Line { times_placed(parcels, strays, line) == times_in(lines, line) }
  claim every line in lines {
    if parcel.doubtful_credit is none
        and may_be_for(line, parcel.shipment)
        and bills.billed_cents([line]) < 0
        and not parcel.lines.has(line) {
      rules_out(line, parcel.shipment, shipments) and any other in parcels { other.lines.has(line) }
    }
  }

  spec tracking = parcel.shipment.tracking
  prove has_right_doubts(parcel, uses_of(tracking, shipments), lines_of(tracking, lines))

  prove every line in lines {
    strays.has(line) or any other in parcels { other.lines.has(line) }
  } by {
    is_somewhere(line, parcels, strays, lines)
  }
}

proof fn is_somewhere(line: Line, parcels: [Parcel], strays: [Line], lines: [Line]) {
  require lines.has(line), times_placed(parcels, strays, line) == times_in(lines, line)
  claim strays.has(line) or any other in parcels { other.lines.has(line) }
}
