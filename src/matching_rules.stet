// README.md's rules for how a line finds its shipment, as the claims state them. None of this runs,
// and it's kept apart from the code so that one slip can't change both.
part of matching

pub spec fn is_gathered_from(parcel: Parcel, shipments: [Shipment], lines: [Line]) -> Bool {
  tracking = parcel.shipment.tracking
  follows_rules(parcel, uses_of(tracking, shipments), lines_of(tracking, lines))
}

pub spec fn is_stray(line: Line, shipments: [Shipment], lines: [Line]) -> Bool {
  fits_none(line, uses_of(line.tracking, shipments), lines_of(line.tracking, lines))
}

// The line's ship date can't be this shipment's: it's too early, too late, or another record's day.
pub spec fn rules_out(line: Line, shipment: Shipment, shipments: [Shipment]) -> Bool {
  day = line.shipped else return false
  day < shipment.sent
    or time.days_between(shipment.sent, day) > 7
    or (day != shipment.sent
      and any other in shipments { other.tracking == shipment.tracking and other.sent == day })
}

spec fn uses_of(tracking: Str, shipments: [Shipment]) -> [Shipment] {
  shipments.filter(shipment => shipment.tracking == tracking)
}

spec fn lines_of(tracking: Str, lines: [Line]) -> [Line] {
  lines.filter(line => line.tracking == tracking)
}

// In the rules about one parcel or line, `uses` and `lines` are all the shipments and billed lines
// that have its number.
spec fn follows_rules(parcel: Parcel, uses: [Shipment], lines: [Line]) -> Bool {
  opaque
  has_its_own_lines(parcel, uses, lines) and has_right_doubts(parcel, uses, lines)
}

spec fn has_its_own_lines(parcel: Parcel, uses: [Shipment], lines: [Line]) -> Bool {
  parcel.assumed == parcel.lines.filter(line => is_assumed(line, uses))
    and every line in parcel.lines { belongs_to(line, parcel.shipment, uses, lines) }
}

spec fn belongs_to(line: Line, shipment: Shipment, uses: [Shipment], lines: [Line]) -> Bool {
  ship_date = line.shipped else last_charged(lines, line.date)
  day = ship_date else line.date
  shipment.sent <= day
    and day <= line.date
    and (ship_date is none or time.days_between(shipment.sent, day) <= 7)
    and every other in uses { other.sent <= shipment.sent or other.sent > day }
}

spec fn fits_none(line: Line, uses: [Shipment], lines: [Line]) -> Bool {
  every shipment in uses { not belongs_to(line, shipment, uses, lines) }
}

// The latest ship date that had been charged by a day.
spec fn last_charged(lines: [Line], day: Date) -> Date? {
  claim every line in lines {
    if charged_by(line, day) is some(shipped) { result is some(latest) and shipped <= latest }
  }

  claim result is none or any line in lines { charged_by(line, day) == result }

  last = try lines.last()
  earlier = last_charged(lines[..lines.size - 1], day)
  shipped = charged_by(last, day) else return earlier
  if earlier is some(other) and other > shipped { other } else { shipped }
}

spec fn charged_by(line: Line, day: Date) -> Date? {
  if line.kind == :charge and line.date <= day { line.shipped } else { none }
}

spec fn is_assumed(line: Line, uses: [Shipment]) -> Bool {
  match line.shipped {
    none => uses.count(shipment => shipment.sent <= line.date) >= 2
    some(day) => uses.count(shipment => is_in_week_from(shipment.sent, day)) >= 2
      and every shipment in uses { shipment.sent != day }
  }
}

spec fn is_in_week_from(sent: Date, day: Date) -> Bool {
  sent <= day and time.days_between(sent, day) <= 7
}

// A ship date fits each parcel of the week before, unless it's the very day of another.
spec fn date_fits(line: Line, shipment: Shipment, uses: [Shipment]) -> Bool {
  day = line.shipped else return true
  is_in_week_from(shipment.sent, day)
    and every other in uses { other.sent != day or other.sent == shipment.sent }
}

spec fn has_right_doubts(parcel: Parcel, uses: [Shipment], lines: [Line]) -> Bool {
  opaque
  match parcel.doubtful_credit {
    none => every line in lines { not casts_doubt(line, parcel, uses, lines) }
    some(source) => any line in lines {
      line.source == source and casts_doubt(line, parcel, uses, lines)
    }
  }
}

// A credit that went elsewhere may be this parcel's, or refund a line that's assumed to be.
spec fn casts_doubt(credit: Line, parcel: Parcel, uses: [Shipment], lines: [Line]) -> Bool {
  is_credit(credit)
    and parcel.shipment.sent <= credit.date
    and not parcel.lines.has(credit)
    and (date_fits(credit, parcel.shipment, uses)
      or fits_none(credit, uses, lines)
      or any line in parcel.lines { is_assumed(line, uses) and line.date <= credit.date })
}

spec fn one_if(condition: Bool) -> Int {
  if condition { 1 } else { 0 }
}

pub spec fn times_in(lines: [Line], wanted: Line) -> Int {
  lines.sum(line => one_if(line == wanted))
}

pub spec fn times_placed(parcels: [Parcel], strays: [Line], wanted: Line) -> Int {
  parcels.sum(parcel => times_in(parcel.lines, wanted)) + times_in(strays, wanted)
}

pub spec fn records_of(shipments: [Shipment], wanted: Shipment) -> Int {
  shipments.count(shipment => shipment == wanted)
}

pub spec fn parcels_for(parcels: [Parcel], wanted: Shipment) -> Int {
  parcels.count(parcel => parcel.shipment == wanted)
}
