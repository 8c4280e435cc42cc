// Gathers each billed line under its shipment, though a tracking number may have had several.
import time { Date }
import ./bills { Line, Source }
import ./shipments { Shipment }

// The carrier may date a parcel from its pickup, this many days after the shipper's record.
const max_pickup_days = 7

pub type Parcel {
  pub readonly shipment: Shipment,
  pub readonly lines: List<Line> = [],  // Oldest first.
  // The lines that gave no ship date, when an earlier or later shipment had this number too.
  pub readonly assumed: List<Line> = [],
  // A credit that isn't among `lines`, but may have been meant for this parcel.
  pub readonly doubtful_credit: Source? = none,
}
  // No line is ever under a shipment that was sent after it, or has another number.
  claim every line in @lines { may_be_for(line, @shipment) }

spec fn may_be_for(line: Line, shipment: Shipment) -> Bool {
  line.tracking == shipment.tracking and shipment.sent <= line.date
}

// `strays` are the lines that fit no shipment.
pub data Gathered { parcels: List<Parcel>, strays: List<Line> }

spec fn one_if(condition: Bool) -> Int {
  if condition { 1 } else { 0 }
}

spec fn times_in(lines: [Line], wanted: Line) -> Int { lines.sum(line => one_if(line == wanted)) }

spec fn times_placed(parcels: [Parcel], strays: [Line], wanted: Line) -> Int {
  parcels.sum(parcel => times_in(parcel.lines, wanted)) + times_in(strays, wanted)
}

spec fn records_of(shipments: [Shipment], wanted: Shipment) -> Int {
  shipments.count(shipment => shipment == wanted)
}

spec fn parcels_for(parcels: [Parcel], wanted: Shipment) -> Int {
  parcels.count(parcel => parcel.shipment == wanted)
}

spec fn times_waiting(groups: Map<Text, List<Line>>, wanted: Line) -> Int {
  groups.entry_list().sum(group => times_in(group.value, wanted))
}

pub fn gather(shipments: [Shipment], lines: [Line]) -> Gathered {
  // Each shipment has one parcel.
  claim every shipment: Shipment {
    parcels_for(result.parcels, shipment) == records_of(shipments, shipment)
  }

  // No line is lost or counted twice.
  claim every line: Line {
    times_placed(result.parcels, result.strays, line) == times_in(lines, line)
  }

  var lines_by_number = lines.group_by(line => line.tracking)
  prove every wanted: Line {
    times_waiting(lines_by_number, wanted) == times_in(lines, wanted)
  } by {
    sum_by_groups(lines, line => line.tracking, lines_by_number, line => one_if(line == wanted))
  }

  var gathered = Gathered { parcels: [], strays: [] }
  uses_by_number = shipments.group_by(shipment => shipment.tracking)
  for tracking, uses in uses_by_number {
    invariant every shipment: Shipment {
      parcels_for(gathered.parcels, shipment)
        == if _rest.has(shipment.tracking) { 0 } else { records_of(shipments, shipment) }
    }

    invariant every line: Line {
      times_placed(gathered.parcels, gathered.strays, line) + times_waiting(lines_by_number, line)
        == times_in(lines, line)
    }

    found = gather_number(tracking, uses, lines_by_number.swap_remove(tracking) else [])
    prove every shipment: Shipment {
      parcels_for(found.parcels, shipment) == records_of(uses, shipment)
    }

    prove every shipment: Shipment {
      records_of(uses, shipment)
        == if shipment.tracking == tracking { records_of(shipments, shipment) } else { 0 }
    }

    gathered.parcels.append(found.parcels)
    gathered.strays.append(found.strays)
  }

  unknown = lines_by_number.entry_list()
  for done, group in unknown {
    invariant every line: Line {
      times_placed(gathered.parcels, gathered.strays, line)
          + unknown[done..].sum(left => times_in(left.value, line))
        == times_in(lines, line)
    }

    gathered.strays.extend(group.value)
  }

  gathered
}

fn gather_number(tracking: Str, uses: [Shipment], take lines: List<Line>) -> Gathered {
  proved require every shipment in uses { shipment.tracking == tracking }
  proved require every line in lines { line.tracking == tracking }
  claim result.parcels.map(parcel => parcel.shipment) == uses
  claim every line: Line {
    times_placed(result.parcels, result.strays, line) == times_in(old lines, line)
  }

  lines.sort_by(line => (line.date, line.kind == :adjustment))
  var parcels = uses.map(shipment => Parcel { shipment }), strays = List<Line>()
  var newest_charged: Date? = none, credits = List<(Line, Int?)>()
  for done, line in lines {
    invariant every wanted: Line {
      times_placed(parcels, strays, wanted) == times_in(lines[..done], wanted)
    }

    if line.kind == :charge and line.shipped is some(day) {
      newest_charged = max(day, newest_charged else day)
    }

    // An adjustment corrects something that has been billed, so one with no ship date isn't for a
    // parcel that has only just taken over the number.
    owner = find_owner(uses, line.shipped else newest_charged, line.date)
    if owner is some(at) {
      parcels[at].lines.push(line)
      if line.shipped is none and uses.count(shipment => shipment.sent <= line.date) > 1 {
        parcels[at].assumed.push(line)
      }
    } else {
      strays.push(line)
    }

    if line.gives_back() { credits.push((line, owner)) }
  }

  for (credit, owner) in credits {
    for at in 0..parcels.size {
      if owner != at and parcels[at].may_be_meant_by(credit, has_owner: owner is not none) {
        parcels[at].doubtful_credit = credit.source
      }
    }
  }

  Gathered { parcels, strays }
}

// Takes a credit under the same number that wasn't given to this parcel. Even one that's surely
// another parcel's may refund a line that was wrongly assumed to be this one's.
fn Parcel.may_be_meant_by(self, credit: Line, has_owner: Bool) -> Bool {
  if credit.date < @shipment.sent { return false }
  if not has_owner or credit.shipped is none { return true }
  @assumed.first() is some(oldest) and oldest.date <= credit.date
}

// Goes by the carrier's ship date alone where there is one, so that a charge and a later credit
// that give the same date always meet.
fn find_owner(uses: [Shipment], shipped: Date?, billed: Date) -> Int? {
  day = shipped else return last_sent_by(uses, billed)
  if day > billed { return none }
  at = try last_sent_by(uses, day)
  if time.days_between(uses[at].sent, day) <= max_pickup_days { at } else { none }
}

fn last_sent_by(uses: [Shipment], day: Date) -> Int? {
  claim (result is none) == uses.all(shipment => shipment.sent > day)
  claim if result is some(at) {
    0 <= at < uses.size
      and uses[at].sent <= day
      and every other in uses { other.sent <= uses[at].sent or other.sent > day }
  }

  var latest: Int? = none
  for at, shipment in uses {
    if shipment.sent > day { continue }
    if latest is some(best) and uses[best].sent >= shipment.sent { continue }
    latest = at
  }

  latest
}
