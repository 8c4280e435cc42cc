// Gathers each billed line under its shipment, though a tracking number may have had several.
part matching_rules, matching_proofs

import time { Date }
import ./bills { Line, Source, is_credit }
import ./shipments { Shipment }

// The carrier may date a parcel from its pickup, this many days after the shipper's record.
pub const max_pickup_days = 7

pub type Parcel {
  pub readonly shipment: Shipment,
  pub readonly lines: List<Line> = [],  // Oldest first.
  // The lines that could also be for another shipment with this number.
  pub readonly assumed: List<Line> = [],
  // A credit that isn't among `lines`, but may have been meant for this parcel.
  pub readonly doubtful_credit: Source? = none,
}
  // No line is ever under a shipment that was sent after it, or has another number.
  claim every line in @lines { may_be_for(line, @shipment) }
  // Nor does one give a ship date before the day sent.
  claim every line in @lines { is_shipped_since(line, @shipment) }

spec fn may_be_for(line: Line, shipment: Shipment) -> Bool {
  line.tracking == shipment.tracking and shipment.sent <= line.date
}

spec fn is_shipped_since(line: Line, shipment: Shipment) -> Bool {
  if line.shipped is some(day) { shipment.sent <= day } else { true }
}

// `strays` are the lines that fit no shipment.
pub data Gathered { parcels: List<Parcel>, strays: List<Line> }

pub fn gather(shipments: [Shipment], lines: [Line]) -> Gathered {
  // Each shipment has one parcel.
  claim every shipment: Shipment {
    parcels_for(result.parcels, shipment) == records_of(shipments, shipment)
  }

  // No line is lost or counted twice.
  claim every line: Line {
    times_placed(result.parcels, result.strays, line) == times_in(lines, line)
  }

  // A line is under the shipment that it belongs to, and is a stray only if there's none. A parcel
  // has a doubtful credit just when some credit casts doubt on it.
  claim every parcel in result.parcels { is_gathered_from(parcel, shipments, lines) }
  claim every line in result.strays { is_stray(line, shipments, lines) }

  var lines_by_number = lines.group_by(line => line.tracking)
  prove every wanted: Line {
    times_waiting(lines_by_number, wanted) == times_in(lines, wanted)
  } by {
    sum_by_groups(lines, line => line.tracking, lines_by_number, line => one_if(line == wanted))
  }

  var gathered = Gathered { parcels: [], strays: [] }
  uses_by_number = shipments.group_by(shipment => shipment.tracking)
  for tracking, uses in uses_by_number {
    invariant every number, group in lines_by_number { identical(group, lines_of(number, lines)) }
    invariant every line in lines {
      lines_by_number.has(line.tracking) or not _rest.has(line.tracking)
    }

    invariant every number, _ in lines_by_number {
      _rest.has(number) or not uses_by_number.has(number)
    }

    invariant every parcel in gathered.parcels { is_gathered_from(parcel, shipments, lines) }
    invariant every line in gathered.strays { is_stray(line, shipments, lines) }
    invariant every shipment: Shipment {
      parcels_for(gathered.parcels, shipment)
        == if _rest.has(shipment.tracking) { 0 } else { records_of(shipments, shipment) }
    }

    invariant every line: Line {
      times_placed(gathered.parcels, gathered.strays, line) + times_waiting(lines_by_number, line)
        == times_in(lines, line)
    }

    billed = lines_by_number.swap_remove(tracking) else []
    prove identical(uses, uses_of(tracking, shipments))
    prove identical(billed, lines_of(tracking, lines))
    found = gather_number(tracking, uses, billed)
    prove every shipment: Shipment {
      parcels_for(found.parcels, shipment) == records_of(uses, shipment)
    }

    prove every shipment: Shipment {
      records_of(uses, shipment)
        == if shipment.tracking == tracking { records_of(shipments, shipment) } else { 0 }
    }

    gathered.parcels.append(found.parcels)
    gathered.strays.append(found.strays)
  }

  unknown = lines_by_number.entry_list()
  for done, group in unknown {
    invariant every line in gathered.strays { is_stray(line, shipments, lines) }
    invariant every line: Line {
      times_placed(gathered.parcels, gathered.strays, line)
          + unknown[done..].sum(left => times_in(left.value, line))
        == times_in(lines, line)
    }

    gathered.strays.extend(group.value)
  }

  gathered
}

fn gather_number(tracking: Str, uses: [Shipment], take lines: List<Line>) -> Gathered {
  proved require every shipment in uses { shipment.tracking == tracking }
  proved require every line in lines { line.tracking == tracking }
  claim result.parcels.map(parcel => parcel.shipment) == uses
  claim every line: Line {
    times_placed(result.parcels, result.strays, line) == times_in(old lines, line)
  }

  claim every parcel in result.parcels { follows_rules(parcel, uses, old lines) }
  claim every line in result.strays {
    line.tracking == tracking and fits_none(line, uses, old lines)
  }

  lines.sort_by(line => (line.date, charged_day(line) is none))
  owners = find_owners(uses, lines)
  var gathered = place(uses, lines, owners)
  spec placed = gathered.parcels
  prove every at, parcel in placed { parcel.shipment == uses[at] }
  prove every parcel in placed { has_its_own_lines(parcel, uses, lines) }
  for at in 0..uses.size {
    invariant gathered.parcels.size == placed.size
    invariant every other, parcel in gathered.parcels {
      identical(parcel, Parcel { ..placed[other], doubtful_credit: parcel.doubtful_credit })
    }

    invariant every other in 0..at { has_right_doubts(gathered.parcels[other], uses, lines) }
    invariant every line: Line {
      times_placed(gathered.parcels, gathered.strays, line) == times_in(old lines, line)
    }

    gathered.parcels[at].note_doubt(at, lines, owners, uses)
  }

  prove every parcel in gathered.parcels { follows_rules(parcel, uses, lines) }
  prove every parcel in gathered.parcels { follows_rules(parcel, uses, old lines) } by {
    order_is_ignored(parcel, uses, lines, old lines)
  }

  prove every day: Date { last_charged(lines, day) == last_charged(old lines, day) }
  gathered
}

fn place(uses: [Shipment], lines: [Line], owners: [Int?]) -> Gathered {
  proved require owners.size == lines.size and is_in_billing_order(lines)
  proved require every position, line in lines {
    if owners[position] is some(at) {
      0 <= at < uses.size and may_be_for(line, uses[at]) and is_shipped_since(line, uses[at])
    }
  }

  claim result.parcels.map(parcel => parcel.shipment) == uses
  claim every line: Line {
    times_placed(result.parcels, result.strays, line) == times_in(lines, line)
  }

  claim are_placed(result.parcels, result.strays, lines, owners, lines.size)
  claim every parcel in result.parcels { lists_assumed(parcel, uses) }

  var parcels = uses.map(shipment => Parcel { shipment }), strays = List<Line>()
  for done, line in lines {
    invariant every wanted: Line {
      times_placed(parcels, strays, wanted) == times_in(lines[..done], wanted)
    }

    invariant are_placed(parcels, strays, lines, owners, done)
    invariant every parcel in parcels { lists_assumed(parcel, uses) }
    invariant every parcel in parcels {
      every earlier in parcel.assumed {
        every later in lines[done..] { earlier.date <= later.date }
      }
    }

    if owners[done] is some(at) {
      parcels[at].lines.push(line)
      if fits_several(line, uses) { parcels[at].assumed.push(line) }
    } else {
      strays.push(line)
    }
  }

  Gathered { parcels, strays }
}

fn fits_several(line: Line, uses: [Shipment]) -> Bool {
  claim result == is_assumed(line, uses)

  day = line.shipped else return uses.count(shipment => shipment.sent <= line.date) > 1
  not uses.any(shipment => shipment.sent == day)
    and uses.count(shipment => is_pickup_day(day, shipment)) > 1
}

fn is_pickup_day(day: Date, shipment: Shipment) -> Bool {
  shipment.sent <= day and time.days_between(shipment.sent, day) <= max_pickup_days
}

// Notes the latest credit that went elsewhere, but may have been meant for this parcel, which is
// the one at `at`.
fn Parcel.note_doubt(edit self, at: Int, lines: [Line], owners: [Int?], uses: [Shipment]) {
  proved require owners.size == lines.size and lists_assumed(self, uses)
  proved require every position, line in lines {
    @lines.has(line) == (owners[position] == at)
      and fits_none(line, uses, lines) == (owners[position] is none)
  }

  claim identical(self, Parcel { ..old self, doubtful_credit: @doubtful_credit })
  claim has_right_doubts(self, uses, lines)

  @doubtful_credit = none
  for position, credit in lines {
    invariant match @doubtful_credit {
      none => every line in lines[..position] { not casts_doubt(line, self, uses, lines) }
      some(source) => any line in lines {
        line.source == source and casts_doubt(line, self, uses, lines)
      }
    }

    owner = owners[position]
    if owner != at
        and credit.gives_back()
        and @may_be_meant_by(credit, uses, has_owner: owner is not none) {
      @doubtful_credit = credit.source
    }
  }
}

fn charged_day(line: Line) -> Date? {
  if line.kind == :charge { line.shipped } else { none }
}

// Gives each line the position of its shipment in `uses`.
fn find_owners(uses: [Shipment], lines: [Line]) -> List<Int?> {
  proved require is_in_billing_order(lines)
  claim result.size == lines.size
  claim every at, line in lines { is_owner(result[at], line, uses, lines) }
  claim every at, line in lines {
    result[at] == find_owner(uses, line.shipped else last_charged(lines, line.date), line.date)
  }

  var owners = List<Int?>(), newest_charged: Date? = none
  for done, line in lines {
    invariant owners.size == done
    invariant every earlier in lines[..done] {
      if charged_day(earlier) is some(day) { newest_charged is some(newest) and day <= newest }
    }

    invariant newest_charged is none
      or any earlier in lines[..done] { charged_day(earlier) == newest_charged }

    if charged_day(line) is some(day) { newest_charged = max(day, newest_charged else day) }
    prove if line.shipped is none { newest_charged == last_charged(lines, line.date) }

    // An adjustment corrects something that has been billed, so one with no ship date isn't for a
    // parcel that has only just taken over the number.
    owners.push(find_owner(uses, line.shipped else newest_charged, line.date))
  }

  owners
}

// Takes a credit under the same number that wasn't given to this parcel. Even one that's surely
// another parcel's may refund a line that was wrongly assumed to be this one's.
fn Parcel.may_be_meant_by(self, credit: Line, uses: [Shipment], has_owner: Bool) -> Bool {
  if credit.date < @shipment.sent { return false }
  if not has_owner { return true }
  day = credit.shipped else return true
  names_another = day != @shipment.sent and uses.any(other => other.sent == day)
  if is_pickup_day(day, @shipment) and not names_another { return true }
  @assumed.first() is some(oldest) and oldest.date <= credit.date
}

// Goes by the carrier's ship date alone where there is one, so that a charge and a later credit
// that give the same date always meet.
fn find_owner(uses: [Shipment], shipped: Date?, billed: Date) -> Int? {
  day = shipped else return last_sent_by(uses, billed)
  if day > billed { return none }
  at = try last_sent_by(uses, day)
  if is_pickup_day(day, uses[at]) { at } else { none }
}

fn last_sent_by(uses: [Shipment], day: Date) -> Int? {
  claim (result is none) == uses.all(shipment => shipment.sent > day)
  claim if result is some(at) {
    0 <= at < uses.size
      and uses[at].sent <= day
      and every other in uses { other.sent <= uses[at].sent or other.sent > day }
  }

  var latest: Int? = none
  for at, shipment in uses {
    if shipment.sent > day { continue }
    if latest is some(best) and uses[best].sent >= shipment.sent { continue }
    latest = at
  }

  latest
}
