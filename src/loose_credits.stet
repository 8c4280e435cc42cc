// A loose credit has no number that could say whose it is, so only its amount and dates can.
import time { Date }
import ./bills { Line, Source, account_number, billed_cents }
import ./matching { max_pickup_days }
import ./shipments { Shipment }
import ./units { Money }

pub spec fn is_loose(line: Line, shipments: [Shipment]) -> Bool {
  billed_cents([line]) < 0
    and line.tracking != "ACCOUNT"
    and (line.tracking == "" or every shipment in shipments { shipment.tracking != line.tracking })
}

// The credit gives back just that amount, and its dates allow a parcel that was sent on that day.
pub spec fn may_refund(credit: Line, cents: Int, sent: Date) -> Bool {
  billed_cents([credit]) == -cents and sent <= credit.date and match credit.shipped {
    none => true
    some(day) => 0 <= time.days_between(sent, day) <= 7
  }
}

pub spec fn loose_among(lines: [Line], shipments: [Shipment]) -> [Line] {
  lines.filter(line => is_loose(line, shipments))
}

// What a loose credit is looked up by. `shipped` is a day number.
data CreditKey { refund: Money, shipped: Int? }

spec fn has_key(credit: Line, key: CreditKey) -> Bool {
  billed_cents([credit]) == -key.refund.units and match credit.shipped {
    none => key.shipped is none
    some(day) => key.shipped is some(number) and number == day.day_number()
  }
}

fn key_of(credit: Line) -> CreditKey {
  claim has_key(credit, result)

  CreditKey { refund: -credit.total(), shipped: credit.shipped.map(day => Int(day.day_number())) }
}

// Of the credits with the same key, the latest fits every parcel that any of them does. So a
// parcel takes a few lookups, however many credits there are.
pub type LooseCredits { pub readonly all: List<Line>, latest: Map<CreditKey, Line> }
  claim every key, credit in @latest { @all.has(credit) and has_key(credit, key) }
  claim every credit in @all {
    any key, kept in @latest { has_key(credit, key) and credit.date <= kept.date }
  }

pub fn collect(shipments: [Shipment], lines: [Line]) -> LooseCredits {
  claim result.all == loose_among(lines, shipments)

  numbers = Set.of(shipments.map(shipment => shipment.tracking))
  prove every number: Text {
    numbers.has(number) == any shipment in shipments { shipment.tracking == number }
  }

  all = lines.filter(line => {
    line.total() < 0 and line.tracking != account_number and not numbers.has(line.tracking)
  })

  prove all == loose_among(lines, shipments)

  // Ties go by place, so that the order of the bills doesn't change which credit is named.
  oldest_first = all.sorted_by(line => (line.date, line.source.file[..], line.source.line))
  var latest = Map<CreditKey, Line>()
  for done, credit in oldest_first {
    invariant every key, kept in latest { all.has(kept) and has_key(kept, key) }
    invariant every earlier in oldest_first[..done] {
      any key, kept in latest { has_key(earlier, key) and earlier.date <= kept.date }
    }

    latest[key_of(credit)] = credit
  }

  LooseCredits { all, latest }
}

// Finds a credit of just that amount, which may be for a parcel that was sent on that day.
pub fn LooseCredits.find(self, refund: Money, sent: Date) -> Source? {
  claim match result {
    none => every credit in @all { not may_refund(credit, refund.units, sent) }
    some(source) => any credit in @all {
      credit.source == source and may_refund(credit, refund.units, sent)
    }
  }

  first_day = Int(sent.day_number())
  for shipped in first_day..=first_day + max_pickup_days {
    invariant every credit in @all {
      if may_refund(credit, refund.units, sent) and credit.shipped is some(day) {
        day.day_number() >= shipped
      }
    }

    if @latest_since(sent, CreditKey { refund, shipped }) is some(source) { return source }
  }

  @latest_since(sent, CreditKey { refund, shipped: none })
}

fn LooseCredits.latest_since(self, sent: Date, key: CreditKey) -> Source? {
  credit = try @latest.get(key)
  if sent <= credit.date { credit.source } else { none }
}
