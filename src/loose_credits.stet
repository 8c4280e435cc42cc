// A loose credit has no number that could say whose it is, so only its amount and dates can.
import time { Date }
import ./bills { Line, billed_cents }
import ./shipments { Shipment }

pub spec fn is_loose(line: Line, shipments: [Shipment]) -> Bool {
  billed_cents([line]) < 0
    and line.tracking != "ACCOUNT"
    and (line.tracking == "" or every shipment in shipments { shipment.tracking != line.tracking })
}

// The credit gives back just that amount, and its dates allow a parcel that was sent on that day.
pub spec fn may_refund(credit: Line, cents: Int, sent: Date) -> Bool {
  billed_cents([credit]) == -cents and sent <= credit.date and match credit.shipped {
    none => true
    some(day) => 0 <= time.days_between(sent, day) <= 7
  }
}
