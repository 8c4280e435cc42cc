// The shipping manager's own records.
import csv
import time { Date }
import ./sheet { Filled, Sheet, code_key, each_row, list_items, name_key, zone_key }
import ./units { Side, StatedWeight }

pub data Sides { length: Side, width: Side, height: Side }

// A record with an empty one would take the billed lines that have no number.
pub type TrackingNumber = Text where it.size > 0

pub data Shipment {
  tracking: TrackingNumber,
  sent: Date,
  reference: Text = "",
  service: Text,
  postal_code: Text = "",
  zone: Text? = none,  // This overrides the zone chart, as for a parcel from a second warehouse.
  weight: StatedWeight,
  sides: Sides? = none,
  surcharges: List<Text> = [],
}

data Row {
  tracking: Filled,
  sent: Date,
  reference: Text = "",
  service: Filled,
  postal_code: Text,
  zone: Text = "",
  weight: StatedWeight,
  length: Side?,
  width: Side?,
  height: Side?,
  surcharges: Text,
}

Row is csv.Csv

pub fn parse(file: Sheet) -> List<Shipment> {
  var shipments = List<Shipment>(), lines_seen = Map<(Text, Date), Int>()
  each_row<Row>(file, ["reference", "zone"], (row, line) => {
    tracking = TrackingNumber.of(code_key(row.tracking))
      else fail file.invalid(line, "tracking: can't be blank")

    // A bill names a parcel by its number and day, so it couldn't tell these two apart.
    key = (Text(tracking), row.sent)
    if lines_seen.get(key) is some(earlier) {
      fail file.invalid(line, "line {earlier} has the same tracking number and day")
    }

    lines_seen[key] = line
    sides: Sides? = match (row.length, row.width, row.height) {
      (some(length), some(width), some(height)) => Sides { length, width, height }
      (none, none, none) => none
      else => fail file.invalid(line, "give all of length, width and height, or none of them")
    }

    shipments.push(Shipment {
      tracking,
      sent: row.sent,
      reference: row.reference,
      service: name_key(row.service),
      postal_code: code_key(row.postal_code),
      zone: if row.zone.is_blank() { none } else { zone_key(row.zone) },
      weight: row.weight,
      sides,
      surcharges: list_items(row.surcharges),
    })
  })

  shipments
}
