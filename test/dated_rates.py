#!/usr/bin/env python3
"""Audits 200,000 parcels under one flat rate, and then under 20,000 dated rates, and compares the times.

Each parcel is overcharged and picked up a day late, so it's traced, and priced for both days.
"""
import random
from datetime import date, timedelta

from harness import BILL_HEADER, SHIPMENT_HEADER, audit, write

PARCELS, RATES = 200_000, 20_000


def on(day):
    return date(2000, 1, 1) + timedelta(day)


def time_audit(rates, price_on):
    """Checks each parcel's expected price, and returns the seconds of processor time."""
    random.Random(1).shuffle(rates)
    write("contract/rates.csv", "service,zone,up_to,price,first_day,last_day", rates)
    found = audit("bill.csv")
    expected = {row["tracking"]: row["parcel_expected"] for row in found.rows}
    assert expected == {number: f"{price_on(day)}.00" for number, day in sent.items()}
    return found.seconds


write("contract/services.csv", "service,discount,minimum,divisor,bulky_over", [["ground", 0, 0, "", ""]])
write("contract/zones.csv", "prefix,zone", [[1, 2]])
write("contract/fuel.csv", "service,first_day,last_day,percent", [["ground", on(0), on(RATES), 0]])
write("contract/surcharges.csv", "name,amount,fuel,over_weight,over_length", [])
sent = {f"A{n}": n * RATES // PARCELS for n in range(PARCELS)}
write("shipments.csv", SHIPMENT_HEADER,
      [[number, on(day), "ground", "10001", 1 + day % 10, "", "", "", ""] for number, day in sent.items()])
write("bill.csv", BILL_HEADER,
      [["W1", on(day + 4), "charge", number, on(day + 1), "", "", 50000, "", "", "", ""]
       for number, day in sent.items()])

flat_seconds = time_audit([["ground", 2, 10, 1, "", ""]], lambda day: 1)
print(f"{flat_seconds:.1f} s with one rate")

# A table of so many brackets is replaced every so many days. Each may have weights of its own.
for brackets, shift in [(1, 0), (1000, 0), (20, 0.001), (1000, 1000)]:
    rates = [["ground", 2, f"{10 + bracket + table * shift:.3f}", 1 + table + bracket,
              on(table * brackets), on((table + 1) * brackets - 1)]
             for table in range(RATES // brackets) for bracket in range(brackets)]
    seconds = time_audit(rates, lambda day: 1 + day // brackets)
    assert seconds < 3 * flat_seconds, (brackets, seconds, flat_seconds)  # One run can vary by a third.
    print(f"{seconds:.1f} s with {RATES // brackets:,} tables of {brackets:,} brackets")
