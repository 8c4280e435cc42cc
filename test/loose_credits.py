#!/usr/bin/env python3
"""Audits a year of 200,000 parcels with and without 5,000 loose credits, and compares the times.

Every overcharge and every credit is 3.30, so only the dates can narrow the search.
"""
from datetime import date, timedelta
from pathlib import Path
from shutil import copytree

from harness import BILL_HEADER, SHIPMENT_HEADER, audit, write

PARCELS, CREDITS, DAYS = 200_000, 5_000, 364


def on(day):
    return date(2026, 1, 5) + timedelta(day)


def numbers_in(rows):
    return {row["tracking"] for row in rows}


copytree(Path(__file__).parent / "../example/contract", "contract")
write("contract/fuel.csv", "service,first_day,last_day,percent", [["ground", on(0), on(DAYS), 10]])
write("contract/surcharges.csv", "name,amount,fuel,over_weight,over_length",
      [["residential", "4.00", "yes", "", ""]])
sent = {f"A{n}": n * DAYS // PARCELS for n in range(PARCELS)}
write("shipments.csv", SHIPMENT_HEADER,
      [[number, on(day), "ground", "10001", 4, "", "", "", ""] for number, day in sent.items()])
write("charges.csv", BILL_HEADER,
      [["W1", on(day + 4), "charge", number, on(day), 4, 5, "16.00", "-4.00", "", "1.20", ""]
       for number, day in sent.items()])

# Half are dated in the first 10 days. The others come late, with ship dates from day 100 to 119.
write("credits.csv", BILL_HEADER,
      [["W2", on(n % 10), "adjustment", "", "", *[""] * 6, "-3.30"] for n in range(CREDITS // 2)]
      + [["W2", on(DAYS + n % 30), "adjustment", f"X{n}", on(100 + n % 20), *[""] * 6, "-3.30"]
         for n in range(CREDITS // 2)])
held = {number for number, day in sent.items() if day <= 9 or 93 <= day <= 119}

plain = audit("charges.csv")
assert numbers_in(plain.rows) == sent.keys()

credited = audit("charges.csv", "credits.csv")
summary = credited.summary
assert numbers_in(credited.rows) == sent.keys() - held
assert {line.split()[0] for line in summary.splitlines() if "3.30 is held back" in line} == held
assert f"{PARCELS:,}  {(PARCELS * 1320 - CREDITS * 330) / 100:,.2f}\n" in summary, summary[:400]
assert credited.seconds < 3 * plain.seconds, (credited.seconds, plain.seconds)  # One run can vary by a third.

print(f"{plain.seconds:.1f} s without the loose credits, and {credited.seconds:.1f} s with them")
