#!/usr/bin/env python3
"""Audits a year of 200,000 parcels with and without 5,000 loose credits, and compares the times.

Every overcharge and every credit is 3.30, so only the dates can narrow the search.
"""
import csv
import os
import subprocess
from datetime import date, timedelta
from pathlib import Path
from shutil import copytree

PARCELS, CREDITS, DAYS = 200_000, 5_000, 364
BILL_HEADER = "invoice,date,kind,tracking,shipped,weight,zone,freight,discount,surcharges,fuel,credit"


def on(day):
    return date(2026, 1, 5) + timedelta(day)


def write(path, header, rows):
    Path(path).write_text("\n".join([header, *rows]))


def audit(*bills):
    """Returns the numbers that are disputed, the summary, and the seconds of processor time."""
    command = [os.environ["PROGRAM"], "--contract", "contract", "--shipments", "shipments.csv", *bills]
    before = os.times().children_user
    run = subprocess.run(command, capture_output=True, encoding="utf-8-sig", timeout=120)
    assert run.returncode == 0, run.stderr
    disputed = {row["tracking"] for row in csv.DictReader(run.stdout.splitlines())}
    return disputed, run.stderr, os.times().children_user - before


copytree(Path(__file__).parent / "../example/contract", "contract")
write("contract/fuel.csv", "service,first_day,last_day,percent", [f"ground,{on(0)},{on(DAYS)},10"])
write("contract/surcharges.csv", "name,amount,fuel,over_weight,over_length", ["residential,4.00,yes,,"])
sent = {f"A{n}": n * DAYS // PARCELS for n in range(PARCELS)}
write("shipments.csv", "tracking,sent,service,postal_code,weight,length,width,height,surcharges",
      [f"{number},{on(day)},ground,10001,4,,,," for number, day in sent.items()])
write("charges.csv", BILL_HEADER,
      [f"W1,{on(day + 4)},charge,{number},{on(day)},4,5,16.00,-4.00,,1.20," for number, day in sent.items()])

# Half are dated in the first 10 days. The others come late, with ship dates from day 100 to 119.
write("credits.csv", BILL_HEADER,
      [f"W2,{on(n % 10)},adjustment,,,,,,,,,-3.30" for n in range(CREDITS // 2)]
      + [f"W2,{on(DAYS + n % 30)},adjustment,X{n},{on(100 + n % 20)},,,,,,,-3.30" for n in range(CREDITS // 2)])
held = {number for number, day in sent.items() if day <= 9 or 93 <= day <= 119}

disputed, _, plain_seconds = audit("charges.csv")
assert disputed == sent.keys()

disputed, summary, seconds = audit("charges.csv", "credits.csv")
assert disputed == sent.keys() - held
assert {line.split()[0] for line in summary.splitlines() if "3.30 is held back" in line} == held
assert f"{PARCELS:,}  {(PARCELS * 1320 - CREDITS * 330) / 100:,.2f}\n" in summary, summary[:400]
assert seconds < 3 * plain_seconds, (seconds, plain_seconds)  # One run can vary by a third.

print(f"{plain_seconds:.1f} s without the loose credits, and {seconds:.1f} s with them")
