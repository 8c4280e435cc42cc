#!/usr/bin/env python3
"""Audits a year of weekly bills, made up by a carrier that makes known mistakes and credits some.

The prices here are worked out from README.md's words. An argument sets the number of parcels.
"""
import math
import random
import sys
from collections import defaultdict
from datetime import date, timedelta
from decimal import Decimal
from fractions import Fraction

from harness import BILL_HEADER, SHIPMENT_HEADER, audit, write

PARCELS = int(sys.argv[1]) if len(sys.argv) > 1 else 100_000
DAYS = 364
NUMBERS = PARCELS // 4  # Each is used again after 13 weeks.
START = date(2026, 1, 5)
ZONES = range(2, 9)
DISCOUNT, MINIMUM, DIVISOR, BULKY_OVER = Fraction("0.315"), 850, 139, 1728
FEES = {"residential": (415, True), "signature": (635, False),  # cents, and whether it bears fuel
        "peak": (95, True), "peak home": (140, False)}
DUE_WITH = {"peak": "all", "peak home": "residential"}
PEAK, RISE = range(140, 175), 182  # The days of the peak fees, and the first day of the new rates.
WEEKLY_FUEL = [12 + week % 9 / 4 for week in range(53)]


def dollars(cents):
    return f"{Decimal(cents) / 100:.2f}"


def nearest(cents):
    return math.floor(cents + Fraction(1, 2))


def list_price(day, zone, pounds):
    return 900 + 37 * zone + pounds * (41 + 13 * zone) + (60 + 3 * pounds) * (day >= RISE)


def price(day, pounds, zone, fees):
    """Returns the cents of freight, discount, fuel and then each of FEES."""
    freight = list_price(day, zone, pounds)
    fees = fees + [name for name, other in DUE_WITH.items() if day in PEAK and other in ["all", *fees]]
    net = max(freight - nearest(freight * DISCOUNT), MINIMUM)
    fueled = net + sum(FEES[name][0] for name in fees if FEES[name][1])
    fuel = nearest(fueled * Fraction(WEEKLY_FUEL[day // 7]) / 100)
    return [freight, net - freight, fuel] + [FEES[name][0] * (name in fees) for name in FEES]


def on(day):
    return START + timedelta(day)


def write_contract():
    write("contract/services.csv", "service,discount,minimum,divisor,bulky_over",
          [["ground", float(DISCOUNT * 100), dollars(MINIMUM), DIVISOR, BULKY_OVER]])
    write("contract/rates.csv", "service,zone,up_to,price,first_day,last_day",
          [["ground", z, w, dollars(list_price(day, z, w)), *days] for z in ZONES for w in range(1, 151)
           for day, days in [(RISE, [on(RISE), ""]), (0, ["", on(RISE - 1)])]])
    write("contract/zones.csv", "prefix,zone", [[f"{p:03}", ZONES[p % 7]] for p in range(1000)])
    write("contract/fuel.csv", "service,first_day,last_day,percent",
          [["ground", on(7 * w), on(7 * w + 6), p] for w, p in enumerate(WEEKLY_FUEL)])
    write("contract/surcharges.csv", "name,amount,fuel,over_weight,over_length,first_day,last_day,due_with",
          [[name, dollars(cents), "yes" if fuel else "no", "", "",
            *([on(PEAK[0]), on(PEAK[-1]), DUE_WITH[name]] if name in DUE_WITH else [""] * 3)]
           for name, (cents, fuel) in FEES.items()])


rng = random.Random(1)
records, bills, owed = [], defaultdict(list), {}
picked_up_dearer, picked_up_cheaper = [], []
for n in range(PARCELS):
    day, tracking = n * DAYS // PARCELS, f"1Z{n % NUMBERS:016}"
    prefix, tenths = rng.randrange(1000), rng.randint(1, 400)
    sides = [rng.randint(4, 24) for _ in range(3)]
    fees = [name for name in FEES if name not in DUE_WITH and rng.random() < 0.3]
    records.append([tracking, on(day), "ground", f"{prefix:03}01", tenths / 10, *sides, ";".join(fees)])

    volume = math.prod(sides)
    by_volume = math.ceil(Fraction(volume, DIVISOR)) if volume > BULKY_OVER else 0
    right = (max(math.ceil(Fraction(tenths, 10)), by_volume), ZONES[prefix % 7], fees)

    def bill(weeks_later, kind, inputs, amounts, credit=0):
        week = day // 7 + 1 + weeks_later
        listed = ";".join(f"{name}={dollars(c)}" for name, c in zip(FEES, amounts[3:]) if c)
        freight, discount, fuel = map(dollars, amounts[:3])
        bills[week].append([f"W{week}", on(7 * week + 4), kind, tracking, on(shipped), *inputs[:2],
                            freight, discount, listed, fuel, dollars(credit)])

    pounds, zone, _ = right
    undue = "signature" if day in PEAK else rng.choice(["residential", "peak"])
    cause, wrong = rng.choice([
        ("weight", (pounds + rng.randint(1, 9), zone, fees)),
        ("zone", (pounds, min(zone + 1, 8), fees)),
        (f"surcharge: {undue}", (pounds, zone, fees + [undue] * (undue not in fees))),
        *[("", right)] * 5,
    ])

    # A parcel that's billed with no mistake may be picked up later, and is then priced for that day.
    shipped = day if cause else day + rng.choice([0, 0, 1, 2])
    fair, charged = price(shipped, *right), price(shipped, *wrong)
    extra = [high - low for high, low in zip(charged, fair)]
    if change := sum(fair) - sum(price(day, *right)):
        (picked_up_dearer if change > 0 else picked_up_cheaper).append((tracking, change))

    # An adjustment or a credit may come after the number has gone to another parcel.
    delay = rng.choice([0, rng.randint(1, 20)]) if any(extra) else 0
    if delay:
        bill(0, "charge", right, fair)
        bill(delay, "adjustment", wrong, extra)
    else:
        bill(0, "charge", wrong, charged)

    left = sum(extra)
    refund = rng.choice(["none", "itemized", "lump sum", "half"]) if left else "none"
    delay += rng.randint(0, 20)
    if refund == "itemized":
        bill(delay, "adjustment", right, [-cents for cents in extra])
        left = 0
    elif refund != "none":
        credit = left if refund == "lump sum" else left // 2
        bill(delay, "adjustment", ("", ""), [0] * len(fair), -credit)
        left -= credit

    if left:
        owed[tracking, str(on(day))] = (cause, left)

# What the audit can't decide has to be in the summary, however much of it there is.
ODD = 300
(freight, discount, fuel), later = price(0, 1, 2, [])[:3], price(91, 1, 2, [])[:3]
for n in range(ODD):
    def bill_odd(week, kind, tracking, shipped, amounts):
        cells = [dollars(cents) for cents in amounts]
        bills[week].append([f"W{week}", on(7 * week + 4), kind, f"{tracking}{n}", shipped, "", "",
                            *cells[:2], "", cells[2], ""])

    for tracking, day, service in [("AIR", 0, "air"), ("LATE", 0, "ground"),
                                   ("HELD", 0, "ground"), ("HELD", 91, "ground")]:
        records.append([f"{tracking}{n}", on(day), service, "00001", 1, "", "", "", ""])
    bill_odd(1, "charge", "AIR", on(0), [5000, 0, 0])
    bill_odd(2, "adjustment", "LATE", on(0), [300, 0, 0])
    bill_odd(1, "charge", "HELD", on(0), [freight, discount, fuel + 25])
    bill_odd(14, "charge", "HELD", on(91), later)
    bill_odd(15, "adjustment", "HELD", "", [0, 0, -25])
    bill_odd(3, "adjustment", "REFUND", "", [0, 0, -40])
    bill_odd(3, "adjustment", "FEE", "", [70, 0, 0])

# Those refunds have unknown numbers, so they hold back what they match, if it had been sent by then.
held = [key for key, (_, left) in owed.items() if left == 40 and key[1] <= str(on(7 * 3 + 4))]
for key in held:
    del owed[key]
held = [(tracking, 40) for tracking, _ in held] + picked_up_dearer

write_contract()
rng.shuffle(records)
write("shipments.csv", SHIPMENT_HEADER, records)
for week, lines in bills.items():
    write(f"bills/{week}.csv", BILL_HEADER, lines)

bill_files = sorted(f"bills/{week}.csv" for week in bills)
found = audit(*bill_files)


def read_disputes(listed):
    """Checks that the list adds up, and returns each parcel's cause and cents."""
    disputed, unexplained = {}, {}
    for row in listed:
        key = (row["tracking"], row["sent"])
        parts = sum(Decimal(row[part]) for part in ["freight", "discount", "surcharges", "fuel", "credit"])
        assert parts == Decimal(row["difference"]), row
        unexplained.setdefault(key, Decimal(row["parcel_billed"]) - Decimal(row["parcel_expected"]))
        unexplained[key] -= parts
        if Decimal(row["disputed"]):
            assert key not in disputed, row
            disputed[key] = (row["cause"], Decimal(row["disputed"]) * 100)

    assert not any(unexplained.values())
    return disputed


def read_summary(text):
    return [[line.replace(",", "").split() for line in part.splitlines()] for part in text.split("\n\n")]


disputed = read_disputes(found.rows)
assert disputed == owed, sorted(disputed.items() ^ owed.items())[:10]

totals, *sections = read_summary(found.summary)
all_billed = sum(Decimal(amount.split("=")[-1] or 0)
                 for lines in bills.values() for line in lines
                 for cell in line[7:] for amount in cell.split(";"))
assert totals[-1] == ["Total", str(len(records)), str(all_billed)], totals
rows = {row[0]: row for row in totals}
assert rows["Disputed"][1::2] == [str(len(owed)), dollars(sum(left for _, left in owed.values()))], totals
for cells, odd_cents, others in [(rows["Held"][2::2], 25, held),
                                 (rows["Undercharged"][1::2], -25, picked_up_cheaper)]:
    cents = odd_cents * ODD + sum(change for _, change in others)
    assert cells == [str(ODD + len(others)), dollars(cents)], totals

by_hand, assumed, refunds, fees = [section[1:] for section in sections]
for listed, column, names, others in [(by_hand, 0, ["AIR", "HELD", "LATE"], [key[0] for key in held]),
                                      (assumed, 1, ["HELD"], []), (refunds, 1, ["REFUND"], []),
                                      (fees, 1, ["FEE"], [])]:
    wanted = sorted([f"{name}{n}" for name in names for n in range(ODD)] + others)
    assert sorted(row[column] for row in listed) == wanted, names

print(f"{len(owed)} of {PARCELS} parcels are disputed, each for the right cause and amount")

# The same year with --at-least. A parcel has one cause in dispute, so it stays or is let go whole.
AT_LEAST = 300
found = audit(*bill_files, "--at-least", dollars(AT_LEAST))
large = {key: (cause, left) for key, (cause, left) in owed.items() if left >= AT_LEAST}
assert read_disputes(found.rows) == large

still_held = [tracking for tracking, cents in held if cents >= AT_LEAST]
overcharges = [left for _, left in owed.values()] + [cents for _, cents in held] + [25] * ODD
small = [cents for cents in overcharges if cents < AT_LEAST]
new_totals, let_go, by_hand, *others = read_summary(found.summary)
assert new_totals[-1] == totals[-1] and others == sections[1:]
assert [row[2::2] for row in new_totals if row[0] == "Too"] == [[str(len(small)), dollars(sum(small))]]
assert let_go[0][0] == dollars(sum(small)), let_go
assert sorted(row[0] for row in by_hand[1:]) == sorted(
    [f"{name}{n}" for name in ["AIR", "LATE"] for n in range(ODD)] + still_held)

print(f"{len(large)} of them are disputed for {dollars(AT_LEAST)} or more")
