# Parcel Bill Audit

This program checks a carrier's weekly bills against your contract. It works out what each parcel should
have cost, compares that with what you were billed, and writes a dispute list for you to send to the
carrier. The list traces each overcharge to the weight, zone or surcharge that was wrong, and shows how
that flowed through the discount and the fuel surcharge.

This page uses a few words in a fixed sense.
- A **line** is one entry on a bill. It's either a *charge*, which is a parcel's first billing, or an
  *adjustment*, which adds to that or takes from it later. A line that gives money back is a *credit*, or
  a *refund*. A *lump sum* is an amount in a bill's `credit` column, and not in that of a part of the price.
- A **row** of the dispute list is one difference between a parcel's price and its bill, such as a wrong
  weight. A parcel may have several. A row of the contract is simply a row in one of its files.
- An overcharged parcel is **held back** if there's a reason to doubt the overcharge, such as a credit that
  may have been meant for it. It's left off the list, and you're asked to check it by hand.

## The weekly audit
1. Add the week's parcels to your shipment records, and the week's fuel percentage to the contract.
2. Save the new bill beside the earlier ones.
3. Run the program with **every bill since the first shipment.** It remembers nothing between runs, so it
   only knows of the credits in the bills that you name.
4. Read the summary, put right what it points out, and run the program again.
5. Send the dispute list to the carrier. An overcharge stays on it, week after week, until a bill credits it.

To try it, run these commands in this folder. The first builds the program, and is only needed once. The
second audits the files in example/.

```sh
stet release -o out/parcel-audit
out/parcel-audit --contract example/contract --shipments example/shipments.csv \
    example/bills/*.csv > out/disputes.csv
```

The dispute list goes to standard output, which here is saved as out/disputes.csv. The summary goes to
standard error, so you see it in the terminal:

```text
                    parcels  billed  over contract
Disputed                  3   58.65          18.75
Held back                 2   33.38           6.68
Undercharged              1    7.20          -6.00
Right, or credited        5   90.43
Not priced                1   11.55
Not billed                1    0.00
No shipment                   12.00
Total                    13  213.21

Parcels to check by hand:
  1Z005 sent 2026-10-07  6.00 is held back, since the credit at example/bills/week47.csv:8 may be for it
  1Z006 sent 2026-11-17  the zone chart doesn't cover the postal code "30301"
  1Z010 sent 2027-01-02  0.68 is held back, since the carrier's ship date is 2027-01-04, when its price is 14.18

Lines that fit more than one parcel, and whose they're assumed to be:
  example/bills/week47.csv:8  1Z005 sent 2026-11-16  -6.00

Other lines that fit no shipment:
  example/bills/week47.csv:9  no number  12.00
```

### What to do about the summary
The table at the top counts each parcel once, and leaves out most groups that are empty.

| Group | What it means, and what to do |
|-|-|
| Disputed | These parcels were overcharged, and are on the list. Send it to the carrier. |
| Held back | These may have been overcharged. Each is listed below the table, for you to check by hand. |
| Too small | These were overcharged, but by amounts that you chose to let go with `--at-least`. You needn't do anything. |
| Undercharged | These were billed less than the contract's price, and aren't on the list. If you didn't expect any, look for a credit that was meant for another parcel. |
| Right, or credited | These have been billed just the contract's price in the end. You needn't do anything. |
| Not priced | The contract doesn't cover these, so they weren't audited. Each is listed below the table with the reason. |
| Charge missing | The bills adjust these, but don't have their charge. Find the bill that you left out. |
| Not billed | No bill has these yet. Wait for the next one. |
| No shipment | This is the total of the lines that fit none of your records. Each is listed below the table. |
| Total | This should equal the sum of your bills. |

The parts below the table appear only if they have something to say. A place such as `week47.csv:8` is a
file and a line number in it.
- **Parcels to check by hand** gives the reason for each.
  - 1Z005 is held back because its number was used twice, and a credit doesn't say which parcel it's for.
    Find out, and write that parcel's day in the credit's `shipped` column.
  - 1Z006 can't be priced. Add its postal code's prefix to the zone chart, or correct your record.
  - 1Z010 is held back because the carrier says that it picked it up after the rates rose. If that's so,
    correct `sent` in your record.
- **Lines that fit more than one parcel** were given to the parcel that's named. Check that, and write the
  right parcel's day in the line's `shipped` column.
- **Credits that fit no shipment** may refund something that's still on the list. Write the right tracking
  number on each, or `account` if it's for no parcel.
- **Other lines that fit no shipment** weren't audited. The example's is a pickup fee. If one is for a
  parcel, add the missing record or correct the number.
- **Columns of the contract that are ignored** may be misspelled. Correct any that you meant to be used.

### If the audit stops
The exit code is 0 if the audit was made. It's 1 for a mistake in a file, 2 for a wrong command line or an
unreadable file, and 3 if the list or the summary couldn't be written. The message for a mistake says where
it is. Any mistake stops the whole audit, since a line that was skipped might have been a credit.

## The dispute list
The list is a CSV file for a spreadsheet, with a row for each difference in a disputed parcel. Here are
some columns of the example's:

| tracking | cause | expected | billed | freight | discount | surcharges | fuel | credit | difference | disputed |
|-|-|-:|-:|-:|-:|-:|-:|-:|-:|-:|
| 1Z001 | weight | 4 | 15 | 16.00 | -4.00 | 0.00 | 1.20 | 0.00 | 13.20 | 13.20 |
| 1Z003 | zone | 2 | 5 | 4.00 | -1.00 | 0.00 | 0.30 | 0.00 | 3.30 | 3.30 |
| 1Z003 | surcharge: residential | 0.00 | 4.00 | 0.00 | 0.00 | 4.00 | 0.40 | 0.00 | 4.40 | 0.00 |
| 1Z003 | credit on W47 | | | 0.00 | 0.00 | 0.00 | 0.00 | -4.40 | -4.40 | 0.00 |

- `cause` is the input that differed, and `expected` and `billed` are its two values. It may also be
  the rate, the discount, the fuel or a duplicate charge.
- `difference` is the sum of the five columns before it. A parcel's differences add up to its
  `parcel_billed` minus its `parcel_expected`.
- `disputed` is what to ask for, after the parcel's credits and undercharges. A row with 0.00 there asks for
  nothing, and is only listed so that the parcel's rows add up.
- `assumed` names any invoice with a line that could also be for another parcel with the same number.

## The files
The program reads your shipment records, the bills, and the five files in the contract's folder. They're
all CSV in UTF-8, with a header row, and example/ has one of each. Columns may come in any order,
and others are ignored. Dates look like 2026-10-05, and amounts like 1234.50. Use any units,
as long as they're the same throughout.

In the contract's files, a space or a hyphen within a heading is read as an underscore, so `first day` is
`first_day`. **The summary names each column of those files that's ignored,** unless its heading is blank,
since a misspelled one could change your prices.

| File | Columns (*those in italics may be left blank*) |
|-|-|
| shipments | tracking, sent, service, *postal_code*, weight, *length*, *width*, *height*, *surcharges* (the ones that you ordered, as in `residential; signature`). You may add *reference*, and *zone* to override the zone chart. |
| a bill | invoice, date (the invoice's), kind (`charge` or `adjustment`), *tracking*, *shipped* (which a parcel's charge needs), *weight*, *zone*, *freight*, *discount*, *surcharges* (as in `residential=4.00; signature=6.00`), *fuel*, *credit* (a lump sum) |
| services.csv | service, discount (a percentage), minimum, *divisor*, *bulky_over*. You may add *first_day* and *last_day*. |
| rates.csv | service, zone, up_to (a weight), price. You may add *first_day* and *last_day*. |
| zones.csv | prefix (of a postal code), zone. You may add *lengths* (as in `5` or `5; 10`), *first_day* and *last_day*. |
| fuel.csv | service, first_day, last_day, percent |
| surcharges.csv | name, amount, fuel (`yes` if fuel is charged on it), *over_weight*, *over_length*. You may add *first_day*, *last_day* and *due_with*. |

Every amount on a bill adds to what you owe, so discounts and credits are negative. An adjustment
gives the change in each amount, and not the new price.

A row of the zone chart that gives `lengths` covers only postal codes with one of those numbers of
characters. Spaces and invisible marks don't count, and a hyphen does. Of the rows that cover a code,
the longest prefix wins. If none does, the parcel isn't priced, and the summary says so if it's the
length that's wrong. **Give every row its lengths,** since a row with none covers any length: it would
price 1001, which a spreadsheet made of 01001, by the prefix 1.

### A contract that changes
A row of the contract is in force from its `first_day` through its `last_day`, and a blank leaves that
end open. A service, a bracket (service, zone and weight), a prefix or a surcharge may be listed several
times, in any order. Days that overlap, or a last day before the first, stop the audit.

**To enter next year's rates,** say from 2027-01-04, as in example/contract/rates.csv:
1. Keep the old rows, since the old parcels need them. Add the two columns if they aren't there.
2. Put 2027-01-03 as the `last_day` of every row that ends. That includes any bracket that the new
   table drops, or it would go on pricing parcels.
3. Add the new rows, with 2027-01-04 as their `first_day` and no `last_day`.
4. Do the same for any service, zone or surcharge that changes, and keep fuel.csv up to date.

**To enter a peak fee,** give its row its season and a `due_with`, as in example/contract/surcharges.csv.
With `all`, it's due on every parcel. With another surcharge's name, it's due whenever that one is. That
name has to be in the file, and none of its rows may have a `due_with`.

## How a parcel is priced
A parcel is priced by the contract's rows in force on the day that your record says it was sent, as if
there were no others. Its differences are traced by the same rows, whenever its lines were billed.

1. If its volume is over `bulky_over`, its weight is the greater of the scale's and volume / `divisor`.
   With a divisor and no `bulky_over`, that goes for every box.
2. Its freight is the price of the lightest bracket that holds that weight, in its zone.
3. The discount comes off the freight, but not below the service's minimum.
4. A surcharge is due if your record lists it, or the scale weight or longest side is over its limit,
   or by its `due_with`. It's charged only once.
5. Fuel is charged on the discounted freight and the surcharges that bear it, at the percentage for
   the day that it was sent. The discount and the fuel are each rounded to a cent, with halves up.

A parcel that the tables don't cover is listed in the summary, and isn't disputed. So is one whose
record lists a surcharge that isn't in force. The summary says if the row exists only for other days.

## How a line finds its shipment
Carriers reuse tracking numbers, so the dates decide which shipment a line is for.
A line that gives a ship date goes to the last shipment with its number that was sent on that day,
or in the 7 days before. A line that gives none takes the latest ship date that had been charged
under its number by then. If there's no such charge, it goes to the last shipment that had been sent.

If a line could be for more than one of them, its parcel is only assumed, and the summary lists it.
A ship date that's the very day of a record is never in doubt.

## Why a parcel is held back
### A credit under a reused number
If a credit went to one parcel but might be for another with the same number, the other is held back,
and the summary names the credit. To settle it, put the right record's day in `shipped`, on the credit
and on any line that was assumed to be that parcel's.

### A credit with no usable number
A line is a *loose credit* if its total is negative, and its tracking number is blank or is in no
shipment record. It holds back every parcel that would otherwise be disputed, if all of these are true:
- It gives back, to the cent, the parcel's whole overcharge, the `disputed` amount of one of its rows, or
  that of its two largest rows together, its three largest, and so on.
- The parcel was sent on or before the line's date.
- If the line gives a ship date, the parcel was sent on that day or in the 7 days before.

The whole parcel is held back, and the summary names the credit. The credit still fits no shipment, and
lowers no parcel's bill. To settle it, write the right number on its line. If it's for no parcel, such
as a rebate, write `account` as its number, in any case of letters, and it holds nothing back.

**A loose credit of any other amount only gets a warning** in the summary, so check those by hand. That
goes for a part of a refund, and for one line that refunds several parcels.

### A parcel that's picked up after a change
The carrier prices by its own ship date. So a parcel that would otherwise be disputed is held back if
one of its charges gives a later ship date than your record, the contract's price for that date is
higher, and the parcel's billed total after credits is no more than 0.05 over that price. That goes for a
change in fuel too. If the bill is higher still, or that date has no price, it's disputed by the day sent.
An adjustment's ship date doesn't count.

The summary gives that ship date and its price, unless it has a credit in doubt to name first. To
settle it, correct `sent` in your record.

## Letting small differences go
With `--at-least AMOUNT`, such as `--at-least 1` or `--at-least 2.50`, a difference is let go if its
`disputed` amount would be less than that. Each difference counts alone, and one of just that amount
stays. AMOUNT is from 0 to 10,000,000, and 0 is the same as leaving the option out.

- A parcel with nothing left to ask for is off the list, and the summary counts it as `Too small`. That
  includes one that would otherwise be held back, so you needn't check it by hand.
- A parcel that's still disputed keeps rows that add up to its overcharge. So **what's let go there stays
  on the list, with 0.00 in `disputed`.** The rows that ask for nothing are left off only if together
  they cancel out, as 1Z003's surcharge and credit do above.
- The summary says how much was let go in all. Its `over contract` column still has each parcel's whole
  overcharge. A parcel that stays held back is held back whole, and none of it counts as let go.
- Loose credits and refunds are matched against the amounts as they would be without `--at-least`.

## Limits
**In these cases the list can ask for something that isn't owed.**
- A ship date that's the very day of a record is taken for that record's. If an earlier parcel with
  that number was picked up on that day, its charge is disputed as a duplicate and its credit goes to
  the later parcel, with no warning.
- A line with no ship date isn't marked as assumed if its number's earlier use is missing from your
  records.
- A line that raises the freight by more than it adds to the discount isn't a credit, since every
  reweighing does. If it also refunds a missing discount, and gives no ship date under a reused
  number, it's marked as assumed but holds nothing back.
- A credit whose number was mistyped as another record's isn't loose. It's taken to have that number.
- If one credit covers two parcels under one's number, it all goes to that one. The other stays disputed.
- A parcel that's picked up after a rise and also billed wrongly is disputed by the day sent. If the
  carrier refunds its mistake at the new rates, on a line with no usable number, that amount may match
  no row. It then only gets the summary's warning, and the parcel stays disputed.
- Two identical lines in one bill are a double charge, so lines that were pasted in twice are disputed
  as duplicates.
- A second charge with a ship date up to 7 days later is a duplicate, though it could be a return or a new
  use of the number that your records don't have yet.
- Invoices 0041 and 41 are different invoices. If a spreadsheet has made one of the other, and you give
  both, their charges are disputed as duplicates.
- A bill that's cut off in its last cell is read as whole. If a credit of -4.40 has become -4, the rest is
  disputed again.

**In these cases the parcel's total is right, but the wrong cause can be blamed.**
- The fuel on a surcharge that isn't in force can be listed as a claim for fuel.
- `Zone 2` isn't zone 2. If a bill spells it so, a wrong rate is blamed on the zone.
- A new billing that comes as an adjustment, after a lump sum took back the first, is blamed on the rate.
- A refund of several rows on one line, other than the largest rows, can move the blame for what's left,
  such as from the zone to the rate.
- A refund that can be read in more than one way, or that fits no rows, can leave the wrong row on the list.
  The last section of this page explains both.

**These stop the audit or slow it down.**
- Two columns with one name stop the audit, even if it uses neither. In the contract's files, `first day` and
  `first_day` are one name.
- A line of a file that has only a space stops the audit.
- Thousands of lines under one parcel are slow. Many parcels aren't a problem: a million took 12 to 18 seconds
  and 2.2 GB of memory.

The program hasn't been tried on a real carrier's bills.

## What's proved, and what's tested
What's proved has been checked by the compiler for every input. What's tested has only been tried on
examples and made-up bills. `stet prove` checks the proofs, and `stet test --scripts` runs the tests.

The proofs begin with the tables, shipments and lines as they were read, and end with the rows that
are handed to the CSV writer. They cover every run that finishes, and don't rule out a crash.

- **The price.** A parcel's expected freight, discount, surcharges and fuel are those of the five
  steps above, in the zone of its record or of the longest prefix that covers its postal code. It's
  never priced by a row whose lengths rule that code out. The volume weight is rounded up to a
  thousandth. A parcel goes unpriced just when the rows in force don't cover it, and no price is below
  the service's minimum.
- **The dates.** No service, bracket, prefix or surcharge has two rows for one day. Two contracts with
  the same rows in force on the day that a parcel was sent give it the same price, or both give none.
- **The later pickups.** No parcel is disputed if its bill is within the contract's price for the ship
  date on one of its charges, or up to 0.05 over it where that's higher than for the day sent.
- **The lines.** Each shipment is judged once. Each billed line is in just one place: under the
  shipment that the rules above give it, or among those that fit none. It's never under one that was
  sent after the line's date, or that has another number.
- **The credits.** No parcel is disputed unless each line that lowered the bill under its number was
  taken off its own bill, or has a date that rules it out. Nor is it disputed while a credit is in doubt.
  A credit is a line whose fuel, surcharge, lump sum, or freight after the discount is negative. It's in
  doubt if it has the parcel's number, is dated on or after the day sent, isn't under that parcel, and:
  - has no ship date, or one that could be this parcel's,
  - or fits no shipment,
  - or is no older than a line that was assumed to be this parcel's.
- **The loose credits.** No parcel is disputed while a loose credit fits it by the rule above. That
  includes one for just what the list asks for that parcel, with any `--at-least`. A loose credit is under
  no parcel, so it changes no parcel's billed or expected amount.
- **The verdict.** A parcel that has a price and a charge is overcharged just when its lines add up to
  more than that price. An overcharged parcel is too small if each of its differences would ask for less
  than `--at-least`. If not, it's held back for a credit in doubt, a loose credit that fits, or a later
  pickup by the rule above. With none of those, it's disputed.
- **The list.** It has rows for each disputed parcel, and for no other. A parcel's `difference`
  column adds up to all that was billed under it, less its credits and its price. So does its `disputed`
  column, less what was let go. A row's `difference` is the sum of its five parts, and its `disputed` is
  0 or else no more than that. If an audit exits with 0, it wrote the summary, and the list's text is all
  that it wrote to standard output.
- **What's let go.** No row asks for less than `--at-least`, unless it asks for nothing. If a row asks
  for that amount or more without the option, it's on the list with the option too, unchanged.

**How an overcharge is split among its causes is only tested.** It's proved that a credit under a parcel
comes off that parcel's total, but not that it comes off the right cause. The split also decides which
loose credits fit, what's let go and which parcels are too small. So it's only tested that a refund leaves
the other rows as they were, and that a parcel leaves the list once the carrier has paid, under its number,
all that you asked for with `--at-least`.

These jobs are only tested too:
- Reading the files, including each row's days, the spelling of names and headings and the mistakes that
  stop the audit, and reading the amount of `--at-least`.
- Which cause is blamed, how its cost is split among the columns, and that both go by the rows in force.
- That rows which ask for nothing are left off when they cancel out.
- Turning the rows into CSV text, and their `reference`, `invoices` and `assumed` columns.
- The whole summary, including that it lists each parcel that's held back or can't be priced, with the
  reason, each line that fits no shipment and each ignored column, that its totals add up, and how much
  was let go.

The ranges of amounts, weights and sides are checked as a file is read, and overflow is checked as
the program runs. test/year.py checks the built program's list and summary against a made-up year of
bills with known mistakes, with and without `--at-least`. test/loose_credits.py checks and times a year
of 200,000 parcels with 5,000 loose credits, and test/dated_rates.py 200,000 under 20,000 dated rates.

## The fine points of refunds
You don't need this section to run the audit. It says which rows leave the list when the carrier refunds
only a part of a parcel's overcharge.

### Which rows a refund pays
A refund under a parcel's number is compared with the parcel's rows as they stood just before it, without
`--at-least`. The rows that it pays aren't asked for again, and the others stay as they were.
- **A refund of just one row's amounts, column by column,** pays that row. It may take several lines, and
  may state the right weight or zone.
- **A credit of just what one row asks for, or the two largest together, or the three largest, and so on,**
  pays those rows. So once the carrier pays all that you asked for, with any `--at-least`, the parcel leaves
  the list. The credit may come in parts, unless a part pays some row by itself.
- **A lump sum that states a new weight or zone,** and is just what the contract says that saves, corrects
  that weight or zone as it would column by column.

### A refund that can be read in more than one way
What a refund says counts for more than what its amount matches. So its readings are tried in this order.
1. If the parcel was charged twice, it's taken for a whole charge, or for all of a charge's freight.
2. Next it's taken for what it says: a weight or zone that it states and the rate table bears out, a surcharge
   that it names, or the freight, discount or fuel that it gives back, if the parcel has a row for that.
3. Only then does it go by its amount. Of equal rows, it may pay either.
4. If it fits no rows, the total that's left is still exact, but its causes are inferred. NOTES.md says how.

If the carrier meant another reading, the parcel's total is still right. But a paid row may be asked for in
place of an unpaid one, or of one that you let go. In the code, src/refunds.stet follows this order.
