# Reviews

## 2027-01-07, at aa786fe
Two bugs. In both, the list asks again for something that the carrier has credited, with no warning.
Each input below uses example/contract, and these headers:

    tracking,sent,service,postal_code,weight,length,width,height,surcharges
    invoice,date,kind,tracking,shipped,weight,zone,freight,discount,surcharges,fuel,credit

### Bug 1. A weight that was refunded column by column is disputed again
No option is needed. The record, and then the bill:

    A,2026-12-01,ground,10001,1,,,,

    W1,2026-12-04,charge,A,2026-12-01,8,8,28.00,-7.00,,2.62,
    W2,2026-12-11,adjustment,A,2026-12-01,,,-7.00,3.00,,-0.50,

With W1 alone, the list asks for weight 4.50 (freight 7.00, discount -3.00, fuel 0.50) and zone 10.12.
W2 gives back just the three amounts of that weight row.

- **Right:** nothing for weight, and 10.12 for zone. SPEC.md says that a credited overcharge is never
  disputed again. NOTES.md says that such a refund "corrects the cause that the rate table prices at
  just that refund", and the table prices this weight at 16.00 - 9.00 = 7.00. The zone's freight is 12.00.
- **Seen:** weight is disputed again for all of its 4.50, and zone for only 5.62.

W1's fuel is a cent low there, but the bug doesn't need that. With the same record and these lines,
weight is disputed again for the 11.25 that was refunded, and the unrefunded zone (6.75) and
residential (4.50) ask for 0.00:

    W1,2026-12-04,charge,A,2026-12-01,15,5,32.00,-8.00,residential=4.00,3.50,
    W2,2026-12-11,adjustment,A,2026-12-01,,,-15.00,5.00,,-1.25,

### Bug 2. With `--at-least`, a parcel is disputed again after all that was asked for is paid
Run with `--at-least 7`. W1's fuel is a cent low, as on the bills that the ticket describes.

    A,2026-10-05,ground,10001,4,,,,

    W1,2026-10-09,charge,A,2026-10-05,15,8,44.00,-11.00,residential=4.00;signature=6.00,3.69,
    W2,2026-10-16,adjustment,A,2026-10-05,,,,,,,-26.40

With W1 alone, the list asks for weight 9.90 and zone 16.50, and lets the two surcharges go (10.39).
W2 credits just what was asked for, 9.90 + 16.50, in one sum.

- **Right:** the parcel is `Too small`, with no rows and 10.39 let go, as it is if W1's fuel is 3.70. A
  credited overcharge is never disputed again, and "two small ones don't make a large one".
- **Seen:** weight is disputed again for all of its 9.90, and the summary says that 0.49 was let go.

This follows the order that NOTES.md gives for a lump sum. But README.md's limit on that order promises
that "the amount left in dispute is exact", and here 9.90 is asked for where nothing should be. Without
the option, the total is right, though it's blamed on the refunded weight and zone.

### For the owner to decide
I saw each of these. They follow README.md or NOTES.md, or aren't ruled out, but could cost you a false
claim or a missed one.
- **A cent undoes the hold on a later pickup.** A parcel sent 2027-01-02 and picked up on 01-04 is held
  back if it's billed the new price, 110.81. At 110.82, the whole rise of 5.06 is disputed as a wrong
  rate, even when `--at-least 1` lets the cent go. Your carrier's rounding of fuel makes such cents.
- **A loose credit for just what was asked only gets the warning** if a cent was let go. With 3.30 and
  4.40 asked for, and a loose 7.70, both rows stay disputed. This is NOTES.md's second open question.
- **What's let go stays on the list at 0.00** in a parcel that's still disputed, though the ticket says
  to leave it off. This is NOTES.md's first open question.
- **A refund can break the cause that's left into small ones.** In bug 1, make W1's fuel 2.63, and have
  W2 state the weight 1. The unrefunded zone, 10.13, becomes zone 1.97, rate 6.75 and discount 1.41. With
  `--at-least 7`, all of it is then let go.
- **If two causes cost the same,** a refund that names neither may be taken for the wrong one.
- **Four of README.md's limits dispute the wrong thing,** and only the last gives any warning: a pickup
  on the very day of a later record, a number whose earlier use isn't in your records, a credit
  mistyped as another record's number, and a refunded discount on a line that also raises the freight.
- **A bill that's cut off inside its last cell is read as whole.** If `-4.40` becomes `-4` or nothing,
  the rest is disputed again. A row that's cut short of its last comma stops the audit.
- **A row that's pasted in twice is disputed as a duplicate,** as README.md says.

### What else I tried, and found right
- 20,000 made-up parcels with `--at-least` 0, 1 and 5. The rows that ask for something, and the total
  that's let go, agreed with the run at 0. I then refunded all or some of the rows in five ways, which
  is how the refunds above came up.
- A loose refund at the new rates only gets the warning, as the ticket settled.
- 23 spellings of AMOUNT beside the same in a file, and an amount just at and just over a row's.
- Bills that were joined, empty, in reverse order or given twice through a link; a repeated column, a
  stray quote, CR line ends and formulas in cells; the list piped back in, and a full disk.
- The years 1 and 9999, and the largest amounts and sizes.
- A million parcels (5 s), 500,000 lines that fit no shipment (2 s), 1,000 numbers that were each used
  on 120 days (2 s), and one parcel with 2,000 lines (5 s).

## 2027-01-07, second review, at d804617
Two more bugs, in which the parcel's total is right but the wrong cause is asked for, with no warning.
The code hasn't changed since the review above. The inputs use the same contract and headers.

### Bug 3. A weight that the carrier has corrected by a lump sum is disputed again
The record, and then the bill:

    A,2026-10-05,ground,60601,4,,,,

    W1,2026-10-09,charge,A,2026-10-05,15,8,44.00,-11.00,residential=4.00,3.70,
    W2,2026-10-16,adjustment,A,2026-10-05,4,8,,,,,-19.80

With W1 alone, the list asks for weight 13.20, zone 9.90 and residential 4.40. W2 states the right
weight, keeps its zone, and credits just what the weight cost in that zone: 36.30 - 16.50.

- **Right:** nothing for weight, 3.30 for zone and 4.40 for residential. That's what the list says if W2
  gives the same 19.80 as freight -24.00, discount 6.00 and fuel -1.80. SPEC.md says that a credited
  overcharge is never disputed again.
- **Seen:** weight is disputed again for 7.70, as "expected 4, billed 15". The zone and the surcharge,
  which the carrier still owes, ask for 0.00.

This follows NOTES.md's order for a lump sum. But README.md's limit covers only a refund that "doesn't
say what it corrects". This one does, and the rate table bears it out to the cent.

### Bug 4. The fuel on a surcharge that isn't in force is blamed on the fuel
The parcel was sent the day after the peak season, and is billed both peak fees. One bears fuel and the
other doesn't, as in the contract. Sent on 12-27, it would owe just this bill.

    A,2026-12-28,ground,60601,55,,,,

    W1,2027-01-01,charge,A,2026-12-28,55,5,84.00,-21.00,handling=20.00;peak=2.00;peak handling=5.00,10.63,

- **Right:** peak 2.25, of which 0.25 is fuel, and peak handling 5.00. SPEC.md has the list show which
  input differed and how that flowed through the fuel. The carrier's 12.5% is right, and only peak's
  bearing fuel gives 10.63. If peak handling is left off the bill, the list does ask 2.25 for peak.
- **Seen:** peak 2.00 with no fuel, peak handling 5.00, and a third claim, for fuel, of 0.25. With
  `--at-least 1` that's let go, though NOTES.md says that such a surcharge is "disputed in full".

One such surcharge is enough if the carrier rounds the fuel on each apart, as the ticket's does. These
lines give peak 2.00 and fuel 0.31, where peak cost 2.30 and the rounding 0.01:

    A,2026-12-28,express,10001,20,,,,

    W1,2027-01-01,charge,A,2026-12-28,20,2,70.00,-28.00,peak=2.00,6.72,

### For the owner to decide
I saw each of these. They follow README.md or NOTES.md, or aren't ruled out. Only the last two show
that anything is amiss.
- **A misspelled optional heading is ignored.** With `due with` for `due_with`, a rightly billed peak fee
  is disputed. With `first day` and `last day`, a peak fee billed in October passes as right.
- **A new billing that comes as an `adjustment` can be blamed on the rate.** A charge with freight 20.00
  and a wrong residential is credited whole in one sum, and billed anew at 16.00 with the same surcharge.
  The list asks 4.40 for "rate, expected 16.00, billed 36.00", and nothing for the surcharge. A duplicate
  that follows such a new billing is called a doubled rate too.
- **One credit for two parcels, under the first one's number,** leaves the second disputed. The first
  is counted as `Undercharged`, and the summary never names those parcels.
- **A second charge with its own ship date, up to 7 days later, is a duplicate,** and isn't marked as
  assumed. It could be a return, or a later use of the number that your records don't have yet.
- **An invoice that's given twice isn't caught if a spreadsheet has made 41 of its number 0041.** Its
  charges are disputed as duplicates.
- **A zone that's spelled `5.0` or `Zone 5` isn't zone 5,** so a wrong rate is blamed on the zone.
- **Two columns with one name stop the audit, even if it uses neither,** though README.md says that other
  columns are ignored. So does a line that has only a space.
- **Thousands of credits under one parcel that was charged twice are slow:** 2,000 took 11 s, and 4,000
  took 86 s. I don't count that as a real bill.

### What else I tried, and found right
- 60,000 made-up histories of one parcel, with later reweighings, corrections, duplicates, reversals and
  new billings, on one line or several. The causes were right in all that had neither a new billing nor
  a lump sum for one cause. In those that I read of the rest, only the cause was wrong or in doubt.
- 30,000 parcels with up to three mistakes, of which the carrier paid one row of the list each week. A
  paid cause came back in 11. The ones I read were bug 4, or a refund that breaks up a cause, as above.
- About 60 spellings of amounts, dates, tracking numbers, zones and `yes`. No amount or date was misread.
- Byte order marks, blank columns, files that aren't UTF-8, line numbers after a cell of two lines,
  terminal escapes in the summary, and 3,000 bills in one run (1 s).
