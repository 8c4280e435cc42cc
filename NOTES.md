# Notes

## Open questions
None.

## Rules that must always hold
1. The explained differences for a parcel add up to its billed cents minus its expected cents.
2. No billed line is lost or counted twice, so the summary's totals add up to the bills. Each line is
   under one shipment, or the user is told that it fits none. It's never under a shipment that was sent
   after it, or that has another tracking number.
3. An overcharge that the carrier has already credited is never disputed again, within the limits that
   README.md states. Once the carrier pays just what the list asked for under a parcel's number, with
   any `--at-least`, that parcel leaves the list.
4. No parcel is disputed while a loose credit fits it by the rule in README.md, and such a credit changes
   no parcel's billed or expected amount.
5. A box is priced by the greater of its scale weight and, if it's bulky, its volume weight.
6. A parcel is priced only by the contract's rows that cover it. Rows that aren't in force on the day sent
   never change its price, and a row of the zone chart whose lengths rule out its postal code is never
   used. A parcel that no rows cover is reported, and never priced by a guess.
7. No parcel is disputed if its bill is within the contract's price for the ship date on one of its
   charges, or up to 0.05 over it where that's higher than the price for the day sent.
8. The carrier is never asked for a difference of less than the amount of `--at-least`. Whatever is
   disputed for that amount or more without the option is disputed with it, for the same cause and amount.

## Other rules
### Reading the files
- Names ignore ASCII case. Tracking numbers, postal codes and zones ignore spaces of any kind too, and
  invisible marks. A record whose number has nothing else stops the audit. Zone 005 is zone 5.
- An amount has to be within 10,000,000, a weight 1,000,000 and a side 10,000. They may have 2, 3 and 2
  decimal places.
- Two records can't share a tracking number and a day, and an invoice can't be in two files with the
  same date. Either stops the audit.
- A charge needs no ship date if its number is blank or `account`.
- A length in the zone chart has to be a whole number of 1 or more, and a row of fuel.csv needs both of
  its days.
- Two rows for one prefix can't share a day, even if their lengths differ. Wherever two rows' days
  overlap, the mistake is given at the one that's further down its file.

### Pricing
- A list price below the service's minimum for that day counts as the minimum.
- `due_with` goes by the other surcharge's row for the same day. If it has none, it makes nothing due.
  `all` there means every parcel, even if a surcharge is named `all`.

### What's disputed, and which cause is blamed
- An undercharge offsets an overcharge within one parcel, but not between parcels. So a parcel whose
  total is right isn't disputed, even if its parts are wrong.
- If weight and zone are both wrong, weight is priced first, in the right zone, and zone takes the rest.
- A weight or zone on a line with no freight is blamed only if the rate table bears it out.
- A parcel's surcharges are traced in the order of their rows in force, and then of the bill. One that the
  contract doesn't list for the day sent is disputed in full.
- A second charge with freight is a duplicate, unless the carrier took back all of either charge, or
  all of its freight, with or without its adjustments. What was taken back isn't blamed. The same
  refund made twice while both charges stand counts as one on each.

### Refunds
- A row that's refunded column by column leaves the list. If the same mistake is billed again later, it
  may be blamed on the rate. One that's paid in any other way may stay at 0.00, beside its credit.
- Of rows that have the same amounts, a refund pays the weight if it states a lower weight, or else one that
  asked for just that much. If that leaves several, it pays the one that the rate table or a surcharge's
  name points to, or else the first.
- What a new weight or zone saves may have its fuel rounded with the surcharges that were due, or with
  those that were billed.
- A refund of freight that pays no row, and states no weight or zone, corrects the cause that the rate
  table prices at just that refund, or whose removal gives the freight that's left. If none does, as when
  a weight is only partly refunded, the last stated weight and zone are still blamed for what's left,
  beside a rate that's too low.
- If a lump sum pays no rows, the cause that it refunds is inferred. A credit refunds one cause whose
  cost it matches to the cent. Of the other causes, one that matches what's left stays disputed, or else
  several of the first 12 that add up to it. Otherwise what's left goes to the causes in order: weight,
  zone, rate, discount, surcharges, fuel and duplicates.

### The summary and the list
- A parcel that the contract can't price is listed as such even if it hasn't been charged yet. A line that's
  only assumed to be a parcel's is listed even if that parcel is too small.
- A line whose ship date is after its own date fits no shipment.
- If a parcel is held back for several reasons, the summary names one, and the next once that's settled. A
  credit with the parcel's own number comes before a loose one. Of several later ship dates it gives the
  first billed, and a charge counts even if it was taken back.
- In the list, a cell that a spreadsheet would round or run as a formula begins with '.
