# Notes

## Open questions
None.

## Rules that must always hold
1. The explained differences for a parcel add up to its billed cents minus its expected cents.
2. An adjustment is never attached to a shipment sent after it, or to another tracking number.
3. An overcharge that the carrier has already credited is never disputed again, within the limits
   that README.md states. This and rule 1 hold across any change of contract.
4. No billed line is lost or counted twice: it's under one shipment, or I'm told that it fits none.
5. A box is priced by the greater of its scale weight and, if it's bulky, its volume weight.
6. A parcel that the contract can't price is reported, and never priced by a guess.
7. No parcel is disputed while a loose credit fits it, by the rule in README.md.
8. A loose credit changes no parcel's billed or expected amount, and the summary's totals add up to
   the bills.
9. A parcel is never priced by a row of the zone chart whose lengths rule out its postal code.
10. Adding, changing or removing rows that aren't in force on the day a parcel was sent never changes
    its expected price.
11. No parcel is disputed if its bill is within the contract's price for the ship date on one of its
    charges, or up to 0.05 over it where that's higher than the price for the day sent.
12. The carrier is never asked for a difference of less than the amount of `--at-least`.
13. Whatever is disputed for that amount or more without the option is disputed with it, for the same
    cause and amount. With 0, every answer is as it is without the option.
14. Once the carrier pays, under a parcel's number, just what the list asked for it, with any
    `--at-least`, that parcel leaves the list. README.md gives the limit for a refund that can be read
    in more than one way.

## Other rules
- An overcharge that isn't let go stays in the list, run after run, until a bill credits it.
- A row with 0.00 in `disputed` is no claim, so one that's let go stays where rule 1 needs it.
- A parcel that stays held back under `--at-least` is held back whole. Its small differences are in the
  amount that's held back, and don't count as let go.
- A line that's only assumed to be a parcel's is listed in the summary even if that parcel is too small.
- An undercharge offsets an overcharge within one parcel, but not between parcels.
- If weight and zone are both wrong, weight is priced first, in the right zone, and zone takes the rest.
- If a lump sum pays no rows, the cause that it refunds is inferred. A credit refunds one cause whose
  cost it matches to the cent. Of the other causes, one that matches what's left stays open, or else
  several of the first 12 that add up to it. Otherwise what's left goes to the causes in order: weight,
  zone, rate, discount, surcharges, fuel and duplicates.
- A refund of freight that pays no row, and states no weight or zone, corrects the cause that the rate
  table prices at just that refund, or whose removal gives the freight that's left. If none does, as when
  a weight is only partly refunded, the last stated weight and zone are still blamed for what's left,
  beside a rate that's too low.
- A row that's refunded column by column leaves the list. If the same mistake is billed again later, it
  may be blamed on the rate. One that's paid in any other way may stay at 0.00, beside its credit.
- Of rows that have the same amounts, a refund pays the weight if it states a lower weight, or else one that
  asked for just that much. If that leaves several, it pays the one that the rate table or a surcharge's
  name points to, or else the first.
- A parcel whose total is right isn't disputed, even if its parts are wrong.
- Two records can't share a tracking number and a day, and an invoice can't be in two files with the
  same date. Either stops the audit.
- Names ignore ASCII case. Tracking numbers, postal codes and zones ignore spaces of any kind too, and
  invisible marks. A record whose number has nothing else stops the audit. Zone 005 is zone 5.
- A parcel that the contract can't price is listed as such even if it hasn't been charged yet.
- A parcel that has adjustments but no charge isn't judged, and the summary lists it.
- A second charge with freight is a duplicate, unless the carrier took back all of either charge, or
  all of its freight, with or without its adjustments. What was taken back isn't blamed. The same
  refund made twice while both charges stand counts as one on each.
- A weight or zone on a line with no freight is blamed only if the rate table bears it out.
- What a new weight or zone saves may have its fuel rounded with the surcharges that were due, or with
  those that were billed.
- A billed surcharge that the contract doesn't list for the day sent is disputed in full.
- A list price below the service's minimum for that day counts as the minimum.
- `due_with` goes by the other surcharge's row for the same day. If it has none, it makes nothing due.
- `all` in `due_with` means every parcel, even if a surcharge is named `all`.
- A parcel's surcharges are traced in the order of their rows in force, and then of the bill.
- If several credits hold a parcel back, the summary names one, and the next once that's settled. One
  with the parcel's own number comes before a loose one, and either before a later ship date.
- If the ship dates of several charges would hold a parcel back, the summary gives the first billed.
  A charge counts even if it was taken back.
- A charge needs no ship date if its number is blank or `account`.
- A line whose ship date is after its own date fits no shipment.
- An amount in a file has to be within 10,000,000, a weight 1,000,000 and a side 10,000. They may
  have 2, 3 and 2 decimal places.
- A length in the zone chart that isn't a whole number of 1 or more stops the audit, and so does a
  prefix that's listed twice for one day, even with other lengths.
- Of two rows whose days overlap, the mistake is given at the one that's further down its file.
- A row of fuel.csv needs both of its days.
- A file of the contract that has one column twice, as `first day` and `first_day`, stops the audit.
- In the list, a cell that a spreadsheet would round or run as a formula begins with '.
