# Notes

## Open questions
The spec gives no file formats and no contract terms, so README.md's are our own. These choices most
need the owner's eye:
- **Whose is an adjustment that gives no ship date, when its number was reused?** It goes to the
  parcel that was last charged under that number, and is marked as assumed. If it's a credit, it may
  really be an earlier parcel's, so that parcel's overcharge is held back and not disputed.
- **Does an undercharge offset an overcharge?** Within one parcel it does. Between parcels it doesn't.
- **Who gets the blame when weight and zone are both wrong?** Weight is priced first, in the right
  zone, and zone takes the rest.

## Rules that must always hold
1. The explained differences for a parcel add up to its billed cents minus its expected cents.
2. An adjustment is never attached to a shipment sent after it, or to another tracking number.
3. An overcharge that the carrier has already credited is never disputed again.
4. No billed line is lost or counted twice: it's under one shipment, or I'm told that it fits none.
5. A box is priced by the greater of its scale weight and, if it's bulky, its volume weight.
6. A parcel that the contract can't price is reported, and never priced by a guess.
