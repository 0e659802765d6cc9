# Notes

## Open questions about the spec
None.

## What must always hold
1. An ingot's wafers, test slices, saw losses and scrap add up exactly to its length.
2. No wafer is certified without a valid reading on each side of it, or outside its customer's
   limits.
3. When a reading is corrected or discarded, every certificate that relied on it gets a drafted
   amendment, no other does, and every shipped wafer that no longer qualifies is listed.
4. Nothing reaches a customer until a quality manager has released it, and what's released is the
   draft that they named.
5. A released certificate never changes or disappears, nor does the customer's name or the reference
   on it. Revisions are numbered from 1 with no gaps, and each but the newest is clearly marked as
   superseded.
6. Customers see only their own certificates.
7. No wafer is sold twice.
8. Every valid reading is of a test slice, and every lot that isn't canceled holds only wafers.
   Correcting the cuts never changes which piece either of those refers to.
9. An invitation works only while the admin who made it is still an admin.
10. A fill takes only free wafers that qualify, never more than are needed, and passes over none
    that it could take.
11. No shipment takes an order's qualifying shipped wafers above its quantity.
12. An order's counts always agree with its lots and the recalls.
13. An order and all of its lots always show the same reference, and correcting it changes nothing
    else about them.
14. New work never takes the memory that's kept for withdrawals, however much of it comes at once,
    and no lot ships while memory is so full that a withdrawal would be refused.
15. While the service runs, no lot ships past a withdrawal on its ingot that's still waiting, or
    that was refused for room or time and hasn't been saved since.

## Other rules

### Cuts, readings and estimates
- A cut's saw loss follows its piece, and only an ingot's latest cuts are kept.
- Corrected cuts are refused first for an unknown ingot, then for their sizes, the serial's
  characters, held pieces, memory, and last for a serial that's taken.
- A withdrawn reading keeps its slice number, and a canceled lot its wafer numbers, whatever those
  pieces have become.
- A slice has one valid reading of each property. A withdrawal is final, so to undo one, enter the
  reading again. A correction to the same value is refused.
- An estimate goes by the distances between centers, however far away the readings are, and across
  scrap. There's no segregation model, and no guard band but a fill's `within`.
- Values run from 0 to 100,000, with six decimal places. An estimate is rounded to six, a half going
  up, and is judged as it's printed. Limits are inclusive, and either end may be left out.

### Certificates
- A certificate is amended if a reading that it names is withdrawn, even if no value moves. So is
  one that a new, nearer reading or a corrected cut or serial would change. A draft goes away if
  what it says comes back to what was released.
- An amendment may list wafers that don't qualify, and doesn't certify those. A shipped one stays in
  the recalls even after its amendment is released.
- Customers see the readings that their certificates use, but not why one was withdrawn.

### Orders
- Closing an order is final. Only a fill makes lots for it, and a fill never adds to an earlier lot.
- Nothing records who corrected a reference, or when.
- A fill is refused for an unknown ingot even if it wouldn't have reached that one. Its refusals
  come in the order 507, 404, `order_closed`, `unknown_ingot`, and it gets 507 even if nothing is
  needed.
- A correction to readings or cuts is never refused for an order's sake, so one that undoes a recall
  may take `shipped` above `quantity`. None of that order's lots ships while it's there.

### Waiting, and running short
- A lot that couldn't ship anyway gets its usual refusal, ahead of 507 `memory` and then
  `withdrawal_unsaved`. A retry of a saved write gets its first reply in spite of either.
- New ingots, lots and orders wait their turns behind fills and shipments.
- A shipment is judged when its turn comes, so a withdrawal that arrived after it may stop it too.
  While more withdrawals are waiting than the server runs at once, and for a second afterward, every
  shipment waits.

### People
- A manager or an admin may both enter readings and release on them.
- An invitation works once, within a week, for whoever holds its code. Inviting the same name again
  replaces it. Someone who forgets their password is removed and invited again. Admins can remove
  each other, but not themselves.
- People whom a removed admin let in stay, and nothing says who invited them. So go through
  `GET /people` when you remove an admin.
