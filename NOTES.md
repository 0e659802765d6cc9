# Notes

## Open questions about the spec
None.

## What must always hold
1. An ingot's wafers, test slices, saw losses and scrap add up exactly to its length.
2. No wafer is certified without a valid reading on each side of it, or outside its customer's
   limits.
3. When a reading is corrected or discarded, every certificate that relied on it gets a drafted
   amendment, no other does, and every shipped wafer that no longer qualifies is listed.
4. Nothing reaches a customer until a quality manager has released it, and what's released is the
   draft that they named.
5. A released certificate never changes or disappears, nor does the customer's name or the reference
   on it. Revisions are numbered from 1 with no gaps, and each but the newest is clearly marked as
   superseded.
6. Customers see only their own certificates.
7. No wafer is sold twice.
8. Every valid reading is of a test slice, and every lot that isn't canceled holds only wafers.
   Correcting the cuts never changes which piece either of those refers to.
9. An invitation works only while the admin who made it is still an admin.
10. No lot ships while stored data has filled memory so far that a withdrawal would be refused.
11. A fill takes only free wafers that qualify, never more than are needed, and passes over none
    that it could take.
12. No shipment takes an order's qualifying shipped wafers above its quantity.
13. An order's counts always agree with its lots and the recalls.
14. An order and all of its lots always show the same reference.
15. Correcting a reference changes no order's or lot's customer, wafers, limits, stage or counts.
16. While the service runs, no lot ships past a withdrawal on its ingot that's still waiting, or
    that was refused for room or time and hasn't been saved since.
17. New work never takes the memory that's kept for withdrawals, however much of it comes at once.

## Other rules
- There are four properties: resistivity, oxygen, carbon and carrier lifetime.
- A wafer's value is on the straight line between the nearest valid reading on each side, however
  far away those are, and across scrap. There's no segregation model. The only guard band is a
  fill's `within`, which decides what that fill picks and nothing else.
- A cut's saw loss follows its piece. Distances for an estimate are between centers.
- Values run from 0 to 100,000, with six decimal places. An estimate is rounded to six, a half going
  up, and is judged as it's printed. Limits are inclusive, and either end may be left out.
- A slice has one valid reading of each property. A withdrawal is final, so to undo one, enter the
  reading again. A correction to the same value is refused.
- A certificate is amended if a reading that it names is withdrawn, even if no value moves. So is
  one that a new, nearer reading or a corrected cut or serial would change. A draft goes away if
  what it says comes back to what was released.
- Between a withdrawal and the release of its amendment, the customer sees the certificate as
  `under_review`, and doesn't see the draft.
- A manager or an admin may both enter readings and release on them.
- A first certificate needs every wafer to qualify. An amendment may list wafers that don't, and
  doesn't certify those.
- A lot comes from one ingot, and ships whole.
- A lot ships only with a current certificate on which every wafer qualifies. To drop a wafer or
  change a limit, cancel the lot and make another. A shipped lot can't be canceled or unshipped.
- A shipped wafer is listed for as long as it doesn't qualify, even after its amendment is released.
- An order changes only by being closed, which is final, or by a correction to its reference. Only a
  fill makes lots for it, and a fill never adds to an earlier lot. An ingot's canceled lots don't
  count toward its 2,000.
- Correcting a reference drafts no amendment and holds no shipment, since a certificate records the
  reference that it was issued under.
- A draft keeps its id through that correction, and shows the reference that it would be released
  under now. An amendment's `changes` give `previous_reference` exactly when the revision just
  before it has a different one.
- Nothing records who corrected a reference, or when. A lot that was made by hand keeps its own.
- A fill is refused for an unknown ingot even if it wouldn't have reached that one. Its refusals
  come in the order 507, 404, `order_closed`, `unknown_ingot`, and it gets 507 even if nothing is
  needed.
- A correction to readings or cuts is never refused for an order's sake, so one that undoes a recall
  may take `shipped` above `quantity`. None of that order's lots ships while it's there.
- A piece is *held* while it has a valid reading, or is in a lot that isn't canceled. Corrected cuts
  keep the number and kind of every piece from the seed end through the last held one, or get 409
  `pieces_in_use`, which names that piece. After it, pieces may be added, removed or changed in
  kind, so an uncut remainder can be entered as scrap and cut later. Sizes may change anywhere.
- A withdrawn reading keeps its slice number, and a canceled lot its wafer numbers, whatever those
  pieces have become.
- Only an ingot's latest cuts are kept. A new or changed serial gets 409 `serial_taken` if another
  ingot has it, ignoring ASCII case and surrounding spaces.
- Apart from its surrounding spaces, a new or changed serial holds only U+0020 to U+007E. Otherwise
  it gets 400 `bad_serial`, with the code point of the first other character. A saved serial stays,
  and corrected cuts may repeat it exactly as it was saved, even if it clashes with another.
- A customer can't be renamed, since its released certificates show its present name.
- Customers see the readings that their certificates use, but not why one was withdrawn.
- An ingot has at most 10 m, 20,000 pieces, 100 test slices and 2,000 lots, and a lot 5,000 wafers.
- There's no quota, nothing is ever removed, and it's all in memory. The largest ingot takes 0.6 MB,
  and each revision of the largest lot about 1 MB.
- New ingots, added pieces, new lots, new orders, fills and shipments get 507 from 32 MB short of
  70% of the memory limit, and then until 8 MB more is free or the server restarts. Other writes go
  on until 75%, so that readings can still be withdrawn, amendments released and orders corrected or
  closed. A lot that couldn't ship anyway gets its usual refusal, and a retry of a saved write its
  first reply.
- A new order waits its turn behind fills and shipments, as new ingots and lots do.
- While a correction or discard of a valid reading is waiting, every lot of that ingot gets 409
  `withdrawal_unsaved` at shipping, with the reading's number, whether or not it relies on that
  reading. If the withdrawal gets 507 or 503, or is stopped partway, that lasts until the reading is
  withdrawn or the server restarts. A shipment's other refusals come first, and customers see no
  change.
- A shipment is judged when its turn comes, so a withdrawal that arrived after it may hold it too.
  While more withdrawals are waiting than the server runs at once, every shipment waits for them.
- An invitation works once, within a week, for whoever holds its code. Inviting the same name again
  replaces it. Someone who forgets their password is removed and invited again. Admins can remove
  each other, but not themselves.
- People whom a removed admin let in stay, and nothing says who invited them. So go through
  `GET /people` when you remove an admin.
- Rows that an older build saved aren't checked against the rules at startup.
