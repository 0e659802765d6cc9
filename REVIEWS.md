# Reviews

## 2027-01-08, of c64b465

### Bug: ingots that are entered at the same time take the memory that's kept for withdrawals

**Input.** Start on empty data with `STET_MEMORY=256M`.
1. Enter an ingot of a slice, nine wafers and a slice, and read 10 on piece 1 and 20 on piece 11.
   Make lots of wafer 3 and of wafer 4, for 12 to 17. Release both, and ship the first.
2. As a technician, on 128 connections at once, keep sending `POST /ingots` until each is refused.
   Each ingot has its own serial, and a slice, 19,998 wafers and a slice, all 400 um with a saw
   loss of 100 um. A parallel import of old records could do this.
3. Wait three seconds, and discard reading 1 of the first ingot, as the technician.

**The right answer.** About 255 ingots are saved, as they are on one connection, and the discard
gets 200 and recalls wafer 3. NOTES.md says that new ingots get 507 from 32 MB short of 70% of the
limit, "so that readings can still be withdrawn". README.md says that corrections and discards go on
for longer than new ingots do.

**What it did.** It saved 363 or 364 ingots, in three runs of three. The discard got 507 `memory`,
and so did a correction. Shipping got 507, as rule 10 asks.

One burst of 400 such requests did the same, in three runs of three. The certificate stayed
`current`, the recalls stayed empty, and the discard still got 507 after a restart with the same
limit. Nothing can be removed, so it takes a larger limit.

| Connections | 1 | 16 | 32 | 64 | 100 | 128 | 200 |
|-|-|-|-|-|-|-|-|
| Ingots saved | 255 | 268 | 283 | 313 | 348 | 363 | 364 |
| The discard | 200 | 200 | 200 | 200 | 507 | 507 | 507 |

Bursts of 5,000-wafer `POST /lots` pass the line too, with 62 saved where 25 are one at a time, but
none of mine blocked the discard. Nor did a burst of 400 ingots with a limit of 1G.

### For the owner to decide

README.md or NOTES.md names each of these gaps. I tried them, and they could hurt a user.
- **A lot can ship with a `current` certificate that shows the wrong purchase order.** Fill an order
  under PO-4417, release a lot, and correct the order to PO-4471. The lot ships with 204 and no
  warning, while its customer sees only PO-4417. There's no draft, so it can't be reissued. The way
  out in NOTES.md, to cancel and fill again, gets 409 if the lot has shipped or the order is closed.
  Should a correction draft amendments?
- **A certificate's reference can change unseen.** A draft shows no reference, and keeps its id
  through a correction. So a manager who read it under PO-4417 releases it under PO-4471. An
  amendment's `changes` don't mention the new reference either, and nothing in the API says who
  corrected it, or when. Should the draft and the `changes` show it?
- **A withdrawal that's refused for memory is forgotten.** After step 3 above, restart with a larger
  limit. The lot of wafer 4 then ships with 204, on the reading that someone tried to discard. Only
  README.md's advice to repeat the withdrawal stops that. Should the service hold such a lot back?

### Also tried, on the built server, with no bug found
- 16,000 random steps against a separate model in exact fractions, with 107 kills: readings, recuts,
  serials, lots, fills, releases, shipments, recalls, references, and each customer's certificates.
- 24 callers at once, through four kills, retrying by idempotency key. No wafer was sold twice, the
  counts and references agreed, and all 2,845 saved writes gave their first reply again.
- Odd references, serials, numbers, limits, ids and cursors. Strangers, customers on staff routes,
  removed people, and an invitation whose admin was removed and then let in again.
- The largest ingot with 2,000 shipped lots, an order of 5,000 lots through to shipping, and lists
  of 22,000 lots. No write that I timed took a second, but for releasing 130 amendments of 5,000
  wafers (1.3 s). Releasing 200 of those got 413, and saved none.
- Data from the build before references could be corrected, which reads the same. A journal that's
  cut in half, and a second server on the same data, are both refused at startup.
