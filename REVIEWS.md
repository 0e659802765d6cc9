# Reviews

## 2027-01-08, of c64b465

### Bug: ingots that are entered at the same time take the memory that's kept for withdrawals

**Input.** Start on empty data with `STET_MEMORY=256M`.
1. Enter an ingot of a slice, nine wafers and a slice, and read 10 on piece 1 and 20 on piece 11.
   Make lots of wafer 3 and of wafer 4, for 12 to 17. Release both, and ship the first.
2. As a technician, on 128 connections at once, keep sending `POST /ingots` until each is refused.
   Each ingot has its own serial, and a slice, 19,998 wafers and a slice, all 400 um with a saw
   loss of 100 um. A parallel import of old records could do this.
3. Wait three seconds, and discard reading 1 of the first ingot, as the technician.

**The right answer.** About 255 ingots are saved, as they are on one connection, and the discard
gets 200 and recalls wafer 3. NOTES.md says that new ingots get 507 from 32 MB short of 70% of the
limit, "so that readings can still be withdrawn". README.md says that corrections and discards go on
for longer than new ingots do.

**What it did.** It saved 363 or 364 ingots, in three runs of three. The discard got 507 `memory`,
and so did a correction. Shipping got 507, as rule 10 asks.

One burst of 400 such requests did the same, in three runs of three. The certificate stayed
`current`, the recalls stayed empty, and the discard still got 507 after a restart with the same
limit. Nothing can be removed, so it takes a larger limit.

| Connections | 1 | 16 | 32 | 64 | 100 | 128 | 200 |
|-|-|-|-|-|-|-|-|
| Ingots saved | 255 | 268 | 283 | 313 | 348 | 363 | 364 |
| The discard | 200 | 200 | 200 | 200 | 507 | 507 | 507 |

Bursts of 5,000-wafer `POST /lots` pass the line too, with 62 saved where 25 are one at a time, but
none of mine blocked the discard. Nor did a burst of 400 ingots with a limit of 1G.

### For the owner to decide

README.md or NOTES.md names each of these gaps. I tried them, and they could hurt a user.
- **A lot can ship with a `current` certificate that shows the wrong purchase order.** Fill an order
  under PO-4417, release a lot, and correct the order to PO-4471. The lot ships with 204 and no
  warning, while its customer sees only PO-4417. There's no draft, so it can't be reissued. The way
  out in NOTES.md, to cancel and fill again, gets 409 if the lot has shipped or the order is closed.
  Should a correction draft amendments?
- **A certificate's reference can change unseen.** A draft shows no reference, and keeps its id
  through a correction. So a manager who read it under PO-4417 releases it under PO-4471. An
  amendment's `changes` don't mention the new reference either, and nothing in the API says who
  corrected it, or when. Should the draft and the `changes` show it?
- **A withdrawal that's refused for memory is forgotten.** After step 3 above, restart with a larger
  limit. The lot of wafer 4 then ships with 204, on the reading that someone tried to discard. Only
  README.md's advice to repeat the withdrawal stops that. Should the service hold such a lot back?

### Also tried, on the built server, with no bug found
- 16,000 random steps against a separate model in exact fractions, with 107 kills: readings, recuts,
  serials, lots, fills, releases, shipments, recalls, references, and each customer's certificates.
- 24 callers at once, through four kills, retrying by idempotency key. No wafer was sold twice, the
  counts and references agreed, and all 2,845 saved writes gave their first reply again.
- Odd references, serials, numbers, limits, ids and cursors. Strangers, customers on staff routes,
  removed people, and an invitation whose admin was removed and then let in again.
- The largest ingot with 2,000 shipped lots, an order of 5,000 lots through to shipping, and lists
  of 22,000 lots. No write that I timed took a second, but for releasing 130 amendments of 5,000
  wafers (1.3 s). Releasing 200 of those got 413, and saved none.
- Data from the build before references could be corrected, which reads the same. A journal that's
  cut in half, and a second server on the same data, are both refused at startup.

## 2027-01-08, of 45e0e68

The code hasn't changed since the review above, so its bug and questions are still open. This one
looked at the disk, upgrades from the earliest builds, slow clients and overload.

### Bug 1: on a full disk, lots ship on a reading that can't be withdrawn

**Input.** Start on empty data, with plenty of memory.
1. Enter an ingot of a slice, 1,000 wafers and a slice, and read 10 on piece 1 and 20 on piece 1002.
   Order 1,000 wafers with a minimum of 10, fill the order, and release its 40 lots. Restart.
2. Leave the server little room to write, by `prlimit --pid PID --fsize=94000:`. That's 20 KB more
   than data/state.0 holds.
3. Discard reading 1, as a technician.
4. Ship each lot, as a manager.

**The right answer.** Either the discard is saved and the lots get 409 `not_certified`, or shipping
is refused along with the discard. The owner asked for that when memory is full, in the ticket of
62398d8: "A lot ships on a reading that couldn't be withdrawn". Rule 10 names only memory, but the
harm is the same, and neither README.md nor NOTES.md warns of it for the disk.

**What it did.** The discard got 507 `full`, and so did an admin's. All 40 shipments then got 204,
and the discard got 507 again. The certificate stayed `current`, the recalls stayed empty, and after
a restart the order showed `shipped` 1,000. That was so in three runs of three.

I didn't fill a real disk, but a simulated one did the same. In a scene with 40 such lots made by
hand, replace step 2 by `main_host().edit_disk(disk => { disk.free_bytes = 0 })`. For over a minute,
all five tries of the discard got 507, and all 12 shipments between them got 204. So they did with
5,000 bytes free. With 10,000, the discard was saved.

### Bug 2: data that the first build saved may not open

**Input.** On the build of deb8093, enter one ingot with the serial `CZ-1`, and another with `CZ-1`
followed by a no-break space, U+00A0. Both get 201. Stop it, and start this build on the same data.

**The right answer.** It starts, and both ingots stay. NOTES.md says that "a saved serial stays",
and README.md that one which an older build saved "stays, and may still look like another". The
ticket of 62398d8 says "Saved serials stay and their data still opens".

**What it did.** It exited with 2, since "2 rows of ingots share keys in its unique index serial".
Nothing was lost, and the log names both ingots. It started once I had changed one serial on the old
build. The message of 57783bc foresees this, but README.md and NOTES.md don't. It matters only for
data from before that commit.

### For the owner to decide
- **Under overload, a shipment can overtake a discard that was sent before it.** Send 40 slow fills
  at once, each of which searches ten of the largest ingots for 3 seconds. Then discard a reading of
  a small ingot, and 12 seconds later ship a lot that relies on it. The lot got 204, and the
  discard got 200 only afterward, having waited 29.5 seconds. With 4 fills it waited 13.5 seconds,
  and the shipment was refused. No rule orders calls that overlap, so I don't count this as a bug.
  Should a withdrawal go ahead of waiting fills and shipments?

### Also tried, on the built server, with no bug found
- Data from the builds of deb8093 and 7221ca8, with shipped, canceled and amended lots, and a retry
  across the upgrade. It reads the same, apart from the new `moved_readings`. An unused invitation
  from the first of those gets `bad_code`, and asks for a new one.
- 30 kills and shutdowns during about 1,000 corrections to the largest ingot, with the data behind a
  link. No saved correction was lost, and the recalls had the number of wafers that exact fractions
  give. Replacing the folder while it's in use gets 503, and a flipped bit is refused at startup.
- Filling memory with lots that had no readings yet, and then entering all of those, at 256M, 1G
  and 3G. Also the largest ingot on full memory at 64M, 80M and 128M. A discard worked each time.
- 300 connections of a customer who doesn't read the largest certificate, 900 unfinished logins,
  200 unfinished 4 MB bodies, and 100 callers who hang up while their writes wait. Shipping went on.
- Every page of the lists, with 50 of the largest ingots, 200 orders and 20,100 certificates.
- People's names that differ by case or spaces, 40 KB ids, and repeated or misspelled fields.
