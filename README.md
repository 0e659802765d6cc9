# Certificates Along a Crystal

An HTTP service that issues wafer certificates from measurements along a silicon ingot. Technicians
enter cuts and readings. Each wafer's properties are interpolated between the nearest valid reading
on each side of it. A quality manager releases a certificate for each customer's lot. When a reading
is corrected or discarded, the service drafts amendments to the certificates that used it, and lists
the shipped wafers that no longer qualify. It also keeps customers' orders, picks their wafers, and
counts recalled ones as needed again. NOTES.md has the finer rules.

## Running it

    stet build
    ADMIN_NAME=root ADMIN_PASSWORD='a long password' tmp/main

It listens on `HOST`:`PORT` (127.0.0.1:8080), and saves its data in the folder `DATA` (data/). All
of that is also held in memory, so keep it under half of `STET_MEMORY` (the machine's). In another
shell:

```sh
api() { path=$1; shift; curl -s "127.0.0.1:8080$path" -H "Authorization: Bearer $token" "$@"; echo; }
field() { python3 -c "import json, sys; print(json.load(sys.stdin)['$1'])"; }
token=$(curl -s 127.0.0.1:8080/login --json '{"name":"root","password":"a long password"}' | field token)

# Pieces are numbered from the seed end: 1 and 5 are test slices, and 2 to 4 are wafers.
ingot=$(api /ingots --json '{"serial":"CZ-1","length_um":6000,"cuts":[
  {"kind":"test_slice","thickness_um":800,"saw_loss_um":200},
  {"kind":"wafer","thickness_um":800,"saw_loss_um":200,"count":3},
  {"kind":"test_slice","thickness_um":800,"saw_loss_um":200},
  {"kind":"scrap","thickness_um":1000,"saw_loss_um":0}]}' | field id)
api /ingots/$ingot/readings --json '{"slice":1,"property":"resistivity_ohm_cm","value":10}'
api /ingots/$ingot/readings --json '{"slice":5,"property":"resistivity_ohm_cm","value":14}'

customer=$(api /customers --json '{"name":"Acme"}' | field id)
lot=$(api /lots --json '{"customer":"'$customer'","ingot":"'$ingot'","reference":"PO-1",
  "wafers":[2,3,4],"limits":[{"property":"resistivity_ohm_cm","min":10,"max":20}]}' | field id)
api /lots/$lot/release --json '{"draft":"'$(api /lots/$lot/draft | field id)'"}'
api /lots/$lot/ship -X POST

# This takes wafer 2 below the customer's limit.
api /ingots/$ingot/readings/1/correct --json '{"value":8,"reason":"probe drift"}'
api /recalls
api /lots/$lot/release --json '{"draft":"'$(api /lots/$lot/draft | field id)'"}'
api /certificates  # Revision 2 is current, and revision 1 is superseded.
```

### When a withdrawal can't be saved

**When memory runs short,** new ingots, added pieces, new lots, new orders, fills and shipments get
507 `memory`. Corrections, discards and releases go on for longer, until they get 507 or 503 too.
**On a full disk,** any write may get 507 `full`, and no room is kept for withdrawals. **Behind slow
writes,** one gets 503 after 30 seconds.

While a correction or discard is waiting, and after one has got 507 or 503, shipping any lot of that
ingot gets 409 `withdrawal_unsaved`, which names the reading. That ends when the same reading is
corrected or discarded.

| If it lacked | The way out |
|-|-|
| Time | Send the withdrawal again |
| Disk | Free some space, and send it again. That needs no restart |
| Memory | Restart with a larger `STET_MEMORY`, and send it again before you ship anything |

The limits of this:
- **A restart forgets these holds,** since they couldn't be saved. So after any restart, repeat the
  withdrawals that were refused or unanswered before you ship. Nothing lists them but the refused
  shipments' messages, so keep your own note.
- A hold only stops shipping. The reading stays valid, so its certificates stay `current`, more can
  be released on it, and wafers that have already shipped aren't recalled until it's withdrawn.
- A hold can't be called off. If the reading was right after all, discard it and enter it again, or
  restart.
- A withdrawal holds nothing until all of its request has arrived. Nor does a refused correction to
  the cuts, or a refused new reading.
- An overloaded server may send 503 without checking a request's caller or body. That holds the
  ingot's lots too, if the path names a valid reading.

## Routes

The roles are `customer`, `technician`, `quality_manager` and `admin`. Each may do what those before
it may. A `?` marks an optional field.

| Who | Route | Body, or what it gives |
|-|-|-|
| Anyone | `POST /join` | `code`, `password`. Accepts an invitation |
| | `POST /login` | `name`, `password`. Gives a bearer `token` |
| | `GET /healthz` | |
| Customer | `POST /logout`, `POST /password` | The second takes `old_password`, `password` |
| | `GET /certificates`, `/certificates/:lot/:revision` | Their own. Staff see everyone's |
| Technician | `POST /ingots`, `PUT /ingots/:id` | `serial`, `length_um`, `cuts` |
| | `GET /ingots`, `/ingots/:id` | How each length is accounted for |
| | `GET /ingots/:id/pieces` | Each piece's position, and each wafer's estimates |
| | `POST /ingots/:id/readings` | `slice`, `property`, `value` |
| | `POST /ingots/:id/readings/:number/correct` | `value`, `reason` |
| | `POST /ingots/:id/readings/:number/discard` | `reason` |
| | `GET /ingots/:id/readings` | Every reading, including withdrawn ones |
| | `GET /customers`, `/lots`, `/lots/:id` | |
| | `GET /orders`, `/orders/:id` | Each order, with its counts |
| | `GET /orders/:id/lots` | Its lots in the order made, including canceled ones |
| | `GET /drafts`, `/lots/:id/draft` | What's waiting for release, under which `reference`, and what it changes |
| | `GET /recalls` | Shipped wafers that no longer qualify, and why |
| Quality manager | `POST /customers` | `name` |
| | `POST /lots` | `customer`, `ingot`, `reference`, `wafers`, `limits` |
| | `POST /lots/:id/release` | `draft`, and a `note?` for the customer |
| | `POST /lots/:id/ship`, `/lots/:id/cancel` | |
| | `POST /orders` | `customer`, `reference`, `limits`, `quantity`, `lot_size?` (25) |
| | `POST /orders/:id/fill` | 1 to 10 `ingots`, and `within?`. Gives the order, with `new_lots` |
| | `POST /orders/:id/release` | 1 to 200 `drafts`, and a `note?`. Gives what was `released` |
| | `POST /orders/:id/correct` | `reference`. Gives the order |
| | `POST /orders/:id/close` | |
| Admin | `POST /people` | `name`, `role`, `customer?`. Gives a `code` to hand over |
| | `GET /people`, `DELETE /people/:id` | |

- The properties are `resistivity_ohm_cm`, `oxygen_ppma`, `carbon_ppma` and `lifetime_us`.
- For each limit, a wafer is `in_spec`, `out_of_spec`, or `unbracketed` if it lacks a valid reading
  on one side.
- A certificate's `status` is `current`, `under_review` while an amendment is in draft,
  `superseded`, or `void` if its lot was canceled. Its `notice` says so in words, and
  `superseded_by` is the lot's newest revision.
- An amendment's `changes` compare it with the revision just before it: `dropped_readings`,
  `added_readings`, `moved_readings` whose slices' cuts were corrected, `changed_wafers`, a
  `previous_serial?` and a `previous_reference?`.
- Apart from its surrounding spaces, a new or changed serial may hold only printable ASCII, U+0020
  to U+007E. Any other character gets 400 `bad_serial`, which gives its code point. It gets 409
  `serial_taken` if another ingot has it, ignoring case and surrounding spaces, but `O` and `0`
  still differ. One that an older build saved stays, even if it has other characters or clashes.
- `PUT /ingots/:id` may change sizes anywhere. It may add or remove pieces, or change their kinds,
  only after the last one that has a valid reading or is in a lot that isn't canceled. Otherwise it
  gets 409 `pieces_in_use`, which names that piece.
- A change to readings or cuts responds with its `drafted_lots`, and all of the ingot's `recalls`.
- A list is `{"items", "next"}`. Pass `next` as `?from=`, and `?limit=` for up to 200 items. A page
  of large items may be shorter, so go on until `next` is null.
- An error is `{"error", "message"}`. To retry a write safely, send an `Idempotency-Key` header.
  An invitation's code isn't sent twice, so if a retry gets `already_done`, invite the person again.

## Orders

An order's `quantity` and `lot_size` run from 1 to 5,000. Its counts go by the present readings and
cuts, whether or not an amendment is released:

| Field | Meaning |
|-|-|
| `shipped`, `recalled` | Its shipped wafers that qualify, and those that don't |
| `reserved` | All wafers in its open lots |
| `needed`, `surplus` | How far `shipped` plus `reserved` is below `quantity`, or above it |
| `blocked_lots` | Its open lots that hold a wafer that doesn't qualify. Cancel one and fill again |

- **A fill** goes through the ingots as listed, each from the seed end, and takes every free wafer
  that qualifies until nothing is needed. It gets 200 even if it finds none. Each ingot's picks
  become ordinary lots of `lot_size` or fewer, which show their `order`, until the ingot has 2,000.
  `within` is in the form of `limits`, and narrows only that fill's picks.
- **A release** is all or nothing. It gets 409 `stale_draft`, or else `unqualified_wafers`, with the
  first such draft's place in the list. The store saves at most 64 MiB at once, so split a list that
  gets 413. That takes about 100 or more drafts of 5,000 wafers each.
- **A shipment** that would take `shipped` above `quantity` gets 409 `over_quantity`.
- **A corrected reference** shows on the order, on all of its lots and in their recalls, even if the
  order is closed. Drafts show it too, and are released under it. Certificates that were already
  released keep the old one, and their status, so correct it before you release.
- **A closed order** needs nothing, and filling or closing it gets 409 `order_closed`. Its lots go
  on as before.

## How we know it's right

**Proved of the saved data, whatever route changes it:**
- An ingot's wafers, test slices, scrap and saw losses add up exactly to its length. Its pieces lie
  in the order of their numbers, with no gap or overlap.
- Every valid reading is of a test slice. A lot that isn't canceled holds only wafers, and shares
  none with another such lot. An ingot keeps the number and kind of every piece through the last one
  that has a valid reading or is in such a lot.
- A new or changed serial is printable ASCII, apart from its surrounding spaces, and clashes with no
  other ingot's.
- Unless a lot is canceled, its draft, or its latest certificate if it has no draft, agrees with the
  stored readings. So does every certificate when it's released. That means:
  - Each estimate names the nearest valid reading before the wafer and the nearest after it, by
    piece number, and is within half a millionth of the straight line between them. It's missing
    only if one side has no valid reading.
  - A wafer qualifies exactly when it has an estimate within each of its lot's limits.
- The recalls hold exactly the shipped wafers that don't qualify now.
- A new certificate says what its lot's draft said. It's issued to the lot's customer, under the
  reference that the lot shows at the release. Revisions are numbered from 1, with no gaps.
- Every wafer on a first certificate qualifies. A lot ships only if it has no draft, and every wafer
  on its latest certificate qualifies.
- No shipment leaves its order's `shipped` above its quantity.
- No certificate, customer, ingot, reading, lot or order is removed.
- A certificate and its customer's name never change, and a reading changes only by being withdrawn.
- An order changes only by being closed or by getting a new reference, never both at once. Apart
  from showing that reference, a lot changes only by being shipped or canceled, once.

**Proved of the functions that the handlers call:**
- Each piece of an ingot gets the kind and size that was entered for it. Cuts that add up and keep to
  the size limits aren't refused for their sizes.
- Releasing one lot saves the draft that was named. That releasing several together leaves none of
  them out is only tested.
- A certificate is marked `superseded` exactly when a later revision is stored, and then names the
  newest. Otherwise it's `void` if its lot is canceled, `under_review` if there's a draft, and else
  `current`. One that's `current` agrees with the stored readings.
- Asking for a revision gives its findings as they were released, its lot's limits and its own
  status. Each item of a list has its own status too.
- An amendment's `changes` are empty only if its serial, reference, readings and wafers are all the
  same. On a draft or a certificate, they give `previous_reference` exactly when the revision just
  before it has a different one.
- Given the readings whose withdrawals are waiting or were refused, a shipment's check fails exactly
  when one of them is on its ingot and still valid. Keeping track of those readings, and that
  shipping makes the check, are only tested.
- An order's counts and `blocked_lots` are as the table above says, by its lots and by which of
  their wafers qualify now.
- An order's lots, and their drafts and recalls, show its present reference. A lot that was made by
  hand shows its own.
- A certificate keeps showing the reference that it was issued under, even once its order's has been
  corrected. One from an older build shows the reference that its lot was made with.
- Correcting an order's reference saves the one that was sent. It changes no other order, nothing
  else about a lot or a recall, and no draft or certificate.
- Within one ingot, a fill takes the free wafers nearest the seed end that meet the order's limits
  and `within`. It stops only when it has as many as it wants, or the ingot has no more such wafers
  or no room for more lots. It never takes more than it wants. That it goes through the ingots in
  turn, wants just what's still needed, and makes full lots first is only tested.
- A customer's list has only their own certificates. When they ask for one, the answer or refusal
  doesn't depend on any other customer's rows, or on what a draft says.

**Where the proofs stop.** They trust the store and the HTTP library. They also trust each route to
pass on the real caller and inputs, and to send the answer unchanged. They say nothing of how long a
reply takes, or of a request that panics, which saves nothing. Nor do they say that a withdrawal is
accepted: one that's refused for room or time leaves its reading valid. They hold for data that
this build has kept from the start, and what an older build saved isn't checked against them.

**Checked on every change,** which is refused if one fails:
- Each lot that it touches has a draft exactly when the server's own assessment differs from its
  latest certificate. So no certificate is amended needlessly, and a corrected serial is drafted.
- An order gets new lots only while it's open. They have its customer, reference and limits, are
  within its lot size, and hold only wafers that qualify, and no more in all than it needed.
- Only a manager or an admin releases, and only an admin says who acts for a customer.
- An invitation is recorded under whoever made it.

**Only tested:**
- Against a separate model, on two ingots and two customers: a certificate's serial, positions,
  verdicts, `readings` and `changes`; the `drafted_lots` and `recalls` in replies; that lists leave
  nothing out; and that valid requests are accepted, including cuts that keep the held pieces.
- That no route, id or page cursor tells one customer of another's release, review, amendment,
  recall or cancellation. Customers whose wafers use the same reading do each see it withdrawn.
- Against a second model: that a code lets someone in, with its role and customer, only until it's
  used or replaced, or its invitee or its admin is removed.
- Against a third, on two orders: the lots that each fill makes, which releases and shipments are
  accepted, with their refusals, and that a correction to a reference is accepted at any stage.
- Against a fourth: that lots are held exactly while a reading is valid whose withdrawal was refused
  for the disk or for time, until a restart.
- That a shipment doesn't overtake a withdrawal, behind up to 1,500 fills, or on the built server
  behind more withdrawals than it runs at once.
- The wording of notices, which way a half rounds, what each role may call, which serials clash,
  that old serials still open, that a lot lists no wafer twice, and the size limits.
- Crashes, disk faults, retries and races.
- On the built server: the largest ingot, and that the largest fill, its release and a correction to
  an order of 5,000 lots each take under 10 seconds.
- Also there, on full memory: that shipping stops when new lots do, even in a race with the writes
  that fill it. And that there's still room to amend every wafer of the largest ingot after new
  work has filled it, one request at a time or on 128 connections.
