# Certificates Along a Crystal

This is an HTTP service for a company that grows silicon crystals and sells the wafers cut from
them. Only a few slices of each crystal are measured, so the service estimates each wafer's
properties from those, and issues certificates to customers. When a measurement turns out to be
wrong, it finds the certificates that have to be amended, and the shipped wafers that are no longer
good enough.

## How it works

1. A technician enters an **ingot**, which is one crystal, with its serial and its **cuts**. Those
   divide it into **pieces**, which are wafers, test slices and scrap, numbered from the seed end.
2. The technician enters **readings** of the test slices. A wafer's **estimate** lies on the
   straight line between the nearest valid reading on each side of it.
3. A quality manager sets wafers of one ingot aside for a customer, as a **lot**. A lot has the
   customer's **limits**, and a **reference** such as a purchase order's number. A wafer
   **qualifies** if it has an estimate within each limit.
4. The service writes a **draft** of the lot's certificate, which only staff can see. The manager
   **releases** it as revision 1, and then the customer can read it and the lot can ship.
5. A technician may **withdraw** a reading, by correcting or discarding it. The service then drafts
   an **amendment** to each certificate that used it, for the manager to release as the next
   revision. It also lists each shipped wafer that no longer qualifies, as a **recall**.

The manager can also enter a customer's **order**, and **fill** it, which has the service pick the
wafers and make the lots.

## Running it

Build the server and start it. These two settings create its first admin.

    stet build
    ADMIN_NAME=root ADMIN_PASSWORD='a long password' tmp/main

It listens on `HOST`:`PORT` (127.0.0.1:8080), and saves its data in the folder `DATA` (data/). In
another shell, this example certifies and ships a lot, corrects a reading, and amends the
certificate. It needs curl and Python 3.

```sh
api() { path=$1; shift; curl -s "127.0.0.1:8080$path" -H "Authorization: Bearer $token" "$@"; echo; }
field() { python3 -c "import json, sys; print(json.load(sys.stdin)['$1'])"; }
token=$(curl -s 127.0.0.1:8080/login --json '{"name":"root","password":"a long password"}' | field token)

# Pieces are numbered from the seed end: 1 and 5 are test slices, and 2 to 4 are wafers.
ingot=$(api /ingots --json '{"serial":"CZ-1","length_um":6000,"cuts":[
  {"kind":"test_slice","thickness_um":800,"saw_loss_um":200},
  {"kind":"wafer","thickness_um":800,"saw_loss_um":200,"count":3},
  {"kind":"test_slice","thickness_um":800,"saw_loss_um":200},
  {"kind":"scrap","thickness_um":1000,"saw_loss_um":0}]}' | field id)
api /ingots/$ingot/readings --json '{"slice":1,"property":"resistivity_ohm_cm","value":10}'
api /ingots/$ingot/readings --json '{"slice":5,"property":"resistivity_ohm_cm","value":14}'

customer=$(api /customers --json '{"name":"Acme"}' | field id)
lot=$(api /lots --json '{"customer":"'$customer'","ingot":"'$ingot'","reference":"PO-1",
  "wafers":[2,3,4],"limits":[{"property":"resistivity_ohm_cm","min":10,"max":20}]}' | field id)
api /lots/$lot/release --json '{"draft":"'$(api /lots/$lot/draft | field id)'"}'
api /lots/$lot/ship -X POST

# This takes wafer 2 below the customer's limit.
api /ingots/$ingot/readings/1/correct --json '{"value":8,"reason":"probe drift"}'
api /recalls
api /lots/$lot/release --json '{"draft":"'$(api /lots/$lot/draft | field id)'"}'
api /certificates  # Revision 2 is current, and revision 1 is superseded.
```

## Roles and routes

The roles are `customer`, `technician`, `quality_manager` and `admin`. Each may do what those before
it may. An admin invites each person, and hands them a code to join with. A `?` marks an optional
field.

| Who | Route | Body, or what it gives |
|-|-|-|
| Anyone | `POST /join` | `code`, `password`. Accepts an invitation |
| | `POST /login` | `name`, `password`. Gives a bearer `token` |
| | `GET /healthz` | |
| Customer | `POST /logout`, `POST /password` | The second takes `old_password`, `password` |
| | `GET /certificates`, `/certificates/:lot/:revision` | Their own. Staff see everyone's |
| Technician | `POST /ingots`, `PUT /ingots/:id` | `serial`, `length_um`, `cuts` |
| | `GET /ingots`, `/ingots/:id` | How each length is accounted for |
| | `GET /ingots/:id/pieces` | Each piece's position, and each wafer's estimates |
| | `POST /ingots/:id/readings` | `slice`, `property`, `value` |
| | `POST /ingots/:id/readings/:number/correct` | `value`, `reason` |
| | `POST /ingots/:id/readings/:number/discard` | `reason` |
| | `GET /ingots/:id/readings` | Every reading, including withdrawn ones |
| | `GET /customers`, `/lots`, `/lots/:id` | |
| | `GET /orders`, `/orders/:id` | Each order, with its counts |
| | `GET /orders/:id/lots` | Its lots in the order made, including canceled ones |
| | `GET /drafts`, `/lots/:id/draft` | What's waiting for release, under which `reference`, and what it changes |
| | `GET /recalls` | Shipped wafers that no longer qualify, and why |
| Quality manager | `POST /customers` | `name` |
| | `POST /lots` | `customer`, `ingot`, `reference`, `wafers`, `limits` |
| | `POST /lots/:id/release` | `draft`, and a `note?` for the customer |
| | `POST /lots/:id/ship`, `/lots/:id/cancel` | |
| | `POST /orders` | `customer`, `reference`, `limits`, `quantity`, `lot_size?` (25) |
| | `POST /orders/:id/fill` | 1 to 10 `ingots`, and `within?`. Gives the order, with `new_lots` |
| | `POST /orders/:id/release` | 1 to 200 `drafts`, and a `note?`. Gives what was `released` |
| | `POST /orders/:id/correct` | `reference`. Gives the order |
| | `POST /orders/:id/close` | |
| Admin | `POST /people` | `name`, `role`, `customer?`. Gives a `code` to hand over |
| | `GET /people`, `DELETE /people/:id` | |

A list is `{"items", "next"}`. Pass `next` as `?from=`, and `?limit=` for up to 200 items. A page of
large items may be shorter, so go on until `next` is null.

An error is `{"error", "message"}`. To retry a write safely, send an `Idempotency-Key` header. An
invitation's code isn't sent twice, so if a retry gets `already_done`, invite the person again.

## Ingots and readings

- The properties are `resistivity_ohm_cm`, `oxygen_ppma`, `carbon_ppma` and `lifetime_us`.
- Apart from its surrounding spaces, a new or changed serial may hold only printable ASCII, U+0020
  to U+007E. Otherwise it gets 400 `bad_serial`, with the code point of the first other character.
  It gets 409 `serial_taken` if another ingot has it, ignoring case and surrounding spaces, but `O`
  and `0` still differ. A serial that an older build saved stays, and corrected cuts may repeat it
  exactly, even if it has other characters or clashes.
- `PUT /ingots/:id` corrects the cuts, and may change sizes anywhere. A piece is **held** while it
  has a valid reading, or is in a lot that isn't canceled. Pieces may be added, removed or changed
  in kind only after the last held one. Otherwise the request gets 409 `pieces_in_use`, which names
  that piece. So you can enter an uncut remainder as scrap, and cut it later.
- A change to readings or cuts responds with its `drafted_lots`, and all of the ingot's `recalls`.

## Certificates

- For each limit, a wafer is `in_spec`, `out_of_spec`, or `unbracketed` if it lacks a valid reading
  on one side.
- A certificate's `status` is `current`, `under_review` while an amendment is in draft,
  `superseded`, or `void` if its lot was canceled. Its `notice` says so in words, and
  `superseded_by` is the lot's newest revision.
- An amendment's `changes` compare it with the revision just before it. They list
  `dropped_readings`, `added_readings`, `moved_readings` whose slices' cuts were corrected, and
  `changed_wafers`. They give `previous_serial` and `previous_reference` only if those differ.
- A lot ships whole, and only with a current certificate on which every wafer qualifies. To drop a
  wafer or change a limit, cancel the lot and make another.

## Orders

An order's `quantity` and `lot_size` run from 1 to 5,000. Its counts go by the present readings and
cuts, whether or not an amendment is released:

| Field | Meaning |
|-|-|
| `shipped`, `recalled` | Its shipped wafers that qualify, and those that don't |
| `reserved` | All wafers in its open lots |
| `needed`, `surplus` | How far `shipped` plus `reserved` is below `quantity`, or above it |
| `blocked_lots` | Its open lots that hold a wafer that doesn't qualify. Cancel one and fill again |

- **A fill** goes through the ingots as listed, each from the seed end, and takes every free wafer
  that qualifies until nothing is needed. It gets 200 even if it finds none. Each ingot's picks
  become ordinary lots of `lot_size` or fewer, which show their `order`, until the ingot has 2,000.
  `within` is in the form of `limits`, and narrows only that fill's picks.
- **A release** is all or nothing. It gets 409 `stale_draft`, or else `unqualified_wafers`, with the
  first such draft's place in the list. The store saves at most 64 MiB at once, so split a list that
  gets 413. That takes about 100 or more drafts of 5,000 wafers each.
- **A shipment** that would take `shipped` above `quantity` gets 409 `over_quantity`.
- **A corrected reference** shows on the order, on all of its lots and in their recalls, even if the
  order is closed. Drafts keep their ids, show it too, and are released under it. Certificates that
  were already released keep the old one, and their lots can still ship, since no amendment is
  drafted. So correct it before you release.
- **A closed order** needs nothing, and filling or closing it gets 409 `order_closed`. Its lots go
  on as before.

## Limits, and the ways out

An ingot may be 10 m long, with 20,000 pieces, 100 test slices and 2,000 lots that aren't canceled.
A lot may have 5,000 wafers.

### Memory, disk and time

All of the data is also kept in memory, and there's no quota, so keep it under half of
`STET_MEMORY`, which by default is the machine's memory. The largest ingot takes 0.6 MB, and each
revision of the largest lot about 1 MB.

- **When memory runs short,** new ingots, added pieces, new lots, new orders, fills and shipments
  get 507 `memory`. That starts 32 MB short of 70% of the limit, and lasts until 8 MB more is free
  or the server restarts. Other writes, such as withdrawals and releases, go on until 75%, and then
  get 507 or 503 too. Restart with a larger limit.
- **Under a small memory limit,** many very large requests at once may get 500 or 503. Send fewer at
  a time, or raise the limit.
- **On a full disk,** any write may get 507 `full`, and no room is kept for withdrawals.
- **Behind slow writes,** a write gets 503 after 30 seconds.

### When a withdrawal can't be saved

A withdrawal is **unsaved** while it's waiting, and after it has got 507 or 503 or been stopped
partway. Shipping any lot of that ingot then gets 409 `withdrawal_unsaved`, which names the reading,
whether or not the lot uses it. That ends when the same reading is corrected or discarded.

| If it lacked | The way out |
|-|-|
| Time | Send the withdrawal again |
| Disk | Free some space, and send it again. That needs no restart |
| Memory | Restart with a larger `STET_MEMORY`, and send it again before you ship anything |

This protection has limits:
- **A restart forgets unsaved withdrawals.** So after any restart, repeat those that were refused or
  unanswered before you ship. Nothing lists them but the refused shipments' messages, so keep your
  own note.
- It only stops shipping. The reading stays valid, so its certificates stay `current`, more can be
  released on it, and wafers that have already shipped aren't recalled until it's withdrawn.
- An unsaved withdrawal can't be called off. If the reading was right after all, discard it and
  enter it again, or restart.
- A withdrawal stops nothing until all of its request has arrived. A refused correction to the cuts,
  or a refused new reading, stops nothing at all.
- An overloaded server may send 503 without checking a request's caller or body. That counts as an
  unsaved withdrawal too, if the path names a valid reading.

## What's proved, and what's only tested

A proof covers every input, and a test only those that it tries. `stet prove --thorough` checks the
proofs, and `stet test --thorough --scripts` runs the tests. NOTES.md lists the rules that must
always hold, and the finer ones that this page leaves out.

**Proved of the saved data, whatever route changes it:**
- An ingot's wafers, test slices, scrap and saw losses add up exactly to its length. Its pieces lie
  in the order of their numbers, with no gap or overlap.
- Every valid reading is of a test slice. A lot that isn't canceled holds only wafers, and shares
  none with another such lot. An ingot keeps the number and kind of every piece through the last
  held one.
- A new or changed serial is printable ASCII, apart from its surrounding spaces, and clashes with no
  other ingot's.
- Unless a lot is canceled, its draft, or its latest certificate if it has no draft, agrees with the
  stored readings. So does every certificate when it's released. That means:
  - Each estimate names the nearest valid reading before the wafer and the nearest after it, by
    piece number, and is within half a millionth of the straight line between them. It's missing
    only if one side has no valid reading.
  - A wafer qualifies exactly when it has an estimate within each of its lot's limits.
- The recalls hold exactly the shipped wafers that don't qualify now.
- A new certificate says what its lot's draft said. It's issued to the lot's customer, under the
  reference that the lot shows at the release. Revisions are numbered from 1, with no gaps.
- Every wafer on a first certificate qualifies. A lot ships only if it has no draft, and every wafer
  on its latest certificate qualifies.
- No shipment leaves its order's `shipped` above its quantity.
- No certificate, customer, ingot, reading, lot or order is removed.
- A certificate and its customer's name never change, and a reading changes only by being withdrawn.
- An order changes only by being closed or by getting a new reference, never both at once. Apart
  from showing that reference, a lot changes only by being shipped or canceled, once.

**Proved of the functions that the handlers call:**
- Each piece of an ingot gets the kind and size that was entered for it. Cuts that add up and keep
  to the size limits aren't refused for their sizes.
- Releasing one lot saves the draft that was named. That releasing several together leaves none of
  them out is only tested.
- A certificate is marked `superseded` exactly when a later revision is stored, and then names the
  newest. Otherwise it's `void` if its lot is canceled, `under_review` if there's a draft, and else
  `current`. One that's `current` agrees with the stored readings.
- Asking for a revision gives its findings as they were released, its lot's limits and its own
  status. Each item of a list has its own status too.
- An amendment's `changes` are empty only if its serial, reference, readings and wafers are all the
  same. On a draft or a certificate, they give `previous_reference` exactly when the revision just
  before it has a different one.
- Given the readings whose withdrawals are unsaved, a shipment's check fails exactly when one of
  them is on its ingot and still valid. Keeping track of those readings, and that shipping makes the
  check, are only tested.
- An order's counts and `blocked_lots` are as the table under Orders says, by its lots and by which
  of their wafers qualify now.
- An order's lots, and their drafts and recalls, show its present reference. A lot that was made by
  hand shows its own.
- A certificate keeps showing the reference that it was issued under, even once its order's has been
  corrected. One from an older build shows the reference that its lot was made with.
- Correcting an order's reference saves the one that was sent. It changes no other order, nothing
  else about a lot or a recall, and no draft or certificate.
- Within one ingot, a fill takes the free wafers nearest the seed end that meet the order's limits
  and `within`. It stops only when it has as many as it wants, or the ingot has no more such wafers
  or no room for more lots. It never takes more than it wants. That it goes through the ingots in
  turn, wants just what's still needed, and makes full lots first is only tested.
- A customer's list has only their own certificates. When they ask for one, the answer or refusal
  doesn't depend on any other customer's rows, or on what a draft says.

**Where the proofs stop.** They trust the store and the HTTP library. They also trust each route to
pass on the real caller and inputs, and to send the answer unchanged. They say nothing of how long a
reply takes, or of a request that panics, which saves nothing. Nor do they say that a withdrawal is
accepted: one that's refused for room or time leaves its reading valid. They hold for data that
this build has kept from the start, and what an older build saved isn't checked against them.

**Checked on every change,** which is refused if one fails:
- Each lot that it touches has a draft exactly when the server's own assessment differs from its
  latest certificate. So no certificate is amended needlessly, and a corrected serial is drafted.
- An order gets new lots only while it's open. They have its customer, reference and limits, are
  within its lot size, and hold only wafers that qualify, and no more in all than it needed.
- Only a manager or an admin releases, and only an admin says who acts for a customer.
- An invitation is recorded under whoever made it.

**Only tested:**
- Generated histories on two ingots and two customers are compared with a separate model. That
  covers a certificate's serial, positions, verdicts, `readings` and `changes`, and the
  `drafted_lots` and `recalls` in replies. It also checks that lists leave nothing out, and that
  valid requests are accepted, including cuts that keep the held pieces.
- A second model checks that a code lets someone in, with its role and customer, only until it's
  used or replaced, or its invitee or its admin is removed.
- A third, on two orders, checks the lots that each fill makes, which releases and shipments are
  accepted, with their refusals, and that a correction to a reference is accepted at any stage.
- A fourth checks that lots are stopped exactly while a reading is valid whose withdrawal was
  refused for the disk or for time, until a restart.
- No route, id or page cursor tells one customer of another's release, review, amendment, recall or
  cancellation. Customers whose wafers use the same reading do each see it withdrawn.
- A shipment doesn't overtake a withdrawal behind up to 1,500 fills. Nor does it on the built
  server, behind more withdrawals than that runs at once. The server can't see that queue, so it
  relies on timing there.
- Plain tests cover the wording of notices, which way a half rounds, what each role may call, which
  serials clash, that old serials still open, that a lot lists no wafer twice, and the size limits.
- Simulations try crashes, disk faults, retries and races.
- The built server is run on the largest ingot. The largest fill, its release and a correction to an
  order of 5,000 lots each have to take under 10 seconds.
- It's also run on full memory. Shipping has to stop when new lots do, even in a race with the
  writes that fill it. And there still has to be room to amend every wafer of the largest ingot
  after new work has filled it, one request at a time or on 128 connections.
