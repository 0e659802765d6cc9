# Certificates Along a Crystal

An HTTP service that issues wafer certificates from measurements along a silicon ingot. Technicians
enter cuts and readings. Each wafer's properties are interpolated between the nearest valid reading
on each side of it. A quality manager releases a certificate for each customer's lot. When a reading
is corrected or discarded, the service drafts amendments to the certificates that used it, and lists
the shipped wafers that no longer qualify. NOTES.md has the open questions and the finer rules.

## Running it

    stet build
    ADMIN_NAME=root ADMIN_PASSWORD='a long password' tmp/main

It listens on `HOST`:`PORT` (127.0.0.1:8080), and saves its data in the folder `DATA` (data/). All
of that is also held in memory. In another shell:

```sh
api() { path=$1; shift; curl -s "127.0.0.1:8080$path" -H "Authorization: Bearer $token" "$@"; echo; }
field() { python3 -c "import json, sys; print(json.load(sys.stdin)['$1'])"; }
token=$(curl -s 127.0.0.1:8080/login --json '{"name":"root","password":"a long password"}' | field token)

# Pieces are numbered from the seed end: 1 and 5 are test slices, and 2 to 4 are wafers.
ingot=$(api /ingots --json '{"serial":"CZ-1","length_um":6000,"cuts":[
  {"kind":"test_slice","thickness_um":800,"saw_loss_um":200},
  {"kind":"wafer","thickness_um":800,"saw_loss_um":200,"count":3},
  {"kind":"test_slice","thickness_um":800,"saw_loss_um":200},
  {"kind":"scrap","thickness_um":1000,"saw_loss_um":0}]}' | field id)
api /ingots/$ingot/readings --json '{"slice":1,"property":"resistivity_ohm_cm","value":10}'
api /ingots/$ingot/readings --json '{"slice":5,"property":"resistivity_ohm_cm","value":14}'

customer=$(api /customers --json '{"name":"Acme"}' | field id)
lot=$(api /lots --json '{"customer":"'$customer'","ingot":"'$ingot'","reference":"PO-1",
  "wafers":[2,3,4],"limits":[{"property":"resistivity_ohm_cm","min":10,"max":20}]}' | field id)
api /lots/$lot/release --json '{"draft":"'$(api /lots/$lot/draft | field id)'"}'
api /lots/$lot/ship -X POST

# This takes wafer 2 below the customer's limit.
api /ingots/$ingot/readings/1/correct --json '{"value":8,"reason":"probe drift"}'
api /recalls
api /lots/$lot/release --json '{"draft":"'$(api /lots/$lot/draft | field id)'"}'
api /certificates  # Revision 2 is current, and revision 1 is superseded.
```

## Routes

The roles are `customer`, `technician`, `quality_manager` and `admin`. Each may do what those before
it may. A `?` marks an optional field.

| Who | Route | Body, or what it gives |
|-|-|-|
| Anyone | `POST /join` | `code`, `password`. Accepts an invitation |
| | `POST /login` | `name`, `password`. Gives a bearer `token` |
| | `GET /healthz` | |
| Customer | `POST /logout`, `POST /password` | The second takes `old_password`, `password` |
| | `GET /certificates`, `/certificates/:lot/:revision` | Their own. Staff see everyone's |
| Technician | `POST /ingots`, `PUT /ingots/:id` | `serial`, `length_um`, `cuts` |
| | `GET /ingots`, `/ingots/:id` | How each length is accounted for |
| | `GET /ingots/:id/pieces` | Each piece's position, and each wafer's estimates |
| | `POST /ingots/:id/readings` | `slice`, `property`, `value` |
| | `POST /ingots/:id/readings/:number/correct` | `value`, `reason` |
| | `POST /ingots/:id/readings/:number/discard` | `reason` |
| | `GET /ingots/:id/readings` | Every reading, including withdrawn ones |
| | `GET /customers`, `/lots`, `/lots/:id` | |
| | `GET /drafts`, `/lots/:id/draft` | What's waiting for release, and what it changes |
| | `GET /recalls` | Shipped wafers that no longer qualify, and why |
| Quality manager | `POST /customers` | `name` |
| | `POST /lots` | `customer`, `ingot`, `reference`, `wafers`, `limits` |
| | `POST /lots/:id/release` | `draft`, and a `note?` for the customer |
| | `POST /lots/:id/ship`, `/lots/:id/cancel` | |
| Admin | `POST /people` | `name`, `role`, `customer?`. Gives a `code` to hand over |
| | `GET /people`, `DELETE /people/:id` | |

- The properties are `resistivity_ohm_cm`, `oxygen_ppma`, `carbon_ppma` and `lifetime_us`.
- For each limit, a wafer is `in_spec`, `out_of_spec`, or `unbracketed` if it lacks a valid reading
  on one side.
- A certificate's `status` is `current`, `under_review` while an amendment is in draft,
  `superseded`, or `void` if its lot was canceled. Its `notice` says so in words.
- A change to readings or cuts responds with its `drafted_lots`, and all of the ingot's `recalls`.
- A list is `{"items", "next"}`. Pass `next` as `?from=`, and `?limit=` for up to 200 items.
- An error is `{"error", "message"}`. To retry a write safely, send an `Idempotency-Key` header.

## How we know it's right

**Proved, for every input:**
- An ingot's wafers, test slices, scrap and saw losses add up exactly to its length, with no gap or
  overlap. That each piece has the kind and size that was entered is only tested.
- Given an ingot's valid readings, a wafer qualifies exactly when each property in its lot's limits
  has a reading on each side of it, and an estimate within the limit. An estimate lies between the
  two readings that it names. Fetching those readings, and working out how far and on which side
  each is from the wafer, are only tested.
- A release saves the findings of the draft that was named.
- No route changes or removes a released certificate, changes a reading except to withdraw it, or
  changes a lot's customer, wafers or limits.
- A certificate's status is `superseded` exactly when its lot has more certificates than its
  revision number. Numbering them in order is only tested.
- The lookup of a certificate, and the filter on the list, let a customer have only their own. That
  no route goes around them is only tested.

**Checked on every change,** which is refused if one fails:
- Each lot that it touches has a draft exactly when the valid readings give something other than
  its latest certificate, and has just the right wafers recalled. A canceled lot has neither.
- Only a manager or an admin releases, a lot ships only when it's fully certified, and no wafer is
  in two lots that aren't canceled.

**Only tested:** the estimates' values, amendments and recalls, against a separate model; what each
role may call; crashes, disk faults, retries and races; and the largest ingot, on the built server.
