// Fills the built server's memory, and checks that bad readings can still be withdrawn and their
// customers told, or else that nothing ships. A simulation has no memory limit.
import json { Json }
import tasks
import web
import ./support/new_work { Prepared, Work }
import ./support/running {
  Filled, Made, Outcome, add_customer, add_manager, add_measured_ingot, add_order, certify, discard,
  fill_form, fill_order, ingot_form, largest_lot, log_in, lot_form, most_wafers, order_form, post,
  quarter, release, send, ship, start, stop, try_release,
}

data Marked is Json { status: Text }
data Signed { at: Moment }
data Staged is Json { stage: Text, closed: Signed? }
data Withdrawal { entered: Signed }
data Reading { withdrawal: Withdrawal? }
data Readings is Json { items: List<Reading> }

fn next_lot(customer: Str, ingot: Str, edit unsold: List<Int>) -> Text {
  lot_form(customer, ingot, [unsold.pop() else panic("there's a wafer for every try")])
}

fn check_no_room_to_ship(api: web.Client, lot: Str, key: Str? = none) {
  outcome = ship(api, lot, key)
  if outcome.status != 507 or outcome.error != "memory" {
    panic("shipping on full memory got {outcome.status}")
  }

  if api.get_json<Staged>("/lots/{lot}").stage != "open" { panic("a refused shipment was saved") }
}

// Makes up to that many calls, and returns how many were saved before one was refused.
fn until_full(tries: Size, add: fn(Int) -> Outcome) -> Int {
  for saved in 0..tries {
    status = add(saved).status
    if status == 507 { return saved }
    if status is not 200 | 201 { panic("new work got {status}") }
  }

  panic("memory never filled")
}

// Sends each kind of new work, one request at a time, until it's refused.
fn use_up_memory(api: web.Client, customer: Str) {
  var batches = List<List<Prepared>>()
  for work in Work.all {
    batches.push(new_work.prepare(api, customer, [work], work.tries))
  }

  for batch in batches {
    saved = until_full(batch.size, at => batch[at].send(api))
    if batch[0].work is :ingot and saved < 150 { panic("there was room for only {saved} ingots") }
  }
}

// Corrects a reading under the largest lot, and releases its amendment. Returns false if there
// wasn't the memory for both. `round` counts these from 0.
fn amend(api: web.Client, ingot: Str, lot: Str, round: Int) -> Bool {
  form = json.object().put("value", 11 + round).put("reason", "drift").finish()
  var outcome = send(api, "POST", "/ingots/{ingot}/readings/{8 + round}/correct", form)
  if outcome.status == 201 { outcome = try_release(api, lot) }
  if outcome.status is not 201 | 507 { panic("an amendment got {outcome.status}") }
  outcome.status == 201
}

fn new_work_leaves_room_for_amendments() {
  server = start("new-work")
  api = add_manager(log_in("root"))
  customer = add_customer(api)
  ingot = add_measured_ingot(api, "CZ-1", most_wafers)
  var lots = List<Text>()
  for at in 0..4 {
    lots.push(api.post_json<Made>("/lots", lot_form(customer, ingot, quarter(at))).id)
  }

  for lot in lots { release(api, lot) }
  for lot in lots[1..] { post(api, "/lots/{lot}/ship", "", 204) }
  use_up_memory(api, customer)

  post(api, "/ingots/{ingot}/readings/1/discard", `{"reason":"cracked"}`, 200)
  post(api, "/ingots/{ingot}/readings/2/correct", `{"value":9,"reason":"drift"}`, 201)
  renamed = send(api, "PUT", "/ingots/{ingot}", ingot_form("CZ-2", most_wafers))
  if renamed.status != 200 { panic("a corrected serial got {renamed.status}") }
  post(api, "/lots/{lots[0]}/ship", "", 409)
  post(api, "/lots/{lots[0]}/cancel", "", 204)
  for lot in lots[1..] { release(api, lot) }

  statuses = lots.map(lot => api.get_json<Marked>("/certificates/{lot}/1").status)
  if statuses != ["void", "superseded", "superseded", "superseded"] {
    panic("a customer wasn't told")
  }

  stop(server)
}

fn shipping_waits_for_a_larger_limit() {
  var server = start("shipping", "128M")
  api = add_manager(log_in("root"))
  customer = add_customer(api)
  ingot = add_measured_ingot(api, "CZ-1", 3)
  shipped = certify(api, lot_form(customer, ingot, [2]))
  waiting = certify(api, lot_form(customer, ingot, [3]))
  unreleased = api.post_json<Made>("/lots", lot_form(customer, ingot, [4])).id
  if ship(api, shipped, "first").status != 204 { panic("a lot didn't ship") }

  var large = List<Text>()
  for at in 0..15 {
    large.push(add_measured_ingot(api, "large-{at}", most_wafers))
  }

  _ = until_full(
    4 * large.size,
    at => send(api, "POST", "/lots", lot_form(customer, large[at / 4], quarter(at % 4))),
  )

  // The store frees a few megabytes of its own in the seconds after a write.
  for _ in 0..20 {
    check_no_room_to_ship(api, waiting, "second")
    _ = tasks.sleep(100ms)
  }

  for (lot, refusal) in [(unreleased, "not_certified"), (shipped, "lot_closed")] {
    outcome = ship(api, lot)
    if outcome.status != 409 or outcome.error != refusal { panic("{refusal} got {outcome.status}") }
  }

  post(api, "/lots/unknown/ship", "", 404)
  if ship(api, shipped, "first").status != 204 { panic("a retry didn't get its first reply") }

  stop(server)
  server = start("shipping", "256M")
  if ship(api, waiting, "second").status != 204 { panic("a larger limit didn't let a lot ship") }
  stop(server)
}

// Fills memory a megabyte at a time, and at each level has a manager and an admin try to ship.
fn amendments_alone_stop_shipping() {
  server = start("amendments")
  shippers = [add_manager(log_in("root")), log_in("root")]
  api = shippers[0]
  customer = add_customer(api)
  small = add_measured_ingot(api, "small", 1_500)
  var waiting = List<Text>(), unsold = List.filled_by(1_500, at => 2 + at)
  for _ in 0..500 {
    waiting.push(certify(api, next_lot(customer, small, edit unsold)))
  }

  large = add_measured_ingot(api, "large", largest_lot)
  amended = certify(api, lot_form(customer, large, quarter(0)))

  var round = 0
  while amend(api, large, amended, round) {
    round += 1
    for shipper in shippers {
      lot = waiting.pop() else panic("memory never filled")

      // Memory may cross the line at the shipment itself, so a new lot is tried on each side of it.
      before = send(shipper, "POST", "/lots", next_lot(customer, small, edit unsold)).status
      shipped = ship(shipper, lot).status
      after = send(shipper, "POST", "/lots", next_lot(customer, small, edit unsold)).status
      if (before, shipped, after) is not (201, 204, _)
          | (_, 204, 201)
          | (507, 507, _)
          | (_, 507, 507) {
        panic("shipping got {shipped}, between new lots that got {before} and {after}")
      }
    }
  }

  for shipper in shippers { check_no_room_to_ship(shipper, waiting[0]) }
  stop(server)
}

// There's room when these shipments arrive, but the discards that are ahead of them use it all up.
fn shipments_race_with_the_discards_that_fill_memory() {
  server = start("race", "192M")
  api = add_manager(log_in("root"))
  customer = add_customer(api)
  small = add_measured_ingot(api, "small", 8)
  var waiting = List<Text>(), large = List<Text>()
  for at in 0..8 {
    waiting.push(certify(api, lot_form(customer, small, [2 + at])))
  }

  for at in 0..13 {
    ingot = add_measured_ingot(api, "large-{at}", most_wafers)
    for nth in 0..4 {
      lot = certify(api, lot_form(customer, ingot, quarter(nth)))
      post(api, "/lots/{lot}/ship", "", 204)
    }

    large.push(ingot)
  }

  (discards, shipments) = tasks.all(
    () => tasks.map(large, ingot => discard(api, ingot)),
    () => tasks.map_index(waiting.size, at => {
      _ = tasks.sleep(50ms * at)
      ship(api, waiting[at]).status
    }),
  )

  // The server library may answer 503 to a change that runs out of memory partway through.
  if discards.any(status => status is not 200 | 503 | 507) { panic("the discards got {discards}") }
  repeats = large.map(ingot => discard(api, ingot))
  if not repeats.any(status => status is 503 | 507) { panic("memory never filled") }

  var last_withdrawal = Moment.epoch()
  for ingot in large {
    readings = api.get_json<Readings>("/ingots/{ingot}/readings").items
    last_withdrawal = max(last_withdrawal, (readings[0].withdrawal else continue).entered.at)
  }

  // Any lot that shipped did so while there was still room for a withdrawal.
  for at, lot in waiting {
    match (shipments[at], api.get_json<Staged>("/lots/{lot}").closed) {
      (204, some(closed)) => if closed.at >= last_withdrawal {
        panic("a lot shipped on full memory")
      }
      (507, none) => {}
      else => panic("a shipment got {shipments[at]}")
    }
  }

  stop(server)
}

// Fills the order with one lot, and releases its certificate. Returns the lot's id.
fn certify_for(api: web.Client, order: Str, ingot: Str) -> Text {
  lot = api.post_json<Filled>("/orders/{order}/fill", fill_form([ingot])).new_lots[0]
  release(api, lot)
  lot
}

// There's room when these fills arrive, but not for all of them.
fn a_burst_of_fills_leaves_room_for_amendments() {
  server = start("fills", "128M")
  api = add_manager(log_in("root"))
  customer = add_customer(api)
  (first, second) = (add_measured_ingot(api, "A", 1), add_measured_ingot(api, "B", 3))
  order = add_order(api, customer, 1)
  post(api, "/lots/{certify_for(api, order, first)}/ship", "", 204)
  _ = discard(api, first)
  spare = certify_for(api, order, second)
  post(
    api,
    "/ingots/{first}/readings",
    `{"slice":1,"property":"resistivity_ohm_cm","value":10}`,
    201,
  )
  keyed = add_order(api, customer, 1)
  saved = fill_order(api, keyed, second, "first")

  var orders = List<Text>(), stock = List<Text>()
  for at in 0..60 {
    orders.push(add_order(api, customer, largest_lot))
    stock.push(add_measured_ingot(api, "stock-{at}", largest_lot))
  }

  fills = tasks.map_index(orders.size, at => fill_order(api, orders[at], stock[at]).status)
  if Set.of(fills) != Set.of([200, 507]) { panic("the fills got {fills}") }
  for refused in [
    send(api, "POST", "/lots", lot_form(customer, second, [4])),
    send(api, "POST", "/orders", order_form(customer, 1)),
    fill_order(api, keyed, second, "second"),
  ] {
    if refused.status != 507 or refused.error != "memory" { panic("new work got {refused.status}") }
  }

  if saved.status != 200 or fill_order(api, keyed, second, "first") != saved {
    panic("a retry didn't get its first reply")
  }

  if ship(api, spare).error != "over_quantity" { panic("over_quantity didn't come before 507") }
  filled = stock[fills.find(200) else panic("some fills were saved")]
  if discard(api, filled) != 200 { panic("the fills left no room for a discard") }
  post(api, "/orders/{order}/correct", `{"reference":"PO-2"}`, 200)
  post(api, "/orders/{order}/close", "", 204)
  stop(server)
}

fn main() {
  new_work_leaves_room_for_amendments()
  amendments_alone_stop_shipping()
  shipping_waits_for_a_larger_limit()
  shipments_race_with_the_discards_that_fill_memory()
  a_burst_of_fills_leaves_room_for_amendments()
}
