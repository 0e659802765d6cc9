// Sends the built server more withdrawals than it can run at once, and checks that no lot ships
// past one that it queued or refused. A simulation has room for any number.
import json { Json }
import tasks
import web
import ./support/running {
  Made, add_manager, add_measured_ingot, certify, discard, log_in, lot_form, post, properties, send,
  ship, start, stop,
}

// It has 100 test slices, with 201 wafers between each two, and every reading is 10.
fn add_slow_ingot(api: web.Client, serial: Str) -> Text {
  slice = `{"kind":"test_slice","thickness_um":400,"saw_loss_um":100}`
  run = `{"kind":"wafer","thickness_um":400,"saw_loss_um":100,"count":201}`
  cuts = "{slice},{run},".repeat(99) + slice
  form: Text = "\{\"serial\":\"{serial}\",\"length_um\":9999500,\"cuts\":[{cuts}]}"
  ingot = api.post_json<Made>("/ingots", form).id
  for nth in 0..100 {
    for property in properties {
      reading = json.object().put("slice", 1 + 202 * nth).put("property", property).put("value", 10)
      post(api, "/ingots/{ingot}/readings", reading.finish(), 201)
    }
  }

  ingot
}

data Limit is Json { property: Text, min: Int }

// Only the last limit fails, so a fill estimates every property of every wafer, and takes none.
fn add_unfillable_order(api: web.Client, customer: Str) -> Text {
  limits = properties.map(property => Limit {
    property,
    min: if property == "lifetime_us" { 30 } else { 5 },
  })

  form = json.object().put("customer", customer).put("reference", "PO-1").put("limits", limits)
  api.post_json<Made>("/orders", form.put("quantity", 1).finish()).id
}

fn after<T: Owned>(delay: Duration, call: fn() -> T) -> T {
  _ = tasks.sleep(delay)
  call()
}

fn main() {
  server = start("queue", "256M")
  root = log_in("root")
  api = add_manager(root)
  customer = api.post_json<Made>("/customers", `{"name":"Acme"}`).id
  order = add_unfillable_order(api, customer)
  var stock = List<Text>()
  for at in 0..10 { stock.push(add_slow_ingot(api, "slow-{at}")) }
  from_stock = json.object().put("ingots", stock).finish()

  // With this limit it runs 768 at once, queues about 450 more, and refuses the rest.
  for flood in [900, 1_700] {
    busy = add_measured_ingot(api, "busy-{flood}", 1)
    var ingots = List<Text>(), lots = List<Text>()
    for at in 0..8 {
      ingots.push(add_measured_ingot(api, "{flood}-{at}", 1))
      lots.push(certify(api, lot_form(customer, ingots[at], [2])))
    }

    targets = List.filled(flood, busy) + ingots

    // The server shares its turns among accounts, so root's shipments don't wait for the manager.
    (_, discards, shipments) = tasks.all(
      () => tasks.map_index(12, _ => send(api, "POST", "/orders/{order}/fill", from_stock)),
      () => after(500ms, () => tasks.map(targets, ingot => discard(api, ingot))),
      () => after(6s, () => tasks.map(lots, lot => ship(root, lot).status)),
    )

    last = discards[flood..]
    if last.any(status => status is not 200 | 503) { panic("the discards got {last}") }
    if shipments.any(status => status is not 409 | 503) { panic("the shipments got {shipments}") }
    if lots.any(lot => ship(root, lot).status != 409) { panic("a lot shipped afterward") }
  }

  stop(server)
}
