// Sends the built server more withdrawals than it can run at once, and checks that no lot ships
// past one that it queued or refused. A simulation has room for any number.
import tasks
import ./support/largest
import ./support/running {
  add_customer, add_manager, add_measured_ingot, add_order, certify, discard, fill_form, log_in,
  lot_form, send, ship, start, stop,
}

fn after<T: Owned>(delay: Duration, call: fn() -> T) -> T {
  _ = tasks.sleep(delay)
  call()
}

// Sends each flood of discards behind that many slow fills.
pub fn ship_during_floods(fills: Size, floods: [Size]) {
  server = start("queue", "256M")
  root = log_in("root")
  api = add_manager(root)
  customer = add_customer(api)

  // None of the stock qualifies, so each fill is slow, and leaves the next as much to do.
  order = add_order(api, customer, quantity: 1)
  var stock = List<Text>()
  for at in 0..10 { stock.push(largest.add_stock(api, "slow-{at}", lifetime: 9)) }

  for flood in floods {
    busy = add_measured_ingot(api, "busy-{flood}", 1)
    var ingots = List<Text>(), lots = List<Text>()
    for at in 0..8 {
      ingots.push(add_measured_ingot(api, "{flood}-{at}", 1))
      lots.push(certify(api, lot_form(customer, ingots[at], [2])))
    }

    targets = List.filled(flood, busy) + ingots

    // The server shares its turns among accounts, so root's shipments don't wait for the manager.
    // Each looks at the queue every 100 ms, so they're spread out to catch it as it starts to move.
    (_, discards, shipments) = tasks.all(
      () => tasks.map_index(
        fills,
        _ => send(api, "POST", "/orders/{order}/fill", fill_form(stock)),
      ),
      () => after(500ms, () => tasks.map(targets, ingot => discard(api, ingot))),
      () => tasks.map_index(
        lots.size,
        at => after(6s + 12ms * at, () => ship(root, lots[at]).status),
      ),
    )

    last = discards[flood..]
    if last.any(status => status is not 200 | 503) { panic("the discards got {last}") }
    if shipments.any(status => status is not 409 | 503) { panic("the shipments got {shipments}") }
    if lots.any(lot => ship(root, lot).status != 409) { panic("a lot shipped afterward") }
  }

  stop(server)
}

// With its memory limit the server runs 768 at once, queues about 450 more, and refuses the rest.
fn main() { ship_during_floods(fills: 12, floods: [900, 1_700]) }
