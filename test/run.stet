// Checks the built server, for what a simulation can't show: real sockets and files, and the
// largest ingot and order that the limits allow.
import exec
import json { Json }
import web
import ./support/largest
import ./support/running {
  Filled, Made, add_customer, add_order, certify, fill_form, largest_lot, log_in, lot_form, measure,
  most_pieces, post, send, start_with, stop,
}

data Recall { wafers: List<Int> }
data Impact is Json { drafted_lots: List<Text>, recalls: List<Recall> }
data Wafer { qualifies: Bool }
data Findings is Json { wafers: List<Wafer> }
data Released is Json { released: List<json.RawJson> }
data Page is Json { items: List<json.RawJson>, next: Text? }
data Referenced is Json { reference: Text }

const lot_count = 2_000

// Resistivity is read only at the two ends, so every wafer depends on reading 1.
fn sloping_value(slice: Int, property: Str) -> Int? {
  is_end = slice == 1 or slice == most_pieces
  if is_end or property != "resistivity_ohm_cm" { 100_000 - slice } else { none }
}

// Certifies and ships the most lots allowed. The first three are of the largest size.
fn ship_all(api: web.Client, ingot: Str) {
  customer = add_customer(api)
  var unsold =
    List.filled_by(most_pieces, at => at + 1).filter(piece => not largest.is_slice(piece))
  for made in 0..lot_count {
    size = if made < 3 { largest_lot } else { unsold.size / (lot_count - made) }
    lot = certify(api, lot_form(customer, ingot, unsold.split_off(unsold.size - size)))
    post(api, "/lots/{lot}/ship", "", 204)
  }
}

fn all_items(api: web.Client, list: Url) -> List<json.RawJson> {
  var items = List<json.RawJson>(), from = ""
  loop {
    page = api.get_json<Page>("{list}?limit=200&from={from}")
    items.extend(page.items)
    from = page.next else return items
  }
}

fn post_promptly<T: Json + Owned>(api: web.Client, path: Url, body: Str) -> T {
  began = Clock.monotonic()
  reply = api.post_json<T>(path, body)
  took = Clock.monotonic() - began
  if took > 10s { panic("{path} took {took}") }
  reply
}

// Only the last ingot's wafers qualify.
fn fill_largest_orders(api: web.Client) {
  customer = add_customer(api)
  var ingots = List<Text>()
  for nth in 1..=10 {
    ingots.push(largest.add_stock(api, "stock-{nth}", lifetime: nth))
  }

  // The second order gets the last 1,800 lots that the ingot has room for.
  for (lot_size, lots) in [(25, 200), (1, 1_800)] {
    order = add_order(api, customer, quantity: 5_000, lot_size: lot_size)
    filled = post_promptly<Filled>(api, "/orders/{order}/fill", fill_form(ingots))
    if filled.new_lots.size != lots or filled.reserved != lots * lot_size {
      panic("a fill is wrong")
    }

    var drafts = List<Text>()
    for lot in filled.new_lots[..200] { drafts.push(api.get_json<Made>("/lots/{lot}").draft) }
    together = json.object().put("drafts", drafts).put("note", "n".repeat(2_000)).finish()
    released = post_promptly<Released>(api, "/orders/{order}/release", together).released
    if released.size != 200 { panic("a draft wasn't released") }
  }
}

// Each of the three ingots has room for 2,000 of the order's lots.
fn correct_largest_order(api: web.Client) {
  customer = add_customer(api)
  var ingots = List<Text>()
  for nth in 1..=3 {
    ingots.push(largest.add_stock(api, "spare-{nth}", lifetime: 10))
  }

  order = add_order(api, customer, quantity: 5_000, lot_size: 1)
  _ = post_promptly<Filled>(api, "/orders/{order}/fill", fill_form(ingots))
  corrected = Referenced { reference: "r".repeat(200) }
  _ = post_promptly<Referenced>(api, "/orders/{order}/correct", json.encode(corrected))

  lots = all_items(api, "/orders/{order}/lots")
  if lots.count(lot => lot.decode<Referenced>() == corrected) != 5_000 {
    panic("a lot doesn't have the new reference")
  }
}

fn main() {
  var server = start_with([])
  api = log_in("root")
  ingot = api.post_json<Made>("/ingots", largest.form("CZ-1")).id
  measure(api, ingot, largest.slices(), sloping_value)
  ship_all(api, ingot)

  // Each of these amends every certificate.
  renamed = json.decode<Impact>(send(api, "PUT", "/ingots/{ingot}", largest.form("CZ-2")).reply)
  if renamed.drafted_lots.size != lot_count { panic("an amendment is missing") }
  began = Clock.monotonic()
  impact = api.post_json<Impact>("/ingots/{ingot}/readings/1/discard", `{"reason":"cracked"}`)
  Log.line("the largest discard took {Clock.monotonic() - began}")
  if impact.recalls.sum(recall => recall.wafers.size) != 19_900 { panic("a recall is missing") }

  // It's all really on the disk.
  _ = exec.stop(server, :kill, 0s)
  server = start_with([])
  for list in ["lots", "drafts", "recalls", "certificates"] {
    if all_items(api, "/{list}").size != lot_count { panic("rows were lost") }
  }

  first = impact.drafted_lots[0]
  before = api.get_json<Findings>("/certificates/{first}/1").wafers
  after = api.get_json<Findings>("/lots/{first}/draft").wafers
  if before.count(wafer => wafer.qualifies) != largest_lot { panic("the certificate changed") }
  if after.count(wafer => not wafer.qualifies) != largest_lot { panic("the draft is wrong") }

  fill_largest_orders(api)
  correct_largest_order(api)
  stop(server)
}
