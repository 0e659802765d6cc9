// Checks the built server, for what a simulation can't show: real sockets and files, and the
// largest ingot and order that the limits allow.
//
// This runs in an empty folder, with the program's path in PROGRAM, a free port in PORT, and its
// address in URL.
import exec
import json { Json }
import settings
import web

data Session is Json { token: Text }
data Made is Json { id: Text, draft: Text = "" }
data Recall { wafers: List<Int> }
data Impact is Json { drafted_lots: List<Text>, recalls: List<Recall> }
data Wafer { qualifies: Bool }
data Findings is Json { wafers: List<Wafer> }
data Filled is Json { new_lots: List<Text>, reserved: Int }
data Released is Json { released: List<json.RawJson> }
data Page is Json { items: List<json.RawJson>, next: Text? }
data Referenced is Json { reference: Text }

const piece_count = 20_000
const lot_count = 2_000
const largest_lot = 5_000
const properties: List<Text> = ["resistivity_ohm_cm", "oxygen_ppma", "carbon_ppma", "lifetime_us"]

// Starts the server, and waits until it says that it's ready.
fn start() -> exec.Child {
  program = settings.program("PROGRAM") else panic("PROGRAM isn't set")
  options = exec.Start {
    output: :pipe,
    error: :inherit,
    overrides: exec.any_environment(),
    settings: [
      exec.EnvVar { name: "ADMIN_NAME", value: "root" },
      exec.EnvVar { name: "ADMIN_PASSWORD", value: "a long password" },
    ],
  }

  :started(server) = exec.start(program, options) else panic("the server didn't start")
  if Exec.stream(server, :output)?.next() is none { panic("the server didn't start") }
  server
}

fn send<T: Json + Owned>(api: web.Client, method: Str, path: Url, body: Str) -> T {
  json.decode<T>(
    api.request(path, web.Request { method, body: :bytes("application/json", body) }).body
  )
}

// That makes the most test slices allowed, 100, with one at each end.
fn is_slice(piece: Int) -> Bool {
  piece == piece_count or (piece % 200 == 1 and piece < 19_800)
}

fn largest_ingot(serial: Str) -> Text {
  cuts = List.filled_by(piece_count, at => {
    kind = if is_slice(at + 1) { "test_slice" } else { "wafer" }
    json.object().put("kind", kind).put("thickness_um", 400).put("saw_loss_um", 100).finish()
  })

  "\{\"serial\":\"{serial}\",\"length_um\":10000000,\"cuts\":[{cuts.join(",")}]}"
}

// Resistivity is read only at the two ends, so every wafer depends on reading 1.
fn measure(api: web.Client, ingot: Str) {
  for slice in 1..=piece_count {
    if not is_slice(slice) { continue }
    is_end = slice == 1 or slice == piece_count
    for property in properties[if is_end { 0 } else { 1 }..] {
      form =
        json.object().put("slice", slice).put("property", property).put("value", 100_000 - slice)
      _ = api.post_json<Impact>("/ingots/{ingot}/readings", form.finish())
    }
  }
}

// Certifies and ships the most lots allowed. The first three are of the largest size.
fn ship_all(api: web.Client, ingot: Str) {
  customer = api.post_json<Made>("/customers", `{"name":"Acme"}`).id
  limits = properties.map(property => Map.of_pairs([("property", copy property)]))
  var unsold = List.filled_by(piece_count, at => at + 1).filter(piece => not is_slice(piece))
  for made in 0..lot_count {
    size = if made < 3 { largest_lot } else { unsold.size / (lot_count - made) }
    form = json.object()
      .put("customer", customer)
      .put("ingot", ingot)
      .put("reference", "PO-{made}")
      .put("wafers", unsold.split_off(unsold.size - size))
      .put("limits", limits)
    lot = api.post_json<Made>("/lots", form.finish())
    _ = api.post_json<json.RawJson>(
      "/lots/{lot.id}/release",
      json.object().put("draft", lot.draft).finish(),
    )
    _ = api.request("/lots/{lot.id}/ship", web.Request { method: "POST" })
  }
}

fn all_items(api: web.Client, list: Url) -> List<json.RawJson> {
  var items = List<json.RawJson>(), from = ""
  loop {
    page = api.get_json<Page>("{list}?limit=200&from={from}")
    items.extend(page.items)
    from = page.next else return items
  }
}

// Only the last of the four properties can fail, so a fill has to estimate them all.
fn add_stock(api: web.Client, serial: Str, lifetime: Int) -> Text {
  ingot = send<Made>(api, "POST", "/ingots", largest_ingot(serial)).id
  for slice in 1..=piece_count {
    if not is_slice(slice) { continue }
    for property in properties {
      value = if property == "lifetime_us" { lifetime } else { 10 }
      form = json.object().put("slice", slice).put("property", property).put("value", value)
      _ = api.post_json<Impact>("/ingots/{ingot}/readings", form.finish())
    }
  }

  ingot
}

fn post_promptly<T: Json + Owned>(api: web.Client, path: Url, body: Str) -> T {
  began = Clock.monotonic()
  reply = send<T>(api, "POST", path, body)
  took = Clock.monotonic() - began
  if took > 10s { panic("{path} took {took}") }
  reply
}

data Limit is Json { property: Text, min: Int }

fn order_form(customer: Str, lot_size: Int) -> Text {
  json.object()
    .put("customer", customer)
    .put("reference", "PO-1")
    .put("limits", properties.map(property => Limit { property, min: 10 }))
    .put("quantity", 5_000)
    .put("lot_size", lot_size)
    .finish()
}

// Only the last ingot's wafers qualify.
fn fill_largest_orders(api: web.Client) {
  customer = api.post_json<Made>("/customers", `{"name":"Bolt"}`).id
  var ingots = List<Text>()
  for nth in 1..=10 { ingots.push(add_stock(api, "stock-{nth}", lifetime: nth)) }

  // The second order gets the last 1,800 lots that the ingot has room for.
  for (lot_size, lots) in [(25, 200), (1, 1_800)] {
    order = api.post_json<Made>("/orders", order_form(customer, lot_size)).id
    from_all = json.object().put("ingots", ingots).finish()
    filled = post_promptly<Filled>(api, "/orders/{order}/fill", from_all)
    if filled.new_lots.size != lots or filled.reserved != lots * lot_size {
      panic("a fill is wrong")
    }

    var drafts = List<Text>()
    for lot in filled.new_lots[..200] { drafts.push(api.get_json<Made>("/lots/{lot}").draft) }
    together = json.object().put("drafts", drafts).put("note", "n".repeat(2_000)).finish()
    released = post_promptly<Released>(api, "/orders/{order}/release", together).released
    if released.size != 200 { panic("a draft wasn't released") }
  }
}

// Each of the three ingots has room for 2,000 of the order's lots.
fn correct_largest_order(api: web.Client) {
  customer = api.post_json<Made>("/customers", `{"name":"Crux"}`).id
  var ingots = List<Text>()
  for nth in 1..=3 { ingots.push(add_stock(api, "spare-{nth}", lifetime: 10)) }

  order = api.post_json<Made>("/orders", order_form(customer, lot_size: 1)).id
  _ = post_promptly<Filled>(
    api,
    "/orders/{order}/fill",
    json.object().put("ingots", ingots).finish(),
  )
  corrected = Referenced { reference: "r".repeat(200) }
  _ = post_promptly<Referenced>(api, "/orders/{order}/correct", json.encode(corrected))

  lots = all_items(api, "/orders/{order}/lots")
  if lots.count(lot => lot.decode<Referenced>() == corrected) != 5_000 {
    panic("a lot doesn't have the new reference")
  }
}

fn main() {
  url = settings.url("URL") else panic("URL isn't set")
  var api = web.Client { site: web.site(url) }, server = start()
  token = api.post_json<Session>("/login", `{"name":"root","password":"a long password"}`).token
  api.auth = web.bearer_from_secret(copy token, url)

  ingot = send<Made>(api, "POST", "/ingots", largest_ingot("CZ-1")).id
  measure(api, ingot)
  ship_all(api, ingot)

  // Each of these amends every certificate.
  renamed = send<Impact>(api, "PUT", "/ingots/{ingot}", largest_ingot("CZ-2"))
  if renamed.drafted_lots.size != lot_count { panic("an amendment is missing") }
  began = Clock.monotonic()
  impact = api.post_json<Impact>("/ingots/{ingot}/readings/1/discard", `{"reason":"cracked"}`)
  Log.line("the largest discard took {Clock.monotonic() - began}")
  if impact.recalls.sum(recall => recall.wafers.size) != 19_900 { panic("a recall is missing") }

  // It's all really on the disk.
  _ = exec.stop(server, :kill, 0s)
  server = start()
  for list in ["lots", "drafts", "recalls", "certificates"] {
    if all_items(api, "/{list}").size != lot_count { panic("rows were lost") }
  }

  largest = impact.drafted_lots[0]
  before = api.get_json<Findings>("/certificates/{largest}/1").wafers
  after = api.get_json<Findings>("/lots/{largest}/draft").wafers
  if before.count(wafer => wafer.qualifies) != largest_lot { panic("the certificate changed") }
  if after.count(wafer => not wafer.qualifies) != largest_lot { panic("the draft is wrong") }

  fill_largest_orders(api)
  correct_largest_order(api)
  if exec.stop(server, :term, 10s) is not :exited(0) { panic("the server didn't stop cleanly") }
}
