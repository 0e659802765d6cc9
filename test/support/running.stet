// Helpers for the scripts that run the built server. Each script runs in an empty folder, with the
// program's path in PROGRAM, a free port in PORT, and its address in URL.
import exec
import json { Json }
import settings
import web

data Session is Json { token: Text }
data Invitation is Json { code: Text }
pub data Made is Json { id: Text, draft: Text = "" }
pub data Filled is Json { new_lots: List<Text>, reserved: Int }
data Refusal is Json { error: Text }
pub data Outcome { status: Int, reply: Text, id: Text?, error: Text? }

const password = "a long password"
pub const most_pieces = 20_000
pub const most_wafers = most_pieces - 2
pub const largest_lot = 5_000

pub const properties: List<Text> = [
  "resistivity_ohm_cm", "oxygen_ppma", "carbon_ppma", "lifetime_us",
]

// Starts the server on the data in a folder, under a memory limit.
pub fn start(folder: Setting, memory: Setting = "256M") -> exec.Child {
  start_with([
    exec.EnvVar { name: "DATA", value: folder },
    exec.EnvVar { name: "STET_MEMORY", value: memory },
  ])
}

// Starts the server with an admin and these settings, and waits until it says that it's ready.
pub fn start_with(others: List<exec.EnvVar>) -> exec.Child {
  program = settings.program("PROGRAM") else panic("PROGRAM isn't set")
  admin: List<exec.EnvVar> = [
    exec.EnvVar { name: "ADMIN_NAME", value: "root" },
    exec.EnvVar { name: "ADMIN_PASSWORD", value: password },
  ]

  options = exec.Start {
    output: :pipe,
    error: :inherit,
    overrides: exec.any_environment(),
    settings: admin + others,
  }

  :started(server) = exec.start(program, options) else panic("the server didn't start")
  if Exec.stream(server, :output)?.next() is none { panic("the server didn't start") }
  server
}

pub fn stop(server: exec.Child) {
  if exec.stop(server, :term, 10s) is not :exited(0) { panic("the server didn't stop cleanly") }
}

pub fn log_in(name: Str) -> web.Client {
  url = settings.url("URL") else panic("URL isn't set")
  var api = web.Client { site: web.site(url) }
  login = json.object().put("name", name).put("password", password).finish()
  api.auth = web.bearer_from_secret(api.post_json<Session>("/login", login).token, url)
  api
}

// The store lets an admin's small changes through when it's full, so the test can't use root.
pub fn add_manager(root: web.Client) -> web.Client {
  code = root.post_json<Invitation>("/people", `{"name":"mia","role":"quality_manager"}`).code
  post(root, "/join", json.object().put("code", code).put("password", password).finish(), 204)
  log_in("mia")
}

pub fn send(api: web.Client, method: Str, path: Url, body: Str, key: Str? = none) -> Outcome {
  headers: List<(Str, Str)> = if key is some(given) { [("idempotency-key", given)] } else { [] }
  call = web.Request { method, headers, body: :bytes("application/json", body), timeout: 2m }
  :response(response) = api.send(path, call) else panic("the server didn't respond")
  reply = response.body.utf8_lossy()
  Outcome {
    status: Int(response.status),
    id: json.try_decode<Made>(reply)?.id,
    error: json.try_decode<Refusal>(reply)?.error,
    reply,
  }
}

pub fn post(api: web.Client, path: Url, body: Str, expected: Int) {
  status = send(api, "POST", path, body).status
  if status != expected { panic("{path} got {status}") }
}

// Returns the new customer's id.
pub fn add_customer(api: web.Client) -> Text {
  api.post_json<Made>("/customers", `{"name":"Acme"}`).id
}

// The wafers lie between two test slices.
pub fn ingot_form(serial: Str, wafers: Int) -> Text {
  slice = `{"kind":"test_slice","thickness_um":1,"saw_loss_um":0}`
  run = "\{\"kind\":\"wafer\",\"thickness_um\":1,\"saw_loss_um\":0,\"count\":{wafers}}"
  "\{\"serial\":\"{serial}\",\"length_um\":{wafers + 2},\"cuts\":[{slice},{run},{slice}]}"
}

// Enters a reading of each property on each slice, except where `value_of` gives none.
pub fn measure(api: web.Client, ingot: Str, slices: [Int], value_of: fn(Int, Str) -> Int?) {
  for slice in slices {
    for property in properties {
      value = value_of(slice, property) else continue
      form = json.object().put("slice", slice).put("property", property).put("value", value)
      post(api, "/ingots/{ingot}/readings", form.finish(), 201)
    }
  }
}

// Readings 1 to 4 are of the first slice, and 5 to 8 of the last. Returns the ingot's id.
pub fn add_measured_ingot(api: web.Client, serial: Str, wafers: Int) -> Text {
  ingot = api.post_json<Made>("/ingots", ingot_form(serial, wafers)).id
  measure(api, ingot, [1, wafers + 2], (_, _) => 10)
  ingot
}

pub fn lot_form(customer: Str, ingot: Str, wafers: List<Int>) -> Text {
  json.object()
    .put("customer", customer)
    .put("ingot", ingot)
    .put("reference", "PO-{wafers[0]}")
    .put("wafers", wafers)
    .put("limits", properties.map(property => Map.of_pairs([("property", copy property)])))
    .finish()
}

data Limit is Json { property: Text, min: Int }

// It asks for at least 10 of every property.
pub fn order_form(customer: Str, quantity: Int, lot_size: Int = 3) -> Text {
  json.object()
    .put("customer", customer)
    .put("reference", "PO-1")
    .put("limits", properties.map(property => Limit { property, min: 10 }))
    .put("quantity", quantity)
    .put("lot_size", lot_size)
    .finish()
}

// Returns the new order's id.
pub fn add_order(api: web.Client, customer: Str, quantity: Int, lot_size: Int = 3) -> Text {
  api.post_json<Made>("/orders", order_form(customer, quantity, lot_size)).id
}

pub fn fill_form(ingots: List<Text>) -> Text { json.object().put("ingots", ingots).finish() }

pub fn fill_order(api: web.Client, order: Str, ingot: Str, key: Str? = none) -> Outcome {
  send(api, "POST", "/orders/{order}/fill", fill_form([ingot]), key)
}

// The wafers of one of the four lots that share the largest ingot.
pub fn quarter(nth: Int) -> List<Int> {
  skipped = nth * largest_lot
  List.filled_by(min(largest_lot, most_wafers - skipped), at => 2 + skipped + at)
}

pub fn try_release(api: web.Client, lot: Str) -> Outcome {
  draft = api.get_json<Made>("/lots/{lot}").draft
  form = json.object().put("draft", draft).put("note", "n".repeat(2_000))
  send(api, "POST", "/lots/{lot}/release", form.finish())
}

pub fn release(api: web.Client, lot: Str) {
  status = try_release(api, lot).status
  if status != 201 { panic("a release got {status}") }
}

// Makes a lot and releases its first certificate. Returns the lot's id.
pub fn certify(api: web.Client, form: Str) -> Text {
  lot = api.post_json<Made>("/lots", form).id
  release(api, lot)
  lot
}

pub fn ship(api: web.Client, lot: Str, key: Str? = none) -> Outcome {
  send(api, "POST", "/lots/{lot}/ship", "", key)
}

pub fn discard(api: web.Client, ingot: Str) -> Int {
  send(api, "POST", "/ingots/{ingot}/readings/1/discard", `{"reason":"cracked"}`).status
}
