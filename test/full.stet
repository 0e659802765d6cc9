// Fills the built server's memory with new work, and checks that bad readings can still be
// withdrawn, and their customers told. A simulation has no memory limit.
import exec
import json { Json }
import settings
import web

data Session is Json { token: Text }
data Invitation is Json { code: Text }
data Made is Json { id: Text, draft: Text = "" }
data Marked is Json { status: Text }
data Outcome { status: Int, id: Text? }

const password = "a long password"
const most_wafers = 19_998
const largest_lot = 5_000
const properties: List<Text> = ["resistivity_ohm_cm", "oxygen_ppma", "carbon_ppma", "lifetime_us"]

// Starts the server, and waits until it says that it's ready.
fn start() -> exec.Child {
  program = settings.program("PROGRAM") else panic("PROGRAM isn't set")
  options = exec.Start {
    output: :pipe,
    error: :inherit,
    overrides: exec.any_environment(),
    settings: [
      exec.EnvVar { name: "ADMIN_NAME", value: "root" },
      exec.EnvVar { name: "ADMIN_PASSWORD", value: password },
      exec.EnvVar { name: "STET_MEMORY", value: "256M" },
    ],
  }

  :started(server) = exec.start(program, options) else panic("the server didn't start")
  if Exec.stream(server, :output)?.next() is none { panic("the server didn't start") }
  server
}

fn log_in(name: Str) -> web.Client {
  url = settings.url("URL") else panic("URL isn't set")
  var api = web.Client { site: web.site(url) }
  login = json.object().put("name", name).put("password", password).finish()
  api.auth = web.bearer_from_secret(api.post_json<Session>("/login", login).token, url)
  api
}

// The store lets an admin's small changes through when it's full, so the test can't use root.
fn add_manager(root: web.Client) -> web.Client {
  code = root.post_json<Invitation>("/people", `{"name":"mia","role":"quality_manager"}`).code
  post(root, "/join", json.object().put("code", code).put("password", password).finish(), 204)
  log_in("mia")
}

fn send(api: web.Client, method: Str, path: Url, body: Str) -> Outcome {
  call = web.Request { method, body: :bytes("application/json", body) }
  :response(response) = api.send(path, call) else panic("the server didn't respond")
  made = json.try_decode<Made>(response.body.utf8_lossy())
  Outcome { status: Int(response.status), id: made?.id }
}

fn post(api: web.Client, path: Url, body: Str, expected: Int) {
  status = send(api, "POST", path, body).status
  if status != expected { panic("{path} got {status}") }
}

// The wafers lie between two test slices.
fn ingot_form(serial: Str, wafers: Int) -> Text {
  slice = `{"kind":"test_slice","thickness_um":1,"saw_loss_um":0}`
  run = "\{\"kind\":\"wafer\",\"thickness_um\":1,\"saw_loss_um\":0,\"count\":{wafers}}"
  "\{\"serial\":\"{serial}\",\"length_um\":{wafers + 2},\"cuts\":[{slice},{run},{slice}]}"
}

// One of the four lots that share the largest ingot's wafers.
fn lot_form(customer: Str, ingot: Str, quarter: Int) -> Text {
  skipped = quarter * largest_lot
  json.object()
    .put("customer", customer)
    .put("ingot", ingot)
    .put("reference", "PO-{quarter}")
    .put("wafers", List.filled_by(min(largest_lot, most_wafers - skipped), at => 2 + skipped + at))
    .put("limits", properties.map(property => Map.of_pairs([("property", copy property)])))
    .finish()
}

fn release(api: web.Client, lot: Str) {
  draft = api.get_json<Made>("/lots/{lot}").draft
  form = json.object().put("draft", draft).put("note", "n".repeat(2_000))
  post(api, "/lots/{lot}/release", form.finish(), 201)
}

// Returns the ids of what was saved.
fn until_full(add: fn(Int) -> Outcome) -> List<Text> {
  var ids = List<Text>()
  for made in 0..1_000 {
    outcome = add(made)
    if outcome.status == 507 { return ids }
    ids.push(outcome.id else panic("new work got {outcome.status}"))
  }

  panic("memory never filled")
}

// Uses each route by which a short request can take much memory, until it's refused.
fn fill(api: web.Client, customer: Str) {
  var small = List<Text>()
  for at in 0..200 {
    small.push(api.post_json<Made>("/ingots", ingot_form("small-{at}", 1)).id)
  }

  large = until_full(at => send(api, "POST", "/ingots", ingot_form("large-{at}", most_wafers)))
  if large.size < 150 { panic("there was room for only {large.size} ingots") }
  _ = until_full(at => send(api, "PUT", "/ingots/{small[at]}", ingot_form("{at}", most_wafers)))
  _ = until_full(at => send(api, "POST", "/lots", lot_form(customer, large[at], 0)))
}

fn main() {
  server = start()
  api = add_manager(log_in("root"))
  customer = api.post_json<Made>("/customers", `{"name":"Acme"}`).id
  ingot = api.post_json<Made>("/ingots", ingot_form("CZ-1", most_wafers)).id
  for slice in [1, most_wafers + 2] {
    for property in properties {
      form = json.object().put("slice", slice).put("property", property).put("value", 10)
      post(api, "/ingots/{ingot}/readings", form.finish(), 201)
    }
  }

  var lots = List<Text>()
  for at in 0..4 {
    lots.push(api.post_json<Made>("/lots", lot_form(customer, ingot, at)).id)
  }

  for lot in lots { release(api, lot) }
  for lot in lots[1..] { post(api, "/lots/{lot}/ship", "", 204) }
  fill(api, customer)

  post(api, "/ingots/{ingot}/readings/1/discard", `{"reason":"cracked"}`, 200)
  post(api, "/ingots/{ingot}/readings/2/correct", `{"value":9,"reason":"drift"}`, 201)
  renamed = send(api, "PUT", "/ingots/{ingot}", ingot_form("CZ-2", most_wafers))
  if renamed.status != 200 { panic("a corrected serial got {renamed.status}") }
  post(api, "/lots/{lots[0]}/ship", "", 409)
  post(api, "/lots/{lots[0]}/cancel", "", 204)
  for lot in lots[1..] { release(api, lot) }

  statuses = lots.map(lot => api.get_json<Marked>("/certificates/{lot}/1").status)
  if statuses != ["void", "superseded", "superseded", "superseded"] {
    panic("a customer wasn't told")
  }

  if exec.stop(server, :term, 10s) is not :exited(0) { panic("the server didn't stop cleanly") }
}
