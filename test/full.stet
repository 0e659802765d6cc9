// Fills the built server's memory, and checks that a bad reading can still be withdrawn, and its
// customers told. A simulation has no memory limit.
import exec
import json { Json }
import settings
import web

data Session is Json { token: Text }
data Invitation is Json { code: Text }
data Made is Json { id: Text, draft: Text = "" }
data Marked is Json { status: Text }

const password = "a long password"

// Starts the server, and waits until it says that it's ready.
fn start() -> exec.Child {
  program = settings.program("PROGRAM") else panic("PROGRAM isn't set")
  options = exec.Start {
    output: :pipe,
    error: :inherit,
    overrides: exec.any_environment(),
    settings: [
      exec.EnvVar { name: "ADMIN_NAME", value: "root" },
      exec.EnvVar { name: "ADMIN_PASSWORD", value: password },
      exec.EnvVar { name: "STET_MEMORY", value: "128M" },
    ],
  }

  :started(server) = exec.start(program, options) else panic("the server didn't start")
  if Exec.stream(server, :output)?.next() is none { panic("the server didn't start") }
  server
}

fn log_in(name: Str) -> web.Client {
  url = settings.url("URL") else panic("URL isn't set")
  var api = web.Client { site: web.site(url) }
  login = json.object().put("name", name).put("password", password).finish()
  api.auth = web.bearer_from_secret(api.post_json<Session>("/login", login).token, url)
  api
}

// The store lets an admin's changes through when it's full, so the test can't use root.
fn add_manager(root: web.Client) -> web.Client {
  code = root.post_json<Invitation>("/people", `{"name":"mia","role":"quality_manager"}`).code
  acceptance = json.object().put("code", code).put("password", password).finish()
  if post(root, "/join", acceptance) != 204 { panic("the manager couldn't join") }
  log_in("mia")
}

// Returns the status.
fn post(api: web.Client, path: Url, body: Str = "") -> Int {
  call = web.Request { method: "POST", body: :bytes("application/json", body) }
  :response(response) = api.send(path, call) else panic("the server didn't respond")
  Int(response.status)
}

// The wafers lie between two test slices.
fn ingot_form(serial: Str, wafers: Int) -> Text {
  slice = `{"kind":"test_slice","thickness_um":1,"saw_loss_um":0}`
  run = "\{\"kind\":\"wafer\",\"thickness_um\":1,\"saw_loss_um\":0,\"count\":{wafers}}"
  "\{\"serial\":\"{serial}\",\"length_um\":{wafers + 2},\"cuts\":[{slice},{run},{slice}]}"
}

fn release(api: web.Client, lot: Str) {
  draft = api.get_json<Made>("/lots/{lot}").draft
  status = post(api, "/lots/{lot}/release", json.object().put("draft", draft).finish())
  if status != 201 { panic("a release got {status}") }
}

fn certify(api: web.Client, customer: Str, ingot: Str, wafer: Int) -> Text {
  form = json.object()
    .put("customer", customer)
    .put("ingot", ingot)
    .put("reference", "PO-{wafer}")
    .put("wafers", [wafer])
    .put("limits", [Map.of_pairs([("property", "oxygen_ppma")])])
  lot = api.post_json<Made>("/lots", form.finish()).id
  release(api, lot)
  lot
}

fn fill(api: web.Client) {
  for made in 0..1_000 {
    status = post(api, "/ingots", ingot_form("filler-{made}", 19_998))
    if status == 507 { return }
    if status != 201 { panic("an ingot got {status}") }
  }

  panic("memory never filled")
}

fn main() {
  server = start()
  api = add_manager(log_in("root"))
  customer = api.post_json<Made>("/customers", `{"name":"Acme"}`).id
  ingot = api.post_json<Made>("/ingots", ingot_form("CZ-1", 2)).id
  for slice in [1, 4] {
    form = json.object().put("slice", slice).put("property", "oxygen_ppma").put("value", 10)
    _ = api.post_json<json.RawJson>("/ingots/{ingot}/readings", form.finish())
  }

  (shipped, held) = (certify(api, customer, ingot, 2), certify(api, customer, ingot, 3))
  if post(api, "/lots/{shipped}/ship") != 204 { panic("the lot didn't ship") }
  fill(api)

  discarded = post(api, "/ingots/{ingot}/readings/1/discard", `{"reason":"cracked"}`)
  if discarded != 200 { panic("the discard got {discarded}") }
  if post(api, "/lots/{held}/ship") != 409 { panic("a lot shipped on a discarded reading") }
  release(api, shipped)
  if post(api, "/lots/{held}/cancel") != 204 { panic("the lot wasn't canceled") }
  statuses = [shipped, held].map(lot => api.get_json<Marked>("/certificates/{lot}/1").status)
  if statuses != ["superseded", "void"] { panic("a customer wasn't told") }

  if exec.stop(server, :term, 10s) is not :exited(0) { panic("the server didn't stop cleanly") }
}
