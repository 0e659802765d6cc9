// Sends the built server new work on many connections at once, until its memory is full, and checks
// that a bad reading can still be withdrawn. A simulation has no memory limit.
import error
import json { Json }
import tasks
import web
import ./support/running {
  Made, add_manager, add_measured_ingot, certify, discard, ingot_form, log_in, lot_form,
  most_wafers, post, send, ship, start, stop,
}

data Wafer { number: Int }
data Recall { wafers: List<Wafer> }
data Recalls is Json { items: List<Recall> }

const connections = 128

// Makes that many calls, each with its own number, and checks that only some were saved.
fn burst(count: Size, call: concurrent fn(Int) -> Int) {
  statuses = tasks.map(List.filled_by(count, at => at), max_tasks: connections, at => call(at))
  if Set.of(statuses).size != 2 or statuses.any(status => status is not 200 | 201 | 507) {
    panic("a burst got {Set.of(statuses).keys()}")
  }
}

fn add_ingots(api: web.Client) {
  burst(600, at => send(api, "POST", "/ingots", ingot_form("new-{at}", most_wafers)).status)
}

fn add_pieces(api: web.Client) {
  var small = List<Text>()
  for at in 0..600 {
    small.push(api.post_json<Made>("/ingots", ingot_form("{at}", 1)).id)
  }

  burst(600, at => send(api, "PUT", "/ingots/{small[at]}", ingot_form("{at}", most_wafers)).status)
}

fn a_discard_still_works(folder: Setting, fill: fn(web.Client) fails error.Error) {
  server = start(folder)
  api = add_manager(log_in("root"))
  customer = api.post_json<Made>("/customers", `{"name":"Acme"}`).id
  ingot = add_measured_ingot(api, "CZ-1", 9)
  post(api, "/lots/{certify(api, lot_form(customer, ingot, [3]))}/ship", "", 204)
  waiting = certify(api, lot_form(customer, ingot, [4]))
  fill(api)

  if discard(api, ingot) != 200 { panic("a burst left no room for a discard") }
  recalls = api.get_json<Recalls>("/recalls").items
  if recalls != [Recall { wafers: [Wafer { number: 3 }] }] { panic("wafer 3 wasn't recalled") }
  if ship(api, waiting).error != "not_certified" { panic("the other lot wasn't stopped") }
  stop(server)
}

fn main() {
  a_discard_still_works("ingots", add_ingots)
  a_discard_still_works("pieces", add_pieces)
}
