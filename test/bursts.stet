// Sends the built server new work on many connections at once, until its memory is full, and checks
// that a bad reading can still be withdrawn. A simulation has no memory limit.
import error
import json { Json }
import tasks
import web
import ./support/running {
  Made, add_customer, add_manager, add_measured_ingot, add_order, certify, discard, ingot_form,
  log_in, lot_form, fill_order, largest_lot, most_wafers, order_form, post, quarter, release, send,
  ship, start, stop,
}

data Wafer { number: Int }
data Recall { wafers: List<Wafer> }
data Recalls is Json { items: List<Recall> }

const connections = 128

// Makes that many calls, each with its own number, and checks that only some were saved.
fn burst(count: Size, call: concurrent fn(Int) -> Int) {
  statuses = tasks.map(List.filled_by(count, at => at), max_tasks: connections, at => call(at))
  refused = statuses.count(status => status == 507)
  if refused == 0 or refused == count or statuses.any(status => status is not 200 | 201 | 507) {
    seen = Set.of(statuses).keys()
    panic("a burst got {seen}")
  }
}

fn add_ingots(api: web.Client) {
  burst(600, at => send(api, "POST", "/ingots", ingot_form("new-{at}", most_wafers)).status)
}

fn add_pieces(api: web.Client) {
  var small = List<Text>()
  for at in 0..600 {
    small.push(api.post_json<Made>("/ingots", ingot_form("{at}", 1)).id)
  }

  burst(600, at => send(api, "PUT", "/ingots/{small[at]}", ingot_form("{at}", most_wafers)).status)
}

fn a_discard_still_works(folder: Setting, fill: fn(web.Client) fails error.Error) {
  server = start(folder)
  api = add_manager(log_in("root"))
  customer = add_customer(api)
  ingot = add_measured_ingot(api, "CZ-1", 9)
  post(api, "/lots/{certify(api, lot_form(customer, ingot, [3]))}/ship", "", 204)
  waiting = certify(api, lot_form(customer, ingot, [4]))
  fill(api)

  if discard(api, ingot) != 200 { panic("a burst left no room for a discard") }
  recalls = api.get_json<Recalls>("/recalls").items
  if recalls != [Recall { wafers: [Wafer { number: 3 }] }] { panic("wafer 3 wasn't recalled") }
  if ship(api, waiting).error != "not_certified" { panic("the other lot wasn't stopped") }
  stop(server)
}

type Work = ingot | pieces | lot | order | fill

// What one piece of new work needs to be there first.
data Prepared { work: Work, serial: Text, ingot: Text = "", order: Text = "" }

fn prepare(api: web.Client, customer: Str, work: Work, serial: Str) -> Prepared {
  made = Prepared { work, serial }
  match work {
    :ingot | :order => made
    :pieces => Prepared { ..made, ingot: api.post_json<Made>("/ingots", ingot_form(serial, 1)).id }
    :lot | :fill => Prepared {
      ..made,
      ingot: add_measured_ingot(api, serial, largest_lot),
      order: add_order(api, customer, largest_lot),
    }
  }
}

fn Prepared.send(self, api: web.Client, customer: Str) -> Int {
  outcome = match @work {
    :ingot => send(api, "POST", "/ingots", ingot_form(@serial, most_wafers))
    :pieces => send(api, "PUT", "/ingots/{@ingot}", ingot_form(@serial, most_wafers))
    :lot => send(api, "POST", "/lots", lot_form(customer, @ingot, quarter(0)))
    :order => send(api, "POST", "/orders", order_form(customer, 1))
    :fill => fill_order(api, @order, @ingot)
  }

  outcome.status
}

// The room that's kept is enough to redraft, recall and amend every wafer of the largest ingot.
fn all_of_the_room_is_left(folder: Setting, kinds: [Work], count: Size) {
  server = start(folder)
  api = add_manager(log_in("root"))
  customer = add_customer(api)
  ingot = add_measured_ingot(api, "CZ-1", most_wafers)
  var lots = List<Text>(), waiting = List<Prepared>()
  for nth in 0..4 {
    lots.push(certify(api, lot_form(customer, ingot, quarter(nth))))
    post(api, "/lots/{lots[nth]}/ship", "", 204)
  }

  for at in 0..count {
    waiting.push(prepare(api, customer, kinds[at % kinds.size], "new-{at}"))
  }

  burst(count, at => waiting[at].send(api, customer))

  if discard(api, ingot) != 200 { panic("a burst of {kinds} took the room that's kept") }
  for lot in lots { release(api, lot) }
  stop(server)
}

fn main() {
  all_of_the_room_is_left("lots", [:lot], 200)
  all_of_the_room_is_left("ingots", [:ingot], 600)
  all_of_the_room_is_left("pieces", [:pieces], 600)
  all_of_the_room_is_left("fills", [:fill], 200)
  all_of_the_room_is_left("mixed", Work.all, 400)
  a_discard_still_works("small-ingots", add_ingots)
  a_discard_still_works("small-pieces", add_pieces)
}
