// Sends the built server new work on many connections at once, until its memory is full, and checks
// that a bad reading can still be withdrawn. A simulation has no memory limit.
import json { Json }
import tasks
import web
import ./support/new_work { Work }
import ./support/running {
  add_customer, add_manager, add_measured_ingot, certify, discard, log_in, lot_form, most_wafers,
  post, quarter, release, ship, start, stop,
}

data Wafer { number: Int }
data Recall { wafers: List<Wafer> }
data Recalls is Json { items: List<Recall> }

const connections = 128

// Sends that many requests of these kinds, and checks that only some were saved.
fn burst(api: web.Client, customer: Str, kinds: [Work], count: Size) {
  requests = new_work.prepare(api, customer, kinds, count)
  statuses = tasks.map(requests, max_tasks: connections, request => request.send(api).status)
  refused = statuses.count(status => status == 507)
  if refused == 0 or refused == count or statuses.any(status => status is not 200 | 201 | 507) {
    seen = Set.of(statuses).keys()
    panic("a burst got {seen}")
  }
}

fn a_discard_still_works(folder: Setting, work: Work) {
  server = start(folder)
  api = add_manager(log_in("root"))
  customer = add_customer(api)
  ingot = add_measured_ingot(api, "CZ-1", 9)
  post(api, "/lots/{certify(api, lot_form(customer, ingot, [3]))}/ship", "", 204)
  waiting = certify(api, lot_form(customer, ingot, [4]))
  burst(api, customer, [work], 600)

  if discard(api, ingot) != 200 { panic("a burst left no room for a discard") }
  recalls = api.get_json<Recalls>("/recalls").items
  if recalls != [Recall { wafers: [Wafer { number: 3 }] }] { panic("wafer 3 wasn't recalled") }
  if ship(api, waiting).error != "not_certified" { panic("the other lot wasn't stopped") }
  stop(server)
}

// The room that's kept is enough to redraft, recall and amend every wafer of the largest ingot.
fn all_of_the_room_is_left(folder: Setting, kinds: [Work], count: Size) {
  server = start(folder)
  api = add_manager(log_in("root"))
  customer = add_customer(api)
  ingot = add_measured_ingot(api, "CZ-1", most_wafers)
  var lots = List<Text>()
  for nth in 0..4 {
    lots.push(certify(api, lot_form(customer, ingot, quarter(nth))))
    post(api, "/lots/{lots[nth]}/ship", "", 204)
  }

  burst(api, customer, kinds, count)

  if discard(api, ingot) != 200 { panic("a burst of {kinds} took the room that's kept") }
  for lot in lots { release(api, lot) }
  stop(server)
}

fn main() {
  all_of_the_room_is_left("lots", [:lot], 200)
  all_of_the_room_is_left("ingots", [:ingot], 600)
  all_of_the_room_is_left("pieces", [:pieces], 600)
  all_of_the_room_is_left("fills", [:fill], 200)
  all_of_the_room_is_left("mixed", Work.all, 400)
  a_discard_still_works("small-ingots", :ingot)
  a_discard_still_works("small-pieces", :pieces)
}
