// A service that issues wafer certificates from measurements along a silicon crystal. routes/ has
// the HTTP interface, state.stet has the data, table_rules.stet says how that may change, and
// access.stet says who may do what.
//
// What must never happen, and what stops it:
// - An ingot's parts don't add up to its length. See the claims on `Layout`.
// - A wafer qualifies without a valid reading on each side. evidence.stet says what right findings
//   are, and `State.rules` proves that every route keeps the facts in state/invariants.stet.
// - A withdrawal misses an amendment or a shipped wafer. See `State.follows_readings`.
//   freshness.stet also checks every change, and refuses a needless amendment.
// - A certificate is released unseen, out of order, or changes afterward. See `drafting.release`
//   and `table_rules.for_certificates`.
// - A customer reads another's certificate. See the claims in access.stet and routes/privacy.stet.
// - A wafer is sold twice. See `State.sells_each_wafer_once`, and the unique key in `LotIndexes`.
// - A corrected cut changes what a valid reading, or a lot that isn't canceled, refers to. See
//   state/held_pieces.stet and `table_rules.for_ingots`.
// - A crystal is entered twice, under serials that differ only invisibly. See state/serials.stet.
// - A fill takes a wafer that it shouldn't, or passes one over. See the claims in filling.stet, and
//   `table_rules.for_lots`.
// - A shipment takes an order above its quantity. See `table_rules.for_lots`.
// - An order's counts disagree with its lots or the recalls. See progress.stet, which stores none.
// - An order and its lots show different references. See state/references.stet.
// - Correcting a reference changes anything else, such as a released certificate. See
//   `correct_reference` in routes/orders.stet, `Certificate.reference` and table_rules.stet.
// - A removed admin's invitation lets someone in. See `access.check_inviter`.
// - New work takes the memory that a withdrawal needs, or a lot ships when there's none left for
//   one. See routes/room.stet.
// - A lot ships on a reading whose withdrawal is waiting, or was refused for room or time. See
//   routes/unsaved.stet.

import cores
import error
import semaphore { Semaphore }
import settings
import system
import server/auth
import server/config
import server/http
import server/members
import server/saved_state
import ./role
import ./routes/accounts
import ./routes/customers
import ./routes/people
import ./routes/ingots
import ./routes/readings
import ./routes/lots
import ./routes/orders
import ./routes/drafts
import ./routes/certificates
import ./routes/shipments
import ./routes/room
import ./routes/unsaved
import ./state { database }

fn add_routes(edit router: http.Router<Text>) {
  accounts.add_routes(edit router)
  customers.add_routes(edit router)
  people.add_routes(edit router)
  ingots.add_routes(edit router)
  readings.add_routes(edit router)
  lots.add_routes(edit router)
  orders.add_routes(edit router)
  drafts.add_routes(edit router)
  certificates.add_routes(edit router)
  shipments.add_routes(edit router)
  router.health("/healthz", () => true)
}

fn sign_in(request: http.SignInRequest) -> auth.SignIn<Text> {
  members.identify_caller(request, database.members())
}

fn explain(request: http.Request, failure: error.Error) -> http.Response {
  if readings.withdrawn_by(request) is some(reading) { unsaved.note_refusal(reading, failure) }
  http.coded_errors(request, failure)
}

pub fn main() {
  system.private_file_modes()  // so that this machine's other users can't read what it saves
  host = settings.host("HOST") else "127.0.0.1"
  port = settings.port("PORT") else 8080

  http_config = http.Config {
    max_body: 65_536,
    staff_role: role.admin_rank,
    logged_params: ["id"],  // The log shows each write's :id, so it mustn't be a secret.
  }

  // Check the settings first, since opening the data may upgrade it, and that can't be undone.
  http_config.validate(host)
  with saved_state.Store = database.open(),
      unsaved.Unsaved = unsaved.Tracker.new(),
      room.IsShort = room.Shortage {},
      room.Gate = Semaphore.new(1),
      room.Slots = Semaphore.new(room.slot_count) {
    members.add_admin_from_env("ADMIN_NAME", "ADMIN_PASSWORD", database, role: role.admin_rank)
    cores.each(config.core_count(port), _ => {
      http.serve(host, port, http_config, sign_in, explain, add_routes, store: database.upkeep())
    })
  }
}
