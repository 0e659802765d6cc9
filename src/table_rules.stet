// How each table's rows may change. `State.rules` calls all of these after every change.
//
// Every rule is checked as the server runs. One with a `proved require` is also proved of every
// route, and the functions that have one are inline so that the proof reaches the routes.
import server/saved_state { Tx }
import ./freshness
import ./lot { Lot }
import ./order { Order }
import ./progress
import ./reading { Reading }
import ./role
import ./state { State, serials_stay_apart, serials_stay_printable }

pub inline fn for_customers(before: State, after: State, edit tx: Tx) {
  // A certificate is shown with its customer's present name, so a new name would change it.
  only_added = after.customers.all_old_rows(before.customers, _ => false)
  kept_only_added = tx.keeps_rule("a customer is never renamed or removed", only_added)
  proved require kept_only_added
}

pub fn for_contacts(before: State, after: State, edit tx: Tx) {
  by_admin = after.contacts.all_changes(before.contacts, (_, _, _) => tx.role >= role.admin_rank)
  tx.guard_rule("only an admin says who acts for a customer", by_admin)
}

pub fn for_inviters(before: State, after: State, edit tx: Tx) {
  names_caller =
    after.inviters.all_changes(before.inviters, (_, _, now) => now is none or now == tx.user_id)
  tx.guard_rule("an invitation names the admin who made it", names_caller)
}

pub inline fn for_ingots(before: State, after: State, edit tx: Tx) {
  held_pieces = after.ingots.all_changes(before.ingots, (id, was, now) => {
    earlier = was else return true
    later = now else return false
    later.layout.has_same_kinds(earlier.layout, through: before.last_held(id))
  })

  kept_held_pieces = tx.keeps_rule("an ingot stays, and keeps its held pieces", held_pieces)
  proved require kept_held_pieces

  printable = serials_stay_printable(before, after)
  kept_printable = tx.keeps_rule("a new or changed serial is printable ASCII", printable)
  proved require kept_printable

  no_clash = serials_stay_apart(before, after)
  kept_no_clash = tx.keeps_rule("a new or changed serial is no other ingot's", no_clash)
  proved require kept_no_clash
}

pub inline fn for_readings(before: State, after: State, edit tx: Tx) {
  only_withdrawn = after.readings.all_changes(before.readings, (_, was, now) => {
    earlier = was else return true
    later = now else return false
    later == earlier or Reading { ..later, withdrawal: none } == earlier
  })

  kept_only_withdrawn = tx.keeps_rule("a reading changes only by being withdrawn", only_withdrawn)
  proved require kept_only_withdrawn
}

pub inline fn for_orders(before: State, after: State, edit tx: Tx) {
  same_terms = after.orders.all_changes(before.orders, (_, was, now) => {
    earlier = was else return true
    later = now else return false
    later == Order { ..earlier, stage: :closed }
      or later == Order { ..earlier, reference: later.reference }
  })

  kept_same_terms = tx.keeps_rule("an order is only closed, or given a new reference", same_terms)
  proved require kept_same_terms
}

pub inline fn for_lots(before: State, after: State, edit tx: Tx) {
  only_closed = after.lots.all_changes(before.lots, (_, was, now) => {
    earlier = was else return true
    later = now else return false
    later == earlier
      or (earlier.stage is :open
        and Lot { ..earlier, stage: later.stage, closed: later.closed } == later)
  })

  kept_only_closed = tx.keeps_rule("a lot changes only by being closed", only_closed)
  proved require kept_only_closed

  as_ordered = after.lots.all_changes(before.lots, (id, was, now) => {
    if was is not none { return true }
    lot = now else return true
    terms = before.orders.get(lot.order else return true) else return false
    terms.admits(lot)
      and after.drafts.get(id) is some(draft)
      and draft.findings.wafers.all(wafer => wafer.qualifies)
  })

  tx.guard_rule("a fill makes lots that qualify, on an open order's terms", as_ordered)
  tx.guard_rule("a fill takes no more than is needed", fills_only_needs(before, after))

  certified = after.lots.all_changes(before.lots, (id, _, now) => {
    now?.stage != :shipped or after.is_fully_certified(id)
  })

  kept_certified = tx.keeps_rule("a lot is certified when it ships", certified)
  proved require kept_certified

  in_quantity = after.lots.all_changes(before.lots, (_, _, now) => {
    later = now else return true
    id = later.order else return true
    later.stage is not :shipped or progress.counts(after, id).shipped <= after.order(id).quantity
  })

  kept_in_quantity = tx.keeps_rule("no shipment takes an order above its quantity", in_quantity)
  proved require kept_in_quantity
}

fn fills_only_needs(before: State, after: State) -> Bool {
  var taken = Map<Text, Int>()
  _ = after.lots.all_changes(before.lots, (_, was, now) => {
    if was is none and now is some(lot) and lot.order is some(id) {
      taken.get_or_insert(id, 0) += lot.wafers.size
    }

    true
  })

  taken.all((id, wafers) => before.orders.has(id) and wafers <= progress.counts(before, id).needed)
}

pub inline fn for_certificates(before: State, after: State, edit tx: Tx) {
  only_added = after.certificates.all_old_rows(before.certificates, _ => false)
  kept_only_added = tx.keeps_rule("a released certificate never changes", only_added)
  proved require kept_only_added

  next_revision = after.certificates.all_changes(before.certificates, ((lot, revision), _, _) => {
    revision == before.latest_revision(lot) + 1
  })

  kept_next_revision = tx.keeps_rule("a new certificate is its lot's next revision", next_revision)
  proved require kept_next_revision

  by_manager =
    after.certificates.all_changes(before.certificates, (_, _, _) => tx.role >= role.manager_rank)
  tx.guard_rule("only a manager releases", by_manager)

  from_draft = after.certificates.all_changes(before.certificates, ((lot, _), _, now) => {
    now?.findings == before.drafts.get(lot)?.findings
      and now?.customer == after.lots.get(lot)?.customer
  })

  kept_from_draft = tx.keeps_rule("a lot's draft is released to its customer", from_draft)
  proved require kept_from_draft

  referenced = after.certificates.all_changes(before.certificates, ((lot, _), _, now) => {
    now is some(issued) and issued.reference == after.reference_of(after.lot(lot))
  })

  kept_referenced = tx.keeps_rule("a certificate is issued under its lot's reference", referenced)
  proved require kept_referenced

  starts_whole = after.certificates.all_changes(before.certificates, ((_, revision), _, now) => {
    revision > 1 or (now else return true).findings.wafers.all(wafer => wafer.qualifies)
  })

  kept_starts_whole = tx.keeps_rule("every wafer on a first certificate qualifies", starts_whole)
  proved require kept_starts_whole
}

pub fn for_drafts_and_recalls(before: State, after: State, edit tx: Tx) {
  tx.guard_rule("every lot follows the valid readings", freshness.is_kept(before, after))
}
