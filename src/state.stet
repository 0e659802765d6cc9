// The stored tables, and the plain ways to look things up in them. Rows are kept in memory, and
// each change is synced to a log on disk before its response is sent.
part state/held_pieces, state/invariants, state/references, state/serials

import error
import unicode
import server/saved_state { Tx }
import server/store
import ./certificate { Certificate, CertificateIndexes, Changes, Status, changes_between }
import ./estimate { Sample }
import ./evidence
import ./findings { Findings, Survey, WaferFinding }
import ./layout { Layout, PieceNumber }
import ./lot { Lot, LotIndexes, Stage }
import ./order { Order }
import ./reading { Reading }
import ./signature { Signature }
import ./table_rules
import ./words { Name }

pub data Customer { name: Name }

pub data Ingot { serial: Name, layout: Layout, entered: Signature }
pub data IngotIndexes { serial: store.Index<Text> }

pub IngotIndexes is store.Indexes<Text, Ingot> {
  // The key isn't unique, since the first build saved serials that share one. A rule in
  // state/serials.stet keeps any more from doing so.
  fn add_keys(edit self, _id: Text, ingot: Ingot) { @serial.add(serial_key(ingot.serial)) }
}

// The readings that haven't been withdrawn, by ingot, slice and property.
pub data ReadingIndexes { valid: store.Index<(Text, Int, Text)> }

pub ReadingIndexes is store.Indexes<(Text, Int), Reading> {
  fn add_keys(edit self, key: (Text, Int), row: Reading) {
    if row.withdrawal is none { @valid.add_unique((key.0, row.slice, row.property.name)) }
  }
}

// What a lot's next certificate would say. It gets a new id whenever its findings change.
pub data Draft { id: Text, findings: Findings, drafted_at: Moment }

// The wafers of a shipped lot that no longer qualify.
pub data Recall { wafers: List<WaferFinding> }

pub type State {
  pub customers: store.Table<Text, Customer> = store.Table(),
  // The customer that each account from outside belongs to, by the account's id.
  pub contacts: store.Table<Text, Text> = store.Table(),
  // The id of the admin who last invited each account that hasn't joined yet, by the account's id.
  pub inviters: store.Table<Text, Text> = store.Table(),
  pub ingots: store.Table<Text, Ingot, store.InMemory, IngotIndexes> = store.Table(),
  // By ingot and number.
  pub readings: store.Table<(Text, Int), Reading, store.InMemory, ReadingIndexes> = store.Table(),
  pub orders: store.Table<Text, Order> = store.Table(),
  pub lots: store.Table<Text, Lot, store.InMemory, LotIndexes> = store.Table(),
  // These two are by lot.
  pub drafts: store.Table<Text, Draft> = store.Table(),
  pub recalls: store.Table<Text, Recall> = store.Table(),
  // By lot and revision.
  pub certificates: store.Table<(Text, Int), Certificate, store.InMemory, CertificateIndexes> =
    store.Table(),
}

pub State is store.Tables

pub const database = saved_state.Database<State>.new()

// These three are for an id that's stored in another row or has been checked, and not for one
// that's straight from a caller.
pub fn State.ingot(self, id: Str) -> Ingot {
  @ingots.get(id) else panic("an ingot is never removed")
}

pub fn State.lot(self, id: Str) -> Lot { @lots.get(id) else panic("a lot is never removed") }

pub fn State.order(self, id: Str) -> Order {
  @orders.get(id) else panic("an order is never removed")
}

fn State.valid_readings(self, ingot: Str) -> List<((Text, Int), Reading)> {
  claim every (key, row) in result {
    key.0 == ingot and @readings.row(key) == row and row.withdrawal is none
  }

  claim every number: Int {
    if @readings.row((ingot, number)) is some(row) and row.withdrawal is none {
      any (key, _) in result { key.1 == number }
    }
  }

  @readings.all_by(it => it.valid).under(ingot).to_list()
}

// The ingot's valid readings, in order from the seed end.
pub fn State.samples(self, ingot: Str, located: Layout) -> List<Sample> {
  claim evidence.are_samples_of(result, @readings, ingot, located)

  @valid_readings(ingot)
    .filter_map((((_, number), row)) => estimate.sample_of(number, row, located))
}

pub fn State.survey(self, ingot: Str) -> Survey {
  claim @has_survey(ingot, result)

  found = @ingot(ingot)
  Survey { samples: @samples(ingot, found.layout), serial: found.serial, layout: found.layout }
}

pub fn State.lots_from(self, ingot: Str) -> List<Text> {
  claim every id in result { @is_live_lot_of(ingot, id) }
  claim every id: Text {
    if @is_live_lot_of(ingot, id) { result.has(id) }
  }

  @lots.all_with_key(it => it.ingot, ingot).keys()
}

// The order's lots, including canceled ones, in the order made.
pub fn State.lots_for(self, order: Str) -> List<Text> {
  claim every id in result { @lots.row(id) is some(lot) and lot.order == order }
  claim every id: Text {
    if @lots.row(id) is some(lot) and lot.order == order { result.has(id) }
  }

  claim every j in 0..result.size {
    every i in 0..j { result[i] != result[j] }
  }

  @lots.all_with_key(it => it.order, order).keys()
}

// The ingot's wafers that are in a lot that isn't canceled.
pub fn State.sold_wafers(self, ingot: Str) -> Set<Int> {
  claim every number: PieceNumber { result.has(number) == @is_in_live_lot(ingot, number) }

  ids = @lots_from(ingot)
  var sold = Set<Int>()
  for at, id in ids {
    invariant every number: PieceNumber {
      if sold.has(number) { @is_in_live_lot(ingot, number) }
    }

    invariant every i in 0..at {
      @lots.row(ids[i]) is some(lot) and every number in lot.wafers { sold.has(number) }
    }

    for number in @lot(id).wafers { sold.add(number) }
  }

  sold
}

// This is 0 until the lot's first certificate is released.
pub fn State.latest_revision(self, lot: Str) -> Int { @certificates.count_under(lot) }

pub fn State.released_findings(self, lot: Str) -> Findings? {
  @certificates.get((lot, @latest_revision(lot)))?.findings
}

pub fn State.status_of(self, lot: Str, revision: Int) -> Status {
  if revision < @latest_revision(lot) { return :superseded }
  if @lot(lot).stage is :canceled { return :void }
  if @drafts.has(lot) { :under_review } else { :current }
}

pub fn State.is_fully_certified(self, lot: Str) -> Bool {
  claim result
    == (@drafts.row(lot) is none
      and @newest_findings(lot) is some(found)
      and every wafer in found.wafers { wafer.qualifies })

  released = @released_findings(lot) else return false
  released.unqualified().is_empty() and not @drafts.has(lot)
}

pub fn State.close_lot(edit self, id: Str, stage: Stage, closed: Signature) {
  lot = error.found(@lots.get(id))
  if lot.stage is not :open {
    fail error.conflict("the lot has already been {lot.stage}", code: "lot_closed")
  }

  @lots.put(id, Lot { ..lot, stage, closed })
}

pub State is saved_state.Stored {
  keeps_members = true

  // This runs after every change, whichever route made it. If a rule is broken, nothing is saved.
  fn rules(before: State, after: State, edit tx: Tx) {
    // A new table won't compile until it's listed here.
    State {
      customers: _,
      contacts: _,
      inviters: _,
      ingots: _,
      readings: _,
      orders: _,
      lots: _,
      certificates: _,
      drafts: _,
      recalls: _,
    } = after

    table_rules.for_customers(before, after, edit tx)
    table_rules.for_contacts(before, after, edit tx)
    table_rules.for_inviters(before, after, edit tx)
    table_rules.for_ingots(before, after, edit tx)
    table_rules.for_readings(before, after, edit tx)
    table_rules.for_orders(before, after, edit tx)
    table_rules.for_lots(before, after, edit tx)
    table_rules.for_certificates(before, after, edit tx)
    table_rules.for_drafts_and_recalls(before, after, edit tx)

    // These are from state/invariants.stet, and never run. Only the tests that break rules skip
    // them.
    if not tx.skips_proof {
      proved require if before.has_numbered_revisions() { after.has_numbered_revisions() }
      proved require if before.issues_to_buyers() { after.issues_to_buyers() }
      proved require if before.reads_only_test_slices() { after.reads_only_test_slices() }
      proved require if before.sells_only_wafers() { after.sells_only_wafers() }
      proved require if before.sells_each_wafer_once() { after.sells_each_wafer_once() }
      proved require if before.follows_readings() { after.follows_readings() }
      proved require if before.follows_readings() { after.backs_releases_since(before) }
    }
  }
}
