// These tests break each rule on purpose. The routes never do, so nothing else would notice if a
// rule were weakened, or dropped from `State.rules`.
import ./certificate { Certificate }
import ./drafting
import ./findings
import ./layout { Cut }
import ./reading { Withdrawal }
import ./signature { Signature }
import ./state { Customer, Ingot }
import ./words { Name }

const signed = Signature { by: "ann", at: Moment.epoch() }
const withdrawal = Withdrawal { reason: "cracked", replaced_by: none, entered: signed }

// Ingot "i" has wafers 2 and 3 between two test slices, and readings 1 and 2 are of those.
fn measured() -> State {
  slice = Cut { kind: :test_slice, thickness_um: 1, saw_loss_um: 0 }
  located = layout.lay_out(4, [slice, Cut { ..slice, kind: :wafer, count: 2 }, slice])
  first = Reading { slice: 1, property: :oxygen_ppma, value: 10, entered: signed }

  var state = State {}
  state.customers.insert("acme", Customer { name: "Acme" })
  state.ingots.insert("i", Ingot { serial: "CZ-1", layout: located, entered: signed })
  state.readings.insert(("i", 1), first)
  state.readings.insert(("i", 2), Reading { ..first, slice: 4 })
  state
}

// Returns the name of the rule that the edit breaks, if any.
fn broken_rule(before: State, by: role.Role, make_edit: fn(edit State)) -> Text? {
  var after = copy before, tx = saved_state.fake_tx("ann", Moment.epoch(), by.rank)
  make_edit(edit after)
  saved_state.run_rules(before, after, edit tx)
  tx.broken_rule.map(broken => "{broken.text()}")
}

test "a customer can be added, but not renamed or removed" {
  rule = "a customer is never renamed or removed"
  bolt = Customer { name: "Bolt" }
  expect broken_rule(measured(), :admin, state => state.customers.put("bolt", bolt)) is none
  expect broken_rule(measured(), :admin, state => state.customers.put("acme", bolt)) == rule
  expect broken_rule(measured(), :admin, state => state.customers.remove("acme")) == rule
}

test "only an admin says who acts for a customer" {
  expect broken_rule(measured(), :admin, state => state.contacts.put("bo", "acme")) is none
  expect broken_rule(measured(), :quality_manager, state => state.contacts.put("bo", "acme"))
    == "only an admin says who acts for a customer"
}

test "an invitation can't be put down to another admin" {
  expect broken_rule(measured(), :admin, state => state.inviters.put("bo", "ann")) is none
  expect broken_rule(measured(), :admin, state => state.inviters.put("bo", "root"))
    == "an invitation names the admin who made it"
}

test "a reading can't be edited, removed or restored" {
  rule = "a reading changes only by being withdrawn"
  var before = measured()
  _ = before.readings.update(("i", 2), row => row.withdrawal = withdrawal)
  expect broken_rule(before, :admin, state => state.readings.remove(("i", 1))) == rule
  expect broken_rule(before, :admin, state => {
    _ = state.readings.update(("i", 1), row => row.value = 1)
  }) == rule

  expect broken_rule(before, :admin, state => {
    _ = state.readings.update(("i", 2), row => row.withdrawal = none)
  }) == rule
}

fn reassess(edit state: State) {
  var tx = saved_state.fake_tx("ann", Moment.epoch())
  _ = drafting.reassess_ingot(edit state, edit tx, "i")
}

// Lot "l" has both wafers, and a draft.
fn drafted() -> State {
  var state = measured()
  limit = findings.Limit { property: :oxygen_ppma, min: none, max: none }
  state.lots.insert("l", Lot {
    customer: "acme",
    ingot: "i",
    first_reference: "PO-1",
    wafers: [2, 3],
    limits: [limit],
    entered: signed,
  })

  reassess(edit state)
  state
}

fn discard(edit state: State) {
  _ = state.readings.update(("i", 2), row => row.withdrawal = withdrawal)
}

const follows_readings = "every lot follows the valid readings"

test "a draft can't be lost or left stale" {
  expect broken_rule(drafted(), :admin, state => state.drafts.remove("l")) == follows_readings
  expect broken_rule(drafted(), :admin, discard) == follows_readings
  expect broken_rule(drafted(), :admin, state => {
    discard(edit state)
    reassess(edit state)
  }) is none
}

test "a canceled lot can't keep its draft" {
  expect follows_readings == broken_rule(drafted(), :admin, state => {
    _ = state.lots.update("l", row => row.stage = :canceled)
  })
}

test "a lot can't be removed, or given to another customer" {
  expect broken_rule(drafted(), :admin, state => state.lots.remove("l"))
    == "a lot changes only by being closed"
  expect broken_rule(drafted(), :admin, state => {
    _ = state.lots.update("l", row => row.customer = "bolt")
  }) == "a lot changes only by being closed"
}

// Corrects the cuts of ingot "i" to these pieces, each 5 µm thick.
fn recut(edit state: State, kinds: [layout.Kind]) {
  cuts = kinds.map(kind => Cut { kind, thickness_um: 5, saw_loss_um: 0 })
  located = layout.lay_out(5 * kinds.size, cuts) catch _ { panic("they add up") }
  _ = state.ingots.update("i", row => row.layout = located)
}

const keeps_pieces = "an ingot stays, and keeps its held pieces"

test "an ingot that nothing refers to can be cut in any way, but not removed" {
  var unused = measured()
  unused.readings.clear()
  expect broken_rule(unused, :admin, state => recut(edit state, [:scrap])) is none
  expect broken_rule(unused, :admin, state => state.ingots.remove("i")) == keeps_pieces
}

test "a valid reading or a lot fixes the kinds of pieces through its own, but not their sizes" {
  var unmeasured = drafted()
  unmeasured.readings.clear()
  expect keeps_pieces == broken_rule(unmeasured, :admin, state => {
    recut(edit state, [:scrap, :wafer, :wafer, :test_slice])
  })

  expect keeps_pieces == broken_rule(measured(), :admin, state => {
    recut(edit state, [:test_slice, :scrap, :wafer, :test_slice])
  })

  kinds: List<layout.Kind> = [:test_slice, :wafer, :wafer, :test_slice]
  for tail in [List<layout.Kind>(), [:scrap]] {
    expect keeps_pieces
      == broken_rule(measured(), :admin, state => recut(edit state, kinds[..3] + tail))

    for (before, last_held) in [(copy unmeasured, 3), (measured(), 4)] {
      expect none == broken_rule(before, :admin, state => {
        recut(edit state, kinds[..last_held] + tail)
        reassess(edit state)
      })
    }
  }
}

test "a withdrawn reading or a canceled lot holds nothing" {
  var freed = drafted()
  discard(edit freed)
  _ = freed.lots.update("l", row => row.stage = :canceled)
  freed.drafts.remove("l")
  expect broken_rule(freed, :admin, state => recut(edit state, [:test_slice])) is none
  expect broken_rule(freed, :admin, state => recut(edit state, [:wafer])) == keeps_pieces
}

test "a serial that isn't printable ASCII can be kept, but not given to an ingot" {
  rule = "a new or changed serial is printable ASCII"
  serial: Name = each("CZ\u{1f}1", "CZ\u{7f}1", "CZ\u{2013}1")
  var older = measured()
  _ = older.ingots.update("i", row => row.serial = serial)
  ingot = older.ingots.get("i") else panic("it was just edited")
  expect broken_rule(measured(), :admin, state => state.ingots.put("i", ingot)) == rule
  expect broken_rule(measured(), :admin, state => state.ingots.put("j", ingot)) == rule
  expect none == broken_rule(older, :admin, state => {
    recut(edit state, [:test_slice, :wafer, :wafer, :test_slice])
  })
}

test "a serial that clashes can be kept, but not given to an ingot" {
  rule = "a new or changed serial is no other ingot's"
  twin = Ingot { ..(measured().ingots.get("i") else panic("it's there")), serial: "cz-1\u{a0}" }
  var apart = measured(), older = measured()
  apart.ingots.put("j", Ingot { ..twin, serial: "CZ-2" })
  older.ingots.put("j", twin)
  for before in [measured(), apart] {
    expect broken_rule(before, :admin, state => state.ingots.put("j", twin)) == rule
  }

  expect none == broken_rule(older, :admin, state => {
    recut(edit state, [:test_slice, :wafer, :wafer, :test_slice, :scrap])
  })
}

fn release(edit state: State) {
  draft = state.drafts.get("l") else panic("the lot has a draft")
  _ = drafting.release(edit state, "l", draft.id, none, signed) catch _ {
    panic("it can be released")
  }
}

fn certified() -> State {
  var state = drafted()
  release(edit state)
  state
}

test "only a manager releases, and only the draft, to the lot's customer" {
  rule = "a lot's draft is released to its customer"
  expect broken_rule(drafted(), :quality_manager, release) is none
  expect broken_rule(drafted(), :technician, release) == "only a manager releases"
  expect rule == broken_rule(drafted(), :admin, state => {
    release(edit state)
    _ = state.certificates.update(("l", 1), row => row.customer = "bolt")
  })

  expect rule == broken_rule(drafted(), :admin, state => {
    release(edit state)
    _ = state.certificates.update(("l", 1), row => row.findings.readings.clear())
  })
}

test "a new certificate has to record its lot's reference" {
  reference: Name? = each(none, some("PO-2"))
  expect "a certificate is issued under its lot's reference"
    == broken_rule(drafted(), :admin, state => {
      release(edit state)
      _ = state.certificates.update(("l", 1), row => row.reference = reference)
    })
}

test "a certificate can't be removed, or outlive its reading without an amendment" {
  expect broken_rule(certified(), :admin, state => state.certificates.remove(("l", 1)))
    == "a released certificate never changes"
  expect broken_rule(certified(), :admin, discard) == follows_readings
}

test "a first certificate can't have a wafer that doesn't qualify, though an amendment can" {
  var first = drafted(), amendment = certified()
  discard(edit first)
  reassess(edit first)
  draft = first.drafts.get("l") else panic("the lot has a draft")
  issued = Certificate {
    customer: "acme",
    findings: draft.findings,
    note: none,
    released: signed,
    reference: "PO-1",
  }

  expect "every wafer on a first certificate qualifies" == broken_rule(first, :admin, state => {
    state.certificates.insert(("l", 1), issued)
    state.drafts.remove("l")
  })

  discard(edit amendment)
  reassess(edit amendment)
  expect broken_rule(amendment, :admin, release) is none
}

test "a revision can't be skipped, or put before the first" {
  revision = each(-1, 0, 2)
  issued = certified().certificates.get(("l", 1)) else panic("the lot has a certificate")
  expect broken_rule(drafted(), :admin, state => state.certificates.put(("l", revision), issued))
    == "a new certificate is its lot's next revision"
}

test "a certificate that's still right can't have an amendment" {
  needless = drafted().drafts.get("l") else panic("the lot has a draft")
  expect broken_rule(certified(), :admin, state => state.drafts.put("l", needless))
    == follows_readings
}

fn ship(edit state: State) { _ = state.lots.update("l", row => row.stage = :shipped) }

test "a lot can't ship without a certificate" {
  expect broken_rule(certified(), :admin, ship) is none
  expect broken_rule(drafted(), :admin, ship) == "a lot is certified when it ships"
}

test "a recall can't be hidden by dropping it, or by reopening its lot" {
  var recalled = certified()
  ship(edit recalled)
  discard(edit recalled)
  reassess(edit recalled)
  expect broken_rule(recalled, :admin, state => state.recalls.remove("l")) == follows_readings
  expect "a lot changes only by being closed" == broken_rule(recalled, :admin, state => {
    _ = state.lots.update("l", row => row.stage = :open)
    reassess(edit state)
  })
}

// Order "o" is for two wafers, on the terms of lot "l".
const two_wafers = Order {
  customer: "acme",
  reference: "PO-1",
  limits: [findings.Limit { property: :oxygen_ppma, min: none, max: none }],
  quantity: 2,
  lot_size: 2,
  entered: signed,
}

fn ordered(order: Order = two_wafers) -> State {
  var state = measured()
  state.orders.insert("o", order)
  state
}

test "an order can be closed, but not edited, reopened or removed" {
  rule = "an order is only closed, or given a new reference"
  (closed, larger) = (Order { ..two_wafers, stage: :closed }, Order { ..two_wafers, quantity: 3 })
  expect broken_rule(ordered(), :admin, state => state.orders.put("o", closed)) is none
  expect broken_rule(ordered(), :admin, state => state.orders.put("o", larger)) == rule
  expect broken_rule(ordered(), :admin, state => state.orders.remove("o")) == rule
  expect broken_rule(ordered(closed), :admin, state => state.orders.put("o", two_wafers)) == rule
}

test "an order's reference can be corrected, but nothing else along with it" {
  rule = "an order is only closed, or given a new reference"
  corrected = Order { ..two_wafers, reference: "PO-2" }
  expect broken_rule(ordered(), :admin, state => state.orders.put("o", corrected)) is none
  for order in [
    Order { ..corrected, stage: :closed },
    Order { ..corrected, customer: "bolt" },
    Order { ..corrected, quantity: 3 },
    Order { ..corrected, limits: [findings.Limit { ..two_wafers.limits[0], min: 1 }] },
  ] {
    expect broken_rule(ordered(), :admin, state => state.orders.put("o", order)) == rule
  }
}

test "a lot can't ship more than its order's quantity" {
  var before = certified()
  before.orders.put("o", two_wafers)
  _ = before.lots.update("l", row => row.order = "o")
  expect broken_rule(before, :admin, ship) is none
  before.orders.put("o", Order { ..two_wafers, quantity: 1 })
  expect broken_rule(before, :admin, ship) == "no shipment takes an order above its quantity"
}

// Gives order "o" a new lot that's like lot "l".
fn fill(edit state: State, wafers: lot.WaferNumbers = [2, 3]) {
  like = (drafted() catch _ { panic("its cuts add up") }).lot("l")
  state.lots.insert("{wafers}", Lot { ..like, wafers, order: "o" })
  reassess(edit state)
}

test "an order's new lot has to qualify, and be on its terms while it's open" {
  rule = "a fill makes lots that qualify, on an open order's terms"
  expect broken_rule(ordered(), :admin, state => fill(edit state)) is none

  var unbracketed = ordered()
  discard(edit unbracketed)
  for before in [
    unbracketed,
    measured(),
    ordered(Order { ..two_wafers, stage: :closed }),
    ordered(Order { ..two_wafers, customer: "bolt" }),
    ordered(Order { ..two_wafers, reference: "PO-2" }),
    ordered(Order { ..two_wafers, limits: [findings.Limit { ..two_wafers.limits[0], min: 1 }] }),
    ordered(Order { ..two_wafers, lot_size: 1 }),
  ] {
    expect broken_rule(before, :admin, state => fill(edit state)) == rule
  }
}

test "an order's new lots can't have more wafers between them than it needs" {
  before = ordered(Order { ..two_wafers, quantity: 1 })
  expect broken_rule(before, :admin, state => fill(edit state, [2])) is none
  expect "a fill takes no more than is needed" == broken_rule(before, :admin, state => {
    fill(edit state, [2])
    fill(edit state, [3])
  })
}

test "an order's lot is released under the order's present reference" {
  var before = drafted()
  before.orders.put("o", Order { ..two_wafers, reference: "PO-2" })
  _ = before.lots.update("l", row => row.order = "o")
  expect broken_rule(before, :admin, release) is none
  expect "a certificate is issued under its lot's reference"
    == broken_rule(before, :admin, state => {
      release(edit state)
      _ = state.certificates.update(("l", 1), row => row.reference = "PO-1")
    })
}
