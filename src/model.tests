// Runs generated histories against the server and against a plain model, which calls none of the
// server's code, and compares every draft, certificate and recall after each step.
import json { Json }
import server/scenarios { Reply, TestClient }
import ./model_ingot { Body, Ingot, Piece, Valid, Wafer, properties }
import ./scene { Plant, add_customer, add_person, open_plant, with_server }

const uneven: List<Piece> = [
  (:test_slice, 2_001, 300),
  (:wafer, 775, 150),
  (:wafer, 725, 0),
  (:test_slice, 1_500, 7),
  (:wafer, 300, 90),
  (:wafer, 9_000, 1),
  (:test_slice, 1, 1),
  (:wafer, 776, 151),
  (:wafer, 777, 152),
  (:test_slice, 3_000, 0),
]

type Slice = Int where 0 <= it <= 3
type Property = Int where 0 <= it <= 1
type LotIndex = Int where 0 <= it <= 2
type Level = Int where 0 <= it <= 9  // Every lot allows 3 to 6.

type Step =
  | set(Slice, Property, Level)
  | discard(Slice, Property)
  | release(LotIndex)
  | ship(LotIndex)

data Buyer { id: Text, name: Text, client: TestClient }

type Stage = open | shipped

data Lot {
  id: Text,
  buyer: Int,
  wafers: List<Int>,
  properties: List<Int>,
  released: List<Body> = [],
  stage: Stage = :open,
}

data Model { plant: Plant, buyers: List<Buyer>, ingot: Ingot, lots: List<Lot> = [] }

fn Model.body(self, lot: Lot) -> Body { @ingot.body(lot.wafers, lot.properties) }

fn Model.has_draft(self, lot: Lot) -> Bool { (lot.released.last() else return true) != @body(lot) }

// Takes the step in the model and on the server.
fn Model.play(edit self, step: Step) {
  match step {
    :set(slice, property, level) => @set(slice, property, level)
    :discard(slice, property) => {
      present = @ingot.valid.swap_remove((@ingot.slice(slice), property)) else return
      expect @plant.discard(present.number).status() == 200
    }
    :release(at) => @release(at)
    :ship(at) => @ship(at)
  }
}

fn Model.set(edit self, slice: Slice, property: Property, level: Level) {
  edit ingot = @ingot
  piece = ingot.slice(slice)
  reply = match ingot.valid.get((piece, property)) {
    some(present) => @plant.correct(present.number, "{level}")
    none => @plant.measure(piece, "{level}", properties[property])
  }

  is_new = ingot.valid.get((piece, property))?.level != level
  expect reply.status() == if is_new { 201 } else { 409 }
  if not is_new { return }
  ingot.entered += 1
  ingot.valid[(piece, property)] = Valid { number: ingot.entered, level }
}

fn Model.sell(edit self, buyer: Int, wafers: List<Int>, wanted: List<Int>) {
  limits = wanted.map(
    at => json.object().put("property", properties[at]).put("min", 3).put("max", 6).finish()
  )
  made = @plant.sell(@buyers[buyer].id, wafers, "[{limits.join(",")}]")
  @lots.push(Lot { id: made.text_at("id"), buyer, wafers, properties: wanted })
}

fn Model.release(edit self, at: Int) {
  lot = @lots[at]
  if not @has_draft(lot) { return }
  may_release = not lot.released.is_empty() or @body(lot).failing().is_empty()
  expect @plant.release(lot.id).status() == if may_release { 201 } else { 409 }
  if may_release { @lots[at].released.push(@body(lot)) }
}

fn Model.ship(edit self, at: Int) {
  lot = @lots[at]
  may_ship = lot.stage is :open and not @has_draft(lot) and @body(lot).failing().is_empty()
  expect @plant.ship(lot.id).status() == if may_ship { 204 } else { 409 }
  if may_ship { @lots[at].stage = :shipped }
}

fn sent<T: Json + Owned>(reply: Reply) -> T {
  expect reply.status() == 200
  json.try_decode<T>(reply.body) else panic("the reply has the fields that the model compares")
}

data Changes { dropped_readings: List<Int>, added_readings: List<Int>, changed_wafers: List<Int> }
data Heading is Json { revision: Int, unqualified_wafers: List<Int>, changes: Changes? }

// Compares a draft or a certificate, given the revisions before it. Readings may be in any order.
fn compare_document(reply: Reply, expected: Body, earlier: [Body]) {
  var body = sent<Body>(reply), heading = sent<Heading>(reply)
  body.readings.sort_by(used => used.reading)
  if edit heading.changes is some(changes) {
    changes.dropped_readings.sort()
    changes.added_readings.sort()
  }

  expect body == expected
  expect heading == Heading {
    revision: earlier.size + 1,
    unqualified_wafers: expected.failing().map(wafer => wafer.number),
    changes: if earlier.last() is some(previous) { changes_from(previous, expected) } else { none },
  }
}

fn changes_from(was: Body, now: Body) -> Changes {
  Changes {
    dropped_readings: was.readings
      .filter(used => not now.readings.has(used))
      .map(used => used.reading),
    added_readings: now.readings
      .filter(used => not was.readings.has(used))
      .map(used => used.reading),
    changed_wafers: now.wafers
      .filter(wafer => not was.wafers.has(wafer))
      .map(wafer => wafer.number),
  }
}

data Page<T> { items: List<T> }
Page<T: Json> is Json

data Mark is Json {
  lot: Text,
  revision: Int,
  customer_name: Text,
  status: Text,
  superseded_by: Int?,
}

fn Model.marks(self, lot: Lot) -> List<Mark> {
  newest = Mark {
    lot: lot.id,
    revision: lot.released.size,
    customer_name: @buyers[lot.buyer].name,
    status: if @has_draft(lot) { "under_review" } else { "current" },
    superseded_by: none,
  }

  List.filled_by(lot.released.size, at => {
    if at + 1 == newest.revision { return copy newest }
    Mark { ..newest, revision: at + 1, status: "superseded", superseded_by: newest.revision }
  })
}

fn Model.compare_lot(self, lot: Lot) {
  draft = @plant.draft(lot.id)
  expect draft.status() == if @has_draft(lot) { 200 } else { 404 }
  if @has_draft(lot) { compare_document(draft, @body(lot), lot.released) }

  (owner, outsider) = (@buyers[lot.buyer].client, @buyers[1 - lot.buyer].client)
  for at, mark in @marks(lot) {
    issued = owner.get("/certificates/{lot.id}/{at + 1}")
    compare_document(issued, lot.released[at], lot.released[..at])
    expect sent<Mark>(issued) == mark
    expect @plant.manager.get("/certificates/{lot.id}/{at + 1}").body == issued.body
  }

  expect outsider.get("/certificates/{lot.id}/{lot.released.size}").status() == 404
  expect owner.get("/certificates/{lot.id}/{lot.released.size + 1}").status() == 404
}

data Recall is Json { lot: Text, customer: Text, is_amendment_released: Bool, wafers: List<Wafer> }

fn Model.recall(self, lot: Lot) -> Recall? {
  wafers = @body(lot).failing()
  if lot.stage is not :shipped or wafers.is_empty() { return none }
  Recall {
    lot: lot.id,
    customer: @buyers[lot.buyer].id,
    is_amendment_released: not @has_draft(lot),
    wafers,
  }
}

fn Model.compare(self) {
  for lot in @lots { @compare_lot(lot) }
  for at, buyer in @buyers {
    own = @lots.filter(lot => lot.buyer == at).flat_map(lot => @marks(lot))
    expect sent<Page<Mark>>(buyer.client.get("/certificates?limit=200")).items == own.reversed()
  }

  expect sent<Page<Recall>>(@plant.manager.get("/recalls")).items
    == @lots.filter_map(lot => @recall(lot))
}

fn add_buyer(plant: Plant, name: Str) -> Buyer {
  id = add_customer(plant.manager, name)
  Buyer { id, name, client: add_person(plant.admin, "{name}-buyer", "customer", id) }
}

// Each history starts with one lot shipped, one certified and one in draft.
const opening: List<Step> = [
  :set(0, 0, 3),
  :set(2, 0, 4),
  :set(3, 0, 6),
  :set(0, 1, 5),
  :set(3, 1, 4),
  :release(0),
  :ship(0),
  :release(1),
]

fn play_history(steps: [Step]) {
  with_server(() => {
    var plant = open_plant()
    ingot = Ingot { serial: "uneven", pieces: uneven }
    plant.ingot = plant.technician.post("/ingots", ingot.form()).text_at("id")
    buyers: List<Buyer> = [add_buyer(plant, "Acme"), add_buyer(plant, "Bolt")]
    var model = Model { plant, buyers, ingot }
    model.sell(buyer: 0, wafers: [2, 6, 9], wanted: [0, 1])
    model.sell(buyer: 1, wafers: [3, 5], wanted: [0])
    model.sell(buyer: 0, wafers: [8], wanted: [1])

    for step in opening { model.play(step) }
    for step in steps {
      model.play(step)
      model.compare()
    }
  })
}

test "the server agrees with a plain model" (steps: List<Step>) with scenarios {
  set_time_limit(5m)
  play_history(steps)
}
