// Runs generated histories against the server and against a plain model, which calls none of the
// server's code, and compares every draft, certificate and recall after each step.
import json { Json }
import server/scenarios { Reply, TestClient, kill, start }
import ./model_ingot { Body, Ingot, Kind, Piece, Valid, Wafer, properties }
import ./scene { Plant, add_customer, add_person, open_plant, with_server }

const uneven: List<Piece> = [
  (:test_slice, 2_001, 300),
  (:wafer, 775, 150),
  (:wafer, 725, 0),
  (:test_slice, 1_500, 7),
  (:wafer, 300, 90),
  (:wafer, 9_000, 1),
  (:test_slice, 1, 1),
  (:wafer, 776, 151),
  (:wafer, 777, 152),
  (:test_slice, 3_000, 0),
]

// This one has scrap between its slices, two slices together, and wafers outside all of them.
const scrappy: List<Piece> = [
  (:scrap, 40_000, 301),
  (:wafer, 775, 150),
  (:test_slice, 1_200, 150),
  (:wafer, 775, 149),
  (:scrap, 12_345, 0),
  (:wafer, 525, 150),
  (:test_slice, 999, 150),
  (:test_slice, 1_000, 0),
  (:scrap, 1, 1),
  (:wafer, 775, 150),
  (:test_slice, 2_000, 150),
  (:wafer, 775, 0),
]

type IngotIndex = Int where 0 <= it <= 1
type PieceIndex = Int where 0 <= it <= 9  // It wraps around the pieces that there are.
type Slice = Int where 0 <= it <= 3
type Property = Int where 0 <= it <= 1
type LotIndex = Int where 0 <= it <= 9  // It wraps around the lots that there are.
type Level = Int where 0 <= it <= 9     // Every lot allows 3 to 6.

// Making the same correction twice undoes it, so that drafts also go away.
type Correction = thickness(PieceIndex) | saw_loss(PieceIndex) | serial

// These count from the tail end, where a piece is likeliest to be free.
type Recut = add(PieceIndex, Kind) | remove(PieceIndex) | change(PieceIndex, Kind)

type Step =
  | set(IngotIndex, Slice, Property, Level)
  | discard(IngotIndex, Slice, Property)
  | correct(IngotIndex, Correction)
  | recut(IngotIndex, Recut)
  | release(LotIndex)
  | release_all
  | ship(LotIndex)
  | cancel(LotIndex)
  | resell(LotIndex)
  | crash

data Buyer { id: Text, name: Text, client: TestClient }

type Stage = open | shipped | canceled

data Lot {
  id: Text = "",
  ingot: Int,
  buyer: Int,
  wafers: List<Int>,
  properties: List<Int>,
  released: List<Body> = [],
  stage: Stage = :open,
}

data Model { plant: Plant, buyers: List<Buyer>, ingots: List<Ingot>, lots: List<Lot> = [] }

fn Model.at_ingot(self, ingot: Int) -> Plant { Plant { ..@plant, ingot: @ingots[ingot].id } }

fn Model.body(self, lot: Lot) -> Body { @ingots[lot.ingot].body(lot.wafers, lot.properties) }

fn Model.has_draft(self, lot: Lot) -> Bool {
  lot.stage is not :canceled and (lot.released.last() else return true) != @body(lot)
}

// Takes the step in the model and on the server.
fn Model.play(edit self, step: Step) {
  match step {
    :set(ingot, slice, property, level) => @set(ingot, slice, property, level)
    :discard(ingot, slice, property) => @discard(ingot, slice, property)
    :correct(ingot, correction) => @correct(ingot, correction)
    :recut(ingot, recut) => @recut(ingot, recut)
    :release(at) => @release(at % @lots.size)
    :release_all => for at in 0..@lots.size { @release(at) }
    :ship(at) => @ship(at % @lots.size)
    :cancel(at) => @cancel(at % @lots.size)
    :resell(at) => {
      lot = @lots[at % @lots.size]
      @sell(Lot { ..lot, buyer: 1 - lot.buyer, released: [], stage: :open })
    }
    :crash => {
      kill()
      start([])
    }
  }
}

fn Model.set(edit self, at: Int, slice: Slice, property: Property, level: Level) {
  before = copy self
  key = (@ingots[at].slice(slice) else return, property)
  reply = match @ingots[at].valid.get(key) {
    some(present) => @at_ingot(at).correct_reading(present.number, "{level}")
    none => @at_ingot(at).measure(key.0, "{level}", properties[property])
  }

  is_new = @ingots[at].valid.get(key)?.level != level
  expect reply.status() == if is_new { 201 } else { 409 }
  if not is_new { return }
  @ingots[at].entered.push(key.0)
  @ingots[at].valid[key] = Valid { number: @ingots[at].entered.size, level }
  @compare_impact(reply, at, before)
}

fn Model.discard(edit self, at: Int, slice: Slice, property: Property) {
  before = copy self
  key = (@ingots[at].slice(slice) else return, property)
  present = @ingots[at].valid.swap_remove(key) else return
  reply = @at_ingot(at).discard(present.number)
  expect reply.status() == 200
  @compare_impact(reply, at, before)
}

fn Model.correct(edit self, at: Int, correction: Correction) {
  before = copy self
  edit ingot = @ingots[at]
  match correction {
    :thickness(piece) => ingot.pieces[piece % ingot.pieces.size].1 ^= 77
    :saw_loss(piece) => ingot.pieces[piece % ingot.pieces.size].2 ^= 77
    :serial => ingot.serial = ingot.serial.strip_suffix("-b") else "{ingot.serial}-b"
  }

  reply = @plant.technician.put("/ingots/{ingot.id}", ingot.form())
  expect reply.status() == 200
  @compare_impact(reply, at, before)
}

// The pieces that have a valid reading, or are in a lot that isn't canceled.
fn Model.held(self, at: Int) -> List<Int> {
  live = @lots.filter(lot => lot.ingot == at and lot.stage is not :canceled)
  @ingots[at].valid.keys().map(key => key.0) + live.flat_map(lot => lot.wafers)
}

fn Model.recut(edit self, at: Int, recut: Recut) {
  before = copy self
  var ingot = copy @ingots[at]
  size = ingot.pieces.size
  match recut {
    :add(piece, kind) => ingot.pieces.insert(size - piece % (size + 1), (kind, 600, 100))
    :remove(piece) => if size > 1 { _ = ingot.pieces.remove(size - 1 - piece % size) }
    :change(piece, kind) => ingot.pieces[size - 1 - piece % size].0 = kind
  }

  reply = @plant.technician.put("/ingots/{ingot.id}", ingot.form())
  last_held = @held(at).max() else 0
  for piece in 1..=last_held {
    if ingot.kind(piece) != @ingots[at].kind(piece) {
      expect reply.status() == 409 and reply.text_at("message").contains("piece {last_held} ")
      return
    }
  }

  expect reply.status() == 200
  @ingots[at] = ingot
  @compare_impact(reply, at, before)
  @compare_numbers(at)
}

fn Model.sell(edit self, lot: Lot) {
  limits = lot.properties.map(
    at => json.object().put("property", properties[at]).put("min", 3).put("max", 6).finish()
  )

  // The first piece that can't be sold decides the refusal.
  held = @held(lot.ingot)
  refusals = lot.wafers.filter_map(piece => {
    if @ingots[lot.ingot].kind(piece) != :wafer { return some(400) }
    if held.has(piece) { some(409) } else { none }
  })

  made = @at_ingot(lot.ingot).sell(@buyers[lot.buyer].id, lot.wafers, "[{limits.join(",")}]")
  expect made.status() == (refusals.first() else 201)
  if refusals.is_empty() { @lots.push(Lot { ..lot, id: made.text_at("id") }) }
}

fn Model.release(edit self, at: Int) {
  lot = @lots[at]
  if not @has_draft(lot) { return }
  may_release = not lot.released.is_empty() or @body(lot).failing().is_empty()
  expect @plant.release(lot.id).status() == if may_release { 201 } else { 409 }
  if may_release { @lots[at].released.push(@body(lot)) }
}

fn Model.ship(edit self, at: Int) {
  lot = @lots[at]
  may_ship = lot.stage is :open and not @has_draft(lot) and @body(lot).failing().is_empty()
  expect @plant.ship(lot.id).status() == if may_ship { 204 } else { 409 }
  if may_ship { @lots[at].stage = :shipped }
}

fn Model.cancel(edit self, at: Int) {
  may_cancel = @lots[at].stage is :open
  expect @plant.cancel(@lots[at].id).status() == if may_cancel { 204 } else { 409 }
  if may_cancel { @lots[at].stage = :canceled }
}

fn sent<T: Json + Owned>(reply: Reply) -> T {
  json.try_decode<T>(reply.body) else panic("the reply has the fields that the model compares")
}

data Recalled { lot: Text, wafers: List<Int> }
data Impact is Json { drafted_lots: List<Text>, recalls: List<Recalled> }

fn Model.compare_impact(self, reply: Reply, ingot: Int, before: Model) {
  drafted = @lots.filter(lot => @has_draft(lot) and @body(lot) != before.body(lot))
  recalls = @lots.filter(lot => lot.ingot == ingot).filter_map(lot => @recall(lot))
  expect sent<Impact>(reply) == Impact {
    drafted_lots: drafted.map(lot => lot.id),
    recalls: recalls.map(recall => Recalled {
      lot: recall.lot,
      wafers: recall.wafers.map(wafer => wafer.number),
    }),
  }
}

data Changes {
  previous_serial: Text?,
  dropped_readings: List<Int>,
  added_readings: List<Int>,
  moved_readings: List<Int>,
  changed_wafers: List<Int>,
}

data Heading is Json { revision: Int, unqualified_wafers: List<Int>, changes: Changes? }

// Compares a draft or a certificate, given the revisions before it. Readings may be in any order.
fn compare_document(reply: Reply, expected: Body, earlier: [Body]) {
  expect reply.status() == 200
  var body = sent<Body>(reply), heading = sent<Heading>(reply)
  body.readings.sort_by(used => used.reading)
  if edit heading.changes is some(changes) {
    changes.dropped_readings.sort()
    changes.added_readings.sort()
    changes.moved_readings.sort()
  }

  expect body == expected
  expect heading == Heading {
    revision: earlier.size + 1,
    unqualified_wafers: expected.failing().map(wafer => wafer.number),
    changes: if earlier.last() is some(previous) { changes_from(previous, expected) } else { none },
  }
}

// A reading whose slice has moved is still the same reading.
fn changes_from(was: Body, now: Body) -> Changes {
  earlier = was.readings.map(used => used.reading)
  later = now.readings.map(used => used.reading)
  changed = now.wafers.filter(wafer => not was.wafers.has(wafer))
  moved = now.readings.filter(used => earlier.has(used.reading) and not was.readings.has(used))
  Changes {
    previous_serial: if was.ingot_serial != now.ingot_serial { was.ingot_serial } else { none },
    dropped_readings: earlier.filter(number => not later.has(number)),
    added_readings: later.filter(number => not earlier.has(number)),
    moved_readings: moved.map(used => used.reading),
    changed_wafers: changed.map(wafer => wafer.number),
  }
}

data Page<T> { items: List<T> }
Page<T: Json> is Json

data Entered is Json { slice: Int }

// Readings and lots keep the piece numbers that they were entered with.
fn Model.compare_numbers(self, at: Int) {
  readings = @plant.technician.get("/ingots/{@ingots[at].id}/readings?limit=200")
  expect sent<Page<Entered>>(readings).items.map(row => row.slice) == @ingots[at].entered
  for lot in @lots.filter(lot => lot.ingot == at) {
    expect @plant.manager.get("/lots/{lot.id}").json_at("wafers") == json.encode(lot.wafers)
  }
}

data Mark is Json {
  lot: Text,
  revision: Int,
  customer_name: Text,
  status: Text,
  superseded_by: Int?,
}

fn Model.marks(self, lot: Lot) -> List<Mark> {
  newest = Mark {
    lot: lot.id,
    revision: lot.released.size,
    customer_name: @buyers[lot.buyer].name,
    status: if lot.stage is :canceled {
      "void"
    } else if @has_draft(lot) {
      "under_review"
    } else {
      "current"
    },
    superseded_by: none,
  }

  List.filled_by(lot.released.size, at => {
    if at + 1 == newest.revision { return copy newest }
    Mark { ..newest, revision: at + 1, status: "superseded", superseded_by: newest.revision }
  })
}

fn Model.compare_lot(self, lot: Lot) {
  draft = @plant.draft(lot.id)
  expect draft.status() == if @has_draft(lot) { 200 } else { 404 }
  if @has_draft(lot) { compare_document(draft, @body(lot), lot.released) }

  (owner, outsider) = (@buyers[lot.buyer].client, @buyers[1 - lot.buyer].client)
  for at, mark in @marks(lot) {
    issued = owner.get("/certificates/{lot.id}/{at + 1}")
    compare_document(issued, lot.released[at], lot.released[..at])
    expect sent<Mark>(issued) == mark
    expect @plant.manager.get("/certificates/{lot.id}/{at + 1}").body == issued.body
  }

  expect outsider.get("/certificates/{lot.id}/{lot.released.size}").status() == 404
  expect owner.get("/certificates/{lot.id}/{lot.released.size + 1}").status() == 404
}

data Recall is Json { lot: Text, customer: Text, is_amendment_released: Bool, wafers: List<Wafer> }

fn Model.recall(self, lot: Lot) -> Recall? {
  if lot.stage is not :shipped { return none }
  wafers = @body(lot).failing()
  if wafers.is_empty() { return none }
  Recall {
    lot: lot.id,
    customer: @buyers[lot.buyer].id,
    is_amendment_released: not @has_draft(lot),
    wafers,
  }
}

fn Model.compare(self) {
  for lot in @lots { @compare_lot(lot) }
  for at, buyer in @buyers {
    own = @lots.filter(lot => lot.buyer == at).flat_map(lot => @marks(lot))
    expect sent<Page<Mark>>(buyer.client.get("/certificates?limit=200")).items == own.reversed()
  }

  expect sent<Page<Recall>>(@plant.manager.get("/recalls")).items
    == @lots.filter_map(lot => @recall(lot))
}

fn add_buyer(plant: Plant, name: Str) -> Buyer {
  id = add_customer(plant.manager, name)
  Buyer { id, name, client: add_person(plant.admin, "{name}-buyer", "customer", id) }
}

fn add_ingot(plant: Plant, serial: Str, pieces: List<Piece>) -> Ingot {
  ingot = Ingot { serial, pieces }
  Ingot { ..ingot, id: plant.technician.post("/ingots", ingot.form()).text_at("id") }
}

const first_lots: List<Lot> = [
  Lot { ingot: 0, buyer: 0, wafers: [2, 6, 9], properties: [0, 1] },
  Lot { ingot: 0, buyer: 1, wafers: [3, 5], properties: [0] },
  Lot { ingot: 0, buyer: 0, wafers: [8], properties: [1] },
  Lot { ingot: 1, buyer: 1, wafers: [4, 10], properties: [0] },
  Lot { ingot: 1, buyer: 0, wafers: [6], properties: [0] },
  Lot { ingot: 1, buyer: 1, wafers: [2, 12], properties: [1, 0] },
]

// Each ingot starts with one lot shipped, one certified and one in draft.
const usual_opening: List<Step> = [
  :set(0, 0, 0, 3),
  :set(0, 2, 0, 4),
  :set(0, 3, 0, 6),
  :set(0, 0, 1, 5),
  :set(0, 3, 1, 4),
  :release(0),
  :ship(0),
  :release(1),
  :set(1, 3, 0, 3),
  :set(1, 0, 0, 6),
  :release(3),
  :ship(3),
  :release(4),
]

// This leaves the first ingot held only through piece 5. A withdrawn reading and two canceled lots,
// one of them with a certificate, name the pieces after that.
const loose_opening: List<Step> = [
  :set(0, 0, 0, 3),
  :set(0, 3, 0, 6),
  :set(0, 0, 1, 5),
  :set(0, 3, 1, 4),
  :release(0),
  :release(1),
  :discard(0, 3, 0),
  :discard(0, 3, 1),
  :cancel(0),
  :cancel(2),
]

fn play_history(steps: [Step], opening: [Step] = usual_opening) {
  with_server(() => {
    plant = open_plant()
    var model = Model {
      plant,
      buyers: [add_buyer(plant, "Acme"), add_buyer(plant, "Bolt")],
      ingots: [add_ingot(plant, "uneven", uneven), add_ingot(plant, "scrappy", scrappy)],
    }

    for lot in first_lots { model.sell(lot) }
    for step in opening { model.play(step) }
    for step in steps {
      model.play(step)
      model.compare()
    }
  })
}

test "the server agrees with a plain model" (steps: List<Step>) with scenarios {
  set_time_limit(10m)
  play_history(steps)
}

// Just the steps that hold, free and recut the first ingot's pieces.
type RecuttingStep =
  | recut(Recut)
  | set(Slice, Level)
  | discard(Slice)
  | cancel(LotIndex)
  | resell(LotIndex)

fn RecuttingStep.step(self) -> Step {
  match self {
    :recut(recut) => :recut(0, recut)
    :set(slice, level) => :set(0, slice, 0, level)
    :discard(slice) => :discard(0, slice, 0)
    :cancel(lot) => :cancel(lot)
    :resell(lot) => :resell(lot)
  }
}

test "it agrees on which pieces can be recut" (steps: List<RecuttingStep>) with scenarios {
  set_time_limit(10m)
  play_history(steps.map(drawn => drawn.step()), loose_opening)
}

// Generated histories seldom take the steps that these need in the right order.
test "it agrees when corrections are undone, and canceled wafers are sold again" with scenarios {
  set_time_limit(2m)
  play_history([
    :correct(1, :saw_loss(4)),
    :correct(1, :saw_loss(4)),
    :correct(0, :serial),
    :release_all,
    :correct(0, :thickness(6)),
    :release_all,
    :set(0, 0, 0, 0),
    :cancel(1),
    :resell(1),
    :resell(1),
    :release_all,
    :crash,
    :set(0, 0, 0, 3),
    :release_all,
    :ship(6),
    :discard(0, 0, 0),
    :discard(1, 3, 0),
    :set(1, 1, 0, 5),
    :release_all,
  ])
}
