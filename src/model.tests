// Runs generated histories against the server and against a plain model, which calls none of the
// server's code, and compares every draft, certificate and recall after each step.
import json { Json }
import server/scenarios { Reply }
import ./scene { Plant, add_customer, ingot_form, open_plant, with_server }

// Each piece's thickness and saw loss. Pieces 1, 4, 7 and 10 are test slices.
const pieces: List<(Int, Int)> = [
  (2_001, 300),
  (775, 150),
  (725, 0),
  (1_500, 7),
  (300, 90),
  (9_000, 1),
  (1, 1),
  (776, 151),
  (777, 152),
  (3_000, 0),
]

const properties: List<Text> = ["oxygen_ppma", "carbon_ppma"]
const million = 1_000_000

type Slice = Int where 0 <= it <= 3
type Property = Int where 0 <= it <= 1
type LotIndex = Int where 0 <= it <= 2
type Level = Int where 0 <= it <= 9  // Every lot allows 3 to 6.

type Step =
  | set(Slice, Property, Level)
  | discard(Slice, Property)
  | release(LotIndex)
  | ship(LotIndex)

data Valid { number: Int, level: Int }
data Guess { millionths: Int, seed: Int, tail: Int }

data ModelLot {
  id: Text,
  wafers: List<Int>,
  properties: List<Int>,
  released: List<List<Guess?>> = [],
  is_shipped: Bool = false,
}

data Model { valid: Map<(Int, Int), Valid> = Map(), entered: Int = 0, lots: List<ModelLot> = [] }

fn center(piece: Int) -> F64 {
  F64(pieces[..piece - 1].sum(((thickness, loss)) => thickness + loss))
    + F64(pieces[piece - 1].0) / 2.0
}

fn Model.guess(self, wafer: Int, property: Int) -> Guess? {
  var left = wafer, right = wafer
  while left > 0 and not @valid.has((left, property)) { left -= 1 }
  while right <= pieces.size and not @valid.has((right, property)) { right += 1 }
  seed = try @valid.get((left, property))
  tail = try @valid.get((right, property))
  share = (center(wafer) - center(left)) / (center(right) - center(left))
  level = F64(seed.level) + share * F64(tail.level - seed.level)
  millionths = (level * F64(million)).round().to_int() else panic("levels are small")
  Guess { millionths, seed: seed.number, tail: tail.number }
}

fn Model.guesses(self, lot: ModelLot) -> List<Guess?> {
  lot.wafers.flat_map(wafer => lot.properties.map(property => @guess(wafer, property)))
}

fn Model.failing(self, lot: ModelLot) -> List<Int> {
  lot.wafers.filter(wafer => not lot.properties.all(property => {
    @guess(wafer, property) is some(guess) and 3 * million <= guess.millionths <= 6 * million
  }))
}

fn Model.has_draft(self, lot: ModelLot) -> Bool {
  (lot.released.last() else return true) != @guesses(lot)
}

// Takes the step in the model and on the server.
fn Model.play(edit self, plant: Plant, step: Step) {
  match step {
    :set(slice, property, level) => {
      piece = 3 * slice + 1
      reply = match @valid.get((piece, property)) {
        some(present) => plant.correct(present.number, "{level}")
        none => plant.measure(piece, "{level}", properties[property])
      }

      is_new = @valid.get((piece, property))?.level != level
      expect reply.status() == if is_new { 201 } else { 409 }
      if not is_new { return }
      @entered += 1
      @valid[(piece, property)] = Valid { number: @entered, level }
    }
    :discard(slice, property) => {
      present = @valid.swap_remove((3 * slice + 1, property)) else return
      expect plant.discard(present.number).status() == 200
    }
    :release(at) => {
      lot = @lots[at]
      if not @has_draft(lot) { return }
      may_release = not lot.released.is_empty() or @failing(lot).is_empty()
      expect plant.release(lot.id).status() == if may_release { 201 } else { 409 }
      if may_release { @lots[at].released.push(@guesses(lot)) }
    }
    :ship(at) => {
      lot = @lots[at]
      may_ship = not lot.is_shipped and not @has_draft(lot) and @failing(lot).is_empty()
      expect plant.ship(lot.id).status() == if may_ship { 204 } else { 409 }
      if may_ship { @lots[at].is_shipped = true }
    }
  }
}

type SentValue = Decimal(6)
data SentEstimate { value: SentValue, seed_side_reading: Int, tail_side_reading: Int }
data SentCheck { estimate: SentEstimate? }
data SentWafer { number: Int, qualifies: Bool, checks: List<SentCheck> }
data Sent is Json { lot: Text, wafers: List<SentWafer> }
data SentPage is Json { items: List<Sent> }

fn guesses_in(reply: Reply) -> List<Guess?> {
  sent = json.try_decode<Sent>(reply.body) else panic("it's a draft or a certificate")
  sent.wafers.flat_map(wafer => wafer.checks.map(done => done.estimate.map(found => {
    Guess {
      millionths: found.value.units,
      seed: found.seed_side_reading,
      tail: found.tail_side_reading,
    }
  })))
}

fn Model.compare_lot(self, plant: Plant, lot: ModelLot) {
  draft = plant.draft(lot.id)
  expect draft.status() == if @has_draft(lot) { 200 } else { 404 }
  if @has_draft(lot) {
    expect guesses_in(draft) == @guesses(lot)
    expect draft.json_at("unqualified_wafers") == json.encode(@failing(lot))
  }

  for at, guesses in lot.released {
    issued = plant.manager.get("/certificates/{lot.id}/{at + 1}")
    expect guesses_in(issued) == guesses
    status = if at + 1 < lot.released.size {
      "superseded"
    } else if @has_draft(lot) {
      "under_review"
    } else {
      "current"
    }

    expect issued.text_at("status") == status
  }
}

fn Model.compare_recalls(self, plant: Plant) {
  sent = json.try_decode<SentPage>(plant.manager.get("/recalls").body) else panic("it's a page")
  recalled = @lots.filter(lot => lot.is_shipped and not @failing(lot).is_empty())
  expect sent.items.map(item => (copy item.lot, item.wafers.map(wafer => wafer.number)))
    == recalled.map(lot => (copy lot.id, @failing(lot)))
}

fn uneven_plant() -> Plant {
  var cuts = List<Text>()
  for at, (thickness, loss) in pieces {
    kind = if at % 3 == 0 { "test_slice" } else { "wafer" }
    cuts.push(
      json.object()
        .put("kind", kind)
        .put("thickness_um", thickness)
        .put("saw_loss_um", loss)
        .finish()
    )
  }

  plant = open_plant()
  form = ingot_form("uneven", pieces.sum(piece => piece.0 + piece.1), "[{cuts.join(",")}]")
  Plant { ..plant, ingot: plant.technician.post("/ingots", form).text_at("id") }
}

fn sell(plant: Plant, wafers: List<Int>, wanted: List<Int>) -> ModelLot {
  limits = wanted.map(
    at => json.object().put("property", properties[at]).put("min", 3).put("max", 6).finish()
  )
  made = plant.sell(add_customer(plant.manager, "Acme"), wafers, "[{limits.join(",")}]")
  ModelLot { id: made.text_at("id"), wafers, properties: wanted }
}

// Each history starts with one lot shipped, one certified and one in draft.
const opening: List<Step> = [
  :set(0, 0, 3),
  :set(2, 0, 4),
  :set(3, 0, 6),
  :set(0, 1, 5),
  :set(3, 1, 4),
  :release(0),
  :ship(0),
  :release(1),
]

test "the server agrees with a plain model" (steps: List<Step>) with scenarios {
  set_time_limit(5m)
  with_server(() => {
    plant = uneven_plant()
    var model = Model {
      lots: [sell(plant, [2, 6, 9], [0, 1]), sell(plant, [3, 5], [0]), sell(plant, [8], [1])],
    }

    for step in opening { model.play(plant, step) }
    for step in steps {
      model.play(plant, step)
      for lot in model.lots { model.compare_lot(plant, lot) }
      model.compare_recalls(plant)
    }
  })
}
