// The half of model.tests that works out what a certificate should say. It walks along the pieces
// and uses floats, where the server compares offsets in whole numbers.
import json { Json }
import ./ingot_forms { Run, ingot_form }

pub const properties: List<Text> = ["oxygen_ppma", "carbon_ppma"]
const million = 1_000_000

pub type Kind = wafer | test_slice | scrap

// A piece's kind, thickness and saw loss.
pub type Piece = (Kind, Int, Int)

pub data Valid { number: Int, level: Int }

pub data Ingot {
  id: Text = "",
  serial: Text,
  pieces: List<Piece>,
  valid: Map<(Int, Int), Valid> = Map(),  // By piece and property.
  entered: List<Int> = [],                // The slice of every reading, valid or not.
}

pub type Value = Decimal(6)

pub data Used {
  reading: Int,
  property: Text,
  value: Value,
  slice: Int,
  start_um: Int,
  thickness_um: Int,
}

pub data Guess { value: Value, seed_side_reading: Int, tail_side_reading: Int }
pub data Check { property: Text, verdict: Text, estimate: Guess? }

pub data Wafer {
  number: Int,
  start_um: Int,
  thickness_um: Int,
  qualifies: Bool,
  checks: List<Check>,
}

pub data Body is Json { ingot_serial: Text, readings: List<Used>, wafers: List<Wafer> }

pub fn Body.failing(self) -> List<Wafer> { @wafers.filter(wafer => not wafer.qualifies) }

pub fn Ingot.form(self) -> Text {
  cuts = @pieces.map(((kind, thickness_um, saw_loss_um)) => Run {
    kind: kind.name,
    thickness_um,
    saw_loss_um,
  })

  ingot_form(@serial, cuts, length_um: @start(@pieces.size + 1))
}

// The piece number of a test slice, counting those from 0. It wraps around the ones there are.
pub fn Ingot.slice(self, nth: Int) -> Int? {
  slices = List.filled_by(@pieces.size, at => at + 1).filter(piece => @kind(piece) == :test_slice)
  if slices.is_empty() { none } else { slices[nth % slices.size] }
}

pub fn Ingot.kind(self, piece: Int) -> Kind? { (try @pieces.get(piece - 1)).0 }

fn Ingot.start(self, piece: Int) -> Int {
  @pieces[..piece - 1].sum(((_, thickness, loss)) => thickness + loss)
}

fn Ingot.thickness(self, piece: Int) -> Int { @pieces[piece - 1].1 }

fn Ingot.center(self, piece: Int) -> F64 { F64(@start(piece)) + F64(@thickness(piece)) / 2.0 }

fn Ingot.guess(self, wafer: Int, property: Int) -> Guess? {
  var left = wafer, right = wafer
  while left > 0 and not @valid.has((left, property)) { left -= 1 }
  while right <= @pieces.size and not @valid.has((right, property)) { right += 1 }
  seed = try @valid.get((left, property))
  tail = try @valid.get((right, property))

  // Dividing last keeps an exact half exact.
  rise = F64((tail.level - seed.level) * million) * (@center(wafer) - @center(left))
  level = F64(seed.level * million) + rise / (@center(right) - @center(left))
  millionths = level.round().to_int() else panic("levels are small")
  Guess {
    value: Value.units(millionths),
    seed_side_reading: seed.number,
    tail_side_reading: tail.number,
  }
}

fn Ingot.check(self, wafer: Int, property: Int) -> Check {
  estimate = @guess(wafer, property)
  verdict = match estimate {
    some(guess) => if 3 <= guess.value <= 6 { "in_spec" } else { "out_of_spec" }
    none => "unbracketed"
  }

  Check { property: properties[property], verdict, estimate }
}

pub fn Ingot.body(self, numbers: [Int], wanted: [Int]) -> Body {
  wafers = numbers.map(number => {
    checks = wanted.map(property => @check(number, property))
    qualifies = checks.all(done => done.verdict == "in_spec")
    Wafer { number, start_um: @start(number), thickness_um: @thickness(number), qualifies, checks }
  })

  guesses = wafers.flat_map(wafer => wafer.checks.filter_map(done => done.estimate))
  var readings = List<Used>()
  for (slice, property), Valid { number, level } in @valid {
    if guesses.any(
      guess => guess.seed_side_reading == number or guess.tail_side_reading == number
    ) {
      readings.push(Used {
        reading: number,
        property: properties[property],
        value: Value.units(level * million),
        slice,
        start_um: @start(slice),
        thickness_um: @thickness(slice),
      })
    }
  }

  Body { ingot_serial: @serial, readings: readings.sorted_by(used => used.reading), wafers }
}
