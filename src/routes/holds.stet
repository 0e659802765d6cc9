// A correction or discard that couldn't be saved leaves a doubted reading in force, so it holds
// back its ingot's shipments. Holds are kept in memory, since the store has just refused to write.
import error
import server/http { Response }
import ../state { State, database }

// Readings, by ingot and number.
pub type Holds { refused: Set<(Text, Int)> = Set() }
pub locked port Held = Holds { refuse, forget, readings }

pub fn Holds.new() -> Holds { Holds {} }
fn Holds.refuse(edit self, reading: (Text, Int)) { @refused.add(reading) }
fn Holds.forget(edit self, reading: (Text, Int)) { @refused.swap_remove(reading) }
fn Holds.readings(self) -> List<(Text, Int)> { @refused.keys() }

// Put this around the whole of a write that withdraws a reading, including its waits.
pub fn until_saved(ingot: Str, number: Int, write: fn() -> Response fails error.Error) -> Response {
  reading: (Text, Int) = (ingot, number)

  // A number that isn't in use yet mustn't hold the reading that later gets it.
  if not is_valid(database.state(), reading) { return write() }

  response = write() catch refusal {
    if refusal.status is 503 | 507 { Held.refuse(reading) }
    fail refusal
  }

  Held.forget(reading)
  response
}

pub type Doubts { readings: List<(Text, Int)> }

// A change can't call a port, so call this just before it, after any wait.
pub fn doubts() -> Doubts { Doubts { readings: Held.readings() } }

// Call this inside the change, so that a retry of a saved shipment still gets its first reply.
pub fn Doubts.check_for_shipping(self, state: State, ingot: Str) {
  claim fails == any reading in @readings {
    reading.0 == ingot and state.readings.row(reading) is some(row) and row.withdrawal is none
  }

  for reading in @readings {
    if reading.0 == ingot and is_valid(state, reading) {
      fail error.conflict(
        "a correction or discard of reading {reading.1} of this lot's ingot hasn't been saved",
        code: "withdrawal_unsaved",
      )
    }
  }
}

fn is_valid(state: State, reading: (Text, Int)) -> Bool {
  state.readings.get(reading) is some(row) and row.withdrawal is none
}
