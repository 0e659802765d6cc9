// A correction or discard that isn't saved yet leaves a doubted reading in force, so it holds back
// its ingot's shipments. Holds are kept in memory, since the store may have no room for them.
import error
import tasks
import server/http { Request, Response }
import ../state { State, database }

// Readings, by ingot and number. Each request that's waiting has a ticket of its own.
pub type Holds {
  last_ticket: Int = 0,
  waiting: Map<Int, (Text, Int)> = Map(),
  refused: Set<(Text, Int)> = Set(),
}

pub locked port Held = Holds { begin, end, refuse, readings, is_any_waiting }

// A request that's stopped for memory or CPU time skips its `catch`, so a cleanup keeps its hold.
unique type Ticket { id: Int } cleanup Held.end(id, :crowded_out)

type Ending = saved | mistaken | crowded_out

pub fn Holds.new() -> Holds { Holds {} }

fn Holds.begin(edit self, reading: (Text, Int)) -> Ticket {
  @last_ticket += 1
  @waiting[@last_ticket] = reading
  Ticket { id: @last_ticket }
}

fn Holds.end(edit self, ticket: Int, ending: Ending) {
  reading = @waiting.swap_remove(ticket) else return
  match ending {
    :saved => { @refused.swap_remove(reading) }
    :mistaken => {}
    :crowded_out => @refuse(reading)
  }
}

fn Holds.refuse(edit self, reading: (Text, Int)) { @refused.add(reading) }

fn Holds.is_any_waiting(self) -> Bool { not @waiting.is_empty() }

fn Holds.readings(self) -> List<(Text, Int)> { @refused.keys() + @waiting.values() }

// Put this around the whole of a write that withdraws a reading, including its waits.
pub fn until_saved(ingot: Str, number: Int, write: fn() -> Response fails error.Error) -> Response {
  reading: (Text, Int) = (ingot, number)

  // A number that isn't in use yet mustn't hold the reading that later gets it.
  if not is_valid(database.state(), reading) { return write() }

  ticket = Held.begin(reading)
  response = write() catch refusal {
    Held.end(ticket.id, if is_for_room_or_time(refusal) { :crowded_out } else { :mistaken })
    fail refusal
  }

  Held.end(ticket.id, :saved)
  response
}

// An overloaded server may refuse a withdrawal without running its handler.
pub fn note_refusal(request: Request, refusal: error.Error) {
  if request.method != "POST" or not is_for_room_or_time(refusal) { return }
  ["", "ingots", ingot, "readings", number, "correct" | "discard"] =
    request.path.split('/').list() else return
  reading: (Text, Int) = (ingot, number.to_int() else return)
  if is_valid(database.state(), reading) { Held.refuse(reading) }
}

fn is_for_room_or_time(refusal: error.Error) -> Bool { refusal.status is 503 | 507 }

// The server runs only so many withdrawals at once, and the rest have no hold until their turn.
pub fn wait_for_queued_withdrawals() {
  capacity = http.capacity() else panic("the server is running")
  while Held.is_any_waiting() and http.long_running_count() >= capacity.max_long_running {
    if tasks.sleep(100ms) is not :woke {
      fail error.unavailable("the request ended while it waited for withdrawals")
    }
  }
}

pub type Doubts { readings: List<(Text, Int)> }

// A change can't call a port, so call this just before it, after any wait.
pub fn doubts() -> Doubts { Doubts { readings: Held.readings() } }

// Call this inside the change, so that a retry of a saved shipment still gets its first reply.
pub fn Doubts.check_for_shipping(self, state: State, ingot: Str) {
  claim fails == any reading in @readings {
    reading.0 == ingot and state.readings.row(reading) is some(row) and row.withdrawal is none
  }

  for reading in @readings {
    if reading.0 == ingot and is_valid(state, reading) {
      fail error.conflict(
        "a correction or discard of reading {reading.1} of this lot's ingot hasn't been saved",
        code: "withdrawal_unsaved",
      )
    }
  }
}

fn is_valid(state: State, reading: (Text, Int)) -> Bool {
  state.readings.get(reading) is some(row) and row.withdrawal is none
}
