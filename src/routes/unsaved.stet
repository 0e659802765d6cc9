// A correction or discard that isn't saved yet leaves a bad reading in force, so it stops its
// ingot's shipments. These are tracked in memory, since the store may have no room for them.
import error
import tasks
import server/http { Response }
import ../state { State, database }

// An ingot's id, and the number of one of its readings.
pub type ReadingKey = (Text, Int)

// Each request that's waiting has a ticket of its own.
pub type Tracker {
  last_ticket: Int = 0,
  waiting: Map<Int, ReadingKey> = Map(),
  refused: Set<ReadingKey> = Set(),
  last_full: MonotonicTime? = none,  // When one last ended while the server could run no more.
}

pub locked port Unsaved = Tracker { begin, end, refuse, readings, note_full, may_have_queue }

// A request that's stopped for memory or CPU time skips its `catch`, so a cleanup counts it as
// refused.
unique type Ticket { id: Int } cleanup Unsaved.end(id, :crowded_out)

type Ending = saved | mistaken | crowded_out

pub fn Tracker.new() -> Tracker { Tracker {} }

fn Tracker.begin(edit self, reading: ReadingKey) -> Ticket {
  @last_ticket += 1
  @waiting[@last_ticket] = reading
  Ticket { id: @last_ticket }
}

fn Tracker.end(edit self, ticket: Int, ending: Ending) {
  reading = @waiting.swap_remove(ticket) else return
  match ending {
    :saved => { @refused.swap_remove(reading) }
    :mistaken => {}
    :crowded_out => @refuse(reading)
  }
}

fn Tracker.refuse(edit self, reading: ReadingKey) { @refused.add(reading) }

fn Tracker.note_full(edit self, now: MonotonicTime) { @last_full = now }

// The server has room for a moment as its queue moves up, so that alone doesn't show it's empty.
fn Tracker.may_have_queue(self, is_full: Bool, now: MonotonicTime) -> Bool {
  (is_full and not @waiting.is_empty()) or (@last_full is some(then) and now - then < 1s)
}

fn Tracker.readings(self) -> List<ReadingKey> { @refused.keys() + @waiting.values() }

// Put this around the whole of a write that withdraws a reading, including its waits.
pub fn track(ingot: Str, number: Int, write: fn() -> Response fails error.Error) -> Response {
  reading: ReadingKey = (ingot, number)

  // A number that isn't in use yet mustn't count against the reading that later gets it.
  if not is_valid(database.state(), reading) { return write() }

  ticket = Unsaved.begin(reading)
  response = write() catch refusal {
    finish(ticket, if is_for_room_or_time(refusal) { :crowded_out } else { :mistaken })
    fail refusal
  }

  finish(ticket, :saved)
  response
}

fn finish(ticket: Ticket, ending: Ending) {
  if is_server_full() { Unsaved.note_full(Clock.monotonic()) }
  Unsaved.end(ticket.id, ending)
}

fn is_server_full() -> Bool {
  capacity = http.capacity() else panic("the server is running")
  http.long_running_count() >= capacity.max_long_running
}

// An overloaded server may refuse a withdrawal without running its handler, and so without `track`.
pub fn note_refusal(reading: ReadingKey, refusal: error.Error) {
  if is_for_room_or_time(refusal) and is_valid(database.state(), reading) {
    Unsaved.refuse(reading)
  }
}

fn is_for_room_or_time(refusal: error.Error) -> Bool { refusal.status is 503 | 507 }

// The server runs only so many withdrawals at once, and the rest aren't tracked until their turn.
pub fn wait_until_all_are_tracked() {
  while Unsaved.may_have_queue(is_server_full(), Clock.monotonic()) {
    if tasks.sleep(100ms) is not :woke {
      fail error.unavailable("the request ended while it waited for withdrawals")
    }
  }
}

// The readings whose withdrawals were unsaved at one moment.
pub type Snapshot { readings: List<ReadingKey> }

// A change can't call a port, so call this just before it, after any wait.
pub fn snapshot() -> Snapshot { Snapshot { readings: Unsaved.readings() } }

// Call this inside the change, so that a retry of a saved shipment still gets its first reply.
pub fn Snapshot.check_for_shipping(self, state: State, ingot: Str) {
  claim fails == any reading in @readings {
    reading.0 == ingot and state.readings.row(reading) is some(row) and row.withdrawal is none
  }

  for reading in @readings {
    if reading.0 == ingot and is_valid(state, reading) {
      fail error.conflict(
        "a correction or discard of reading {reading.1} of this lot's ingot hasn't been saved",
        code: "withdrawal_unsaved",
      )
    }
  }
}

fn is_valid(state: State, reading: ReadingKey) -> Bool {
  state.readings.get(reading) is some(row) and row.withdrawal is none
}
