// When the store's memory is full it refuses a discard like any other change, which would leave a
// bad reading in force. So new work is refused sooner, and the rest is kept for amendments.
// Those can still fill it, so shipping is refused along with new work.
import error
import semaphore { Semaphore }
import tasks
import server/config
import server/http { Response }

// It's enough to redraft, recall and amend every wafer of the largest ingot.
const amendment_bytes = 32 << 20

// It's more than the largest ingot takes, or the largest lot with its draft.
const new_work_bytes = 2 << 20

// Memory in use wavers by several megabytes, so a shortage ends only when this much more is free.
const recovery_bytes = 8 << 20

pub data Shortage { is_on: Bool = false }
pub fn Shortage.get(self) -> Bool { @is_on }
pub fn Shortage.set(edit self, is_on: Bool) { @is_on = is_on }
pub locked port IsShort = Shortage { get, set }

pub type Room { has_enough: Bool }

// This is private, since a measurement is stale once its request has waited for other writes.
fn measure() -> Room {
  if not config.has_memory_for_growth(amendment_bytes) {
    IsShort.set(true)
  } else if config.has_memory_for_growth(amendment_bytes + recovery_bytes) {
    IsShort.set(false)
  }

  Room { has_enough: not IsShort.get() }
}

// Call this inside the change, so that a retry of work that was saved still gets its first reply.
pub fn Room.check_for_new_work(self) {
  if @has_enough { return }
  refusal = error.new(507, "memory is nearly full, so new work is refused", code: "memory")
  fail error.with_client_message(refusal, "the memory that's left is kept for amendments")
}

// A write that can store much goes inside one of the three functions below, which decide when it
// runs. Each running write has a slot, so that many can share a sync to disk. One that has to run
// alone shuts the gate behind it, and then gathers every slot.
pub locked port Gate = Semaphore
pub locked port Slots = Semaphore
pub const slot_count = 32

// For a write that may use the room that's kept, such as an amendment. It runs beside others.
pub fn as_large_write<R: Any>(write: fn() -> R fails error.Error) -> R {
  wait_for_open_gate()
  with_slots(1, write)
}

// For new work that adds up to `new_work_bytes`. It runs beside others while there's room for one
// such write in every slot, and otherwise alone.
pub fn with_room_for_one(write: fn(Room) -> Response fails error.Error) -> Response {
  shared = as_large_write(() => {
    has_plenty = config.has_memory_for_growth(amendment_bytes + slot_count * new_work_bytes)
    if has_plenty { some(write(measure())) } else { none }
  })

  shared else with_steady_room(write)
}

// For a shipment, or a fill, which can add more than that. It runs alone, so no large write can use
// up the room between its being measured and the change that relies on it.
pub fn with_steady_room(write: fn(Room) -> Response fails error.Error) -> Response {
  with_permit(Gate, () => with_slots(slot_count, () => write(measure())))
}

// Without this, later writes would compete for the slots with one that's gathering them all. The
// permit is given straight back, since only that kind of write keeps the gate shut.
fn wait_for_open_gate() {
  with_permit(Gate, () => {})
}

fn with_slots<R: Any>(count: Int, write: fn() -> R fails error.Error) -> R {
  if count == 0 { return write() }

  // allow(may-not-terminate): each call takes one slot, and there are only `slot_count`.
  with_permit(Slots, () => with_slots(count - 1, write))
}

fn with_permit<R: Any>(lock: port Semaphore, work: fn() -> R fails error.Error) -> R {
  semaphore.with_permit(lock, work) catch tasks.CancelReason(_) {
    fail error.unavailable("the request ended while it waited for other writes")
  }
}
