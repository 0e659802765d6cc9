// When the store's memory is full it refuses a discard like any other change, which would leave a
// bad reading in force. So new work is refused sooner, and the rest is kept for amendments.
// Those can still fill it, so shipping is refused along with new work.
import error
import server/config

// It's enough to redraft, recall and amend every wafer of the largest ingot.
const amendment_bytes = 32 << 20

pub type Room { has_enough: Bool }

// A change can't measure memory, so call this first.
pub fn measure() -> Room {
  Room { has_enough: config.has_memory_for_growth(amendment_bytes) }
}

// Call this inside the change, so that a retry of work that was saved still gets its first reply.
pub fn Room.check_for_new_work(self) {
  if @has_enough { return }
  refusal = error.new(507, "memory is nearly full, so new work is refused", code: "memory")
  fail error.with_client_message(refusal, "the memory that's left is kept for amendments")
}
