// What's true of all the stored rows together. A new server starts out this way, and the end of
// `State.rules` proves that every change keeps it so. None of this runs.
part of state

pub proof fn new_state_is_valid() { claim State {}.has_numbered_revisions() }

// Each lot's certificates are numbered from 1, with no gaps.
pub spec fn State.has_numbered_revisions(self) -> Bool {
  every lot: Text {
    every revision: Int {
      (@certificates.row((lot, revision)) is not none)
        == (1 <= revision <= @certificates.count_in(:under(lot)))
    }
  }
}
