// What's true of all the stored rows together. A new server starts out this way, and the end of
// `State.rules` proves that every change keeps it so. None of this runs.
part of state

pub proof fn new_state_is_valid() {
  claim State {}.has_numbered_revisions()
  claim State {}.reads_only_test_slices()
  claim State {}.sells_only_wafers()
  claim State {}.sells_each_wafer_once()
}

// Each lot's certificates are numbered from 1, with no gaps.
pub spec fn State.has_numbered_revisions(self) -> Bool {
  every lot: Text {
    every revision: Int {
      (@certificates.row((lot, revision)) is not none)
        == (1 <= revision <= @certificates.count_in(:under(lot)))
    }
  }
}

spec fn State.has_piece(self, ingot: Str, number: Int, kind: layout.Kind) -> Bool {
  @ingots.row(ingot) is some(found)
    and 1 <= number <= found.layout.pieces.size
    and found.layout.pieces[number - 1].kind == kind
}

spec fn State.reads_only_test_slices(self) -> Bool {
  every ingot: Text {
    every number: Int {
      if @readings.row((ingot, number)) is some(row) { @has_piece(ingot, row.slice, :test_slice) }
    }
  }
}

spec fn State.sells_only_wafers(self) -> Bool {
  every id: Text {
    if @lots.row(id) is some(lot) and lot.stage is not :canceled {
      every number in lot.wafers { @has_piece(lot.ingot, number, :wafer) }
    }
  }
}

spec fn State.sells_each_wafer_once(self) -> Bool {
  every id: Text {
    every other_id: Text {
      if id != other_id and @lots.row(id) is some(one) and @lots.row(other_id) is some(other) {
        not share_a_wafer(one, other)
      }
    }
  }
}

spec fn share_a_wafer(one: Lot, other: Lot) -> Bool {
  one.stage is not :canceled
    and other.stage is not :canceled
    and one.ingot == other.ingot
    and any number in one.wafers { other.wafers.has(number) }
}

// These findings are right for the lot, by its ingot's present cuts and valid readings.
pub spec fn State.backs(self, id: Str, found: Findings) -> Bool {
  @lots.row(id) is some(lot)
    and @ingots.row(lot.ingot) is some(ingot)
    and evidence.are_right(found, lot, @readings, ingot.layout)
}
