// A piece is held while it has a valid reading, or is in a lot that isn't canceled. Those name it
// by its number, so corrected cuts have to keep the kinds of the pieces through the last held one.
part of state

pub spec fn State.is_held(self, ingot: Str, piece: Int) -> Bool {
  @has_valid_reading(ingot, piece) or @is_in_live_lot(ingot, piece)
}

spec fn State.has_valid_reading(self, ingot: Str, piece: Int) -> Bool {
  any number: Int {
    @readings.row((ingot, number)) is some(row) and row.withdrawal is none and row.slice == piece
  }
}

pub fn State.check_held_pieces(self, ingot: Str, earlier: Layout, later: Layout) {
  held = @last_held(ingot)
  if not later.has_same_kinds(earlier, through: held) {
    fail error.conflict(
      "piece {held} has a valid reading or is in a lot, so up to there only sizes can change",
      code: "pieces_in_use",
    )
  }
}

// The number of the ingot's last held piece, or 0 if none is held.
pub fn State.last_held(self, ingot: Str) -> Int {
  claim result == 0 or @is_held(ingot, result)
  claim every piece: Int {
    if @is_held(ingot, piece) { piece <= result }
  }

  max(@last_read_slice(ingot), @last_sold_wafer(ingot))
}

fn State.last_read_slice(self, ingot: Str) -> Int {
  claim result == 0 or @has_valid_reading(ingot, result)
  claim every number: Int {
    if @readings.row((ingot, number)) is some(row) and row.withdrawal is none {
      row.slice <= result
    }
  }

  @valid_readings(ingot).map(((_, row)) => row.slice).max() else 0
}

fn State.last_sold_wafer(self, ingot: Str) -> Int {
  claim result == 0 or @is_in_live_lot(ingot, result)
  claim every id: Text {
    if @is_live_lot_of(ingot, id) and @lots.row(id) is some(lot) {
      every number in lot.wafers { number <= result }
    }
  }

  ids = @lots_from(ingot)
  var last = 0
  for at, id in ids {
    invariant every i in 0..at {
      @lots.row(ids[i]) is some(lot) and every number in lot.wafers { number <= last }
    }

    last = max(last, @lot(id).wafers.max() else panic("a lot has wafers"))
  }

  last
}
