// What's true of all the stored rows together. A new server starts out this way, and the end of
// `State.rules` proves that every change keeps it so. None of this runs.
part of state

pub proof fn new_state_is_valid() {
  claim State {}.has_numbered_revisions()
  claim State {}.issues_to_buyers()
  claim State {}.reads_only_test_slices()
  claim State {}.sells_only_wafers()
  claim State {}.sells_each_wafer_once()
  claim State {}.follows_readings()
}

// Each lot's certificates are numbered from 1, with no gaps.
pub spec fn State.has_numbered_revisions(self) -> Bool {
  every lot: Text {
    every revision: Int {
      (@certificates.row((lot, revision)) is not none)
        == (1 <= revision <= @certificates.count_in(:under(lot)))
    }
  }
}

pub spec fn State.issues_to_buyers(self) -> Bool {
  every key: (Text, Int) {
    if @certificates.row(key) is some(issued) { @lots.row(key.0)?.customer == issued.customer }
  }
}

spec fn State.has_piece(self, ingot: Str, number: Int, kind: layout.Kind) -> Bool {
  @ingots.row(ingot) is some(found)
    and 1 <= number <= found.layout.pieces.size
    and found.layout.pieces[number - 1].kind == kind
}

pub spec fn State.is_in_live_lot(self, ingot: Str, piece: Int) -> Bool {
  any id: Text {
    @is_live_lot_of(ingot, id)
      and @lots.row(id) is some(lot)
      and any number in lot.wafers { number == piece }
  }
}

spec fn State.reads_only_test_slices(self) -> Bool {
  every ingot: Text {
    every number: Int {
      if @readings.row((ingot, number)) is some(row) and row.withdrawal is none {
        @has_piece(ingot, row.slice, :test_slice)
      }
    }
  }
}

spec fn State.sells_only_wafers(self) -> Bool {
  every id: Text {
    if @lots.row(id) is some(lot) and lot.stage is not :canceled {
      every number in lot.wafers { @has_piece(lot.ingot, number, :wafer) }
    }
  }
}

pub spec fn State.sells_each_wafer_once(self) -> Bool {
  every id: Text {
    every other_id: Text {
      if id != other_id and @lots.row(id) is some(one) and @lots.row(other_id) is some(other) {
        not share_a_wafer(one, other)
      }
    }
  }
}

spec fn share_a_wafer(one: Lot, other: Lot) -> Bool {
  one.stage is not :canceled
    and other.stage is not :canceled
    and one.ingot == other.ingot
    and any number in one.wafers { other.wafers.has(number) }
}

pub spec fn State.has_survey(self, ingot: Str, survey: Survey) -> Bool {
  @ingots.row(ingot) is some(stored)
    and identical(survey.layout, stored.layout)
    and evidence.are_samples_of(survey.samples, @readings, ingot, survey.layout)
}

// These findings are right for the lot, by its ingot's present cuts and valid readings.
pub spec fn State.backs(self, id: Str, found: Findings) -> Bool {
  @lots.row(id) is some(lot)
    and @ingots.row(lot.ingot) is some(ingot)
    and evidence.are_right(found, lot, @readings, ingot.layout)
}

spec fn State.backs_releases_since(self, before: State) -> Bool {
  every key: (Text, Int) {
    if before.certificates.row(key) is none and @certificates.row(key) is some(issued) {
      @backs(key.0, issued.findings)
    }
  }
}

// This holds partway through a change that releases several drafts. A release uses up its draft, so
// no lot gets two certificates.
pub spec fn State.only_releases_since(self, before: State) -> Bool {
  (every lot: Text {
    if @drafts.row(lot) is not none {
      identical(@drafts.row(lot), before.drafts.row(lot))
        and @certificates.count_in(:under(lot)) == before.certificates.count_in(:under(lot))
    }
  })
    and every key: (Text, Int) {
      if before.certificates.row(key) is none and @certificates.row(key) is some(issued) {
        key.1 == before.certificates.count_in(:under(key.0)) + 1
          and before.drafts.row(key.0)?.findings == issued.findings
      }
    }
}

pub spec fn State.follows_readings(self) -> Bool {
  every id: Text { @is_up_to_date(id) }
}

// This holds between a change to an ingot or its readings, and `drafting.reassess_ingot`.
pub spec fn State.follows_readings_except(self, ingot: Str) -> Bool {
  every id: Text { @is_live_lot_of(ingot, id) or @is_up_to_date(id) }
}

pub spec fn State.is_live_lot_of(self, ingot: Str, id: Str) -> Bool {
  @lots.row(id) is some(lot) and lot.ingot == ingot and lot.stage is not :canceled
}

// The readings back the lot's draft, or its latest certificate if it has no draft. Its recall has
// just the wafers that have shipped and don't qualify by that.
pub spec fn State.is_up_to_date(self, id: Str) -> Bool {
  stage = @lots.row(id)?.stage
  if stage is none | some(:canceled) { return @drafts.row(id) is none and @recalls.row(id) is none }

  found = @newest_findings(id) else return false
  failed = found.wafers.filter(wafer => not wafer.qualifies)
  @backs(id, found)
    and if stage == :shipped and failed.size > 0 {
      @recalls.row(id) is some(recall) and recall.wafers == failed
    } else {
      @recalls.row(id) is none
    }
}

pub spec fn State.newest_findings(self, id: Str) -> Findings? {
  if @drafts.row(id) is some(draft) { return draft.findings }
  latest = @certificates.count_in(:under(id))
  if 1 <= latest <= Int.max_value() { @certificates.row((id, latest))?.findings } else { none }
}

pub proof fn other_ingots_are_unaffected(before: State, after: State, ingot: Str) {
  require identical(after, State { ..before, ingots: after.ingots, readings: after.readings })
  require every other: Text {
    if other != ingot {
      identical(after.ingots.row(other), before.ingots.row(other))
        and evidence.agree_on(other, before.readings, after.readings)
    }
  }

  claim if before.follows_readings_except(ingot) { after.follows_readings_except(ingot) }

  prove every id: Text {
    if before.is_up_to_date(id) and not before.is_live_lot_of(ingot, id) { after.is_up_to_date(id) }
  } by {
    if before.lots.row(id) is some(lot)
        and lot.ingot != ingot
        and before.ingots.row(lot.ingot) is some(other)
        and before.newest_findings(id) is some(found) {
      evidence.stay_right(found, lot, before.readings, after.readings, other.layout)
    }
  }
}
