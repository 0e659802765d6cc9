// A released certificate. A lot's first is revision 1, and each amendment is the next.
import json { Json }
import server/store
import ./findings { Findings }
import ./layout { PieceNumber }
import ./signature { Signature }
import ./words { Remark }

pub data Certificate { customer: Text, findings: Findings, note: Remark?, released: Signature }
pub data CertificateIndexes { customer: store.Index<Text> }

pub CertificateIndexes is store.Indexes<(Text, Int), Certificate> {
  fn add_keys(edit self, _key: (Text, Int), row: Certificate) { @customer.add(row.customer) }
}

// A certificate's status is worked out when it's read, so that the stored one never changes.
pub table Status | notice: Str {
  current        | "In force, except for any wafers that are listed as unqualified."
  under_review   | "UNDER REVIEW: the records behind this certificate have changed."
  superseded     | "SUPERSEDED: do not rely on this certificate. A later revision replaces it."
  void           | "VOID: this lot was canceled before it shipped."
}

// How an amendment differs from the revision before it.
pub data Changes is Json {
  dropped_readings: List<Int> = [],
  added_readings: List<Int> = [],
  changed_wafers: List<PieceNumber> = [],
}

pub fn changes_between(earlier: Findings, later: Findings) -> Changes {
  require earlier.wafers.size == later.wafers.size  // A lot keeps its wafers.
  claim if result == Changes {} { say_the_same(earlier, later) }

  var changed_wafers = List<PieceNumber>()
  for at, wafer in later.wafers {
    if wafer != earlier.wafers[at] { changed_wafers.push(wafer.number) }
  }

  Changes {
    dropped_readings: readings_only_in(earlier, later),
    added_readings: readings_only_in(later, earlier),
    changed_wafers,
  }
}

spec fn say_the_same(earlier: Findings, later: Findings) -> Bool {
  // A new field won't compile until it's listed here.
  Findings { ingot_serial, readings, wafers } = later
  ingot_serial == earlier.ingot_serial
    and (every used in readings { earlier.readings.has(used) })
    and (every used in earlier.readings { readings.has(used) })
    and every at in 0..wafers.size { wafers[at] == earlier.wafers[at] }
}

fn readings_only_in(these: Findings, others: Findings) -> List<Int> {
  known = Set.of(others.readings.map(used => used.reading))
  these.readings.map(used => used.reading).filter(number => not known.has(number))
}
