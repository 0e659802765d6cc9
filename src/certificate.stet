// A released certificate. A lot's first is revision 1, and each amendment is the next.
import json { Json }
import server/store
import ./findings { Findings }
import ./layout { PieceNumber }
import ./signature { Signature }
import ./words { Name, Remark }

pub data Certificate {
  customer: Text,
  findings: Findings,
  note: Remark?,
  released: Signature,
  // What its lot showed at the release. Older builds saved none, and couldn't correct a reference,
  // so theirs were issued under the one that the lot was made with.
  reference: Name? = none,
}

pub data CertificateIndexes { customer: store.Index<Text> }

pub CertificateIndexes is store.Indexes<(Text, Int), Certificate> {
  fn add_keys(edit self, _key: (Text, Int), row: Certificate) { @customer.add(row.customer) }
}

// A certificate's status is worked out when it's read, so that the stored one never changes.
pub table Status | notice: Str {
  current        | "In force, except for any wafers that are listed as unqualified."
  under_review   | "UNDER REVIEW: the records behind this certificate have changed."
  superseded     | "SUPERSEDED: do not rely on this certificate. A later revision replaces it."
  void           | "VOID: this lot was canceled before it shipped."
}

// How an amendment differs from the revision before it.
pub data Changes is Json {
  previous_serial: Text? = none,
  previous_reference: Text? = none,
  dropped_readings: List<Int> = [],
  added_readings: List<Int> = [],
  // These are used by both, but a corrected cut has moved or resized their slices.
  moved_readings: List<Int> = [],
  changed_wafers: List<PieceNumber> = [],
}

pub fn changes_between(
  earlier: Findings,
  earlier_reference: Str,
  later: Findings,
  later_reference: Str,
) -> Changes {
  require earlier.wafers.size == later.wafers.size  // A lot keeps its wafers.
  claim if result == Changes {} { say_the_same(earlier, later) }
  claim result.tells_of(earlier_reference, later_reference)

  var changed_wafers = List<PieceNumber>()
  for at, wafer in later.wafers {
    if wafer != earlier.wafers[at] { changed_wafers.push(wafer.number) }
  }

  (gone, new) = (readings_only_in(earlier, later), readings_only_in(later, earlier))
  Changes {
    previous_serial: if later.ingot_serial == earlier.ingot_serial {
      none
    } else {
      earlier.ingot_serial
    },
    previous_reference: if later_reference == earlier_reference { none } else { earlier_reference },
    dropped_readings: gone.filter(number => not new.has(number)),
    added_readings: new.filter(number => not gone.has(number)),
    moved_readings: new.filter(number => gone.has(number)),
    changed_wafers,
  }
}

// The changes give the earlier reference exactly when the later one differs.
pub spec fn Changes.tells_of(self, earlier: Str, later: Str) -> Bool {
  match @previous_reference {
    some(given) => given == earlier and earlier != later
    none => earlier == later
  }
}

spec fn say_the_same(earlier: Findings, later: Findings) -> Bool {
  // A new field won't compile until it's listed here.
  Findings { ingot_serial, readings, wafers } = later
  ingot_serial == earlier.ingot_serial
    and (every used in readings { earlier.readings.has(used) })
    and (every used in earlier.readings { readings.has(used) })
    and every at in 0..wafers.size { wafers[at] == earlier.wafers[at] }
}

// The numbers of the readings that `others` lacks, or has in another place.
fn readings_only_in(these: Findings, others: Findings) -> List<Int> {
  claim if result.is_empty() {
    every used in these.readings { others.readings.has(used) }
  }

  known = Set.of(others.readings)
  these.readings.filter(used => not known.has(used)).map(used => used.reading)
}
