// What it means for findings to be right, in terms of an ingot's stored readings and the numbers of
// its pieces. None of this runs, and it mustn't call the code that fetches, places or judges.
part proofs/evidence

import server/store
import ./estimate { Estimate, Sample, is_on_line }
import ./findings { Findings, Survey }
import ./layout { Layout }
import ./lot { Lot }
import ./reading { Property, Reading }
import ./state { ReadingIndexes }

pub type Readings = store.Table<(Text, Int), Reading, store.InMemory, ReadingIndexes>

// The findings judge each of the lot's wafers by its limits, on the estimates that the readings
// give.
pub spec fn are_right(found: Findings, lot: Lot, readings: Readings, located: Layout) -> Bool {
  opaque
  found.wafers.map(wafer => wafer.number) == lot.wafers and every wafer in found.wafers {
    wafer.is_judged_by(lot.limits) and every done in wafer.checks {
      is_right(done.estimate, done.property, wafer.number, readings, lot.ingot, located)
    }
  }
}

// The spec's own rule, which has to follow from `are_right` however that's edited.
pub proof fn qualifying_takes_a_valid_reading_on_each_side(
  found: Findings,
  lot: Lot,
  readings: Readings,
  located: Layout,
) {
  require are_right(found, lot, readings, located)
  claim lot.limits.size > 0
  claim every wafer in found.wafers {
    every limit in lot.limits {
      if wafer.qualifies {
        (any number: Int {
          readings.row((lot.ingot, number)) is some(row)
            and row.withdrawal is none
            and row.property == limit.property
            and row.slice < wafer.number
        })
          and (any number: Int {
            readings.row((lot.ingot, number)) is some(row)
              and row.withdrawal is none
              and row.property == limit.property
              and row.slice > wafer.number
          })
      }
    }
  }
}

// An estimate names the nearest valid reading on each side of the wafer, and is on the straight
// line between them. It's missing only if one side has no valid reading.
spec fn is_right(
  shown: Estimate?,
  property: Property,
  wafer: Int,
  readings: Readings,
  ingot: Str,
  located: Layout,
) -> Bool {
  opaque
  found = shown
    else return has_none_between(0, wafer, readings, ingot, property)
      or has_none_between(wafer, located.pieces.size + 1, readings, ingot, property)

  valid_reading(readings, ingot, found.seed_side_reading, property) is some(seed)
    and valid_reading(readings, ingot, found.tail_side_reading, property) is some(tail)
    and seed.slice < wafer < tail.slice
    and has_none_between(seed.slice, tail.slice, readings, ingot, property)
    and is_on_line(
      found.value,
      seed.value,
      center(located, wafer) - center(located, seed.slice),
      tail.value,
      center(located, tail.slice) - center(located, wafer),
    )
}

spec fn valid_reading(readings: Readings, ingot: Str, number: Int, property: Property) -> Reading? {
  row = try readings.row((ingot, number))
  if row.withdrawal is none and row.property == property { row } else { none }
}

// No piece between these two has a valid reading of the property.
spec fn has_none_between(
  low: Int,
  high: Int,
  readings: Readings,
  ingot: Str,
  property: Property,
) -> Bool {
  every number: Int {
    if valid_reading(readings, ingot, number, property) is some(row) {
      not (low < row.slice < high)
    }
  }
}

// In half micrometers from the seed end.
spec fn center(located: Layout, number: Int) -> Int {
  piece = located.pieces.get(number - 1) else return 0
  2 * piece.start_um + piece.thickness_um
}

// The samples are just the ingot's valid readings, each where its test slice lay.
pub spec fn are_samples_of(
  samples: [Sample],
  readings: Readings,
  ingot: Str,
  located: Layout,
) -> Bool {
  opaque
  (every sample in samples {
    valid_reading(readings, ingot, sample.reading, sample.property) is some(row)
      and row.slice == sample.slice
      and row.value == sample.value
      and located.pieces.get(row.slice - 1) is some(piece)
      and piece.kind is :test_slice
      and piece.start_um == sample.start_um
      and piece.thickness_um == sample.thickness_um
  })
    and every number: Int {
      if readings.row((ingot, number)) is some(row) and row.withdrawal is none {
        any sample in samples { sample.reading == number }
      }
    }
}
