// Estimates a wafer's properties from the test slices on either side of it.
import json { Json }
import ./layout { Distance, Layout, Length, Piece, PieceNumber }
import ./reading { Millionths, Property, Reading, Value }

// A valid reading, and where its test slice lay.
pub data Sample is Json {
  reading: Int,
  property: Property,
  value: Value,
  slice: PieceNumber,
  start_um: Distance,
  thickness_um: Length,
}

// Returns none for a reading that has been withdrawn.
pub fn sample_of(number: Int, measured: Reading, located: Layout) -> Sample? {
  claim (result is none) == (measured.withdrawal is not none)

  Reading { slice, property, value, withdrawal, .. } = measured
  if withdrawal is not none { return none }
  piece = located.find(:test_slice, slice) else panic("a valid reading is of a test slice")
  Sample {
    reading: number,
    property,
    value,
    slice,
    start_um: piece.start_um,
    thickness_um: piece.thickness_um,
  }
}

// The distance from the wafer's center to the slice's, which is negative toward the seed end. It's
// in half micrometers, so that it's exact for an odd thickness.
pub fn Sample.offset(self, wafer: Piece) -> Int {
  (2 * @start_um + @thickness_um) - (2 * wafer.start_um + wafer.thickness_um)
}

pub spec fn is_bracketed(samples: [Sample], property: Property, wafer: Piece) -> Bool {
  (any sample in samples { sample.property == property and sample.offset(wafer) < 0 })
    and (any sample in samples { sample.property == property and sample.offset(wafer) > 0 })
}

pub data Estimate is Json { value: Value, seed_side_reading: Int, tail_side_reading: Int }

// It's on the straight line between the nearest samples on each side, if there are any.
pub spec fn is_estimate(
  shown: Estimate?,
  samples: [Sample],
  property: Property,
  wafer: Piece,
) -> Bool {
  opaque
  found = shown else return not is_bracketed(samples, property, wafer)
  any seed in samples {
    any tail in samples { found.is_between(seed, tail, samples, property, wafer) }
  }
}

pub spec fn Estimate.is_between(
  self,
  seed: Sample,
  tail: Sample,
  samples: [Sample],
  property: Property,
  wafer: Piece,
) -> Bool {
  seed.reading == @seed_side_reading
    and tail.reading == @tail_side_reading
    and seed.property == property
    and tail.property == property
    and seed.offset(wafer) < 0 < tail.offset(wafer)
    and is_on_line(@value, seed.value, -seed.offset(wafer), tail.value, tail.offset(wafer))
    and every other in samples {
      if other.property == property and other.offset(wafer) != 0 {
        not (seed.offset(wafer) < other.offset(wafer) < tail.offset(wafer))
      }
    }
}

// The value is within half a millionth of the straight line between two readings.
pub spec fn is_on_line(value: Value, seed: Value, to_seed: Int, tail: Value, to_tail: Int) -> Bool {
  opaque
  span = to_seed + to_tail
  2 * ((value.units - seed.units) * span - (tail.units - seed.units) * to_seed).abs() <= span
}

// Returns none unless the wafer has a reading of this property on each side.
pub fn estimate_at(samples: [Sample], property: Property, wafer: Piece) -> Estimate? {
  claim is_estimate(result, samples, property, wafer)

  // This guards against a mistake in `is_estimate`. However that's edited, an estimate has to name
  // a reading on each side, and never look better or worse than both of them.
  claim if result is some(found) {
    any seed in samples {
      any tail in samples {
        seed.reading == found.seed_side_reading
          and tail.reading == found.tail_side_reading
          and seed.property == property
          and tail.property == property
          and seed.offset(wafer) < 0 < tail.offset(wafer)
          and min(seed.value, tail.value) <= found.value <= max(seed.value, tail.value)
      }
    }
  }

  seed_side = try nearest(samples, property, wafer, :seed)
  tail_side = try nearest(samples, property, wafer, :tail)
  Estimate {
    value: interpolate(
      seed_side.value,
      -seed_side.offset(wafer),
      tail_side.value,
      tail_side.offset(wafer),
    ),
    seed_side_reading: seed_side.reading,
    tail_side_reading: tail_side.reading,
  }
}

type Side = seed | tail

// This is positive if the slice is on that side of the wafer.
fn Sample.distance(self, wafer: Piece, side: Side) -> Int {
  if side is :seed { -@offset(wafer) } else { @offset(wafer) }
}

fn nearest(samples: [Sample], property: Property, wafer: Piece, side: Side) -> Sample? {
  claim if result is some(found) {
    samples.has(found) and found.property == property and found.distance(wafer, side) > 0
  }

  claim every other in samples {
    if other.property == property and other.distance(wafer, side) > 0 {
      result is some(found) and found.distance(wafer, side) <= other.distance(wafer, side)
    }
  }

  samples
    .filter(sample => sample.property == property and sample.distance(wafer, side) > 0)
    .min_by(sample => sample.distance(wafer, side))
}

type Gap = Int where 1 <= it <= 3 * layout.max_length_um

// Returns the value on the straight line between two readings, given the distance to each.
fn interpolate(seed: Value, to_seed: Gap, tail: Value, to_tail: Gap) -> Value {
  spec exact = seed.units * to_tail + tail.units * to_seed
  claim 2 * (result.units * (to_seed + to_tail) - exact).abs() <= to_seed + to_tail
  claim is_on_line(result, seed, to_seed, tail, to_tail)

  // A wafer never looks better or worse than both of its slices.
  claim min(seed, tail) <= result <= max(seed, tail)

  span = to_seed + to_tail
  Millionths.units((seed.units * to_tail + tail.units * to_seed + span / 2) / span)
}
