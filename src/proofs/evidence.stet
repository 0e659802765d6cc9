// Carries the claims about samples and their offsets over to stored readings and piece numbers.
part of evidence

pub proof fn assessment_is_right(found: Findings, lot: Lot, survey: Survey, readings: Readings) {
  require are_samples_of(survey.samples, readings, lot.ingot, survey.layout)
  require found.wafers.map(wafer => wafer.number) == lot.wafers
  require every wafer in found.wafers { survey.gives(wafer, lot.limits) }
  claim are_right(found, lot, readings, survey.layout)

  prove every wafer in found.wafers {
    every done in wafer.checks {
      is_right(done.estimate, done.property, wafer.number, readings, lot.ingot, survey.layout)
    }
  } by {
    estimate_is_right(done.estimate, done.property, wafer.number, survey, readings, lot.ingot)
  }
}

proof fn estimate_is_right(
  shown: Estimate?,
  property: Property,
  wafer: Int,
  survey: Survey,
  readings: Readings,
  ingot: Str,
) {
  require are_samples_of(survey.samples, readings, ingot, survey.layout)
  require survey.layout.pieces.get(wafer - 1) is some(piece)
    and piece.kind is :wafer
    and estimate.is_estimate(shown, survey.samples, property, piece)
  claim is_right(shown, property, wafer, readings, ingot, survey.layout)

  Survey { samples, layout: located, .. } = survey
  piece = located.pieces[wafer - 1]
  prove every sample in samples {
    sample.offset(piece) == center(located, sample.slice) - center(located, wafer)
  }

  prove every sample in samples {
    (sample.offset(piece) < 0) == (sample.slice < wafer)
      and (sample.offset(piece) > 0) == (sample.slice > wafer)
      and sample.slice != wafer
  } by {
    centers_are_in_order(located, sample.slice, wafer)
  }

  prove every one in samples {
    every other in samples {
      (one.offset(piece) < other.offset(piece)) == (one.slice < other.slice)
    }
  } by {
    centers_are_in_order(located, one.slice, other.slice)
  }
}

proof fn centers_are_in_order(located: Layout, one: Int, other: Int) {
  require 1 <= one <= located.pieces.size, 1 <= other <= located.pieces.size
  claim (center(located, one) < center(located, other)) == (one < other)
  claim (center(located, one) > center(located, other)) == (one > other)

  if one != other {
    layout.pieces_lie_in_order(located, min(one, other) - 1, max(one, other) - 1)
  }
}

pub spec fn agree_on(ingot: Str, before: Readings, after: Readings) -> Bool {
  every number: Int {
    identical(before.row((ingot, number)), after.row((ingot, number)))
  }
}

// A lot's findings depend on no other ingot's readings.
pub proof fn stay_right(
  found: Findings,
  lot: Lot,
  before: Readings,
  after: Readings,
  located: Layout,
) {
  require agree_on(lot.ingot, before, after)
  claim if are_right(found, lot, before, located) { are_right(found, lot, after, located) }
}
