import ./estimate { Sample }
import ./layout { Cut }

// Wafers 2, 3, 5 and 6 have 2, 3, 5 and 6 ppma. Piece 4 is scrap, and wafer 8 is past the last
// slice.
fn surveyed() -> Survey {
  kinds: List<layout.Kind> = [
    :test_slice,
    :wafer,
    :wafer,
    :scrap,
    :wafer,
    :wafer,
    :test_slice,
    :wafer,
  ]
  seed = Sample {
    reading: 1,
    property: :oxygen_ppma,
    value: 1,
    slice: 1,
    start_um: 0,
    thickness_um: 1,
  }

  Survey {
    serial: "CZ-1",
    layout: layout.lay_out(8, kinds.map(kind => Cut { kind, thickness_um: 1, saw_loss_um: 0 })),
    samples: [seed, Sample { ..seed, reading: 2, value: 7, slice: 7, start_um: 6 }],
  }
}

const any_oxygen = Limit { property: :oxygen_ppma, min: none, max: none }

test "it picks unsold wafers that have a reading on each side, until it has enough" {
  expect pick(surveyed(), [any_oxygen], Set(), 9) == [2, 3, 5, 6]
  expect pick(surveyed(), [any_oxygen], Set.of([3]), 2) == [2, 5]
  expect pick(surveyed(), [any_oxygen], Set(), 0).is_empty()
}

test "a wafer has to be within every limit, even two on one property" {
  (low, high) = (Limit { ..any_oxygen, min: 3 }, Limit { ..any_oxygen, max: 5 })
  expect pick(surveyed(), [low, high], Set(), 9) == [3, 5]
  expect pick(surveyed(), [low, Limit { ..high, max: 2 }], Set(), 9).is_empty()
  expect pick(surveyed(), [low, Limit { ..any_oxygen, property: :carbon_ppma }], Set(), 9)
    .is_empty()
}
