fn oxygen(number: Int, start_um: Distance, value: Value, thickness_um: Length = 1) -> Sample {
  Sample { reading: number, property: :oxygen_ppma, value, slice: 1, start_um, thickness_um }
}

fn oxygen_at(samples: [Sample], start_um: Distance) -> Estimate? {
  estimate_at(samples, :oxygen_ppma, Piece {
    kind: :wafer,
    start_um,
    thickness_um: 1,
    saw_loss_um: 0,
  })
}

test "the nearest reading on each side is used, whatever their order" {
  samples = [oxygen(1, 900, 99), oxygen(2, 500, 20), oxygen(3, 0, 99), oxygen(4, 100, 10)]
  expect oxygen_at(samples, 200)
    == Estimate { value: 12.5, seed_side_reading: 4, tail_side_reading: 2 }
}

test "nothing is extrapolated, or taken from another property" {
  samples = [
    oxygen(1, 100, 10),
    oxygen(2, 200, 20),
    Sample { ..oxygen(3, 400, 1), property: :carbon_ppma },
  ]
  expect oxygen_at(samples, each(99, 201)) is none
  expect oxygen_at([], 150) is none
}

test "distances are between centers, even at half a micrometer" {
  // The centers are at 1, 2.5 and 3.5.
  expect oxygen_at([oxygen(1, 0, 10, 2), oxygen(2, 3, 0)], 2)?.value == 4
}

test "a half rounds up, whichever way the line slopes" {
  expect oxygen_at([oxygen(1, 0, 0), oxygen(2, 2, 0.000001)], 1)?.value == 0.000001
  expect oxygen_at([oxygen(1, 0, 0.000001), oxygen(2, 2, 0)], 1)?.value == 0.000001
}

test "the largest values fit across the longest ingot" {
  expect oxygen_at([oxygen(1, 0, 100_000), oxygen(2, 9_999_999, 100_000)], 5)?.value == 100_000
}
