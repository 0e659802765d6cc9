import ./layout { Cut }

// Test slices 1, 5 and 7 read 10, 14 and 30 ppma of oxygen. Wafer 8 is past the last of them.
fn survey() -> Survey {
  slice = Cut { kind: :test_slice, thickness_um: 1, saw_loss_um: 0 }
  wafer = Cut { ..slice, kind: :wafer }
  first = Sample {
    reading: 1,
    property: :oxygen_ppma,
    value: 10,
    slice: 1,
    start_um: 0,
    thickness_um: 1,
  }

  Survey {
    serial: "CZ-1",
    layout: layout.lay_out(8, [slice, Cut { ..wafer, count: 3 }, slice, wafer, slice, wafer]),
    samples: [
      first,
      Sample { ..first, reading: 2, value: 14, slice: 5, start_um: 4 },
      Sample { ..first, reading: 3, value: 30, slice: 7, start_um: 6 },
    ],
  }
}

fn oxygen(low: Value?, high: Value?) -> Limit {
  Limit { property: :oxygen_ppma, min: low, max: high }
}

test "a value on a limit qualifies, and one a millionth past it doesn't" {
  expect survey().assess([2, 3, 4], [oxygen(11, 13)]).unqualified() == []
  expect survey().assess([2, 3, 4], [oxygen(11.000001, 12.999999)]).unqualified() == [2, 4]
}

test "even without bounds, a wafer needs each property read on both sides" {
  expect survey().assess([6, 8], [oxygen(none, none)]).unqualified() == [8]

  carbon = Limit { property: :carbon_ppma, min: none, max: none }
  found = survey().assess([2], [oxygen(none, none), carbon])
  expect found.unqualified() == [2]
  expect found.wafers[0].checks.map(done => done.verdict) == [:in_spec, :unbracketed]
}

test "findings list just the readings that they use" {
  expect survey().assess([6], [oxygen(none, none)]).readings.map(used => used.reading) == [2, 3]
}
