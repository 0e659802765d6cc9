const cuts: List<Cut> = [
  Cut { kind: :scrap, thickness_um: 5_000, saw_loss_um: 300 },
  Cut { kind: :test_slice, thickness_um: 2_000, saw_loss_um: 200 },
  Cut { kind: :wafer, thickness_um: 775, saw_loss_um: 150, count: 2 },
  Cut { kind: :scrap, thickness_um: 650, saw_loss_um: 0 },
]

test "each piece starts after the last one's saw loss" {
  layout = lay_out(10_000, cuts)
  expect layout.pieces.map(piece => piece.start_um) == [0, 5_300, 7_500, 8_425, 9_350]
  expect layout.totals()
    == Totals { wafers_um: 1_550, test_slices_um: 2_000, scrap_um: 5_650, saw_losses_um: 800 }
  expect layout.find(:wafer, 4)?.start_um == 8_425
  expect layout.find(:wafer, each(2, 5, 6)) is none
}

test "one micrometer too many or too few is refused" {
  expect lay_out(each(9_999, 10_001), cuts) fails :wrong_total(10_000)
  expect lay_out(1, []) fails :wrong_total(0)
}

fn thin(kind: Kind, count: PieceCount) -> Cut {
  Cut { kind, thickness_um: 1, saw_loss_um: 0, count }
}

test "the numbers of pieces and of test slices are limited" {
  expect lay_out(20_000, [thin(:wafer, 19_900), thin(:test_slice, 100)]).pieces.size == 20_000
  expect lay_out(20_001, [thin(:wafer, 20_000), thin(:scrap, 1)]) fails :too_many_pieces
  expect lay_out(101, [thin(:test_slice, 101)]) fails :too_many_test_slices
}
