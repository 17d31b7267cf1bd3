expect Layout(0, 10).piece_count == 0
expect Layout(20, 10).piece_count == 2
expect Layout(26, 10).range(2) == Range { start: 20, end: 26 }

test "pieces are cut from the first byte that isn't held, in the usual size" {
  layout = Layout(10_000, 2048, held: 5001)
  expect List.filled_by(
    layout.piece_count,
    piece => (layout.start(piece), layout.range(piece).size()),
  ) == [(5001, 1024), (6025, 1024), (7049, 1024), (8073, 1024), (9097, 903)]
}

expect Layout(26, 10, held: 26).piece_count == 0
expect Layout(26, 10, held: 25).range(0) == Range { start: 25, end: 26 }
