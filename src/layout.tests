fn shape(buffer: Buffer) -> (Int, Int) {
  layout = Layout(1 << 40, buffer)
  (layout.piece_size, layout.window)
}

expect shape(1) == (1, 1)
expect shape(4000) == (1024, 3)
expect shape(64 << 10) == (2048, 32)
expect shape(1 << 20) == (16_384, 64)
expect shape(Int.max_value()) == (16_384, 1024)

expect Layout(0, 10).piece_count == 0
expect Layout(20, 10).piece_count == 2
expect Layout(26, 10).range(2) == Range { start: 20, end: 26 }
