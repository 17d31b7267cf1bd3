type LinkNumber = Int where 0 <= it < 2
type PieceNumber = Int where 0 <= it < 5

fn shape(buffer: Buffer) -> (Int, Int) {
  ledger = Ledger(1 << 40, buffer)
  (ledger.layout.piece_size, ledger.window())
}

expect shape(1) == (1, 1)
expect shape(4000) == (1024, 3)
expect shape(64 << 10) == (2048, 32)
expect shape(1 << 20) == (16_384, 64)
expect shape(Int.max_value()) == (16_384, 1024)

expect Ledger(10_000, 2048, held: 5001).window() == 2

// Four pieces of 1,024 bytes and one of 4, with room for three.
fn two_links() -> Ledger {
  var ledger = Ledger(4100, 4000)
  ledger.add_link()
  ledger.add_link()
  ledger
}

test "the window only moves when the gap is filled" {
  var ledger = two_links()
  ledger.confirm(1, 2)
  ledger.confirm(1, 1)
  expect (ledger.gap, ledger.window_end()) == (0, 3)
  ledger.confirm(0, 0)
  expect (ledger.gap, ledger.window_end()) == (3, 5)
}

test "credits agree with an owner for each byte" (steps: List<(LinkNumber, PieceNumber)>) {
  var ledger = two_links(), owners: List<Int?> = List.filled(4100, none), duplicates = [0, 0]
  for (link, piece) in steps {
    ledger.confirm(link, piece)
    for byte in piece * 1024..min(piece * 1024 + 1024, 4100) {
      if owners[byte] is none { owners[byte] = link } else { duplicates[link] += 1 }
    }
  }

  for link, credit in ledger.credits {
    expect credit.useful == owners.count(owner => owner == link)
    expect credit.duplicate == duplicates[link]
  }

  expect ledger.layout.start(ledger.gap) == (owners.find(none) else 4100)
  expect ledger.is_complete() == not owners.has(none)
}
