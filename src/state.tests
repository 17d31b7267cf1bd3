import system { FileTime }

const version = Version {
  device: 1,
  inode: 1,
  size: 10_240,
  modified: FileTime.from_seconds(0),
  changed: FileTime.from_seconds(0),
}

// Sends all that a connection has been given, and returns the offsets.
fn State.send_all(edit self, place: Place) -> List<Int> {
  var offsets = List<Int>()
  while @take_range(place) is some(range) { offsets.push(range.start) }
  offsets
}

test "a lost link's piece goes to another at once, and not at its next check" {
  var state = State {}, tx = Tx.for_test()
  dsl = state.start(edit tx, "id", Origin { path: "map", version }, 1024, "dsl")
  lte = state.join(edit tx, "id", version, "lte")
  expect state.send_all(dsl) == [0] and not state.has_news(lte)
  state.leave(edit tx, dsl)
  expect state.has_news(lte) and state.send_all(lte) == [0]
}
