// A link that has just had a piece confirmed after `round_trip`.
pub fn measured(round_trip: Duration) -> Link {
  now = Clock.monotonic()
  var link = Link { name: "line" }
  link.give(0, now - round_trip)
  link.mark_sent(1024)
  _ = link.land(now)
  link
}

test "a busy link empties every ten seconds, so that a longer delay is noticed" {
  var link = measured(10ms)
  now = Clock.monotonic()
  for piece in 1..=3 {
    link.give(piece, now)
    link.mark_sent(1024)
  }

  _ = link.land(now + 9s)
  expect link.room() == 2
  _ = link.land(now + 10s)
  expect link.room() == 0
}
