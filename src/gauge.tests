// Measures a link that's given `count` pieces at once.
fn Gauge.run_burst(edit self, count: Size, round_trip: Duration, pace: Duration) {
  start = Clock.monotonic()
  var previous = start
  for piece in 0..count {
    now = start + round_trip + pace * piece
    @record(start, previous, now, 4)
    previous = now
  }
}

test "delay and speed are told apart, and a change in them is followed" {
  var gauge = Gauge {}
  for (round_trip, pace) in [(600ms, 2ms), (90ms, 80ms), (500ms, 400ms), (20ms, 1ms)] {
    gauge.run_burst(60, round_trip, pace)
    expect gauge.round_trip == round_trip
    expect (gauge.pace - pace).abs() < 10us
  }
}

test "a link that's given little doesn't look slow" {
  var gauge = Gauge {}
  gauge.run_burst(60, 600ms, 2ms)
  pace = gauge.pace
  now = Clock.monotonic()
  gauge.record(now - 600ms, now - 300ms, now, 2)
  expect gauge.pace == pace
}

test "confirmations that take no time don't flood the link" {
  var gauge = Gauge {}
  gauge.run_burst(5, 0s, 0s)
  expect gauge.allowance == 7
}
