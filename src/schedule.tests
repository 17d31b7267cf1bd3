import ./office { Line }

const megabyte = 1_000_000

test "one link is kept busy, however long its delay" {
  delay = each(1ms, 30ms, 300ms)
  outcome = office.run(60 * megabyte, 4 * megabyte, [Line { bytes_per_second: megabyte, delay }])
  expect outcome.elapsed < 60s + delay * 25
  expect outcome.wasted() == 0
}

const dsl = Line { bytes_per_second: 500_000, delay: 15ms }
const lte = Line { bytes_per_second: 200_000, delay: 40ms }
const satellite = Line { bytes_per_second: 300_000, delay: 300ms }

test "three links add up, and each carries its share" {
  lines = [dsl, lte, satellite]
  outcome = office.run(60 * megabyte, megabyte, lines)
  expect outcome.elapsed < 64s
  for index, line in lines {
    expect (outcome.summary[index].useful - line.bytes_per_second * 60).abs() < 2 * megabyte
  }
}

test "a link that would hold up the rest is given little" {
  outcome = office.run(30 * megabyte, 64 << 10, [dsl, Line { bytes_per_second: 4000 }])
  expect outcome.elapsed < 65s
  expect outcome.summary[1].useful <= (2 + 6) * 2048  // its first two, then a probe every 10 s
}

test "a link that was slow at first is tried again" {
  outcome =
    office.run(60 * megabyte, 256 << 10, [dsl, Line { ..dsl, stalls_at: 0s, resumes_at: 3s }])
  expect outcome.summary[1].useful > 25 * megabyte
}

// A link that has just had a piece confirmed after `round_trip`.
fn measured(round_trip: Duration) -> Link {
  now = Clock.monotonic()
  var link = Link { name: "line", sent_flights: 1 }
  link.give(0, now - round_trip)
  _ = link.land(now)
  link
}

test "a slow link skips the pieces that a full, quick one will deliver sooner" {
  links = [measured(65ms), measured(10ms)]
  planned = plan(links, [1, 2, 3, 4, 5, 6, 7, 8], Clock.monotonic())
  expect planned.map(each => (each.piece, each.link)) == [(1, 1), (2, 1), (3, 1), (7, 0)]
  expect plan(links, [1, 2, 3, 4, 5, 6], Clock.monotonic()).all(each => each.link == 1)
}
