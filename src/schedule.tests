import ./office { Line }

const megabyte = 1_000_000

test "one link is kept busy, however long its delay" {
  delay = each(1ms, 30ms, 300ms)
  outcome = office.run(60 * megabyte, 4 * megabyte, [Line { bytes_per_second: megabyte, delay }])
  expect outcome.elapsed < 60s + delay * 25
  expect outcome.wasted() == 0
}
