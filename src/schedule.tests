// Whole downloads on the modeled links of office.tests, which try planning and rescues together.
import ./link { measured }
import ./office { Change, Line, Shift }
import ./protocol { Buffer }

const megabyte = 1_000_000

const dsl = Line { bytes_per_second: 500_000, delay: 15ms }
const lte = Line { bytes_per_second: 200_000, delay: 40ms }
const satellite = Line { bytes_per_second: 300_000, delay: 300ms }

const mobile = Line { bytes_per_second: 4 << 20, delay: 75ms }
const dish = Line { bytes_per_second: 2 << 20, delay: 300ms }

type Tenths = Int where 0 <= it <= 30
type Speed = Int where 1 <= it <= 10
type Doublings = Int where 0 <= it <= 7

// A steady link, of 200 to 2,000 KB/s and with 5 to 305 ms of delay.
data Drawn { speed: Speed, nearness: Tenths }

fn Drawn.line(self) -> Line {
  Line { bytes_per_second: @speed * 200_000, delay: 305ms - 10ms * @nearness }
}

type Divisor = Int where 1 <= it <= 200
type Trouble = healthy | closes(Tenths) | stalls(Tenths) | pauses(Tenths, Tenths)

// A drawn link that may also crawl at 1 KB/s, have no delay at all, join late or fail.
data Troubled { link: Drawn, slower_by: Divisor, joins: Tenths, trouble: Trouble }

fn Troubled.line(self) -> Line {
  steady = @link.line()
  line = Line {
    bytes_per_second: steady.bytes_per_second / @slower_by,
    delay: steady.delay - 5ms,
    joins_at: 100ms * @joins,
  }

  match @trouble {
    :healthy => line
    :closes(at) => Line { ..line, closes_at: line.joins_at + 100ms * at }
    :stalls(at) => Line { ..line, stalls_at: 100ms * at }
    :pauses(at, length) => Line { ..line, stalls_at: 100ms * at, resumes_at: 100ms * (at + length) }
  }
}

fn with_survivor(others: [Troubled], survivor: Troubled) -> List<Line> {
  others.map(other => other.line()) + [Troubled { ..survivor, trouble: :healthy }.line()]
}

// About what these links can deliver in this time, if the buffer allows it.
fn bytes_within(time: Duration, buffer: Int, lines: [Line]) -> Size {
  speed = lines.sum(line => min(line.bytes_per_second, buffer * 500 / line.delay.ms()))
  speed * time.seconds()
}

fn compare_slowing_with_a_stop(line: Line, slows_at: Duration, others: [Line], buffer: Buffer) {
  size = bytes_within(8s, buffer, others + [line])
  if_stopped = office.run(size, buffer, others + [Line { ..line, stalls_at: slows_at }]).elapsed
  for halvings in 1..=10 {
    slow = line.slowing(slows_at, line.bytes_per_second >> halvings)
    expect office.run(size, buffer, others + [slow]).elapsed < if_stopped * 11 / 10 + 3s
  }
}

// ---- Steady links

test "a slow link skips the pieces that a full, quick one will deliver sooner" {
  links = [measured(65ms), measured(10ms)]
  planned = plan(links, [1, 2, 3, 4, 5, 6, 7, 8], Clock.monotonic())
  expect planned.map(each => (each.piece, each.link)) == [(1, 1), (2, 1), (3, 1), (7, 0)]
  expect plan(links, [1, 2, 3, 4, 5, 6], Clock.monotonic()).all(each => each.link == 1)
}

test "one link is kept busy, however long its delay" {
  delay = each(1ms, 30ms, 300ms)
  outcome = office.run(60 * megabyte, 4 * megabyte, [Line { bytes_per_second: megabyte, delay }])
  expect outcome.elapsed < 60s + delay * 25
  expect outcome.wasted() == 0
}

test "three links add up, and each carries its share" {
  lines = [dsl, lte, satellite]
  outcome = office.run(60 * megabyte, megabyte, lines)
  expect outcome.elapsed < 64s
  for index, line in lines {
    expect (outcome.summary[index].useful - line.bytes_per_second * 60).abs() < 2 * megabyte
  }
}

test "a link that would hold up the rest is given little" {
  outcome = office.run(30 * megabyte, 64 << 10, [dsl, Line { bytes_per_second: 4000 }])
  expect outcome.elapsed < 65s
  expect outcome.summary[1].useful <= (2 + 6) * 2048  // its first two, then a probe every 10 s
}

test "nothing is duplicated while every link keeps its pace" {
  expect office.run(30 * megabyte, 2 * megabyte, [dsl, lte, satellite]).wasted() == 0
}

// What they do waste is the odd piece that a slow or far link is sent so that it can be measured.
test "steady links waste next to nothing, however unequal they are" {
  var lines = List<Line>(), pieces = 0
  for bytes_per_second in [8000, 60_000, 400_000, 2 * megabyte] {
    for delay in [5ms, 75ms, 300ms] { lines.push(Line { bytes_per_second, delay }) }
  }

  for index, first in lines {
    for second in lines[index..] {
      for (buffer, piece_size) in [(64 << 10, 2 << 10), (2 << 20, 16 << 10)] {
        size = bytes_within(12s, buffer, [first, second])
        pieces += office.run(size, buffer, [first, second]).wasted().ceil_div(piece_size)
      }
    }
  }

  expect pieces <= 84  // in 156 downloads
}

// ---- Links that stall

test "a link that was slow at first is tried again" {
  outcome =
    office.run(60 * megabyte, 256 << 10, [dsl, Line { ..dsl, stalls_at: 0s, resumes_at: 3s }])
  expect outcome.summary[1].useful > 25 * megabyte
}

test "a link that stalls for good costs the others about a second" {
  outcome = office.run(10 * megabyte, 256 << 10, [dsl, Line { ..dsl, stalls_at: 5s }])
  expect outcome.elapsed < 16500ms  // 5 s on two links, and 10 s on one
  expect 0 < outcome.summary[1].unconfirmed <= 256 << 10
}

test "a stalled link's late copies are duplicates, and then it's used again" {
  outcome =
    office.run(30 * megabyte, 256 << 10, [dsl, Line { ..dsl, stalls_at: 5s, resumes_at: 9s }])
  expect outcome.summary[1].duplicate > 0
  expect outcome.elapsed < 34s  // At best it's 32 s.
}

test "the last pieces of a file are rescued too, though the buffer has room" {
  outcome = office.run(100_000, megabyte, [Line { ..dsl, stalls_at: 0s }, lte])
  expect outcome.elapsed < 1500ms
}

test "a rescuer that stalls is rescued in turn" {
  lines = [Line { ..dsl, stalls_at: 1s }, Line { ..dsl, stalls_at: 1200ms }, lte]
  expect office.run(2 * megabyte, 64 << 10, lines).elapsed < 8s
}

// ---- Links that slow

test "a link that falls to a trickle is rescued, though the other is slow to answer" {
  lines = [mobile.slowing(3s, each(16, 32, 64) << 10), dish]
  expect office.run(32 << 20, 8 << 20, lines).elapsed <= 21s
}

test "so is one that stops" {
  lines = [Line { ..mobile, stalls_at: 3s }, dish]
  expect office.run(32 << 20, 8 << 20, lines).elapsed < 15500ms
}

test "a far link that slows is rescued, though each of its pieces comes soon enough" {
  far = Line { bytes_per_second: 4 << 20, delay: 300ms }
  near = Line { bytes_per_second: 2 << 20, delay: 30ms }
  expect office.run(64 << 20, 8 << 20, [far.slowing(8s, 80 << 10), near]).elapsed <= 30s
}

test "a link that slows is rescued, though a narrow one always has pieces waiting for it" {
  // Each has the far links' speeds, the narrow one's delay and the buffer.
  (first, second, delay, buffer) =
    each((800_000, 800_000, 25ms, 2 << 20), (2_000_000, 1_600_000, 5ms, 4 << 20))
  far = Line { bytes_per_second: first, delay: 305ms }
  others = [Line { bytes_per_second: 200_000, delay }, Line { ..far, bytes_per_second: second }]
  size = (first + second + 200_000) * 8
  if_stopped = office.run(size, buffer, others[..] + [Line { ..far, stalls_at: 6s }]).elapsed
  expect office.run(size, buffer, others[..] + [far.slowing(6s, 100_000)]).elapsed < if_stopped + 2s
}

test "a link that keeps its speed, or half of it, brings most of the file with no copies" {
  (speed, limit) = each((4 << 20, 7s), (2 << 20, 9s))
  outcome = office.run(32 << 20, 8 << 20, [mobile.slowing(3s, speed), dish])
  expect outcome.elapsed < limit and outcome.wasted() == 0
  expect outcome.summary[0].useful > 16 << 20
}

test "a link that slows, to any speed, costs little more than one that stops" (
  slowing: Drawn,
  other: Drawn,
  third: Drawn?,
  at: Tenths,
  doublings: Doublings,
) {
  var others: List<Line> = [other.line()]
  if third is some(drawn) { others.push(drawn.line()) }
  compare_slowing_with_a_stop(slowing.line(), 6s - 200ms * at, others, 64 << (10 + doublings))
}

// Drawn links are seldom as unequal as these.
test "so does one among any mix of narrow, wide, near and far links" {
  kinds = [(1, 0), (1, 30), (10, 0), (10, 30)].map(
    ((speed, nearness)) => Drawn { speed, nearness }.line()
  )
  first = each(0..4)
  others = [kinds[first], kinds[each(first..4)]]
  compare_slowing_with_a_stop(kinds[each(0..4)], 6s, others, each(1, 4) << 20)
}

// ---- Changes of buffer

test "a buffer that was too small for three links can be made large enough" {
  lines = [dsl, lte, satellite]
  expect office.run(30 * megabyte, 64 << 10, lines).elapsed > 40s
  changes = [Change { at: 2s, buffer: megabyte }]
  expect office.run(30 * megabyte, 64 << 10, lines, changes: changes).elapsed < 34s
}

test "a change to the same buffer changes nothing" {
  changes = List.filled_by(500, n => Change { at: 30ms * n, buffer: megabyte })
  expect office.run(12 * megabyte, megabyte, [dsl, lte], changes: changes)
    == office.run(12 * megabyte, megabyte, [dsl, lte])
}

test "a longer delay is noticed, however often the buffer changes" {
  shift = Shift { at: 2s, bytes_per_second: 4 << 20, delay: 300ms }
  lines = [Line { bytes_per_second: 4 << 20, delay: 10ms, shift }]
  sizes = each(2, 4096)  // It takes two by turns, or keeps growing.
  buffers: List<Buffer> = List.filled_by(4096, n => (8 << 20) + (n + 1) % sizes * 16_384)
  changes = List.filled_by(4096, n => Change { at: 10ms * n, buffer: buffers[n] })
  expect office.run(64 << 20, 8 << 20, lines, changes: changes).elapsed <= 32s
  expect office.run(64 << 20, 8 << 20, lines, after_each_got: buffers).elapsed <= 32s
}

test "a link that was slow at first is tried again, though new room keeps being taken back" {
  lines = [lte, Line { ..dsl, stalls_at: 0s, resumes_at: 3s }]
  changes =
    List.filled_by(12_000, n => Change { at: 10ms * (n / 2), buffer: (264 - n % 2 * 8) << 10 })
  expect office.run(12 * megabyte, 256 << 10, lines, changes: changes).elapsed
    < office.run(12 * megabyte, 256 << 10, lines).elapsed + 1s
}

test "a buffer that keeps changing costs little more than the smallest of its sizes" (
  before: Drawn,
  after: Drawn,
  at: Tenths,
  other: Drawn?,
  doublings: Doublings,
  extra_pieces: [u8; 3],
) {
  (later, smallest) = (after.line(), 64 << (10 + doublings))
  shift = Shift { at: 200ms * at, bytes_per_second: later.bytes_per_second, delay: later.delay }
  var lines: List<Line> = [Line { ..before.line(), shift }]
  if other is some(drawn) { lines.push(drawn.line()) }
  size = bytes_within(20s, smallest, [later])
  limit = office.run(size, smallest, lines).elapsed * 11 / 10 + 3s

  sizes = extra_pieces.map(extra => smallest + Int(extra) * 16_384) + [smallest]
  buffers: List<Buffer> = List.filled_by(2000, n => sizes[n % 4])
  expect office.run(size, smallest, lines, after_each_got: buffers).elapsed < limit
  for (interval, at_once) in [(30ms, 1), (700ms, 1), (100ms, 4)] {
    changes = List.filled_by(2000, n => Change { at: interval * (n / at_once), buffer: buffers[n] })
    expect office.run(size, smallest, lines, changes: changes).elapsed < limit
  }
}

// ---- The rules, whatever happens

// office.run checks the buffer, the credits and that every byte arrives.
test "the rules hold whatever the other links do, if one survives" (
  survivor: Troubled,
  others: [Troubled; 3],
  buffer: u16,
  eighths: u8,
) {
  lines = with_survivor(others, survivor)
  _ = office.run((Int(buffer) + 1) * eighths / 8, Int(buffer) + 1, lines)
}

test "the same rules hold whatever the client holds at the start" (
  survivor: Troubled,
  others: [Troubled; 3],
  buffer: u16,
  eighths: u8,
  held: u32,
) {
  lines = with_survivor(others, survivor)
  _ = office.run(Int(held) + (Int(buffer) + 1) * eighths / 8, Int(buffer) + 1, lines, held)
}

test "the same rules hold however the buffer changes" (
  survivor: Troubled,
  others: [Troubled; 3],
  buffers: [(Tenths, u16); 4],
  first_buffer: u16,
  held: u16,
) {
  lines = with_survivor(others, survivor)

  // Each of these holds a piece. src/download.tests has buffers that are too small for one.
  changes = buffers.map(((at, extra)) => Change { at: 100ms * at, buffer: 2048 + Int(extra) })
  _ = office.run(Int(held) + 300_000, 1024 + Int(first_buffer) / 2, lines, held, changes)
}

test "what's left of a file is scheduled and rescued just as a whole file of that size is" {
  lines = [dsl, Line { ..lte, stalls_at: 1s, resumes_at: 3s }, satellite]
  held = each(1, 5001, 5 << 30)
  expect office.run(held + 4 * megabyte, 256 << 10, lines, held)
    == office.run(4 * megabyte, 256 << 10, lines)
}
