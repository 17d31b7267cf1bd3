// A model of a client and its links, which runs a whole download in simulated time. It keeps its
// own record of what has arrived, and checks the rules against that at every step.
import ./download { Download }
import ./layout { Range }
import ./protocol { Buffer, Contribution }

// How a link behaves. Its times count from the start of the download.
pub data Line {
  bytes_per_second: Int,
  delay: Duration = 10ms,  // each way
  joins_at: Duration = 0s,
  // It carries nothing between these times.
  stalls_at: Duration = forever,
  resumes_at: Duration = forever,
  closes_at: Duration = forever,
  shift: Shift? = none,
}

// From this time on, a link has another speed and delay.
pub data Shift { at: Duration, bytes_per_second: Int, delay: Duration }

pub fn Line.slowing(self, at: Duration, bytes_per_second: Int) -> Line {
  Line { ..self, shift: Shift { at, bytes_per_second, delay: @delay } }
}

fn Line.speed_and_delay(self, now: Duration) -> (Int, Duration) {
  if @shift is some(shift) and shift.at <= now { return (shift.bytes_per_second, shift.delay) }
  (@bytes_per_second, @delay)
}

// The client changes its buffer, and the server hears of it at this time. Changes with the same
// time arrive together, so nothing is sent between them.
pub data Change { at: Duration, buffer: Buffer }

pub data Outcome { elapsed: Duration, summary: List<Contribution> }

// The bytes that were sent more than once.
pub fn Outcome.wasted(self) -> Int { @summary.sum(each => each.duplicate + each.unconfirmed) }

data Packet { range: Range, confirmed_at: Duration }

data Wire {
  line: Line,
  link: Size? = none,
  is_closed: Bool = false,
  free_at: Duration = 0s,
  packets: Deque<Packet> = Deque(),
  sent: Int = 0,
  useful: Int = 0,
  duplicate: Int = 0,
}

fn Wire.send(edit self, range: Range, now: Duration) {
  (speed, delay) = @line.speed_and_delay(max(@free_at, now))
  cost = 1s * range.size() / speed
  @free_at = max(@free_at, now) + cost
  if @line.stalls_at <= @free_at < @line.resumes_at { @free_at = @line.resumes_at + cost }
  @packets.push_back(Packet { range, confirmed_at: @free_at + delay * 2 })
  @sent += range.size()
}

// When the server next hears of this wire.
fn Wire.next_event(self) -> Duration {
  if @is_closed { return forever }
  if @link is none { return @line.joins_at }
  packet = @packets.first() else return @line.closes_at
  min(packet.confirmed_at, @line.closes_at)
}

data Office {
  download: Download,
  wires: List<Wire>,
  buffer: Buffer,
  changes: List<Change>,         // those still to come, soonest first
  after_each_got: List<Buffer>,  // the buffers still to be asked for, one with each confirmation
  start: MonotonicTime,
  now: Duration = 0s,
  first_missing: Int = 0,
  ends_by_start: Map<Int, Int> = Map(),
}

fn Office.take_event(edit self, index: Size) {
  edit wire = @wires[index]
  link = wire.link else {
    wire.link = @download.join("line{index}").link
    return
  }

  if wire.line.closes_at <= @now {
    wire.is_closed = true
    return @download.lose(link)
  }

  range = (wire.packets.pop_front() else panic("nothing arrived")).range
  @download.confirm(link, range.start, @start + @now)
  if @ends_by_start.has(range.start) {
    wire.duplicate += range.size()
  } else {
    wire.useful += range.size()
  }

  @ends_by_start[range.start] = range.end
  while @ends_by_start.get(@first_missing) is some(end) { @first_missing = end }
  if @after_each_got.is_empty() { return }
  @download.dispatch(@start + @now)
  @change_buffer(@after_each_got.remove(0))
}

// The server plans after each line, even if it hears the next before it sends anything.
fn Office.change_buffer(edit self, buffer: Buffer) {
  @buffer = buffer
  @download.set_buffer(buffer)
  @download.dispatch(@start + @now)
}

// Moves on to the next event, or to when a link's patience runs out if that's sooner.
fn Office.advance(edit self) {
  index = @wires.find_min_by(wire => wire.next_event()) else panic("no lines")
  event_at = max(@now, @wires[index].next_event())
  var next = event_at
  for link in @download.links {
    if link.is_active() and link.flights.is_empty() {
      next = min(next, @now + link.patience(@start + @now))
    }
  }

  if @changes.first() is some(change) and change.at <= next {
    @now = change.at
    while @changes.first()?.at == @now { @change_buffer(@changes.remove(0).buffer) }
    return
  }

  @now = next
  if next == event_at { @take_event(index) }
}

// Fails the test if a rule is broken, or if the download hasn't finished in an hour.
pub fn run(
  file_size: Size,
  buffer: Buffer,
  lines: [Line],
  held: Size = 0,
  changes: [Change] = [],
  after_each_got: [Buffer] = [],
) -> Outcome {
  var office = Office {
    download: Download(file_size, buffer, held),
    wires: lines.map(line => Wire { line }),
    buffer,
    changes: changes.sorted_by(change => change.at),
    after_each_got,
    start: Clock.monotonic(),
    first_missing: held,
  }

  while not office.download.ledger.is_complete() {
    office.download.dispatch(office.start + office.now)
    for edit wire in office.wires {
      link = wire.link else continue
      while office.download.take_range(link) is some(range) {
        expect range.start >= held
        expect range.end - office.first_missing <= office.buffer and not wire.is_closed
        wire.send(range, office.now)
      }
    }

    office.advance()
    expect office.now < 1h
  }

  expect office.first_missing == file_size
  summary = office.download.summary()
  expect held + summary.sum(each => each.useful) == file_size
  for wire in office.wires {
    reported = summary[wire.link else continue]
    expect reported.useful == wire.useful and reported.duplicate == wire.duplicate
    expect reported.unconfirmed == wire.sent - wire.useful - wire.duplicate
  }

  Outcome { elapsed: office.now, summary }
}
