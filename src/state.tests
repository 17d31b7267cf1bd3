import system { FileTime }

const version = Version {
  device: 1,
  inode: 1,
  size: 10_240,
  modified: FileTime.from_seconds(0),
  changed: FileTime.from_seconds(0),
}

// Sends all that a connection has been given, and returns the offsets.
fn State.send_all(edit self, place: Place) -> List<Int> {
  var offsets = List<Int>()
  while @take_range(place) is some(range) { offsets.push(range.start) }
  offsets
}

test "a lost link's piece goes to another at once, and not at its next check" {
  var state = State {}, tx = Tx.for_test()
  dsl = state.start(edit tx, "id", Origin { path: "map", version }, 1024, "dsl")
  lte = state.join(edit tx, "id", version, "lte")
  expect state.send_all(dsl) == [0] and not state.has_news(lte)
  state.unseat_and_drop_answers(edit tx, dsl)
  expect state.has_news(lte) and state.send_all(lte) == [0]
}

test "once the file is complete, no link can join and a late copy changes no summary" {
  var state = State {}, tx = Tx.for_test()
  origin = Origin { path: "map", version: Version { ..version, size: 10 } }
  dsl = state.start(edit tx, "id", origin, 1024, "dsl")
  lte = state.join(edit tx, "id", origin.version, "lte")
  expect state.send_all(dsl) == [0]
  _ = tasks.sleep(6s)
  state.time_out_or_dispatch(edit tx, lte)
  expect state.send_all(lte) == [0]
  state.confirm(edit tx, lte, 0)

  summary = state.summary(lte)
  state.confirm(edit tx, dsl, 0)
  expect state.join(edit tx, "id", origin.version, "satellite") fails :no_such_download
  state.unseat_and_drop_answers(edit tx, lte)
  _ = tasks.sleep(60s)
  state.time_out_or_dispatch(edit tx, dsl)
  expect state.summary(dsl) == summary
}

test "a connection answers its own changes before it's handed a piece" {
  var state = State {}, tx = Tx.for_test()
  dsl = state.start(edit tx, "id", Origin { path: "map", version }, 1024, "dsl")
  expect state.send_all(dsl) == [0]
  state.set_buffer(edit tx, dsl, 1024)
  expect state.has_news(dsl) and state.owed(dsl) == [1024]
  state.set_buffer(edit tx, dsl, 2048)
  state.mark_answered(edit tx, dsl, 1)
  expect state.owed(dsl) == [2048] and state.send_all(dsl) == []
  state.mark_answered(edit tx, dsl, 1)
  expect state.send_all(dsl) == [1024] and not state.has_news(dsl)
}

test "a replaced connection keeps its answers until it leaves, and changes no more" {
  var state = State {}, tx = Tx.for_test()
  first = state.start(edit tx, "id", Origin { path: "map", version }, 4096, "dsl")
  state.set_buffer(edit tx, first, 1024)
  second = state.join(edit tx, "id", version, "dsl")
  state.set_buffer(edit tx, first, 2048)
  expect state.owed(first) == [1024] and state.owed(second) == []
  state.unseat_and_drop_answers(edit tx, first)
  expect state.unanswered.is_empty() and state.send_all(second) == [0]
}

test "a silent link times out, though its changes of buffer never let its connection wait" {
  var state = State {}, tx = Tx.for_test()
  dsl = state.start(edit tx, "id", Origin { path: "map", version }, 1024, "dsl")
  _ = tasks.sleep(59s)
  state.set_buffer(edit tx, dsl, 2048)
  _ = tasks.sleep(1s)
  expect state.set_buffer(edit tx, dsl, 1024) fails :timed_out
}

type Name = dsl | lte | satellite

// A step names any connection so far, even one that has left or been replaced.
type Step =
  | join(Name)
  | leave(u8)
  | receive(u8)
  | confirm(u8)
  | wait(u8)
  | set_buffer(u8, SmallBuffer)

// What the client knows of one connection.
data Connection {
  name: Name,
  place: Place,
  is_open: Bool = true,
  unconfirmed: List<Range> = [],
  unanswered: List<Buffer> = [],
  confirmed_at: MonotonicTime,  // or when it joined
}

// A client that keeps its own account of a download, and shares no rule with the server.
data Client {
  connections: List<Connection>,
  buffer: Int,
  piece_size: Int,
  held: Int,
  has_byte: List<Bool>,
  sent: [Int; 3] = [0; 3],
  useful: [Int; 3] = [0; 3],
  duplicate: [Int; 3] = [0; 3],
}

fn Client.first_missing(self) -> Int { @has_byte.find(false) else version.size }

fn Client.is_done(self) -> Bool { @first_missing() == version.size }

fn Client.join(edit self, edit state: State, edit tx: Tx, name: Name) {
  for edit each in @connections {
    if each.name == name { each.is_open = false }
  }

  place = state.join(edit tx, "id", version, name.name)
  @connections.push(Connection { name, place, confirmed_at: Clock.monotonic() })
}

fn Client.receive(edit self, edit state: State, edit tx: Tx, index: Size) {
  place = @connections[index].place
  range = state.take_range(place) else {
    expect state.owed(place) == @connections[index].unanswered
    if @connections[index].unanswered.is_empty() { return }
    _ = @connections[index].unanswered.remove(0)
    return state.mark_answered(edit tx, place, 1)
  }

  expect @connections[index].unanswered.is_empty()
  expect range.size() == min(@piece_size, version.size - range.start)
  expect @connections[index].is_open and range.end - @first_missing() <= @buffer
  expect range.start >= @held
  @connections[index].unconfirmed.push(range)
  @sent[Int(@connections[index].name)] += range.size()
}

fn Client.confirm(edit self, edit state: State, edit tx: Tx, index: Size) {
  edit connection = @connections[index]
  if connection.unconfirmed.is_empty() { return }
  range = connection.unconfirmed.remove(0)
  state.confirm(edit tx, connection.place, range.start)
  connection.confirmed_at = Clock.monotonic()
  if not connection.is_open { return }
  link = Int(connection.name)
  for edit has in @has_byte[range.start..range.end] {
    if has { @duplicate[link] += 1 } else { @useful[link] += 1 }
    has = true
  }
}

fn Client.set_buffer(edit self, edit state: State, edit tx: Tx, index: Size, buffer: Buffer) {
  place = @connections[index].place
  if not @connections[index].is_open { return state.set_buffer(edit tx, place, buffer) }
  is_too_small = buffer < min(@piece_size, version.size - @first_missing())
  state.set_buffer(edit tx, place, buffer) catch refusal {
    // A link is silent from when it's given a piece, which a client can't see until it's sent.
    may_be_silent = Clock.monotonic() - @connections[index].confirmed_at >= 60s
    expect (refusal is :bad_buffer and is_too_small) or (refusal is :timed_out and may_be_silent)
    return
  }

  expect not is_too_small
  @buffer = buffer
  @connections[index].unanswered.push(buffer)
}

fn Client.take_step(edit self, edit state: State, edit tx: Tx, step: Step) {
  count = @connections.size
  match step {
    :join(name) => @join(edit state, edit tx, name)
    :receive(n) => @receive(edit state, edit tx, n % count)
    :confirm(n) => @confirm(edit state, edit tx, n % count)
    :set_buffer(n, buffer) => @set_buffer(edit state, edit tx, n % count, buffer)
    :leave(n) => {
      // The last open connection stays, since the rules promise nothing without one.
      if @connections[n % count].is_open and @connections.count(each => each.is_open) == 1 {
        return
      }

      @connections[n % count].is_open = false
      @connections[n % count].unanswered.clear()
      state.unseat_and_drop_answers(edit tx, @connections[n % count].place)
    }
    :wait(tenths) => _ = tasks.sleep(100ms * tenths)
  }
}

type SmallBuffer = Int where 500 <= it <= 6000
type Held = Int where 0 <= it <= 10_240

test "after any joins, losses and reconnects, one link can finish while the rest stall" (
  steps: List<Step>,
  buffer: SmallBuffer,
  survivor: u8,
) {
  play_to_the_end(steps, buffer, survivor, held: none)
}

test "so can one link of a resumed download, and what's held is neither sent nor credited" (
  steps: List<Step>,
  buffer: SmallBuffer,
  survivor: u8,
  held: Held,
) {
  play_to_the_end(steps, buffer, survivor, held)
}

fn play_to_the_end(steps: [Step], buffer: Buffer, survivor: u8, held: Size?) {
  var state = State {}, tx = Tx.for_test()
  place = state.start(edit tx, "id", Origin { path: "map", version, held }, buffer, "dsl")
  var client = Client {
    connections: [Connection { name: :dsl, place, confirmed_at: Clock.monotonic() }],
    buffer,
    piece_size: min(buffer, 1024),
    held: held else 0,
    has_byte: List.filled_by(version.size, byte => byte < (held else 0)),
  }

  for step in steps {
    if not client.is_done() { client.take_step(edit state, edit tx, step) }
  }

  open = client.connections.filter(each => each.is_open)
  last = open[survivor % open.size].place
  index = client.connections.find_where(each => each.place == last) else panic("it's open")
  deadline = Clock.monotonic() + 1h
  while not client.is_done() {
    expect Clock.monotonic() < deadline
    client.receive(edit state, edit tx, index)
    client.confirm(edit state, edit tx, index)
    if not state.has_news(last) and client.connections[index].unconfirmed.is_empty() {
      _ = tasks.sleep(1s)
      state.time_out_or_dispatch(edit tx, last)
    }
  }

  summary = state.summary(last)
  expect summary.held == held
  expect Set.of(summary.contributions.map(each => each.link[..]))
    == Set.of(client.connections.map(each => each.name.name))
  for each in summary.contributions {
    link = Int(Name.from_name(each.link) else panic("an unknown link"))
    expect (each.useful, each.duplicate) == (client.useful[link], client.duplicate[link])
    expect each.unconfirmed == client.sent[link] - each.useful - each.duplicate
  }
}
