// These tests play a client on a simulated socket, so that they decide when it's read.
import fake_net { FakeNet, Network, new_fake_network }
import io
import net
import sha256
import sim { Sim }
import system { FakeDisk, OpenFile }
import server/fakes { FakeSignal }
import ./download { Seat }
import ./edits { edit_secretly }
import ./receiver { is_running }
import ./sender { owed }

with Fs, Disk, FileInfo, FileControl = FakeDisk.new()
with Network = new_fake_network(fake_net.no_faults), Net = FakeNet {}
with Signal = FakeSignal { at_ms: 24h.ms() }, Shared = state.new()

const piece_size = 16 << 10
const file_size = 40 * piece_size

// Checking this much takes nine chunks, and leaves four pieces.
const have = 36 * piece_size

fn with_server(client: fn()) {
  io.make_folders("files")
  io.save("files/map", "x".repeat(file_size))
  io.save("files/g", "x".repeat(3000))
  tasks.cancel_when(
    () => {
      _ = tasks.sleep(1s)  // The server starts to listen.
      client()
    },
    () => {
      _ = listener.serve(
        "127.0.0.1",
        8090,
        options,
        _ => {},
        connection => handle_connection(edit connection, "files"),
        session.report_end,
      )
    },
  )
}

fn open_to_edit(name: Str) -> io.File { io.Folder.open_to_edit("files").open_to_write(name) }

fn second_word(line: Str) -> Text { line.words().get(1) else panic("one word") }

// One of the client's links. Like a real system, it only takes more from the network once the
// client has used all that it holds, and then it takes up to 64 KiB.
type Wire { socket: net.Conn, unread: List<u8> = [] }

fn Wire.new(request: Str) -> Wire {
  wire = Wire { socket: net.connect("127.0.0.1", 8090) }
  wire.send("{request}\n")
  wire
}

fn resume_map() -> Wire {
  Wire("resume dsl 1000000 {have} {codec.hex(sha256.sha256("x".repeat(have)))} map")
}

fn Wire.send(self, text: Str) { expect Net.write(@socket, text) is :sent }

fn Wire.fill(edit self) { expect Net.read(@socket, edit @unread, 64 << 10) is :ok(_) }

// Returns the next line, and skips a piece's contents.
fn Wire.next_line(edit self) -> Text {
  while not @unread.has('\n') { @fill() }
  line = @unread.cut('\n').0.utf8_lossy()
  size = line.size + 1 + match line.words().list() {
    ["piece", _, length] => length.to_int() else panic("a bad header")
    else => 0
  }

  while @unread.size < size { @fill() }
  @unread.remove_range(0, size)
  line
}

// Returns the first line that isn't about a check's progress.
fn Wire.answer(edit self) -> Text {
  loop {
    line = @next_line()
    if not line.starts_with("checking ") { return line }
  }
}

// Reads up to a clean close, and returns all that's unread.
fn Wire.read_rest(edit self) -> Text {
  loop {
    outcome = Net.read(@socket, edit @unread, 64 << 10)
    if outcome is :closed { return @unread.utf8_lossy() }
    expect outcome is :ok(_)
  }
}

// Reads whole pieces and lines up to a clean close. Returns the lines that aren't pieces.
fn Wire.read_to_end(edit self) -> List<Text> {
  _ = @read_rest()
  var lines = List<Text>()
  while not @unread.is_empty() {
    line = @next_line()
    if line.starts_with("error ") { expect @unread.is_empty() }
    if not line.starts_with("piece ") { lines.push(line) }
  }

  lines
}

// Confirms each piece after `pace`, up to `count` of them. Returns the line that ends the link, if
// that comes first.
fn Wire.confirm(edit self, pace: Duration, count: Int = 99) -> Text? {
  var left = count
  while left > 0 {
    line = @next_line()
    if line == "done" or line.starts_with("error ") { return line }
    if not line.starts_with("piece ") { continue }
    _ = tasks.sleep(pace)
    @send("got {second_word(line)}\n")
    left -= 1
  }

  none
}

// Stops reading once the server has more to send than the network holds. Returns the download's id.
fn Wire.fall_behind(edit self, confirmed: Int = 15) -> Text {
  id = second_word(@next_line())
  expect @confirm(1ms, confirmed) is none
  _ = tasks.sleep(1s)
  id
}

// Sends this many changes of buffer, and gives the server time to hear them. Returns their lines.
fn Wire.send_changes(self, count: Size) -> List<Text> {
  lines = List.filled_by(count, n => "buffer {1_000_000 + n}")
  @send(lines.join("\n") + "\n")
  _ = tasks.sleep(1s)
  lines
}

// Sends more changes than there's room to answer, on a link that isn't being read.
fn Wire.flood(edit self) -> (Place, List<Text>) {
  place = Place { id: @fall_behind(), seat: Seat { link: 0, connection: 0 } }
  lines = @send_changes(3000)
  expect owed(place).size == 1024
  (place, lines)
}

// Work takes no time in a test, so this makes a check slow. It leaves pieces as quick as they were.
data SlowDisk {
  per_chunk: Duration,
  edited: Text? = none,  // a file that's edited, keeping its size and time, as a piece is read
}

SlowDisk is Disk {
  fn read_at(self, file: OpenFile, at: Int, edit into: [u8]) -> Disk.read_at {
    if into.size > piece_size { Sim.delay(@per_chunk.ms()) }
    if into.size <= piece_size and @edited is some(name) {
      edit_secretly(open_to_edit(name), at: have) catch e { panic("can't edit: {e}") }
    }

    Disk.read_at(file, at, edit into)
  }

  forward open, open_like, open_to_change, open_above, save_target, draft, draft_in_turn, draft_like
  forward create_to_replace, publish, copy_range, read_at_yielding, write_at, sync, sync_yielding

  forward resize,
    reserve,
    truncate_and_reopen,
    size,
    stat_file,
    lock,
    is_locked,
    sync_parent,
    unlink

  forward keep_open, free_space, close, real_path
}

type Seconds = Int where 0 <= it <= 59
type Pieces = Int where 0 <= it <= 20

// For so many pieces, the client takes this long over each, or next to no time.
data Spell { pieces: Pieces, pace: Seconds? }

fn Spell.pace_of_piece(self) -> Duration { @pace.map(seconds => 1s * seconds) else 1ms }

table Mistake  | line: Text                   | reason: Str {
  small_buffer | "buffer 8192"                | "bad buffer"
  odd_buffer   | "buffer 2k"                  | "bad buffer"
  long_buffer  | "buffer " + "1".repeat(9000) | "bad buffer"
  wrong_offset | "got 1"                      | "bad confirmation"
  unknown_line | "hello"                      | "bad confirmation"
  long_line    | "got " + "0".repeat(200_000) | "bad request"
}

// ---- Slow links

test "a link that slows down with much on its way stays open while it confirms" {
  with_server(() => {
    var dsl = Wire("get dsl 1000000 map")
    expect dsl.confirm(1ms, count: 15) is none
    expect dsl.confirm(30s) == "done"
  })
}

test "a link that confirms a piece each minute gets to the end, however its speed changes" (
  spells: [Spell; 3],
) {
  with_server(() => {
    var dsl = Wire("get dsl 1000000 map")
    for spell in spells {
      if dsl.confirm(spell.pace_of_piece(), spell.pieces) is some(last) {
        expect last == "done"
        return
      }
    }

    expect dsl.confirm(1ms) == "done"
  })
}

test "a link that stops reading is closed, though a write is waiting for it" {
  with_server(() => {
    var dsl = Wire("get dsl 1000000 map")
    id = second_word(dsl.next_line())
    expect dsl.confirm(1ms, count: 15) is none
    if each(false, true) {
      var lte = Wire("join lte {id}")
      expect lte.confirm(1ms) == "done"
      _ = tasks.sleep(3m)
    }

    _ = tasks.sleep(59s)
    expect Disk.open_count() == 1
    _ = tasks.sleep(2s)
    expect Disk.open_count() == 0
  })
}

test "a slow link gets the summary too, after the pieces that it was still being sent" {
  with_server(() => {
    var dsl = Wire("get dsl 1000000 map")
    var lte = Wire("join lte {second_word(dsl.next_line())}")
    expect lte.confirm(1ms) == "done"
    expect dsl.confirm(each(3s, 59s)) == "done"
  })
}

test "a slow link is told why it's closed, after the pieces that it was still being sent" {
  with_server(() => {
    var dsl = Wire("get dsl 1000000 map")
    expect dsl.confirm(1ms, count: 3) is none
    _ = tasks.sleep(1s)
    open_to_edit("map").write_at(0, "y")
    expect dsl.confirm(each(3s, 30s)) == "error file changed"
  })
}

// ---- A resume's check

test "a check says how far it has got about once a second, but not in its first"
    with Disk = SlowDisk { per_chunk: 260ms } {
  with_server(() => {
    var dsl = resume_map()
    expect dsl.next_line() == "checking {4 << 16}"
    expect dsl.next_line() == "checking {8 << 16}"
    expect dsl.next_line().starts_with("download ")
  })
}

test "a check's time doesn't count as silence, however long it is"
    with Disk = SlowDisk { per_chunk: each(10s, 1h) } {
  with_server(() => {
    var dsl = resume_map()
    expect dsl.answer().starts_with("download ")
    expect dsl.confirm(59s) == "done"
  })
}

test "other callers are served during a check" with Disk = SlowDisk { per_chunk: 100ms } {
  with_server(() => {
    var dsl = resume_map()
    var lte = Wire("get lte 1000000 map")
    expect lte.next_line().starts_with("download ") and lte.next_line().starts_with("piece ")
    expect Fs.open_count() == 2 and Net.peek(dsl.socket) is :quiet
  })
}

test "a check stops once its client has closed" with Disk = SlowDisk { per_chunk: 1s } {
  with_server(() => {
    var dsl = resume_map()
    expect dsl.next_line().starts_with("checking ") and Fs.open_count() == 1
    if each(true, false) { Net.close(dsl.socket) } else { Net.shutdown(dsl.socket) }
    _ = tasks.sleep(3s)
    expect Fs.open_count() == 0
  })
}

test "an edit during a check is noticed, even of bytes that it has passed"
    with Disk = SlowDisk { per_chunk: 1s } {
  with_server(() => {
    var dsl = resume_map()
    expect dsl.next_line().starts_with("checking ")
    file = open_to_edit("map")
    if each(true, false) { file.write_at(0, "y") } else { file.resize(1) }
    expect dsl.answer() == "error file changed"
  })
}

test "a file that's replaced during a check is sent as it was, and no link can join"
    with Disk = SlowDisk { per_chunk: 1s } {
  with_server(() => {
    var dsl = resume_map()
    expect dsl.next_line().starts_with("checking ")
    io.save("files/draft", "y".repeat(file_size))
    io.rename("files/draft", "files/map")
    var lte = Wire("join lte {second_word(dsl.answer())}")
    expect lte.next_line() == "error file changed"
    while dsl.unread.size < piece_size { dsl.fill() }
    expect dsl.unread.starts_with("piece {have} {piece_size}\nxxx")
    expect dsl.confirm(1ms) == "done"
  })
}

test "a move during a check doesn't excuse an edit that comes just after it"
    with Disk = SlowDisk { per_chunk: 1s, edited: "backup" } {
  with_server(() => {
    var dsl = resume_map()
    expect dsl.next_line().starts_with("checking ")
    io.rename("files/map", "files/backup")
    expect dsl.answer().starts_with("download ")
    expect dsl.next_line() == "error file changed"
  })
}

// ---- Answers to changes of buffer

test "confirmations are heard while an answer waits behind a slow link's pieces" {
  with_server(() => {
    var dsl = Wire("get dsl 1000000 map"), asked = List<Text>(), answered = List<Text>()
    expect dsl.confirm(1ms, count: 15) is none
    loop {
      line = dsl.next_line()
      if line.starts_with("buffer ") {
        answered.push(line)
      } else if line.starts_with("piece ") {
        _ = tasks.sleep(50s)
        asked.push("buffer {1_000_000 + asked.size}")
        dsl.send("{asked[asked.size - 1]}\ngot {second_word(line)}\n")
      } else {
        break
      }
    }

    expect dsl.next_line() == "done" and answered == asked
  })
}

test "a change is answered though the client then closes its sending side" {
  with_server(() => {
    var dsl = Wire("get dsl 1000000 map")
    for _ in 0..3 { _ = dsl.next_line() }
    dsl.send("buffer 500000\n")
    Net.shutdown(dsl.socket)
    expect dsl.next_line() == "buffer 500000"
  })
}

test "a flood of changes waits for its answers to be read, and gets them all in order" {
  with_server(() => {
    var dsl = Wire("get dsl 1000000 map")
    (_, asked) = dsl.flood()
    var neighbor = Wire("get dsl 1000000 map")
    expect neighbor.confirm(1ms) == "done"

    if each(false, true) { Net.shutdown(dsl.socket) }
    var answered = List<Text>()
    while answered.size < asked.size {
      line = dsl.next_line()
      if not line.starts_with("piece ") { answered.push(line) }
    }

    expect answered == asked
  })
}

test "a link that never reads its answers is closed after a minute, and they're forgotten" {
  with_server(() => {
    var dsl = Wire("get dsl 1000000 map")
    (place, _) = dsl.flood()
    _ = tasks.sleep(57s)
    expect is_running(place)
    _ = tasks.sleep(2s)
    expect not is_running(place) and owed(place).is_empty()
    _ = tasks.sleep(4m)
    expect Disk.open_count() == 0
  })
}

// ---- Refused lines

test "a busy link that's refused gets its pieces, its answer and then the error" {
  with_server(() => {
    var dsl = Wire("get dsl 1000000 map")
    _ = dsl.fall_behind()
    dsl.send("buffer 65536\nbuffer 8192\n")
    _ = tasks.sleep(1s)
    expect dsl.read_to_end() == ["buffer 65536", "error bad buffer"]
  })
}

test "whatever is refused, a client that reads on gets whole pieces, its answers and the error" (
  confirmed: Pieces,
  changes: List<(u16, Bool)>,
  mistake: Mistake?,
  closes: Bool,
  pause: Seconds,
) {
  with_server(() => {
    var dsl = Wire("get dsl 1000000 map"), expected = List<Text>()
    _ = dsl.fall_behind(confirmed)
    for (extra, waits) in changes {
      line = "buffer {piece_size + Int(extra) * 16}"
      dsl.send("{line}\n")
      expected.push(line)
      if waits { _ = tasks.sleep(1ms) }
    }

    if mistake is some(made) {
      dsl.send("{made.line}\nbuffer 65536\n")
      expected.push("error {made.reason}")
    }

    if closes or mistake is none { Net.shutdown(dsl.socket) }
    _ = tasks.sleep(1s * pause)
    expect dsl.read_to_end() == expected
  })
}

test "an answer or an error that has to wait for room comes once, and whole" {
  with_server(() => {
    var dsl = Wire("get dsl 1000000 map")
    _ = tasks.sleep(1s)

    // With the two pieces, this many answers are around what the network holds.
    lines = dsl.send_changes(each(2178..2186))
    mistake = each(Mistake.wrong_offset, Mistake.long_line)
    dsl.send("{mistake.line}\n")
    _ = tasks.sleep(30s)
    replies = dsl.read_to_end()
    expect replies[0].starts_with("download ")
    expect replies[1..] == lines + ["error {mistake.reason}"]
  })
}

test "the other links don't wait for a refused one to be read" {
  with_server(() => {
    var dsl = Wire("get dsl 1000000 map")
    var lte = Wire("join lte {dsl.fall_behind()}")
    refused_at = Clock.monotonic()
    dsl.send("buffer 8192\n")
    expect lte.confirm(1ms) == "done" and Clock.monotonic() - refused_at < 100ms
    expect dsl.read_to_end() == ["error bad buffer"]
  })
}

test "a link that was refused can come back, and keeps its credit" {
  with_server(() => {
    var a = Wire("get a 1024 g")
    id = second_word(a.next_line())
    expect a.next_line() == "piece 0 1024"
    a.send("got 0\n")
    expect a.next_line() == "piece 1024 1024"
    var b = Wire("join b {id}")
    expect b.next_line() == "download {id} 3000"
    a.send("got 1\n")
    expect a.read_rest() == "error bad confirmation\n"

    expect b.next_line() == "piece 1024 1024"
    b.send("got 1024\n")
    expect b.next_line() == "piece 2048 952"
    a = Wire("join a {id}")
    expect a.next_line() == "download {id} 3000"
    Net.shutdown(b.socket)
    expect b.read_rest() == ""

    expect a.next_line() == "piece 2048 952"
    a.send("got 2048\n")
    expect a.read_rest()
      == "link a useful 1976 duplicate 0 unconfirmed 1024\n"
        + "link b useful 1024 duplicate 0 unconfirmed 952\ndone\n"
  })
}

test "a refused link that isn't read is closed within four minutes, whatever it sends" {
  with_server(() => {
    var dsl = Wire("get dsl 1000000 map")
    _ = dsl.fall_behind()
    for _ in 0..241 {
      _ = Net.write(dsl.socket, "got 1\n")
      _ = tasks.sleep(1s)
    }

    expect Disk.open_count() == 0
  })
}

// ---- Shutdowns

test "a shutdown ends a check"
    with Disk = SlowDisk { per_chunk: 900ms }, Signal = FakeSignal { at_ms: each(1500, 4000) } {
  with_server(() => {
    var dsl = resume_map()
    expect dsl.answer() == "error shutting down"
  })
}

test "a shutdown ends a link that isn't being read, at once"
    with Signal = FakeSignal { at_ms: 10_000 } {
  started = Clock.monotonic()
  with_server(() => {
    var dsl = Wire("get dsl 1000000 map")
    (place, _) = dsl.flood()
    _ = tasks.sleep(started + 10_200ms - Clock.monotonic())
    expect not is_running(place)
  })
}

test "a shutdown doesn't wait for a refused link to be read"
    with Signal = FakeSignal { at_ms: 10_000 } {
  started = Clock.monotonic()
  with_server(() => {
    var dsl = Wire("get dsl 1000000 map")
    _ = dsl.fall_behind()
    dsl.send("got 1\n")
    _ = tasks.uncanceled(10s, () => tasks.sleep(started + 10_200ms - Clock.monotonic()))
    expect Disk.open_count() == 0
  })
}
