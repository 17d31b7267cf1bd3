// Handles one connection, which is one link of a download.
import codec
import net
import shared_state
import tasks
import server/config
import server/listener
import ./check
import ./link { idle_check_interval, max_silence }
import ./protocol { Buffer, LinkName, Prefix, Refusal, Request }
import ./source { Reader, Source }
import ./state { Origin, Place, Shared }

// How long a write may wait once the link's part in its download is over.
const last_write_timeout = 4m

// How often a check says how far it has got, and looks whether its client is still there.
const progress_interval = 1s

// A connection that owes this many answers isn't read, or a client that took none could fill the
// server's memory.
const max_owed = 1024

const never_woken = tasks.Notify.new()

pub const options: listener.Options = listener.Options {
  write_timeout: last_write_timeout,
  // The last line may be behind pieces, whose confirmations would reset a socket that's closed.
  close_wait: max_silence,
  // Fast downloads can keep the core busy for hours, so a caller can't wait for it to be free.
  queues_new_callers: false,
  shutdown_timeout: 4s,
  limits: tasks.Limits { cpu: :per_slice(10s), memory: 16 << 20 },
  memory_per_connection: 128 << 10,
}

// However the connection ends, even in a panic, its Member is dropped, and that runs the cleanup.
unique type Member { place: Place } cleanup leave(place)

fn leave(place: Place) {
  shared_state.change(Shared, (state, tx) => state.leave(edit tx, place))
}

pub fn handle_connection(edit connection: listener.Connection, folder: Path) {
  serve_link(edit connection, folder) catch Refusal(refusal) { connection.send(refusal.line()) }
}

fn serve_link(edit connection: listener.Connection, folder: Path) {
  // A download starts just as it was asked for.
  claim before start(path: path, buffer: buffer, link: link, held: held) {
    last protocol.parse_request returned request
      and request == match held {
        some(prefix) => Request.resume(link, buffer, prefix, path)
        none => Request.get(link, buffer, path)
      }
  }

  connection.mark_idle()
  line = connection.read_line(protocol.max_line_size)
  request = protocol.parse_request(line) else fail Refusal.bad_request
  match request {
    :get(link, buffer, path) => start(edit connection, folder, path, buffer, link, none)
    :resume(link, buffer, held, path) => start(edit connection, folder, path, buffer, link, held)
    :join(link, id) => {
      (file, place) = join(folder, id, link)
      carry(edit connection, place, file.reader())
    }
  }
}

// Starts a download, and serves its first link. `held` is none unless it's a resumed one.
fn start(
  edit connection: listener.Connection,
  folder: Path,
  path: Str,
  buffer: Buffer,
  link: LinkName,
  held: Prefix?,
) {
  // The id is drawn for this download, which is of the file and the buffer that were asked for.
  claim before state.State.start(id: id, origin: origin, buffer: size) {
    last Random.bytes returned bytes
      and id == codec.hex(bytes)
      and size == buffer
      and origin.path == path
      and origin.held == held?.size
      and any source.open(_, opened) returned file {
        opened == path and origin.version == file.version
      }
  }

  // A resume only goes ahead once that version of the file has matched what the client holds.
  claim before state.State.start(origin: origin) {
    if held is some(prefix) {
      any check.matches(reader, checked) returned true {
        checked == prefix and reader.source.version == origin.version
      }
    }
  }

  // The rest is then read by the very reader that made the check.
  claim before send_pieces(reader: reader) {
    if held is not none {
      any check.matches(checked) returned true { identical(checked, reader) }
    }
  }

  if not config.has_memory_for_growth() { fail Refusal.full }
  file = source.open(folder, path)
  var reader = file.reader()
  if held is some(prefix) {
    check_held(edit connection, edit reader, prefix)
    if not config.has_memory_for_growth() { fail Refusal.full }  // A check can take hours.
  }

  id = codec.hex(Random.bytes(16))
  origin = Origin { path, version: file.version, held: held?.size }
  place = shared_state.change(Shared, (state, tx) => state.start(edit tx, id, origin, buffer, link))
  carry(edit connection, place, reader)
}

// The download doesn't exist yet, so none of this time counts against the link. The connection
// isn't marked as idle, so that a shutdown can't cancel it partway through a line.
fn check_held(edit connection: listener.Connection, edit reader: Reader, held: Prefix) {
  var reported_at = Clock.monotonic()
  is_match = check.matches(edit reader, held, checked => {
    if tasks.sleep(0s) is not :woke { fail listener.EndReason.aborted }
    if listener.is_draining() { fail Refusal.shutting_down }
    if Clock.monotonic() - reported_at < progress_interval { return }
    if connection.wait_for(never_woken, 0s, () => false) is :peer_closed {
      fail listener.EndReason.closed
    }

    reported_at = Clock.monotonic()
    connection.send(protocol.progress(checked))
    connection.flush()
  })

  if not is_match { fail Refusal.file_differs }
}

// Each link opens the file for itself, so that none depends on another staying connected.
fn join(folder: Path, id: Str, link: LinkName) -> (Source, Place) {
  // It joins with the id that the client gave, and the version of the file that it will read.
  claim before state.State.join(id: joined, version: version) {
    joined == id and any source.open returned file { version == file.version }
  }

  claim if succeeds {
    every source.open returned file { result.0.version == file.version }
  }

  file = source.open(folder, shared_state.read(Shared, state => state.origin(id)).path)
  place = shared_state.change(Shared, (state, tx) => state.join(edit tx, id, file.version, link))
  (file, place)
}

// Sending has a task of its own, so that a confirmation is heard, and timed, while a write waits.
fn carry(edit connection: listener.Connection, place: Place, reader: Reader) {
  member = Member { place }
  connection.send(protocol.greeting(place.id, reader.source.version.size))
  connection.flush()
  socket = connection.socket
  (ending, _) = tasks.all(
    () => listen(edit connection, place),
    () => tasks.cancel_when(
      () => send_pieces(socket, place, reader),
      () => limit_last_write(socket, place),
    ),
  ) catch failure {
    // The link leaves first, so that its pieces go to the others while this write waits.
    buffers = owed(place)
    drop(member)
    if failure is not listener.EndReason(:aborted) { send_last_answers(edit connection, buffers) }
    fail failure
  }

  if tasks.is_canceled() { fail listener.EndReason.aborted }
  match ending {
    :over => connection.send(shared_state.read(Shared, state => state.summary(place)).lines())
    :refused(refusal) =>
      tasks.cancel_when(() => write(socket, refusal.line()), () => limit_last_write(socket, place))
    :closed => fail listener.EndReason.closed
  }
}

// Why a link's lines are no longer read. It's `over` if the file is complete, or it was replaced.
type Ending = over | refused(Refusal) | closed

// A failure would cancel the sending task, perhaps partway through a piece. So if the client may
// read on, its link just drops out of the download, and that task finishes what it owes.
fn listen(edit connection: listener.Connection, place: Place) -> Ending {
  read_confirmations(edit connection, place) catch failure {
    ending: Ending = match failure {
      Refusal(refusal) if refusal is not :timed_out => :refused(refusal)
      listener.EndReason(:too_long) => :refused(:bad_request)
      listener.EndReason(:closed) => :closed
      else => fail failure
    }

    // Once a link's part is over, `discard_input` may have taken some of this line.
    if not is_running(place) { return :over }
    shared_state.change(Shared, (state, tx) => state.lose(edit tx, place))
    return ending
  }

  :over
}

// A failure stops the sending task, which may not have answered the lines that came before it.
fn send_last_answers(edit connection: listener.Connection, buffers: [Buffer]) {
  if buffers.is_empty() { return }
  connection.send(protocol.answers(buffers))
  connection.flush()
  connection.mark_idle()
}

fn is_running(place: Place) -> Bool { shared_state.read(Shared, state => state.is_running(place)) }

fn is_wait_over(place: Place, patience: Duration) -> Bool {
  shared_state.read(Shared, state => state.is_wait_over(place, patience))
}

fn check_progress(place: Place) {
  shared_state.change(Shared, (state, tx) => state.check_progress(edit tx, place))
}

fn read_confirmations(edit connection: listener.Connection, place: Place) {
  news = place.news()
  while shared_state.read(Shared, state => state.patience(place)) is some(patience) {
    connection.mark_idle()  // A shutdown doesn't wait for a download, which may take hours.
    match connection.wait_for_more_input_or(news, patience, () => is_wait_over(place, patience)) {
      :input => {
        if protocol.is_buffer_change(connection.buffered()) {
          change_buffer(edit connection, place)
          wait_while_behind(edit connection, place)
        } else {
          confirm(edit connection, place)
        }
      }
      :timed_out => check_progress(place)
      :condition_met => {}
    }
  }
}

fn confirm(edit connection: listener.Connection, place: Place) {
  line = take_line(edit connection) else return
  offset = protocol.parse_confirmation(line) else fail Refusal.bad_confirmation
  shared_state.change(Shared, (state, tx) => state.confirm(edit tx, place, offset))
}

// The sending task writes the answer, so that it comes between pieces and holds up no confirmation.
fn change_buffer(edit connection: listener.Connection, place: Place) {
  claim before state.State.set_buffer(place: changed, buffer: buffer) {
    changed == place and last protocol.parse_buffer_change returned asked and asked == buffer
  }

  parsed = protocol.parse_buffer_change(take_line(edit connection) else return) catch :too_long {
    none
  }

  if not is_running(place) { return }  // Another link may have just finished the file.
  buffer = parsed else fail Refusal.bad_buffer
  shared_state.change(Shared, (state, tx) => state.set_buffer(edit tx, place, buffer))
}

fn is_behind(place: Place) -> Bool {
  shared_state.read(Shared, state => state.owed(place).size >= max_owed)
}

// Neither a shutdown nor the link's silence ends this kind of wait, so it looks for them often.
// A close is noticed later, after the lines that came before it.
fn wait_while_behind(edit connection: listener.Connection, place: Place) {
  while is_behind(place) and is_running(place) {
    if listener.is_draining() { fail listener.EndReason.draining }
    connection.mark_idle()
    _ = connection.wait_for(place.news(), idle_check_interval, () => not is_behind(place))
    check_progress(place)
  }
}

// Doesn't wait for the rest of a line, since a link may stall partway through one.
fn take_line(edit connection: listener.Connection) -> List<u8>? {
  if connection.buffered().has('\n') { return connection.read_line(protocol.max_line_size) }
  if connection.buffered_size() > protocol.max_line_size { fail listener.EndReason.too_long }
  none
}

// A client's system only takes data in large steps, so a write to a slow link can wait for minutes.
// Its confirmations say whether it's alive, and a write only needs a limit once those aren't read.
// From then on nothing else notices a shutdown, so this returns for that too.
fn limit_last_write(socket: net.ConnId, place: Place) {
  _ = place.news().wait_until(forever, () => not is_running(place))
  tasks.limit_waits(
    last_write_timeout,
    () => tasks.cancel_when(wait_for_shutdown, () => discard_input(socket)),
  )
}

fn wait_for_shutdown() {
  while tasks.sleep(idle_check_interval) is :woke and not listener.is_draining() {}
}

// A client may not read until it has sent all that it has, such as the rest of a very long line.
fn discard_input(socket: net.ConnId) {
  var input = List<u8>()
  while Net.read(socket, edit input, protocol.max_line_size) is :ok(_) { input.clear() }
  _ = tasks.sleep(forever)
}

fn has_news(place: Place) -> Bool { shared_state.read(Shared, state => state.has_news(place)) }

fn owed(place: Place) -> List<Buffer> { shared_state.read(Shared, state => copy state.owed(place)) }

fn send_pieces(socket: net.ConnId, place: Place, take reader: Reader) {
  // All that it writes is the range that it last took: its header, and then what was read for it.
  // If it was given none, it writes the answers that it owes.
  claim before Net.write(_, written) {
    last state.State.take_range returned taken
      and if taken is some(range) {
        last source.Reader.read(_, wanted) returned bytes
          and wanted == range
          and written == protocol.piece_header(range).bytes + bytes
      } else {
        last owed returned buffers and written == protocol.answers(buffers).bytes
      }
  }

  // An answer only stops being owed once it's been written.
  claim before state.State.mark_answered(place: answered, count: count) {
    last owed(asked) returned buffers
      and (asked, answered, count) == (place, place, buffers.size)
      and last Net.write(_, written) returned outcome
      and outcome is :sent
      and written == protocol.answers(buffers).bytes
  }

  // It makes no copies of its own: it asks for a range before each write.
  claim before Net.write { Net.write.calls.size < state.State.take_range.calls.size }

  // Nothing follows a piece that may have been cut short.
  claim before Net.write {
    every Net.write returned outcome { outcome is :sent }
  }

  news = place.news()
  while news.wait_until(forever, () => has_news(place)) {
    invariant Net.write.calls.size <= state.State.take_range.calls.size

    if shared_state.change(Shared, (state, _) => state.take_range(place)) is some(range) {
      // A piece goes in one write. If that's cut short, the socket takes nothing more, so an error
      // line can't pass for the rest of the piece.
      write(socket, concat([protocol.piece_header(range), reader.read(range)]))
    } else {
      buffers = owed(place)
      if buffers.is_empty() { return }
      write(socket, protocol.answers(buffers))
      shared_state.change(Shared, (state, tx) => state.mark_answered(edit tx, place, buffers.size))
    }
  }
}

fn write(socket: net.ConnId, bytes: [u8]) {
  outcome = tasks.idle_write_timeout(forever, () => Net.write(socket, bytes))
  if outcome is not :sent { fail listener.EndReason.aborted }
}

// The listener calls this whenever a connection ends, unless handle_connection returned normally.
pub fn send_goodbye(socket: net.Conn, reason: listener.EndReason) {
  refusal: Refusal = match reason {
    :full => :full
    :draining => :shutting_down
    :idle => :timed_out
    :too_long => :bad_request
    :stopped(_) | :closed | :aborted => return
  }

  _ = Net.write(socket, refusal.line())
}
