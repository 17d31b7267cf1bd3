// Runs a link's connection, from its greeting to its last line.
import net
import shared_state
import tasks
import server/listener
import ./link { idle_check_interval }
import ./protocol { Buffer, Refusal }
import ./receiver { is_running }
import ./sender { owed }
import ./source { Reader }
import ./state { Place, Shared }

// How long a write may wait once the link's part in its download is over.
pub const last_write_timeout = 4m

// However the connection ends, even in a panic, its Member is dropped, and that runs the cleanup.
unique type Member { place: Place } cleanup leave(place)

fn leave(place: Place) {
  shared_state.change(Shared, (state, tx) => state.leave(edit tx, place))
}

// Sending has a task of its own, so that a confirmation is heard, and timed, while a write waits.
pub fn carry(edit connection: listener.Connection, place: Place, reader: Reader) {
  member = Member { place }
  connection.send(protocol.greeting(place.id, reader.source.version.size))
  connection.flush()
  socket = connection.socket
  (ending, _) = tasks.all(
    () => listen(edit connection, place),
    () => tasks.cancel_when(
      () => sender.send_pieces(socket, place, reader),
      () => limit_last_write(socket, place),
    ),
  ) catch failure {
    // The link leaves first, so that its pieces go to the others while this write waits.
    buffers = owed(place)
    drop(member)
    if failure is not listener.EndReason(:aborted) { send_last_answers(edit connection, buffers) }
    fail failure
  }

  if tasks.is_canceled() { fail listener.EndReason.aborted }
  match ending {
    :over => connection.send(shared_state.read(Shared, state => state.summary(place)).lines())
    :refused(refusal) => tasks.cancel_when(
      () => sender.write(socket, refusal.line()),
      () => limit_last_write(socket, place),
    )
    :closed => fail listener.EndReason.closed
  }
}

// Why a link's lines are no longer read. It's `over` if the file is complete, or it was replaced.
type Ending = over | refused(Refusal) | closed

// A failure would cancel the sending task, perhaps partway through a piece. So if the client may
// read on, its link just drops out of the download, and that task finishes what it owes.
fn listen(edit connection: listener.Connection, place: Place) -> Ending {
  receiver.read_lines(edit connection, place) catch failure {
    ending: Ending = match failure {
      Refusal(refusal) if refusal is not :timed_out => :refused(refusal)
      listener.EndReason(:too_long) => :refused(:bad_request)
      listener.EndReason(:closed) => :closed
      else => fail failure
    }

    // Once a link's part is over, `discard_input` may have taken some of this line.
    if not is_running(place) { return :over }
    shared_state.change(Shared, (state, tx) => state.lose(edit tx, place))
    return ending
  }

  :over
}

// A failure stops the sending task, which may not have answered the lines that came before it.
fn send_last_answers(edit connection: listener.Connection, buffers: [Buffer]) {
  if buffers.is_empty() { return }
  connection.send(protocol.answers(buffers))
  connection.flush()
  connection.mark_idle()
}

// A client's system only takes data in large steps, so a write to a slow link can wait for minutes.
// Its confirmations say whether it's alive, and a write only needs a limit once those aren't read.
// From then on nothing else notices a shutdown, so this returns for that too.
fn limit_last_write(socket: net.ConnId, place: Place) {
  _ = place.news().wait_until(forever, () => not is_running(place))
  tasks.limit_waits(
    last_write_timeout,
    () => tasks.cancel_when(wait_for_shutdown, () => discard_input(socket)),
  )
}

fn wait_for_shutdown() {
  while tasks.sleep(idle_check_interval) is :woke and not listener.is_draining() {}
}

// A client may not read until it has sent all that it has, such as the rest of a very long line.
fn discard_input(socket: net.ConnId) {
  var input = List<u8>()
  while Net.read(socket, edit input, protocol.max_line_size) is :ok(_) { input.clear() }
  _ = tasks.sleep(forever)
}

// The listener calls this whenever a connection ends, unless handle_connection returned normally.
pub fn send_goodbye(socket: net.Conn, reason: listener.EndReason) {
  refusal: Refusal = match reason {
    :full => :full
    :draining => :shutting_down
    :idle => :timed_out
    :too_long => :bad_request
    :stopped(_) | :closed | :aborted => return
  }

  _ = Net.write(socket, refusal.line())
}
