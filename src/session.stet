// Runs a link's connection from its greeting to its last line. It ends in one of three ways:
//
// - Its part is over, because the file is complete or it was replaced. The sender finishes what it
//   owes, and then comes the summary, or `error replaced`.
// - It drops out, because a line was refused or the client closed its sending side. The sender
//   finishes what it owes here too, and then comes the error, if there is one.
// - It's cut off by a failure, such as a timeout, a changed file or a shutdown. That stops both
//   tasks at once. Unless a write was cut short, it still gets its answers and then the error.
import net
import shared_state
import tasks
import server/listener { EndReason }
import ./protocol { Buffer, Refusal }
import ./receiver { is_running }
import ./sender
import ./source { Reader }
import ./state { Place, Shared }

// How long a write may wait once the link's lines are no longer read.
pub const last_write_timeout = 4m

// A shutdown doesn't interrupt such a write, so this is how long it may go unnoticed.
const shutdown_poll_interval = 100ms

// However the connection ends, even in a panic, its Member is dropped, and that runs the cleanup.
unique type Member { place: Place } cleanup leave(place)

fn leave(place: Place) {
  shared_state.change(Shared, (state, tx) => state.unseat_and_drop_answers(edit tx, place))
}

// The two ways to end that let the sender finish.
type Ending = over | dropped_out(error: Refusal?)

// Sending has a task of its own, so that a confirmation is heard, and timed, while a write waits.
// If this fails, the error line is left to `report_refusal` or `report_end`.
pub fn run(edit connection: listener.Connection, place: Place, reader: Reader) {
  member = Member { place }
  connection.send(protocol.greeting(place.id, reader.source.version.size))
  connection.flush()
  socket = connection.socket
  (ending, _) = tasks.all(
    () => receive_to_the_end(edit connection, place),
    () => send_to_the_end(socket, place, reader),
  ) catch failure {
    // The link leaves first, so that its pieces go to the others while this write waits.
    buffers = sender.owed(place)
    drop(member)
    if failure is not EndReason(:aborted) { send_last_answers(edit connection, buffers) }
    fail failure
  }

  if tasks.is_canceled() { fail EndReason.aborted }
  match ending {
    :over => connection.send(shared_state.read(Shared, state => state.summary(place)).lines())
    :dropped_out(none) => fail EndReason.closed
    :dropped_out(some(refusal)) =>
      tasks.cancel_when(() => send_error(socket, refusal), () => linger(socket))
  }
}

// A failure would cancel the sender, perhaps partway through a piece. So if the client may read on,
// this doesn't fail, and its link just drops out of the download.
fn receive_to_the_end(edit connection: listener.Connection, place: Place) -> Ending {
  receiver.read_lines(edit connection, place) catch failure {
    error: Refusal? = match failure {
      Refusal(refusal) if refusal is not :timed_out => refusal
      EndReason(reason) if reason is :too_long | :closed => refusal_for(reason)
      else => fail failure
    }

    // Once a link's part is over, `discard_input` may have taken some of this line.
    if not is_running(place) { return :over }
    shared_state.change(Shared, (state, tx) => state.unseat(edit tx, place))
    return :dropped_out(error)
  }

  :over
}

// A client's system only takes data in large steps, so a write to a slow link can wait for minutes.
// Its confirmations say whether it's alive, and a write only needs a limit once those aren't read.
fn send_to_the_end(socket: net.ConnId, place: Place, reader: Reader) {
  tasks.cancel_when(
    () => sender.send_pieces(socket, place, reader),
    () => {
      _ = place.news().wait_until(forever, () => not is_running(place))
      linger(socket)
    },
  )
}

// A failure stops the sender, which may not have answered the lines that came before it.
fn send_last_answers(edit connection: listener.Connection, buffers: [Buffer]) {
  if buffers.is_empty() { return }
  connection.send(protocol.answers(buffers))
  connection.flush()
  connection.mark_idle()
}

// Stands in for the receiver while a link's last writes wait. It returns when they should be given
// up, which is after `last_write_timeout` or at a shutdown.
fn linger(socket: net.ConnId) {
  tasks.limit_waits(
    last_write_timeout,
    () => tasks.cancel_when(wait_for_shutdown, () => discard_input(socket)),
  )
}

fn wait_for_shutdown() {
  while tasks.sleep(shutdown_poll_interval) is :woke and not listener.is_draining() {}
}

// A client may not read until it has sent all that it has, such as the rest of a very long line.
fn discard_input(socket: net.ConnId) {
  var input = List<u8>()
  while Net.read(socket, edit input, protocol.max_line_size) is :ok(_) { input.clear() }
  _ = tasks.sleep(forever)
}

// For a connection that failed with a Refusal, before its greeting or after it.
pub fn report_refusal(socket: net.ConnId, refusal: Refusal) {
  tasks.limit_waits(last_write_timeout, () => send_error(socket, refusal))
}

// For one that failed with an EndReason, or was never served. The listener limits this wait.
pub fn report_end(socket: net.Conn, reason: EndReason) {
  if refusal_for(reason) is some(refusal) {
    send_error(socket.id(), refusal) catch _ {}
  }
}

// What the client is told, if it's told anything.
table refusal_for(reason: EndReason) -> Refusal? {
  :full                              => :full
  :draining                          => :shutting_down
  :idle                              => :timed_out
  :too_long                          => :bad_request
  :stopped(_) or :closed or :aborted => none
}

// Every error line is written here. The caller decides how long it may wait.
fn send_error(socket: net.ConnId, refusal: Refusal) { sender.write(socket, refusal.line()) }
