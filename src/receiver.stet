// The task that reads a link's lines, once the link is part of a download.
import shared_state
import server/listener
import ./protocol { Refusal }
import ./state { Place, Shared }

// A connection that owes this many answers isn't read, or a client that took none could fill the
// server's memory.
const max_owed = 1024

// Neither a shutdown nor the link's silence wakes such a connection, so it looks this often.
const behind_poll_interval = 100ms

// Acts on confirmations and changes of buffer until the link's part in the download is over.
pub fn read_lines(edit connection: listener.Connection, place: Place) {
  news = place.news()
  while shared_state.read(Shared, state => state.patience(place)) is some(patience) {
    connection.mark_idle()  // A shutdown doesn't wait for a download, which may take hours.
    outcome =
      connection.wait_for_more_input_or(news, patience, () => should_stop_waiting(place, patience))
    match outcome {
      :input => {
        if protocol.is_buffer_change(connection.buffered()) {
          change_buffer(edit connection, place)
          wait_while_behind(edit connection, place)
        } else {
          confirm(edit connection, place)
        }
      }
      :timed_out => time_out_or_dispatch(place)
      :condition_met => {}
    }
  }
}

fn confirm(edit connection: listener.Connection, place: Place) {
  line = take_line(edit connection) else return
  offset = protocol.parse_confirmation(line) else fail Refusal.bad_confirmation
  shared_state.change(Shared, (state, tx) => state.confirm(edit tx, place, offset))
}

// The sending task writes the answer, so that it comes between pieces and holds up no confirmation.
fn change_buffer(edit connection: listener.Connection, place: Place) {
  claim before state.State.set_buffer(place: changed, buffer: buffer) {
    changed == place and last protocol.parse_buffer_change returned asked and asked == buffer
  }

  parsed = protocol.parse_buffer_change(take_line(edit connection) else return) catch :too_long {
    none
  }

  if not is_running(place) { return }  // Another link may have just finished the file.
  buffer = parsed else fail Refusal.bad_buffer
  shared_state.change(Shared, (state, tx) => state.set_buffer(edit tx, place, buffer))
}

fn is_behind(place: Place) -> Bool {
  shared_state.read(Shared, state => state.owed(place).size >= max_owed)
}

// A close doesn't end this wait. It's noticed later, after the lines that came before it.
fn wait_while_behind(edit connection: listener.Connection, place: Place) {
  while is_behind(place) and is_running(place) {
    if listener.is_draining() { fail listener.EndReason.draining }
    connection.mark_idle()
    _ = connection.wait_for(place.news(), behind_poll_interval, () => not is_behind(place))
    time_out_or_dispatch(place)
  }
}

// Doesn't wait for the rest of a line, since a link may stall partway through one.
fn take_line(edit connection: listener.Connection) -> List<u8>? {
  if connection.buffered().has('\n') { return connection.read_line(protocol.max_line_size) }
  if connection.buffered_size() > protocol.max_line_size { fail listener.EndReason.too_long }
  none
}

pub fn is_running(place: Place) -> Bool {
  shared_state.read(Shared, state => state.is_running(place))
}

fn should_stop_waiting(place: Place, patience: Duration) -> Bool {
  shared_state.read(Shared, state => state.should_stop_waiting(place, patience))
}

fn time_out_or_dispatch(place: Place) {
  shared_state.change(Shared, (state, tx) => state.time_out_or_dispatch(edit tx, place))
}
