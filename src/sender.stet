// The task that writes a link's pieces, and its answers to `buffer` lines.
import net
import shared_state
import tasks
import server/listener
import ./protocol { Buffer }
import ./source { Reader }
import ./state { Place, Shared }

pub fn send_pieces(socket: net.ConnId, place: Place, take reader: Reader) {
  // All that it writes is the range that it last took: its header, and then what was read for it.
  // If it was given none, it writes the answers that it owes.
  claim before Net.write(_, written) {
    last state.State.take_range returned taken
      and if taken is some(range) {
        last source.Reader.read(_, wanted) returned bytes
          and wanted == range
          and written == protocol.piece_header(range).bytes + bytes
      } else {
        last owed returned buffers and written == protocol.answers(buffers).bytes
      }
  }

  // An answer only stops being owed once it's been written.
  claim before state.State.mark_answered(place: answered, count: count) {
    last owed(asked) returned buffers
      and (asked, answered, count) == (place, place, buffers.size)
      and last Net.write(_, written) returned outcome
      and outcome is :sent
      and written == protocol.answers(buffers).bytes
  }

  // It makes no copies of its own: it asks for a range before each write.
  claim before Net.write { Net.write.calls.size < state.State.take_range.calls.size }

  // Nothing follows a piece that may have been cut short.
  claim before Net.write {
    every Net.write returned outcome { outcome is :sent }
  }

  news = place.news()
  while news.wait_until(forever, () => has_news(place)) {
    invariant Net.write.calls.size <= state.State.take_range.calls.size

    if shared_state.change(Shared, (state, _) => state.take_range(place)) is some(range) {
      // A piece goes in one write. If that's cut short, the socket takes nothing more, so an error
      // line can't pass for the rest of the piece.
      write(socket, concat([protocol.piece_header(range), reader.read(range)]))
    } else {
      buffers = owed(place)
      if buffers.is_empty() { return }
      write(socket, protocol.answers(buffers))
      shared_state.change(Shared, (state, tx) => state.mark_answered(edit tx, place, buffers.size))
    }
  }
}

pub fn write(socket: net.ConnId, bytes: [u8]) {
  outcome = tasks.idle_write_timeout(forever, () => Net.write(socket, bytes))
  if outcome is not :sent { fail listener.EndReason.aborted }
}

fn has_news(place: Place) -> Bool { shared_state.read(Shared, state => state.has_news(place)) }

pub fn owed(place: Place) -> List<Buffer> {
  shared_state.read(Shared, state => copy state.owed(place))
}
