// Handles one connection, which is one link of a download.
import codec
import net
import shared_state
import tasks
import server/config
import server/listener
import ./protocol { Refusal }
import ./source
import ./state { Origin, Shared }

pub const options: listener.Options = listener.Options {
  shutdown_timeout: 4s,
  limits: tasks.Limits { cpu: :per_slice(10s), memory: 16 << 20 },
  memory_per_connection: 128 << 10,
}

// However the connection ends, even in a panic, its Member is dropped, and that runs the cleanup.
unique type Member { id: Text } cleanup leave(id)

fn leave(id: Str) { shared_state.change(Shared, (state, _) => state.leave(id)) }

pub fn handle_connection(edit connection: listener.Connection, folder: Path) {
  serve_link(edit connection, folder) catch Refusal(refusal) { connection.send(refusal.line()) }
}

fn serve_link(edit connection: listener.Connection, folder: Path) {
  connection.mark_idle()
  line = connection.read_line(protocol.max_line_size)
  :get(_, _, path) = protocol.parse_request(line) else fail Refusal.bad_request
  if not config.has_memory_for_growth() { fail Refusal.full }

  file = source.open(folder, path)
  member = Member { id: codec.hex(Random.bytes(16)) }
  origin = Origin { path, version: file.version }
  shared_state.change(Shared, (state, _) => state.start(member.id, origin))
  connection.send(protocol.greeting(member.id, file.version.size))
}

// The listener calls this whenever a connection ends, unless handle_connection returned normally.
pub fn send_goodbye(socket: net.Conn, reason: listener.EndReason) {
  refusal: Refusal = match reason {
    :full => :full
    :draining => :shutting_down
    :idle => :timed_out
    :too_long => :bad_request
    :stopped(_) | :closed | :aborted => return
  }

  _ = Net.write(socket, refusal.line())
}
