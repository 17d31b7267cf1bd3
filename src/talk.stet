// Answers a new connection's first line, which starts a download or joins one.
import codec
import shared_state
import tasks
import server/config
import server/listener
import ./check
import ./link { max_silence }
import ./progress
import ./protocol { Buffer, LinkName, Prefix, Refusal, Request }
import ./sender
import ./session
import ./source { Source }
import ./state { Origin, Place, Shared }

pub const options: listener.Options = listener.Options {
  write_timeout: session.last_write_timeout,
  // The last line may be behind pieces, whose confirmations would reset a socket that's closed.
  close_wait: max_silence,
  // Fast downloads can keep the core busy for hours, so a caller can't wait for it to be free.
  queues_new_callers: false,
  shutdown_timeout: 4s,
  limits: tasks.Limits { cpu: :per_slice(10s), memory: 16 << 20 },
  memory_per_connection: 128 << 10,
}

pub fn handle_connection(edit connection: listener.Connection, folder: Path) {
  serve_link(edit connection, folder) catch Refusal(refusal) {
    session.report_refusal(connection.socket, refusal)
  }
}

fn serve_link(edit connection: listener.Connection, folder: Path) {
  // A download starts just as it was asked for.
  claim before start(path: path, buffer: buffer, link: link, prefix: prefix) {
    last protocol.parse_request returned request
      and request == match prefix {
        some(offered) => Request.resume(link, buffer, offered, path)
        none => Request.get(link, buffer, path)
      }
  }

  connection.mark_idle()
  line = connection.read_line(protocol.max_line_size)
  request = protocol.parse_request(line) else fail Refusal.bad_request
  match request {
    :get(link, buffer, path) => start(edit connection, folder, path, buffer, link, none)
    :resume(link, buffer, prefix, path) =>
      start(edit connection, folder, path, buffer, link, prefix)
    :join(link, id) => {
      (file, place) = join(folder, id, link)
      session.run(edit connection, place, file.reader())
    }
  }
}

// Starts a download, and serves its first link. `prefix` is none unless it's a resumed one.
fn start(
  edit connection: listener.Connection,
  folder: Path,
  path: Str,
  buffer: Buffer,
  link: LinkName,
  prefix: Prefix?,
) {
  // The id is drawn for this download, which is of the file and the buffer that were asked for.
  claim before state.State.start(id: id, origin: origin, buffer: size) {
    last Random.bytes returned bytes
      and id == codec.hex(bytes)
      and size == buffer
      and origin.path == path
      and origin.held == prefix?.size
      and any source.open(_, opened) returned file {
        opened == path and origin.version == file.version
      }
  }

  // A resume only goes ahead once that version of the file has matched what the client holds.
  claim before state.State.start(origin: origin) {
    if prefix is some(offered) {
      any check.matches(reader, checked) returned true {
        checked == offered and reader.source.version == origin.version
      }
    }
  }

  // The rest is then read by the very reader that made the check.
  claim before sender.send_pieces(reader: reader) {
    if prefix is not none {
      any check.matches(checked) returned true { identical(checked, reader) }
    }
  }

  if not config.has_memory_for_growth() { fail Refusal.full }
  file = source.open(folder, path)
  var reader = file.reader()
  if prefix is some(offered) {
    progress.check_prefix(edit connection, edit reader, offered)
    if not config.has_memory_for_growth() { fail Refusal.full }  // A check can take hours.
  }

  id = codec.hex(Random.bytes(16))
  origin = Origin { path, version: file.version, held: prefix?.size }
  place = shared_state.change(Shared, (state, tx) => state.start(edit tx, id, origin, buffer, link))
  session.run(edit connection, place, reader)
}

// Each link opens the file for itself, so that none depends on another staying connected.
fn join(folder: Path, id: Str, link: LinkName) -> (Source, Place) {
  // It joins with the id that the client gave, and the version of the file that it will read.
  claim before state.State.join(id: joined, version: version) {
    joined == id and any source.open returned file { version == file.version }
  }

  claim if succeeds {
    every source.open returned file { result.0.version == file.version }
  }

  file = source.open(folder, shared_state.read(Shared, state => state.origin(id)).path)
  place = shared_state.change(Shared, (state, tx) => state.join(edit tx, id, file.version, link))
  (file, place)
}
