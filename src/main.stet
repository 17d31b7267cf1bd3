// Starts the server.
import cli
import codec
import net
import tasks
import server/listener
import ./session
import ./source
import ./state { Shared }
import ./talk

// A download's id is 16 bytes from the system's random source, and nothing else.
claim before state.State.start(id: id) {
  any Random.bytes(count) returned bytes { count == 16 and id == codec.hex(bytes) }
}

// Only source.stet reads files, and it opens each through an io.Folder, which no path can leave.
claim never uses files except [source.check_folder, source.open, source.Reader.read]

// Serves each download across several of the caller's connections at once.
data Options is cli.Cli {
  listen: net.Address,  // where clients connect
  folder: cli.File,     // the folder whose files anyone who connects may download
}

// The exit code is 2 for a bad option, and 1 for any other failure.
fn main() {
  options = cli.read<Options>("server")
  address = options.listen
  folder = options.folder.path()
  source.check_folder(folder)
  with Shared = state.new() {
    has_listened = listener.serve(
      address.host,
      address.port,
      talk.options,
      port => Console.line("listening on {address.line_with_port(port)}"),
      connection => talk.handle_connection(edit connection, folder),
      session.report_end,
    )
    if not has_listened { tasks.quit(1) }
  }
}
