// Starts the server.
import cli
import net
import tasks
import server/listener
import ./source
import ./state { Shared }
import ./talk

// Serves each download across several of the caller's connections at once.
data Options is cli.Cli {
  listen: net.Address,  // where clients connect
  folder: cli.File,     // the folder whose files anyone who connects may download
}

// The exit code is 2 for a bad option, and 1 for any other failure.
fn main() {
  options = cli.read<Options>("server")
  address = options.listen
  folder = options.folder.path()
  source.check_folder(folder)
  with Shared = state.new() {
    has_listened = listener.serve(
      address.host,
      address.port,
      talk.options,
      port => Console.line("listening on {address.line_with_port(port)}"),
      connection => talk.handle_connection(edit connection, folder),
      talk.send_goodbye,
    )
    if not has_listened { tasks.quit(1) }
  }
}
