// TEACHERS=name:token pointer-board --listen HOST:PORT
//
// Mirrors a teacher's box-and-arrow diagram to a class, which predicts its next step.

import cli
import net
import tasks
import server/config
import server/listener
import ./session
import ./state { Shared }

data Options is cli.Cli {
  listen: net.Address,  // where clients connect
}

// The exit code is 2 for a bad option or setting, and 1 for any other failure.
fn main() {
  address = cli.read<Options>("pointer-board").listen
  teachers = config.tokens_from_env("TEACHERS")
  with Shared = state.new(session.options.effective_max_connections()) {
    has_listened = listener.serve(
      address.host,
      address.port,
      session.options,
      port => Console.line("listening on {address.line_with_port(port)}"),
      connection => session.handle_connection(edit connection, teachers),
      session.on_listener_end,
    )
    if not has_listened { tasks.quit(1) }
  }
}
