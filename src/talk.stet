// Handles one connection: it reads each line, parses it, and sends the reply.
import net
import shared_state
import server/listener
import ./protocol { Command }
import ./state { Shared }

const max_line_size = 1024

pub const options: listener.Options = listener.Options {
  shutdown_timeout: 4s,
  files_per_connection: 0,
}

pub fn handle_connection(edit connection: listener.Connection) {
  loop {
    connection.mark_idle()  // A shutdown doesn't wait for a connection that is between requests.
    line = connection.read_line(max_line_size)

    // A bad line closes the connection, since the client may be speaking some other protocol.
    command = protocol.parse_command(line) else return connection.send("ERR bad_command\n")
    connection.send(run_command(command))
  }
}

fn run_command(command: Command) -> Text {
  match command {
    :show => {
      edits = shared_state.read(Shared, state => state.board.drawing())
      "BOARD\n{edits.map(change => "{protocol.format_edit(change)}\n").join("")}OK\n"
    }
    :change(change) => {
      shared_state.change(Shared, (state, _) => {
        if state.board.misfit(change) is some(misfit) { fail misfit }
        state.board.apply(change)
      }) catch misfit {
        return "ERR {misfit.name}\n"
      }

      "{protocol.format_edit(change)}\nOK\n"
    }
  }
}

// The listener calls this whenever a connection ends, unless handle_connection returned normally.
pub fn send_goodbye(socket: net.Conn, reason: listener.EndReason) {
  match reason {
    :full => _ = Net.write(socket, "BYE full\n")
    :too_long => _ = Net.write(socket, "BYE line_too_long\n")
    :draining => _ = Net.write(socket, "BYE shutting_down\n")
    :idle => _ = Net.write(socket, "BYE idle\n")
    :stopped(_) | :closed | :aborted => {}
  }
}
