// Handles one connection: it signs the client in, and then runs its commands and sends its outbox.
import net
import shared_state { Tx }
import server/auth_throttle
import server/config
import server/listener
import ./messages { Refusal }
import ./outbox
import ./protocol
import ./state { Client, Role, Shared, State }

const max_line_size = 1024

pub const options: listener.Options = listener.Options {
  shutdown_timeout: 4s,
  files_per_connection: 0,
  // A slow client's outbox can fill again while all that it held before is still being sent.
  memory_per_connection: 2 * outbox.max_size,
}

// However the connection ends, even in a panic, its Member is dropped, and that runs the cleanup.
unique type Member { client: Client } cleanup leave(client)

fn leave(client: Client) {
  shared_state.change(Shared, (state, tx) => state.leave(edit tx, client))
}

pub fn handle_connection(edit connection: listener.Connection, teachers: config.Tokens) {
  // The role that a greeting gave is the one that every later line is run with.
  claim before State.join(_, _, joined) { sign_in returned some(joined) }
  claim before run_line(_, _, sender, _) { State.join returned some(sender) }

  role = sign_in(edit connection, teachers) else return
  client = shared_state.change(Shared, (state, tx) => state.join(edit tx, role))
    else return connection.send("BYE class_full\n")
  member = Member { client }

  // A student may only listen for a whole lesson. TCP keepalive drops a dead one.
  connection.read_timeout = connection.idle_timeout
  connection.idle_timeout = forever
  loop {
    delivery = shared_state.change(Shared, (state, _) => state.take_output(member.client))
    connection.send(delivery.text)
    if delivery.is_last { return connection.send("BYE too_slow\n") }

    connection.mark_idle()
    line = connection.read_line_or(
      max_line_size,
      client.output_added(),
      () => shared_state.read(Shared, state => state.has_output(client)),
    ) else continue

    shared_state.change(
      Shared,
      (state, tx) => run_line(edit state, edit tx, client, line),
    ) catch refusal {
      shared_state.change(Shared, (state, tx) => state.refuse(edit tx, client, refusal))
    }
  }
}

// Returns none if the client has been turned away.
fn sign_in(edit connection: listener.Connection, teachers: config.Tokens) -> Role? {
  // **Signing in.** Nobody becomes a teacher without a token that was found valid.
  claim if succeeds and result == :teacher {
    auth_throttle.verify_token_text(tokens: teachers) returned :valid(_)
  }

  connection.mark_idle()
  line = connection.read_line(max_line_size)
  reason: Str = match protocol.parse_greeting(line) {
    some(:join) => return :student
    some(:teach(token)) => match auth_throttle.verify_token_text(
      connection.socket, token, teachers,
    ) {
      :valid(_) => return :teacher
      :invalid => "wrong_token"
      :try_later => "try_later"
    }
    none => "bad_greeting"
  }

  connection.send("BYE {reason}\n")
  none
}

fn run_line(edit state: State, edit tx: Tx, client: Client, line: [u8]) fails Refusal {
  match client.role {
    :teacher => {
      command = protocol.parse_teacher_command(line) else fail Refusal.bad_command
      state.run_teacher(edit tx, client, command)
    }
    :student => {
      command = protocol.parse_student_command(line) else fail Refusal.bad_command
      state.run_student(edit tx, client, command)
    }
  }
}

// The listener calls this whenever a connection ends, unless handle_connection returned normally.
pub fn send_goodbye(socket: net.Conn, reason: listener.EndReason) {
  match reason {
    :full => _ = Net.write(socket, "BYE full\n")
    :too_long => _ = Net.write(socket, "BYE line_too_long\n")
    :draining => _ = Net.write(socket, "BYE shutting_down\n")
    :idle => _ = Net.write(socket, "BYE idle\n")
    :stopped(_) | :closed | :aborted => {}
  }
}
