// Talks with a client that has signed in: it runs the client's lines, and sends its outbox.
import shared_state { Tx }
import tasks
import server/listener
import ./messages { Farewell, Refusal }
import ./protocol { first_line_status, max_line_size }
import ./state { Client, Shared, State }

// How long a student's reply is held. It's several times what their slowest command takes.
const reply_delay = 5ms

const no_event = tasks.Notify.new()

// Returns the reason once the client has been put out, and has been sent all that came before.
pub fn converse(edit connection: listener.Connection, client: Client) -> Farewell {
  loop {
    delivery = shared_state.change(Shared, (state, _) => state.take_output(client))
    connection.send(delivery.text)
    if delivery.has_more { continue }
    if delivery.farewell is some(farewell) { return farewell }

    connection.mark_idle()
    line = next_line(edit connection, client) else continue
    match client.role {
      :teacher => handle_line(client, line)
      :student => handle_student_lines(edit connection, client, line)
    }
  }
}

// Returns none if there may be something to send first.
fn next_line(edit connection: listener.Connection, client: Client) -> List<u8>? {
  due_at = count_due_at(client) else return connection.read_line_or(
    max_line_size,
    client.output_added(),
    () => has_output(client) or count_due_at(client) is not none,
  )

  // `read_line_or` has no time limit, so while a count is on its way, only read what won't wait.
  if first_line_status(connection.buffered()) is not :unfinished {
    return connection.read_line(max_line_size)
  }

  time_left = due_at - Clock.monotonic()
  _ = connection.wait_for_more_input_or(client.output_added(), time_left, () => has_output(client))
  none
}

fn has_output(client: Client) -> Bool {
  shared_state.read(Shared, state => state.has_output(client))
}

fn count_due_at(client: Client) -> MonotonicTime? {
  shared_state.read(Shared, state => state.count_due_at(client))
}

// Runs a student's line at once, and returns after a fixed time, so that the reply doesn't show how
// long the work took. Lines that have arrived with it share the delay, or a burst's would add up.
// It returns early if their replies would otherwise overflow the outbox.
fn handle_student_lines(edit connection: listener.Connection, student: Client, first: [u8]) {
  connection.flush()  // An earlier reply mustn't go out just as this work ends.
  deadline = Clock.monotonic() + reply_delay
  handle_line(student, first)

  // The empty sleep gives other clients a turn between lines.
  while has_whole_line(edit connection) and tasks.sleep(0s) is :woke {
    is_half_full = shared_state.read(Shared, state => state.is_outbox_half_full(student))
    if is_half_full or Clock.monotonic() >= deadline { return }
    handle_line(student, connection.read_line(max_line_size))
  }

  _ = tasks.sleep(deadline - Clock.monotonic())
}

// Whether a line can be read at once, and isn't so long that reading it would end the connection.
fn has_whole_line(edit connection: listener.Connection) -> Bool {
  // A wait of no time just takes in what has arrived.
  if not connection.buffered().has('\n') { _ = connection.wait_for(no_event, 0s, () => false) }
  first_line_status(connection.buffered()) is :whole
}

fn handle_line(client: Client, line: [u8]) {
  shared_state.change(
    Shared,
    (state, tx) => run_line(edit state, edit tx, client, line),
  ) catch refusal {
    shared_state.change(Shared, (state, tx) => state.refuse(edit tx, client, refusal))
  }
}

pub fn run_line(edit state: State, edit tx: Tx, client: Client, line: [u8]) fails Refusal {
  match client.role {
    :teacher => {
      command = protocol.parse_teacher_command(line) else fail Refusal.bad_command
      state.run_teacher(edit tx, client, command)
    }
    :student => {
      command = protocol.parse_student_command(line) else fail Refusal.bad_command
      state.run_student(edit tx, client, command)
    }
  }
}
