// Handles one connection: it signs the client in, and then runs its commands and sends its outbox.
import net
import shared_state { Tx }
import tasks
import server/config
import server/listener
import ./messages { Farewell, Refusal }
import ./outbox
import ./protocol { max_line_size }
import ./signing_in { admit, sign_in }
import ./slots
import ./state { Client, Shared, State }
import ./uptake { Uptake }

// How long a student's reply is held. It's several times what their slowest command takes.
const reply_delay = 5ms

// A client that takes nothing for a minute is disconnected. This allows for the time between looks.
const max_stall = 65s
const max_stall_when_full = 5s  // Then it's keeping others out.

const no_event = tasks.Notify.new()

pub const options: listener.Options = listener.Options {
  shutdown_timeout: 4s,
  files_per_connection: 0,
  // A full outbox takes a little over its size, and a student has a copy and a recap besides.
  memory_per_connection: 2 * outbox.max_size,
}

// However the connection ends, even in a panic, its Member is dropped, and that runs the cleanup.
unique type Member { client: Client } cleanup leave(client)

fn leave(client: Client) {
  shared_state.change(Shared, (state, tx) => state.leave(edit tx, client))
}

pub fn handle_connection(edit connection: listener.Connection, teachers: config.Tokens) {
  // The role that a greeting gave is the one that every later line is run with.
  claim before State.join(_, _, joined) { sign_in returned joined }
  claim before run_line(_, _, sender, _) { State.join returned sender }

  _slot = slots.take_slot()
  attend(edit connection, teachers) catch reason {
    if reason is :aborted | :draining { fail reason }
    return slots.hang_up(edit connection, farewell_for(reason))
  }

  slots.hang_up(edit connection)
}

fn attend(edit connection: listener.Connection, teachers: config.Tokens) {
  client = admit(edit connection, teachers) catch Farewell(farewell) {
    return connection.send(protocol.format_farewell(farewell))
  }

  member = Member { client }

  // A student may only listen for a whole lesson. TCP keepalive drops a dead one.
  connection.read_timeout = connection.idle_timeout
  connection.idle_timeout = forever
  socket = copy connection.socket
  tasks.cancel_when(
    () => converse(edit connection, member.client),
    () => tasks.cancel_when(() => wait_until_in_the_way(client), () => reset_if_stalled(socket)),
  )
}

// The listener only notices a client that takes nothing once a write to it is stuck, and TCP sends
// no keepalive while there's something to acknowledge.
fn reset_if_stalled(socket: net.ConnId) {
  var progress = Uptake(Clock.monotonic())
  while tasks.sleep(1s) is :woke {
    stall = progress.look(Clock.monotonic(), Net.bytes_written(socket), Net.unacked_bytes(socket))
    is_full = shared_state.read(Shared, state => state.is_full())
    limit = if is_full { max_stall_when_full } else { max_stall }
    if stall >= limit { return net.reset(socket) }
  }
}

// A connection that's being put out can be stuck in a write for minutes.
fn wait_until_in_the_way(client: Client) {
  _ = client.outbox_closed()
    .wait_until(forever, () => shared_state.read(Shared, state => state.is_outbox_closed(client)))
  slots.wait_until_needed()
}

fn converse(edit connection: listener.Connection, client: Client) {
  loop {
    delivery = shared_state.change(Shared, (state, _) => state.take_output(client))
    connection.send(delivery.text)
    if delivery.has_more { continue }
    if delivery.farewell is some(farewell) {
      return connection.send(protocol.format_farewell(farewell))
    }

    connection.mark_idle()
    line = next_line(edit connection, client) else continue
    match client.role {
      :teacher => handle_line(client, line)
      :student => handle_student_lines(edit connection, client, line)
    }
  }
}

// Returns none if there may be something to send first.
fn next_line(edit connection: listener.Connection, client: Client) -> List<u8>? {
  due_at = count_due_at(client) else return connection.read_line_or(
    max_line_size,
    client.output_added(),
    () => has_output(client) or count_due_at(client) is not none,
  )

  // `read_line_or` has no time limit, so while a count is on its way, only read what won't wait.
  input = connection.buffered()
  if input.has('\n') or input.size > max_line_size + "\r".size {
    return connection.read_line(max_line_size)
  }

  time_left = due_at - Clock.monotonic()
  _ = connection.wait_for_more_input_or(client.output_added(), time_left, () => has_output(client))
  none
}

fn has_output(client: Client) -> Bool {
  shared_state.read(Shared, state => state.has_output(client))
}

fn count_due_at(client: Client) -> MonotonicTime? {
  shared_state.read(Shared, state => state.count_due_at(client))
}

// Runs a student's line at once, and returns after a fixed time, so that the reply doesn't show how
// long the work took. Lines that have arrived with it share the delay, or a burst's would add up.
// It returns early if their replies would otherwise overflow the outbox.
fn handle_student_lines(edit connection: listener.Connection, student: Client, first: [u8]) {
  connection.flush()  // An earlier reply mustn't go out just as this work ends.
  deadline = Clock.monotonic() + reply_delay
  handle_line(student, first)

  // The empty sleep gives other clients a turn between lines.
  while has_whole_line(edit connection) and tasks.sleep(0s) is :woke {
    is_half_full = shared_state.read(Shared, state => state.is_outbox_half_full(student))
    if is_half_full or Clock.monotonic() >= deadline { return }
    handle_line(student, connection.read_line(max_line_size))
  }

  _ = tasks.sleep(deadline - Clock.monotonic())
}

// Whether a line can be read at once, and isn't so long that reading it would end the connection.
fn has_whole_line(edit connection: listener.Connection) -> Bool {
  // A wait of no time just takes in what has arrived.
  if not connection.buffered().has('\n') { _ = connection.wait_for(no_event, 0s, () => false) }
  (line, rest) = connection.buffered().cut('\n')
  rest is not none and (line.strip_suffix("\r") else line).size <= max_line_size
}

fn handle_line(client: Client, line: [u8]) {
  shared_state.change(
    Shared,
    (state, tx) => run_line(edit state, edit tx, client, line),
  ) catch refusal {
    shared_state.change(Shared, (state, tx) => state.refuse(edit tx, client, refusal))
  }
}

fn run_line(edit state: State, edit tx: Tx, client: Client, line: [u8]) fails Refusal {
  match client.role {
    :teacher => {
      command = protocol.parse_teacher_command(line) else fail Refusal.bad_command
      state.run_teacher(edit tx, client, command)
    }
    :student => {
      command = protocol.parse_student_command(line) else fail Refusal.bad_command
      state.run_student(edit tx, client, command)
    }
  }
}

table farewell_for(reason: listener.EndReason) -> Farewell? {
  :full                              => :full
  :too_long                          => :line_too_long
  :draining                          => :shutting_down
  :idle                              => :idle
  :stopped(_) or :closed or :aborted => none
}

// The listener calls this for a client that it has no room for, and if handle_connection fails.
pub fn send_goodbye(socket: net.Conn, reason: listener.EndReason) {
  farewell = farewell_for(reason) else return
  _ = Net.write(socket, protocol.format_farewell(farewell))
}
