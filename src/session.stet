// A connection from start to finish, with every way in which it can end:
//
// - Its greeting is refused, or it's put out because it was replaced, dropped or too slow. `attend`
//   says goodbye.
// - A read or a write fails, because the client has closed, been silent or sent too long a line, or
//   the server is full or shutting down. `farewell_for` has what the client is told.
// - It's cut off, because it has stalled, or has been put out and its room is needed.
//   `wait_until_cut_off` decides when, and the client may miss its last lines.
//
// Then a student leaves the class, and `hang_up` closes the connection. If it was aborted, or the
// server is shutting down, closing it is left to the listener.
import net
import shared_state
import tasks
import server/config
import server/listener
import ./messages { Farewell }
import ./outbox
import ./protocol
import ./signing_in { admit, sign_in }
import ./state { Client, Shared, State }
import ./talk { converse, run_line }
import ./uptake { Uptake }

// How long a client may be silent before it has signed in, or partway through a line.
const max_silence = 60s

// A client that takes nothing for a minute is disconnected. This allows for the time between looks.
const max_stall = 65s
const max_stall_when_full = 5s  // Then it's keeping others out.

// How long a client that has been told goodbye may be silent, and how long it may go on sending.
const close_wait = 2s
const max_close_wait = 8s

pub const options: listener.Options = listener.Options {
  idle_timeout: max_silence,
  shutdown_timeout: 4s,
  files_per_connection: 0,
  // A full outbox takes a little over its size, and a student has a copy and a recap besides.
  memory_per_connection: 2 * outbox.max_size,
}

pub fn handle_connection(edit connection: listener.Connection, teachers: config.Tokens) {
  // The role that a greeting gave is the one that every later line is run with.
  claim before State.join(_, _, joined) { sign_in returned joined }
  claim before run_line(_, _, sender, _) { State.join returned sender }

  _slot = take_slot()
  attend(edit connection, teachers) catch reason {
    if reason is :aborted | :draining { fail reason }  // The listener closes these.
    return hang_up(edit connection, farewell_for(reason))
  }

  hang_up(edit connection)
}

fn attend(edit connection: listener.Connection, teachers: config.Tokens) {
  client = admit(edit connection, teachers) catch Farewell(farewell) {
    return say_goodbye(edit connection, farewell)
  }

  member = Member { client }

  // A client that has signed in may just listen for a whole lesson, so silence between lines no
  // longer has a limit. Silence partway through a line keeps it.
  connection.idle_timeout = forever
  connection.read_timeout = max_silence

  socket = copy connection.socket
  tasks.cancel_when(
    () => {
      farewell = converse(edit connection, member.client)
      say_goodbye(edit connection, farewell)
    },
    () => wait_until_cut_off(client, socket),
  )
}

// However the connection ends, even in a panic, its Member is dropped, and that runs the cleanup.
unique type Member { client: Client } cleanup remove_client(client)

fn remove_client(client: Client) {
  shared_state.change(Shared, (state, tx) => state.remove_client(edit tx, client))
}

// ## Cutting a client off

fn wait_until_cut_off(client: Client, socket: net.ConnId) {
  _ = tasks.race(() => wait_until_in_the_way(client), () => reset_once_stalled(socket))
}

// A client that has been put out still gets its last lines, and those can be stuck in a write for
// minutes. That's allowed until someone else needs the room.
fn wait_until_in_the_way(client: Client) {
  _ = client.outbox_closed()
    .wait_until(forever, () => shared_state.read(Shared, state => state.is_outbox_closed(client)))
  wait_until_room_is_needed()
}

// Three things notice a dead client. TCP's keepalive only does while there's nothing for the client
// to acknowledge, and the listener's write timeout only once a write is stuck. This covers the
// rest, where the socket has accepted some lines and the client doesn't take them.
fn reset_once_stalled(socket: net.ConnId) {
  var progress = Uptake(Clock.monotonic())
  while tasks.sleep(1s) is :woke {
    stall = progress.look(Clock.monotonic(), Net.bytes_written(socket), Net.unacked_bytes(socket))
    is_full = shared_state.read(Shared, state => state.is_full_of_signed_in_clients())
    limit = if is_full { max_stall_when_full } else { max_stall }
    if stall >= limit { return net.reset(socket) }
  }
}

// ## Saying goodbye

table farewell_for(reason: listener.EndReason) -> Farewell? {
  :full                              => :full
  :too_long                          => :line_too_long
  :draining                          => :shutting_down
  :idle                              => :idle
  :stopped(_) or :closed or :aborted => none
}

fn say_goodbye(edit connection: listener.Connection, farewell: Farewell) {
  connection.send(protocol.format_farewell(farewell))
}

// The listener calls this for a client that it has no room for, and if handle_connection fails.
pub fn on_listener_end(socket: net.Conn, reason: listener.EndReason) {
  farewell = farewell_for(reason) else return
  _ = Net.write(socket, protocol.format_farewell(farewell))
}

// The listener would do this too, but wouldn't stop for a newcomer while the client keeps sending.
fn hang_up(edit connection: listener.Connection, farewell: Farewell? = none) {
  tasks.cancel_when(
    () => close_gently(edit connection, farewell),
    wait_until_room_is_needed,
  ) catch _ {}
  Net.close(connection.socket)
}

// Closing with input unread would reset the client, which could then miss its last lines. So this
// reads until a read fails, which is however the wait ends.
fn close_gently(edit connection: listener.Connection, farewell: Farewell?) {
  if farewell is some(reason) { say_goodbye(edit connection, reason) }
  connection.flush()
  Net.shutdown(connection.socket)
  connection.idle_timeout = close_wait
  tasks.limit_waits(max_close_wait, () => {
    loop {
      connection.mark_idle()
      _ = connection.read_some(4096)
    }
  })
}

// ## Room for newcomers

// Each connection holds one of the listener's slots until it's closed, even one that's over.
unique type Slot {} cleanup release_slot()

const room_needed = tasks.Notify.new()

fn take_slot() -> Slot {
  shared_state.change(Shared, (state, tx) => {
    state.add_connection()
    if state.has_few_free_connections() { tx.wake_all(room_needed) }
  })

  Slot {}
}

fn release_slot() {
  shared_state.change(Shared, (state, _) => state.remove_connection())
}

// Returns once few connections are free, and other tasks have had a turn in which to say goodbye.
fn wait_until_room_is_needed() {
  _ = room_needed.wait_until(
    forever,
    () => shared_state.read(Shared, state => state.has_few_free_connections()),
  )
  _ = tasks.sleep(0s)
}
