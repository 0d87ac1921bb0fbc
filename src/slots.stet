// Each connection holds one of the listener's slots until it's closed. One that's over gives its
// slot up as soon as room is short, so that it can't keep anyone out.
import shared_state
import tasks
import server/listener
import ./messages { Farewell }
import ./protocol
import ./state { Shared }

// How long a client that has been told goodbye may be silent, and how long it may go on sending.
const close_wait = 2s
const max_close_wait = 8s

pub unique type Slot {} cleanup release()

pub fn take_slot() -> Slot {
  shared_state.change(Shared, (state, tx) => state.add_connection(edit tx))
  Slot {}
}

fn release() {
  shared_state.change(Shared, (state, _) => state.remove_connection())
}

// Returns once room is short, and other tasks have had a turn in which to say goodbye.
pub fn wait_until_needed() {
  _ = state.room_needed.wait_until(
    forever,
    () => shared_state.read(Shared, state => state.is_room_short()),
  )
  _ = tasks.sleep(0s)
}

// The listener would do this too, but wouldn't stop for a newcomer while the client keeps sending.
pub fn hang_up(edit connection: listener.Connection, farewell: Farewell? = none) {
  tasks.cancel_when(() => close_gently(edit connection, farewell), wait_until_needed) catch _ {}
  Net.close(connection.socket)
}

// Closing with input unread would reset the client, which could then miss its last lines. So this
// reads until a read fails, which is however the wait ends.
fn close_gently(edit connection: listener.Connection, farewell: Farewell?) {
  if farewell is some(reason) { connection.send(protocol.format_farewell(reason)) }
  connection.flush()
  Net.shutdown(connection.socket)
  connection.idle_timeout = close_wait
  tasks.limit_waits(max_close_wait, () => {
    loop {
      connection.mark_idle()
      _ = connection.read_some(4096)
    }
  })
}
