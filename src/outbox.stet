// What one client has yet to be sent. Only its own task writes to its socket, so its lines stay in
// order, and if it's slow, nobody else waits.
import shared_state { Queue, Visitor }
import ./messages { Farewell }

pub const max_size = 1 << 20  // A client that falls more bytes behind than this is disconnected.

// A message is Frozen so that all of its receivers share one copy.
pub type Outbox {
  messages: Queue<Frozen<Text>> = Queue(),
  size: Size = 0,
  farewell: Farewell? = none,  // Once there is one, nothing more is added.
}

pub fn Outbox.new() -> Outbox { Outbox {} }

pub fn Outbox.visit_tables(edit self, edit visitor: Visitor) { @messages.visit(edit visitor) }

pub fn Outbox.is_empty(self) -> Bool { @messages.is_empty() and @farewell is none }

pub fn Outbox.is_half_full(self) -> Bool { @size >= max_size / 2 }

pub fn Outbox.add(edit self, message: Frozen<Text>) {
  if @farewell is not none { return }

  // After one is dropped, the later ones would make no sense.
  if @size + message.value.size > max_size { return @close(:too_slow) }
  @size += message.value.size
  @messages.push_back(message)
}

pub fn Outbox.close(edit self, farewell: Farewell) { @farewell = farewell }

// If there's a farewell, the connection ends with it after this text.
pub data Delivery { text: Text, farewell: Farewell? }

pub fn Outbox.take_all(edit self) -> Delivery {
  var text = ""
  while @messages.pop_front() is some(message) { text.add(message.value) }

  @size = 0
  Delivery { text, farewell: @farewell }
}
