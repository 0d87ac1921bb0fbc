// What one client has yet to be sent. Only its own task writes to its socket, so its lines stay in
// order, and if it's slow, nobody else waits.
import shared_state { Queue, Visitor }

pub const max_size = 1 << 20  // A client that falls more bytes behind than this is disconnected.

// A message is Frozen so that all of its receivers share one copy.
pub type Outbox {
  messages: Queue<Frozen<Text>> = Queue(),
  size: Size = 0,
  has_overflowed: Bool = false,
}

pub fn Outbox.new() -> Outbox { Outbox {} }

pub fn Outbox.visit_tables(edit self, edit visitor: Visitor) { @messages.visit(edit visitor) }

pub fn Outbox.is_empty(self) -> Bool { @messages.is_empty() and not @has_overflowed }

pub fn Outbox.is_half_full(self) -> Bool { @size >= max_size / 2 }

pub fn Outbox.add(edit self, message: Frozen<Text>) {
  if @size + message.value.size > max_size { @has_overflowed = true }

  // After one is dropped, the later ones would make no sense.
  if @has_overflowed { return }
  @size += message.value.size
  @messages.push_back(message)
}

// If `is_last` is set, the connection ends after this text.
pub data Delivery { text: Text, is_last: Bool }

pub fn Outbox.take_all(edit self) -> Delivery {
  var text = ""
  while @messages.pop_front() is some(message) { text.add(message.value) }

  @size = 0
  Delivery { text, is_last: @has_overflowed }
}
