// What one client has yet to be sent. Only its own task writes to its socket, so its lines stay in
// order, and if it's slow, nobody else waits.
import shared_state { Queue, Visitor }
import ./messages { Farewell }

pub const max_size = 1 << 20  // A client that falls more bytes behind than this is disconnected.

// Messages are kept in pieces of about this size, since a short one that's kept by itself takes
// several times its size in memory. Every change copies the unfinished piece, so it's small.
const piece_size = 1024

// What has been taken no longer counts toward max_size. A long write would also hide a slow
// client's progress from Uptake.
const delivery_size = 16 << 10

pub type Outbox {
  pieces: Queue<Frozen<Text>> = Queue(),
  unfinished: Text = "",
  size: Size = 0,
  farewell: Farewell? = none,  // Once there is one, nothing more is added.
}

pub fn Outbox.new() -> Outbox { Outbox {} }

pub fn Outbox.visit_tables(edit self, edit visitor: Visitor) { @pieces.visit(edit visitor) }

pub fn Outbox.is_empty(self) -> Bool { @size == 0 and not @is_closed() }

pub fn Outbox.is_closed(self) -> Bool { @farewell is not none }

pub fn Outbox.is_half_full(self) -> Bool { @size >= max_size / 2 }

pub fn Outbox.add(edit self, message: Str) {
  if @is_closed() { return }

  // After one is dropped, the later ones would make no sense.
  if @size + message.size > max_size { return @close(:too_slow) }
  @size += message.size
  var rest = message
  while not rest.is_empty() {
    part = rest.first_bytes(piece_size)
    rest = rest[part.size..]
    @unfinished.add(part)
    if @unfinished.size >= piece_size {
      @unfinished.shrink_to_fit()
      @pieces.push_back(Frozen.of(replace(edit @unfinished, "")))
    }
  }
}

pub fn Outbox.close(edit self, farewell: Farewell) { @farewell = farewell }

// If there's more, the text may stop partway through a line. If there's a farewell, the connection
// ends with it once there's no more.
pub data Delivery { text: Text, has_more: Bool, farewell: Farewell? }

pub fn Outbox.take_some(edit self) -> Delivery {
  var text = ""
  while text.size < delivery_size and @pieces.pop_front() is some(piece) { text.add(piece.value) }
  if @pieces.is_empty() { text.add(replace(edit @unfinished, "")) }

  @size -= text.size
  Delivery { text, has_more: @size > 0, farewell: @farewell }
}
