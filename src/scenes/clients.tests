// The two kinds of client that the scenes use. Several lines in one text are separated by
// semicolons.
import net
import tasks
import server/scenarios { close, write_bytes }

// ## Connections by name

// Sends lines on the named connection, which stays open, and returns the lines that arrive within a
// second.
pub fn send(connection: Str, script: Str) -> Text {
  lines_in(write_bytes(connection, "{script.replace("; ", "\n")}\n", 1s))
}

pub fn receive(connection: Str) -> Text { lines_in(write_bytes(connection, "", 1s)) }

// Like `receive`, and the server has to have closed the connection.
pub fn last_words(connection: Str) -> Text {
  reply = write_bytes(connection, "", 1s)
  expect reply.is_closed()
  lines_in(reply)
}

// Returns all that a new connection is sent before the server closes it.
pub fn turned_away(greeting: Str) -> Text {
  reply = write_bytes("stranger", "{greeting}\nSHOW\n", 1s)
  expect reply.is_closed()
  close("stranger")
  lines_in(reply)
}

pub fn lines_in(reply: scenarios.Reply) -> Text { reply.bytes().utf8_lossy().lines().join("; ") }

// Joins on a connection that has the seat's name, and returns the key.
pub fn take_seat(name: Str) -> Text { key_in(send(name, "JOIN {name}"), name) }

pub fn key_in(reply: Str, name: Str) -> Text {
  key = reply.cut(';').0.strip_prefix("SEAT {name} ") else panic("no seat in {reply}")
  expect key.size == 32 and key.bytes.all(byte => byte is '0'..='9' | 'a'..='f')
  key
}

// ## Wires, for when timing matters

// A client that reads a line as it arrives, where `send` waits 100 ms for more. The simulated
// network takes up to 2 ms for each piece that it carries.
pub type Wire { pub socket: net.Conn, unread: List<u8> = [] }

pub fn Wire.connect() -> Wire { Wire { socket: net.connect("127.0.0.1", 8090) } }

// Connects, and skips the reply to the greeting.
pub fn Wire.new(greeting: Str) -> Wire {
  var wire = Wire.connect()
  _ = wire.run(greeting)
  wire
}

// Returns none if no line arrives by the deadline.
pub fn Wire.next_line(edit self, deadline: MonotonicTime) -> Text? {
  loop {
    if @unread.find('\n') is some(end) {
      line = @unread[..end].utf8_lossy()
      @unread.remove_range(0, end + 1)
      return line
    }

    time_left = deadline - Clock.monotonic()
    :ok(_) =
      tasks.limit_waits(time_left, () => Net.read(@socket, edit @unread, 4096)) else return none
  }
}

// Sends some commands together, and returns the lines up to the end of the last one's reply.
pub fn Wire.run(edit self, script: Str) -> Text {
  expect Net.write(@socket, "{script.replace("; ", "\n")}\n") is :sent
  var lines = List<Text>(), awaited = script.count("; ") + 1
  while awaited > 0 {
    line = @next_line(Clock.monotonic() + 1s) else panic("no reply to {script}")
    if line == "OK" or line.starts_with("ERR ") { awaited -= 1 }
    lines.push(line)
  }

  lines.join("; ")
}

// Returns all the lines that arrive in this time.
pub fn Wire.listen(edit self, time: Duration) -> List<Text> {
  deadline = Clock.monotonic() + time
  var lines = List<Text>()
  while @next_line(deadline) is some(line) { lines.push(line) }

  lines
}
