import tasks

// A socket whose buffer holds 100 bytes. A write that doesn't fit waits, and so do later ones.
type Socket { written: Int = 0, unacked: Int = 0, waiting: Int = 0 }

fn Socket.fill(edit self) {
  accepted = min(@waiting, 100 - @unacked)
  @waiting -= accepted
  @unacked += accepted
}

// Passes a second, in which the server may write and the client may then take some bytes.
fn Socket.run(edit self, edit uptake: Uptake, writes: Int, takes: Int) -> Duration {
  if @waiting == 0 {
    @written += writes
    @waiting = writes
  }

  @fill()
  @unacked -= min(takes, @unacked)
  @fill()
  _ = tasks.sleep(1s)
  uptake.look(Clock.monotonic(), @written, @unacked)
}

test "nothing that's written to a lost client buys it time" (before: [(u8, u8)], after: [u8]) {
  var socket = Socket {}, uptake = Uptake(Clock.monotonic())
  for (writes, takes) in before { _ = socket.run(edit uptake, writes, takes) }

  var waited = 0s
  for writes in after {
    silence = socket.run(edit uptake, writes, 0)
    if socket.unacked > 0 { waited += 1s }
    expect silence >= waited
  }
}

type Piece = Int where 0 <= it <= 10
type Sip = Int where 1 <= it <= 200

// At a byte a second, the longest write takes ten.
test "a client that keeps taking is seen to, within the time of two writes" (
  seconds: [(Piece, Sip)],
) {
  var socket = Socket { written: 100, unacked: 100 }, uptake = Uptake(Clock.monotonic())
  for (writes, takes) in seconds { expect socket.run(edit uptake, writes, takes) <= 21s }
}

test "a busy client whose backlog never shrinks is still seen to take it" {
  var socket = Socket { written: 50, unacked: 50 }, uptake = Uptake(Clock.monotonic())
  writes = each(5, 6)
  for _ in 0..100 { expect socket.run(edit uptake, writes, 5) <= 3s }
}
