// Works out when a client's machine last took something that was sent to it, from regular looks at
// its socket's counts of written and unacknowledged bytes.

pub type Uptake {
  written: Int = 0,
  unacked: Int = 0,
  took_at: MonotonicTime,  // Or when it last had nothing to take.
  seemed_to_take_at: MonotonicTime,
}

pub fn Uptake.new(now: MonotonicTime) -> Uptake { Uptake { took_at: now, seemed_to_take_at: now } }

// Returns how long the client has been taking nothing.
//
// `written` counts a write as it begins, so one that's stuck looks as if part of it had been taken.
// That's only ruled out once another has begun.
pub fn Uptake.look(edit self, now: MonotonicTime, written: Int, unacked: Int) -> Duration {
  if unacked == 0 or unacked < @unacked {
    @took_at = now
  } else if written > @written {
    @took_at = max(@took_at, @seemed_to_take_at)
  }

  if written - unacked != @written - @unacked { @seemed_to_take_at = now }
  @written = written
  @unacked = unacked
  now - @took_at
}
