// Works out when a client's machine last took something that was sent to it, from regular looks at
// its socket's counts of written and unacknowledged bytes. There are two signs:
//
// - The unacknowledged bytes have fallen, or there are none. That's certain, but a busy client may
//   never show it, since new writes replace what it takes.
// - The written bytes less the unacknowledged ones have changed. That's only a hint, because
//   `written` counts all of a write as it begins, and the part that's stuck outside the socket then
//   looks as if it had been taken. A later write confirms the hint, since none can begin until the
//   one before has finished.

pub type Uptake {
  written: Int = 0,  // These two are from the last look.
  unacked: Int = 0,
  took_at: MonotonicTime,       // The latest certain sign, or confirmed hint.
  last_hint_at: MonotonicTime,  // The latest hint, confirmed or not.
}

pub fn Uptake.new(now: MonotonicTime) -> Uptake { Uptake { took_at: now, last_hint_at: now } }

// Returns how long the client has been taking nothing.
pub fn Uptake.look(edit self, now: MonotonicTime, written: Int, unacked: Int) -> Duration {
  is_certain = unacked == 0 or unacked < @unacked
  confirms_earlier_hint = written > @written
  is_new_hint = written - unacked != @written - @unacked

  if confirms_earlier_hint { @took_at = max(@took_at, @last_hint_at) }
  if is_certain { @took_at = now }
  if is_new_hint { @last_hint_at = now }

  @written = written
  @unacked = unacked
  now - @took_at
}
