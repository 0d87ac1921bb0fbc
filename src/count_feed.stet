// Decides which counts one teacher is sent, and when. Students only make a count due, and the
// counting is left to the teacher's own task.
import ./messages { Count }

// Counts have to arrive half a second apart, and within a second. This leaves a margin for both.
const delay = 600ms

pub type CountFeed {
  last_told: Frozen<Count?> = Frozen.of(none),  // It's none between questions.
  pub readonly due_at: MonotonicTime? = none,   // It's none if no student has done anything since.
}

pub fn CountFeed.new() -> CountFeed { CountFeed {} }

// Makes a count due. Any changes that come before then are sent with it.
pub fn CountFeed.schedule(edit self, now: MonotonicTime) {
  require @due_at is none  // Otherwise students could keep putting it off.

  @due_at = now + delay
}

pub fn CountFeed.is_due(self, now: MonotonicTime) -> Bool {
  @due_at is some(due_at) and due_at <= now
}

// The teacher is up to date with this count, so no earlier one will be sent.
pub fn CountFeed.mark_told(edit self, count: Count?) {
  @due_at = none
  @last_told = Frozen.of(count)
}

// Returns the count to send, unless the teacher already has it.
pub fn CountFeed.catch_up(edit self, latest: Count?) -> Count? {
  @due_at = none
  if latest == @last_told.value { return none }
  @mark_told(latest)
  latest
}
