// Decides which counts one teacher is sent. Students only mark a feed as stale, and the counting is
// left to the teacher's own task.
import ./messages { Count }

pub type CountFeed {
  pub readonly last_told: Frozen<Count?> = Frozen.of(none),  // It's none between questions.
  pub readonly is_stale: Bool = false,
}

pub fn CountFeed.new() -> CountFeed { CountFeed {} }

pub fn CountFeed.mark_stale(edit self) { @is_stale = true }

// Returns the count to send, unless the teacher already has it.
pub fn CountFeed.catch_up(edit self, latest: Count?) -> Count? {
  @is_stale = false
  if latest == @last_told.value { return none }
  @last_told = Frozen.of(latest)
  latest
}
