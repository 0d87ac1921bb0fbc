// The state that all connections share. A change runs on a draft, so if it fails or panics, the
// state stays as it was and the other connections carry on.
import shared_state { SharedState }
import ./diagram { Diagram }

pub shared port Shared = SharedState<State>

pub data State { board: Diagram = Diagram() }

pub fn new() -> SharedState<State> { shared_state.new(State {}) }
