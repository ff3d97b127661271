// Carries out the requests that change something. Each one edits a draft of the State, which is
// discarded if the request is refused.
import ./protocol { Command }
import ./state { State }

// Returns the reply.
pub fn run(edit state: State, command: Command) -> Text {
  match command {
    :measure(gauge, serial, size) => "OK {state.rack.admit(gauge, serial, size).label()}"
  }
}
