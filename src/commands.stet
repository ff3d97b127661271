// Carries out the requests that change something. Each one edits a draft of the State, which is
// discarded if the request is refused.
import ./part { Part }
import ./protocol { Command }
import ./state { State }

// Returns the reply.
pub fn run(edit state: State, command: Command) -> Text {
  state.revision += 1
  match command {
    :check(gauge, size) => if state.rack.check_gauge(gauge, size) { "OK good" } else { "OK failed" }
    :measure(gauge, serial, size) => placed(state.rack.admit(gauge, serial, size))
    :remeasure(gauge, serial, size) => placed(state.rack.remeasure(gauge, serial, size))
  }
}

fn placed(part: Part) -> Text {
  if part.standing is :held { "OK {part.label()} held" } else { "OK {part.label()}" }
}
