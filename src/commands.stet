// Carries out the requests that change something. Each one edits a draft of the State, which is
// discarded if the request is refused.
import ./part { Part }
import ./protocol { Command }
import ./refusal { Refusal }
import ./setup { Setup }
import ./state { State }

// Returns the reply.
pub fn run(edit state: State, command: Command) -> Text {
  reply = apply(edit state, command)
  state.stations.feed(edit state.rack)
  state.revision += 1
  reply
}

// Runs when the worker starts. A gauge that has changed counts as having failed a check.
pub fn adopt(edit state: State, line_setup: Setup) {
  for gauge in state.rack.adopt(line_setup) { state.gearboxes.settle(gauge, false) }
  state.stations.feed(edit state.rack)
}

fn apply(edit state: State, command: Command) -> Text {
  match command {
    :check(gauge, size) => {
      is_good = state.rack.check_gauge(gauge, size)
      state.gearboxes.settle(gauge, is_good)
      return if is_good { "OK good" } else { "OK failed" }
    }
    :measure(gauge, serial, size) => {
      if state.gearboxes.has_part(serial) { fail Refusal.built }
      return placed(state.rack.admit(gauge, serial, size))
    }
    :remeasure(gauge, serial, size) => return placed(state.rack.remeasure(gauge, serial, size))
    :remove(serial) => state.rack.remove(serial)
    :ready(station) => state.stations.join(state.rack, station)
    :away(station) => state.stations.leave(state.rack, station)
    :give_back(station, set) => state.rack.take_back(station, set)
    :failed(station, set) => state.rack.take_back_failed(station, set)
    :built(station, set) => {
      // A station that missed the answer may report the same gearbox again.
      if not state.gearboxes.was_built_at(station, set) {
        state.gearboxes.add(station, set, state.rack.take_out_built(station, set))
      }

      if state.gearboxes.suspects.has(set) { return "OK suspect" }
    }
    :passed(gearbox) => state.gearboxes.mark_passed(gearbox)
    :stripped(gearbox) => state.gearboxes.strip(gearbox)
  }

  "OK"
}

fn placed(part: Part) -> Text {
  if part.standing is :held { "OK {part.label()} held" } else { "OK {part.label()}" }
}
