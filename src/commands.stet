// Carries out the requests that change something. Each one edits a draft of the State, which is
// discarded if the request is refused.
import ./part { Part }
import ./protocol { Command }
import ./refusal { Refusal }
import ./setup { Name, Setup }
import ./state { State }

// Returns the reply.
pub fn run(edit state: State, command: Command) -> Text {
  claim if succeeds and (old state).is_valid() { state.is_valid() }
  claim state.rack.reuses_no_number(old state.rack)
  claim if (old state).is_valid() and is_owed(old state, command) { succeeds }
  claim if succeeds and (old state).is_valid() { records_parts(old state, command, state) }

  reply = apply(edit state, command)
  state.stations.feed(edit state.rack)
  state.revision += 1
  reply
}

// Runs when the worker starts. A gauge that has changed counts as having failed a check.
pub fn adopt(edit state: State, line_setup: Setup) {
  claim if succeeds and (old state).is_valid() { state.is_valid() }
  claim state.rack.reuses_no_number(old state.rack)
  claim state.gearboxes.has_same_parts(old state.gearboxes)

  for gauge in state.rack.adopt(line_setup) { state.gearboxes.settle(gauge, false) }
  state.stations.feed(edit state.rack)
}

fn apply(edit state: State, command: Command) -> Text {
  claim if succeeds and (old state).is_valid() { state.is_valid() }
  claim state.rack.reuses_no_number(old state.rack)
  claim if (old state).is_valid() and is_owed(old state, command) { succeeds }
  claim if succeeds and (old state).is_valid() { records_parts(old state, command, state) }

  match command {
    :check(gauge, size) => {
      is_good = state.rack.check_gauge(gauge, size)
      state.gearboxes.settle(gauge, is_good)
      return if is_good { "OK good" } else { "OK failed" }
    }
    :measure(gauge, serial, size) => {
      if state.gearboxes.has_part(serial) { fail Refusal.built }
      return placed(state.rack.admit(gauge, serial, size))
    }
    :remeasure(gauge, serial, size) => return placed(state.rack.remeasure(gauge, serial, size))
    :remove(serial) => state.rack.remove(serial)
    :ready(station) => state.stations.join(state.rack, station)
    :away(station) => state.stations.leave(state.rack, station)
    :give_back(station, set) => state.rack.take_back(station, set)
    :failed(station, set) => state.rack.take_back_failed(station, set)
    :built(station, set) => {
      // A station that missed the answer may report the same gearbox again.
      if not state.gearboxes.was_built_at(station, set) {
        state.gearboxes.add(station, set, state.rack.take_out_built(station, set))
      }

      if state.gearboxes.suspects.has(set) { return "OK suspect" }
    }
    :passed(gearbox) => state.gearboxes.mark_passed(gearbox)
    :stripped(gearbox) => state.gearboxes.strip(gearbox)
  }

  "OK"
}

fn placed(part: Part) -> Text {
  if part.standing is :held { "OK {part.label()} held" } else { "OK {part.label()}" }
}

// ## What the claims mean

// The requests that the record of gearboxes mustn't stand in the way of.
spec fn is_owed(before: State, command: Command) -> Bool {
  match command {
    :check(gauge, _) => before.rack.setup.gauges.has(gauge)
    :measure(name, serial, _) => before.gearboxes.home_of(serial) is none
      and not before.rack.parts.has(serial)
      and before.rack.setup.gauges.get(name) is some(gauge)
      and not before.rack.is_full(gauge.measures)
    :built(station, number) => before.rack.sets.get(station)?.number == number
    :passed(number) | :stripped(number) => before.gearboxes.exists(number)
    else => false
  }
}

// Whether this command turns the set that has this part into the gearbox `number`.
spec fn builds_in(before: State, command: Command, number: Int, serial: Name) -> Bool {
  command is :built(station, reported)
    and reported == number
    and before.rack.sets.get(station) is some(set)
    and set.number == number
    and set.has(serial)
}

// A gearbox has just the parts of its set, from when it's built until it's stripped.
spec fn records_parts(before: State, command: Command, after: State) -> Bool {
  every number: Int, serial: Name {
    after.gearboxes.contains(number, serial)
      == (builds_in(before, command, number, serial)
        or (before.gearboxes.contains(number, serial) and command != :stripped(number)))
  }
}
