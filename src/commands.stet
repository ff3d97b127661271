// Carries out the requests that change something. Each one edits a draft of the State, which is
// discarded if it fails with a Refusal. promises.stet says what the claims here mean.
import ./part { Part }
import ./promises {
  admits_as_sent, admits_no_other, at_most_holds_parts, carries, distrusts_changed_gauges,
  heeds_size, holds_removed_parts, is_known_refusal, is_owed, keeps_confirmations,
  keeps_parts_and_suspects, only_tunes, records_allowances, records_checks_due, records_parts,
  records_readings, records_refusals, records_removals, records_suspects, records_trust,
  restocks_as_removed, suspects_gearboxes,
}
import ./protocol { Command }
import ./refusal { Refusal }
import ./setup { Microns, Name, Setup }
import ./state { State }

// Returns the reply.
pub fn run(edit state: State, command: Command) -> Text {
  // The state stays valid, and no station is left waiting for a set that the rack has.
  claim if succeeds and (old state).is_valid() { state.is_valid() }
  claim if succeeds { state.stations.is_fed(state.rack) }

  // What's accepted, and what a refusal leaves behind.
  claim if (old state).is_valid() and is_owed(old state, command) { succeeds }
  claim if fails { is_known_refusal(old state, command) }
  claim if fails and command is :restock(_) { identical(state, old state) }

  // Gauges.
  claim if succeeds { records_trust(old state, command, state) }
  claim if succeeds { records_allowances(old state, command, state) }

  // Parts in the rack.
  claim if succeeds { admits_as_sent(old state, command, state) }
  claim if succeeds { admits_no_other(old state, command, state) }
  claim if succeeds { records_readings(old state, command, state) }
  claim if succeeds and (old state).is_valid() { keeps_confirmations(old state, command, state) }

  // Refused readings.
  claim if succeeds and (old state).is_valid() { records_refusals(old state, command, state) }
  claim if succeeds { state.trusts_no_doubtful_reading(old state) }

  // Removed parts.
  claim if succeeds and (old state).is_valid() { records_removals(old state, command, state) }
  claim if succeeds and (old state).is_valid() { restocks_as_removed(old state, command, state) }
  claim if (old state).is_valid() {
    heeds_size(if fails { old state } else { state }, command)
  }

  // Sets.
  claim state.rack.reuses_no_number(old state.rack)
  claim if succeeds { state.rack.released_no_held_part(old state.rack) }
  claim if command is :check(_, _) {
    every station, set in (old state).rack.sets { state.rack.sets.get(station) == set }
  }

  // Gearboxes.
  claim if succeeds and (old state).is_valid() { records_parts(old state, command, state) }
  claim if succeeds and (old state).is_valid() { records_checks_due(old state, command, state) }
  claim if succeeds and (old state).is_valid() { records_suspects(old state, command, state) }
  claim if command is :check(_, _) { state.gearboxes.has_same_rows(old state.gearboxes) }

  reply = apply(edit state, command)
  state.stations.feed(edit state.rack)
  state.revision += 1
  reply
}

// Runs when the worker starts. A gauge that has changed counts as having failed a check.
pub fn adopt(edit state: State, line_setup: Setup) {
  // The state stays valid, has this setup, and leaves no station waiting for a set that it has.
  claim if succeeds and (old state).is_valid() { state.is_valid() }
  claim if succeeds {
    state.rack.setup == line_setup and state.stations.is_fed(state.rack)
  }

  claim state.rack.reuses_no_number(old state.rack)

  // Gauges, parts in the rack and refused readings.
  claim if succeeds { distrusts_changed_gauges(old state, line_setup, state) }
  claim if succeeds { at_most_holds_parts(old state, state) }
  claim identical(state.refused, old state.refused)
  claim if succeeds { state.trusts_no_doubtful_reading(old state) }

  // Removed parts and gearboxes.
  claim if succeeds and (old state).is_valid() { holds_removed_parts(old state, line_setup, state) }
  claim if succeeds and (old state).is_valid() { suspects_gearboxes(old state, line_setup, state) }
  claim state.removed.has_same_parts(old state.removed)
  claim state.gearboxes.has_same_rows(old state.gearboxes)

  // It's always safe to tune `allowance` and `warn`.
  claim if succeeds and (old state).is_valid() and only_tunes((old state).rack.setup, line_setup) {
    keeps_parts_and_suspects(old state, state)
  }

  changed = state.rack.adopt(line_setup)
  state.gearboxes.fail_gauges(changed)
  state.removed.hold_all(changed)
  state.stations.feed(edit state.rack)
}

// ## Each request
//
// The prover reads these functions to prove `run`'s claims. A few of those are too much for it in
// one search, so they're repeated here, where it can take one request at a time.

fn apply(edit state: State, command: Command) -> Text {
  claim if succeeds and (old state).is_valid() { state.is_valid() }

  // Only `run` releases sets, once the request has been carried out.
  claim every station, set in state.rack.sets { (old state).rack.sets.get(station) == set }

  match command {
    :check(gauge, size) => return check(edit state, gauge, size)
    :measure(gauge, serial, size) | :remeasure(gauge, serial, size) =>
      return take_reading(edit state, command, gauge, serial, size)
    :remove(serial) => state.removed.add(state.rack.remove(serial))
    :restock(serial) => return placed(restock(edit state, serial))
    :ready(station) => state.stations.join(state.rack, station)
    :away(station) => state.stations.leave(state.rack, station)
    :give_back(station, set) => state.rack.take_back(station, set)
    :failed(station, set) => state.rack.take_back_failed(station, set)
    :built(station, set) => return build(edit state, station, set)
    :passed(gearbox) => state.gearboxes.mark_passed(gearbox)
    :stripped(gearbox) => state.gearboxes.strip(gearbox)
  }

  "OK"
}

fn check(edit state: State, gauge: Name, size: Int?) -> Text {
  claim if succeeds and (old state).is_valid() { state.is_valid() }
  claim if succeeds and (old state).is_valid() {
    records_checks_due(old state, :check(gauge, size), state)
  }

  was_good = state.rack.good_gauges.has(gauge)
  is_good = state.rack.check_gauge(gauge, size)
  if is_good and not was_good { state.refused.start_spell(gauge) }

  // Nothing waits on a gauge that isn't good, and a broken one mustn't fill memory with checks.
  if was_good {
    state.gearboxes.settle(gauge, is_good)
    state.removed.settle(gauge, is_good)
  }

  if not is_good { return "OK failed" }
  if state.rack.drifts.has(gauge) { "OK good drifting" } else { "OK good" }
}

// Carries out a MEASURE or a REMEASURE. A refusal only fails if it leaves nothing to save, which is
// the reading's age the first time, and any hold on a removed part.
fn take_reading(
  edit state: State,
  command: Command,
  gauge: Name,
  serial: Name,
  size: Microns,
) -> Text {
  proved require carries(command, gauge, serial, size)

  claim if (old state).is_valid() { state.is_valid() }
  claim if is_owed(old state, command) { succeeds }
  claim if succeeds and (old state).is_valid() { records_removals(old state, command, state) }
  claim identical(state.gearboxes, old state.gearboxes)

  is_stale = state.refused.is_stale(gauge, serial, size)
  part = {
    if command is :remeasure(_, _, _) {
      state.rack.remeasure(gauge, serial, size, is_stale)
    } else {
      if state.gearboxes.has_part(serial) { fail Refusal.built }
      state.rack.admit(gauge, serial, size, is_stale)
    }
  } catch reason {
    is_new = state.refused.add(gauge, serial, size)
    has_held_part = state.removed.hold_if_resized(serial, size)
    if not (is_new or has_held_part) { fail reason }
    return "ERR {reason.name}"
  }

  state.refused.remove(gauge, serial, size)
  state.removed.forget(serial)
  placed(part)
}

// Returns the part as it's now in the rack. Someone who missed the answer may ask again.
fn restock(edit state: State, serial: Name) -> Part {
  claim if succeeds and (old state).is_valid() { state.is_valid() }
  claim if (old state).is_valid() and is_owed(old state, :restock(serial)) { succeeds }

  if state.rack.parts.get(serial) is some(known) { return known }
  if state.gearboxes.has_part(serial) { fail Refusal.built }
  removed = state.removed.get(serial) else fail Refusal.no_part

  // So the rack's own test of this part never fails.
  prove if state.is_valid() {
    not state.rack.parts.has(removed.serial) and state.rack.allows(removed)
  }

  part = state.rack.restock(removed)
  state.removed.forget(serial)
  part
}

fn build(edit state: State, station: Name, set: Int) -> Text {
  claim if succeeds and (old state).is_valid() {
    records_parts(old state, :built(station, set), state)
  }

  claim if succeeds and (old state).is_valid() { state.is_valid() }

  // A station that missed the answer may report the same gearbox again.
  if not state.gearboxes.was_built_at(station, set) {
    state.gearboxes.add(station, set, state.rack.take_out_built(station, set))
  }

  if state.gearboxes.has_suspect(set) { "OK suspect" } else { "OK" }
}

fn placed(part: Part) -> Text {
  match part.standing {
    :held | :pending => "OK {part.label()} {part.standing.name}"
    :unconfirmed | :confirmed => "OK {part.label()}"
  }
}
