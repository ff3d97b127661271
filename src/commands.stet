// Carries out the requests that change something. Each one edits a draft of the State, which is
// discarded if it fails with a Refusal.
import ./part { Part, Reading }
import ./protocol { Command }
import ./rack { is_changed }
import ./refusal { Refusal }
import ./setup { Gauge, Microns, Name, Setup }
import ./state { State }

// Returns the reply.
pub fn run(edit state: State, command: Command) -> Text {
  claim if succeeds and (old state).is_valid() { state.is_valid() }
  claim state.rack.reuses_no_number(old state.rack)
  claim if succeeds { state.stations.is_fed(state.rack) }
  claim if (old state).is_valid() and is_owed(old state, command) { succeeds }
  claim if succeeds and (old state).is_valid() { records_parts(old state, command, state) }
  claim if succeeds and (old state).is_valid() { records_checks_due(old state, command, state) }
  claim if succeeds and (old state).is_valid() { records_suspects(old state, command, state) }
  claim if succeeds and (old state).is_valid() { records_refusals(old state, command, state) }
  claim if succeeds and (old state).is_valid() { admits_as_sent(old state, command, state) }
  claim if succeeds and (old state).is_valid() { records_removals(old state, command, state) }
  claim if succeeds and (old state).is_valid() { restocks_as_removed(old state, command, state) }
  claim if succeeds and (old state).is_valid() { keeps_confirmations(old state, command, state) }
  claim if fails and command is :restock(_) { identical(state, old state) }
  claim if command is :check(_, _) { state.gearboxes.has_same_rows(old state.gearboxes) }
  claim if fails { is_known_refusal(old state, command) }
  claim if (old state).is_valid() {
    heeds_size(if fails { old state } else { state }, command)
  }

  claim if succeeds { records_readings(old state, command, state) }
  claim if succeeds { admits_no_other(old state, command, state) }
  claim if succeeds { state.trusts_no_doubtful_reading(old state) }
  claim if succeeds { records_trust(old state, command, state) }
  claim if succeeds { records_allowances(old state, command, state) }
  claim if succeeds { state.rack.released_no_held_part(old state.rack) }
  claim if command is :check(_, _) {
    every station, set in (old state).rack.sets { state.rack.sets.get(station) == set }
  }

  reply = apply(edit state, command)
  state.stations.feed(edit state.rack)
  state.revision += 1
  reply
}

// Runs when the worker starts. A gauge that has changed counts as having failed a check.
pub fn adopt(edit state: State, line_setup: Setup) {
  claim if succeeds and (old state).is_valid() { state.is_valid() }
  claim state.rack.reuses_no_number(old state.rack)
  claim if succeeds {
    state.rack.setup == line_setup and state.stations.is_fed(state.rack)
  }

  claim state.gearboxes.has_same_rows(old state.gearboxes)
  claim identical(state.refused, old state.refused)
  claim if succeeds { state.trusts_no_doubtful_reading(old state) }

  // The gearboxes that awaited a check of such a gauge become suspect instead, and no others do.
  claim if succeeds and (old state).is_valid() {
    every number: Int, gauge: Name {
      state.gearboxes.awaits(number, gauge)
        == ((old state).gearboxes.awaits(number, gauge)
          and not is_changed((old state).rack.setup, line_setup, gauge))
    }
  }

  claim if succeeds and (old state).is_valid() {
    every number: Int {
      state.gearboxes.is_suspect(number)
        == ((old state).gearboxes.is_suspect(number) or any gauge: Name {
          (old state).gearboxes.awaits(number, gauge)
            and is_changed((old state).rack.setup, line_setup, gauge)
        })
    }
  }

  // The other gauges keep their trust, allowances and drifts, and are due if they've been tuned.
  claim if succeeds {
    every gauge: Name {
      state.rack.good_gauges.has(gauge)
          == ((old state).rack.good_gauges.has(gauge)
            and not is_changed((old state).rack.setup, line_setup, gauge))
        and if state.rack.good_gauges.has(gauge) {
          state.rack.readings_left.get(gauge) == (old state).rack.readings_left.get(gauge)
            and state.rack.drifts.get(gauge) == (old state).rack.drifts.get(gauge)
            and state.rack.due_gauges.has(gauge)
              == ((old state).rack.due_gauges.has(gauge)
                or line_setup.gauges.get(gauge) != (old state).rack.setup.gauges.get(gauge))
        }
    }
  }

  // The most that can happen to a part is that it's held.
  claim if succeeds {
    every serial, part in state.rack.parts {
      part.standing is :held or (old state).rack.parts.get(serial) == part
    }
  }

  // A removed part stays as it was, except that it's held if it's one of such a gauge's.
  claim state.removed.has_same_parts(old state.removed)
  claim if succeeds and (old state).is_valid() {
    every serial: Name {
      if (old state).removed.as_if_kept(serial) is some(was) {
        state.removed.as_if_kept(serial)
          == if is_changed((old state).rack.setup, line_setup, was.reading.gauge) {
            Part { ..was, standing: :held }
          } else {
            was
          }
      }
    }
  }

  // It's always safe to tune `allowance` and `warn`.
  claim if succeeds and (old state).is_valid() and only_tunes((old state).rack.setup, line_setup) {
    (every serial, was in (old state).rack.parts { state.rack.parts.get(serial) == was })
      and every number: Int {
        state.gearboxes.is_suspect(number) == (old state).gearboxes.is_suspect(number)
      }
  }

  changed = state.rack.adopt(line_setup)
  spec before = state.gearboxes
  for done, gauge in changed {
    invariant state.gearboxes.has_same_rows(before)
    invariant if (old state).is_valid() {
      state.gearboxes.is_orderly() and every number: Int, other: Name {
        state.gearboxes.awaits(number, other)
          == (before.awaits(number, other) and not changed[..done].has(other))
      }
    }

    invariant if (old state).is_valid() {
      every number: Int {
        state.gearboxes.is_suspect(number)
          == (before.is_suspect(number)
            or any other in changed[..done] { before.awaits(number, other) })
      }
    }

    invariant state.removed.has_same_parts(old state.removed)
    invariant if (old state).is_valid() {
      state.removed.is_orderly() and every serial: Name {
        if (old state).removed.as_if_kept(serial) is some(was) {
          state.removed.as_if_kept(serial)
            == if changed[..done].has(was.reading.gauge) {
              Part { ..was, standing: :held }
            } else {
              was
            }
        }
      }
    }

    state.gearboxes.settle(gauge, false)
    state.removed.hold_all(gauge)
  }

  state.stations.feed(edit state.rack)
}

fn apply(edit state: State, command: Command) -> Text {
  claim if succeeds and (old state).is_valid() { state.is_valid() }
  claim state.rack.reuses_no_number(old state.rack)
  claim if (old state).is_valid() and is_owed(old state, command) { succeeds }
  claim if succeeds and (old state).is_valid() { records_parts(old state, command, state) }
  claim if succeeds and (old state).is_valid() { records_checks_due(old state, command, state) }
  claim if succeeds and (old state).is_valid() { records_suspects(old state, command, state) }
  claim if succeeds and (old state).is_valid() { records_refusals(old state, command, state) }
  claim if succeeds and (old state).is_valid() { admits_as_sent(old state, command, state) }
  claim if succeeds and (old state).is_valid() { records_removals(old state, command, state) }
  claim if succeeds and (old state).is_valid() { restocks_as_removed(old state, command, state) }
  claim if succeeds and (old state).is_valid() { keeps_confirmations(old state, command, state) }
  claim if fails and command is :restock(_) { identical(state, old state) }
  claim if command is :check(_, _) { state.gearboxes.has_same_rows(old state.gearboxes) }
  claim if fails { is_known_refusal(old state, command) }
  claim if (old state).is_valid() {
    heeds_size(if fails { old state } else { state }, command)
  }

  claim if succeeds { records_readings(old state, command, state) }
  claim if succeeds { admits_no_other(old state, command, state) }
  claim if succeeds { state.trusts_no_doubtful_reading(old state) }
  claim if succeeds { records_trust(old state, command, state) }
  claim if succeeds { records_allowances(old state, command, state) }
  claim every station, set in state.rack.sets { (old state).rack.sets.get(station) == set }

  // The steps below show the state to be valid one request at a time, where the proof is longest.
  match command {
    :check(gauge, size) => {
      was_good = state.rack.good_gauges.has(gauge)
      is_good = state.rack.check_gauge(gauge, size)
      if is_good and not was_good { state.refused.start_spell(gauge) }

      // Nothing waits on a gauge that isn't good, and a broken one mustn't fill memory with checks.
      if was_good {
        state.gearboxes.settle(gauge, is_good)
        state.removed.settle(gauge, is_good)
      }

      prove if (old state).is_valid() { state.is_valid() }
      if not is_good { return "OK failed" }
      return if state.rack.drifts.has(gauge) { "OK good drifting" } else { "OK good" }
    }
    :measure(gauge, serial, size) | :remeasure(gauge, serial, size) =>
      return take_reading(edit state, command, gauge, serial, size)
    :remove(serial) => {
      state.removed.add(state.rack.remove(serial))
      prove if (old state).is_valid() { state.is_valid() }
    }
    :restock(serial) => return placed(restock(edit state, serial))
    :ready(station) => state.stations.join(state.rack, station)
    :away(station) => state.stations.leave(state.rack, station)
    :give_back(station, set) => state.rack.take_back(station, set)
    :failed(station, set) => state.rack.take_back_failed(station, set)
    :built(station, set) => {
      // A station that missed the answer may report the same gearbox again.
      if not state.gearboxes.was_built_at(station, set) {
        state.gearboxes.add(station, set, state.rack.take_out_built(station, set))
        prove if (old state).is_valid() { state.is_valid() }
      }

      if state.gearboxes.has_suspect(set) { return "OK suspect" }
    }
    :passed(gearbox) => state.gearboxes.mark_passed(gearbox)
    :stripped(gearbox) => {
      state.gearboxes.strip(gearbox)
      prove if (old state).is_valid() { state.is_valid() }
    }
  }

  "OK"
}

// Carries out a MEASURE or a REMEASURE. A refusal only fails if it leaves nothing to save, which is
// the reading's age the first time, and any hold on a removed part.
fn take_reading(
  edit state: State,
  command: Command,
  gauge: Name,
  serial: Name,
  size: Microns,
) -> Text {
  proved require carries(command, gauge, serial, size)

  claim if (old state).is_valid() { state.is_valid() }
  claim state.rack.reuses_no_number(old state.rack)
  claim identical(state.gearboxes, old state.gearboxes)

  claim if fails { is_known_refusal(old state, command) }
  claim if (old state).is_valid() {
    heeds_size(if fails { old state } else { state }, command)
  }

  claim if succeeds and (old state).is_valid() { records_removals(old state, command, state) }
  claim if is_owed(old state, command) { succeeds }
  claim if succeeds and (old state).is_valid() { records_refusals(old state, command, state) }
  claim if succeeds { admits_as_sent(old state, command, state) }
  claim if succeeds { records_readings(old state, command, state) }
  claim if succeeds { admits_no_other(old state, command, state) }
  claim if succeeds { records_allowances(old state, command, state) }

  is_stale = state.refused.is_stale(gauge, serial, size)
  part = {
    if command is :remeasure(_, _, _) {
      state.rack.remeasure(gauge, serial, size, is_stale)
    } else {
      if state.gearboxes.has_part(serial) { fail Refusal.built }
      state.rack.admit(gauge, serial, size, is_stale)
    }
  } catch reason {
    is_new = state.refused.add(gauge, serial, size)
    has_held_part = state.removed.hold_if_resized(serial, size)
    if not (is_new or has_held_part) { fail reason }
    return "ERR {reason.name}"
  }

  state.refused.remove(gauge, serial, size)
  state.removed.forget(serial)
  placed(part)
}

// Returns the part as it's now in the rack. Someone who missed the answer may ask again.
fn restock(edit state: State, serial: Name) -> Part {
  claim if succeeds and (old state).is_valid() { state.is_valid() }
  claim if succeeds { state.trusts_no_doubtful_reading(old state) }

  if state.rack.parts.get(serial) is some(known) { return known }
  if state.gearboxes.has_part(serial) { fail Refusal.built }
  removed = state.removed.get(serial) else fail Refusal.no_part

  // So the rack's own test of this part never fails.
  prove if state.is_valid() {
    not state.rack.parts.has(removed.serial) and state.rack.allows(removed)
  }

  part = state.rack.restock(removed)
  state.removed.forget(serial)
  part
}

fn placed(part: Part) -> Text {
  match part.standing {
    :held | :pending => "OK {part.label()} {part.standing.name}"
    :unconfirmed | :confirmed => "OK {part.label()}"
  }
}

// ## What the claims mean

// No doubt keeps a part held for good: the same remeasurement lifts its hold by the second time,
// and a good check frees it if it's then pending. Only the prover uses this, which isn't a
// `proof fn` because it edits the state.
pub fn two_remeasurements_free_a_part(edit state: State, gauge: Name, serial: Name, size: Microns) {
  claim if (old state).is_valid() and is_owed(old state, :remeasure(gauge, serial, size)) {
    succeeds
      and state.rack.parts.get(serial) is some(part)
      and part.standing is :unconfirmed | :confirmed
  }

  _ = run(edit state, :remeasure(gauge, serial, size))
  if state.rack.parts.get(serial)?.standing == :held {
    _ = run(edit state, :remeasure(gauge, serial, size))
  }

  if state.rack.parts.get(serial)?.standing == :pending {
    _ = run(edit state, :check(gauge, state.rack.setup.gauges[gauge].master))
  }
}

// Every gauge is still there, and differs in nothing but `allowance` and `warn`.
spec fn only_tunes(before: Setup, after: Setup) -> Bool {
  every name, was in before.gauges {
    after.gauges.get(name) is some(now)
      and Gauge { ..now, allowance: none, warn: none }
        == Gauge { ..was, allowance: none, warn: none }
  }
}

// The requests that the records of gearboxes and refused readings mustn't stand in the way of.
spec fn is_owed(before: State, command: Command) -> Bool {
  match command {
    :check(gauge, _) => before.rack.setup.gauges.has(gauge)
    :measure(name, serial, _) => before.gearboxes.home_of(serial) is none
      and not before.rack.parts.has(serial)
      and before.rack.setup.gauges.get(name) is some(gauge)
      and not before.rack.is_full(gauge.measures)
    :remeasure(name, serial, _) => before.rack.good_gauges.has(name)
      and before.rack.setup.gauges.get(name) is some(gauge)
      and before.rack.parts.get(serial)?.kind == gauge.measures
      and not before.rack.is_at_station(serial)
    :restock(serial) => before.rack.parts.has(serial)
      or (before.removed.as_if_kept(serial) is some(part) and not before.rack.is_full(part.kind))
    :built(station, number) => before.rack.sets.get(station)?.number == number
    :passed(number) | :stripped(number) => before.gearboxes.exists(number)
    else => false
  }
}

// Whether this command turns the set that has this part into the gearbox `number`.
spec fn builds_in(before: State, command: Command, number: Int, serial: Name) -> Bool {
  command is :built(station, reported)
    and reported == number
    and before.rack.sets.get(station) is some(set)
    and set.number == number
    and set.has(serial)
}

// A gearbox has just the parts of its set, from when it's built until it's stripped.
spec fn records_parts(before: State, command: Command, after: State) -> Bool {
  every number: Int, serial: Name {
    after.gearboxes.contains(number, serial)
      == (builds_in(before, command, number, serial)
        or (before.gearboxes.contains(number, serial) and command != :stripped(number)))
  }
}

// A gearbox awaits the next check of each gauge whose reading was unconfirmed when it was built.
spec fn records_checks_due(before: State, command: Command, after: State) -> Bool {
  every number: Int, gauge: Name {
    did_await = before.gearboxes.awaits(number, gauge)
    after.gearboxes.awaits(number, gauge) == match command {
      :built(_, _) => did_await or any serial, part in before.rack.parts {
        builds_in(before, command, number, serial)
          and part.standing is :unconfirmed
          and part.reading.gauge == gauge
      }
      :check(checked, _) => did_await and checked != gauge
      :passed(cleared) | :stripped(cleared) => did_await and cleared != number
      else => did_await
    }
  }
}

// It's suspect if it was built with a held part, or such a check fails, until it's passed or
// stripped.
spec fn records_suspects(before: State, command: Command, after: State) -> Bool {
  every number: Int {
    was_suspect = before.gearboxes.is_suspect(number)
    after.gearboxes.is_suspect(number) == match command {
      :built(_, _) => was_suspect or any serial, part in before.rack.parts {
        builds_in(before, command, number, serial) and part.standing is :held
      }
      :check(gauge, size) => was_suspect
        or (before.gearboxes.awaits(number, gauge)
          and is_failed_check(before.rack.setup, gauge, size))
      :passed(cleared) | :stripped(cleared) => was_suspect and cleared != number
      else => was_suspect
    }
  }
}

// Only a gauge's own check changes whether it's trusted, and no request changes the setup.
spec fn records_trust(before: State, command: Command, after: State) -> Bool {
  identical(after.rack.setup, before.rack.setup) and every gauge: Name {
    after.rack.good_gauges.has(gauge) == match command {
      :check(checked, size) if checked == gauge =>
        not is_failed_check(before.rack.setup, gauge, size)
      else => before.rack.good_gauges.has(gauge)
    }
  }
}

// Only a gauge's own check gives it an allowance or ends its notices, and only its own new parts
// and accepted remeasurements use any.
spec fn records_allowances(before: State, command: Command, after: State) -> Bool {
  every gauge: Name {
    match command {
      :check(checked, size) if checked == gauge => after.rack.has_fresh_allowance(gauge, size)
      :measure(sender, serial, size) | :remeasure(sender, serial, size)
        if sender == gauge and is_owed(before, command) => after.rack.has_counted(
          before.rack,
          gauge,
          before.rack.standing_for(gauge, before.is_doubtful(gauge, serial, size)),
        )
      else => after.rack.keeps_allowance(before.rack, gauge)
    }
  }
}

spec fn is_failed_check(line_setup: Setup, name: Name, size: Int?) -> Bool {
  line_setup.gauges.get(name) is some(gauge)
    and not (size is some(microns)
      and gauge.master - gauge.error <= microns <= gauge.master + gauge.error)
}

// What each request does to the readings in the rack. So only REMEASURE lifts a hold, and only a
// good check of a reading's own gauge puts it beyond the reach of a failed one.
spec fn records_readings(before: State, command: Command, after: State) -> Bool {
  every serial, was in before.rack.parts {
    if after.rack.parts.get(serial) is some(now) {
      match command {
        :remeasure(gauge, named, size) if named == serial and is_owed(before, command) =>
          now.reading.gauge == gauge
            and now.reading.size == size
            and now.kind == was.kind
            and now.standing
              == before.rack.standing_for(gauge, before.is_doubtful(gauge, serial, size))
        :check(gauge, size)
          if gauge == was.reading.gauge and was.standing is :unconfirmed | :pending => now.reading
              == was.reading
            and now.standing
              == if is_failed_check(before.rack.setup, gauge, size) { :held } else { :confirmed }
        :failed(_, _) =>
          now.reading == was.reading and (now.standing == was.standing or now.standing is :held)
        else => now == was
      }
    } else {
      command == :remove(serial)
        or (command is :built(_, number) and builds_in(before, command, number, serial))
    }
  }
}

// Once a good check has vouched for a reading, no later check is waited for, wherever its part has
// been. So a failed one can't hold that part, or make its gearbox suspect.
spec fn keeps_confirmations(before: State, command: Command, after: State) -> Bool {
  every serial: Name {
    is_read_again = command is :measure(_, named, _) | :remeasure(_, named, _) and named == serial
    if before.part(serial)?.standing == :confirmed
        and after.part(serial) is some(now)
        and not is_read_again {
      now.standing is :confirmed | :held
    }
  }
}

spec fn carries(command: Command, gauge: Name, serial: Name, size: Microns) -> Bool {
  command == :measure(gauge, serial, size) or command == :remeasure(gauge, serial, size)
}

// A reading is only refused without anything being saved if it's remembered already.
spec fn is_known_refusal(before: State, command: Command) -> Bool {
  if command is :measure(gauge, serial, size) | :remeasure(gauge, serial, size) {
    before.refused.has(gauge, serial, size)
  }
}

// Whatever reply a reading gets, its part isn't left out of the rack with another size, and free to
// be released on that when it's back.
spec fn heeds_size(saved: State, command: Command) -> Bool {
  if command is :measure(_, serial, size) | :remeasure(_, serial, size)
      and saved.removed.as_if_kept(serial) is some(part) {
    part.reading.size == size or part.standing is :held
  }
}

// A refused reading is remembered until it's accepted, and no good check ends a doubt about it.
spec fn records_refusals(before: State, command: Command, after: State) -> Bool {
  every gauge: Name, serial: Name, size: Microns {
    is_refused = if command == :measure(gauge, serial, size) {
      not (after.rack.parts.get(serial) is some(part)
        and after.rack.setup.gauges.get(gauge) is some(known)
        and part.reading == Reading { gauge, size, error: known.error })
    } else if command == :remeasure(gauge, serial, size) {
      not is_owed(before, command)
    } else {
      before.refused.has(gauge, serial, size)
    }

    after.refused.has(gauge, serial, size) == is_refused
      and after.is_doubtful(gauge, serial, size)
        == (is_refused
          and (before.is_doubtful(gauge, serial, size)
            or not before.rack.good_gauges.has(gauge)
            or not after.rack.good_gauges.has(gauge)))
  }
}

// No part comes into the rack except by its own MEASURE or RESTOCK.
spec fn admits_no_other(before: State, command: Command, after: State) -> Bool {
  every serial, _ in after.rack.parts {
    before.rack.parts.has(serial)
      or (command is :measure(_, named, _) | :restock(named) and named == serial)
  }
}

// A new part that's owed a place gets one, with the reading that was sent. It's held exactly if its
// gauge isn't good, or that reading is doubtful. Otherwise it's pending if no allowance is left.
spec fn admits_as_sent(before: State, command: Command, after: State) -> Bool {
  if command is :measure(gauge, serial, size) and not before.rack.parts.has(serial) {
    after.rack.parts.has(serial) == is_owed(before, command)
      and if after.rack.parts.get(serial) is some(part) {
        part.reading.gauge == gauge
          and part.reading.size == size
          and part.standing
            == before.rack.standing_for(gauge, before.is_doubtful(gauge, serial, size))
      }
  }
}

// A removed part is remembered as it was until it's back in the rack, and its gauge's checks bear
// on it as if it had stayed. Otherwise only a refused reading of another size holds it.
spec fn records_removals(before: State, command: Command, after: State) -> Bool {
  if command is :check(gauge, size) {
    is_good = not is_failed_check(before.rack.setup, gauge, size)
    return after.removed.has_same_parts(before.removed)
      and after.removed.has_settled(before.removed, gauge, is_good)
  }

  every serial: Name {
    after.removed.as_if_kept(serial)
      == if command == :remove(serial) {
        before.rack.parts.get(serial)
      } else if after.rack.parts.has(serial) {
        none
      } else if command is :measure(_, named, size) | :remeasure(_, named, size)
          and named == serial {
            before.removed.after_refusal(serial, size)
          } else {
            before.removed.as_if_kept(serial)
          }
  }
}

// A RESTOCK is only accepted if it's owed. A part that was out then differs in nothing but its
// place from what it would be if it had stayed.
spec fn restocks_as_removed(before: State, command: Command, after: State) -> Bool {
  if command is :restock(serial) {
    is_owed(before, command)
      and after.rack.parts.get(serial) is some(now)
      and before.part(serial) is some(kept)
      and now == Part { ..kept, place: now.place }
  }
}
