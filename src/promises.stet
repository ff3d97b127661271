// What the claims in commands.stet mean, in the order that they're made. None of this is built into
// the program. It's written apart from that code, so that a slip in one isn't in both.
import ./part { Part, Reading }
import ./protocol { Command }
import ./rack { is_changed }
import ./setup { Gauge, Microns, Name, Setup }
import ./state { State }

// ## What's accepted

// The requests that the records of gearboxes and refused readings mustn't stand in the way of.
pub spec fn is_owed(before: State, command: Command) -> Bool {
  match command {
    :check(gauge, _) => before.rack.setup.gauges.has(gauge)
    :measure(name, serial, _) => before.gearboxes.home_of(serial) is none
      and not before.rack.parts.has(serial)
      and before.rack.setup.gauges.get(name) is some(gauge)
      and not before.rack.is_full(gauge.measures)
    :remeasure(name, serial, _) => before.rack.good_gauges.has(name)
      and before.rack.setup.gauges.get(name) is some(gauge)
      and before.rack.parts.get(serial)?.kind == gauge.measures
      and not before.rack.is_at_station(serial)
    :restock(serial) => before.rack.parts.has(serial)
      or (before.removed.as_if_kept(serial) is some(part) and not before.rack.is_full(part.kind))
    :built(station, number) => before.rack.sets.get(station)?.number == number
    :passed(number) | :stripped(number) => before.gearboxes.exists(number)
    else => false
  }
}

// A reading is only refused without anything being saved if it's remembered already.
pub spec fn is_known_refusal(before: State, command: Command) -> Bool {
  if command is :measure(gauge, serial, size) | :remeasure(gauge, serial, size) {
    before.refused.has(gauge, serial, size)
  }
}

// ## Gauges

// Only a gauge's own check changes whether it's trusted, and no request changes the setup.
pub spec fn records_trust(before: State, command: Command, after: State) -> Bool {
  identical(after.rack.setup, before.rack.setup) and every gauge: Name {
    after.rack.good_gauges.has(gauge) == match command {
      :check(checked, size) if checked == gauge =>
        not is_failed_check(before.rack.setup, gauge, size)
      else => before.rack.good_gauges.has(gauge)
    }
  }
}

// Only a gauge's own check gives it an allowance or ends its notices, and only its own new parts
// and accepted remeasurements use any.
pub spec fn records_allowances(before: State, command: Command, after: State) -> Bool {
  every gauge: Name {
    match command {
      :check(checked, size) if checked == gauge => after.rack.has_fresh_allowance(gauge, size)
      :measure(sender, serial, size) | :remeasure(sender, serial, size)
        if sender == gauge and is_owed(before, command) => after.rack.has_counted(
          before.rack,
          gauge,
          before.rack.standing_for(gauge, before.is_doubtful(gauge, serial, size)),
        )
      else => after.rack.keeps_allowance(before.rack, gauge)
    }
  }
}

spec fn is_failed_check(line_setup: Setup, name: Name, size: Int?) -> Bool {
  line_setup.gauges.get(name) is some(gauge)
    and not (size is some(microns)
      and gauge.master - gauge.error <= microns <= gauge.master + gauge.error)
}

// ## Parts in the rack

// A new part that's owed a place gets one, with the reading that was sent. It's held exactly if its
// gauge isn't good, or that reading is doubtful. Otherwise it's pending if no allowance is left.
pub spec fn admits_as_sent(before: State, command: Command, after: State) -> Bool {
  if command is :measure(gauge, serial, size) and not before.rack.parts.has(serial) {
    after.rack.parts.has(serial) == is_owed(before, command)
      and if after.rack.parts.get(serial) is some(part) {
        part.reading.gauge == gauge
          and part.reading.size == size
          and part.standing
            == before.rack.standing_for(gauge, before.is_doubtful(gauge, serial, size))
      }
  }
}

// No part comes into the rack except by its own MEASURE or RESTOCK.
pub spec fn admits_no_other(before: State, command: Command, after: State) -> Bool {
  every serial, _ in after.rack.parts {
    before.rack.parts.has(serial)
      or (command is :measure(_, named, _) | :restock(named) and named == serial)
  }
}

// What each request does to the readings in the rack. So only REMEASURE lifts a hold, and only a
// good check of a reading's own gauge puts it beyond the reach of a failed one.
pub spec fn records_readings(before: State, command: Command, after: State) -> Bool {
  every serial, was in before.rack.parts {
    if after.rack.parts.get(serial) is some(now) {
      match command {
        :remeasure(gauge, named, size) if named == serial and is_owed(before, command) =>
          now.reading.gauge == gauge
            and now.reading.size == size
            and now.kind == was.kind
            and now.standing
              == before.rack.standing_for(gauge, before.is_doubtful(gauge, serial, size))
        :check(gauge, size)
          if gauge == was.reading.gauge and was.standing is :unconfirmed | :pending => now.reading
              == was.reading
            and now.standing
              == if is_failed_check(before.rack.setup, gauge, size) { :held } else { :confirmed }
        :failed(_, _) =>
          now.reading == was.reading and (now.standing == was.standing or now.standing is :held)
        else => now == was
      }
    } else {
      command == :remove(serial)
        or (command is :built(_, number) and builds_in(before, command, number, serial))
    }
  }
}

// Once a good check has vouched for a reading, no later check is waited for, wherever its part has
// been. So a failed one can't hold that part, or make its gearbox suspect.
pub spec fn keeps_confirmations(before: State, command: Command, after: State) -> Bool {
  every serial: Name {
    is_read_again = command is :measure(_, named, _) | :remeasure(_, named, _) and named == serial
    if before.part(serial)?.standing == :confirmed
        and after.part(serial) is some(now)
        and not is_read_again {
      now.standing is :confirmed | :held
    }
  }
}

// ## Refused readings

// A refused reading is remembered until it's accepted, and no good check ends a doubt about it.
pub spec fn records_refusals(before: State, command: Command, after: State) -> Bool {
  every gauge: Name, serial: Name, size: Microns {
    is_refused = if command == :measure(gauge, serial, size) {
      not (after.rack.parts.get(serial) is some(part)
        and after.rack.setup.gauges.get(gauge) is some(known)
        and part.reading == Reading { gauge, size, error: known.error })
    } else if command == :remeasure(gauge, serial, size) {
      not is_owed(before, command)
    } else {
      before.refused.has(gauge, serial, size)
    }

    after.refused.has(gauge, serial, size) == is_refused
      and after.is_doubtful(gauge, serial, size)
        == (is_refused
          and (before.is_doubtful(gauge, serial, size)
            or not before.rack.good_gauges.has(gauge)
            or not after.rack.good_gauges.has(gauge)))
  }
}

pub spec fn carries(command: Command, gauge: Name, serial: Name, size: Microns) -> Bool {
  command == :measure(gauge, serial, size) or command == :remeasure(gauge, serial, size)
}

// ## Removed parts

// A removed part is remembered as it was until it's back in the rack, and its gauge's checks bear
// on it as if it had stayed. Otherwise only a refused reading of another size holds it.
pub spec fn records_removals(before: State, command: Command, after: State) -> Bool {
  if command is :check(gauge, size) {
    is_good = not is_failed_check(before.rack.setup, gauge, size)
    return after.removed.has_same_parts(before.removed)
      and after.removed.has_settled(before.removed, gauge, is_good)
  }

  every serial: Name {
    after.removed.as_if_kept(serial)
      == if command == :remove(serial) {
        before.rack.parts.get(serial)
      } else if after.rack.parts.has(serial) {
        none
      } else if command is :measure(_, named, size) | :remeasure(_, named, size)
          and named == serial {
            before.removed.after_refusal(serial, size)
          } else {
            before.removed.as_if_kept(serial)
          }
  }
}

// A RESTOCK is only accepted if it's owed. A part that was out then differs in nothing but its
// place from what it would be if it had stayed.
pub spec fn restocks_as_removed(before: State, command: Command, after: State) -> Bool {
  if command is :restock(serial) {
    is_owed(before, command)
      and after.rack.parts.get(serial) is some(now)
      and before.part(serial) is some(kept)
      and now == Part { ..kept, place: now.place }
  }
}

// Whatever reply a reading gets, its part isn't left out of the rack with another size, and free to
// be released on that when it's back.
pub spec fn heeds_size(saved: State, command: Command) -> Bool {
  if command is :measure(_, serial, size) | :remeasure(_, serial, size)
      and saved.removed.as_if_kept(serial) is some(part) {
    part.reading.size == size or part.standing is :held
  }
}

// ## Sets and gearboxes

// A gearbox has just the parts of its set, from when it's built until it's stripped.
pub spec fn records_parts(before: State, command: Command, after: State) -> Bool {
  every number: Int, serial: Name {
    after.gearboxes.contains(number, serial)
      == (builds_in(before, command, number, serial)
        or (before.gearboxes.contains(number, serial) and command != :stripped(number)))
  }
}

// Whether this command turns the set that has this part into the gearbox `number`.
spec fn builds_in(before: State, command: Command, number: Int, serial: Name) -> Bool {
  command is :built(station, reported)
    and reported == number
    and before.rack.sets.get(station) is some(set)
    and set.number == number
    and set.has(serial)
}

// A gearbox awaits the next check of each gauge whose reading was unconfirmed when it was built.
pub spec fn records_checks_due(before: State, command: Command, after: State) -> Bool {
  every number: Int, gauge: Name {
    did_await = before.gearboxes.awaits(number, gauge)
    after.gearboxes.awaits(number, gauge) == match command {
      :built(_, _) => did_await or any serial, part in before.rack.parts {
        builds_in(before, command, number, serial)
          and part.standing is :unconfirmed
          and part.reading.gauge == gauge
      }
      :check(checked, _) => did_await and checked != gauge
      :passed(cleared) | :stripped(cleared) => did_await and cleared != number
      else => did_await
    }
  }
}

// It's suspect if it was built with a held part, or such a check fails, until it's passed or
// stripped.
pub spec fn records_suspects(before: State, command: Command, after: State) -> Bool {
  every number: Int {
    was_suspect = before.gearboxes.is_suspect(number)
    after.gearboxes.is_suspect(number) == match command {
      :built(_, _) => was_suspect or any serial, part in before.rack.parts {
        builds_in(before, command, number, serial) and part.standing is :held
      }
      :check(gauge, size) => was_suspect
        or (before.gearboxes.awaits(number, gauge)
          and is_failed_check(before.rack.setup, gauge, size))
      :passed(cleared) | :stripped(cleared) => was_suspect and cleared != number
      else => was_suspect
    }
  }
}

// ## A new setup

// A changed gauge loses its trust. The others keep their trust, allowances and drifts, and are due
// if they've been tuned.
pub spec fn distrusts_changed_gauges(before: State, line_setup: Setup, after: State) -> Bool {
  every gauge: Name {
    after.rack.good_gauges.has(gauge)
        == (before.rack.good_gauges.has(gauge)
          and not is_changed(before.rack.setup, line_setup, gauge))
      and if after.rack.good_gauges.has(gauge) {
        after.rack.readings_left.get(gauge) == before.rack.readings_left.get(gauge)
          and after.rack.drifts.get(gauge) == before.rack.drifts.get(gauge)
          and after.rack.due_gauges.has(gauge)
            == (before.rack.due_gauges.has(gauge)
              or line_setup.gauges.get(gauge) != before.rack.setup.gauges.get(gauge))
      }
  }
}

// The most that can happen to a part is that it's held. Rack.adopt says which parts are.
pub spec fn at_most_holds_parts(before: State, after: State) -> Bool {
  every serial, part in after.rack.parts {
    part.standing is :held or before.rack.parts.get(serial) == part
  }
}

// A removed part stays as it was, except that it's held if its gauge has changed.
pub spec fn holds_removed_parts(before: State, line_setup: Setup, after: State) -> Bool {
  every serial: Name {
    if before.removed.as_if_kept(serial) is some(was) {
      after.removed.as_if_kept(serial)
        == if is_changed(before.rack.setup, line_setup, was.reading.gauge) {
          Part { ..was, standing: :held }
        } else {
          was
        }
    }
  }
}

// The gearboxes that awaited a check of a changed gauge become suspect instead, and no others do.
pub spec fn suspects_gearboxes(before: State, line_setup: Setup, after: State) -> Bool {
  (every number: Int, gauge: Name {
    after.gearboxes.awaits(number, gauge)
      == (before.gearboxes.awaits(number, gauge)
        and not is_changed(before.rack.setup, line_setup, gauge))
  })
    and every number: Int {
      after.gearboxes.is_suspect(number)
        == (before.gearboxes.is_suspect(number) or any gauge: Name {
          before.gearboxes.awaits(number, gauge)
            and is_changed(before.rack.setup, line_setup, gauge)
        })
    }
}

// Every gauge is still there, and differs in nothing but `allowance` and `warn`.
pub spec fn only_tunes(before: Setup, after: Setup) -> Bool {
  every name, was in before.gauges {
    after.gauges.get(name) is some(now)
      and Gauge { ..now, allowance: none, warn: none }
        == Gauge { ..was, allowance: none, warn: none }
  }
}

pub spec fn keeps_parts_and_suspects(before: State, after: State) -> Bool {
  (every serial, was in before.rack.parts { after.rack.parts.get(serial) == was })
    and every number: Int {
      after.gearboxes.is_suspect(number) == before.gearboxes.is_suspect(number)
    }
}
