// Shows that a failed check can't cost more than its gauge's allowance. Only the prover uses this
// module, whose functions aren't `proof fn`s because they edit the state.
//
// Each reading that a failed check can reach has used one of the allowance, and each part is in one
// set or gearbox at most. So the proof keeps a list of the parts that have used one.
import ./commands
import ./protocol { Command }
import ./setup { Name, Setup }
import ./state { State }

// All that can happen to the saved state.
pub type Event = request(Command) | restart(Setup) | filing(limit: Int)

// Checks a gauge, lets anything but another check of it happen, and then checks it again.
pub fn a_check_costs_at_most_the_allowance(
  edit state: State,
  gauge: Name,
  first_size: Int?,
  events: [Event],
  second_size: Int?,
) -> ProofOnly<Bool> {
  proved require state.is_valid()
  claim if succeeds { result }

  allowance = first_check(edit state, gauge, first_size) else return proof_only(true)
  var used = List<Name>()
  for event in events {
    // The first check makes this true, nothing in between breaks it, and the second relies on it.
    invariant is_accounted_for(state, gauge, used, allowance)

    // What's refused isn't saved.
    var draft = copy state
    match event {
      :request(command) => {
        if command is :check(checked, _) and checked == gauge { continue }
        used = follow_request(edit draft, command, gauge, copy used, allowance) catch _ { continue }
      }
      :restart(line_setup) => follow_restart(
        edit draft,
        line_setup,
        gauge,
        used,
        allowance,
      ) catch _ {
        continue
      }
      :filing(limit) => draft.gearboxes.file(limit)
    }

    state = draft
  }

  spec before = state
  spec numbers = used.map(serial => number_for(before, serial))
  second_check(edit state, gauge, second_size, used, allowance)
  proof_only(
    numbers.size <= allowance and every number: Int {
      if is_spoiled(state, number) and not is_spoiled(before, number) { numbers.has(number) }
    }
  )
}

// Returns the allowance that the check gives, or none if it fails or sets no limit.
fn first_check(edit state: State, gauge: Name, size: Int?) -> Int? {
  proved require state.is_valid()
  claim if succeeds and result is some(allowance) { is_accounted_for(state, gauge, [], allowance) }

  _ = commands.run(edit state, :check(gauge, size))
  state.rack.readings_left.get(gauge)
}

// Runs a request, and returns `used` with any part that has now used one of the allowance.
fn follow_request(
  edit state: State,
  command: Command,
  gauge: Name,
  take used: List<Name>,
  allowance: Int,
) -> List<Name> {
  proved require is_accounted_for(state, gauge, used, allowance)
  proved require not (command is :check(checked, _) and checked == gauge)
  claim if succeeds { is_accounted_for(state, gauge, result, allowance) }

  left = state.rack.readings_left.get(gauge)
  _ = commands.run(edit state, command)
  if command is :measure(_, serial, _) | :remeasure(_, serial, _)
      and state.rack.readings_left.get(gauge) != left {
    return used + [serial]
  }

  used
}

fn follow_restart(edit state: State, line_setup: Setup, gauge: Name, used: [Name], allowance: Int) {
  proved require is_accounted_for(state, gauge, used, allowance)
  claim if succeeds { is_accounted_for(state, gauge, used, allowance) }

  commands.adopt(edit state, line_setup)
}

fn second_check(edit state: State, gauge: Name, size: Int?, used: [Name], allowance: Int) {
  proved require is_accounted_for(state, gauge, used, allowance)
  claim if succeeds {
    every number: Int {
      if is_spoiled(state, number) and not is_spoiled(old state, number) {
        any serial in used { number_for(old state, serial) == number }
      }
    }
  }

  spec before = state
  _ = commands.run(edit state, :check(gauge, size))

  // A new suspect was waiting for this check.
  prove every number: Int {
    if state.gearboxes.is_suspect(number) and not before.gearboxes.is_suspect(number) {
      any serial in used { number_for(before, serial) == number }
    }
  }

  // A set that's stopped was at its station already, with a part that was held or unconfirmed.
  prove every _, set in before.rack.sets {
    every serial, _ in before.rack.parts {
      if set.has(serial) { number_for(before, serial) == set.number }
    }
  }

  prove every station, set in state.rack.sets {
    every serial, part in state.rack.parts {
      if set.has(serial) and part.standing is :held {
        before.rack.sets.get(station) == set
          and before.rack.parts.get(serial) is some(was)
          and (was.standing is :held or used.has(serial))
      }
    }
  }
}

// ## What the claims mean

// The set with this number has been stopped, or the gearbox is suspect.
spec fn is_spoiled(state: State, number: Int) -> Bool {
  state.gearboxes.is_suspect(number) or any _, set in state.rack.sets {
    set.number == number
      and any serial, part in state.rack.parts { set.has(serial) and part.standing is :held }
  }
}

// The number of the set or the gearbox that has this part.
spec fn number_for(state: State, serial: Name) -> Int? {
  state.gearboxes.home_of(serial)
    else state.rack.sets.values().first_where(set => set.has(serial))?.number
}

// All that rests on the gauge's next check has one of the parts in `used`, and those and the
// readings that are left don't add up to more than the allowance.
spec fn is_accounted_for(state: State, gauge: Name, used: [Name], allowance: Int) -> Bool {
  state.is_valid()
    and used.size + (state.rack.readings_left.get(gauge) else 0) <= allowance
    and state.rack.readings_left.has(gauge) == state.rack.good_gauges.has(gauge)
    and (every serial, part in state.rack.parts {
      if part.reading.gauge == gauge and part.standing is :unconfirmed { used.has(serial) }
    })
    and (every serial: Name {
      if state.removed.as_if_kept(serial) is some(part)
          and part.reading.gauge == gauge
          and part.standing is :unconfirmed {
        used.has(serial)
      }
    })
    and every number: Int {
      if state.gearboxes.awaits(number, gauge) {
        any serial in used { state.gearboxes.contains(number, serial) }
      }
    }
}
