// Shows that no part is held for good. Only the prover uses this module, whose function isn't a
// `proof fn` because it edits the state.
import ./commands { run }
import ./promises { is_owed }
import ./setup { Microns, Name }
import ./state { State }

// The same remeasurement lifts a hold by the second time, and a good check frees the part if it's
// then pending.
pub fn two_remeasurements_free_a_part(edit state: State, gauge: Name, serial: Name, size: Microns) {
  claim if (old state).is_valid() and is_owed(old state, :remeasure(gauge, serial, size)) {
    succeeds
      and state.rack.parts.get(serial) is some(part)
      and part.standing is :unconfirmed | :confirmed
  }

  _ = run(edit state, :remeasure(gauge, serial, size))
  if state.rack.parts.get(serial)?.standing == :held {
    _ = run(edit state, :remeasure(gauge, serial, size))
  }

  if state.rack.parts.get(serial)?.standing == :pending {
    _ = run(edit state, :check(gauge, state.rack.setup.gauges[gauge].master))
  }
}
