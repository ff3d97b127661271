// Everything that's saved.
import server/saved_state
import server/store
import ./gearboxes { Gearboxes }
import ./part { Part }
import ./rack { Rack }
import ./refused { RefusedReadings }
import ./removed { RemovedParts }
import ./setup { Name }
import ./stations { Queue }

pub type State {
  pub rack: Rack = Rack(),
  pub stations: Queue = Queue(),
  pub gearboxes: Gearboxes = Gearboxes(),
  pub refused: RefusedReadings = RefusedReadings(),
  pub removed: RemovedParts = RemovedParts(),
  // Counts the commands that were saved, so that a watcher can tell when to look again.
  pub revision: Int = 0,
}

pub State is store.Tables

pub State is saved_state.Stored {
  // These are proved for every change that the worker can save, and cost nothing as it runs. The
  // rules that only concern the rack are claims on Rack.
  fn rules(before: State, after: State, edit _tx: saved_state.Tx) {
    proved require if before.is_valid() { after.is_valid() }
    proved require after.rack.reuses_no_number(before.rack)
    proved require after.stations.is_fed(after.rack)
    proved require after.trusts_no_doubtful_reading(before)
  }
}

pub const database = saved_state.Database<State>.new()

pub fn State.new() -> State { State {} }

// What holds of the records, and between them and the rack.
pub spec fn State.is_valid(self) -> Bool {
  @refused.has_none_from_the_future()
    and @gearboxes.is_indexed()
    and @gearboxes.is_orderly()
    // So no change can stop trusting a gauge, and leave its gearboxes unsettled.
    and (every number: Int, gauge: Name {
      if @gearboxes.awaits(number, gauge) { @rack.good_gauges.has(gauge) }
    })
    and (every serial, _ in @rack.parts { @gearboxes.home_of(serial) is none })
    and @removed.is_orderly()
    // A removed part is nowhere else, and no check or change of its gauge has passed it by.
    and (every serial: Name {
      if @removed.as_if_kept(serial) is some(part) {
        not @rack.parts.has(serial) and @gearboxes.home_of(serial) is none and @rack.allows(part)
      }
    })
    and (every _, set in @rack.sets { not @gearboxes.exists(set.number) })
    and every number: Int {
      if @gearboxes.exists(number) { number <= @rack.last_set_number }
    }
}

// A part that's in the rack, or has been removed and could come back.
pub spec fn State.part(self, serial: Name) -> Part? {
  @rack.parts.get(serial) else @removed.as_if_kept(serial)
}

// Whether this reading was refused, and its gauge has been untrusted at any time since. That's all
// that "doubt" means in this program.
pub spec fn State.is_doubtful(self, gauge: Name, serial: Name, size: Int) -> Bool {
  @refused.has(gauge, serial, size)
    and (not @rack.good_gauges.has(gauge) or @refused.is_from_earlier_spell(gauge, serial, size))
}

// No part has become usable on a doubtful reading, by whatever route. One that's restocked doesn't
// become usable by that, if it would still have been usable had it stayed.
pub spec fn State.trusts_no_doubtful_reading(self, before: State) -> Bool {
  every serial, now in @rack.parts {
    if now.standing is not :held
        and before.is_doubtful(now.reading.gauge, serial, now.reading.size) {
      before.part(serial) is some(was) and was.standing is not :held and was.reading == now.reading
    }
  }
}

pub proof fn new_state_is_valid() { claim State.new().is_valid() }

// A part that's in a gearbox isn't in another, or in the rack, or at a station.
pub proof fn a_built_part_is_nowhere_else(state: State, number: Int, serial: Name) {
  require state.is_valid(), state.gearboxes.contains(number, serial)

  claim every other: Int {
    other == number or not state.gearboxes.contains(other, serial)
  }

  claim not state.rack.parts.has(serial) and not state.rack.is_at_station(serial)
}
