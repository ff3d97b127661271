// The parts that have been taken out of the rack, and may be put back. Their gauges go on being
// checked and changed meanwhile, and that bears on their readings as it would in the rack.
//
// There's no limit to how many there are, so a check doesn't visit them. Each check or change of a
// gauge ends one of its periods, and a part is judged by how the one that it left in has ended.
import server/store
import ./part { Part, Standing }
import ./setup { Name }

data Removal { part: Part, period: Int }

// A gauge's periods since it was last changed or dropped.
data Periods { first: Int, current: Int }
data FailedCheck {}

pub type RemovedParts {
  // These two grow for as long as the line runs, so they're on disk.
  by_serial: store.Table<Name, Removal, store.OnDisk> = store.Table(),
  // By gauge, and the period that the check ended.
  failed_checks: store.Table<(Name, Int), FailedCheck, store.OnDisk> = store.Table(),
  by_gauge: store.Table<Name, Periods> = store.Table(),
}

pub RemovedParts is store.Tables

pub fn RemovedParts.new() -> RemovedParts { RemovedParts {} }

fn RemovedParts.periods(self, gauge: Name) -> Periods {
  @by_gauge.get(gauge) else Periods { first: 0, current: 0 }
}

pub fn RemovedParts.add(edit self, part: Part) {
  @by_serial.put(part.serial, Removal { part, period: @periods(part.reading.gauge).current })
}

pub fn RemovedParts.forget(edit self, serial: Name) { @by_serial.remove(serial) }

// Returns a part as it was removed, and the standing that it would have now if it had stayed.
pub fn RemovedParts.get(self, serial: Name) -> (Part, Standing)? {
  Removal { part, period } = try @by_serial.get(serial)
  periods = @periods(part.reading.gauge)
  standing: Standing = if period < periods.first {
    :held
  } else if period == periods.current or part.standing is :confirmed | :held {
    part.standing
  } else if @failed_checks.has((part.reading.gauge, period)) {
    :held
  } else {
    :confirmed
  }

  (part, standing)
}

// Does for removed parts what a gauge's check does for the parts in the rack.
pub fn RemovedParts.settle(edit self, gauge: Name, is_good: Bool) {
  periods = @periods(gauge)
  if not is_good { @failed_checks.put((gauge, periods.current), FailedCheck {}) }
  @by_gauge.put(gauge, Periods { ..periods, current: periods.current + 1 })
}

// Holds all the removed parts of a gauge that has been changed or dropped.
pub fn RemovedParts.hold_all(edit self, gauge: Name) {
  next = @periods(gauge).current + 1
  @by_gauge.put(gauge, Periods { first: next, current: next })
}
