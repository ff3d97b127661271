// The parts that have been taken out of the rack, and may be put back. Their gauges go on being
// checked and changed meanwhile, and that bears on their readings as it would in the rack.
//
// There's no limit to how many there are, so a check doesn't visit them. Each check or change of a
// gauge ends one of its periods, and a part is judged by how the one that it left in has ended.
import server/store
import ./part { Part, Standing }
import ./setup { Microns, Name }

data Removal { part: Part, period: Int }

// A gauge's periods since it was last changed or dropped.
data Periods { first: Int, current: Int }
data FailedCheck {}

pub type RemovedParts {
  // This grows for as long as the line runs, so it's on disk.
  by_serial: store.Table<Name, Removal, store.OnDisk> = store.Table(),
  // By gauge, and the period that the check ended. It's in memory, so damage can't stop a check.
  failed_checks: store.Table<(Name, Int), FailedCheck> = store.Table(),
  by_gauge: store.Table<Name, Periods> = store.Table(),
}

pub RemovedParts is store.Tables

pub fn RemovedParts.new() -> RemovedParts { RemovedParts {} }

fn RemovedParts.periods(self, gauge: Name) -> Periods {
  claim result == @periods_of(gauge)

  @by_gauge.get(gauge) else Periods { first: 0, current: 0 }
}

pub fn RemovedParts.add(edit self, part: Part) {
  claim if (old self).is_orderly() { @is_orderly() and @as_if_kept(part.serial) == part }
  claim @differs_only_at(old self, part.serial)

  @by_serial.put(part.serial, Removal { part, period: @periods(part.reading.gauge).current })
}

pub fn RemovedParts.forget(edit self, serial: Name) {
  claim if (old self).is_orderly() { @is_orderly() }
  claim @as_if_kept(serial) is none and @differs_only_at(old self, serial)

  @by_serial.remove(serial)
}

// Takes note of a reading that was refused. If it gives a removed part another size, that part may
// have been reworked, so it's held. Returns false if that changes nothing.
pub fn RemovedParts.hold_if_resized(edit self, serial: Name, size: Microns) -> Bool {
  claim if (old self).is_orderly() { @is_orderly() }
  claim @differs_only_at(old self, serial) and (result or identical(self, old self))
  claim @as_if_kept(serial) == (old self).after_refusal(serial, size)

  var removal = @by_serial.get(serial) else return false
  if removal.part.reading.size == size or removal.part.standing is :held { return false }
  removal.part.standing = :held
  @by_serial.put(serial, removal)
  true
}

// Returns a part as it was removed, with the standing that it has now.
pub fn RemovedParts.get(self, serial: Name) -> Part? {
  claim result == @as_if_kept(serial)
  claim if result is some(part) { part.serial == serial }

  Removal { part, period } = try @by_serial.get(serial)
  if part.serial != serial { panic("each part is under its own serial") }
  periods = @periods(part.reading.gauge)
  standing: Standing = if period < periods.first {
    :held
  } else if period == periods.current or part.standing is :confirmed | :held {
    part.standing
  } else if @failed_checks.has((part.reading.gauge, period)) {
    :held
  } else {
    :confirmed
  }

  Part { ..part, standing }
}

// Does for removed parts what a gauge's check does for the parts in the rack.
pub fn RemovedParts.settle(edit self, gauge: Name, is_good: Bool) {
  claim @has_same_parts(old self)
  claim if (old self).is_orderly() { @is_orderly() and @has_settled(old self, gauge, is_good) }

  periods = @periods(gauge)
  if not is_good { @failed_checks.put((gauge, periods.current), FailedCheck {}) }
  @by_gauge.put(gauge, Periods { ..periods, current: periods.current + 1 })
}

// Holds all the removed parts of a gauge that has been changed or dropped.
pub fn RemovedParts.hold_all(edit self, gauge: Name) {
  claim @has_same_parts(old self)
  claim if (old self).is_orderly() {
    @is_orderly() and every serial: Name {
      if (old self).as_if_kept(serial) is some(was) {
        @as_if_kept(serial)
          == if was.reading.gauge == gauge { Part { ..was, standing: :held } } else { was }
      }
    }
  }

  next = @periods(gauge).current + 1
  @by_gauge.put(gauge, Periods { first: next, current: next })
}

// ## What the claims mean

// A removed part as it would be now if it had stayed in the rack, but held if it has been given
// another size. The claims on the methods above say how that changes, without any talk of periods.
pub spec fn RemovedParts.as_if_kept(self, serial: Name) -> Part? {
  removal = try @by_serial.row(serial)
  gauge = removal.part.reading.gauge
  if removal.period < @periods_of(gauge).first { return Part { ..removal.part, standing: :held } }
  if removal.part.standing is :unconfirmed | :pending
      and removal.period != @periods_of(gauge).current {
    has_failed = @failed_checks.row((gauge, removal.period)) is not none
    return Part { ..removal.part, standing: if has_failed { :held } else { :confirmed } }
  }

  removal.part
}

// What a removed part becomes when a reading of it is refused.
pub spec fn RemovedParts.after_refusal(self, serial: Name, size: Microns) -> Part? {
  part = try @as_if_kept(serial)
  if part.reading.size == size { part } else { Part { ..part, standing: :held } }
}

pub spec fn RemovedParts.has_same_parts(self, other: RemovedParts) -> Bool {
  identical(@by_serial, other.by_serial)
}

// A check has confirmed or held each reading that was waiting for it, and no other.
pub spec fn RemovedParts.has_settled(
  self,
  before: RemovedParts,
  gauge: Name,
  is_good: Bool,
) -> Bool {
  every serial: Name {
    if before.as_if_kept(serial) is some(was) {
      @as_if_kept(serial)
        == if was.reading.gauge == gauge and was.standing is :unconfirmed | :pending {
          Part { ..was, standing: if is_good { :confirmed } else { :held } }
        } else {
          was
        }
    }
  }
}

pub spec fn RemovedParts.differs_only_at(self, before: RemovedParts, serial: Name) -> Bool {
  identical(@failed_checks, before.failed_checks)
    and identical(@by_gauge, before.by_gauge)
    and every other: Name {
      other == serial or @by_serial.row(other) == before.by_serial.row(other)
    }
}

// Each part is under its own serial, and no record is of a period that's still to come.
pub spec fn RemovedParts.is_orderly(self) -> Bool {
  (every gauge: Name { @periods_of(gauge).first <= @periods_of(gauge).current })
    and (every serial: Name {
      if @by_serial.row(serial) is some(removal) {
        removal.part.serial == serial
          and removal.period <= @periods_of(removal.part.reading.gauge).current
      }
    })
    and every gauge: Name, period: Int {
      if @failed_checks.row((gauge, period)) is not none { period < @periods_of(gauge).current }
    }
}

spec fn RemovedParts.periods_of(self, gauge: Name) -> Periods {
  @by_gauge.row(gauge) else Periods { first: 0, current: 0 }
}
