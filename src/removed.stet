// The parts that have been taken out of the rack, and may be put back. Their gauges go on being
// checked and changed meanwhile, and that bears on their readings as it would in the rack.
//
// A gauge's check reaches them through its periods (see periods.stet).
import server/store
import ./part { Part, Standing }
import ./periods { FailedChecks, end_period }
import ./setup { Microns, Name }

data Removal { part: Part, period: Int }

// Changing or dropping a gauge holds even its confirmed parts, so those from any period before
// `first` are held, whatever checks came. Gearboxes have no such rule.
data Period { first: Int, number: Int }

Period is store.Row { number as "current" }

pub type RemovedParts {
  // This grows for as long as the line runs, so it's on disk.
  by_serial: store.Table<Name, Removal, store.OnDisk> = store.Table(),
  failed_checks: FailedChecks = store.Table(),
  // The current period of each gauge that's past its first.
  by_gauge: store.Table<Name, Period> = store.Table(),
}

pub RemovedParts is store.Tables

pub fn RemovedParts.new() -> RemovedParts { RemovedParts {} }

fn RemovedParts.current_period(self, gauge: Name) -> Period {
  claim result == @period_of(gauge)

  @by_gauge.get(gauge) else Period { first: 0, number: 0 }
}

pub fn RemovedParts.add(edit self, part: Part) {
  claim if (old self).is_orderly() { @is_orderly() and @as_if_kept(part.serial) == part }
  claim @differs_only_at(old self, part.serial)

  @by_serial.put(part.serial, Removal { part, period: @current_period(part.reading.gauge).number })
}

pub fn RemovedParts.forget(edit self, serial: Name) {
  claim if (old self).is_orderly() { @is_orderly() }
  claim @as_if_kept(serial) is none and @differs_only_at(old self, serial)

  @by_serial.remove(serial)
}

// Takes note of a reading that was refused. If it gives a removed part another size, that part may
// have been reworked, so it's held. Returns false if that changes nothing.
pub fn RemovedParts.hold_if_resized(edit self, serial: Name, size: Microns) -> Bool {
  claim if (old self).is_orderly() { @is_orderly() }
  claim @differs_only_at(old self, serial) and (result or identical(self, old self))
  claim @as_if_kept(serial) == (old self).after_refusal(serial, size)

  var removal = @by_serial.get(serial) else return false
  if removal.part.reading.size == size or removal.part.standing is :held { return false }
  removal.part.standing = :held
  @by_serial.put(serial, removal)
  true
}

// Returns a part as it was removed, with the standing that it has now.
pub fn RemovedParts.get(self, serial: Name) -> Part? {
  claim result == @as_if_kept(serial)
  claim if result is some(part) { part.serial == serial }

  Removal { part, period } = try @by_serial.get(serial)
  if part.serial != serial { panic("each part is under its own serial") }
  current = @current_period(part.reading.gauge)
  standing: Standing = if period < current.first {
    :held
  } else if period == current.number or part.standing is :confirmed | :held {
    part.standing
  } else if @failed_checks.has((part.reading.gauge, period)) {
    :held
  } else {
    :confirmed
  }

  Part { ..part, standing }
}

// Does for removed parts what a gauge's check does for the parts in the rack.
pub fn RemovedParts.settle(edit self, gauge: Name, is_good: Bool) {
  claim @has_same_parts(old self)
  claim if (old self).is_orderly() { @is_orderly() and @has_settled(old self, gauge, is_good) }

  current = @current_period(gauge)
  next = end_period(edit @failed_checks, gauge, current.number, is_good)
  @by_gauge.put(gauge, Period { ..current, number: next })
}

// Holds all the removed parts of these gauges, which have been changed or dropped.
pub fn RemovedParts.hold_all(edit self, gauges: [Name]) {
  claim @has_same_parts(old self)
  claim if (old self).is_orderly() { @is_orderly() and @has_held(old self, gauges) }

  for done, gauge in gauges {
    invariant if (old self).is_orderly() { @is_orderly() and @has_held(old self, gauges[..done]) }

    next = @current_period(gauge).number + 1
    @by_gauge.put(gauge, Period { first: next, number: next })
  }
}

// ## What the claims mean

// A removed part as it would be now if it had stayed in the rack, but held if it has been given
// another size. The claims on the methods above say how that changes, without any talk of periods.
pub spec fn RemovedParts.as_if_kept(self, serial: Name) -> Part? {
  removal = try @by_serial.row(serial)
  gauge = removal.part.reading.gauge
  if removal.period < @period_of(gauge).first { return Part { ..removal.part, standing: :held } }
  if removal.part.standing is :unconfirmed | :pending
      and removal.period != @period_of(gauge).number {
    has_failed = @failed_checks.row((gauge, removal.period)) is not none
    return Part { ..removal.part, standing: if has_failed { :held } else { :confirmed } }
  }

  removal.part
}

// What a removed part becomes when a reading of it is refused.
pub spec fn RemovedParts.after_refusal(self, serial: Name, size: Microns) -> Part? {
  part = try @as_if_kept(serial)
  if part.reading.size == size { part } else { Part { ..part, standing: :held } }
}

pub spec fn RemovedParts.has_same_parts(self, other: RemovedParts) -> Bool {
  identical(@by_serial, other.by_serial)
}

// A check has confirmed or held each reading that was waiting for it, and no other.
pub spec fn RemovedParts.has_settled(
  self,
  before: RemovedParts,
  gauge: Name,
  is_good: Bool,
) -> Bool {
  every serial: Name {
    if before.as_if_kept(serial) is some(was) {
      @as_if_kept(serial)
        == if was.reading.gauge == gauge and was.standing is :unconfirmed | :pending {
          Part { ..was, standing: if is_good { :confirmed } else { :held } }
        } else {
          was
        }
    }
  }
}

// Every part of these gauges is held, and the others are as they were.
spec fn RemovedParts.has_held(self, before: RemovedParts, gauges: [Name]) -> Bool {
  every serial: Name {
    if before.as_if_kept(serial) is some(was) {
      @as_if_kept(serial)
        == if gauges.has(was.reading.gauge) { Part { ..was, standing: :held } } else { was }
    }
  }
}

pub spec fn RemovedParts.differs_only_at(self, before: RemovedParts, serial: Name) -> Bool {
  identical(@failed_checks, before.failed_checks)
    and identical(@by_gauge, before.by_gauge)
    and every other: Name {
      other == serial or @by_serial.row(other) == before.by_serial.row(other)
    }
}

// Each part is under its own serial, and no record is of a period that's still to come.
pub spec fn RemovedParts.is_orderly(self) -> Bool {
  (every gauge: Name { @period_of(gauge).first <= @period_of(gauge).number })
    and (every serial: Name {
      if @by_serial.row(serial) is some(removal) {
        removal.part.serial == serial
          and removal.period <= @period_of(removal.part.reading.gauge).number
      }
    })
    and every gauge: Name, period: Int {
      if @failed_checks.row((gauge, period)) is not none { period < @period_of(gauge).number }
    }
}

spec fn RemovedParts.period_of(self, gauge: Name) -> Period {
  @by_gauge.row(gauge) else Period { first: 0, number: 0 }
}
