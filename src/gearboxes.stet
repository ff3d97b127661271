// The record of the gearboxes that have been built. Each has the number of its set.
//
// A gauge's check reaches them through its periods (see periods.stet). `file` then tidies up their
// records, a batch at a time.
import system
import server/store
import ./part { Part }
import ./periods { FailedChecks, end_period }
import ./refusal { Refusal }
import ./setup { Name }

data Gearbox { station: Name, parts: List<Part> }
data BuiltIn { gearbox: Int }

// People find a gearbox by the serial on its housing.
pub data Tag { housing: Name }

// A reading that was unconfirmed when its gearbox was built.
data Unconfirmed { housing: Name, period: Int = 0 }
data Period { number: Int }

pub type Gearboxes {
  // These two grow for as long as the line runs, so they're on disk.
  built: store.Table<Int, Gearbox, store.OnDisk> = store.Table(),
  by_serial: store.Table<Name, BuiltIn, store.OnDisk> = store.Table(),
  // For each gauge, the gearboxes that were built on an unconfirmed reading, and aren't filed yet.
  unconfirmed: store.Table<(Name, Int), Unconfirmed> = store.Table(),
  // The gearboxes that were built with a held part, or have been filed after a failed check.
  suspects: store.Table<Int, Tag> = store.Table(),
  // The current period of each gauge that's past its first.
  periods: store.Table<Name, Period> = store.Table(),
  failed_checks: FailedChecks = store.Table(),
}

pub Gearboxes is store.Tables

pub fn Gearboxes.new() -> Gearboxes { Gearboxes {} }

pub fn Gearboxes.has_part(self, serial: Name) -> Bool {
  claim result == (@home_of(serial) is not none)

  @by_serial.has(serial)
}

pub fn Gearboxes.was_built_at(self, station: Name, number: Int) -> Bool {
  @built.get(number)?.station == station
}

fn Gearboxes.current_period(self, gauge: Name) -> Int {
  claim result == @period_of(gauge)

  @periods.get(gauge)?.number else 0
}

pub fn Gearboxes.has_suspect(self, number: Int) -> Bool {
  claim if @is_orderly() { result == @is_suspect(number) }

  @suspects.has(number) or @periods.all().keys().any(gauge => {
    @unconfirmed.get((gauge, number)) is some(reading)
      and @failed_checks.has((gauge, reading.period))
  })
}

pub fn Gearboxes.suspect_count(self) -> Int { @suspects.size() + @unfiled_suspects().size }

// In the order of their numbers.
pub fn Gearboxes.list_suspects(self) -> List<(Int, Tag)> {
  var listed = @suspects.all().to_list()
  for number, tag in @unfiled_suspects() { listed.push((number, tag)) }
  listed.sort_by_int(((number, _)) => number)
  listed
}

fn Gearboxes.unfiled_suspects(self) -> Map<Int, Tag> {
  var found = Map<Int, Tag>()
  for gauge in @periods.all().keys() {
    // Watchers ask after every change, so don't go through millions that good checks have cleared.
    [oldest] = @unconfirmed.all().under(gauge).limit(1).values()[..] else continue
    if @failed_checks.all().under(gauge).from((gauge, oldest.period)).count() == 0 { continue }
    @each_unfiled(gauge, system.no_limit, (number, reading) => {
      if @failed_checks.has((gauge, reading.period)) and not @suspects.has(number) {
        found[number] = Tag { housing: reading.housing }
      }
    })
  }

  found
}

// Visits up to `limit` of a gauge's readings whose periods have ended. They're in the order of
// their periods, since a set that's released before a check has no unconfirmed reading after it.
fn Gearboxes.each_unfiled(self, gauge: Name, limit: Int, visit: fn(Int, Unconfirmed)) {
  current = @current_period(gauge)
  for row in @unconfirmed.all().under(gauge).limit(limit) {
    reading = row.value()
    if reading.period == current { return }
    visit(row.key().1, reading)
  }
}

pub fn Gearboxes.add(edit self, station: Name, number: Int, parts: List<Part>) {
  claim if (old self).is_orderly() { @is_orderly() }
  claim every other: Int {
    @exists(other) == (other == number or (old self).exists(other))
  }

  claim every other: Int, serial: Name {
    @contains(other, serial)
      == if other == number {
        has_serial(parts, serial)
      } else {
        (old self).contains(other, serial)
      }
  }

  claim every serial: Name {
    @home_of(serial)
      == if has_serial(parts, serial) { some(number) } else { (old self).home_of(serial) }
  }

  claim if (old self).is_orderly() { @adds_only(old self, number, parts) }

  housing = parts.first_where(part => part.kind is :housing) else panic("every set has a housing")
  tag = Tag { housing: housing.serial }
  for done, part in parts {
    invariant every serial: Name {
      @home_of(serial)
        == if has_serial(parts[..done], serial) { some(number) } else { (old self).home_of(serial) }
    }

    invariant if (old self).is_orderly() and not (old self).exists(number) {
      @has_none_from_the_future() and @adds_only(old self, number, parts[..done])
    }

    invariant every other: Int, gauge: Name {
      @unconfirmed.row((gauge, other)) == (old self).unconfirmed.row((gauge, other))
        or (other == number and has_reading(parts[..done], gauge) and @awaits(number, gauge))
    }

    @by_serial.insert(part.serial, BuiltIn { gearbox: number })
    match part.standing {
      :confirmed => {}
      :unconfirmed => {
        gauge = part.reading.gauge
        @unconfirmed.put((gauge, number), Unconfirmed {
          housing: housing.serial,
          period: @current_period(gauge),
        })
      }
      :held => @suspects.put(number, tag)  // The station was told to stop, but too late.
      :pending => panic("no set has a pending part")
    }
  }

  @built.insert(number, Gearbox { station, parts })
}

// Does for built gearboxes what a gauge's check does for the parts in the rack.
pub fn Gearboxes.settle(edit self, gauge: Name, is_good: Bool) {
  claim @has_same_rows(old self)
  claim if (old self).is_orderly() {
    @is_orderly() and every number: Int {
      @is_suspect(number)
        == ((old self).is_suspect(number) or (not is_good and (old self).awaits(number, gauge)))
    }
  }

  claim if (old self).is_orderly() {
    every number: Int, other: Name {
      @awaits(number, other) == (other != gauge and (old self).awaits(number, other))
    }
  }

  next = end_period(edit @failed_checks, gauge, @current_period(gauge), is_good)
  @periods.put(gauge, Period { number: next })
}

// Treats each of these gauges, which have been changed or dropped, as having failed a check.
pub fn Gearboxes.fail_gauges(edit self, gauges: [Name]) {
  claim @has_same_rows(old self)
  claim if (old self).is_orderly() { @is_orderly() and @has_failed(old self, gauges) }

  for done, gauge in gauges {
    invariant if (old self).is_orderly() { @is_orderly() and @has_failed(old self, gauges[..done]) }

    @settle(gauge, false)
  }
}

// Forgets up to `limit` of the readings that checks have settled, and moves to `suspects` the
// gearboxes whose check failed. That frees memory, and changes nothing that a client can see.
pub fn Gearboxes.file(edit self, limit: Int) {
  claim @has_same_parts(old self)
  claim if (old self).is_orderly() { @is_orderly() and @has_same_verdicts(old self) }

  var keys = List<(Name, Int)>()
  for gauge in @periods.all().keys() {
    room = limit - keys.size
    @each_unfiled(gauge, room, (number, _) => keys.push((gauge, number)))
  }

  for (gauge, number) in keys {
    reading = @unconfirmed.get((gauge, number)) else panic("each key comes once")
    if reading.period == @current_period(gauge) {
      panic("only a reading whose period has ended is filed")
    }

    @unconfirmed.remove((gauge, number))
    if @failed_checks.has((gauge, reading.period)) {
      @suspects.put(number, Tag { housing: reading.housing })
    }
  }
}

// The gearbox's own clearance has been measured and is right, so its parts' readings don't matter.
pub fn Gearboxes.mark_passed(edit self, number: Int) {
  claim succeeds == (old self).exists(number)
  claim if (old self).is_orderly() { @clears_only(old self, number) and @is_orderly() }
  claim @has_same_parts(old self)

  gearbox = @built.get(number) else fail Refusal.no_gearbox
  @clear(number, gearbox.parts)
}

// The gearbox has been taken apart. Its parts may be measured into the rack again, as new ones are.
pub fn Gearboxes.strip(edit self, number: Int) {
  claim succeeds == (old self).exists(number)
  claim if (old self).is_orderly() { @clears_only(old self, number) and @is_orderly() }

  claim every other: Int {
    @exists(other) == (other != number and (old self).exists(other))
  }

  claim every other: Int, serial: Name {
    @contains(other, serial) == (other != number and (old self).contains(other, serial))
  }

  claim every serial: Name {
    @home_of(serial)
      == if (old self).contains(number, serial) { none } else { (old self).home_of(serial) }
  }

  gearbox = @built.get(number) else fail Refusal.no_gearbox
  @clear(number, gearbox.parts)
  for part in gearbox.parts { @by_serial.remove(part.serial) }

  @built.remove(number)
}

// Leaves a gearbox with these parts neither suspect nor awaiting any check.
fn Gearboxes.clear(edit self, number: Int, parts: [Part]) {
  for done, part in parts {
    invariant every other: Int, gauge: Name {
      @unconfirmed.row((gauge, other))
        == if other == number and has_reading(parts[..done], gauge) {
          none
        } else {
          (old self).unconfirmed.row((gauge, other))
        }
    }

    @unconfirmed.remove((part.reading.gauge, number))
  }

  @suspects.remove(number)
}

// ## What the claims mean

// Whether this gearbox has been built, and hasn't been stripped.
pub spec fn Gearboxes.exists(self, number: Int) -> Bool { @built.row(number) is not none }

pub spec fn Gearboxes.contains(self, number: Int, serial: Name) -> Bool {
  @built.row(number) is some(gearbox) and has_serial(gearbox.parts, serial)
}

pub spec fn has_serial(parts: [Part], serial: Name) -> Bool {
  any part in parts { part.serial == serial }
}

// The gearbox that `by_serial` gives for a part.
pub spec fn Gearboxes.home_of(self, serial: Name) -> Int? { @by_serial.row(serial)?.gearbox }

// `by_serial` has exactly the parts that are in gearboxes, so none of them is in two.
pub spec fn Gearboxes.is_indexed(self) -> Bool {
  every number: Int, serial: Name { @contains(number, serial) == (@home_of(serial) == number) }
}

pub spec fn Gearboxes.has_same_parts(self, other: Gearboxes) -> Bool {
  identical(@built, other.built) and identical(@by_serial, other.by_serial)
}

// No gearbox's record has been written, so the change is no larger for millions than for one.
pub spec fn Gearboxes.has_same_rows(self, other: Gearboxes) -> Bool {
  @has_same_parts(other)
    and identical(@unconfirmed, other.unconfirmed)
    and identical(@suspects, other.suspects)
}

// The claims on the methods above say how this and `awaits` change, without any talk of periods.
pub spec fn Gearboxes.is_suspect(self, number: Int) -> Bool {
  @suspects.row(number) is not none or any gauge: Name {
    @unconfirmed.row((gauge, number)) is some(reading)
      and @failed_checks.row((gauge, reading.period)) is not none
  }
}

// Whether this gearbox will be suspect if that gauge fails its next check.
pub spec fn Gearboxes.awaits(self, number: Int, gauge: Name) -> Bool {
  @unconfirmed.row((gauge, number))?.period == @period_of(gauge)
}

spec fn Gearboxes.period_of(self, gauge: Name) -> Int { @periods.row(gauge)?.number else 0 }

pub spec fn Gearboxes.has_same_verdicts(self, other: Gearboxes) -> Bool {
  (every number: Int { @is_suspect(number) == other.is_suspect(number) })
    and every number: Int, gauge: Name { @awaits(number, gauge) == other.awaits(number, gauge) }
}

// Only a real gearbox is suspect or awaits a check, and only of a gauge that measured its parts.
pub spec fn Gearboxes.is_orderly(self) -> Bool {
  @has_none_from_the_future()
    and (every number: Int {
      if @suspects.row(number) is not none { @exists(number) }
    })
    and every number: Int, gauge: Name {
      if @unconfirmed.row((gauge, number)) is not none { @rests_on(number, gauge) }
    }
}

spec fn Gearboxes.has_none_from_the_future(self) -> Bool {
  (every gauge: Name { @period_of(gauge) >= 0 })
    and (every number: Int, gauge: Name {
      if @unconfirmed.row((gauge, number)) is some(reading) { reading.period <= @period_of(gauge) }
    })
    and every gauge: Name, period: Int {
      if @failed_checks.row((gauge, period)) is not none { 0 <= period < @period_of(gauge) }
    }
}

spec fn Gearboxes.rests_on(self, number: Int, gauge: Name) -> Bool {
  @built.row(number) is some(gearbox) and has_reading(gearbox.parts, gauge)
}

spec fn has_reading(parts: [Part], gauge: Name) -> Bool {
  any part in parts { part.reading.gauge == gauge }
}

spec fn has_held(parts: [Part]) -> Bool {
  any part in parts { part.standing is :held }
}

spec fn has_unconfirmed(parts: [Part], gauge: Name) -> Bool {
  any part in parts {
    part.standing is :unconfirmed and part.reading.gauge == gauge
  }
}

// A new gearbox is suspect, or awaits a check, as its parts say. The others are as they were.
spec fn Gearboxes.adds_only(self, before: Gearboxes, number: Int, parts: [Part]) -> Bool {
  (every other: Int {
    @is_suspect(other) == (before.is_suspect(other) or (other == number and has_held(parts)))
  })
    and every other: Int, gauge: Name {
      @awaits(other, gauge)
        == (before.awaits(other, gauge) or (other == number and has_unconfirmed(parts, gauge)))
    }
}

// The gearboxes that awaited a check of one of these gauges are suspect instead.
spec fn Gearboxes.has_failed(self, before: Gearboxes, gauges: [Name]) -> Bool {
  (every number: Int {
    @is_suspect(number)
      == (before.is_suspect(number) or any gauge in gauges { before.awaits(number, gauge) })
  })
    and every number: Int, gauge: Name {
      @awaits(number, gauge) == (before.awaits(number, gauge) and not gauges.has(gauge))
    }
}

// This gearbox isn't suspect, and awaits no check. The others are as they were.
spec fn Gearboxes.clears_only(self, before: Gearboxes, number: Int) -> Bool {
  (every other: Int {
    @is_suspect(other) == (other != number and before.is_suspect(other))
  })
    and every other: Int, gauge: Name {
      @awaits(other, gauge) == (other != number and before.awaits(other, gauge))
    }
}
