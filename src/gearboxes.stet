// The record of the gearboxes that have been built. Each has the number of its set.
import server/store
import ./part { Part }
import ./refusal { Refusal }
import ./setup { Name }

data Gearbox { station: Name, parts: List<Part> }
data BuiltIn { gearbox: Int }

// People find a gearbox by the serial on its housing.
pub data Tag { housing: Name }

pub type Gearboxes {
  // These two grow for as long as the line runs, so they're on disk.
  built: store.Table<Int, Gearbox, store.OnDisk> = store.Table(),
  by_serial: store.Table<Name, BuiltIn, store.OnDisk> = store.Table(),
  // For each gauge, the gearboxes that rest on a reading made since its last good check.
  unconfirmed: store.Table<(Name, Int), Tag> = store.Table(),
  // The gearboxes that rest on a reading from a gauge that then failed.
  pub readonly suspects: store.Table<Int, Tag> = store.Table(),
}

pub Gearboxes is store.Tables

pub fn Gearboxes.new() -> Gearboxes { Gearboxes {} }

pub fn Gearboxes.has_part(self, serial: Name) -> Bool {
  claim result == (@home_of(serial) is not none)

  @by_serial.has(serial)
}

pub fn Gearboxes.was_built_at(self, station: Name, number: Int) -> Bool {
  @built.get(number)?.station == station
}

pub fn Gearboxes.add(edit self, station: Name, number: Int, parts: List<Part>) {
  claim if (old self).has_no_stray_doubts() { @has_no_stray_doubts() }
  claim every other: Int {
    @exists(other) == (other == number or (old self).exists(other))
  }

  claim every other: Int, serial: Name {
    @contains(other, serial)
      == if other == number {
        has_serial(parts, serial)
      } else {
        (old self).contains(other, serial)
      }
  }

  claim every serial: Name {
    @home_of(serial)
      == if has_serial(parts, serial) { some(number) } else { (old self).home_of(serial) }
  }

  claim every other: Int {
    @is_suspect(other) == ((old self).is_suspect(other) or (other == number and has_held(parts)))
  }

  claim every other: Int, gauge: Name {
    @awaits(other, gauge)
      == ((old self).awaits(other, gauge) or (other == number and has_unconfirmed(parts, gauge)))
  }

  housing = parts.first_where(part => part.kind is :housing) else panic("every set has a housing")
  tag = Tag { housing: housing.serial }
  for done, part in parts {
    invariant every serial: Name {
      @home_of(serial)
        == if has_serial(parts[..done], serial) { some(number) } else { (old self).home_of(serial) }
    }

    invariant every other: Int {
      @is_suspect(other)
        == ((old self).is_suspect(other) or (other == number and has_held(parts[..done])))
    }

    invariant every other: Int, gauge: Name {
      @awaits(other, gauge)
        == ((old self).awaits(other, gauge)
          or (other == number and has_unconfirmed(parts[..done], gauge)))
    }

    @by_serial.insert(part.serial, BuiltIn { gearbox: number })
    match part.standing {
      :confirmed => {}
      :unconfirmed => @unconfirmed.put((part.reading.gauge, number), tag)
      :held => @suspects.put(number, tag)  // The station was told to stop, but too late.
      :pending => panic("no set has a pending part")
    }
  }

  @built.insert(number, Gearbox { station, parts })
}

// Does for built gearboxes what a gauge's check does for the parts in the rack.
pub fn Gearboxes.settle(edit self, gauge: Name, is_good: Bool) {
  claim if (old self).has_no_stray_doubts() { @has_no_stray_doubts() }
  claim @has_same_rows(old self)
  claim every number: Int {
    @is_suspect(number)
      == ((old self).is_suspect(number) or (not is_good and (old self).awaits(number, gauge)))
  }

  claim every number: Int, other: Name {
    @awaits(number, other) == (other != gauge and (old self).awaits(number, other))
  }

  waiting = @unconfirmed.all().under(gauge).to_list()
  prove every (key, _) in waiting { key.0 == gauge and @awaits(key.1, gauge) }
  prove every number: Int {
    if @awaits(number, gauge) {
      any (key, _) in waiting { key.1 == number }
    }
  }

  for done, (key, tag) in waiting {
    invariant every number: Int {
      @is_suspect(number)
        == ((old self).is_suspect(number)
          or (not is_good and any (settled, _) in waiting[..done] { settled.1 == number }))
    }

    invariant every number: Int, other: Name {
      @awaits(number, other)
        == ((old self).awaits(number, other)
          and not (other == gauge and any (settled, _) in waiting[..done] { settled.1 == number }))
    }

    @unconfirmed.remove(key)
    if not is_good { @suspects.put(key.1, tag) }
  }
}

// The gearbox's own clearance has been measured and is right, so its parts' readings don't matter.
pub fn Gearboxes.mark_passed(edit self, number: Int) {
  claim succeeds == (old self).exists(number)
  claim if (old self).has_no_stray_doubts() {
    @clears_only(old self, number) and @has_no_stray_doubts()
  }

  claim @has_same_parts(old self)

  gearbox = @built.get(number) else fail Refusal.no_gearbox
  for done, part in gearbox.parts {
    invariant every other: Int, gauge: Name {
      @awaits(other, gauge)
        == ((old self).awaits(other, gauge)
          and not (other == number and has_reading(gearbox.parts[..done], gauge)))
    }

    @unconfirmed.remove((part.reading.gauge, number))
  }

  @suspects.remove(number)
}

// The gearbox has been taken apart. Its parts may be measured into the rack again, as new ones are.
pub fn Gearboxes.strip(edit self, number: Int) {
  claim succeeds == (old self).exists(number)
  claim if (old self).has_no_stray_doubts() {
    @clears_only(old self, number) and @has_no_stray_doubts()
  }

  claim every other: Int {
    @exists(other) == (other != number and (old self).exists(other))
  }

  claim every other: Int, serial: Name {
    @contains(other, serial) == (other != number and (old self).contains(other, serial))
  }

  claim every serial: Name {
    @home_of(serial)
      == if (old self).contains(number, serial) { none } else { (old self).home_of(serial) }
  }

  gearbox = @built.get(number) else fail Refusal.no_gearbox
  for done, part in gearbox.parts {
    invariant every serial: Name {
      @home_of(serial)
        == if has_serial(gearbox.parts[..done], serial) { none } else { (old self).home_of(serial) }
    }

    invariant every other: Int, gauge: Name {
      @awaits(other, gauge)
        == ((old self).awaits(other, gauge)
          and not (other == number and has_reading(gearbox.parts[..done], gauge)))
    }

    @unconfirmed.remove((part.reading.gauge, number))
    @by_serial.remove(part.serial)
  }

  @suspects.remove(number)
  @built.remove(number)
}

// ## What the claims mean

// Whether this gearbox has been built, and hasn't been stripped.
pub spec fn Gearboxes.exists(self, number: Int) -> Bool { @built.row(number) is not none }

pub spec fn Gearboxes.contains(self, number: Int, serial: Name) -> Bool {
  @built.row(number) is some(gearbox) and has_serial(gearbox.parts, serial)
}

pub spec fn has_serial(parts: [Part], serial: Name) -> Bool {
  any part in parts { part.serial == serial }
}

// The gearbox that `by_serial` gives for a part.
pub spec fn Gearboxes.home_of(self, serial: Name) -> Int? { @by_serial.row(serial)?.gearbox }

// `by_serial` has exactly the parts that are in gearboxes, so none of them is in two.
pub spec fn Gearboxes.is_indexed(self) -> Bool {
  every number: Int, serial: Name { @contains(number, serial) == (@home_of(serial) == number) }
}

pub spec fn Gearboxes.has_same_parts(self, other: Gearboxes) -> Bool {
  identical(@built, other.built) and identical(@by_serial, other.by_serial)
}

// No gearbox's record has been written, so the change is no larger for millions than for one.
pub spec fn Gearboxes.has_same_rows(self, other: Gearboxes) -> Bool {
  @has_same_parts(other)
    and identical(@unconfirmed, other.unconfirmed)
    and identical(@suspects, other.suspects)
}

pub spec fn Gearboxes.is_suspect(self, number: Int) -> Bool { @suspects.row(number) is not none }

// Whether this gearbox will be suspect if that gauge fails its next check.
pub spec fn Gearboxes.awaits(self, number: Int, gauge: Name) -> Bool {
  @unconfirmed.row((gauge, number)) is not none
}

// Only a real gearbox is suspect, and it only awaits the gauges that measured its parts.
pub spec fn Gearboxes.has_no_stray_doubts(self) -> Bool {
  (every number: Int {
    if @is_suspect(number) { @exists(number) }
  })
    and every number: Int, gauge: Name {
      if @awaits(number, gauge) { @rests_on(number, gauge) }
    }
}

spec fn Gearboxes.rests_on(self, number: Int, gauge: Name) -> Bool {
  @built.row(number) is some(gearbox) and has_reading(gearbox.parts, gauge)
}

spec fn has_reading(parts: [Part], gauge: Name) -> Bool {
  any part in parts { part.reading.gauge == gauge }
}

spec fn has_held(parts: [Part]) -> Bool {
  any part in parts { part.standing is :held }
}

spec fn has_unconfirmed(parts: [Part], gauge: Name) -> Bool {
  any part in parts {
    part.standing is :unconfirmed and part.reading.gauge == gauge
  }
}

// The doubts about this gearbox are gone, and those about the others are as they were.
spec fn Gearboxes.clears_only(self, before: Gearboxes, number: Int) -> Bool {
  (every other: Int {
    @is_suspect(other) == (other != number and before.is_suspect(other))
  })
    and every other: Int, gauge: Name {
      @awaits(other, gauge) == (other != number and before.awaits(other, gauge))
    }
}
