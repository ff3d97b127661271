// The record of the gearboxes that have been built. Each has the number of its set.
import server/store
import ./part { Part }
import ./refusal { Refusal }
import ./setup { Name }

data Gearbox { station: Name, parts: List<Part> }
data BuiltIn { gearbox: Int }

// People find a gearbox by the serial on its housing.
pub data Tag { housing: Name }

pub type Gearboxes {
  // These two grow for as long as the line runs, so they're on disk.
  built: store.Table<Int, Gearbox, store.OnDisk> = store.Table(),
  by_serial: store.Table<Name, BuiltIn, store.OnDisk> = store.Table(),
  // For each gauge, the gearboxes that rest on a reading made since its last good check.
  unconfirmed: store.Table<(Name, Int), Tag> = store.Table(),
  // The gearboxes that rest on a reading from a gauge that then failed.
  pub readonly suspects: store.Table<Int, Tag> = store.Table(),
}

pub Gearboxes is store.Tables

pub fn Gearboxes.new() -> Gearboxes { Gearboxes {} }

pub fn Gearboxes.has_part(self, serial: Name) -> Bool { @by_serial.has(serial) }

pub fn Gearboxes.was_built_at(self, station: Name, number: Int) -> Bool {
  @built.get(number)?.station == station
}

pub fn Gearboxes.add(edit self, station: Name, number: Int, parts: List<Part>) {
  housing = parts.first_where(part => part.kind is :housing) else panic("every set has a housing")
  tag = Tag { housing: housing.serial }
  for part in parts {
    @by_serial.insert(part.serial, BuiltIn { gearbox: number })
    match part.standing {
      :confirmed => {}
      :unconfirmed => @unconfirmed.put((part.reading.gauge, number), tag)
      :held => @suspects.put(number, tag)  // The station was told to stop, but too late.
    }
  }

  @built.insert(number, Gearbox { station, parts })
}

// Does for built gearboxes what a gauge's check does for the parts in the rack.
pub fn Gearboxes.settle(edit self, gauge: Name, is_good: Bool) {
  for (key, tag) in @unconfirmed.all().under(gauge).to_list() {
    @unconfirmed.remove(key)
    if not is_good { @suspects.put(key.1, tag) }
  }
}

// The gearbox's own clearance has been measured and is right, so its parts' readings don't matter.
pub fn Gearboxes.mark_passed(edit self, number: Int) {
  gearbox = @built.get(number) else fail Refusal.no_gearbox
  for part in gearbox.parts { @unconfirmed.remove((part.reading.gauge, number)) }
  @suspects.remove(number)
}

// The gearbox has been taken apart. Its parts may be measured into the rack again, as new ones are.
pub fn Gearboxes.strip(edit self, number: Int) {
  gearbox = @built.get(number) else fail Refusal.no_gearbox
  for part in gearbox.parts {
    @unconfirmed.remove((part.reading.gauge, number))
    @by_serial.remove(part.serial)
  }

  @suspects.remove(number)
  @built.remove(number)
}
