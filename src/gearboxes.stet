// The record of the gearboxes that have been built. Each has the number of its set.
import server/store
import ./part { Part }
import ./setup { Name }

data Gearbox { station: Name, parts: List<Part> }
data BuiltIn { gearbox: Int }

// These tables grow for as long as the line runs, so they're on disk.
pub type Gearboxes {
  built: store.Table<Int, Gearbox, store.OnDisk> = store.Table(),
  by_serial: store.Table<Name, BuiltIn, store.OnDisk> = store.Table(),
}

pub Gearboxes is store.Tables

pub fn Gearboxes.new() -> Gearboxes { Gearboxes {} }

pub fn Gearboxes.has_part(self, serial: Name) -> Bool { @by_serial.has(serial) }

pub fn Gearboxes.was_built_at(self, station: Name, number: Int) -> Bool {
  @built.get(number)?.station == station
}

pub fn Gearboxes.add(edit self, station: Name, number: Int, parts: List<Part>) {
  for part in parts { @by_serial.insert(part.serial, BuiltIn { gearbox: number }) }
  @built.insert(number, Gearbox { station, parts })
}
