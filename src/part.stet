// A part in the rack.
import ./setup { GaugeError, Kind, Microns, Name }

// The part's true size is within `error` of `size`, as long as the gauge was good.
pub data Reading { gauge: Name, size: Microns, error: GaugeError }

// How far a part's reading can be trusted.
pub type Standing =
  | unconfirmed  // Its gauge was good before the reading, and hasn't been checked since.
  | confirmed    // Its gauge passed the checks on both sides of the reading.
  | held         // It has to be remeasured before it's used.
  | pending      // It's unconfirmed, and beyond its gauge's allowance, so it waits for a check.

pub data Part {
  serial: Name,
  kind: Kind,
  place: Int,  // Places are numbered from 1 in each bay.
  reading: Reading,
  standing: Standing,
  failed_in: Int? = none,  // The set that it last failed in, if any has since this reading.
}

// Says which part it is and where it belongs, as in "h17@H3".
pub fn Part.label(self) -> Text { "{@serial}@{@kind.letter}{@place}" }

// A set that's at a station, by its parts' serials.
pub data PartSet { number: Int, housing: Name, shaft: Name, spacer: Name }

pub fn PartSet.has(self, serial: Name) -> Bool {
  claim result == @serials().has(serial)

  serial == @housing or serial == @shaft or serial == @spacer
}

pub fn PartSet.serials(self) -> List<Name> { [@housing, @shaft, @spacer] }
