// A part in the rack.
import ./setup { GaugeError, Kind, Microns, Name }

// The part's true size is within `error` of `size`, as long as the gauge was good.
pub data Reading { gauge: Name, size: Microns, error: GaugeError }

// Places are numbered from 1 in each bay.
pub data Part { serial: Name, kind: Kind, place: Int, reading: Reading }

// Says which part it is and where it belongs, as in "h17@H3".
pub fn Part.label(self) -> Text { "{@serial}@{@kind.letter}{@place}" }
