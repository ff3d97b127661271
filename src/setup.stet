// What the operator's setup file says about the line. Every length is in whole microns.
import json { Json }

const kilometer = 1_000_000_000

pub type Microns = Int where 1 <= it <= kilometer
pub type GaugeError = Int where 0 <= it <= kilometer
pub type Places = Int where it >= 1
pub type Allowance = Int where it >= 0

// The name of a gauge or a station, or the serial that's marked on a part.
pub type Name = Text where is_name(it), "must be 1 to 64 letters, digits, or any of - _ . /"

fn is_name(text: Str) -> Bool {
  1 <= text.size <= 64
    and text.bytes.all(c => c is 'a'..='z' | 'A'..='Z' | '0'..='9' | '-' | '_' | '.' | '/')
}

// `letter` begins the name of each place in that kind's bay.
pub table Kind | letter: Str {
  housing      | "H"
  shaft        | "S"
  spacer       | "P"
}

// Both ends are included.
pub data Limits { min: Microns, max: Microns } where min <= max, "min is above max"

// The rack has a bay for each kind of part. `sizes` are the ones that the machinists can make.
pub data Bay { places: Places, sizes: Limits }

// A good gauge reads within `error` of the truth, either way. It's checked by measuring a master
// piece, whose true size is `master`.
pub data Gauge {
  measures: Kind,
  error: GaugeError,
  master: Microns,
  allowance: Allowance? = none,  // How many readings may be used between its checks.
  warn: GaugeError? = none,      // How far from its master it may read without a warning.
} where (warn else 0) <= error, "warn is above the gauge's error"

pub Gauge is Json { null_is_none = false }

// `allowance` and `warn` only say when to check a gauge, so they have no bearing on its readings.
pub fn Gauge.reads_like(self, other: Gauge) -> Bool {
  @measures == other.measures and @error == other.error and @master == other.master
}

pub data Setup {
  clearance: Limits,
  housing: Bay,
  shaft: Bay,
  spacer: Bay,
  gauges: Map<Name, Gauge>,
}

pub Setup is Json

// What a new data folder has until the operator's file is adopted. With no gauges, it takes no
// part.
pub fn Setup.blank() -> Setup {
  limits = Limits { min: 1, max: 1 }
  bay = Bay { places: 1, sizes: limits }
  Setup { clearance: limits, housing: bay, shaft: bay, spacer: bay, gauges: Map() }
}

pub fn Setup.bay(self, kind: Kind) -> Bay {
  match kind {
    :housing => @housing
    :shaft => @shaft
    :spacer => @spacer
  }
}

// The error of the least accurate gauge for a kind of part, or none if there's no such gauge.
pub fn Setup.worst_error(self, kind: Kind) -> GaugeError? {
  claim every _, gauge in @gauges {
    if gauge.measures == kind { result is some(worst) and gauge.error <= worst }
  }

  @gauges.values().filter(gauge => gauge.measures == kind).map(gauge => gauge.error).max()
}

// Says why some parts could never go into a set, whatever their sizes.
pub fn Setup.problem(self) -> LogLine? {
  var span = 0
  for kind in Kind.all {
    error = @worst_error(kind) else return "no gauge measures a {kind.name}"
    span += 2 * error
  }

  if span > @clearance.max - @clearance.min {
    return "the gauges' errors span {span} microns, which is more than the clearance allows"
  }

  none
}
