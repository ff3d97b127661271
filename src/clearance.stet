// A gearbox's clearance is its housing less its shaft and its spacer.
must not panic

import ./part { Reading }
import ./setup { Limits }

// The least and the most that the clearance can be, given what the gauges read.
pub fn range(housing: Reading, shaft: Reading, spacer: Reading) -> (Int, Int) {
  measured = housing.size - shaft.size - spacer.size
  total_error = housing.error + shaft.error + spacer.error
  (measured - total_error, measured + total_error)
}

pub fn fits(limits: Limits, housing: Reading, shaft: Reading, spacer: Reading) -> Bool {
  // Parts that fit can't make a gearbox that binds or rattles, whatever their true sizes are. And
  // any others could, so no safe set is turned down.
  claim result == every true_housing: Int, true_shaft: Int, true_spacer: Int {
    if may_be(housing, true_housing) and may_be(shaft, true_shaft) and may_be(spacer, true_spacer) {
      limits.min <= true_housing - true_shaft - true_spacer <= limits.max
    }
  }

  prove may_be(housing, housing.size - housing.error)
    and may_be(housing, housing.size + housing.error)
  prove may_be(shaft, shaft.size - shaft.error) and may_be(shaft, shaft.size + shaft.error)
  prove may_be(spacer, spacer.size - spacer.error) and may_be(spacer, spacer.size + spacer.error)

  (least, most) = range(housing, shaft, spacer)
  limits.min <= least and most <= limits.max
}

spec fn may_be(reading: Reading, true_size: Int) -> Bool {
  -reading.error <= reading.size - true_size <= reading.error
}
