// How a gauge's check reaches the readings that have left the rack, in gearboxes or removed parts.
//
// There's no limit to how many of those rest on a gauge, and there is one to how much a change can
// save, so a check doesn't visit them. Instead each gauge's time is cut into periods, which are
// numbered from 0. A record notes the period in which its reading left the rack, and a check only
// ends the current period, and notes whether it failed. So an unconfirmed reading has one of three
// fates:
// - Its period is the current one, and it still awaits a check.
// - Its period ended in a failed check.
// - Its period ended in a good one, which confirmed it.
//
// Gearboxes and RemovedParts each count their own periods, since the two counts began at different
// times in the data folders that are in use. Never compare one's numbers with the other's.
import server/store
import ./setup { Name }

pub data FailedCheck {}

// By gauge, and the period that the check ended. It's in memory, so damage can't stop a check.
pub type FailedChecks = store.Table<(Name, Int), FailedCheck>

// Ends a gauge's current period with a check, and returns the number of the next.
pub fn end_period(
  edit failed_checks: FailedChecks,
  gauge: Name,
  current: Int,
  is_good: Bool,
) -> Int {
  if not is_good { failed_checks.put((gauge, current), FailedCheck {}) }
  current + 1
}
