# Notes

## Open questions
SPEC.md is a brief, so these were decided here. Each is worth the owner's look.
- **Is the clearance the housing less the shaft less one spacer?** It's taken to be.
- **May a part be used before its gauge's next check?** It may, since a small rack would otherwise
  stall between checks. So a failed check can come too late. Then a set that's at a station is
  stopped, and a gearbox that's already built is listed as suspect.
- **How do the gauges and stations talk?** By lines of text over TCP, with no sign-in, so the worker
  belongs on the line's own network.
- **What happens to a part when its bay is full?** It's refused, and waits at the gauge. The worker
  never throws a part out by itself.

## What must always hold
1. Every set that's released is within its clearance, even if all three gauges were as wrong as
   they're allowed to be.
2. No part is in two sets, or goes into a second gearbox while it's still in the first.
3. When a gauge fails a check, every part that it has measured since its last good check is held,
   and no held part is released until it's remeasured on a good gauge.
4. No two parts are given the same place, and a part from a failed assembly always has its place
   to go back to.
5. No station waits while the rack has a set for it, and the part that's hardest to match goes first.
6. Nothing that the worker has answered or announced is forgotten in a crash or a power cut.
