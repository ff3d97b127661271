# Notes

## Open questions
SPEC.md is a brief, so these were decided here. Each is worth the owner's look.
- **Is the clearance the housing less the shaft less one spacer?** It's taken to be.
- **May a part be used before its gauge's next check?** It may, since a small rack would otherwise
  stall between checks. So a failed check can come too late. Then a set that's at a station is
  stopped, and a gearbox that's already built is listed as suspect.
- **How do the gauges and stations talk?** By lines of text over TCP, with no sign-in, so the worker
  belongs on the line's own network.
- **What happens to a part when its bay is full?** It's refused, and waits at the gauge. The worker
  never throws a part out by itself.
- **Does a part that machinists were asked for have to go with the parts that it was meant for?** It
  doesn't. Nothing is reserved, and the most awkward part still goes first. So the n parts of a
  `SHORT` notice sometimes give fewer than n more sets, and the notices then follow what's left.
- **Should requests be numbered?** They aren't, so the worker can't tell a repeated `CHECK` from a new
  one. If a gauge streams parts after a good check, loses the replies on the network and sends them
  all again, those parts count as confirmed, and the next failed check misses them. Waiting for each
  check's reply avoids it. Numbers would rule it out, but every gauge would have to send them.
- **Should the line stop when a failed check can't be saved?** It doesn't. The gauge gets `ERR down`,
  and until it has sent the check again, nothing is stopped and its parts can still be released.
- **Should one full bay be enough for `CLEAR`?** It isn't. So `SHORT` can ask for a part that then
  gets `ERR full`, and nobody is told to make room until the other two bays have filled.
- **Should only a station be able to `RETURN` its set?** Anyone can, so that a dead station's parts
  can be freed. If it had really built them, they go out again, and its `BUILT` gets `ERR no_set`.

## What must always hold
1. Every set that's released is within its clearance, even if all three gauges were as wrong as
   they're allowed to be.
2. No part is in two sets, or goes into a second gearbox while it's still in the first.
3. When a gauge fails a check, every part that it has measured since its last good check is held,
   and no held part is released until it's remeasured on a good gauge. That includes a part that was
   refused at first, and is only let in afterwards.
4. No two parts are given the same place, and a part from a failed assembly always has its place
   to go back to.
5. No station waits while the rack has a set for it, and the part that's hardest to match goes first.
6. Nothing that the worker has answered or announced is forgotten in a crash or a power cut.
7. No set number is used twice, even after its gearbox is stripped.
8. A gearbox that rests on a failed gauge's readings is suspect until it's passed or stripped.
9. A `REMEASURE` with a remembered reading never frees a part if its gauge has been untrusted since
   that reading was first sent.
10. A held part that isn't at a station can always be freed by sending one remeasurement from a good
    gauge, twice at most.
11. A gauge whose last check wasn't a whole number within its error isn't trusted.

## Other rules
- A gauge isn't trusted until its first good check. The worker doesn't schedule checks.
- A refused reading is doubted if its gauge has been untrusted at any time since, even if a good
  check came first. A `REMEASURE` with such a reading holds even a part that was free.
- Any `OK` accepts a reading, so it's also forgotten by a `MEASURE` that repeats what the rack has.
- A part is awkward if few of the sets that could be made now have it. Ties go to the oldest parts.
- A set is chosen only when a station wants one, and the station that has waited longest gets it.
- A station keeps its turn and its set when it disconnects. Anyone can send its `AWAY` or `RETURN`.
- A part that's at a station keeps its place, and can't be remeasured or removed until it's back.
- Three parts that failed together aren't put together again, unless one of them is remeasured.
- A part that has been in two failed assemblies since it was last measured is held.
- A part whose size is outside the setup's `sizes` is still taken. Those only limit the advice.
- Shortages are worked out from what would be left after every possible set, and allow for the
  least accurate gauge of that kind.
- `CLEAR` appears when every place has a part that's left over. While a station is waiting, the places
  of other stations' sets count too. A held part's place doesn't, since remeasuring comes first.
- The setup is read at the start. It's refused if a kind has no gauge, or if the worst gauges' errors
  leave no room in the clearance.
- The setup can't change while a station has a set, or so as to take a place from under a part.
- Changing or dropping a gauge holds all its parts, and makes suspect the gearboxes that rest on its
  readings since its last good check. So check it just before.
- Names and serials are 1 to 64 letters, digits or `- _ . /`, and case matters. A length is 1 micron
  to 1 km, a line is at most 1,024 bytes, and at most 1,000 stations can wait.
- A good check's number may have a plus sign or leading zeros.
- `ERR unknown`, `ERR down` and a line that's too long each close the connection.
