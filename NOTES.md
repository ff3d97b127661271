# Notes

## Open questions
1. The counts for machinists leave out no pair that one more part could complete. If a kind has gauges
   with different errors, I take that part to be read on the least accurate, since a `SHORT` promises a
   fit on any of them. So a pair at the very edge of `sizes`, which only the better gauge could complete,
   isn't counted. Should it be?

## What must always hold
1. Every set that's released is within its clearance, even if all three gauges were as wrong as
   they're allowed to be.
2. No part is in two sets, or goes into a second gearbox while it's still in the first.
3. When a gauge fails a check, every part that it has measured since its last good check is held,
   and no held part is released until it's remeasured on a good gauge. That includes a part that was
   refused at first, and is only let in afterwards, and one that was removed, and is restocked.
4. No two parts are given the same place, and a part from a failed assembly always has its place
   to go back to.
5. No station waits while the rack has a set for it, and the part that's hardest to match goes first.
6. Nothing that the worker has answered or announced is forgotten in a crash or a power cut.
7. No set number is used twice, even after its gearbox is stripped.
8. A gearbox that rests on a failed gauge's readings is suspect until it's passed or stripped.
9. A `REMEASURE` with a remembered reading never frees a part if its gauge has been untrusted since
   that reading was first sent.
10. The hold on a part that isn't at a station can always be lifted by sending one remeasurement from
    a good gauge, twice at most. If that leaves it pending, the gauge's next good check frees it.
11. A gauge whose last check wasn't a whole number within its error isn't trusted.
12. A failed check stops or makes suspect no more sets and gearboxes, taken together, than the
    allowance that the gauge's last good check gave it.
13. No pending part is released, and its gauge is `DUE` for as long as it's pending.
14. Changing only `allowance` or `warn` never holds a part or makes a gearbox suspect.
15. A restocked part has exactly the reading that it had when it was last removed, even after a crash.
16. A `RESTOCK` that's refused changes nothing.
17. A reading that a good check has confirmed stays confirmed, unless a rule holds its part.
18. A part that was given a different size while it was out is never released on its old reading.
19. A failed check takes full effect, however many gearboxes rest on the gauge.
20. A request that meets a damaged record is answered and changes nothing, and is never a `CHECK`.
21. The counts that machinists see leave out no pair that one more part could complete.

## Other rules
- The clearance has one spacer.
- A part may be used before its gauge's next check, since a small rack would otherwise stall. Only its
  gauge's allowance limits how many are.
- Requests are unnumbered lines with no sign-in. Anyone may `RETURN` a set, so that a dead station's
  parts can be freed.
- A part waits at its gauge when its bay is full. The worker never throws a part out by itself, and one
  full bay isn't enough for `CLEAR`.
- `SHORT` is advice, and reserves nothing. The most awkward part still goes first.
- A check that got `ERR down` has no effect until it's sent again.
- A gauge isn't trusted until its first good check. The worker calls for checks by counting readings,
  and never by the clock.
- A refused reading is doubted if its gauge has been untrusted at any time since, even if a good
  check came first. A `REMEASURE` with such a reading holds even a part that was free.
- Any `OK` accepts a reading, so it's also forgotten by a `MEASURE` that repeats what the rack has. And
  a `REMEASURE` that's resent after its `held` reply was lost lifts the hold.
- A part is awkward if few of the sets that could be made now have it. Ties go to the oldest parts.
- A set is chosen only when a station wants one, and the station that has waited longest gets it.
- A station keeps its turn and its set when it disconnects. Anyone can send its `AWAY`.
- A part that's at a station keeps its place, and can't be remeasured or removed until it's back.
- A removed part is remembered for good if it never comes back, even one that was scrapped.
- `RESTOCK` carries no reading, so it accepts no refused one, and isn't held for one of the same size.
- Three parts that failed together aren't put together again, unless one of them is remeasured.
- A part that has been in two failed assemblies since it was last measured is held.
- A part whose size is outside the setup's `sizes` is still taken. Those only limit the advice.
- Shortages are worked out from what would be left after every possible set, and allow for the
  least accurate gauge of that kind.
- `CLEAR` appears when every place has a part that's left over. While a station is waiting, the places
  of other stations' sets count too. A held part's place doesn't, since remeasuring comes first.
- The setup is read at the start. It's refused if a kind has no gauge, or if the worst gauges' errors
  leave no room in the clearance.
- The setup can't change while a station has a set, or so as to take a place from under a part.
- Changing or dropping a gauge holds all its parts, and makes suspect the gearboxes that rest on its
  readings since its last good check. So check it just before.
- A gauge that's due because its `allowance` or `warn` changed stays due if they're changed back.
- `allowance` and `warn` are written without a point or an exponent, and fit in 64 bits with a sign.
  `null` is a bad setup too, so leave the field out instead.
- Names and serials are 1 to 64 letters, digits or `- _ . /`, and case matters. A length is 1 micron
  to 1 km, a line is at most 1,024 bytes, and at most 1,000 stations can wait.
- A good check's number may have a plus sign or leading zeros.
- `ERR unknown`, `ERR down`, `ERR damaged` and a line that's too long each close the connection.
