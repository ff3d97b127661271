# Notes

## Open questions
There are none.

## What must always hold
1. Every set that's released is within its clearance, even if all three gauges were as wrong as
   they're allowed to be.
2. No part is in two sets, or goes into a second gearbox while it's still in the first. No set number
   is used twice, even after its gearbox is stripped.
3. A gauge is only trusted if its last check was a whole number within its error.
4. When a gauge fails a check, every part that it has measured since its last good check is held, and
   no held part is released until it's remeasured on a trusted gauge. There's no way round that. It
   covers a part that was removed and is restocked, and a reading that was refused at first and is
   accepted after its gauge has been untrusted. A part that was given another size while it was out is
   held too.
5. A gearbox that rests on a failed gauge's readings is suspect until it's passed or stripped, however
   many gearboxes do.
6. A failed check stops or makes suspect no more sets and gearboxes, taken together, than the
   allowance that the gauge's last good check gave it. No pending part is released, and its gauge is
   `DUE` for as long as it's pending.
7. A reading that a good check has confirmed stays confirmed, unless a rule holds its part. Changing
   only `allowance` or `warn` never holds a part or makes a gearbox suspect.
8. The hold on a part that isn't at a station can always be lifted by sending one remeasurement from
   a trusted gauge, twice at most. If that leaves it pending, the gauge's next good check frees it.
9. No two parts are given the same place. A part keeps its place until it's removed or built, so one
   from a failed assembly can always go back.
10. A restocked part has exactly the reading that it had when it was last removed, and a `RESTOCK`
    that's refused changes nothing.
11. No station waits while the rack has a set for it, and the part that's hardest to match goes first.
12. The counts that machinists see leave out no pair that one more part could complete, if that part
    is read on the least accurate gauge of its kind.
13. Nothing that the worker has answered or announced is forgotten in a crash or a power cut.
14. A request that meets a damaged record is answered and changes nothing, and is never a `CHECK`.

## Other rules
**Sets and stations**
- A part is awkward if few of the sets that could be made now have it. Ties go to the oldest parts.
- A set is chosen only when a station wants one, and the station that has waited longest gets it.
- A station keeps its turn and its set when it disconnects. Anyone can send its `AWAY`.
- A part that's at a station can't be remeasured or removed until it's back.
- Three parts that failed together aren't put together again, unless one of them is remeasured.
- A part that has been in two failed assemblies since it was last measured is held.

**Readings**
- Any `OK` accepts a refused reading, so it's also forgotten by a `MEASURE` that repeats what the rack
  has. `RESTOCK` carries no reading, so it accepts none.
- A part whose size is outside the setup's `sizes` is still taken. Those only limit the advice.

**Advice to machinists**
- Shortages are worked out from what would be left after every possible set.
- `CLEAR` appears when every place has a part that's left over. While a station is waiting, the places
  of other stations' sets count too. A held part's place doesn't, since remeasuring comes first.

**The setup**
- It's refused if a kind has no gauge, or if the worst gauges' errors leave no room in the clearance.
- It can't change so as to take a place from under a part.
- A gauge that's due because its `allowance` or `warn` changed stays due if they're changed back.
- `allowance` and `warn` are written without a point or an exponent, and fit in 64 bits with a sign.
  `null` is a bad setup too, so leave the field out instead.

**Lines**
- Names and serials are 1 to 64 letters, digits or `- _ . /`, and case matters. A length is 1 micron
  to 1 km, and at most 1,000 stations can wait.
- A good check's number may have a plus sign or leading zeros.
- `ERR unknown` and `ERR down` close the connection.
