# Gearbox part matcher
A worker that matches measured housings, shafts and spacers into gearboxes, from a small rack that
keeps filling. Gauges, assembly stations and machinists' displays connect to it at the same time.
It uses the parts that are hardest to match first, calls for gauge checks, asks for remeasurement when
a gauge fails one, frees the parts of failed assemblies, and says which sizes are running short.

## Running it
    stet release -o out/matcher
    out/matcher --setup example/setup.json --data data --listen 127.0.0.1:7000

Then, in another bash shell, play three gauges and a station:

    exec 3<>/dev/tcp/127.0.0.1/7000
    printf '%s\n' 'CHECK bore 62001' 'CHECK length 60000' 'CHECK shim 1999' \
      'MEASURE bore h1 62000' 'MEASURE length s1 59960' 'WATCH machinists' \
      'MEASURE shim p1 1980' 'READY east' 'CHECK length 60009' >&3
    timeout 1 cat <&3

Among the lines that come back are `+ SHORT spacer 1968..1992 1`, then
`+ SET east 1 h1@H1 s1@S1 p1@P1 52..68`, and after the failed check `+ STOP east 1 h1@H1 s1@S1 p1@P1`.

[The setup file](example/setup.json) gives the clearance, the places in each kind's bay, the sizes
that can be machined, and each gauge's error and the size of its master piece. All lengths are whole
microns, and **clearance = housing − shaft − spacer**. There's no sign-in, so listen only on the
line's own network. SIGTERM stops the worker, and it carries on from the data folder after any stop.
It exits with 2 for a bad option or setup, 3 if the folder is in use, and 4 if it finds
[damage](#a-damaged-data-folder) as it starts. This build opens any older one's data folder, but an
older build may then refuse it, with 2, so keep a copy if you might go back.

## Requests
Each is one line, and gets `OK …` or `ERR reason` ([the reasons](src/refusal.stet)) once it's on
disk. `h1@H3` means the part with serial h1, in place 3 of the housings' bay. Shafts are in S, and
spacers in P.

| Request | Meaning |
|-|-|
| `CHECK gauge size` | What the gauge read for its master piece. `OK good` if the rest of the line is one whole number within its error, or `OK good drifting` if that's beyond its `warn`. `OK failed` for anything else or nothing, even a typing slip |
| `MEASURE gauge serial size` | A new part. `OK h1@H3` says where to put it, and ends with `held` if it has to be remeasured, or `pending` if it has to wait for a check |
| `REMEASURE gauge serial size` | A new reading, on a good gauge, of a part in the rack. It lifts a hold, unless the reply ends with `held`. It too can end with `pending` |
| `REMOVE serial` | The part has been taken out of the rack |
| `RESTOCK serial` | [Puts back](#restocking) a part that was removed, without measuring it. The reply is as for `MEASURE` |
| `READY station`, `AWAY station` | The station wants one set, or no longer does. `READY` also turns on its own `SET` and `STOP` notices |
| `BUILT station set` | The set is now a gearbox, with the same number. `OK suspect` if it had been stopped |
| `FAILED station set` | The assembly failed, and its parts are back in their places |
| `RETURN station set` | The parts are back in their places, unassembled |
| `PASSED gearbox` | Its own clearance was measured and is right, so it isn't suspect |
| `STRIPPED gearbox` | It's been taken apart. Its parts can be `MEASURE`d in again |
| `RACK`, `SUSPECTS` | `OK n`, and then a line for each part, or each suspect gearbox and its housing |
| `GAUGES` | `OK n`, and then `name state left` for each gauge, in ASCII order. The state is `good`, `drifting` or `untrusted`. `left` is what remains of its allowance: `-` for no limit, and `0` if it's untrusted |
| `WATCH topic` | Turns on the notices for `gauges`, `stations` or `machinists` |

After `ERR down` or no reply, reconnect and send that request again before any other. Requests may be
streamed, and a gauge has to send its readings in the order that it took them. See the
[limits](#limits-to-work-around) for `CHECK` and `REMEASURE`. A request that gets `ERR damaged` had no
effect, and **isn't to be sent again**: reconnect, and go on with the next one.

A reading is its gauge, serial and size, whether `MEASURE` or `REMEASURE` carries it. A well-formed one
that's refused, for any reason but `ERR down` or `ERR damaged`, is remembered until it's accepted, and may
be sent again later. If its gauge has been untrusted at any time since it was first sent, the part then
gets that reading and is held. The reading is forgotten, so the next `REMEASURE` lifts the hold, even
with the same size.

## Restocking
`RESTOCK` puts back a part that `REMOVE` took out, however long ago, with the reading and the record of
failed assemblies that it had then. It gets the lowest empty place in its bay, counts as the newest part,
and uses no allowance. Waiting stations are fed at once. If the part is in the rack already, even at a
station, the reply gives its place and nothing changes.

It gets `ERR full` if the bay is full, and can be tried again. It gets `ERR built` for a part that's in a
gearbox, and `ERR no_part` for any other serial, such as a stripped gearbox's part or one that an older
build removed. A removed part is in no listing or notice. `MEASURE` can still bring it in as a new part,
and its old reading is then forgotten.

It comes back with the standing that it had, except in these cases, of which the first that fits applies:

| While it was out | It was | It comes back |
|-|-|-|
| A reading with another size was refused | anything | held |
| Its gauge was changed or dropped | anything | held |
| Its gauge's next check failed | unconfirmed or pending | held |
| Its gauge's next check was good | unconfirmed or pending | confirmed |

Such a reading is any well-formed `MEASURE` or `REMEASURE` with the part's serial, whichever gauge it
names, and even if the same line was refused before. One that got `ERR down` or `ERR damaged` doesn't
count. The part still has the reading that it was removed with, until a `REMEASURE` lifts the hold.

## Allowances and drift
A gauge in the setup may have either or both of these whole numbers, as in
`"bore": { "measures": "housing", "error": 3, "master": 62000, "allowance": 25, "warn": 1 }`.

| Field | Range | Meaning |
|-|-|-|
| `allowance` | 0 or more | How many readings may be used between its checks. A failed check stops or makes suspect no more sets and gearboxes than that |
| `warn` | 0 to its error | How far from its master it may read without a warning |

Each good check gives the gauge its allowance afresh, or no limit if it has none. Each new part and
each accepted `REMEASURE` uses one, unless it leaves the part held. A refusal uses none, nor does a
`MEASURE` that repeats what the rack has, and only a check gives any back.

When none is left, readings are still accepted, but their parts are **pending**. Such a part keeps its
place and can be removed or remeasured. It goes into no set, and is left out when judging which part is
most awkward, but it counts as free for `OUT`, `SHORT` and `CLEAR`. Its gauge's next good check confirms
it, and waiting stations are fed at once. A failed check holds it, as does changing or dropping the gauge.

A good check that's more than `warn` from the master is **drifting**. It confirms readings like any good
check, but gives an allowance of 0, even to a gauge that has none in the setup. The worker can't know
when a gauge is reset, so **check it both just before and just after you reset it.** Otherwise the reset
gauge would vouch for the readings that it took while it was drifting.

Adding, changing or dropping only these two fields holds nothing, and takes effect at the gauge's next
check. So a trusted gauge in an older data folder has no limit until then. Like any change of setup,
it's refused while a station has a set. Once either field has been used, an older build won't start on
the data folder.

## Notices
A notice arrives as `+ notice` when it starts to hold, and `- notice` when it stops. A client that
reconnects and asks again is sent all that still hold.

| Topic | Notice | Meaning |
|-|-|-|
| stations | `SET station set parts… low..high` | Assemble these. The true clearance is in that range |
| | `STOP station set parts…` | A gauge behind this set has failed, so `RETURN` it |
| gauges | `CALIBRATE gauge` | It needs a good check before its readings are used |
| | `DUE gauge` | Check it. A reading has used the last of its allowance or left a part pending, or its `allowance` or `warn` changed while it was trusted |
| | `DRIFT gauge offset` | Its latest check was drifting. The offset is that reading less the master, as in `+2` or `-3` |
| | `REMEASURE part` | The part is held |
| | `SUSPECTS n` | That many gearboxes were built on a failed gauge's readings |
| machinists | `SHORT kind low..high n` | Any n parts of these sizes could each complete a set, with parts that would otherwise be left over. The matcher may pair them differently, and make fewer. Each range of a kind has one notice, and a kind's counts leave out no pair that one more part could complete. Shortages of different kinds are alternatives |
| | `OUT kind` | No part of that kind is free |
| | `CLEAR part` | The rack is full and nothing fits, so take out at least one of these |

`DUE` and `DRIFT` stand until the gauge's next check, or until it's changed or dropped.

## Limits to work around
**Gauges**
- The worker can't tell a repeated line from a fresh reading. So a true remeasurement that happens to
  match a remembered, doubtful reading leaves the part held, and costs one more.
- It can't know the age of a reading that it was never sent, or that got `ERR down` or `ERR damaged`.
  After a failed check, drop any such readings and measure those parts afresh.
- Requests aren't numbered, so wait for the reply to a `CHECK`. If the network lost that reply, the
  repeated check would confirm the parts that were sent after it.
- For the same reason, if a `REMEASURE` gets no reply and its gauge has been untrusted since the reading
  was taken, measure the part afresh. If the lost reply ended with `held`, the same line would free it.
- A `REMEASURE` that's sent again after its reply was lost uses the allowance again.
- A check that gets `ERR down` has no effect. Nothing is stopped, and the gauge's parts can still be
  released, until it's sent again.
- A `CHECK` fails no gauge if its name is missing or malformed (`ERR bad`) or isn't in the setup
  (`ERR no_gauge`). Nor does a line that's over 1,024 bytes or isn't UTF-8, which closes the connection.

**Stations and the rack**
- A set has exactly one spacer.
- A part may be used before its gauge's next check, so a failed check can come too late. Return the
  sets that get `STOP`, deal with the `SUSPECTS`, and give each gauge an allowance to keep them few.
- Anyone may `RETURN` a set, so first make sure that it wasn't built. If it was, its parts go out
  again, and its station's `BUILT` gets `ERR no_set`.
- A part whose bay is full gets `ERR full`, and waits at its gauge until it's sent again. `CLEAR` only
  appears once all three bays are full, so `REMOVE` a part if one bay is holding up the line.
- `SHORT` is advice, and reserves neither parts nor places. A part that it asks for can get
  `ERR full`, or go into another set than the one that it was meant for.

### A damaged data folder
- A start doesn't read every record, so the worker can start on a damaged folder. A request that needs
  a damaged record then gets `ERR damaged`, which closes the connection, and the log says that the
  data folder is damaged. Other requests go on. A `CHECK` needs no such record.
- The store can't merge a damaged file, so in the end, requests that add a record, such as `BUILT` and
  `REMOVE`, get `ERR down`. In one trial that came after 1.4 million more removals, and checks still
  worked. So stop the worker soon, and put back a good copy of that `.table` file.
- A journal that's been cut short after a crash can pass for an unfinished write, and the worker then
  starts without its latest changes.

## What's proved
These hold for any order of requests and changes of setup.

**The rack** (src/rack.stet)
- Every released set is within the clearance, even if each reading is off by its gauge's whole error.
- No part is in two sets at stations, and a set's parts never change. No set number is used twice.
  That a set stays at its station until it's reported on is only tested.
- A check fails exactly when it has no number, or one beyond the gauge's error. A failed check holds
  every part that the gauge has measured since its last good check, and any that it measures before
  its next good one.
- No held part is released. While it's in the rack, only remeasuring it on a good gauge lifts the hold.
- Only a gauge's own good `CHECK` makes it trusted, and any other `CHECK` of it ends that trust
  (src/commands.stet). Finding the gauge's name and number in the line is only tested.
- A reading in the rack is only confirmed by a good `CHECK` of its own gauge, and only replaced by a
  `REMEASURE` of that part (src/commands.stet).
- A refused reading is remembered until it's accepted, whichever request carries it. It's **doubtful** if
  its gauge has been untrusted at any time since it was first sent. Accepting a doubtful reading never
  frees a part (src/commands.stet, src/state.stet).
- A new part is held exactly when its gauge isn't good or its reading is doubtful. A `REMEASURE` on a
  good gauge of the right kind is accepted for any part that's in the rack and not at a station, and
  leaves it held exactly when the reading is doubtful. Sending it once more then lifts the hold, and a
  good check frees the part if that left it pending (src/commands.stet).
- Changing or dropping a gauge holds all of its parts and no others. A changed or added gauge isn't
  good until it passes a check. Changing only `allowance` or `warn` doesn't count: it holds no part and
  makes no gearbox suspect (src/commands.stet).
- No two parts have the same place. A part keeps its place until it's removed or built, even through
  a failed assembly, and removing or building takes out just the parts that are named.
- A new part from a known gauge is accepted if its bay has room.

**Allowances and drift** (src/rack.stet, src/commands.stet)
- A failed check stops or makes suspect no more sets and gearboxes, taken together, than the allowance
  that the gauge's previous check gave it, whatever happened in between (src/check_cost.stet).
- A good check is drifting exactly when it's beyond `warn`. It gives an allowance of 0 if so, and
  otherwise the setup's. Only the gauge's own new parts and accepted remeasurements use any: one each,
  unless the part is left held.
- A new or remeasured part is pending exactly when it isn't held and no allowance was left. Its gauge's
  next check confirms it or holds it. No pending part is ever at a station, and its gauge is due for as
  long as it's pending.
- A gauge becomes due exactly as the table of notices says. It stays due, or drifting by the same
  offset, until it's checked, changed or dropped.

**Restocking** (src/commands.stet, src/removed.stet)
- A removed part is remembered until `RESTOCK` or `MEASURE` lets it in. It's restocked with exactly the
  reading and the record of failures that it was last removed with, and uses no allowance.
- Its gauge's checks and changes count while it's out, and so does a refused reading of another size.
  So it comes back with the standing that [Restocking](#restocking) gives. A confirmed reading never
  waits for a check again. The limit on what a failed check can cost covers restocked parts too.
- A `RESTOCK` is accepted exactly when the part is in the rack, or is remembered and its bay has room.
  One that's refused changes nothing.

**Gearboxes** (src/state.stet, src/commands.stet)
- A gearbox has the parts of its set until it's stripped. Meanwhile none of them is in another
  gearbox, in the rack or at a station.
- A gearbox becomes suspect exactly when it's built with a held part, or when a gauge whose reading
  of one of its parts hasn't been confirmed fails a check, is changed or is dropped. It stays suspect
  until it's passed or stripped. Once it's passed, it never becomes suspect again.
- A check or a change of setup rewrites no gearbox's record, however many rest on the gauge. Later
  requests tidy those records, which changes none of the above (src/gearboxes.stet).

**Stations and machinists** (src/stations.stet, src/shortage.stet)
- No station waits in the line while three free parts fit, unless they're on record as having failed
  together. That a new or remeasured part has no failure on record is only tested.
- A station joins the line at the back, and sets go to those at the front. It's only tested that `READY`
  gets it into the line, and that it keeps its turn until it has a set or sends `AWAY`.
- Each part that a `SHORT` asks for would fit two leftover parts, at any size in the range and on any
  gauge of its kind. No leftover is counted twice for one kind, and no range comes twice. One more part
  within `sizes`, read on the least accurate gauge of its kind, couldn't complete any two leftovers that
  aren't counted. It isn't proved that a range has every size that would fit.

### Where the proofs stop
- They're about the saved state, from an empty data folder on, and take the store's word for what
  its tables do. Reading the setup and requests, writing replies and notices (`GAUGES`, `DUE`, `DRIFT`,
  the list and count of suspects, and a `SET`'s range included) and surviving crashes and power cuts are
  only tested.
- `ERR down` doesn't count as a refusal here. A request that gets it may still have been saved.
  Nor does `ERR damaged`, and it's only tested that such a request changes nothing.
- It's only tested that `READY`, `AWAY`, `RETURN` and `FAILED` pass the right station and set to the
  proved code, and that a valid `REMOVE` request is never turned down.
- It's only tested that a restocked part gets the lowest place and counts as the newest, and which
  reason a refused `RESTOCK` is given.
- They cover calls that return, so it's only tested that no request panics. The matcher's choice is
  checked by the rack on every release, and a bad one would panic and save nothing.
- It's only tested that awkward parts go first (with pending parts left out), and that parts which failed
  together stay apart.
- For machinists, it's only tested which parts count as left over (pending ones included), and when
  `OUT` and `CLEAR` appear.

Most of that is tested by random shifts against a plain model (src/model.tests), which send every
request that changes something, change the setup, and judge every reply and notice. src/main.tests
runs the whole worker through races, crashes, disk faults and damage, and test/ runs the built program.
The scripts in slow/ fail a gauge under 500,000 gearboxes and damage a long-used folder. They take
minutes, so run them by hand, as in `TMPDIR=/dev/shm PROGRAM=out/matcher PORT=7000 slow/unchecked.py`.

## Size
The search tries every three free parts, so it suits a small rack. With 100 places in each bay,
choosing a set takes about 5 ms, and a forecast of shortages about 0.1 s. That grows steeply: a
forecast takes about 4 s with 200 places, and over a minute with 400.

A check takes effect at once, however many gearboxes rest on its gauge. After one fails, the notices for
gauges take about a second more for each million, until later requests have tidied those records.
