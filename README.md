# Gearbox part matcher
This worker matches measured housings, shafts and spacers into gearboxes that have the right clearance.
Parts vary slightly, so a long shaft needs a roomy housing or a thin spacer. Gauges report each part as
it enters a small rack, and assembly stations ask for sets of three that fit. The worker uses the parts
that are hardest to match first, holds back the parts of a gauge that has gone wrong, and tells
machinists which sizes are running short.

## Running it
Build the worker, and start it with the example setup and a new data folder:

```sh
stet build -o out/matcher
out/matcher --setup example/setup.json --data data --listen 127.0.0.1:7000
```

Once it says that it's listening, play three gauges and a station from another bash shell. This checks
each gauge against its master piece, measures one part of each kind, asks for a set and builds it:

```sh
exec 3<>/dev/tcp/127.0.0.1/7000
printf '%s\n' 'CHECK bore 62000' 'CHECK length 60000' 'CHECK shim 2000' \
  'MEASURE bore h1 62000' 'MEASURE length s1 59960' 'MEASURE shim p1 1980' \
  'READY east' 'BUILT east 1' >&3
head -n 10 <&3
```

It prints this:

```text
OK good
OK good
OK good
OK h1@H1
OK s1@S1
OK p1@P1
OK
+ SET east 1 h1@H1 s1@S1 p1@P1 52..68
OK
- SET east 1 h1@H1 s1@S1 p1@P1 52..68
```

`h1@H1` means the part with serial h1, in place 1 of the housings' bay. Shafts are in S, and spacers in
P. The station east was sent set 1, whose true clearance is from 52 to 68 microns, and that notice ended
when it reported the gearbox built. To run the example again, stop the worker and delete `data`.

### On a real line
Build it with `stet release -o out/matcher`, which runs the proofs and the tests first. There's no
sign-in, so listen only on the line's own network.

[The setup file](example/setup.json) gives the clearance, the places in each kind's bay, the sizes
that can be machined, and each gauge's error and the size of its master piece. All lengths are whole
microns, and **clearance = housing − shaft − spacer**. The worker reads the file as it starts, and
refuses a changed one while a station has a set. Changing or dropping a gauge counts as a failed check,
and holds even its confirmed parts. So check it just before, or its latest gearboxes become suspect.

The first start prints two warnings, and each asks you to set an environment variable:
- **Set `DATA_THERE=1` for every later start.** The worker then refuses to start if the folder has no
  data, as when its path is mistyped or its disk isn't mounted. Otherwise it would begin with an empty
  rack.
- **Set `BACKUP_SENT` to say how the data is backed up.** `stet deploy backup` writes the tool
  out/backup, which copies the data while the worker runs. Name the folder where `out/backup send` writes
  its receipt, or set it to `none` if you need no backup. Until then, every start repeats the warning.

SIGTERM stops the worker, and it carries on from the data folder after any stop. It exits with 2 for a
bad option or setup, 3 if the folder is in use, 4 if it finds [damage](#a-damaged-data-folder) as it
starts, and 1 for any other failure. This build opens any older one's data folder, but an older build
may then refuse it, with 2, so keep a copy if you might go back.

## How far a reading is trusted
A gauge is checked by measuring its master piece. The check is **good** if the gauge reads within its
error, and otherwise it has **failed**. A gauge is **trusted** from a good check until it fails one, or
the setup changes or drops it. A new gauge isn't trusted.

Each part has one of four standings:

| Standing | Meaning | Can it go into a set? |
|-|-|-|
| **unconfirmed** | A trusted gauge measured it, and hasn't been checked since | Yes |
| **pending** | The same, but that gauge had used up its [allowance](#allowances-and-drift) of readings | Not yet |
| **confirmed** | The gauge's next check was good too | Yes |
| **held** | Its reading can't be relied on, as when its gauge wasn't trusted, or failed its next check | Not until it's remeasured |

So a part may be used before its gauge's next check, since a small rack would otherwise stall. If that
check fails, a set that has the part is **stopped**, and a gearbox that has it is **suspect**.

## Requests
Gauges, stations and machinists' displays all connect to the one port. Each request is one line, and
gets `OK …` or `ERR reason` ([the reasons](src/refusal.stet)) once it's on disk.

| Request | Meaning |
|-|-|
| `CHECK gauge size` | What the gauge read for its master piece. `OK good` if the rest of the line is one whole number within its error, or `OK good drifting` if that's beyond its `warn`. `OK failed` for anything else or nothing, even a typing slip |
| `MEASURE gauge serial size` | A new part. `OK h1@H3` says where to put it, and ends with `held` or `pending` if that's its standing |
| `REMEASURE gauge serial size` | A new reading, on a trusted gauge, of a part in the rack. The reply is as for `MEASURE`. It lifts a hold, unless that ends with `held` |
| `REMOVE serial` | The part has been taken out of the rack |
| `RESTOCK serial` | [Puts back](#restocking) a part that was removed, without measuring it. The reply is as for `MEASURE` |
| `READY station`, `AWAY station` | The station wants one set, or no longer does. `READY` also turns on its own `SET` and `STOP` notices |
| `BUILT station set` | The set is now a gearbox, with the same number. `OK suspect` if it had been stopped |
| `FAILED station set` | The assembly failed, and its parts are back in their places |
| `RETURN station set` | The parts are back in their places, unassembled |
| `PASSED gearbox` | Its own clearance was measured and is right, so it isn't suspect |
| `STRIPPED gearbox` | It's been taken apart. Its parts can be `MEASURE`d in again |
| `RACK`, `SUSPECTS` | `OK n`, and then a line for each part, or each suspect gearbox and its housing |
| `GAUGES` | `OK n`, and then `name state left` for each gauge, in ASCII order. The state is `good`, `drifting` or `untrusted`. `left` is what remains of its allowance: `-` for no limit, and `0` if it's untrusted |
| `WATCH topic` | Turns on the notices for `gauges`, `stations` or `machinists` |

Requests may be streamed, and a gauge has to send its readings in the order that it took them. After
`ERR down` or no reply, reconnect and send that request again before any other, but see the
[limits](#limits-to-work-around). A request that gets `ERR damaged` had no effect, and **isn't to be
sent again**: reconnect, and go on with the next one. Neither error counts as a refusal below.

## Notices
A notice arrives as `+ notice` when it starts to hold, and `- notice` when it stops. A client that
reconnects and asks again is sent all that still hold.

| Topic | Notice | Meaning |
|-|-|-|
| stations | `SET station set parts… low..high` | Assemble these. The true clearance is in that range |
| | `STOP station set parts…` | A gauge behind this set has failed, so `RETURN` it |
| gauges | `CALIBRATE gauge` | It needs a good check before its readings are used |
| | `DUE gauge` | Check it. A reading has used the last of its allowance or left a part pending, or its `allowance` or `warn` changed while it was trusted |
| | `DRIFT gauge offset` | Its latest check was drifting. The offset is that reading less the master, as in `+2` or `-3` |
| | `REMEASURE part` | The part is held |
| | `SUSPECTS n` | That many gearboxes are suspect |
| machinists | `SHORT kind low..high n` | Any n parts of these sizes could each complete a set, with parts that would otherwise be left over. The sizes and counts allow for the least accurate gauge of that kind. Each range has one notice, and shortages of different kinds are alternatives |
| | `OUT kind` | No part of that kind is free |
| | `CLEAR part` | The rack is full and nothing fits, so take out at least one of these |

`DUE` and `DRIFT` stand until the gauge's next check, or until it's changed or dropped.

## Allowances and drift
A gauge in the setup may have either or both of these whole numbers, as in
`"bore": { "measures": "housing", "error": 3, "master": 62000, "allowance": 25, "warn": 1 }`.

| Field | Range | Meaning |
|-|-|-|
| `allowance` | 0 or more | How many readings may be used between its checks, which limits what a failed check can cost |
| `warn` | 0 to its error | How far from its master it may read without a warning |

Each good check gives the gauge its allowance afresh, or no limit if it has none. Each new part and
each accepted `REMEASURE` uses one, unless it leaves the part held. A refusal uses none, nor does a
`MEASURE` that repeats what the rack has, and only a check gives any back.

When none is left, readings are still accepted, but their parts are pending. Such a part keeps its
place and can be removed or remeasured. It's left out when judging which part is hardest to match, but
it counts as free for `OUT`, `SHORT` and `CLEAR`. When a good check confirms it, waiting stations are
fed at once.

A good check that's more than `warn` from the master is **drifting**. It confirms readings like any good
check, but gives an allowance of 0, even to a gauge that has none in the setup. The worker can't know
when a gauge is reset, so **check it both just before and just after you reset it.** Otherwise the reset
gauge would vouch for the readings that it took while it was drifting.

Adding, changing or dropping only these two fields doesn't count as changing the gauge. It takes effect
at the gauge's next check, so a trusted gauge that had no allowance has no limit until then.

## Refused readings
A reading is its gauge, serial and size, whether `MEASURE` or `REMEASURE` carries it. A well-formed one
that's refused, as when its bay is full, is remembered until it's accepted, and may be sent again later.

It's **doubtful** if its gauge has been untrusted at any time since it was first sent, even if a good
check came first. A part that's given a doubtful reading is held, even one that was free. The reading is
then forgotten, so the next `REMEASURE` lifts the hold, even with the same size.

## Restocking
`RESTOCK` puts back a part that `REMOVE` took out, however long ago, with the reading and the record of
failed assemblies that it had then. It gets the lowest empty place in its bay, counts as the newest part,
and uses no allowance. Waiting stations are fed at once. If the part is in the rack already, even at a
station, the reply gives its place and nothing changes.

It gets `ERR full` if the bay is full, and can be tried again. It gets `ERR built` for a part that's in a
gearbox, and `ERR no_part` for any other serial, such as a stripped gearbox's part or one that an older
build removed. A removed part is in no listing or notice. `MEASURE` can still bring it in as a new part,
and its old reading is then forgotten.

It comes back with the standing that it had, except in these cases, of which the first that fits applies:

| While it was out | It was | It comes back |
|-|-|-|
| A reading with another size was refused | anything | held |
| Its gauge was changed or dropped | anything | held |
| Its gauge's next check failed | unconfirmed or pending | held |
| Its gauge's next check was good | unconfirmed or pending | confirmed |

The first row covers any well-formed reading with the part's serial, whichever gauge it names, and even
if the same line was refused before.

## Limits to work around
### Connections and starts
- A request that gets `ERR down` usually has no effect. So a failed check stops nothing, and the gauge's
  parts can still be released, until it's sent again. But if the disk refuses both to sync the request
  and to truncate it away, any such request can take effect at a restart.
- A device that hangs up without reading its replies can lose its later lines, so read them all first.
- A line that's over 1,024 bytes or isn't UTF-8 closes the connection, and isn't carried out.
- A start that can't listen has still taken up its setup. If that changed a gauge, going back to the old
  setup doesn't restore its trust or free its parts.

### Gauges
The worker can't tell a repeated line from a fresh reading, since requests aren't numbered.
- Wait for the reply to a `CHECK`. If the network lost that reply, the repeated check would confirm the
  parts that were sent after it.
- If a `REMEASURE` gets no reply and its gauge has been untrusted since the reading was taken, measure
  the part afresh. If the lost reply ended with `held`, the same line would free it.
- A `REMEASURE` that's sent again after its reply was lost uses the allowance again.
- A held part that's removed is free again if its old `MEASURE` is repeated on a trusted gauge.
- A true remeasurement that happens to match a doubtful reading leaves the part held, and costs one more.

It also can't act on a line that it never took in.
- It can't know the age of a reading that it was never sent, or that got `ERR down` or `ERR damaged`.
  After a failed check, drop any such readings and measure those parts afresh.
- A `CHECK` fails no gauge if its name is missing or malformed (`ERR bad`) or isn't in the setup
  (`ERR no_gauge`).

### Stations and the rack
- A set has exactly one spacer.
- A failed check can come too late. Return the sets that get `STOP`, deal with the `SUSPECTS`, and give
  each gauge an allowance to keep them few.
- A `READY` from a station that has a set is a repeat, and is dropped. So report on the set first.
- Anyone may `RETURN` a set, which frees a dead station's parts, so first make sure that it wasn't built.
  If it was, its parts go out again, and its station's `BUILT` gets `ERR no_set`.
- A part whose bay is full gets `ERR full`, and waits at its gauge until it's sent again. `CLEAR` only
  appears once all three bays are full, so `REMOVE` a part if one bay is holding up the line.
- A station can wait with no notice on any topic, if no single part within `sizes` would help.
- `SHORT` is advice, and reserves neither parts nor places. A part that it asks for can get `ERR full`,
  or go into another set than the one that it was meant for, so fewer sets may be made.

### A large rack
The search tries every three free parts, so it suits a small rack.
- With 100 places in each bay, choosing a set takes about 5 ms, and a forecast of shortages about 0.1 s.
  That grows steeply: a forecast takes about 4 s with 200 places, and over a minute with 400.
- A station that watches `machinists` hears `STOP` late, since it waits for that forecast. So give the
  displays connections of their own.
- Feeding many stations holds up a check. In one trial, a check waited 7.5 s while 40 stations were fed
  from 400 places in each bay.

The number of gearboxes doesn't slow a check. But after one fails, the notices for gauges take about a
second more for each million gearboxes that it made suspect, until later requests have tidied their
records.

### A damaged data folder
- A start doesn't read every record, so the worker can start on a damaged folder. A request that needs
  a damaged record then gets `ERR damaged`, which closes the connection, and the log says that the
  data folder is damaged. Other requests go on. A `CHECK` needs no such record.
- The store can't merge a damaged file, so in the end, requests that add a record, such as `BUILT` and
  `REMOVE`, get `ERR down`. In one trial that came after 1.4 million more removals, and checks still
  worked. So stop the worker soon, and put back a good copy of that `.table` file.
- A journal that's been cut short after a crash can pass for an unfinished write, and the worker then
  starts without its latest changes.

## What's proved
These hold of the saved state, for any order of requests and changes of setup, from an empty data folder
on. The proofs take the store's word for what its tables do.

- **Sets.** Every released set is within the clearance, even if each reading is off by its gauge's whole
  error. No part is in two sets, no held or pending part is released, and no set number is used twice.
- **Places.** A new part from a known gauge is accepted if its bay has room. It has its place to itself
  until it's removed or built.
- **Checks.** Only a gauge's own good check makes it trusted, or confirms its readings. A failed check
  holds every part that the gauge has measured since its last good one, and any that it measures before
  its next. Changing or dropping a gauge holds all its parts.
- **Holds.** While a part is in the rack, only remeasuring it on a trusted gauge lifts its hold, and a
  doubtful reading never does. If the part isn't at a station, sending that line twice is always enough.
- **Allowances.** Parts become pending, and gauges due or drifting, exactly as this page says. A failed
  check stops or makes suspect no more sets and gearboxes, taken together, than the allowance that the
  gauge's previous check gave it.
- **Restocking.** A removed part can be restocked whenever its bay has room. It comes back with its old
  reading and record of failures, and the standing that the table above gives.
- **Gearboxes.** A part that's in a gearbox is nowhere else until that's stripped. A gearbox becomes
  suspect exactly when it's built with a held part, or when a gauge that has yet to confirm one of its
  readings fails a check, is changed or is dropped. It stays so until it's passed or stripped, and one
  that has passed never becomes suspect again.
- **Stations.** No station waits in the line while three free parts fit, unless they're on record as
  having failed together. Sets go to the front of the line first.
- **Shortages.** Each part that a `SHORT` asks for would fit two leftover parts of its own. No range
  comes twice, and no two leftovers go uncounted if one more part within `sizes`, read on the least
  accurate gauge of its kind, could complete them.

## What's only tested
The tests cover these, and the proofs don't.

- The setup and the requests are read correctly, and the replies, listings and notices are written
  correctly. That includes a `SET`'s range, the list and count of suspects, and a refusal's reason.
- What was answered survives crashes, power cuts and disk faults, and `ERR damaged` changes nothing.
- Awkward parts go first, parts that failed together stay apart, and measuring a part clears its record
  of failures.
- No request panics. The rack checks each set that the matcher chooses, and a bad one would panic and
  save nothing.
- `READY`, `AWAY`, `RETURN` and `FAILED` act on the right station and set. So a station gets into the
  line, keeps its turn, and keeps its set until it reports.
- A valid `REMOVE` is accepted, and a restocked part gets the lowest place and counts as the newest.
- The right parts count as left over, a `SHORT`'s range is as wide as it should be, and `OUT` and `CLEAR`
  appear when they should.

## Finding your way around
[NOTES.md](NOTES.md) has the rules that must always hold, and a few smaller ones that aren't on this page.
Run the proofs with `stet prove --thorough`, and the tests with `stet test --thorough --scripts`.

| Where | What's there |
|-|-|
| src/main.stet, src/talk.stet, src/protocol.stet | Starting up, serving a connection, and parsing its lines |
| src/commands.stet, src/promises.stet | What each request does, and what's proved of it |
| src/state.stet, src/rack.stet | All that's saved, and the rack with its rules |
| src/periods.stet | How a check reaches gearboxes and removed parts without visiting them |
| src/matching.stet, src/shortage.stet | Choosing a set, and advising the machinists |
| src/check_cost.stet, src/hold_lifting.stet | Two proofs that span several requests |
| src/model/ | Random shifts, in which a plain model judges every reply and notice |
| src/scenes/ | Tests of the whole worker, through races, crashes, disk faults and damage |
| test/ | Scripts that run the built program, including the example above |
| slow/ | Scripts that fail a gauge under 500,000 gearboxes, and damage a long-used folder |

The slow scripts take minutes, so run them by hand, as in
`TMPDIR=/dev/shm PROGRAM=out/matcher PORT=7000 slow/unchecked.py`.
