# Gearbox part matcher
A worker that matches measured housings, shafts and spacers into gearboxes, from a small rack that
keeps filling. Gauges, assembly stations and machinists' displays connect to it at the same time.
It uses the parts that are hardest to match first, asks for remeasurement when a gauge drifts, frees
the parts of failed assemblies, and says which sizes are running short.

## Running it
    stet release -o out/matcher
    out/matcher --setup example/setup.json --data data --listen 127.0.0.1:7000

Then, in another bash shell, play three gauges and a station:

    exec 3<>/dev/tcp/127.0.0.1/7000
    printf '%s\n' 'CHECK bore 62001' 'CHECK length 60000' 'CHECK shim 1999' \
      'MEASURE bore h1 62000' 'MEASURE length s1 59960' 'WATCH machinists' \
      'MEASURE shim p1 1980' 'READY east' 'CHECK length 60009' >&3
    timeout 1 cat <&3

Among the lines that come back are `+ SHORT spacer 1968..1992 1`, then
`+ SET east 1 h1@H1 s1@S1 p1@P1 52..68`, and after the failed check `+ STOP east 1 h1@H1 s1@S1 p1@P1`.

[The setup file](example/setup.json) gives the clearance, the places in each kind's bay, the sizes
that can be machined, and each gauge's error and the size of its master piece. All lengths are whole
microns, and **clearance = housing − shaft − spacer**. There's no sign-in, so listen only on the
line's own network. SIGTERM stops the worker, and it carries on from the data folder after any stop.
It exits with 2 for a bad option or setup, 3 if the folder is in use, and 4 if it's damaged.

## Requests
Each is one line, and gets `OK …` or `ERR reason` ([the reasons](src/refusal.stet)) once it's on
disk. `h1@H3` means the part with serial h1, in place 3 of the housings' bay. Shafts are in S, and
spacers in P.

| Request | Meaning |
|-|-|
| `CHECK gauge size` | What the gauge read for its master piece. `OK good`, or `OK failed` if that's beyond its error |
| `MEASURE gauge serial size` | A new part. `OK h1@H3` says where to put it, and ends with `held` if the gauge isn't good |
| `REMEASURE gauge serial size` | A new reading, on a good gauge, of a part in the rack. It lifts a hold |
| `REMOVE serial` | The part has been taken out of the rack |
| `READY station`, `AWAY station` | The station wants one set, or no longer does. `READY` also turns on its own `SET` and `STOP` notices |
| `BUILT station set` | The set is now a gearbox, with the same number. `OK suspect` if it had been stopped |
| `FAILED station set` | The assembly failed, and its parts are back in their places |
| `RETURN station set` | The parts are back in their places, unassembled |
| `PASSED gearbox` | Its own clearance was measured and is right, so it isn't suspect |
| `STRIPPED gearbox` | It's been taken apart. Its parts can be `MEASURE`d in again |
| `RACK`, `SUSPECTS` | `OK n`, and then a line for each part, or each suspect gearbox and its housing |
| `WATCH topic` | Turns on the notices for `gauges`, `stations` or `machinists` |

After `ERR down` or no reply, reconnect and send that request again before any other. A gauge has to
send its readings in the order that it took them. So if a part got `ERR full` and the gauge has been
checked since, measure the part again.

## Notices
A notice arrives as `+ notice` when it starts to hold, and `- notice` when it stops. A client that
reconnects and asks again is sent all that still hold.

| Topic | Notice | Meaning |
|-|-|-|
| stations | `SET station set parts… low..high` | Assemble these. The true clearance is in that range |
| | `STOP station set parts…` | A gauge behind this set has failed, so `RETURN` it |
| gauges | `CALIBRATE gauge` | It needs a good check before its readings are used |
| | `REMEASURE part` | The part is held |
| | `SUSPECTS n` | That many gearboxes were built on a failed gauge's readings |
| machinists | `SHORT kind low..high n` | Any n parts of these sizes could each complete a set, with parts that would otherwise be left over. The matcher may pair them differently, and make fewer. Shortages of different kinds are alternatives |
| | `OUT kind` | No part of that kind is free |
| | `CLEAR part` | The rack is full and nothing fits, so take out at least one of these |

## What's proved
These are about the rack that the worker keeps (src/rack.stet), for any order of requests.
- Every released set is within the clearance, for all true sizes within the gauges' errors of the
  readings.
- No part is in two sets at stations, and a set stays as it is until it's reported on.
- A check fails exactly when it's beyond the gauge's error. That holds every part that the gauge has
  measured since its last good check, and any that it measures before its next good one. No held
  part is released, and only remeasuring it on a good gauge lifts the hold.
- No two parts have the same place, and a failed assembly's parts keep theirs.

It's also proved that the sizes worked out to complete a pair of leftover parts are exactly those
that fit and can be machined. Choosing the pairs and merging their sizes is only tested.

The rest is only tested. That includes that a set is found whenever there is one, that awkward parts
go first and stations in turn, that a built gearbox's parts can't return, the list of suspects, the
text of replies and notices, and surviving crashes and power cuts. The matcher's choice isn't
trusted: the rack checks each set on every release.

The search tries every three free parts, so it suits a small rack. With 100 places in each bay,
choosing a set takes about 5 ms, and a forecast of shortages about 0.1 s.
