# Reviews

## 2027-01-09, at f31644e
Two small bugs. Neither releases a bad set or loses a part. The inputs use example/setup.json and an
empty data folder, and begin with `CHECK bore 62000`, `CHECK length 60000` and `CHECK shim 2000`.

### Bugs
**1. Machinists can be asked for half the parts that are short.**
- Input: `WATCH machinists`. Then `MEASURE length s1 60000`, and the same for s2 to s6. Then `MEASURE bore`
  for h1 to h6, at 62012, 61994, 61994, 61994, 62000 and 61994.
- Right answer: `SHORT` notices that add up to 6 spacers. After h5 they add up to 5 (`1940..1946 3` and
  `1940..1952 2`), and h6 adds a pair that needs one more. Six spacers of 1943 do then make six sets.
- What it did: h6 brings only `- SHORT spacer 1940..1952 2`, as if that need had been met, though no
  spacer has come. Just `SHORT spacer 1940..1946 3` stands, for a new client too.

**2. A request that got `ERR down` can take effect after a restart.**
- Input: make the disk refuse both syncs and truncation, with
  `strace -f -p PID -e inject=fsync,fdatasync,ftruncate:error=EIO`. Send `CHECK bore 1`, which gets
  `ERR down`. Kill the worker, start it on a working disk, and send `GAUGES`.
- Right answer: `bore good -`. README.md and NOTES.md both say that such a check has no effect until
  it's sent again.
- What it did: `bore good -` before the restart, and `bore untrusted 0` after it. In the same way,
  `RESTOCK h1` of a removed part got `ERR down`, and h1 was in the rack after the restart. With only the
  syncs failing, neither took effect. A client that sends the request again, as README.md says to, is
  unharmed by either.

### Gaps for the owner to decide
I saw each of these. All are allowed by the ticket, README.md or NOTES.md, and all could hurt. Those that
name h1 first measure in h1 at 62000, s1 at 59960 and p1 at 1980.

1. **`RESTOCK` uses an old size even when a newer one was sent.** Remove h1 and rework it, and fill its bay.
   `MEASURE bore h1 62040` gets `ERR full`. Make room, and `RESTOCK h1` brings it back as 62000. It's
   released as `52..68`, when its latest reading gives 92..108 and the limit is 80. Should such a part come
   back held?
2. **A journal that's cut short after a crash loses a failed check.** Kill the worker after `CHECK bore 1`,
   and cut the last 50 bytes of text from data/state.1. It starts, with bore good again.
3. **A failed check that can't be read or saved stops nothing.** After `CHECK bore 62009µm` in Latin-1
   (`ERR unknown`) and `CHECK Bore 1` (`ERR no_gauge`), h1 is still released. After `ERR down`, bore is
   still good.
4. **A repeated line counts as a fresh one.** A good `CHECK` that's sent again confirms the parts that were
   measured in between. A doubtful `REMEASURE` frees its part the second time. And a held h1 that's removed
   is free again once its gauge is good and its old `MEASURE` is repeated.
5. **Anyone can `RETURN` a set that's being built.** Its parts went to a second station, and the first
   one's `BUILT` got `ERR no_set`.
6. **A restocked part can make a gearbox suspect needlessly** (NOTES.md's question 2): `REMOVE h1`, a good
   check, `RESTOCK h1`, build it, and a failed check.
7. **One full bay can stall the line with no `CLEAR`.** With the housings' bay full of misfits, `SHORT` asks
   for a housing, and that housing gets `ERR full`.
8. **A station that also watches `machinists` hears `STOP` late:** after 0.2 s with 100 places in each bay,
   and 3 s with 200. With the displays on other connections, it took under 0.04 s.

### What else I tried, and found right
- 180,000 random steps against a model written for this review, with six gauges, allowances, drift and
  restocking, and 2,700 restarts, many with a changed setup. It compared every reply, listing, choice of
  set, and notice for gauges and stations.
- Eight callers restocking and measuring one part at once, and 25 kills while four callers were busy.
  All 4,628 parts came back with their readings.
- Half-sent lines, odd spaces, digits and names, numbers at their limits, and misspelt or extreme setups.
- The data folder in use through a link, deleted or replaced while in use, and each of its files cut,
  altered or missing.
- 900 waiting stations, and a failed check over 100,000 gearboxes (0.3 s).

I didn't try a full disk or a real power cut.

## 2027-01-09, at 15db5ef
A second look at the same code, so the bugs and gaps above still stand. Two more bugs, and both need a
data folder that has been in use for a long time. The inputs begin as above.

### Bugs
**1. A gauge that has gone unchecked for long enough can't be failed, and its parts are still released.**
It takes millions of gearboxes, or about half a million with the longest names, so it's unlikely. But
it's within the stated limits, and a gauge with no `allowance` is never called for a check.
- Input: build 2,500,000 gearboxes with no further check. For each N, send `MEASURE bore hN 62000`,
  `MEASURE length sN 59960`, `MEASURE shim pN 1980`, `READY east` and `BUILT east N`, with the serials
  padded to 12 characters. Measure in hx, sx and px at the same sizes. Send `CHECK bore 1`, and then
  `READY east`.
- Right answer: `OK failed`, with hx held, the gearboxes suspect, and no set. That's SPEC.md's rule for a
  failed gauge, and NOTES.md's rules 3, 8 and 11. The disk and memory had plenty of room.
- What it did: `ERR down` after 6 s, and the same when it was sent again, as README.md says to do. The log
  has `a change can write at most 67108864 bytes`. `GAUGES` lists `bore good -`, `SUSPECTS` is empty, and
  east gets `SET east 2500001 hx@H1 sx@S1 px@P1 52..68`. Starting with bore's `error` changed exits with 1
  for the same reason. A good check is still accepted, and leaves no gearbox suspect.
- The check worked with 2,000,000 gearboxes resting on the gauge, and not with 2,250,000. With gauge names
  and serials of 64 characters, it worked with 450,000, and not with 500,000.

**2. The worker starts on a damaged data folder, and some requests then panic every time.**
- Input: build 129,000 gearboxes as above, without the padding. After each, send `MEASURE length rN 50000`
  (I varied the size) and `REMOVE rN`, and check the gauges after every 100. data/store then has three
  `.table` files; the first came at about 43,000. Stop the worker, invert the byte that's 60% of the way
  through the oldest, and start it. Send `RESTOCK` for each of the built parts.
- Right answer: exit code 4, which README.md gives for a damaged folder, or at least an `ERR` reply.
- What it did: it started, and logged nothing about damage. For 89 serials, such as s1882, the connection
  was reset with no reply, and the log has `Panic … with code damaged_row`. So did
  `MEASURE length s188359 59960`, a new part that the undamaged folder accepts. Resending and restarting
  made no difference. A gauge that follows README.md, and resends that line before any other, never gets
  to its next reading or check. Which serials are hit may differ from folder to folder.
- I saw no wrong answer, and the other requests still worked 700,000 gearboxes later. A table file that's
  missing, cut short or altered near its end does give exit code 4.

### More gaps for the owner to decide
I saw each of these, and none breaks a stated rule.

1. **A start that fails still takes up its setup.** Misspell bore as `Bore`, and start while the port is
   in use. It exits with 1, saying only that it can't listen. Back on the right setup, bore is untrusted,
   its parts are held, and a gearbox built since its last check is suspect.
2. **A `READY` that comes just before `BUILT` gets `OK`, and is dropped.** After `READY east`, `READY east`
   and `BUILT east 1`, east gets nothing, though the rack has a set. It counts as a repeat, and README.md
   doesn't tell stations to report first.
3. **A station can wait with no notice on any topic.** With h1 at 62000, s1 at 59800 and p1 at 1900, no
   single part within `sizes` would help, so there's no `SHORT`, `OUT` or `CLEAR`.
4. **A device that hangs up without reading its replies loses its later lines.** After three good checks
   of length, `CHECK bore 1` and a close, bore was still good, 30 times out of 30. If the device only
   shuts its sending side, every line is run.
5. **In a very large rack, feeding stations holds up a failed check.** With 400 pending parts in each bay
   and 40 stations waiting, a `CHECK bore 1` waited 7.5 s behind the good check that freed them.

### What else I tried, and found right
- Data folders from four older builds (d9e0f33, abffbbb, 461842a and 4d1f895), after a kill and after
  SIGTERM. The rack, sets and gearboxes carried over, and a refused attempt to go back did no harm. An
  older build does start after just `REMOVE h1` and `RESTOCK h1`, though README.md says it won't. Nothing
  is lost by that.
- 60,000 random steps on 400 small racks, judging `OUT`, `SHORT` and `CLEAR` by brute force, and comparing
  a new client's notices with an old one's. I didn't judge whether a `SHORT`'s count is complete.
- 20 kills, 14 of them while the table files or the journal were being rewritten. All 802,238 removed
  parts came back with their readings.
- Syncs, writes and truncation that fail for a while, with `EIO` or `ENOSPC` injected. The worker recovered
  by itself each time. I still didn't try a disk that's really full, or a real power cut.
- Requests from a client that's watching a busy line, and a setup with its gauges reordered while a set
  is out.
