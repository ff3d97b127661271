# Reviews

## 2027-01-09, at f31644e
Two small bugs. Neither releases a bad set or loses a part. The inputs use example/setup.json and an
empty data folder, and begin with `CHECK bore 62000`, `CHECK length 60000` and `CHECK shim 2000`.

### Bugs
**1. Machinists can be asked for half the parts that are short.**
- Input: `WATCH machinists`. Then `MEASURE length s1 60000`, and the same for s2 to s6. Then `MEASURE bore`
  for h1 to h6, at 62012, 61994, 61994, 61994, 62000 and 61994.
- Right answer: `SHORT` notices that add up to 6 spacers. After h5 they add up to 5 (`1940..1946 3` and
  `1940..1952 2`), and h6 adds a pair that needs one more. Six spacers of 1943 do then make six sets.
- What it did: h6 brings only `- SHORT spacer 1940..1952 2`, as if that need had been met, though no
  spacer has come. Just `SHORT spacer 1940..1946 3` stands, for a new client too.

**2. A request that got `ERR down` can take effect after a restart.**
- Input: make the disk refuse both syncs and truncation, with
  `strace -f -p PID -e inject=fsync,fdatasync,ftruncate:error=EIO`. Send `CHECK bore 1`, which gets
  `ERR down`. Kill the worker, start it on a working disk, and send `GAUGES`.
- Right answer: `bore good -`. README.md and NOTES.md both say that such a check has no effect until
  it's sent again.
- What it did: `bore good -` before the restart, and `bore untrusted 0` after it. In the same way,
  `RESTOCK h1` of a removed part got `ERR down`, and h1 was in the rack after the restart. With only the
  syncs failing, neither took effect. A client that sends the request again, as README.md says to, is
  unharmed by either.

### Gaps for the owner to decide
I saw each of these. All are allowed by the ticket, README.md or NOTES.md, and all could hurt. Those that
name h1 first measure in h1 at 62000, s1 at 59960 and p1 at 1980.

1. **`RESTOCK` uses an old size even when a newer one was sent.** Remove h1 and rework it, and fill its bay.
   `MEASURE bore h1 62040` gets `ERR full`. Make room, and `RESTOCK h1` brings it back as 62000. It's
   released as `52..68`, when its latest reading gives 92..108 and the limit is 80. Should such a part come
   back held?
2. **A journal that's cut short after a crash loses a failed check.** Kill the worker after `CHECK bore 1`,
   and cut the last 50 bytes of text from data/state.1. It starts, with bore good again.
3. **A failed check that can't be read or saved stops nothing.** After `CHECK bore 62009µm` in Latin-1
   (`ERR unknown`) and `CHECK Bore 1` (`ERR no_gauge`), h1 is still released. After `ERR down`, bore is
   still good.
4. **A repeated line counts as a fresh one.** A good `CHECK` that's sent again confirms the parts that were
   measured in between. A doubtful `REMEASURE` frees its part the second time. And a held h1 that's removed
   is free again once its gauge is good and its old `MEASURE` is repeated.
5. **Anyone can `RETURN` a set that's being built.** Its parts went to a second station, and the first
   one's `BUILT` got `ERR no_set`.
6. **A restocked part can make a gearbox suspect needlessly** (NOTES.md's question 2): `REMOVE h1`, a good
   check, `RESTOCK h1`, build it, and a failed check.
7. **One full bay can stall the line with no `CLEAR`.** With the housings' bay full of misfits, `SHORT` asks
   for a housing, and that housing gets `ERR full`.
8. **A station that also watches `machinists` hears `STOP` late:** after 0.2 s with 100 places in each bay,
   and 3 s with 200. With the displays on other connections, it took under 0.04 s.

### What else I tried, and found right
- 180,000 random steps against a model written for this review, with six gauges, allowances, drift and
  restocking, and 2,700 restarts, many with a changed setup. It compared every reply, listing, choice of
  set, and notice for gauges and stations.
- Eight callers restocking and measuring one part at once, and 25 kills while four callers were busy.
  All 4,628 parts came back with their readings.
- Half-sent lines, odd spaces, digits and names, numbers at their limits, and misspelt or extreme setups.
- The data folder in use through a link, deleted or replaced while in use, and each of its files cut,
  altered or missing.
- 900 waiting stations, and a failed check over 100,000 gearboxes (0.3 s).

I didn't try a full disk or a real power cut.
