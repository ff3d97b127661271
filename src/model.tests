// Plays long random shifts against a plain model of the line, which is written from the spec. It
// sees only requests, replies and notices, and tells time by counting requests.
import random
import ./commands
import ./helpers { new_line, send, small_setup }
import ./notices
import ./rack { Obstacle }
import ./setup { Bay, Gauge, Kind, Limits, Name, Setup }
import ./state { State }

data Piece {
  kind: Kind,
  place: Int,
  gauge: Name,
  size: Int,
  // This only tells a repeated reading from a new one. A fit is judged by the gauge's error now.
  error_then: Int,
  measured_at: Int,
  is_held: Bool,
  is_over_allowance: Bool,
  failures: List<Int> = [],
}

data Refused { gauge: Name, serial: Text, size: Int }
data Job { number: Int, serials: List<Text> }
data Gearbox { station: Text, pieces: Map<Text, Piece>, has_passed: Bool = false }

fn Gearbox.is_suspect(self) -> Bool { not @has_passed and @pieces.any((_, piece) => piece.is_held) }

type Model {
  now: Int = 0,
  setup: Setup = small_setup(),
  has_allowances: Bool,  // Whether this shift's setups have `allowance` and `warn`.
  has_restocks: Bool,    // Whether this shift often removes parts, and puts them back.
  last_good_check: Map<Name, Int> = Map(),
  // What each gauge's last good check allowed it, if that was limited, and its readings since then.
  allowed: Map<Name, Int> = Map(),
  reading_counts: Map<Name, Int> = Map(),
  due: Set<Name> = Set(),
  offsets: Map<Name, Text> = Map(),  // Only the drifting gauges have one.
  failed_gauges: Set<Name> = Set(),
  pieces: Map<Text, Piece> = Map(),
  removed: Map<Text, Piece> = Map(),
  removed_unconfirmed: Set<Text> = Set(),  // The ones that were unconfirmed when last removed.
  // The readings that were refused, and whether their gauge has been untrusted at any time since.
  refused: Map<Refused, Bool> = Map(),
  jobs: Map<Text, Job> = Map(),
  waiting: List<Text> = [],
  gearboxes: Map<Int, Gearbox> = Map(),
  stripped_serials: List<Text> = [],
  set_count: Int = 0,
  built_count: Int = 0,
  // What has happened, so that a test can tell whether it tried everything.
  seen: Set<Text> = Set(),
}

// This doesn't call Setup.bay, which the code and its claims already share.
fn bay(line_setup: Setup, kind: Kind) -> Bay {
  [line_setup.housing, line_setup.shaft, line_setup.spacer][Int(kind)]
}

fn Model.is_at_station(self, serial: Str) -> Bool { @jobs.any((_, job) => job.serials.has(serial)) }

fn Model.awaits_check(self, piece: Piece) -> Bool {
  not piece.is_held and piece.measured_at > (@last_good_check.get(piece.gauge) else 0)
}

fn Model.is_pending(self, piece: Piece) -> Bool { piece.is_over_allowance and @awaits_check(piece) }

fn Model.has_pending(self, gauge: Name) -> Bool {
  @pieces.any((_, piece) => piece.gauge == gauge and @is_pending(piece))
}

// Counts a reading that doesn't leave its part held, and returns whether it's one too many.
fn Model.count_reading(edit self, gauge: Name) -> Bool {
  @reading_counts.increment(gauge)
  allowed = @allowed.get(gauge) else return false
  if @reading_counts[gauge] >= allowed { @due.add(gauge) }
  @reading_counts[gauge] > allowed
}

fn Model.label(self, serial: Str) -> Text {
  "{serial}@{@pieces[serial].kind.letter}{@pieces[serial].place}"
}

fn Model.check(edit self, edit state: State, name: Name, size: Int) {
  reply = send(edit state, "CHECK {name} {size}")
  gauge = @setup.gauges.get(name) else {
    expect reply == "ERR no_gauge"
    return
  }

  if gauge.master - gauge.error <= size <= gauge.master + gauge.error {
    is_drifting =
      gauge.warn is some(warn) and not (gauge.master - warn <= size <= gauge.master + warn)
    expect reply == if is_drifting { "OK good drifting" } else { "OK good" }
    if @has_pending(name) { @seen.add("a check confirmed a pending part") }
    @failed_gauges.swap_remove(name)
    @last_good_check[name] = @now
    @reading_counts[name] = 0
    @due.swap_remove(name)
    @allowed.swap_remove(name)
    if gauge.allowance is some(allowance) { @allowed[name] = allowance }
    @offsets.swap_remove(name)
    if is_drifting {
      @allowed[name] = 0
      @offsets[name] = if size < gauge.master {
        "-{gauge.master - size}"
      } else {
        "+{size - gauge.master}"
      }

      if gauge.allowance is none { @seen.add("a gauge with no allowance drifted") }
    }
  } else {
    expect reply == "OK failed"
    @fail_check(name)
  }
}

// The sets that have been stopped, and the gearboxes that are suspect.
fn Model.damage(self) -> Int {
  @jobs.count((_, job) => job.serials.any(serial => @pieces[serial].is_held)) + @suspects().size
}

fn Model.fail_check(edit self, gauge: Name) {
  damage = @damage()
  @fail_gauge(gauge)
  allowed = @allowed.get(gauge) else return
  expect @damage() - damage <= allowed
  if @damage() - damage == allowed and allowed > 0 {
    @seen.add("a failed check cost its whole allowance")
  }
}

// The gauge sends something other than one whole number for its check.
fn Model.report_fault(edit self, edit state: State, name: Name, fault: Str) {
  expect send(edit state, "CHECK {name} {fault}")
    == if @setup.gauges.has(name) { "OK failed" } else { "ERR no_gauge" }
  suspect_count = @suspects().size
  @fail_check(name)
  if @suspects().size > suspect_count { @seen.add("a reported fault made a suspect") }
}

fn Model.fail_gauge(edit self, gauge: Name) {
  if @has_pending(gauge) { @seen.add("a pending part was held") }
  @failed_gauges.add(gauge)
  @due.swap_remove(gauge)
  @offsets.swap_remove(gauge)
  since = @last_good_check.get(gauge) else 0
  hold(edit @pieces, gauge, since)
  hold(edit @removed, gauge, since)
  for _, edit gearbox in @gearboxes { hold(edit gearbox.pieces, gauge, since) }
  for reading, edit is_doubtful in @refused {
    if reading.gauge == gauge { is_doubtful = true }
  }
}

fn hold(edit pieces: Map<Text, Piece>, gauge: Name, since: Int) {
  for _, edit piece in pieces {
    if piece.gauge == gauge and piece.measured_at > since { piece.is_held = true }
  }
}

// Returns the reply, and whether the gauge has been untrusted since the reading was first sent, by
// either request.
fn Model.send_reading(edit self, edit state: State, verb: Str, reading: Refused) -> (Text, Bool) {
  reply = send(edit state, "{verb} {reading.gauge} {reading.serial} {reading.size}")
  is_held = @failed_gauges.has(reading.gauge) or @refused.get(reading) == true
  if reply.starts_with("OK") {
    @refused.swap_remove(reading)
  } else {
    @doubt_removed(reading)
    @refused[reading] = is_held
  }

  (reply, is_held)
}

// A part that's out may have been reworked, if a refused reading gives it another size.
fn Model.doubt_removed(edit self, reading: Refused) {
  edit piece = @removed.get(reading.serial) else return
  if piece.is_held { return }
  piece.is_held = piece.size != reading.size
  if @has_restocks {
    line = if @refused.has(reading) { "a repeated line" } else { "a new line" }
    @seen.add("{line} {if piece.is_held { "held" } else { "didn't hold" }} a removed part")
  }
}

fn Model.measure(edit self, edit state: State, name: Name, serial: Str, size: Int) {
  (reply, is_held) = @send_reading(edit state, "MEASURE", Refused { gauge: name, serial, size })
  if @gearboxes.any((_, gearbox) => gearbox.pieces.has(serial)) {
    expect reply == "ERR built"
    @seen.add("a built part was refused")
    return
  }

  gauge = @setup.gauges.get(name) else {
    expect reply == "ERR no_gauge"
    return
  }

  if @pieces.get(serial) is some(known) {
    is_repeat = known.gauge == name and known.size == size and known.error_then == gauge.error
    expect reply == if is_repeat { @placed(serial) } else { "ERR in_rack" }
    return
  }

  kind = gauge.measures
  place = @lowest_empty_place(kind) else {
    expect reply == "ERR full"
    return
  }

  if is_held and not @failed_gauges.has(name) { @seen.add("a refused reading outlasted a failure") }
  is_over_allowance = not is_held and @count_reading(name)
  @pieces[serial] = Piece {
    kind,
    place,
    gauge: name,
    size,
    error_then: gauge.error,
    measured_at: @now,
    is_held,
    is_over_allowance,
  }

  expect reply == @placed(serial)
  if @stripped_serials.has(serial) { @seen.add("a stripped part came back") }
  if @removed.swap_remove(serial) is not none and @has_restocks {
    @seen.add("a removed part was measured in")
  }
}

fn Model.lowest_empty_place(self, kind: Kind) -> Int? {
  taken = @pieces.values().filter(piece => piece.kind == kind).map(piece => piece.place)
  List.filled_by(bay(@setup, kind).places, i => i + 1).first_where(n => not taken.has(n))
}

fn Model.placed(self, serial: Str) -> Text {
  piece = @pieces[serial]
  ending = if piece.is_held { " held" } else if @is_pending(piece) { " pending" } else { "" }
  "OK {@label(serial)}{ending}"
}

fn Model.remeasure(edit self, edit state: State, name: Name, serial: Str, size: Int) {
  reading = Refused { gauge: name, serial, size }
  was_refused = @refused.has(reading)
  (reply, is_held) = @send_reading(edit state, "REMEASURE", reading)
  if not @setup.gauges.has(name) {
    expect reply == "ERR no_gauge"
  } else if not @pieces.has(serial) {
    expect reply == "ERR no_part"
  } else if @pieces[serial].kind != @setup.gauges[name].measures {
    expect reply == "ERR wrong_kind"
  } else if @failed_gauges.has(name) {
    expect reply == "ERR unchecked"
  } else if @is_at_station(serial) {
    expect reply == "ERR in_set"
  } else {
    (kind, place, error_then) =
      (@pieces[serial].kind, @pieces[serial].place, @setup.gauges[name].error)
    is_over_allowance = not is_held and @count_reading(name)
    if is_over_allowance and @pieces[serial].is_held { @seen.add("a held part became pending") }
    @pieces[serial] = Piece {
      kind,
      place,
      gauge: name,
      size,
      error_then,
      measured_at: @now,
      is_held,
      is_over_allowance,
    }

    expect reply == @placed(serial)
    if was_refused {
      @seen.add("a refused reading {if is_held { "held" } else { "freed" }} a remeasured part")
    }
  }
}

fn Model.remove(edit self, edit state: State, serial: Str) {
  reply = send(edit state, "REMOVE {serial}")
  if @is_at_station(serial) {
    expect reply == "ERR in_set"
  } else {
    expect reply == if @pieces.has(serial) { "OK" } else { "ERR no_part" }
    piece = @pieces.get(serial) else return
    @removed[serial] = piece
    @removed_unconfirmed.swap_remove(serial)
    if @awaits_check(piece) and not @is_pending(piece) { @removed_unconfirmed.add(serial) }
    @pieces.retain((other, _) => other != serial)
  }
}

fn Model.restock(edit self, edit state: State, serial: Str) {
  reply = send(edit state, "RESTOCK {serial}")
  if @pieces.has(serial) {
    expect reply == @placed(serial)
    if @is_at_station(serial) { @seen.add("a part at a station was restocked") }
    return
  }

  if @gearboxes.any((_, gearbox) => gearbox.pieces.has(serial)) {
    expect reply == "ERR built"
    @seen.add("a built part wasn't restocked")
    return
  }

  piece = @removed.get(serial) else {
    expect reply == "ERR no_part"
    if @stripped_serials.has(serial) { @seen.add("a stripped part wasn't restocked") }
    return
  }

  place = @lowest_empty_place(piece.kind) else {
    expect reply == "ERR full"
    @seen.add("a full bay kept a removed part out")
    return
  }

  @pieces[serial] = Piece { ..piece, place }
  if @removed_unconfirmed.has(serial) and not @awaits_check(piece) {
    @seen.add("an unconfirmed part came back {if piece.is_held { "held" } else { "confirmed" }}")
  }

  if @is_pending(piece) { @seen.add("a part came back pending") }
  if not piece.failures.is_empty() { @seen.add("a part that had failed came back") }
  @removed.swap_remove(serial)
  expect reply == @placed(serial)
}

// Takes a part out, sends a reading of one that's out, or tries to bring back any part.
fn Model.move_part(edit self, edit state: State, edit rng: random.Rng, known: Str) {
  out = rng.choice(@removed.keys()) else known
  match rng.below(11) {
    0..=2 => @remove(edit state, known)
    3..=7 => @restock(edit state, out)
    8 => @restock(edit state, known)
    9 => if @removed.get(out)?.size is some(size) {
      @remeasure(edit state, gauge_names[rng.below(4)], out, size + rng.below(3) - 1)
    }
    else => @restock(edit state, "n{rng.below(150)}")
  }
}

// The worker is started again, with this in its setup file.
fn Model.restart(edit self, edit state: State, next: Setup) {
  if next != @setup and not @jobs.is_empty() {
    expect commands.adopt(edit state, next) fails Obstacle.set_at_station
    @seen.add("a set kept the setup from changing")
    return
  }

  if @pieces.any((_, piece) => piece.place > bay(next, piece.kind).places) {
    expect commands.adopt(edit state, next) fails Obstacle.place_in_use
    @seen.add("a part kept its bay from shrinking")
    return
  }

  commands.adopt(edit state, next)
  for name in gauge_names {
    if next.gauges.get(name) == @setup.gauges.get(name) { continue }
    if next.gauges.get(name) is some(now)
        and @setup.gauges.get(name) is some(was)
        and now == Gauge { ..was, allowance: now.allowance, warn: now.warn } {
      @seen.add("only a gauge's allowance or warn changed")
      if not @failed_gauges.has(name) { @due.add(name) }
      continue
    }

    if @pieces.any((_, piece) => piece.gauge == name and not piece.is_held) {
      @seen.add(
        if next.gauges.has(name) { "a gauge in use changed" } else { "a gauge in use was dropped" }
      )
    }

    suspect_count = @suspects().size
    @fail_gauge(name)
    hold(edit @pieces, name, 0)
    hold(edit @removed, name, 0)
    if @suspects().size > suspect_count { @seen.add("a new setup made a suspect") }
  }

  @setup = next
}

// A station with no set asks for one, and otherwise reports on the one that it has.
fn Model.work(edit self, edit state: State, station: Str, verb: Str) {
  job = @jobs.swap_remove(station) else {
    expect send(edit state, "READY {station}") == "OK"
    @waiting.push_unique(station)
    return
  }

  is_suspect = verb == "BUILT" and job.serials.any(serial => @pieces[serial].is_held)
  expect send(edit state, "{verb} {station} {job.number}")
    == if is_suspect { "OK suspect" } else { "OK" }
  if verb == "BUILT" { @built_count += 1 }
  for serial in job.serials {
    if verb == "BUILT" {
      piece = @pieces[serial]
      @pieces.retain((other, _) => other != serial)
      @gearboxes.get_or_insert(job.number, Gearbox { station, pieces: Map() }).pieces[serial] =
        piece
    } else if verb == "FAILED" {
      edit piece = @pieces[serial]
      piece.failures.push(job.number)
      if piece.failures.size > 1 { piece.is_held = true }
    }
  }
}

fn Model.leave(edit self, edit state: State, station: Str) {
  expect send(edit state, "AWAY {station}") == if @jobs.has(station) { "ERR in_set" } else { "OK" }
  if @waiting.has(station) { @seen.add("a waiting station left") }
  @waiting.retain(other => other != station)
}

// A report that's late, repeated or from the wrong station changes nothing.
fn Model.misreport(edit self, edit state: State, station: Str, verb: Str, number: Int) {
  if @jobs.get(station)?.number == number { return }
  reply = send(edit state, "{verb} {station} {number}")
  if verb == "BUILT" and @gearboxes.get(number) is some(gearbox) and gearbox.station == station {
    expect reply == if gearbox.is_suspect() { "OK suspect" } else { "OK" }
    @seen.add("a gearbox was reported twice")
  } else {
    expect reply == "ERR no_set"
  }
}

fn Model.pass(edit self, edit state: State, number: Int) {
  expect send(edit state, "PASSED {number}")
    == if @gearboxes.has(number) { "OK" } else { "ERR no_gearbox" }
  edit gearbox = @gearboxes.get(number) else return
  if gearbox.is_suspect() { @seen.add("a suspect passed") }
  gearbox.has_passed = true
}

fn Model.strip(edit self, edit state: State, number: Int) {
  expect send(edit state, "STRIPPED {number}")
    == if @gearboxes.has(number) { "OK" } else { "ERR no_gearbox" }
  gearbox = @gearboxes.swap_remove(number) else return
  if gearbox.is_suspect() { @seen.add("a suspect was stripped") }
  @stripped_serials.extend(gearbox.pieces.keys())
}

// The least and the most that a piece's true size can be.
fn Model.extremes(self, piece: Piece) -> (Int, Int) {
  error = @setup.gauges[piece.gauge].error
  (piece.size - error, piece.size + error)
}

// The least and the most clearance, from the extremes of a housing, a shaft and a spacer.
fn clearance_of(sizes: [(Int, Int)]) -> (Int, Int) {
  [h, s, p] = sizes else panic("a set has three parts")
  (h.0 - s.1 - p.1, h.1 - s.0 - p.0)
}

fn Model.clearance(self, serials: [Text]) -> (Int, Int) {
  clearance_of(serials.map(serial => @extremes(@pieces[serial])))
}

fn Model.allows(self, clearance: (Int, Int)) -> Bool {
  @setup.clearance.min <= clearance.0 and clearance.1 <= @setup.clearance.max
}

fn Model.is_free(self, serial: Str) -> Bool {
  not @pieces[serial].is_held and not @is_pending(@pieces[serial]) and not @is_at_station(serial)
}

fn Model.could_be_released(self, serials: [Text]) -> Bool {
  [h, s, p] = serials.map(serial => @pieces[serial])[..] else return false
  if not (h.kind is :housing and s.kind is :shaft and p.kind is :spacer) { return false }
  if not serials.all(serial => @is_free(serial)) { return false }
  if h.failures.any(set => s.failures.has(set) and p.failures.has(set)) { return false }
  @allows(@clearance(serials))
}

// The serials of the free pieces of one kind, with the oldest first.
fn Model.free(self, kind: Kind) -> List<Text> {
  @pieces.keys().filter(serial => @pieces[serial].kind == kind and @is_free(serial))
}

fn Model.possible_sets(self) -> List<List<Text>> {
  var sets = List<List<Text>>()
  for h in @free(:housing) {
    for s in @free(:shaft) {
      for p in @free(:spacer) {
        if @could_be_released([h, s, p]) { sets.push([h, s, p]) }
      }
    }
  }

  sets
}

fn serial_of(label: Str) -> Text { label.cut('@').0 }

// The lower this is, the sooner the set should go.
fn Model.rank(self, set: [Text]) -> (List<Int>, Int) {
  possible = @possible_sets()
  uses = set.map(serial => possible.count(other => other.has(serial))).sorted()
  older_count = set.sum(
    serial => @free(@pieces[serial].kind).find(serial) else panic("a possible set's parts are free")
  )
  (uses, older_count)
}

// Takes note of the sets that have just been released, and compares those at stations.
fn Model.read_sets(edit self, state: State) {
  lines = notices.current(state, :stations).map(line => line.words().map(word => copy word))
  for words in lines.sorted_by(words => words[2].to_int() else panic("a set has a number")) {
    (station, serials) = (words[1], words[3..6].map(label => serial_of(label)))
    if not @jobs.has(station) {
      expect @could_be_released(serials) and @waiting.remove(0) == station
      for other in @possible_sets() { expect @rank(serials) <= @rank(other) }
      @set_count += 1
      @jobs[station] = Job { number: @set_count, serials }
    }

    expect words.join(" ") == @set_notice(station)
    expect notices.current(state, :station(station)) == [@set_notice(station)]
  }

  expect lines.size == @jobs.size
}

fn Model.set_notice(self, station: Str) -> Text {
  job = @jobs[station]
  details = "{station} {job.number} {job.serials.map(serial => @label(serial)).join(" ")}"
  if job.serials.any(serial => @pieces[serial].is_held) { return "STOP {details}" }
  (least, most) = @clearance(job.serials)
  "SET {details} {least}..{most}"
}

data Short { kind: Kind, low: Int, high: Int, count: Int }

fn parse_short(line: Str) -> Short? {
  ["SHORT", kind, sizes, count] = line.words().list()[..] else return none
  (low, high) = sizes.cut_text("..")
  Short {
    kind: try Kind.from_name(kind),
    low: try low.to_int(),
    high: try (try high).to_int(),
    count: try count.to_int(),
  }
}

// The advice is about the parts that are left once every possible set has gone. So this sends them
// all to spare stations, on a copy of the line, and judges the advice by what's still free there.
// Pending parts count as free, so their gauges are checked first, with no station waiting.
fn Model.compare_advice(edit self, state: State) {
  var ahead = copy self, state_ahead = copy state
  for station in @waiting { ahead.leave(edit state_ahead, station) }
  for name, gauge in @setup.gauges {
    if @has_pending(name) { ahead.check(edit state_ahead, name, gauge.master) }
  }

  var expected = Kind.all.filter(kind => ahead.free(kind).is_empty()).map(kind => "OUT {kind.name}")
  while not ahead.possible_sets().is_empty() {
    ahead.work(edit state_ahead, "spare{ahead.set_count}", "BUILT")
    ahead.read_sets(state_ahead)
  }

  advice = notices.current(state, :machinists)
  kept_places = if @waiting.is_empty() { 0 } else { @jobs.size }
  if Kind.all.all(kind => 0 < ahead.free(kind).size == bay(@setup, kind).places - kept_places) {
    for kind in Kind.all { expected.push("CLEAR {@label(ahead.free(kind)[0])}") }
    @seen.add("the rack jammed")
  }

  expect advice.filter(line => parse_short(line) is none) == expected
  for kind in Kind.all {
    shorts = advice.filter_map(line => parse_short(line)).filter(short => short.kind == kind)
    ahead.compare_shortages(kind, shorts)
    if shorts.any(short => short.count > 1) { @seen.add("several parts of a size were short") }
    if shorts.size > 1 { @seen.add("several sizes of a kind were short") }
  }
}

// If a station is waiting and no part can come in, then someone has to be asked to remeasure or
// take out a part, or to check a pending part's gauge, without counting on another station to
// report. That only can't help when all of one kind are at stations.
fn Model.expect_no_silent_stall(edit self, state: State) {
  is_stalled = not @waiting.is_empty() and Kind.all.all(kind => {
    places = bay(@setup, kind).places
    @pieces.count((_, piece) => piece.kind == kind) == places and @jobs.size < places
  })

  if not is_stalled { return }

  lines = notices.current(state, :gauges) + notices.current(state, :machinists)
  if gauge_names.any(name => @has_pending(name) and lines.has("DUE {name}")) { return }
  expect lines.any(line => line.starts_with("REMEASURE") or line.starts_with("CLEAR"))
  if not @jobs.is_empty() and not lines.any(line => line.starts_with("REMEASURE")) {
    @seen.add("the rack jammed around a station's set")
  }
}

fn Model.compare_shortages(self, kind: Kind, shorts: [Short]) {
  [firsts, seconds] = Kind.all.filter(other => other != kind).map(other => @free(other))[..]
    else panic("there are three kinds")
  makeable = bay(@setup, kind).sizes
  var wanted = List<Short>()
  for short in shorts {
    expect makeable.min <= short.low <= short.high <= makeable.max and short.count >= 1
    wanted.grow_by(short.count, short)
  }

  expect Set.of(shorts.map(short => (short.low, short.high))).size == shorts.size
  expect @can_complete(kind, wanted, firsts, seconds)
}

// Tries every way to give each wanted part two leftovers of its own, so that no size that can be
// made would help the rest.
fn Model.can_complete(self, kind: Kind, wanted: [Short], firsts: [Text], seconds: [Text]) -> Bool {
  short = wanted.first()
    else return not firsts.any(first => seconds.any(second => @can_help(kind, first, second)))
  firsts.any(first => seconds.any(second => {
    @suits(short, first, second)
      and @can_complete(
        kind,
        wanted[1..],
        firsts.filter(other => other != first),
        seconds.filter(other => other != second),
      )
  }))
}

fn Model.can_help(self, kind: Kind, first: Str, second: Str) -> Bool {
  makeable = bay(@setup, kind).sizes
  for size in makeable.min..=makeable.max {
    if @suits(Short { kind, low: size, high: size, count: 1 }, first, second) { return true }
  }

  false
}

// Whether any part of these sizes, read on any gauge of its kind, would fit with the other two.
fn Model.suits(self, short: Short, first: Str, second: Str) -> Bool {
  @setup.gauges.all((_, gauge) => {
    if gauge.measures != short.kind { return true }
    var sizes: List<(Int, Int)> = [@extremes(@pieces[first]), @extremes(@pieces[second])]
    sizes.insert(Int(short.kind), (short.low - gauge.error, short.high + gauge.error))
    @allows(clearance_of(sizes))
  })
}

fn Model.suspects(self) -> List<Int> {
  @gearboxes.keys().filter(number => @gearboxes[number].is_suspect()).sorted()
}

fn Model.compare(self, edit state: State) {
  expect @waiting.is_empty() or @possible_sets().is_empty()
  expect notices.current(state, :gauges).sorted() == @gauge_notices().sorted()
  for name in gauge_names { expect @due.has(name) or not @has_pending(name) }

  serials = @pieces.keys().sorted_by(serial => (Int(@pieces[serial].kind), @pieces[serial].place))
  expect send(edit state, "RACK") == listing(serials.map(serial => @describe(serial)))
  expect send(edit state, "SUSPECTS") == listing(@suspects().map(n => "{n} {@housing_in(n)}"))

  names = gauge_names.filter(name => @setup.gauges.has(name))
  expect send(edit state, "GAUGES") == listing(names.map(name => @describe_gauge(name)))
}

fn Model.gauge_notices(self) -> List<Text> {
  var lines = List<Text>()
  for name in @failed_gauges {
    if @setup.gauges.has(name) { lines.push("CALIBRATE {name}") }
  }

  for name, offset in @offsets { lines.push("DRIFT {name} {offset}") }
  for name in @due { lines.push("DUE {name}") }
  for serial, piece in @pieces {
    if piece.is_held and not @is_at_station(serial) { lines.push("REMEASURE {@label(serial)}") }
  }

  if not @suspects().is_empty() { lines.push("SUSPECTS {@suspects().size}") }
  lines
}

fn listing(lines: List<Text>) -> Text { (["OK {lines.size}"] + lines).join("\n") }

fn Model.describe(self, serial: Str) -> Text {
  piece = @pieces[serial]
  standing = if piece.is_held {
    "held"
  } else if @is_pending(piece) {
    "pending"
  } else if @awaits_check(piece) {
    "unconfirmed"
  } else {
    "confirmed"
  }

  whereabouts = if @is_at_station(serial) { " in_set" } else { "" }
  "{@label(serial)} {piece.size} {piece.gauge} {standing}{whereabouts}"
}

fn Model.describe_gauge(self, name: Name) -> Text {
  if @failed_gauges.has(name) { return "{name} untrusted 0" }
  if @offsets.has(name) { return "{name} drifting 0" }
  allowed = @allowed.get(name) else return "{name} good -"
  "{name} good {max(allowed - @reading_counts[name], 0)}"
}

fn Model.housing_in(self, gearbox: Int) -> Text { @gearboxes[gearbox].pieces.keys()[0] }

const gauge_names: List<Name> = ["bore", "bore2", "length", "shim"]

// Changes one thing, or nothing. Only bore2 is dropped or moved, so each kind keeps a gauge.
fn altered(line_setup: Setup, edit rng: random.Rng) -> Setup {
  var next = copy line_setup
  match rng.below(10) {
    0 => next.clearance = Limits { min: 38 + rng.below(4), max: 59 + rng.below(4) }
    1 => next.housing.places = 2 + rng.below(3)
    2 => next.shaft.places = 2 + rng.below(3)
    3 => next.spacer.places = 2 + rng.below(3)
    4 => { next.gauges.swap_remove("bore2") }
    5 => next.gauges["bore2"] = small_setup().gauges[gauge_names[rng.below(4)]]
    6 | 7 => if edit next.gauges.get(gauge_names[rng.below(4)]) is some(gauge) {
      if rng.below(4) == 0 {
        gauge.master += 1
      } else {
        error = rng.below(4)
        gauge = Gauge { ..gauge, error, warn: gauge.warn.map(warn => min(warn, error)) }
      }
    }
    8 => next.spacer.sizes = Limits { min: 20 + rng.below(35), max: 55 + rng.below(25) }
    else => {}
  }

  next
}

// Gives one gauge another allowance or warn, or takes one away.
fn rescheduled(line_setup: Setup, edit rng: random.Rng) -> Setup {
  var next = copy line_setup
  if edit next.gauges.get(gauge_names[rng.below(4)]) is some(gauge) {
    match rng.below(10) {
      0 => gauge.allowance = none
      1 => gauge.warn = none
      2..=5 => gauge.warn = rng.below(gauge.error + 1)
      else => gauge.allowance = rng.below(5)
    }
  }

  next
}

// Takes one random step, and compares all that can be seen afterwards.
fn Model.step(edit self, edit state: State, edit rng: random.Rng) {
  @now += 1
  gauge = gauge_names[rng.below(4)]
  master = @setup.gauges.get(gauge)?.master else 1000
  size = master + rng.below(13) - 6
  fresh = "n{rng.below(150)}"
  known = rng.choice(@pieces.keys()) else fresh
  station = ["a", "b", "c"][rng.below(3)]
  recent_set = max(@set_count + 1 - rng.below(6), 0)
  match rng.below(if @has_restocks { 50 } else { 40 }) {
    0 => if rng.below(4) == 0 {
      @report_fault(edit state, gauge, ["", "OVER", "{master}.0", "{master} LOW"][rng.below(4)])
    } else {
      @check(edit state, gauge, size)
    }
    1 if @has_allowances => @check(edit state, gauge, master + rng.below(5) - 2)
    1..=3 => @check(edit state, gauge, master)
    // Someone answers a call for a check, or a small allowance would leave little to build with.
    4 | 5 if @has_allowances and rng.choice(@due.keys()) is some(due) =>
      @check(edit state, due, @setup.gauges[due].master)
    4..=14 => @measure(edit state, gauge, fresh, size)
    15..=19 => @remeasure(edit state, gauge, known, size)
    20 => @remove(edit state, known)
    21 => @work(edit state, station, "RETURN")
    22 | 23 => @work(edit state, station, "FAILED")
    24..=29 => @work(edit state, station, "BUILT")
    30 => @leave(edit state, station)
    31 => @misreport(edit state, station, ["BUILT", "FAILED", "RETURN"][rng.below(3)], recent_set)
    32 => @pass(edit state, recent_set)
    33 => @strip(edit state, recent_set)
    34 => if @pieces.get(known) is some(piece) {
      @measure(edit state, piece.gauge, known, piece.size)
    }
    35 | 36 => if rng.choice(@refused.keys()) is some(again) {
      @measure(edit state, again.gauge, again.serial, again.size)
    }
    37 | 38 => if rng.choice(@refused.keys().filter(sent => @pieces.has(sent.serial)))
        is some(again) {
      @remeasure(edit state, again.gauge, again.serial, again.size)
    }
    40..=49 => @move_part(edit state, edit rng, known)
    else => if @has_allowances and rng.below(2) == 0 {
      @restart(edit state, rescheduled(@setup, edit rng))
    } else {
      @restart(edit state, altered(@setup, edit rng))
    }
  }

  // Filing lags far behind the checks in these shifts, as it would after a very large one.
  if @now % 50 == 0 { state.gearboxes.file(2) }
  @read_sets(state)
  @compare(edit state)
  @compare_advice(state)
  @expect_no_silent_stall(state)
}

fn play_shift(seed: Int, has_allowances: Bool = false, has_restocks: Bool = false) -> Model {
  var rng = random.new(seed), state = new_line(), model = Model { has_allowances, has_restocks }
  if has_allowances {
    for _ in 0..16 {
      model.restart(edit state, rescheduled(model.setup, edit rng))
    }
  }

  for _ in 0..1_500 { model.step(edit state, edit rng) }
  model
}

test "whole shifts agree with the model" {
  set_time_limit(120s)
  var seen = Set<Text>()
  for seed in 0..20 {
    model = play_shift(seed)
    expect model.built_count >= 5  // Otherwise the shift has tested very little.
    seen.add_all(model.seen)
  }

  expect seen.keys().sorted() == [
    "a built part was refused",
    "a gauge in use changed",
    "a gauge in use was dropped",
    "a gearbox was reported twice",
    "a new setup made a suspect",
    "a part kept its bay from shrinking",
    "a refused reading freed a remeasured part",
    "a refused reading held a remeasured part",
    "a refused reading outlasted a failure",
    "a reported fault made a suspect",
    "a set kept the setup from changing",
    "a stripped part came back",
    "a suspect passed",
    "a suspect was stripped",
    "a waiting station left",
    "several parts of a size were short",
    "several sizes of a kind were short",
    "the rack jammed",
    "the rack jammed around a station's set",
  ]
}

test "whole shifts with allowances agree with the model" {
  set_time_limit(120s)
  var seen = Set<Text>()
  for seed in 0..20 {
    model = play_shift(seed, has_allowances: true)
    expect model.built_count >= 5
    seen.add_all(model.seen)
  }

  for event in [
    "a check confirmed a pending part",
    "a failed check cost its whole allowance",
    "a gauge with no allowance drifted",
    "a held part became pending",
    "a pending part was held",
    "only a gauge's allowance or warn changed",
  ] {
    expect seen.has(event)
  }
}

test "whole shifts with restocking agree with the model" {
  set_time_limit(120s)
  var seen = Set<Text>()
  for seed in 0..20 {
    model = play_shift(seed, has_allowances: seed % 2 == 0, has_restocks: true)
    expect model.built_count >= 5
    seen.add_all(model.seen)
  }

  for event in [
    "a built part wasn't restocked",
    "a failed check cost its whole allowance",
    "a full bay kept a removed part out",
    "a new line didn't hold a removed part",
    "a new line held a removed part",
    "a part at a station was restocked",
    "a part came back pending",
    "a part that had failed came back",
    "a removed part was measured in",
    "a repeated line held a removed part",
    "a stripped part wasn't restocked",
    "an unconfirmed part came back confirmed",
    "an unconfirmed part came back held",
  ] {
    expect seen.has(event)
  }
}

// `stet test --for 5m` gives these new seeds for as long as it runs.
test "any shift agrees with the model" (seed: Int) {
  set_time_limit(120s)
  _ = play_shift(seed)
}

test "any shift with allowances agrees with the model" (seed: Int) {
  set_time_limit(120s)
  _ = play_shift(seed, has_allowances: true)
}

test "any shift with restocking agrees with the model" (seed: Int, has_allowances: Bool) {
  set_time_limit(120s)
  _ = play_shift(seed, has_allowances, has_restocks: true)
}
