// Plays long random shifts against a plain model of the line, which is written from the spec. It
// sees only requests, replies and notices, and tells time by counting requests.
import ../commands
import ../helpers { send, small_setup }
import ../notices
import ../rack { Obstacle }
import ../setup { Bay, Gauge, Kind, Name, Setup }
import ../state { State }

// One thing that happens on the line.
pub type Step =
  | check(gauge: Name, size: Int)
  | fault(gauge: Name, words: Text)  // A check with something other than one whole number.
  | measure(Reading)
  | remeasure(Reading)
  | remove(serial: Text)
  | restock(serial: Text)
  | ready(station: Text)
  | away(station: Text)
  | report(outcome: Outcome, station: Text, number: Int)
  | pass(number: Int)
  | strip(number: Int)
  | restart(Setup)  // The worker is started again, with this in its setup file.

pub table Outcome | verb: Str {
  built           | "BUILT"
  failed          | "FAILED"
  returned        | "RETURN"
}

pub data Piece {
  kind: Kind,
  place: Int,
  gauge: Name,
  size: Int,
  // This only tells a repeated reading from a new one. A fit is judged by the gauge's error now.
  error_then: Int,
  measured_at: Int,
  is_held: Bool,
  is_over_allowance: Bool,
  failures: List<Int> = [],
}

pub data Reading { gauge: Name, serial: Text, size: Int }
pub data Job { number: Int, serials: List<Text> }
pub data Gearbox { station: Text, pieces: Map<Text, Piece>, has_passed: Bool = false }

pub fn Gearbox.is_suspect(self) -> Bool {
  not @has_passed and @pieces.any((_, piece) => piece.is_held)
}

pub data Model {
  now: Int = 0,
  setup: Setup = small_setup(),
  last_good_check: Map<Name, Int> = Map(),
  // What each gauge's last good check allowed it, if that was limited, and its readings since then.
  allowed: Map<Name, Int> = Map(),
  reading_counts: Map<Name, Int> = Map(),
  due: Set<Name> = Set(),
  offsets: Map<Name, Text> = Map(),  // Only the drifting gauges have one.
  failed_gauges: Set<Name> = Set(),
  pieces: Map<Text, Piece> = Map(),
  removed: Map<Text, Piece> = Map(),
  // The readings that were refused, and whether their gauge has been untrusted at any time since.
  refused: Map<Reading, Bool> = Map(),
  jobs: Map<Text, Job> = Map(),
  waiting: List<Text> = [],
  gearboxes: Map<Int, Gearbox> = Map(),
  set_count: Int = 0,
}

// This doesn't call Setup.bay, which the code and its claims already share.
fn bay(line_setup: Setup, kind: Kind) -> Bay {
  [line_setup.housing, line_setup.shaft, line_setup.spacer][Int(kind)]
}

pub fn Model.is_at_station(self, serial: Str) -> Bool {
  @jobs.any((_, job) => job.serials.has(serial))
}

pub fn Model.is_built(self, serial: Str) -> Bool {
  @gearboxes.any((_, gearbox) => gearbox.pieces.has(serial))
}

pub fn Model.awaits_check(self, piece: Piece) -> Bool {
  not piece.is_held and piece.measured_at > (@last_good_check.get(piece.gauge) else 0)
}

pub fn Model.is_pending(self, piece: Piece) -> Bool {
  piece.is_over_allowance and @awaits_check(piece)
}

pub fn Model.has_pending(self, gauge: Name) -> Bool {
  @pieces.any((_, piece) => piece.gauge == gauge and @is_pending(piece))
}

// Counts a reading that doesn't leave its part held, and returns whether it's one too many.
fn Model.count_reading(edit self, gauge: Name) -> Bool {
  @reading_counts.increment(gauge)
  allowed = @allowed.get(gauge) else return false
  if @reading_counts[gauge] >= allowed { @due.add(gauge) }
  @reading_counts[gauge] > allowed
}

fn Model.label(self, serial: Str) -> Text {
  "{serial}@{@pieces[serial].kind.letter}{@pieces[serial].place}"
}

fn Model.check(edit self, edit state: State, name: Name, size: Int) {
  reply = send(edit state, "CHECK {name} {size}")
  gauge = @setup.gauges.get(name) else {
    expect reply == "ERR no_gauge"
    return
  }

  if gauge.master - gauge.error <= size <= gauge.master + gauge.error {
    is_drifting =
      gauge.warn is some(warn) and not (gauge.master - warn <= size <= gauge.master + warn)
    expect reply == if is_drifting { "OK good drifting" } else { "OK good" }
    @failed_gauges.swap_remove(name)
    @last_good_check[name] = @now
    @reading_counts[name] = 0
    @due.swap_remove(name)
    @allowed.swap_remove(name)
    if gauge.allowance is some(allowance) { @allowed[name] = allowance }
    @offsets.swap_remove(name)
    if is_drifting {
      @allowed[name] = 0
      @offsets[name] = if size < gauge.master {
        "-{gauge.master - size}"
      } else {
        "+{size - gauge.master}"
      }
    }
  } else {
    expect reply == "OK failed"
    @fail_check(name)
  }
}

// The sets that have been stopped, and the gearboxes that are suspect.
pub fn Model.spoiled_count(self) -> Int {
  @jobs.count((_, job) => job.serials.any(serial => @pieces[serial].is_held)) + @suspects().size
}

fn Model.fail_check(edit self, gauge: Name) {
  spoiled = @spoiled_count()
  @fail_gauge(gauge)
  allowed = @allowed.get(gauge) else return
  expect @spoiled_count() - spoiled <= allowed
}

// The gauge sends something other than one whole number for its check.
fn Model.report_fault(edit self, edit state: State, name: Name, fault: Str) {
  expect send(edit state, "CHECK {name} {fault}")
    == if @setup.gauges.has(name) { "OK failed" } else { "ERR no_gauge" }
  @fail_check(name)
}

fn Model.fail_gauge(edit self, gauge: Name) {
  @failed_gauges.add(gauge)
  @due.swap_remove(gauge)
  @offsets.swap_remove(gauge)
  since = @last_good_check.get(gauge) else 0
  hold(edit @pieces, gauge, since)
  hold(edit @removed, gauge, since)
  for _, edit gearbox in @gearboxes { hold(edit gearbox.pieces, gauge, since) }
  for reading, edit is_doubtful in @refused {
    if reading.gauge == gauge { is_doubtful = true }
  }
}

fn hold(edit pieces: Map<Text, Piece>, gauge: Name, since: Int) {
  for _, edit piece in pieces {
    if piece.gauge == gauge and piece.measured_at > since { piece.is_held = true }
  }
}

// Returns the reply, and whether the gauge has been untrusted since the reading was first sent, by
// either request.
fn Model.send_reading(edit self, edit state: State, verb: Str, reading: Reading) -> (Text, Bool) {
  reply = send(edit state, "{verb} {reading.gauge} {reading.serial} {reading.size}")
  is_held = @failed_gauges.has(reading.gauge) or @refused.get(reading) == true
  if reply.starts_with("OK") {
    @refused.swap_remove(reading)
  } else {
    @hold_if_resized(reading)
    @refused[reading] = is_held
  }

  (reply, is_held)
}

// A part that's out may have been reworked, if a refused reading gives it another size.
fn Model.hold_if_resized(edit self, reading: Reading) {
  edit piece = @removed.get(reading.serial) else return
  if piece.size != reading.size { piece.is_held = true }
}

fn Model.measure(edit self, edit state: State, name: Name, serial: Str, size: Int) {
  (reply, is_held) = @send_reading(edit state, "MEASURE", Reading { gauge: name, serial, size })
  if @is_built(serial) {
    expect reply == "ERR built"
    return
  }

  gauge = @setup.gauges.get(name) else {
    expect reply == "ERR no_gauge"
    return
  }

  if @pieces.get(serial) is some(known) {
    is_repeat = known.gauge == name and known.size == size and known.error_then == gauge.error
    expect reply == if is_repeat { @placed(serial) } else { "ERR in_rack" }
    return
  }

  kind = gauge.measures
  place = @lowest_empty_place(kind) else {
    expect reply == "ERR full"
    return
  }

  is_over_allowance = not is_held and @count_reading(name)
  @pieces[serial] = Piece {
    kind,
    place,
    gauge: name,
    size,
    error_then: gauge.error,
    measured_at: @now,
    is_held,
    is_over_allowance,
  }

  expect reply == @placed(serial)
  @removed.swap_remove(serial)
}

fn Model.lowest_empty_place(self, kind: Kind) -> Int? {
  taken = @pieces.values().filter(piece => piece.kind == kind).map(piece => piece.place)
  List.filled_by(bay(@setup, kind).places, i => i + 1).first_where(n => not taken.has(n))
}

fn Model.placed(self, serial: Str) -> Text {
  piece = @pieces[serial]
  ending = if piece.is_held { " held" } else if @is_pending(piece) { " pending" } else { "" }
  "OK {@label(serial)}{ending}"
}

fn Model.remeasure(edit self, edit state: State, name: Name, serial: Str, size: Int) {
  reading = Reading { gauge: name, serial, size }
  (reply, is_held) = @send_reading(edit state, "REMEASURE", reading)
  if not @setup.gauges.has(name) {
    expect reply == "ERR no_gauge"
  } else if not @pieces.has(serial) {
    expect reply == "ERR no_part"
  } else if @pieces[serial].kind != @setup.gauges[name].measures {
    expect reply == "ERR wrong_kind"
  } else if @failed_gauges.has(name) {
    expect reply == "ERR unchecked"
  } else if @is_at_station(serial) {
    expect reply == "ERR in_set"
  } else {
    (kind, place, error_then) =
      (@pieces[serial].kind, @pieces[serial].place, @setup.gauges[name].error)
    is_over_allowance = not is_held and @count_reading(name)
    @pieces[serial] = Piece {
      kind,
      place,
      gauge: name,
      size,
      error_then,
      measured_at: @now,
      is_held,
      is_over_allowance,
    }

    expect reply == @placed(serial)
  }
}

fn Model.remove(edit self, edit state: State, serial: Str) {
  reply = send(edit state, "REMOVE {serial}")
  if @is_at_station(serial) {
    expect reply == "ERR in_set"
  } else {
    expect reply == if @pieces.has(serial) { "OK" } else { "ERR no_part" }
    piece = @pieces.get(serial) else return
    @removed[serial] = piece
    @pieces.retain((other, _) => other != serial)
  }
}

fn Model.restock(edit self, edit state: State, serial: Str) {
  reply = send(edit state, "RESTOCK {serial}")
  if @pieces.has(serial) {
    expect reply == @placed(serial)
    return
  }

  if @is_built(serial) {
    expect reply == "ERR built"
    return
  }

  piece = @removed.get(serial) else {
    expect reply == "ERR no_part"
    return
  }

  place = @lowest_empty_place(piece.kind) else {
    expect reply == "ERR full"
    return
  }

  @pieces[serial] = Piece { ..piece, place }
  @removed.swap_remove(serial)
  expect reply == @placed(serial)
}

// The worker is started again, with this in its setup file.
fn Model.restart(edit self, edit state: State, next: Setup) {
  if @obstacle_to(next) is some(obstacle) {
    match obstacle {
      :set_at_station => {
        expect commands.adopt(edit state, next) fails Obstacle.set_at_station
      }
      :place_in_use => {
        expect commands.adopt(edit state, next) fails Obstacle.place_in_use
      }
    }

    return
  }

  commands.adopt(edit state, next)
  for name in gauge_names {
    if next.gauges.get(name) == @setup.gauges.get(name) { continue }
    if @only_tunes(next, name) {
      if not @failed_gauges.has(name) { @due.add(name) }
      continue
    }

    @fail_gauge(name)
    hold(edit @pieces, name, 0)
    hold(edit @removed, name, 0)
  }

  @setup = next
}

pub fn Model.obstacle_to(self, next: Setup) -> Obstacle? {
  if next != @setup and not @jobs.is_empty() { return :set_at_station }
  if @pieces.any((_, piece) => piece.place > bay(next, piece.kind).places) { return :place_in_use }
  none
}

pub fn Model.only_tunes(self, next: Setup, name: Name) -> Bool {
  next.gauges.get(name) is some(now)
    and @setup.gauges.get(name) is some(was)
    and now == Gauge { ..was, allowance: now.allowance, warn: now.warn }
}

// A station with no set asks for one, and otherwise reports on the one that it has.
fn Model.work(edit self, edit state: State, station: Str, verb: Str) {
  job = @jobs.swap_remove(station) else {
    expect send(edit state, "READY {station}") == "OK"
    @waiting.push_unique(station)
    return
  }

  is_suspect = verb == "BUILT" and job.serials.any(serial => @pieces[serial].is_held)
  expect send(edit state, "{verb} {station} {job.number}")
    == if is_suspect { "OK suspect" } else { "OK" }
  for serial in job.serials {
    if verb == "BUILT" {
      piece = @pieces[serial]
      @pieces.retain((other, _) => other != serial)
      @gearboxes.get_or_insert(job.number, Gearbox { station, pieces: Map() }).pieces[serial] =
        piece
    } else if verb == "FAILED" {
      edit piece = @pieces[serial]
      piece.failures.push(job.number)
      if piece.failures.size > 1 { piece.is_held = true }
    }
  }
}

fn Model.leave(edit self, edit state: State, station: Str) {
  expect send(edit state, "AWAY {station}") == if @jobs.has(station) { "ERR in_set" } else { "OK" }
  @waiting.retain(other => other != station)
}

// A report that's late, repeated or from the wrong station changes nothing.
fn Model.misreport(edit self, edit state: State, station: Str, verb: Str, number: Int) {
  reply = send(edit state, "{verb} {station} {number}")
  if verb == "BUILT" and @gearboxes.get(number) is some(gearbox) and gearbox.station == station {
    expect reply == if gearbox.is_suspect() { "OK suspect" } else { "OK" }
  } else {
    expect reply == "ERR no_set"
  }
}

fn Model.pass(edit self, edit state: State, number: Int) {
  expect send(edit state, "PASSED {number}")
    == if @gearboxes.has(number) { "OK" } else { "ERR no_gearbox" }
  edit gearbox = @gearboxes.get(number) else return
  gearbox.has_passed = true
}

fn Model.strip(edit self, edit state: State, number: Int) {
  expect send(edit state, "STRIPPED {number}")
    == if @gearboxes.has(number) { "OK" } else { "ERR no_gearbox" }
  @gearboxes.swap_remove(number)
}

// The least and the most that a piece's true size can be.
fn Model.extremes(self, piece: Piece) -> (Int, Int) {
  error = @setup.gauges[piece.gauge].error
  (piece.size - error, piece.size + error)
}

// The least and the most clearance, from the extremes of a housing, a shaft and a spacer.
fn clearance_of(sizes: [(Int, Int)]) -> (Int, Int) {
  [h, s, p] = sizes else panic("a set has three parts")
  (h.0 - s.1 - p.1, h.1 - s.0 - p.0)
}

fn Model.clearance(self, serials: [Text]) -> (Int, Int) {
  clearance_of(serials.map(serial => @extremes(@pieces[serial])))
}

fn Model.allows(self, clearance: (Int, Int)) -> Bool {
  @setup.clearance.min <= clearance.0 and clearance.1 <= @setup.clearance.max
}

fn Model.is_free(self, serial: Str) -> Bool {
  not @pieces[serial].is_held and not @is_pending(@pieces[serial]) and not @is_at_station(serial)
}

fn Model.could_be_released(self, serials: [Text]) -> Bool {
  [h, s, p] = serials.map(serial => @pieces[serial])[..] else return false
  if not (h.kind is :housing and s.kind is :shaft and p.kind is :spacer) { return false }
  if not serials.all(serial => @is_free(serial)) { return false }
  if h.failures.any(set => s.failures.has(set) and p.failures.has(set)) { return false }
  @allows(@clearance(serials))
}

// The serials of the free pieces of one kind, with the oldest first.
fn Model.free(self, kind: Kind) -> List<Text> {
  @pieces.keys().filter(serial => @pieces[serial].kind == kind and @is_free(serial))
}

fn Model.possible_sets(self) -> List<List<Text>> {
  var sets = List<List<Text>>()
  for h in @free(:housing) {
    for s in @free(:shaft) {
      for p in @free(:spacer) {
        if @could_be_released([h, s, p]) { sets.push([h, s, p]) }
      }
    }
  }

  sets
}

fn serial_of(label: Str) -> Text { label.cut('@').0 }

// The lower this is, the sooner the set should go.
fn Model.rank(self, set: [Text]) -> (List<Int>, Int) {
  possible = @possible_sets()
  uses = set.map(serial => possible.count(other => other.has(serial))).sorted()
  older_count = set.sum(
    serial => @free(@pieces[serial].kind).find(serial) else panic("a possible set's parts are free")
  )
  (uses, older_count)
}

// Takes note of the sets that have just been released, and compares those at stations.
fn Model.read_sets(edit self, state: State) {
  lines = notices.current(state, :stations).map(line => line.words().map(word => copy word))
  for words in lines.sorted_by(words => words[2].to_int() else panic("a set has a number")) {
    (station, serials) = (words[1], words[3..6].map(label => serial_of(label)))
    if not @jobs.has(station) {
      expect @could_be_released(serials) and @waiting.remove(0) == station
      for other in @possible_sets() { expect @rank(serials) <= @rank(other) }
      @set_count += 1
      @jobs[station] = Job { number: @set_count, serials }
    }

    expect words.join(" ") == @set_notice(station)
    expect notices.current(state, :station(station)) == [@set_notice(station)]
  }

  expect lines.size == @jobs.size
}

fn Model.set_notice(self, station: Str) -> Text {
  job = @jobs[station]
  details = "{station} {job.number} {job.serials.map(serial => @label(serial)).join(" ")}"
  if job.serials.any(serial => @pieces[serial].is_held) { return "STOP {details}" }
  (least, most) = @clearance(job.serials)
  "SET {details} {least}..{most}"
}

pub data Short { kind: Kind, low: Int, high: Int, count: Int }

pub fn parse_short(line: Str) -> Short? {
  ["SHORT", kind, sizes, count] = line.words().list()[..] else return none
  (low, high) = sizes.cut_text("..")
  Short {
    kind: try Kind.from_name(kind),
    low: try low.to_int(),
    high: try (try high).to_int(),
    count: try count.to_int(),
  }
}

// The advice is about the parts that are left once every possible set has gone. So this sends them
// all to spare stations, on a copy of the line, and judges the advice by what's still free there.
// Pending parts count as free, so their gauges are checked first, with no station waiting.
fn Model.compare_advice(edit self, state: State) {
  var ahead = copy self, state_ahead = copy state
  for station in @waiting { ahead.leave(edit state_ahead, station) }
  for name, gauge in @setup.gauges {
    if @has_pending(name) { ahead.check(edit state_ahead, name, gauge.master) }
  }

  var expected = Kind.all.filter(kind => ahead.free(kind).is_empty()).map(kind => "OUT {kind.name}")
  while not ahead.possible_sets().is_empty() {
    ahead.work(edit state_ahead, "spare{ahead.set_count}", "BUILT")
    ahead.read_sets(state_ahead)
  }

  advice = notices.current(state, :machinists)
  kept_places = if @waiting.is_empty() { 0 } else { @jobs.size }
  if Kind.all.all(kind => 0 < ahead.free(kind).size == bay(@setup, kind).places - kept_places) {
    for kind in Kind.all { expected.push("CLEAR {@label(ahead.free(kind)[0])}") }
  }

  expect advice.filter(line => parse_short(line) is none) == expected
  for kind in Kind.all {
    shorts = advice.filter_map(line => parse_short(line)).filter(short => short.kind == kind)
    ahead.compare_shortages(kind, shorts)
  }
}

// A station is waiting, no part can come in, and not all of any kind are at stations.
pub fn Model.is_stalled(self) -> Bool {
  not @waiting.is_empty() and Kind.all.all(kind => {
    places = bay(@setup, kind).places
    @pieces.count((_, piece) => piece.kind == kind) == places and @jobs.size < places
  })
}

// In a stall, someone has to be asked to remeasure or take out a part, or to check a pending part's
// gauge, without counting on another station to report.
fn Model.expect_no_silent_stall(edit self, state: State) {
  if not @is_stalled() { return }
  lines = notices.current(state, :gauges) + notices.current(state, :machinists)
  if gauge_names.any(name => @has_pending(name) and lines.has("DUE {name}")) { return }
  expect lines.any(line => line.starts_with("REMEASURE") or line.starts_with("CLEAR"))
}

fn Model.compare_shortages(self, kind: Kind, shorts: [Short]) {
  [firsts, seconds] = Kind.all.filter(other => other != kind).map(other => @free(other))[..]
    else panic("there are three kinds")
  makeable = bay(@setup, kind).sizes
  var wanted = List<Short>()
  for short in shorts {
    expect makeable.min <= short.low <= short.high <= makeable.max and short.count >= 1
    wanted.grow_by(short.count, short)
  }

  expect Set.of(shorts.map(short => (short.low, short.high))).size == shorts.size
  expect @can_complete(kind, wanted, firsts, seconds)
}

// Tries every way to give each wanted part two leftovers of its own, so that no size that can be
// made would help the rest.
fn Model.can_complete(self, kind: Kind, wanted: [Short], firsts: [Text], seconds: [Text]) -> Bool {
  short = wanted.first()
    else return not firsts.any(first => seconds.any(second => @can_help(kind, first, second)))
  firsts.any(first => seconds.any(second => {
    @suits(short, first, second)
      and @can_complete(
        kind,
        wanted[1..],
        firsts.filter(other => other != first),
        seconds.filter(other => other != second),
      )
  }))
}

fn Model.can_help(self, kind: Kind, first: Str, second: Str) -> Bool {
  makeable = bay(@setup, kind).sizes
  for size in makeable.min..=makeable.max {
    if @suits(Short { kind, low: size, high: size, count: 1 }, first, second) { return true }
  }

  false
}

// Whether any part of these sizes, read on any gauge of its kind, would fit with the other two.
fn Model.suits(self, short: Short, first: Str, second: Str) -> Bool {
  @setup.gauges.all((_, gauge) => {
    if gauge.measures != short.kind { return true }
    var sizes: List<(Int, Int)> = [@extremes(@pieces[first]), @extremes(@pieces[second])]
    sizes.insert(Int(short.kind), (short.low - gauge.error, short.high + gauge.error))
    @allows(clearance_of(sizes))
  })
}

pub fn Model.suspects(self) -> List<Int> {
  @gearboxes.keys().filter(number => @gearboxes[number].is_suspect()).sorted()
}

fn Model.compare(self, edit state: State) {
  expect @waiting.is_empty() or @possible_sets().is_empty()
  expect notices.current(state, :gauges).sorted() == @gauge_notices().sorted()
  for name in gauge_names { expect @due.has(name) or not @has_pending(name) }

  serials = @pieces.keys().sorted_by(serial => (Int(@pieces[serial].kind), @pieces[serial].place))
  expect send(edit state, "RACK") == listing(serials.map(serial => @describe(serial)))
  expect send(edit state, "SUSPECTS") == listing(@suspects().map(n => "{n} {@housing_in(n)}"))

  names = gauge_names.filter(name => @setup.gauges.has(name))
  expect send(edit state, "GAUGES") == listing(names.map(name => @describe_gauge(name)))
}

fn Model.gauge_notices(self) -> List<Text> {
  var lines = List<Text>()
  for name in @failed_gauges {
    if @setup.gauges.has(name) { lines.push("CALIBRATE {name}") }
  }

  for name, offset in @offsets { lines.push("DRIFT {name} {offset}") }
  for name in @due { lines.push("DUE {name}") }
  for serial, piece in @pieces {
    if piece.is_held and not @is_at_station(serial) { lines.push("REMEASURE {@label(serial)}") }
  }

  if not @suspects().is_empty() { lines.push("SUSPECTS {@suspects().size}") }
  lines
}

fn listing(lines: List<Text>) -> Text { (["OK {lines.size}"] + lines).join("\n") }

fn Model.describe(self, serial: Str) -> Text {
  piece = @pieces[serial]
  standing = if piece.is_held {
    "held"
  } else if @is_pending(piece) {
    "pending"
  } else if @awaits_check(piece) {
    "unconfirmed"
  } else {
    "confirmed"
  }

  whereabouts = if @is_at_station(serial) { " in_set" } else { "" }
  "{@label(serial)} {piece.size} {piece.gauge} {standing}{whereabouts}"
}

fn Model.describe_gauge(self, name: Name) -> Text {
  if @failed_gauges.has(name) { return "{name} untrusted 0" }
  if @offsets.has(name) { return "{name} drifting 0" }
  allowed = @allowed.get(name) else return "{name} good -"
  "{name} good {max(allowed - @reading_counts[name], 0)}"
}

fn Model.housing_in(self, gearbox: Int) -> Text { @gearboxes[gearbox].pieces.keys()[0] }

pub const gauge_names: List<Name> = ["bore", "bore2", "length", "shim"]

pub fn Model.take_step(edit self, edit state: State, step: Step) {
  @now += 1
  match step {
    :check(gauge, size) => @check(edit state, gauge, size)
    :fault(gauge, words) => @report_fault(edit state, gauge, words)
    :measure(sent) => @measure(edit state, sent.gauge, sent.serial, sent.size)
    :remeasure(sent) => @remeasure(edit state, sent.gauge, sent.serial, sent.size)
    :remove(serial) => @remove(edit state, serial)
    :restock(serial) => @restock(edit state, serial)
    :ready(station) => @work(edit state, station, "READY")
    :away(station) => @leave(edit state, station)
    :report(outcome, station, number) => if @jobs.get(station)?.number == number {
      @work(edit state, station, outcome.verb)
    } else {
      @misreport(edit state, station, outcome.verb, number)
    }
    :pass(number) => @pass(edit state, number)
    :strip(number) => @strip(edit state, number)
    :restart(next) => @restart(edit state, next)
  }
}

// Compares all that can be seen.
pub fn Model.compare_all(edit self, edit state: State) {
  @read_sets(state)
  @compare(edit state)
  @compare_advice(state)
  @expect_no_silent_stall(state)
}
