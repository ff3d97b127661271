// A plain model of the line, which is written from the spec. It says what reply each step should
// get, and what clients should then see. It runs none of the worker's code, and tells time by
// counting steps.
import ../helpers { small_setup }
import ../rack { Obstacle }
import ../setup { Bay, Gauge, Kind, Name, Setup }

pub const gauge_names: List<Name> = ["bore", "bore2", "length", "shim"]

// One thing that happens on the line.
pub type Step =
  | check(gauge: Name, size: Int)
  | fault(gauge: Name, words: Text)  // A check with something other than one whole number.
  | measure(Reading)
  | remeasure(Reading)
  | remove(serial: Text)
  | restock(serial: Text)
  | ready(station: Text)
  | away(station: Text)
  | report(outcome: Outcome, station: Text, number: Int)
  | pass(number: Int)
  | strip(number: Int)
  | restart(Setup)  // The worker is started again, with this in its setup file.

pub table Outcome | verb: Str {
  built           | "BUILT"
  failed          | "FAILED"
  returned        | "RETURN"
}

pub data Piece {
  kind: Kind,
  place: Int,
  gauge: Name,
  size: Int,
  // This only tells a repeated reading from a new one. A fit is judged by the gauge's error now.
  error_then: Int,
  measured_at: Int,
  is_held: Bool,
  is_over_allowance: Bool,
  failures: List<Int> = [],
}

pub data Reading { gauge: Name, serial: Text, size: Int }
pub data Job { number: Int, serials: List<Text> }
pub data Gearbox { station: Text, pieces: Map<Text, Piece>, has_passed: Bool = false }

pub fn Gearbox.is_suspect(self) -> Bool {
  not @has_passed and @pieces.any((_, piece) => piece.is_held)
}

pub data Model {
  now: Int = 0,
  setup: Setup = small_setup(),
  last_good_check: Map<Name, Int> = Map(),
  // What each gauge's last good check allowed it, if that was limited, and its readings since then.
  allowed: Map<Name, Int> = Map(),
  reading_counts: Map<Name, Int> = Map(),
  due: Set<Name> = Set(),
  offsets: Map<Name, Text> = Map(),  // Only the drifting gauges have one.
  failed_gauges: Set<Name> = Set(),
  pieces: Map<Text, Piece> = Map(),
  removed: Map<Text, Piece> = Map(),
  // The readings that were refused, and whether their gauge has been untrusted at any time since.
  refused: Map<Reading, Bool> = Map(),
  jobs: Map<Text, Job> = Map(),
  waiting: List<Text> = [],
  gearboxes: Map<Int, Gearbox> = Map(),
  set_count: Int = 0,
}

// Returns the reply that the step should get.
pub fn Model.take_step(edit self, step: Step) -> Text {
  @now += 1
  match step {
    :check(gauge, size) => @check(gauge, size)
    :fault(gauge, _) => @check(gauge, none)
    :measure(reading) => @remember(reading, @measure(reading))
    :remeasure(reading) => @remember(reading, @remeasure(reading))
    :remove(serial) => @remove(serial)
    :restock(serial) => @restock(serial)
    :ready(station) => @join(station)
    :away(station) => @leave(station)
    :report(outcome, station, number) => @report(outcome, station, number)
    :pass(number) => @pass(number)
    :strip(number) => @strip(number)
    :restart(next) => @restart(next)
  }
}

// ## Gauges

fn Model.check(edit self, name: Name, reading: Int?) -> Text {
  gauge = @setup.gauges.get(name) else return "ERR no_gauge"
  if reading is some(size) and gauge.master - gauge.error <= size <= gauge.master + gauge.error {
    @pass_gauge(name, gauge, size)
    return if @offsets.has(name) { "OK good drifting" } else { "OK good" }
  }

  @fail_gauge(name)
  "OK failed"
}

fn Model.pass_gauge(edit self, name: Name, gauge: Gauge, size: Int) {
  @failed_gauges.swap_remove(name)
  @last_good_check[name] = @now
  @reading_counts[name] = 0
  @due.swap_remove(name)
  @allowed.swap_remove(name)
  if gauge.allowance is some(allowance) { @allowed[name] = allowance }
  @offsets.swap_remove(name)
  if gauge.warn is some(warn) and not (gauge.master - warn <= size <= gauge.master + warn) {
    @allowed[name] = 0
    @offsets[name] = if size < gauge.master {
      "-{gauge.master - size}"
    } else {
      "+{size - gauge.master}"
    }
  }
}

fn Model.fail_gauge(edit self, gauge: Name) {
  @failed_gauges.add(gauge)
  @due.swap_remove(gauge)
  @offsets.swap_remove(gauge)
  since = @last_good_check.get(gauge) else 0
  hold(edit @pieces, gauge, since)
  hold(edit @removed, gauge, since)
  for _, edit gearbox in @gearboxes { hold(edit gearbox.pieces, gauge, since) }
  for reading, edit is_doubtful in @refused {
    if reading.gauge == gauge { is_doubtful = true }
  }
}

fn hold(edit pieces: Map<Text, Piece>, gauge: Name, since: Int) {
  for _, edit piece in pieces {
    if piece.gauge == gauge and piece.measured_at > since { piece.is_held = true }
  }
}

// Counts a reading that doesn't leave its part held, and returns whether it's one too many.
fn Model.count_reading(edit self, gauge: Name) -> Bool {
  @reading_counts.increment(gauge)
  allowed = @allowed.get(gauge) else return false
  if @reading_counts[gauge] >= allowed { @due.add(gauge) }
  @reading_counts[gauge] > allowed
}

// The worker is started again. Returns "started", or the name of what's in the way.
fn Model.restart(edit self, next: Setup) -> Text {
  if @obstacle_to(next) is some(obstacle) { return obstacle.name }
  for name in gauge_names {
    if next.gauges.get(name) == @setup.gauges.get(name) { continue }
    if @only_tunes(next, name) {
      if not @failed_gauges.has(name) { @due.add(name) }
    } else {
      @fail_gauge(name)
      hold(edit @pieces, name, 0)
      hold(edit @removed, name, 0)
    }
  }

  @setup = next
  "started"
}

pub fn Model.obstacle_to(self, next: Setup) -> Obstacle? {
  if next != @setup and not @jobs.is_empty() { return :set_at_station }
  if @pieces.any((_, piece) => piece.place > bay(next, piece.kind).places) { return :place_in_use }
  none
}

pub fn Model.only_tunes(self, next: Setup, name: Name) -> Bool {
  next.gauges.get(name) is some(now)
    and @setup.gauges.get(name) is some(was)
    and now == Gauge { ..was, allowance: now.allowance, warn: now.warn }
}

// ## Parts

fn Model.measure(edit self, reading: Reading) -> Text {
  if @is_built(reading.serial) { return "ERR built" }
  gauge = @setup.gauges.get(reading.gauge) else return "ERR no_gauge"
  if @pieces.get(reading.serial) is some(known) {
    is_repeat = known.gauge == reading.gauge
      and known.size == reading.size
      and known.error_then == gauge.error
    return if is_repeat { @placed(reading.serial) } else { "ERR in_rack" }
  }

  place = @lowest_empty_place(gauge.measures) else return "ERR full"
  @removed.swap_remove(reading.serial)
  @accept(reading, gauge, place)
}

fn Model.remeasure(edit self, reading: Reading) -> Text {
  gauge = @setup.gauges.get(reading.gauge) else return "ERR no_gauge"
  known = @pieces.get(reading.serial) else return "ERR no_part"
  if known.kind != gauge.measures { return "ERR wrong_kind" }
  if @failed_gauges.has(reading.gauge) { return "ERR unchecked" }
  if @is_at_station(reading.serial) { return "ERR in_set" }
  @accept(reading, gauge, known.place)
}

fn Model.accept(edit self, reading: Reading, gauge: Gauge, place: Int) -> Text {
  is_held = @is_from_untrusted(reading)
  is_over_allowance = not is_held and @count_reading(reading.gauge)
  @pieces[reading.serial] = Piece {
    kind: gauge.measures,
    place,
    gauge: reading.gauge,
    size: reading.size,
    error_then: gauge.error,
    measured_at: @now,
    is_held,
    is_over_allowance,
  }

  @placed(reading.serial)
}

// Whether the gauge has been untrusted since the reading was first sent, by either request.
fn Model.is_from_untrusted(self, reading: Reading) -> Bool {
  @failed_gauges.has(reading.gauge) or @refused.get(reading) == true
}

// A refused reading is remembered until it's accepted. Returns the reply that it's given.
fn Model.remember(edit self, reading: Reading, reply: Text) -> Text {
  if reply.starts_with("OK") {
    @refused.swap_remove(reading)
    return reply
  }

  @refused[reading] = @is_from_untrusted(reading)

  // A part that's out may have been reworked, if the reading gives it another size.
  if edit @removed.get(reading.serial) is some(piece) and piece.size != reading.size {
    piece.is_held = true
  }

  reply
}

fn Model.remove(edit self, serial: Str) -> Text {
  if @is_at_station(serial) { return "ERR in_set" }
  @removed[serial] = @pieces.get(serial) else return "ERR no_part"
  @pieces.retain((other, _) => other != serial)
  "OK"
}

fn Model.restock(edit self, serial: Str) -> Text {
  if @pieces.has(serial) { return @placed(serial) }
  if @is_built(serial) { return "ERR built" }
  piece = @removed.get(serial) else return "ERR no_part"
  place = @lowest_empty_place(piece.kind) else return "ERR full"
  @pieces[serial] = Piece { ..piece, place }
  @removed.swap_remove(serial)
  @placed(serial)
}

fn Model.lowest_empty_place(self, kind: Kind) -> Int? {
  taken = @pieces.values().filter(piece => piece.kind == kind).map(piece => piece.place)
  List.filled_by(bay(@setup, kind).places, i => i + 1).first_where(n => not taken.has(n))
}

// This doesn't call Setup.bay, which the code and its claims already share.
pub fn bay(line_setup: Setup, kind: Kind) -> Bay {
  [line_setup.housing, line_setup.shaft, line_setup.spacer][Int(kind)]
}

pub fn Model.is_at_station(self, serial: Str) -> Bool {
  @jobs.any((_, job) => job.serials.has(serial))
}

pub fn Model.is_built(self, serial: Str) -> Bool {
  @gearboxes.any((_, gearbox) => gearbox.pieces.has(serial))
}

pub fn Model.awaits_check(self, piece: Piece) -> Bool {
  not piece.is_held and piece.measured_at > (@last_good_check.get(piece.gauge) else 0)
}

pub fn Model.is_pending(self, piece: Piece) -> Bool {
  piece.is_over_allowance and @awaits_check(piece)
}

pub fn Model.has_pending(self, gauge: Name) -> Bool {
  @pieces.any((_, piece) => piece.gauge == gauge and @is_pending(piece))
}

// ## Stations and gearboxes

fn Model.join(edit self, station: Str) -> Text {
  if not @jobs.has(station) { @waiting.push_unique(station) }
  "OK"
}

fn Model.leave(edit self, station: Str) -> Text {
  if @jobs.has(station) { return "ERR in_set" }
  @waiting.retain(other => other != station)
  "OK"
}

// The station that has waited longest gets these parts. Returns that station.
pub fn Model.release(edit self, serials: List<Text>) -> Text {
  station = @waiting.remove(0)
  @set_count += 1
  @jobs[station] = Job { number: @set_count, serials }
  station
}

fn Model.report(edit self, outcome: Outcome, station: Str, number: Int) -> Text {
  if @jobs.get(station) is some(job) and job.number == number {
    @end_job(outcome, station, job)
    if outcome is not :built { return "OK" }
  }

  // A report that's late, repeated or from the wrong station changes nothing.
  if outcome is :built and @gearboxes.get(number) is some(gearbox) and gearbox.station == station {
    if gearbox.is_suspect() { "OK suspect" } else { "OK" }
  } else {
    "ERR no_set"
  }
}

fn Model.end_job(edit self, outcome: Outcome, station: Str, job: Job) {
  @jobs.swap_remove(station)
  match outcome {
    :built => {
      pieces = Map.of(job.serials, serial => (serial, @pieces[serial]))
      @gearboxes[job.number] = Gearbox { station, pieces }
      @pieces.retain((serial, _) => not job.serials.has(serial))
    }
    :failed => for serial in job.serials {
      edit piece = @pieces[serial]
      piece.failures.push(job.number)
      if piece.failures.size > 1 { piece.is_held = true }
    }
    :returned => {}
  }
}

fn Model.pass(edit self, number: Int) -> Text {
  edit gearbox = @gearboxes.get(number) else return "ERR no_gearbox"
  gearbox.has_passed = true
  "OK"
}

fn Model.strip(edit self, number: Int) -> Text {
  if @gearboxes.swap_remove(number) is none { "ERR no_gearbox" } else { "OK" }
}

pub fn Model.suspects(self) -> List<Int> {
  @gearboxes.keys().filter(number => @gearboxes[number].is_suspect()).sorted()
}

// The sets that have been stopped, and the gearboxes that are suspect.
pub fn Model.spoiled_count(self) -> Int {
  @jobs.count((_, job) => job.serials.any(serial => @pieces[serial].is_held)) + @suspects().size
}

// ## Which parts fit

// The least and the most that a piece's true size can be.
fn Model.extremes(self, piece: Piece) -> (Int, Int) {
  error = @setup.gauges[piece.gauge].error
  (piece.size - error, piece.size + error)
}

// The least and the most clearance, from the extremes of a housing, a shaft and a spacer.
fn clearance_of(sizes: [(Int, Int)]) -> (Int, Int) {
  [h, s, p] = sizes else panic("a set has three parts")
  (h.0 - s.1 - p.1, h.1 - s.0 - p.0)
}

fn Model.clearance(self, serials: [Text]) -> (Int, Int) {
  clearance_of(serials.map(serial => @extremes(@pieces[serial])))
}

fn Model.allows(self, clearance: (Int, Int)) -> Bool {
  @setup.clearance.min <= clearance.0 and clearance.1 <= @setup.clearance.max
}

fn Model.is_free(self, serial: Str) -> Bool {
  not @pieces[serial].is_held and not @is_pending(@pieces[serial]) and not @is_at_station(serial)
}

pub fn Model.could_be_released(self, serials: [Text]) -> Bool {
  [h, s, p] = serials.map(serial => @pieces[serial])[..] else return false
  if not (h.kind is :housing and s.kind is :shaft and p.kind is :spacer) { return false }
  if not serials.all(serial => @is_free(serial)) { return false }
  if h.failures.any(set => s.failures.has(set) and p.failures.has(set)) { return false }
  @allows(@clearance(serials))
}

// The serials of the free pieces of one kind, with the oldest first.
pub fn Model.free(self, kind: Kind) -> List<Text> {
  @pieces.keys().filter(serial => @pieces[serial].kind == kind and @is_free(serial))
}

pub fn Model.possible_sets(self) -> List<List<Text>> {
  var sets = List<List<Text>>()
  for h in @free(:housing) {
    for s in @free(:shaft) {
      for p in @free(:spacer) {
        if @could_be_released([h, s, p]) { sets.push([h, s, p]) }
      }
    }
  }

  sets
}

// The lower this is, the sooner the set should go.
pub fn Model.rank(self, set: [Text]) -> (List<Int>, Int) {
  possible = @possible_sets()
  uses = set.map(serial => possible.count(other => other.has(serial))).sorted()
  older_count = set.sum(
    serial => @free(@pieces[serial].kind).find(serial) else panic("a possible set's parts are free")
  )
  (uses, older_count)
}

// A station is waiting, no part can come in, and not all of any kind are at stations.
pub fn Model.is_stalled(self) -> Bool {
  not @waiting.is_empty() and Kind.all.all(kind => {
    places = bay(@setup, kind).places
    @pieces.count((_, piece) => piece.kind == kind) == places and @jobs.size < places
  })
}

// ## Which parts are short

// `count` parts of these sizes.
pub data Short { kind: Kind, low: Int, high: Int, count: Int }

// Tries every way to give each wanted part two leftovers of its own, so that no size that can be
// made would help the rest.
pub fn Model.can_complete(
  self,
  kind: Kind,
  wanted: [Short],
  firsts: [Text],
  seconds: [Text],
) -> Bool {
  short = wanted.first()
    else return not firsts.any(first => seconds.any(second => @can_help(kind, first, second)))
  firsts.any(first => seconds.any(second => {
    @suits(short, first, second)
      and @can_complete(
        kind,
        wanted[1..],
        firsts.filter(other => other != first),
        seconds.filter(other => other != second),
      )
  }))
}

fn Model.can_help(self, kind: Kind, first: Str, second: Str) -> Bool {
  makeable = bay(@setup, kind).sizes
  for size in makeable.min..=makeable.max {
    if @suits(Short { kind, low: size, high: size, count: 1 }, first, second) { return true }
  }

  false
}

// Whether any part of these sizes, read on any gauge of its kind, would fit with the other two.
fn Model.suits(self, short: Short, first: Str, second: Str) -> Bool {
  @setup.gauges.all((_, gauge) => {
    if gauge.measures != short.kind { return true }
    var sizes: List<(Int, Int)> = [@extremes(@pieces[first]), @extremes(@pieces[second])]
    sizes.insert(Int(short.kind), (short.low - gauge.error, short.high + gauge.error))
    @allows(clearance_of(sizes))
  })
}

// ## What clients see

pub fn Model.label(self, serial: Str) -> Text {
  "{serial}@{@pieces[serial].kind.letter}{@pieces[serial].place}"
}

fn Model.placed(self, serial: Str) -> Text {
  piece = @pieces[serial]
  ending = if piece.is_held { " held" } else if @is_pending(piece) { " pending" } else { "" }
  "OK {@label(serial)}{ending}"
}

pub fn Model.set_notice(self, station: Str) -> Text {
  job = @jobs[station]
  details = "{station} {job.number} {job.serials.map(serial => @label(serial)).join(" ")}"
  if job.serials.any(serial => @pieces[serial].is_held) { return "STOP {details}" }
  (least, most) = @clearance(job.serials)
  "SET {details} {least}..{most}"
}

pub fn Model.gauge_notices(self) -> List<Text> {
  var lines = List<Text>()
  for name in @failed_gauges {
    if @setup.gauges.has(name) { lines.push("CALIBRATE {name}") }
  }

  for name, offset in @offsets { lines.push("DRIFT {name} {offset}") }
  for name in @due { lines.push("DUE {name}") }
  for serial, piece in @pieces {
    if piece.is_held and not @is_at_station(serial) { lines.push("REMEASURE {@label(serial)}") }
  }

  if not @suspects().is_empty() { lines.push("SUSPECTS {@suspects().size}") }
  lines
}

pub fn Model.rack_listing(self) -> Text {
  serials = @pieces.keys().sorted_by(serial => (Int(@pieces[serial].kind), @pieces[serial].place))
  listing(serials.map(serial => @describe(serial)))
}

pub fn Model.suspect_listing(self) -> Text {
  listing(@suspects().map(number => "{number} {@gearboxes[number].pieces.keys()[0]}"))
}

pub fn Model.gauge_listing(self) -> Text {
  listing(gauge_names.filter(name => @setup.gauges.has(name)).map(name => @describe_gauge(name)))
}

fn listing(lines: List<Text>) -> Text { (["OK {lines.size}"] + lines).join("\n") }

fn Model.describe(self, serial: Str) -> Text {
  piece = @pieces[serial]
  standing = if piece.is_held {
    "held"
  } else if @is_pending(piece) {
    "pending"
  } else if @awaits_check(piece) {
    "unconfirmed"
  } else {
    "confirmed"
  }

  whereabouts = if @is_at_station(serial) { " in_set" } else { "" }
  "{@label(serial)} {piece.size} {piece.gauge} {standing}{whereabouts}"
}

fn Model.describe_gauge(self, name: Name) -> Text {
  if @failed_gauges.has(name) { return "{name} untrusted 0" }
  if @offsets.has(name) { return "{name} drifting 0" }
  allowed = @allowed.get(name) else return "{name} good -"
  "{name} good {max(allowed - @reading_counts[name], 0)}"
}
