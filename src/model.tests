// Plays long random shifts against a plain model of the line, which is written from the spec. It
// sees only requests, replies and notices, and tells time by counting requests.
import random
import ./helpers { new_line, send }
import ./notices
import ./state { State }

// These repeat helpers.setup_json.
table Gauge | kind: Str | error: Int | master: Int {
  bore      | "h"       | 3          | 1000
  bore2     | "h"       | 1          | 1000
  length    | "s"       | 2          | 900
  shim      | "p"       | 1          | 50
}

data Piece { gauge: Gauge, size: Int, measured_at: Int, is_held: Bool, failures: List<Int> = [] }
data Job { number: Int, serials: List<Text> }
data Gearbox { station: Text, pieces: Map<Text, Piece>, has_passed: Bool = false }

fn Gearbox.is_suspect(self) -> Bool { not @has_passed and @pieces.any((_, piece) => piece.is_held) }

type Model {
  now: Int = 0,
  last_good_check: List<Int> = [0, 0, 0, 0],
  is_failed: List<Bool> = [false, false, false, false],
  pieces: Map<Text, Piece> = Map(),
  jobs: Map<Text, Job> = Map(),
  waiting: List<Text> = [],
  gearboxes: Map<Int, Gearbox> = Map(),
  stripped_serials: List<Text> = [],
  set_count: Int = 0,
  built_count: Int = 0,
  // What has happened, so that a test can tell whether it tried everything.
  seen: Set<Text> = Set(),
}

fn Model.is_at_station(self, serial: Str) -> Bool { @jobs.any((_, job) => job.serials.has(serial)) }

fn Model.check(edit self, edit state: State, gauge: Gauge, offset: Int) {
  is_good = -gauge.error <= offset <= gauge.error
  expect send(edit state, "CHECK {gauge.name} {gauge.master + offset}")
    == if is_good { "OK good" } else { "OK failed" }
  @is_failed[Int(gauge)] = not is_good
  if is_good {
    @last_good_check[Int(gauge)] = @now
    return
  }

  since = @last_good_check[Int(gauge)]
  hold(edit @pieces, gauge, since)
  for _, edit gearbox in @gearboxes { hold(edit gearbox.pieces, gauge, since) }
}

fn hold(edit pieces: Map<Text, Piece>, gauge: Gauge, since: Int) {
  for _, edit piece in pieces {
    if piece.gauge == gauge and piece.measured_at > since { piece.is_held = true }
  }
}

fn Model.measure(edit self, edit state: State, gauge: Gauge, serial: Str, size: Int) {
  reply = send(edit state, "MEASURE {gauge.name} {serial} {size}")
  if @gearboxes.any((_, gearbox) => gearbox.pieces.has(serial)) {
    expect reply == "ERR built"
    @seen.add("a built part was refused")
  } else if @pieces.get(serial) is some(known) {
    expect reply.starts_with("OK") == (known.gauge == gauge and known.size == size)
  } else if @pieces.count((_, piece) => piece.gauge.kind == gauge.kind) == 3 {
    expect reply == "ERR full"
  } else {
    expect reply.starts_with("OK")
    @pieces[serial] = Piece { gauge, size, measured_at: @now, is_held: @is_failed[Int(gauge)] }
    if @stripped_serials.has(serial) { @seen.add("a stripped part came back") }
  }
}

fn Model.remeasure(edit self, edit state: State, gauge: Gauge, serial: Str, size: Int) {
  is_allowed = @pieces.get(serial)?.gauge.kind == gauge.kind
    and not @is_failed[Int(gauge)]
    and not @is_at_station(serial)
  expect send(edit state, "REMEASURE {gauge.name} {serial} {size}").starts_with("OK") == is_allowed
  if is_allowed {
    @pieces[serial] = Piece { gauge, size, measured_at: @now, is_held: false }
  }
}

fn Model.remove(edit self, edit state: State, serial: Str) {
  is_allowed = @pieces.has(serial) and not @is_at_station(serial)
  expect (send(edit state, "REMOVE {serial}") == "OK") == is_allowed
  if is_allowed { @pieces.swap_remove(serial) }
}

// A station with no set asks for one, and otherwise reports on the one that it has.
fn Model.work(edit self, edit state: State, station: Str, verb: Str) {
  job = @jobs.swap_remove(station) else {
    expect send(edit state, "READY {station}") == "OK"
    @waiting.push_unique(station)
    return
  }

  is_suspect = verb == "BUILT" and job.serials.any(serial => @pieces[serial].is_held)
  expect send(edit state, "{verb} {station} {job.number}")
    == if is_suspect { "OK suspect" } else { "OK" }
  if verb == "BUILT" { @built_count += 1 }
  for serial in job.serials {
    if verb == "BUILT" {
      piece = @pieces.swap_remove(serial) else panic("a set's parts are in the rack")
      @gearboxes.get_or_insert(job.number, Gearbox { station, pieces: Map() }).pieces[serial] =
        piece
    } else if verb == "FAILED" {
      edit piece = @pieces[serial]
      piece.failures.push(job.number)
      if piece.failures.size > 1 { piece.is_held = true }
    }
  }
}

fn Model.leave(edit self, edit state: State, station: Str) {
  expect send(edit state, "AWAY {station}") == if @jobs.has(station) { "ERR in_set" } else { "OK" }
  if @waiting.has(station) { @seen.add("a waiting station left") }
  @waiting.retain(other => other != station)
}

// A report that's late, repeated or from the wrong station changes nothing.
fn Model.misreport(edit self, edit state: State, station: Str, verb: Str, number: Int) {
  if @jobs.get(station)?.number == number { return }
  reply = send(edit state, "{verb} {station} {number}")
  if verb == "BUILT" and @gearboxes.get(number) is some(gearbox) and gearbox.station == station {
    expect reply == if gearbox.is_suspect() { "OK suspect" } else { "OK" }
    @seen.add("a gearbox was reported twice")
  } else {
    expect reply == "ERR no_set"
  }
}

fn Model.pass(edit self, edit state: State, number: Int) {
  expect send(edit state, "PASSED {number}")
    == if @gearboxes.has(number) { "OK" } else { "ERR no_gearbox" }
  edit gearbox = @gearboxes.get(number) else return
  if gearbox.is_suspect() { @seen.add("a suspect passed") }
  gearbox.has_passed = true
}

fn Model.strip(edit self, edit state: State, number: Int) {
  expect send(edit state, "STRIPPED {number}")
    == if @gearboxes.has(number) { "OK" } else { "ERR no_gearbox" }
  gearbox = @gearboxes.swap_remove(number) else return
  if gearbox.is_suspect() { @seen.add("a suspect was stripped") }
  @stripped_serials.extend(gearbox.pieces.keys())
}

fn Model.could_be_released(self, serials: [Text]) -> Bool {
  [h, s, p] = serials.map(serial => @pieces[serial])[..] else return false
  h.gauge.kind == "h"
    and s.gauge.kind == "s"
    and p.gauge.kind == "p"
    and serials.all(serial => not @pieces[serial].is_held and not @is_at_station(serial))
    and not h.failures.any(set => s.failures.has(set) and p.failures.has(set))
    and (h.size - h.gauge.error) - (s.size + s.gauge.error) - (p.size + p.gauge.error) >= 40
    and (h.size + h.gauge.error) - (s.size - s.gauge.error) - (p.size - p.gauge.error) <= 60
}

fn serial_of(label: Str) -> Text { label.cut('@').0 }

fn Model.read_sets(edit self, state: State) {
  lines = notices.current(state, :stations).map(line => line.words().map(word => copy word))
  for words in lines.sorted_by(words => words[2].to_int() else panic("a set has a number")) {
    (station, serials) = (words[1], words[3..6].map(label => serial_of(label)))
    if not @jobs.has(station) {
      expect @could_be_released(serials) and @waiting.remove(0) == station
      @set_count += 1
      @jobs[station] = Job { number: @set_count, serials }
    }

    expect words[2] == "{@jobs[station].number}" and serials == @jobs[station].serials
    expect words[0] == if serials.any(serial => @pieces[serial].is_held) { "STOP" } else { "SET" }
  }

  expect lines.size == @jobs.size
}

fn Model.compare(self, edit state: State) {
  serials = @pieces.keys()
  if not @waiting.is_empty() {
    for h in serials.filter(serial => @pieces[serial].gauge.kind == "h") {
      for s in serials.filter(serial => @pieces[serial].gauge.kind == "s") {
        for p in serials { expect not @could_be_released([h, s, p]) }
      }
    }
  }

  requested = notices.current(state, :gauges)
    .filter_map(line => line.strip_prefix("REMEASURE ").map(serial_of))
  expect requested.sorted()
    == serials.filter(serial => @pieces[serial].is_held and not @is_at_station(serial)).sorted()

  suspects = @gearboxes.keys().filter(number => @gearboxes[number].is_suspect()).sorted()
  expect send(edit state, "SUSPECTS").lines().join(",")
    == (["OK {suspects.size}"] + suspects.map(number => "{number} {@housing_in(number)}")).join(",")
}

fn Model.housing_in(self, gearbox: Int) -> Text { @gearboxes[gearbox].pieces.keys()[0] }

// Sends one random request, and compares all that can be seen afterwards.
fn Model.step(edit self, edit state: State, edit rng: random.Rng) {
  @now += 1
  gauge = Gauge.all[rng.below(4)]
  size = gauge.master + rng.below(13) - 6
  fresh = "{gauge.kind}{rng.below(60)}"
  known = rng.choice(@pieces.keys()) else fresh
  station = ["a", "b", "c"][rng.below(3)]
  recent_set = max(@set_count + 1 - rng.below(6), 0)
  match rng.below(34) {
    0 => @check(edit state, gauge, rng.below(13) - 6)
    1..=3 => @check(edit state, gauge, 0)
    4..=14 => @measure(edit state, gauge, fresh, size)
    15..=19 => @remeasure(edit state, gauge, known, size)
    20 => @remove(edit state, known)
    21 => @work(edit state, station, "RETURN")
    22 | 23 => @work(edit state, station, "FAILED")
    24..=29 => @work(edit state, station, "BUILT")
    30 => @leave(edit state, station)
    31 => @misreport(edit state, station, ["BUILT", "FAILED", "RETURN"][rng.below(3)], recent_set)
    32 => @pass(edit state, recent_set)
    else => @strip(edit state, recent_set)
  }

  @read_sets(state)
  @compare(edit state)
}

fn play_shift(seed: Int) -> Model {
  var rng = random.new(seed), state = new_line(), model = Model {}
  for _ in 0..600 { model.step(edit state, edit rng) }
  model
}

test "whole shifts agree with the model" {
  set_time_limit(120s)
  var seen = Set<Text>()
  for seed in 0..20 {
    model = play_shift(seed)
    expect model.built_count >= 5  // Otherwise the shift has tested very little.
    seen.add_all(model.seen)
  }

  expect seen.keys().sorted() == [
    "a built part was refused",
    "a gearbox was reported twice",
    "a stripped part came back",
    "a suspect passed",
    "a suspect was stripped",
    "a waiting station left",
  ]
}

// `stet test --for 5m` gives this one new seeds for as long as it runs.
test "any shift agrees with the model" (seed: Int) {
  set_time_limit(120s)
  _ = play_shift(seed)
}
