// Takes each step on both the worker's state and the model, and judges the one by the other. It
// sees only replies and notices.
import ../commands
import ../helpers { new_line, send }
import ../notices
import ../rack { Obstacle }
import ../setup { Kind }
import ../state { State }
import ./rules { Model, Short, Step, bay, gauge_names }

pub data Line { state: State, model: Model }

pub fn Line.new() -> Line { Line { state: new_line(), model: Model {} } }

pub fn Line.take_step(edit self, step: Step) {
  spoiled = @model.spoiled_count()
  expect carry_out(edit @state, step) == @model.take_step(step)
  if step is :check(gauge, _) | :fault(gauge, _) and @model.allowed.get(gauge) is some(allowed) {
    expect @model.spoiled_count() - spoiled <= allowed
  }
}

fn carry_out(edit state: State, step: Step) -> Text {
  request = match step {
    :check(gauge, size) => "CHECK {gauge} {size}"
    :fault(gauge, words) => "CHECK {gauge} {words}"
    :measure(reading) => "MEASURE {reading.gauge} {reading.serial} {reading.size}"
    :remeasure(reading) => "REMEASURE {reading.gauge} {reading.serial} {reading.size}"
    :remove(serial) => "REMOVE {serial}"
    :restock(serial) => "RESTOCK {serial}"
    :ready(station) => "READY {station}"
    :away(station) => "AWAY {station}"
    :report(outcome, station, number) => "{outcome.verb} {station} {number}"
    :pass(number) => "PASSED {number}"
    :strip(number) => "STRIPPED {number}"
    :restart(next) => {
      commands.adopt(edit state, next) catch Obstacle(obstacle) { return obstacle.name }
      return "started"
    }
  }

  send(edit state, request)
}

// Compares all that can be seen, and returns the notices for machinists.
pub fn Line.compare(edit self) -> List<Text> {
  @read_sets()
  expect @model.waiting.is_empty() or @model.possible_sets().is_empty()
  expect notices.current(@state, :gauges).sorted() == @model.gauge_notices().sorted()
  for name in gauge_names { expect @model.due.has(name) or not @model.has_pending(name) }

  expect send(edit @state, "RACK") == @model.rack_listing()
  expect send(edit @state, "SUSPECTS") == @model.suspect_listing()
  expect send(edit @state, "GAUGES") == @model.gauge_listing()

  advice = notices.current(@state, :machinists)
  @compare_advice(advice)
  if @model.is_stalled() {
    @expect_call_for_help(notices.current(@state, :gauges) + advice)
  }

  advice
}

// Several sets may be equally good, so the worker chooses. This judges each choice that it has just
// made, tells the model, and compares the sets at stations.
fn Line.read_sets(edit self) {
  lines = notices.current(@state, :stations).map(line => line.words().map(word => copy word))
  for words in lines.sorted_by(words => words[2].to_int() else panic("a set has a number")) {
    (station, serials) = (words[1], words[3..6].map(label => serial_of(label)))
    if not @model.jobs.has(station) {
      expect @model.could_be_released(serials)
      for other in @model.possible_sets() { expect @model.rank(serials) <= @model.rank(other) }
      expect @model.release(serials) == station
    }

    expect words.join(" ") == @model.set_notice(station)
    expect notices.current(@state, :station(station)) == [@model.set_notice(station)]
  }

  expect lines.size == @model.jobs.size
}

fn serial_of(label: Str) -> Text { label.cut('@').0 }

// The advice is about the parts that are left once every possible set has gone. So this sends them
// all to spare stations, on a copy of the line, and judges the advice by what's still free there.
// Pending parts count as free, so their gauges are checked first, with no station waiting.
fn Line.compare_advice(self, advice: [Text]) {
  var ahead = copy self
  for station in @model.waiting { ahead.take_step(:away(station)) }
  for name, gauge in @model.setup.gauges {
    if @model.has_pending(name) { ahead.take_step(:check(name, gauge.master)) }
  }

  var expected =
    Kind.all.filter(kind => ahead.model.free(kind).is_empty()).map(kind => "OUT {kind.name}")
  while not ahead.model.possible_sets().is_empty() {
    ahead.take_step(:ready("spare{ahead.model.set_count}"))
    ahead.read_sets()
  }

  left = ahead.model
  kept_places = if @model.waiting.is_empty() { 0 } else { @model.jobs.size }
  if Kind.all.all(kind => 0 < left.free(kind).size == bay(left.setup, kind).places - kept_places) {
    for kind in Kind.all { expected.push("CLEAR {@model.label(left.free(kind)[0])}") }
  }

  expect advice.filter(line => parse_short(line) is none) == expected
  shorts = advice.filter_map(line => parse_short(line))
  for kind in Kind.all {
    compare_shortages(left, kind, shorts.filter(short => short.kind == kind))
  }
}

pub fn parse_short(line: Str) -> Short? {
  ["SHORT", kind, sizes, count] = line.words().list()[..] else return none
  (low, high) = sizes.cut_text("..")
  Short {
    kind: try Kind.from_name(kind),
    low: try low.to_int(),
    high: try (try high).to_int(),
    count: try count.to_int(),
  }
}

fn compare_shortages(left: Model, kind: Kind, shorts: [Short]) {
  [firsts, seconds] = Kind.all.filter(other => other != kind).map(other => left.free(other))[..]
    else panic("there are three kinds")
  makeable = bay(left.setup, kind).sizes
  var wanted = List<Short>()
  for short in shorts {
    expect makeable.min <= short.low <= short.high <= makeable.max and short.count >= 1
    wanted.grow_by(short.count, short)
  }

  expect Set.of(shorts.map(short => (short.low, short.high))).size == shorts.size
  expect left.can_complete(kind, wanted, firsts, seconds)
}

// In a stall, someone has to be asked to remeasure or take out a part, or to check a pending part's
// gauge, without counting on another station to report.
fn Line.expect_call_for_help(self, lines: [Text]) {
  if gauge_names.any(name => @model.has_pending(name) and lines.has("DUE {name}")) { return }
  expect lines.any(line => line.starts_with("REMEASURE") or line.starts_with("CLEAR"))
}
