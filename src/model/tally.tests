// Notes what happens in a shift, so that a test can tell whether it has tried everything. Nothing
// here says what's right.
import ../setup { Name }
import ./draw { Mix }
import ./judge { parse_short }
import ./rules { Model, Reading, Step }

// What twenty shifts of any mix should meet between them.
const everyday_events: List<Text> = [
  "a built part was refused",
  "a gauge in use changed",
  "a gauge in use was dropped",
  "a gearbox was reported twice",
  "a new line didn't hold a removed part",
  "a new line held a removed part",
  "a new setup made a suspect",
  "a part kept its bay from shrinking",
  "a refused reading freed a remeasured part",
  "a refused reading held a remeasured part",
  "a refused reading outlasted a failure",
  "a removed part was measured in",
  "a repeated line held a removed part",
  "a reported fault made a suspect",
  "a set kept the setup from changing",
  "a stripped part came back",
  "a suspect passed",
  "a suspect was stripped",
  "a waiting station left",
  "several parts of a size were short",
  "several sizes of a kind were short",
]

// Shifts with much restocking take out too many parts for these.
const jam_events: List<Text> = ["the rack jammed", "the rack jammed around a station's set"]

const allowance_events: List<Text> = [
  "a check confirmed a pending part",
  "a failed check cost its whole allowance",
  "a gauge with no allowance drifted",
  "a held part became pending",
  "a pending part was held",
  "only a gauge's allowance or warn changed",
]

const restocking_events: List<Text> = [
  "a built part wasn't restocked",
  "a full bay kept a removed part out",
  "a part at a station was restocked",
  "a part that had failed came back",
  "a stripped part wasn't restocked",
  "an unconfirmed part came back confirmed",
  "an unconfirmed part came back held",
]

pub fn events_in(mix: Mix) -> List<Text> {
  everyday_events + match mix {
    :plain => jam_events
    :allowances => jam_events + allowance_events
    :restocking => restocking_events
    :both => allowance_events + restocking_events + ["a part came back pending"]
  }
}

pub type Tally {
  pub readonly events: Set<Text> = Set(),
  pub readonly built_count: Int = 0,
  stripped_serials: Set<Text> = Set(),
  was_unconfirmed: Map<Text, Bool> = Map(),  // For each part, when it was last removed.
}

pub fn Tally.new() -> Tally { Tally {} }

fn Tally.note(edit self, event: Str, has_happened: Bool = true) {
  if has_happened { @events.add(event) }
}

pub fn Tally.note_step(edit self, before: Model, step: Step, after: Model) {
  has_new_suspect = after.suspects().size > before.suspects().size
  match step {
    :check(gauge, _) => @note_check(before, gauge, after)
    :fault(gauge, _) => {
      @note_check(before, gauge, after)
      @note("a reported fault made a suspect", has_new_suspect)
    }
    :measure(reading) | :remeasure(reading) if after.refused.has(reading) => {
      @note("a built part was refused", step is :measure(_) and before.is_built(reading.serial))
      @note_refusal(before, reading, after)
    }
    :measure(reading) => @note_measurement(before, reading)
    :remeasure(reading) => @note_remeasurement(before, reading, after)
    :remove(serial) => if before.pieces.get(serial) is some(piece) {
      @was_unconfirmed[serial] = before.awaits_check(piece) and not before.is_pending(piece)
    }
    :restock(serial) => @note_restock(before, serial, after)
    :ready(_) => {}
    :away(station) => @note("a waiting station left", before.waiting.has(station))
    :report(outcome, station, number) => {
      @built_count += after.gearboxes.size - before.gearboxes.size
      is_repeat = outcome is :built and before.gearboxes.get(number)?.station == station
      @note("a gearbox was reported twice", is_repeat)
    }
    :pass(number) => @note("a suspect passed", before.suspects().has(number))
    :strip(number) => if before.gearboxes.get(number) is some(gearbox) {
      @note("a suspect was stripped", gearbox.is_suspect())
      @stripped_serials.extend(gearbox.pieces.keys())
    }
    :restart(next) => match before.obstacle_to(next) {
      some(:set_at_station) => @note("a set kept the setup from changing")
      some(:place_in_use) => @note("a part kept its bay from shrinking")
      none => {
        @note_new_setup(before, after)
        @note("a new setup made a suspect", has_new_suspect)
      }
    }
  }
}

fn Tally.note_check(edit self, before: Model, name: Name, after: Model) {
  gauge = before.setup.gauges.get(name) else return
  if after.failed_gauges.has(name) {
    cost = after.spoiled_count() - before.spoiled_count()
    @note("a failed check cost its whole allowance", cost > 0 and before.allowed.get(name) == cost)
    @note("a pending part was held", before.has_pending(name))
  } else {
    @note("a check confirmed a pending part", before.has_pending(name))
    @note("a gauge with no allowance drifted", after.offsets.has(name) and gauge.allowance is none)
  }
}

fn Tally.note_refusal(edit self, before: Model, reading: Reading, after: Model) {
  if before.removed.get(reading.serial)?.is_held != false { return }
  (is_new, is_held) = (not before.refused.has(reading), after.removed[reading.serial].is_held)
  @note("a new line held a removed part", is_new and is_held)
  @note("a new line didn't hold a removed part", is_new and not is_held)
  @note("a repeated line held a removed part", not is_new and is_held)
}

fn Tally.note_measurement(edit self, before: Model, reading: Reading) {
  if before.pieces.has(reading.serial) { return }
  is_doubtful = before.refused.get(reading) == true and not before.failed_gauges.has(reading.gauge)
  @note("a refused reading outlasted a failure", is_doubtful)
  @note("a stripped part came back", @stripped_serials.has(reading.serial))
  @note("a removed part was measured in", before.removed.has(reading.serial))
}

fn Tally.note_remeasurement(edit self, before: Model, reading: Reading, after: Model) {
  (was, now) = (before.pieces[reading.serial], after.pieces[reading.serial])
  @note("a held part became pending", was.is_held and after.is_pending(now))
  effect = if now.is_held { "held" } else { "freed" }
  @note("a refused reading {effect} a remeasured part", before.refused.has(reading))
}

fn Tally.note_restock(edit self, before: Model, serial: Str, after: Model) {
  if before.pieces.has(serial) {
    @note("a part at a station was restocked", before.is_at_station(serial))
  } else if before.is_built(serial) {
    @note("a built part wasn't restocked")
  } else if not before.removed.has(serial) {
    @note("a stripped part wasn't restocked", @stripped_serials.has(serial))
  } else if after.pieces.get(serial) is some(piece) {
    standing = if piece.is_held { "held" } else { "confirmed" }
    is_settled = @was_unconfirmed[serial] and not after.awaits_check(piece)
    @note("an unconfirmed part came back {standing}", is_settled)
    @note("a part came back pending", after.is_pending(piece))
    @note("a part that had failed came back", not piece.failures.is_empty())
  } else {
    @note("a full bay kept a removed part out")
  }
}

fn Tally.note_new_setup(edit self, before: Model, after: Model) {
  for name, was in before.setup.gauges {
    now = after.setup.gauges.get(name)
    if now == was { continue }
    if before.only_tunes(after.setup, name) {
      @note("only a gauge's allowance or warn changed")
    } else {
      is_in_use = before.pieces.any((_, piece) => piece.gauge == name and not piece.is_held)
      @note("a gauge in use {if now is none { "was dropped" } else { "changed" }}", is_in_use)
      @note("a pending part was held", before.has_pending(name))
    }
  }
}

// `advice` is the notices for machinists.
pub fn Tally.note_advice(edit self, model: Model, advice: [Text]) {
  is_jammed = advice.any(line => line.starts_with("CLEAR"))
  @note("the rack jammed", is_jammed)
  is_around_set = is_jammed and model.is_stalled() and not model.jobs.is_empty()
  @note("the rack jammed around a station's set", is_around_set)

  shorts = advice.filter_map(line => parse_short(line))
  @note("several parts of a size were short", shorts.any(short => short.count > 1))
  @note(
    "several sizes of a kind were short",
    Set.of(shorts.map(short => short.kind)).size < shorts.size,
  )
}
