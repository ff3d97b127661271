// Draws the steps of a random shift. It looks at the model only to make them likely to matter.
import random
import ../helpers { small_setup }
import ../setup { Gauge, Limits, Setup }
import ./rules { Model, Outcome, Reading, Step, gauge_names }

// What a shift has beyond the everyday work: gauges with an `allowance` or a `warn`, or restocking.
pub type Mix = plain | allowances | restocking | both

// How often each move comes up in each mix.
table Move          | plain: Int | allowances: Int | restocking: Int | both: Int {
  wild_check        | 1          | 1               | 1               | 1
  near_check        | 0          | 1               | 0               | 1
  true_check        | 3          | 2               | 3               | 2
  due_check         | 0          | 2               | 0               | 2
  measure           | 11         | 9               | 11              | 9
  remeasure         | 5          | 5               | 5               | 5
  remove            | 1          | 1               | 1               | 1
  give_back         | 1          | 1               | 1               | 1
  fail_set          | 2          | 2               | 2               | 2
  build             | 6          | 6               | 6               | 6
  leave             | 1          | 1               | 1               | 1
  misreport         | 1          | 1               | 1               | 1
  pass              | 1          | 1               | 1               | 1
  strip             | 1          | 1               | 1               | 1
  repeat_reading    | 1          | 1               | 1               | 1
  measure_refused   | 2          | 2               | 2               | 2
  remeasure_refused | 2          | 2               | 2               | 2
  alter             | 1          | 0               | 1               | 0
  alter_or_tune     | 0          | 1               | 0               | 1
  move_part         | 0          | 0               | 10              | 10
}

fn Move.weight(self, mix: Mix) -> Int {
  match mix {
    :plain => @plain
    :allowances => @allowances
    :restocking => @restocking
    :both => @both
  }
}

// How many times the gauges are tuned before the shift begins.
pub fn Mix.first_tunings(self) -> Int {
  if self is :allowances | :both { 16 } else { 0 }
}

// Returns none if the move that comes up has nothing to act on.
pub fn next_step(model: Model, mix: Mix, edit rng: random.Rng) -> Step? {
  gauge = gauge_names[rng.below(4)]
  master = model.setup.gauges.get(gauge)?.master else 1000
  size = master + rng.below(13) - 6
  fresh = any_serial(edit rng)
  known = rng.choice(model.pieces.keys()) else fresh
  station = ["a", "b", "c"][rng.below(3)]
  recent_set = max(model.set_count + 1 - rng.below(6), 0)
  match any_move(mix, edit rng) {
    :wild_check => if rng.below(4) == 0 {
      :fault(gauge, ["", "OVER", "{master}.0", "{master} LOW"][rng.below(4)])
    } else {
      :check(gauge, size)
    }
    :near_check => :check(gauge, master + rng.below(5) - 2)
    :true_check => :check(gauge, master)
    // Someone answers a call for a check, or a small allowance would leave little to build with.
    :due_check => if rng.choice(model.due.keys()) is some(due) {
      :check(due, model.setup.gauges[due].master)
    } else {
      :measure(Reading { gauge, serial: fresh, size })
    }
    :measure => :measure(Reading { gauge, serial: fresh, size })
    :remeasure => :remeasure(Reading { gauge, serial: known, size })
    :remove => :remove(known)
    :give_back => work(model, station, :returned)
    :fail_set => work(model, station, :failed)
    :build => work(model, station, :built)
    :leave => :away(station)
    :misreport => {
      outcome = Outcome.all[rng.below(3)]
      if model.jobs.get(station)?.number == recent_set { return none }
      :report(outcome, station, recent_set)
    }
    :pass => :pass(recent_set)
    :strip => :strip(recent_set)
    :repeat_reading => {
      piece = try model.pieces.get(known)
      :measure(Reading { gauge: piece.gauge, serial: known, size: piece.size })
    }
    :measure_refused => :measure(try rng.choice(model.refused.keys()))
    :remeasure_refused =>
      :remeasure(try rng.choice(model.refused.keys().filter(sent => model.pieces.has(sent.serial))))
    :alter_or_tune if rng.below(2) == 0 => :restart(tuned(model.setup, edit rng))
    :alter | :alter_or_tune => :restart(altered(model.setup, edit rng))
    :move_part => move_part(model, known, edit rng)
  }
}

fn any_move(mix: Mix, edit rng: random.Rng) -> Move {
  moves = Move.all.flat_map(move => List.filled(move.weight(mix), move))
  moves[rng.below(moves.size)]
}

fn any_serial(edit rng: random.Rng) -> Text { "n{rng.below(150)}" }

// A station with no set asks for one, and otherwise reports on the one that it has.
fn work(model: Model, station: Str, outcome: Outcome) -> Step {
  job = model.jobs.get(station) else return :ready(station)
  :report(outcome, station, job.number)
}

// Takes a part out, sends a reading of one that's out, or tries to bring back any part.
fn move_part(model: Model, known: Str, edit rng: random.Rng) -> Step? {
  out = rng.choice(model.removed.keys()) else known
  match rng.below(11) {
    0..=2 => :remove(known)
    3..=7 => :restock(out)
    8 => :restock(known)
    9 => {
      size = try model.removed.get(out)?.size
      gauge = gauge_names[rng.below(4)]
      :remeasure(Reading { gauge, serial: out, size: size + rng.below(3) - 1 })
    }
    else => :restock(any_serial(edit rng))
  }
}

// Changes one thing, or nothing. Only bore2 is dropped or moved, so each kind keeps a gauge.
fn altered(line_setup: Setup, edit rng: random.Rng) -> Setup {
  var next = copy line_setup
  match rng.below(10) {
    0 => next.clearance = Limits { min: 38 + rng.below(4), max: 59 + rng.below(4) }
    1 => next.housing.places = 2 + rng.below(3)
    2 => next.shaft.places = 2 + rng.below(3)
    3 => next.spacer.places = 2 + rng.below(3)
    4 => { next.gauges.swap_remove("bore2") }
    5 => next.gauges["bore2"] = small_setup().gauges[gauge_names[rng.below(4)]]
    6 | 7 => if edit next.gauges.get(gauge_names[rng.below(4)]) is some(gauge) {
      if rng.below(4) == 0 {
        gauge.master += 1
      } else {
        error = rng.below(4)
        gauge = Gauge { ..gauge, error, warn: gauge.warn.map(warn => min(warn, error)) }
      }
    }
    8 => next.spacer.sizes = Limits { min: 20 + rng.below(35), max: 55 + rng.below(25) }
    else => {}
  }

  next
}

// Gives one gauge another allowance or warn, or takes one away.
pub fn tuned(line_setup: Setup, edit rng: random.Rng) -> Setup {
  var next = copy line_setup
  if edit next.gauges.get(gauge_names[rng.below(4)]) is some(gauge) {
    match rng.below(10) {
      0 => gauge.allowance = none
      1 => gauge.warn = none
      2..=5 => gauge.warn = rng.below(gauge.error + 1)
      else => gauge.allowance = rng.below(5)
    }
  }

  next
}
