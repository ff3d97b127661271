// Plays long random shifts on the worker and on a plain model of the line. In this folder,
// rules.tests is the model, draw.tests chooses each step, judge.tests compares the two, and
// tally.tests notes what has happened.
import random
import ./draw { Mix }
import ./judge { Line }
import ./tally { Tally, events_in }

fn play_shift(seed: Int, mix: Mix) -> Tally {
  var rng = random.new(seed), line = Line(), tally = Tally()
  for _ in 0..mix.first_tunings() {
    line.take_step(:restart(draw.tuned(line.model.setup, edit rng)))
  }

  for turn in 1..=1_500 {
    if draw.next_step(line.model, mix, edit rng) is some(step) {
      before = copy line.model
      line.take_step(step)
      tally.note_step(before, step, line.model)
    }

    // Filing lags far behind the checks in these shifts, as it would after a very large one.
    if turn % 50 == 0 { line.state.gearboxes.file(2) }
    advice = line.compare()
    tally.note_advice(line.model, advice)
  }

  tally
}

test "whole shifts agree with the model, and meet all that their mix should" {
  set_time_limit(120s)
  mix = each(Mix.all)
  var events = Set<Text>()
  for seed in 0..20 {
    tally = play_shift(seed, mix)
    expect tally.built_count >= 5  // Otherwise the shift has tested very little.
    events.add_all(tally.events)
  }

  expect events.keys().sorted() == events_in(mix).sorted()
}

// `stet test --for 5m` gives this new seeds for as long as it runs.
test "any shift agrees with the model" (seed: Int) {
  set_time_limit(120s)
  _ = play_shift(seed, each(Mix.all))
}
