// Plays long random shifts on the worker and on a plain model of the line.
import random
import ../helpers { new_line }
import ../notices
import ./draw { Mix }
import ./rules { Model }
import ./tally { Tally, events_in }

fn play_shift(seed: Int, mix: Mix) -> Tally {
  var rng = random.new(seed), state = new_line(), model = Model {}, tally = Tally()
  for _ in 0..mix.first_tunings() {
    model.take_step(edit state, :restart(draw.tuned(model.setup, edit rng)))
  }

  for turn in 1..=1_500 {
    if draw.next_step(model, mix, edit rng) is some(step) {
      before = copy model
      model.take_step(edit state, step)
      tally.note_step(before, step, model)
    }

    // Filing lags far behind the checks in these shifts, as it would after a very large one.
    if turn % 50 == 0 { state.gearboxes.file(2) }
    model.compare_all(edit state)
    tally.note_advice(model, notices.current(state, :machinists))
  }

  tally
}

test "whole shifts agree with the model, and meet all that their mix should" {
  set_time_limit(120s)
  mix = each(Mix.all)
  var events = Set<Text>()
  for seed in 0..20 {
    tally = play_shift(seed, mix)
    expect tally.built_count >= 5  // Otherwise the shift has tested very little.
    events.add_all(tally.events)
  }

  expect events.keys().sorted() == events_in(mix).sorted()
}

// `stet test --for 5m` gives this new seeds for as long as it runs.
test "any shift agrees with the model" (seed: Int) {
  set_time_limit(120s)
  _ = play_shift(seed, each(Mix.all))
}
