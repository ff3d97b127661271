// Works out which sizes the machinists should make next.
import ./clearance
import ./matching { Stock }
import ./part { Part, Reading }
import ./setup { GaugeError, Kind, Limits, Microns, Setup }

// Any `count` new parts that read within `sizes` would each complete a set from what's left over.
pub data Shortage {
  sizes: Limits,
  count: Int,
  partners: ProofOnly<List<Pair>>,  // The leftovers that those parts would go with.
}

// Parts of the two other kinds, in the order housing, shaft, spacer.
pub data Pair { first: Part, second: Part }

// The parts that would be left if every set that can be made now were made. Looking that far ahead
// shows a size running short while there are still some in the rack.
pub fn leftovers(line_setup: Setup, free_parts: [Part]) -> Stock {
  var stock = Stock.of(free_parts)
  while stock.take_best(line_setup.clearance) is not none {}
  stock
}

// If every place has a part that's left over, or is kept for one of `stuck_sets` sets at stations,
// nothing can come in and no set can go out. Then this returns the oldest leftover of each kind,
// which have had the most chances, for someone to take out.
pub fn parts_to_clear(line_setup: Setup, left: Stock, stuck_sets: Size) -> List<Part> {
  is_jammed = left.housings.size == line_setup.housing.places - stuck_sets
    and left.shafts.size == line_setup.shaft.places - stuck_sets
    and left.spacers.size == line_setup.spacer.places - stuck_sets

  // If all of one kind are at stations, then taking out the others wouldn't help.
  if is_jammed
      and not (left.housings.is_empty() or left.shafts.is_empty() or left.spacers.is_empty()) {
    [left.housings[0], left.shafts[0], left.spacers[0]]
  } else {
    []
  }
}

// The shortages of one kind of part, smallest size first. No leftover part is counted twice.
pub fn shortages(line_setup: Setup, left: Stock, kind: Kind) -> List<Shortage> {
  // Each part that's asked for has two partners that it would fit.
  claim line_setup.worst_error(kind) is some(error)
    and every shortage in result { is_sound(line_setup, kind, error, shortage) }

  // The partners are all leftovers, and none is needed twice.
  claim every part: Part {
    uses_as_first(result, part) <= firsts_for(left, kind).count(other => other == part)
      and uses_as_second(result, part) <= seconds_for(left, kind).count(other => other == part)
  }

  // No pair is left out. One more part couldn't complete any two leftovers that aren't counted.
  claim line_setup.worst_error(kind) is some(error) and every first: Part, second: Part {
    if uses_as_first(result, first) < firsts_for(left, kind).count(other => other == first)
        and uses_as_second(result, second)
          < seconds_for(left, kind).count(other => other == second) {
      is_beyond_help(line_setup, kind, error, first, second)
    }
  }

  // Nor is one lost on the way to a client, which would take two equal notices for one.
  claim has_distinct_ranges(result)

  error = line_setup.worst_error(kind) else panic("a setup has a gauge for each kind")
  var (firsts, seconds) = match kind {
    :housing => (left.shafts, left.spacers)
    :shaft => (left.housings, left.spacers)
    :spacer => (left.housings, left.shafts)
  }

  // The oldest part chooses first, and takes the partner that leaves the machinists most room.
  var found = List<Shortage>()
  for done, first in firsts {
    invariant every shortage in found { is_sound(line_setup, kind, error, shortage) }
    invariant every part: Part {
      uses_as_first(found, part) <= firsts[..done].count(other => other == part)
    }

    invariant every part: Part {
      uses_as_second(found, part) + seconds.count(other => other == part)
        == seconds_for(left, kind).count(other => other == part)
    }

    invariant every earlier: Part, second: Part {
      if uses_as_first(found, earlier) < firsts[..done].count(other => other == earlier)
          and seconds.has(second) {
        is_beyond_help(line_setup, kind, error, earlier, second)
      }
    }

    options =
      seconds.map(second => sizes_needed(line_setup, kind, error, first.reading, second.reading))
    best = options.find_min_by(option => if option is some(sizes) { -width(sizes) } else { 0 })
      else break
    sizes = options[best] else continue
    second = seconds.remove(best)
    add_need(edit found, sizes, proof_only(Pair { first, second }))
  }

  one_for_each_range(found.sorted_by(shortage => shortage.sizes.min))
}

// Batches that began apart can narrow to the same range. They're only joined at the end, or a later
// need would narrow them both.
fn one_for_each_range(batches: [Shortage]) -> List<Shortage> {
  claim has_distinct_ranges(result)
  claim every line_setup: Setup, kind: Kind, error: GaugeError {
    if every batch in batches { is_sound(line_setup, kind, error, batch) } {
      every shortage in result { is_sound(line_setup, kind, error, shortage) }
    }
  }

  claim has_same_uses(result, batches)

  var joined = List<Shortage>()
  for done, batch in batches {
    invariant has_distinct_ranges(joined) and has_same_uses(joined, batches[..done])
    invariant every line_setup: Setup, kind: Kind, error: GaugeError {
      if every other in batches { is_sound(line_setup, kind, error, other) } {
        every shortage in joined { is_sound(line_setup, kind, error, shortage) }
      }
    }

    if joined.find_where(other => other.sizes == batch.sizes) is some(at) {
      joined[at] = Shortage {
        sizes: batch.sizes,
        count: joined[at].count + batch.count,
        partners: proof_only(joined[at].partners + batch.partners),
      }
    } else {
      joined.push(batch)
    }
  }

  joined
}

fn width(sizes: Limits) -> Int { sizes.max - sizes.min + 1 }

// One batch is easier to make than two, so needs are merged while at least half the room remains.
fn add_need(edit found: List<Shortage>, sizes: Limits, pair: ProofOnly<Pair>) {
  claim every line_setup: Setup, kind: Kind, error: GaugeError {
    if suits(line_setup, kind, error, sizes, pair)
        and every shortage in old found { is_sound(line_setup, kind, error, shortage) } {
      every shortage in found { is_sound(line_setup, kind, error, shortage) }
    }
  }

  claim every part: Part {
    uses_as_first(found, part)
        == uses_as_first(old found, part) + (if pair.first == part { 1 } else { 0 })
      and uses_as_second(found, part)
        == uses_as_second(old found, part) + (if pair.second == part { 1 } else { 0 })
  }

  for edit shortage in found {
    both = overlap(shortage.sizes, sizes.min, sizes.max) else continue
    if 2 * width(both) >= max(width(sizes), width(shortage.sizes)) {
      shortage = Shortage {
        sizes: both,
        count: shortage.count + 1,
        partners: proof_only(shortage.partners + [pair]),
      }

      return
    }
  }

  found.push(Shortage { sizes, count: 1, partners: proof_only([pair]) })
}

fn overlap(sizes: Limits, low: Int, high: Int) -> Limits? {
  (from, to) = (max(sizes.min, low), min(sizes.max, high))
  if from <= to { Limits { min: from, max: to } } else { none }
}

// The sizes of `kind` that can be made and would complete a set with two parts of the other kinds,
// which are in the order housing, shaft, spacer.
fn sizes_needed(
  line_setup: Setup,
  kind: Kind,
  error: GaugeError,
  first: Reading,
  second: Reading,
) -> Limits? {
  // Machinists are asked for every size that would do, and for no other.
  claim every made: Reading {
    if made.error == error {
      (result is some(sizes) and sizes.min <= made.size <= sizes.max)
        == (line_setup.bay(kind).sizes.min <= made.size <= line_setup.bay(kind).sizes.max
          and completes(line_setup.clearance, kind, made, first, second))
    }
  }

  total_error = error + first.error + second.error
  (least, most) = (line_setup.clearance.min + total_error, line_setup.clearance.max - total_error)
  makeable = line_setup.bay(kind).sizes
  if kind is :housing {
    contents = first.size + second.size
    return overlap(makeable, contents + least, contents + most)
  }

  room = first.size - second.size
  overlap(makeable, room - most, room - least)
}

// ## What the claims mean

spec fn firsts_for(left: Stock, kind: Kind) -> [Part] {
  if kind is :housing { left.shafts } else { left.housings }
}

spec fn seconds_for(left: Stock, kind: Kind) -> [Part] {
  if kind is :spacer { left.shafts } else { left.spacers }
}

// Any part that reads within `sizes`, on a gauge that's at least this good, fits with the pair.
spec fn suits(line_setup: Setup, kind: Kind, error: GaugeError, sizes: Limits, pair: Pair) -> Bool {
  every made: Reading {
    if made.error <= error and sizes.min <= made.size <= sizes.max {
      completes(line_setup.clearance, kind, made, pair.first.reading, pair.second.reading)
    }
  }
}

// No part that can be made, and is read on a gauge with this error, fits with these two.
spec fn is_beyond_help(
  line_setup: Setup,
  kind: Kind,
  error: GaugeError,
  first: Part,
  second: Part,
) -> Bool {
  makeable = line_setup.bay(kind).sizes
  every made: Reading {
    if made.error == error and makeable.min <= made.size <= makeable.max {
      not completes(line_setup.clearance, kind, made, first.reading, second.reading)
    }
  }
}

spec fn completes(
  limits: Limits,
  kind: Kind,
  made: Reading,
  first: Reading,
  second: Reading,
) -> Bool {
  match kind {
    :housing => clearance.fits(limits, made, first, second)
    :shaft => clearance.fits(limits, first, made, second)
    :spacer => clearance.fits(limits, first, second, made)
  }
}

spec fn has_distinct_ranges(found: [Shortage]) -> Bool {
  every i in 0..found.size {
    every j in 0..i { found[i].sizes != found[j].sizes }
  }
}

spec fn is_sound(line_setup: Setup, kind: Kind, error: GaugeError, shortage: Shortage) -> Bool {
  shortage.count == shortage.partners.size
    and every pair in shortage.partners { suits(line_setup, kind, error, shortage.sizes, pair) }
}

spec fn uses_as_first(found: [Shortage], part: Part) -> Int {
  found.sum(shortage => shortage.partners.count(pair => pair.first == part))
}

spec fn uses_as_second(found: [Shortage], part: Part) -> Int {
  found.sum(shortage => shortage.partners.count(pair => pair.second == part))
}

spec fn has_same_uses(found: [Shortage], others: [Shortage]) -> Bool {
  every part: Part {
    uses_as_first(found, part) == uses_as_first(others, part)
      and uses_as_second(found, part) == uses_as_second(others, part)
  }
}
