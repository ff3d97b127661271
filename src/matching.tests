import ./part { Reading }
import ./setup { Microns }

const limits = Limits { min: 40, max: 60 }

// Each gauge is good to 2 microns, so a set fits if its readings give 46 to 54.
fn parts(kind: Kind, sizes: [Microns]) -> List<Part> {
  List.filled_by(sizes.size, i => Part {
    serial: "{kind.letter}{i + 1}",
    kind,
    place: i + 1,
    reading: Reading { gauge: "g", size: sizes[i], error: 2 },
    standing: :confirmed,
  })
}

fn stock(housings: [Microns], shafts: [Microns], spacers: [Microns]) -> Stock {
  Stock.of(parts(:housing, housings) + parts(:shaft, shafts) + parts(:spacer, spacers))
}

fn all_sets(take left: Stock) -> List<Text> {
  var rest = left, sets = List<Text>()
  while rest.take_best(limits) is some(trio) {
    sets.push("{trio.housing.serial} {trio.shaft.serial} {trio.spacer.serial}")
  }

  sets
}

test "a set fits up to the last micron that the gauges' errors leave" {
  for housing in 990..=1010 {
    expect all_sets(stock([housing], [900], [50])).size
      == if 996 <= housing <= 1004 { 1 } else { 0 }
  }
}

test "there's no set without one part of each kind" {
  expect all_sets(stock([], [], [])) == [] and all_sets(stock([1000], [900], [])) == []
}

test "a long shaft gets the only housing that's roomy enough, though an older shaft would fit it" {
  expect all_sets(stock([1004, 1000], [900, 908], [50, 50])) == ["H1 S2 P1", "H2 S1 P2"]
}

test "a long shaft gets a thin spacer" {
  expect all_sets(stock([1000, 1000], [900, 920], [50, 50, 30])) == ["H1 S2 P3", "H2 S1 P1"]
}

test "a part that fits nothing doesn't hold up the others" {
  expect all_sets(stock([1000], [950, 900], [50])) == ["H1 S2 P1"]
}

test "of parts that are alike, the oldest go first" {
  expect all_sets(stock([1000, 1000], [900, 900], [50, 50])) == ["H1 S1 P1", "H2 S2 P2"]
}

type Offset = Int where 0 <= it <= 12
type Offsets = List<Offset> where it.size <= 6

test "no possible set has a more awkward part than the one that's chosen" (
  housings: Offsets,
  shafts: Offsets,
  spacers: Offsets,
) {
  var possible = List<List<Text>>()
  for h, housing in housings {
    for s, shaft in shafts {
      for p, spacer in spacers {
        if (housing - shaft - spacer + 6).abs() <= 4 {
          possible.push(["H{h + 1}", "S{s + 1}", "P{p + 1}"])
        }
      }
    }
  }

  var rest = stock(housings.map(n => 994 + n), shafts.map(n => 894 + n), spacers.map(n => 44 + n))
  trio = rest.take_best(limits) else {
    expect possible.is_empty()
    return
  }

  chosen: List<Text> = [trio.housing.serial, trio.shaft.serial, trio.spacer.serial]
  expect possible.has(chosen)
  for other in possible {
    expect awkwardness(possible, chosen) <= awkwardness(possible, other)
  }
}

fn awkwardness(possible: [List<Text>], set: [Text]) -> List<Int> {
  set.map(serial => possible.count(other => other.has(serial))).sorted()
}
