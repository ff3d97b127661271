// Chooses which parts go together. It only proposes: the rack checks a set before it's released.
import ./clearance
import ./part { Part }
import ./setup { Kind, Limits }

pub data Trio { housing: Part, shaft: Part, spacer: Part }

// The parts that are free to use. Each list has the one that has waited longest first.
pub data Stock { housings: List<Part>, shafts: List<Part>, spacers: List<Part> }

pub fn Stock.of(parts: [Part]) -> Stock {
  claim every part: Part { result.has(part) == parts.has(part) }

  Stock {
    housings: parts.filter(part => part.kind is :housing),
    shafts: parts.filter(part => part.kind is :shaft),
    spacers: parts.filter(part => part.kind is :spacer),
  }
}

// Calls `visit` with the positions of every three parts that could be a set.
fn Stock.each_possible_set(self, limits: Limits, visit: fn(Int, Int, Int)) {
  for h, housing in @housings {
    for s, shaft in @shafts {
      for p, spacer in @spacers {
        if clearance.fits(limits, housing.reading, shaft.reading, spacer.reading)
            and not failed_together(housing, shaft, spacer) {
          visit(h, s, p)
        }
      }
    }
  }
}

fn failed_together(housing: Part, shaft: Part, spacer: Part) -> Bool {
  housing.failed_in is some(set) and shaft.failed_in == set and spacer.failed_in == set
}

// Removes and returns the best set, if there's any. A part is awkward if few of the possible sets
// have it. The best set has the most awkward part that can be used at all, then the most awkward
// partners for it, and then the parts that have waited longest.
pub fn Stock.take_best(edit self, limits: Limits) -> Trio? {
  claim if result is some(trio) {
    is_possible(limits, trio.housing, trio.shaft, trio.spacer)
  } else {
    identical(self, old self) and @has_no_set(limits)
  }

  // It takes nothing else.
  claim if result is some(trio) {
    every part: Part {
      if (old self).has(part) {
        @has(part) or part == trio.housing or part == trio.shaft or part == trio.spacer
      }
    }
  }

  var housing_uses = List.filled(@housings.size, 0)
  var shaft_uses = List.filled(@shafts.size, 0)
  var spacer_uses = List.filled(@spacers.size, 0)
  @each_possible_set(limits, (h, s, p) => {
    housing_uses[h] += 1
    shaft_uses[s] += 1
    spacer_uses[p] += 1
  })

  var best: Choice? = none
  @each_possible_set(limits, (h, s, p) => {
    uses = ascending(housing_uses[h], shaft_uses[s], spacer_uses[p])
    choice = Choice { uses, youth: h + s + p, positions: (h, s, p) }
    if best is not some(rival) or choice < rival { best = choice }
  })

  (h, s, p) = (try best).positions
  Trio { housing: @housings.remove(h), shaft: @shafts.remove(s), spacer: @spacers.remove(p) }
}

// The lesser of two choices is the better.
type Choice { uses: (Int, Int, Int), youth: Int, positions: (Int, Int, Int) }

Choice is Ordered

fn ascending(a: Int, b: Int, c: Int) -> (Int, Int, Int) {
  (low, high) = (min(a, b), max(a, b))
  (min(low, c), c.clamp(low, high), max(high, c))
}

// ## What the claims mean

// The three parts fit, and haven't already failed in one assembly.
pub spec fn is_possible(limits: Limits, housing: Part, shaft: Part, spacer: Part) -> Bool {
  clearance.fits(limits, housing.reading, shaft.reading, spacer.reading)
    and (housing.failed_in is none
      or housing.failed_in != shaft.failed_in
      or housing.failed_in != spacer.failed_in)
}

pub spec fn Stock.has(self, part: Part) -> Bool {
  match part.kind {
    :housing => @housings.has(part)
    :shaft => @shafts.has(part)
    :spacer => @spacers.has(part)
  }
}

pub spec fn Stock.has_no_set(self, limits: Limits) -> Bool {
  every housing in @housings {
    every shaft in @shafts {
      every spacer in @spacers { not is_possible(limits, housing, shaft, spacer) }
    }
  }
}
