// The rack and its rules. Other modules can read it, but only these methods change it.
import server/store
import ./clearance
import ./part { Part, PartSet, Reading, Standing }
import ./refusal { Refusal }
import ./setup { Allowance, Kind, Microns, Name, Setup }

pub type Rack {
  pub readonly setup: Setup = Setup.blank(),
  // The gauges that passed their latest check.
  pub readonly good_gauges: Set<Name> = Set(),
  // By serial, with the one that has been here longest first. A part that's at a station is still
  // here and keeps its place, so there's always room for it to come back.
  pub readonly parts: Map<Name, Part> = Map(),
  // By the station that has the set.
  pub readonly sets: Map<Name, PartSet> = Map(),
  pub readonly last_set_number: Int = 0,
  // What remains of each good gauge's allowance. One that has no limit isn't here.
  pub readonly readings_left: Map<Name, Allowance> = Map(),
  // The good gauges that someone has been asked to check.
  pub readonly due_gauges: Set<Name> = Set(),
  // For each good gauge whose latest check was beyond its `warn`, that reading less the master.
  pub readonly drifts: Map<Name, Int> = Map(),
}
  // Every released set is a housing, a shaft and a spacer that fit.
  claim every _, set in @sets {
    @parts.get(set.housing) is some(housing)
      and housing.kind is :housing
      and @parts.get(set.shaft) is some(shaft)
      and shaft.kind is :shaft
      and @parts.get(set.spacer) is some(spacer)
      and spacer.kind is :spacer
      and clearance.fits(@setup.clearance, housing.reading, shaft.reading, spacer.reading)
  }

  // No part is in two sets.
  // allow(slow-guard): there are only a few stations, and only this program writes them
  claim every station, set in @sets {
    every other_station, other in @sets {
      station == other_station
        or not (other.has(set.housing) or other.has(set.shaft) or other.has(set.spacer))
    }
  }

  // No set number is used twice. Each that's in use has been counted, the count never goes back,
  // and a new set's number is beyond it.
  claim every _, set in @sets { set.number <= @last_set_number }
  // allow(slow-guard): there are only a few stations, and only this program writes them
  claim every station, set in @sets {
    every other_station, other in @sets { station == other_station or set.number != other.number }
  }

  claim every method {
    @last_set_number >= old @last_set_number and every station, set in @sets {
      (old @sets).get(station) == set or set.number > old @last_set_number
    }
  }

  claim every serial, part in @parts { part.serial == serial }

  // Each part has a place that exists, and has it to itself.
  claim every _, part in @parts { 1 <= part.place <= @setup.bay(part.kind).places }
  // allow(slow-guard): the rack is small, and only this program writes it
  claim every serial, part in @parts {
    every other_serial, other in @parts {
      serial == other_serial or part.kind != other.kind or part.place != other.place
    }
  }

  // Only the setup's gauges can be good, so one that's added later starts out untrusted.
  claim every name in @good_gauges { @setup.gauges.has(name) }

  // One that isn't good needs a check anyway, so it has no allowance and isn't due or drifting.
  claim every name, _ in @readings_left { @good_gauges.has(name) }
  claim every name in @due_gauges { @good_gauges.has(name) }
  claim every name, _ in @drifts { @good_gauges.has(name) }

  // A gauge that isn't good has no reading in use that a good check didn't follow.
  claim every _, part in @parts {
    if part.standing is :unconfirmed | :pending { @good_gauges.has(part.reading.gauge) }
  }

  // No pending part is released, and no part becomes pending at a station.
  // allow(slow-guard): the rack is small, and only this program writes it
  claim every serial, part in @parts {
    if part.standing is :pending { not @sets.any((_, set) => set.has(serial)) }
  }

  // A pending part's gauge is due.
  claim every _, part in @parts {
    if part.standing is :pending { @due_gauges.has(part.reading.gauge) }
  }

  // A part that isn't held, or is at a station, has the kind and the error that its gauge has now.
  // allow(slow-guard): the rack is small, and only this program writes it
  claim every serial, part in @parts {
    if part.standing is not :held or @sets.any((_, set) => set.has(serial)) {
      @setup.gauges.get(part.reading.gauge) is some(gauge)
        and part.kind == gauge.measures
        and part.reading.error == gauge.error
    }
  }

  // Only remeasuring lifts a hold, however many good checks follow.
  claim every method except [remeasure] {
    every serial, part in @parts {
      if (old @parts).get(serial) is some(was) and was.standing is :held { part.standing is :held }
    }
  }

  // Only a check confirms a reading, so a failed one finds all those made since the last good one.
  // A restocked part brings its standing with it, which src/commands.stet accounts for.
  claim every method except [check_gauge, restock] {
    every serial, part in @parts {
      if part.standing is :confirmed {
        (old @parts).get(serial) is some(was)
          and was.standing is :confirmed
          and was.reading == part.reading
      }
    }
  }

  // Only a check makes a gauge good, and only the operator changes the setup.
  claim every method except [check_gauge] {
    every name in @good_gauges { (old @good_gauges).has(name) }
  }

  claim every method except [adopt] { identical(@setup, old @setup) }

  // No held part is released.
  claim every method {
    every station, set in @sets {
      (old @sets).get(station) == set
        or every serial, part in @parts { not (set.has(serial) and part.standing is :held) }
    }
  }

  // Only remeasuring changes what a part was measured as.
  claim every method except [remeasure] {
    every serial, part in @parts {
      if (old @parts).get(serial) is some(was) {
        part.reading == was.reading and part.kind == was.kind
      }
    }
  }

  // A part only comes in by being measured or restocked, and keeps its place until it's removed or
  // built.
  claim every method except [admit, restock] {
    every serial, _ in @parts { (old @parts).has(serial) }
  }
  claim every method except [remove, take_out_built] {
    every serial, was in old @parts { @parts.get(serial)?.place == was.place }
  }

  // Only `release` gives a station a set.
  claim every method except [release] {
    every station, set in @sets { (old @sets).get(station) == set }
  }

  // A set stays as it is until its station reports on it.
  claim every method except [take_back, take_back_failed, take_out_built] {
    every station, set in old @sets { @sets.get(station) == set }
  }

pub Rack is store.Row

pub fn Rack.new() -> Rack { Rack {} }

pub table Obstacle | message: LogLine {
  set_at_station   | "a station has a set"
  place_in_use     | "a part is in a place that the new setup doesn't have"
}

// Whether the new setup drops this gauge, or changes more about it than `allowance` and `warn`.
pub spec fn is_changed(before: Setup, after: Setup, gauge: Name) -> Bool {
  before.gauges.get(gauge) is some(was)
    and not (after.gauges.get(gauge) is some(now)
      and (now.measures, now.error, now.master) == (was.measures, was.error, was.master))
}

// Takes up the operator's setup, and returns the gauges that it changes or drops. Nothing is known
// about those any more, so their parts are held.
pub fn Rack.adopt(edit self, setup: Setup) -> List<Name> {
  claim succeeds
    == (setup == old @setup
      or (@sets.is_empty()
        and every _, part in @parts { part.place <= setup.bay(part.kind).places }))
  claim if succeeds { @setup == setup } else { identical(self, old self) }
  claim if succeeds {
    every name: Name { result.has(name) == is_changed(old @setup, setup, name) }
  }

  // Every part of such a gauge is held, even one that a check had confirmed, and no other part is.
  claim if succeeds {
    every serial, was in old @parts {
      @parts.get(serial)
        == if is_changed(old @setup, setup, was.reading.gauge) {
          Part { ..was, standing: :held }
        } else {
          was
        }
    }
  }

  // Such a gauge needs a check before it's trusted again.
  claim if succeeds {
    every name: Name {
      @good_gauges.has(name)
        == ((old @good_gauges).has(name) and not is_changed(old @setup, setup, name))
    }
  }

  // Any other keeps its allowance and its drift, and is due if its `allowance` or `warn` differs.
  claim if succeeds {
    every name: Name {
      if @good_gauges.has(name) {
        @readings_left.get(name) == (old @readings_left).get(name)
          and @drifts.get(name) == (old @drifts).get(name)
          and @due_gauges.has(name)
            == ((old @due_gauges).has(name)
              or setup.gauges.get(name) != (old @setup).gauges.get(name))
      }
    }
  }

  if setup == @setup { return [] }
  if not @sets.is_empty() { fail Obstacle.set_at_station }
  if @parts.any((_, part) => part.place > setup.bay(part.kind).places) {
    fail Obstacle.place_in_use
  }

  changed = @setup.gauges.keys().filter(name => {
    setup.gauges.get(name) is not some(gauge) or not gauge.reads_like(@setup.gauges[name])
  })

  for _, edit part in @parts {
    if changed.has(part.reading.gauge) { part.standing = :held }
  }

  @good_gauges.retain(name => not changed.has(name))
  @readings_left.retain((name, _) => not changed.has(name))
  @due_gauges.retain(name => not changed.has(name))
  @drifts.retain((name, _) => not changed.has(name))

  // A new allowance or warn only takes effect at a check, so ask for one.
  for name in @good_gauges {
    if setup.gauges.get(name) != @setup.gauges.get(name) { @due_gauges.add(name) }
  }

  @setup = setup
  changed
}

// Whether a part's gauge, as the setup describes it now, could have given its reading for this
// size.
spec fn Rack.may_measure(self, serial: Name, true_size: Int) -> Bool {
  reading = @parts.get(serial)?.reading else return true
  gauge = @setup.gauges.get(reading.gauge) else return true
  -gauge.error <= reading.size - true_size <= gauge.error
}

// SPEC.md's first rule, in terms of the operator's setup and not of the errors stored with parts.
pub proof fn released_sets_are_within_clearance(
  rack: Rack,
  station: Name,
  housing: Int,
  shaft: Int,
  spacer: Int,
) {
  claim if rack.sets.get(station) is some(set)
      and rack.may_measure(set.housing, housing)
      and rack.may_measure(set.shaft, shaft)
      and rack.may_measure(set.spacer, spacer) {
    rack.setup.clearance.min <= housing - shaft - spacer <= rack.setup.clearance.max
  }
}

// ## Gauges

spec fn Rack.is_taken(self, kind: Kind, place: Int) -> Bool {
  any _, part in @parts { part.kind == kind and part.place == place }
}

pub spec fn Rack.is_full(self, kind: Kind) -> Bool {
  every place in 1..=@setup.bay(kind).places { @is_taken(kind, place) }
}

fn Rack.empty_place(self, kind: Kind) -> Int? {
  claim if result is some(place) {
    1 <= place <= @setup.bay(kind).places
      and every _, part in @parts { part.kind != kind or part.place != place }
  } else {
    @is_full(kind)
  }

  for place in 1..=@setup.bay(kind).places {
    if not @parts.any((_, part) => part.kind == kind and part.place == place) { return place }
  }

  none
}

// The standing of a part whose reading is accepted now.
pub spec fn Rack.standing_for(self, gauge: Name, is_doubtful: Bool) -> Standing {
  if is_doubtful or not @good_gauges.has(gauge) {
    :held
  } else if @readings_left.get(gauge) == 0 {
    :pending
  } else {
    :unconfirmed
  }
}

// Whether this gauge has the same allowance left, and the same notices, as it had.
pub spec fn Rack.keeps_allowance(self, before: Rack, gauge: Name) -> Bool {
  @readings_left.get(gauge) == before.readings_left.get(gauge)
    and @due_gauges.has(gauge) == before.due_gauges.has(gauge)
    and @drifts.get(gauge) == before.drifts.get(gauge)
}

// What a reading does to its own gauge, given the standing that it leaves its part with.
pub spec fn Rack.has_counted(self, before: Rack, gauge: Name, standing: Standing) -> Bool {
  if standing is not :held and before.readings_left.get(gauge) is some(had) {
    @readings_left.get(gauge) is some(left)
      and left == max(had - 1, 0)
      and @due_gauges.has(gauge) == (before.due_gauges.has(gauge) or left == 0)
      and @drifts.get(gauge) == before.drifts.get(gauge)
  } else {
    @keeps_allowance(before, gauge)
  }
}

// What a check leaves its own gauge with.
pub spec fn Rack.has_fresh_allowance(self, name: Name, size: Int?) -> Bool {
  gauge = @setup.gauges.get(name) else return false
  not @due_gauges.has(name)
    and if not @good_gauges.has(name) {
      not @drifts.has(name) and not @readings_left.has(name)
    } else if size is some(microns)
        and gauge.warn is some(warn)
        and not (gauge.master - warn <= microns <= gauge.master + warn) {
          @drifts.get(name) is some(offset)
            and gauge.master + offset == microns
            and @readings_left.get(name) == 0
        } else {
          not @drifts.has(name) and @readings_left.get(name) == gauge.allowance
        }
}

// Counts an accepted reading against its gauge's allowance, and returns its part's standing.
fn Rack.count_reading(edit self, gauge: Name, is_stale: Bool) -> Standing {
  if is_stale or not @good_gauges.has(gauge) { return :held }
  left = @readings_left.get(gauge) else return :unconfirmed
  if left <= 1 { @due_gauges.add(gauge) }
  if left == 0 { return :pending }
  @readings_left[gauge] = left - 1
  :unconfirmed
}

// Gives a newly measured part a place. A gauge that missed the answer may send the same reading
// again, and that changes nothing. A stale reading was made before the gauge last became good.
pub fn Rack.admit(
  edit self,
  gauge_name: Name,
  serial: Name,
  size: Microns,
  is_stale: Bool,
) -> Part {
  claim if succeeds {
    @parts.get(serial) == result
      and result.reading.gauge == gauge_name
      and result.reading.size == size
      and result.reading.error == @setup.gauges[gauge_name].error
  }

  claim if succeeds and not (old @parts).has(serial) {
    result.kind == @setup.gauges[gauge_name].measures
      and result.standing == (old self).standing_for(gauge_name, is_stale)
  }

  // A new part is only refused if its gauge is unknown or its bay is full.
  claim if not (old @parts).has(serial) {
    succeeds
      == (@setup.gauges.get(gauge_name) is some(gauge) and not (old self).is_full(gauge.measures))
  }

  claim every other: Name {
    if fails or other != serial or (old @parts).has(serial) {
      @parts.get(other) == (old @parts).get(other)
    }
  }

  claim every name: Name {
    if succeeds and name == gauge_name and not (old @parts).has(serial) {
      @has_counted(old self, name, result.standing)
    } else {
      @keeps_allowance(old self, name)
    }
  }

  gauge = @setup.gauges.get(gauge_name) else fail Refusal.no_gauge
  reading = Reading { gauge: gauge_name, size, error: gauge.error }
  if @parts.get(serial) is some(known) {
    if known.reading != reading { fail Refusal.in_rack }
    return known
  }

  place = @empty_place(gauge.measures) else fail Refusal.full

  // This place is what shows that the bay wasn't full.
  prove not @is_taken(gauge.measures, place) and not @is_full(gauge.measures)
  standing = @count_reading(gauge_name, is_stale)
  part = Part { serial, kind: gauge.measures, place, reading, standing }
  @parts[serial] = part
  part
}

// Replaces a part's reading. That holds the part if the reading is stale, and otherwise lifts any
// hold on it.
pub fn Rack.remeasure(
  edit self,
  gauge_name: Name,
  serial: Name,
  size: Microns,
  is_stale: Bool,
) -> Part {
  claim if succeeds {
    @good_gauges.has(gauge_name)
      and @parts.get(serial) == result
      and result.standing == (old self).standing_for(gauge_name, is_stale)
      and result.reading.gauge == gauge_name
      and result.reading.size == size
      and result.reading.error == @setup.gauges[gauge_name].error
  }

  // A part can always be remeasured, on a good gauge for its kind, once it's back.
  claim succeeds
    == (@good_gauges.has(gauge_name)
      and @setup.gauges.get(gauge_name) is some(gauge)
      and (old @parts).get(serial)?.kind == gauge.measures
      and not (old self).is_at_station(serial))

  claim every other: Name {
    if fails or other != serial { @parts.get(other) == (old @parts).get(other) }
  }

  claim every name: Name {
    if succeeds and name == gauge_name {
      @has_counted(old self, name, result.standing)
    } else {
      @keeps_allowance(old self, name)
    }
  }

  gauge = @setup.gauges.get(gauge_name) else fail Refusal.no_gauge
  known = @parts.get(serial) else fail Refusal.no_part
  if known.kind != gauge.measures { fail Refusal.wrong_kind }
  if not @good_gauges.has(gauge_name) { fail Refusal.unchecked }
  if @is_in_set(serial) { fail Refusal.in_set }

  reading = Reading { gauge: gauge_name, size, error: gauge.error }
  standing = @count_reading(gauge_name, is_stale)
  part = Part { ..known, reading, standing, failed_in: none }
  @parts[serial] = part
  part
}

// Takes a gauge's reading of its master piece, if it gave one, and returns whether the gauge is
// still good. That settles each reading that it has made since its last good check, one way or the
// other. A good gauge gets its allowance afresh, which is 0 if it's drifting.
pub fn Rack.check_gauge(edit self, gauge_name: Name, size: Int?) -> Bool {
  claim succeeds == (old @setup).gauges.has(gauge_name)
  claim if succeeds and (old @setup).gauges.get(gauge_name) is some(gauge) {
    result
        == (size is some(microns)
          and gauge.master - gauge.error <= microns <= gauge.master + gauge.error)
      and @good_gauges.has(gauge_name) == result
  }

  claim every other: Name {
    other == gauge_name or @good_gauges.has(other) == (old @good_gauges).has(other)
  }

  claim if succeeds {
    every serial, was in old @parts {
      @parts.get(serial) is some(now)
        and if was.reading.gauge == gauge_name and was.standing is :unconfirmed | :pending {
          now.standing == if result { :confirmed } else { :held }
        } else {
          now == was
        }
    }
  }

  claim if succeeds { @has_fresh_allowance(gauge_name, size) }
  claim every other: Name { other == gauge_name or @keeps_allowance(old self, other) }

  gauge = @setup.gauges.get(gauge_name) else fail Refusal.no_gauge
  is_good = size is some(microns) and (i128(microns) - gauge.master).abs() <= gauge.error
  for _, edit part in @parts {
    if part.reading.gauge == gauge_name and part.standing is :unconfirmed | :pending {
      part.standing = if is_good { :confirmed } else { :held }
    }
  }

  if is_good { @good_gauges.add(gauge_name) } else { @good_gauges.swap_remove(gauge_name) }
  @due_gauges.swap_remove(gauge_name)
  @readings_left.swap_remove(gauge_name)
  @drifts.swap_remove(gauge_name)
  if not is_good { return false }

  if size is some(microns) and gauge.warn is some(warn) and (microns - gauge.master).abs() > warn {
    @drifts[gauge_name] = microns - gauge.master
    @readings_left[gauge_name] = 0
  } else if gauge.allowance is some(allowance) {
    @readings_left[gauge_name] = allowance
  }

  true
}

// Takes a part out of the rack, to scrap it, rework it or make room, and returns it.
pub fn Rack.remove(edit self, serial: Name) -> Part {
  claim succeeds == ((old @parts).has(serial) and not (old self).is_at_station(serial))
  claim if succeeds { (old @parts).get(serial) == result }
  claim every other: Name {
    @parts.get(other) == if succeeds and other == serial { none } else { (old @parts).get(other) }
  }

  part = @parts.get(serial) else fail Refusal.no_part
  if @is_in_set(serial) { fail Refusal.in_set }
  @parts.retain((other, _) => other != serial)  // This keeps the rest in order of age.
  part
}

// Puts back a part that was removed, as the newest.
pub fn Rack.restock(edit self, removed: Part) -> Part {
  require not @parts.has(removed.serial), @allows(removed)

  claim succeeds == not (old self).is_full(removed.kind)
  claim if succeeds {
    result == Part { ..removed, place: result.place }
      and identical(self, Rack { ..old self, parts: @parts })
      and every serial: Name {
        @parts.get(serial)
          == if serial == removed.serial { some(result) } else { (old @parts).get(serial) }
      }
  } else {
    identical(self, old self)
  }

  place = @empty_place(removed.kind) else fail Refusal.full
  part = Part { ..removed, place }
  @parts[part.serial] = part
  part
}

// Whether the gauges, as they are now, let this part be in the rack.
pub fn Rack.allows(self, part: Part) -> Bool {
  if part.standing is :held { return true }
  name = part.reading.gauge
  @setup.gauges.get(name) is some(gauge)
    and part.kind == gauge.measures
    and part.reading.error == gauge.error
    and (part.standing is :confirmed or @good_gauges.has(name))
    and (part.standing is not :pending or @due_gauges.has(name))
}

// ## Sets

// The claims have their own words for these two, so that a slip in the code isn't in both.
pub spec fn Rack.is_at_station(self, serial: Name) -> Bool {
  any _, set in @sets {
    serial == set.housing or serial == set.shaft or serial == set.spacer
  }
}

pub spec fn Rack.has_free(self, kind: Kind, serial: Name) -> Bool {
  @parts.get(serial) is some(part)
    and part.kind == kind
    and part.standing is :unconfirmed | :confirmed
    and not @is_at_station(serial)
}

pub fn Rack.is_in_set(self, serial: Name) -> Bool { @sets.any((_, set) => set.has(serial)) }

fn Rack.is_free(self, part: Part) -> Bool {
  part.standing is :unconfirmed | :confirmed and not @is_in_set(part.serial)
}

// The parts that could go into a set now, with the oldest first.
pub fn Rack.free_parts(self) -> List<Part> {
  claim every part: Part {
    result.has(part) == (@parts.get(part.serial) == part and @has_free(part.kind, part.serial))
  }

  @parts.values().filter(part => @is_free(part))
}

// The parts that could go into a set once their gauges have passed a check, with the oldest first.
pub fn Rack.free_or_pending_parts(self) -> List<Part> {
  @parts.values().filter(part => part.standing is :pending or @is_free(part))
}

pub fn Rack.parts_of(self, set: PartSet) -> List<Part> {
  set.serials().map(serial => @parts[serial])
}

// Gives a station three parts as a set. Returns false, and changes nothing, if that would break a
// rule.
pub fn Rack.release(edit self, station: Name, housing: Name, shaft: Name, spacer: Name) -> Bool {
  // Any three free parts that fit are accepted, for a station that has no set.
  claim result
    == (not (old @sets).has(station)
      and (old self).has_free(:housing, housing)
      and (old self).has_free(:shaft, shaft)
      and (old self).has_free(:spacer, spacer)
      and clearance.fits(
        @setup.clearance,
        @parts[housing].reading,
        @parts[shaft].reading,
        @parts[spacer].reading,
      ))

  // That station gets those parts, and nothing else moves.
  claim if result {
    @sets.get(station) == PartSet { number: @last_set_number, housing, shaft, spacer }
  } else {
    identical(self, old self)
  }

  claim every other: Name {
    other == station or @sets.get(other) == (old @sets).get(other)
  }

  claim identical(@parts, old @parts)

  if @sets.has(station) { return false }
  housing_part = @parts.get(housing) else return false
  shaft_part = @parts.get(shaft) else return false
  spacer_part = @parts.get(spacer) else return false
  if not (housing_part.kind is :housing
      and @is_free(housing_part)
      and shaft_part.kind is :shaft
      and @is_free(shaft_part)
      and spacer_part.kind is :spacer
      and @is_free(spacer_part)
      and clearance.fits(
        @setup.clearance, housing_part.reading, shaft_part.reading, spacer_part.reading,
      )) {
    return false
  }

  @last_set_number += 1
  @sets[station] = PartSet { number: @last_set_number, housing, shaft, spacer }
  true
}

// Nothing has happened to the rack, except that sets may have been released, under new numbers.
pub spec fn Rack.only_released_since(self, before: Rack) -> Bool {
  identical(@setup, before.setup)
    and identical(@good_gauges, before.good_gauges)
    and identical(@readings_left, before.readings_left)
    and identical(@due_gauges, before.due_gauges)
    and identical(@drifts, before.drifts)
    and identical(@parts, before.parts)
    and @reuses_no_number(before)
    and every station, set in before.sets { @sets.get(station) == set }
}

pub spec fn Rack.released_no_held_part(self, before: Rack) -> Bool {
  every serial, part in @parts {
    if part.standing is :held and @is_at_station(serial) { before.is_at_station(serial) }
  }
}

pub spec fn Rack.reuses_no_number(self, before: Rack) -> Bool {
  @last_set_number >= before.last_set_number and every station, set in @sets {
    before.sets.get(station) == set or set.number > before.last_set_number
  }
}

// The number keeps a late or repeated report from ending the station's next set.
fn Rack.set_at(self, station: Name, number: Int) -> PartSet {
  set = @sets.get(station) else fail Refusal.no_set
  if set.number != number { fail Refusal.no_set }
  set
}

// A report is accepted exactly when the station has that set, and ends no other.
spec fn ends_only(
  before: Map<Name, PartSet>,
  after: Map<Name, PartSet>,
  station: Name,
  number: Int,
  is_accepted: Bool,
) -> Bool {
  is_accepted == (before.get(station) is some(set) and set.number == number) and every other: Name {
    after.get(other) == if is_accepted and other == station { none } else { before.get(other) }
  }
}

// Takes back a set that wasn't assembled.
pub fn Rack.take_back(edit self, station: Name, number: Int) {
  claim ends_only(old @sets, @sets, station, number, succeeds)
  claim identical(@parts, old @parts)

  _ = @set_at(station, number)
  @sets.swap_remove(station)
}

// Takes back a set whose assembly failed, which frees its parts for other sets. A part that has
// now failed twice is probably the cause, so it's held. Otherwise it could fail for ever.
pub fn Rack.take_back_failed(edit self, station: Name, number: Int) {
  claim ends_only(old @sets, @sets, station, number, succeeds)
  claim every serial, was in old @parts {
    @parts.get(serial) is some(now)
      and now.place == was.place
      and now.reading == was.reading
      and (was.failed_in is not none or now.standing == was.standing)
  }

  // The failure counts against that set's parts alone, and holds any that had failed before.
  claim every serial, was in old @parts {
    if succeeds and (old @sets).get(station) is some(set) and set.has(serial) {
      @parts[serial].failed_in == number
        and (was.failed_in is none or @parts[serial].standing is :held)
    } else {
      @parts.get(serial) == was
    }
  }

  set = @set_at(station, number)
  @sets.swap_remove(station)
  for _, edit part in @parts {
    if set.has(part.serial) {
      if part.failed_in is not none { part.standing = :held }
      part.failed_in = number
    }
  }
}

// Ends a set that has become a gearbox, and returns its parts. Their places are then empty.
pub fn Rack.take_out_built(edit self, station: Name, number: Int) -> List<Part> {
  claim ends_only(old @sets, @sets, station, number, succeeds)
  claim if succeeds and (old @sets).get(station) is some(set) {
    every serial: Name {
      @parts.get(serial) == if set.has(serial) { none } else { (old @parts).get(serial) }
    }
  }

  claim if succeeds and (old @sets).get(station) is some(set) {
    result == [(old @parts)[set.housing], (old @parts)[set.shaft], (old @parts)[set.spacer]]
  }

  set = @set_at(station, number)
  parts = @parts_of(set)
  @sets.swap_remove(station)
  @parts.retain((serial, _) => not set.has(serial))
  parts
}
