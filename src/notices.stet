// What each audience should know now. A notice comes from the state and not from an event, so it
// stands until it's dealt with, and a client that reconnects has missed nothing.
import ./clearance
import ./part { PartSet }
import ./protocol { Topic }
import ./rack { Rack }
import ./setup { Kind, Name }
import ./shortage
import ./state { State }

pub fn current(state: State, topic: Topic) -> List<Text> {
  match topic {
    :gauges => for_gauges(state.rack, state.gearboxes.suspect_count())
    :machinists => for_machinists(state.rack, not state.stations.waiting.is_empty())
    :stations => state.rack.sets.map((station, set) => for_set(state.rack, station, set))
    :station(name) => if state.rack.sets.get(name) is some(set) {
      [for_set(state.rack, name, set)]
    } else {
      []
    }
  }
}

fn for_gauges(rack: Rack, suspect_count: Int) -> List<Text> {
  var lines = List<Text>()
  for name, _ in rack.setup.gauges {
    if not rack.good_gauges.has(name) { lines.push("CALIBRATE {name}") }
    if rack.drifts.get(name) is some(offset) {
      lines.push("DRIFT {name} {if offset > 0 { "+" } else { "" }}{offset}")
    }

    if rack.due_gauges.has(name) { lines.push("DUE {name}") }
  }

  for _, part in rack.parts {
    // One that's at a station has to come back first.
    if part.standing is :held and not rack.is_in_set(part.serial) {
      lines.push("REMEASURE {part.label()}")
    }
  }

  if suspect_count > 0 { lines.push("SUSPECTS {suspect_count}") }
  lines
}

fn for_machinists(rack: Rack, has_waiting_station: Bool) -> List<Text> {
  free = rack.free_or_pending_parts()
  left = shortage.leftovers(rack.setup, free)
  var lines = List<Text>()
  for kind in Kind.all {
    if not free.any(part => part.kind == kind) { lines.push("OUT {kind.name}") }
    for short in shortage.shortages(rack.setup, left, kind) {
      lines.push("SHORT {kind.name} {short.sizes.min}..{short.sizes.max} {short.count}")
    }
  }

  // A station may never report on its set, so one that's waiting can't count on those places.
  stuck_sets = if has_waiting_station { rack.sets.size } else { 0 }
  for part in shortage.parts_to_clear(rack.setup, left, stuck_sets) {
    lines.push("CLEAR {part.label()}")
  }

  lines
}

fn for_set(rack: Rack, station: Name, set: PartSet) -> Text {
  parts = rack.parts_of(set)
  details = "{station} {set.number} {parts.map(part => part.label()).join(" ")}"
  if parts.any(part => part.standing is :held) { return "STOP {details}" }
  (least, most) = clearance.range(parts[0].reading, parts[1].reading, parts[2].reading)
  "SET {details} {least}..{most}"
}

// The topics that one client follows, and the notices that it has been shown.
pub type Board { topics: List<Topic> = [], shown: Set<Text> = Set() }

pub fn Board.new() -> Board { Board {} }
pub fn Board.follow(edit self, topic: Topic) { @topics.push_unique(topic) }
pub fn Board.follows_any(self) -> Bool { not @topics.is_empty() }

// The notices on all of this client's topics.
pub fn Board.standing(self, state: State) -> List<Text> {
  @topics.flat_map(topic => current(state, topic))
}

// Returns the lines that bring the client up to date: "-" before each notice that no longer stands,
// and then "+" before each new one.
pub fn Board.update(edit self, notices: [Text]) -> Text {
  standing = Set.of(notices)
  var lines = ""
  for notice in @shown.difference(standing) { lines.add("- {notice}\n") }
  for notice in standing.difference(@shown) { lines.add("+ {notice}\n") }
  @shown = standing
  lines
}
