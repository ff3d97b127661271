// What each audience should know now. A notice comes from the state and not from an event, so it
// stands until it's dealt with, and a client that reconnects has missed nothing.
import ./protocol { Topic }
import ./rack { Rack }
import ./state { State }

pub fn current(state: State, topic: Topic) -> List<Text> {
  match topic {
    :gauges => for_gauges(state.rack)
  }
}

fn for_gauges(rack: Rack) -> List<Text> {
  var lines = List<Text>()
  for name, _ in rack.setup.gauges {
    if not rack.good_gauges.has(name) { lines.push("CALIBRATE {name}") }
  }

  for _, part in rack.parts {
    if part.standing is :held { lines.push("REMEASURE {part.label()}") }
  }

  lines
}

// The topics that one client follows, and the notices that it has been shown.
pub type Board { topics: List<Topic> = [], shown: Set<Text> = Set() }

pub fn Board.new() -> Board { Board {} }
pub fn Board.follow(edit self, topic: Topic) { @topics.push_unique(topic) }
pub fn Board.follows_any(self) -> Bool { not @topics.is_empty() }

// Returns the lines that bring the client up to date: "-" before each notice that no longer stands,
// and then "+" before each new one.
pub fn Board.update(edit self, state: State) -> Text {
  var standing = Set<Text>(), lines = ""
  for topic in @topics { standing.extend(current(state, topic)) }
  for notice in @shown.difference(standing) { lines.add("- {notice}\n") }
  for notice in standing.difference(@shown) { lines.add("+ {notice}\n") }
  @shown = standing
  lines
}
