// Answers the requests that only read.
import ./protocol { Query }
import ./rack { Rack }
import ./state { State }

// Returns the reply, which is "OK", a count, and then that many lines.
pub fn run(state: State, query: Query) -> Text {
  lines = match query {
    :rack => list_parts(state.rack)
    :suspects => state.gearboxes.list_suspects().map(((number, tag)) => "{number} {tag.housing}")
    :gauges => list_gauges(state.rack)
  }

  var reply = "OK {lines.size}"
  for line in lines { reply.add("\n{line}") }
  reply
}

fn list_parts(rack: Rack) -> List<Text> {
  rack.parts.values().sorted_by(part => (Int(part.kind), part.place)).map(part => {
    line = "{part.label()} {part.reading.size} {part.reading.gauge} {part.standing.name}"
    if rack.is_in_set(part.serial) { "{line} in_set" } else { line }
  })
}

fn list_gauges(rack: Rack) -> List<Text> {
  rack.setup.gauges.keys().sorted().map(name => {
    if not rack.good_gauges.has(name) { return "{name} untrusted 0" }
    state = if rack.drifts.has(name) { "drifting" } else { "good" }
    if rack.readings_left.get(name) is some(left) {
      "{name} {state} {left}"
    } else {
      "{name} {state} -"
    }
  })
}
