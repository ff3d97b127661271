// A small line for the tests. A housing of 1000, a shaft of 900 and a spacer of 50 have a clearance
// of 50, give or take 6. So a set fits if its readings give 46 to 54.
import json
import ./commands
import ./protocol
import ./queries
import ./setup { Setup }
import ./state { State }

pub const setup_json: Str = `
  {
    "clearance": { "min": 40, "max": 60 },
    "housing": { "places": 3, "sizes": { "min": 950, "max": 1050 } },
    "shaft": { "places": 3, "sizes": { "min": 850, "max": 950 } },
    "spacer": { "places": 3, "sizes": { "min": 20, "max": 80 } },
    "gauges": {
      "bore": { "measures": "housing", "error": 3, "master": 1000 },
      "bore2": { "measures": "housing", "error": 1, "master": 1000 },
      "length": { "measures": "shaft", "error": 2, "master": 900 },
      "shim": { "measures": "spacer", "error": 1, "master": 50 }
    }
  }
  `

pub fn small_setup() -> Setup {
  json.decode<Setup>(setup_json) catch e { panic("{e}") }
}

pub const good_checks: List<Text> = [
  "CHECK bore 1000", "CHECK bore2 1000", "CHECK length 900", "CHECK shim 50",
]

// An empty rack, with every gauge good.
pub fn new_line(line_setup: Setup = small_setup()) -> State {
  var state = State()
  commands.adopt(edit state, line_setup)
  for check in good_checks { expect send(edit state, check) == "OK good" }
  state
}

// Returns the reply to a request, and keeps its change unless it fails. There's no disk or
// connection. Unlike the worker, this never files gearboxes, so a test can choose when that
// happens.
pub fn send(edit state: State, line: Str) -> Text {
  var draft = copy state
  reply = respond(edit draft, line) catch e { return "ERR {e.name}" }
  state = draft
  reply
}

fn respond(edit state: State, line: Str) -> Text {
  match protocol.parse(line) {
    :command(command) => commands.run(edit state, command)
    :query(query) => queries.run(state, query)
    :watch(_) => "OK"
  }
}

// Each step is a request and the reply that it should get.
pub fn play(edit state: State, steps: [(Str, Str)]) {
  for (request, reply) in steps {
    expect (request, send(edit state, request)) == (request, reply)
  }
}

// Sends requests that should all be accepted.
pub fn send_all(edit state: State, requests: [Str]) {
  for request in requests {
    expect (request, send(edit state, request).first_bytes(2)) == (request, "OK")
  }
}

// Measures three parts that fit, whose serials are h, s and p followed by `n`.
pub fn measure_set(edit state: State, n: Int) {
  send_all(edit state, [
    "MEASURE bore h{n} 1000",
    "MEASURE length s{n} 900",
    "MEASURE shim p{n} 50",
  ])
}

// The same, but the shaft is too long for them to fit. A few of these jam the rack.
pub fn measure_misfits(edit state: State, n: Int) {
  send_all(edit state, [
    "MEASURE bore h{n} 1000",
    "MEASURE length s{n} 920",
    "MEASURE shim p{n} 50",
  ])
}
