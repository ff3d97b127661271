// What the tests in src/scenes share. Those run the real main on a simulated network, disk and
// clock.
import tasks
import server/scenarios { close, kill, power_loss, start, write_bytes }
import ./helpers { good_checks, setup_json }

with scenarios

pub const arguments = "--setup setup.json --data data --listen 127.0.0.1:8090"

pub fn with_worker(autostart: Bool = true, setup_file: Str = setup_json, scene: fn()) {
  scenarios.run(
    main,
    autostart: autostart,
    settings: arguments.words().list(),
    files: [("setup.json", setup_file.bytes)],
    scene,
  )
}

// ## Talking to the worker

// Sends a request on the named connection, which stays open, and returns all that comes back.
pub fn ask(connection: Str, request: Str) -> Text {
  write_bytes(connection, "{request}\n", 10s).bytes().utf8_lossy().trim_end()
}

// Returns what has come on the connection since it was last read.
pub fn hear(connection: Str) -> Text {
  write_bytes(connection, "", 1s).bytes().utf8_lossy().trim_end()
}

// Each step is a request and all that should come back.
pub fn converse(connection: Str, steps: [(Str, Str)]) {
  for (request, reply) in steps {
    expect (request, ask(connection, request)) == (request, reply)
  }
}

// The notices that stand now.
pub fn notices_for(topic: Str) -> List<Text> {
  reply = ask("observer", "WATCH {topic}")
  close("observer")
  expect reply.lines()[0] == "OK"
  reply.lines()[1..].map(line => copy line.trim_prefix("+ "))
}

// ## Races and crashes

// Sends the requests at once, each on a connection of its own, while anything may fail. Returns
// what came back for each, which may be nothing.
pub fn race(requests: [Str]) -> List<Text> {
  var replies = List<Text>()
  simulate(() => {
    replies = tasks.map(requests, request => ask(request, request))
  })

  replies
}

pub type Crash = kill | power_cut

pub fn restart_after(crash: Crash) {
  match crash {
    :kill => kill()
    :power_cut => power_loss()
  }

  start([])
}

// ## The small line of src/helpers.tests

pub fn check_gauges() {
  for check in good_checks { expect ask("checker", check) == "OK good" }
}

pub fn measure_set(n: Int) {
  for request in ["MEASURE bore h{n} 1000", "MEASURE length s{n} 900", "MEASURE shim p{n} 50"] {
    expect ask("gauges", request).starts_with("OK")
  }
}

// ## The example line

pub const example_setup: Str = embed "../example/setup.json"

// Starts with three good gauges, and an empty rack.
pub fn with_example_gauges(scene: fn(), setup_file: Str = example_setup) {
  with_worker(setup_file: setup_file, scene: () => {
    converse("start", [
      ("CHECK bore 62000", "OK good"),
      ("CHECK length 60000", "OK good"),
      ("CHECK shim 2000", "OK good"),
    ])
    scene()
  })
}

// Starts with three good gauges, and h1, s1 and p1, which fit.
pub fn with_example_line(scene: fn(), setup_file: Str = example_setup) {
  with_example_gauges(setup_file: setup_file, scene: () => {
    converse("start", [
      ("MEASURE bore h1 62000", "OK h1@H1"),
      ("MEASURE length s1 59960", "OK s1@S1"),
      ("MEASURE shim p1 1980", "OK p1@P1"),
    ])
    scene()
  })
}

// The example setup, with these fields on bore.
pub fn example_with_bore(fields: Str) -> Text {
  example_setup.replace(`"master": 62000`, `"master": 62000, ` + fields)
}

pub fn example_with_one_housing() -> Text {
  example_setup.replace(`"housing": { "places": 12`, `"housing": { "places": 1`)
}

// Expects GAUGES to say this of bore, and that the other two are good.
pub fn expect_bore(standing: Str) {
  expect ask("lister", "GAUGES") == "OK 3\nbore {standing}\nlength good -\nshim good -"
  close("lister")
}
