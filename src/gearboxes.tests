import ./helpers { measure_set, new_line, play, send, send_all }
import ./notices
import ./state { State }

test "building a gearbox empties its places, and a repeated report changes nothing" {
  var state = new_line()
  for n in 1..=2 { measure_set(edit state, n) }
  play(edit state, [
    ("READY a", "OK"),
    ("BUILT b 1", "ERR no_set"),
    ("BUILT a 2", "ERR no_set"),
    ("BUILT a 1", "OK"),
    ("READY a", "OK"),
    ("BUILT a 1", "OK"),
    ("BUILT b 1", "ERR no_set"),
    ("FAILED a 1", "ERR no_set"),
    ("MEASURE length s1 900", "ERR built"),
    ("MEASURE length s3 900", "OK s3@S1"),
  ])
  expect notices.current(state, :stations) == ["SET a 2 h2@H2 s2@S2 p2@P2 44..56"]
}

fn build(edit state: State, n: Int) {
  measure_set(edit state, n)
  play(edit state, [("READY a", "OK"), ("BUILT a {n}", "OK")])
}

test "a failed check lists the gearboxes built on that gauge's readings since its last good one" {
  var state = new_line()
  build(edit state, 1)
  send_all(edit state, ["CHECK length 900"])
  build(edit state, 2)
  send_all(edit state, ["CHECK shim 50", "CHECK bore2 990"])
  play(edit state, [
    ("SUSPECTS", "OK 0"),
    ("CHECK length 910", "OK failed"),
    ("SUSPECTS", "OK 1\n2 h2"),
  ])
  expect notices.current(state, :gauges).has("SUSPECTS 1")

  // A gearbox that has passed on its own isn't listed again when another gauge fails.
  play(edit state, [
    ("CHECK length 900", "OK good"),
    ("SUSPECTS", "OK 1\n2 h2"),
    ("PASSED 2", "OK"),
    ("PASSED 3", "ERR no_gearbox"),
    ("CHECK bore 990", "OK failed"),
    ("SUSPECTS", "OK 1\n1 h1"),
  ])
}

test "a stopped set that's built anyway is suspect, and its parts can come back once it's stripped" {
  var state = new_line()
  measure_set(edit state, 1)
  play(edit state, [
    ("READY a", "OK"),
    ("CHECK shim 60", "OK failed"),
    ("BUILT a 1", "OK suspect"),
    ("BUILT a 1", "OK suspect"),
    ("STRIPPED 1", "OK"),
    ("STRIPPED 1", "ERR no_gearbox"),
    ("MEASURE bore h1 1001", "OK h1@H1"),
    ("CHECK bore 990", "OK failed"),
    ("SUSPECTS", "OK 0"),
  ])
}

// Each of the two stations asks for a set, or builds the one that it has.
type Step =
  | turn(is_east: Bool)
  | check(gauge: GaugeName, is_good: Bool)
  | pass(Few)
  | strip(Few)
  | file(Few)

type Few = Int where 0 <= it <= 4

table GaugeName | master: Int {
  bore          | 1000
  length        | 900
  shim          | 50
}

fn requests_for(state: State, step: Step) -> List<Text> {
  n = state.rack.last_set_number + 1
  match step {
    :turn(is_east) => {
      station: Name = if is_east { "east" } else { "west" }
      if state.rack.sets.get(station) is some(set) { return ["BUILT {station} {set.number}"] }
      [
        "MEASURE bore h{n} 1000",
        "MEASURE length s{n} 900",
        "MEASURE shim p{n} 50",
        "READY {station}",
      ]
    }
    // A gauge that fails is put right at once, so that the line goes on.
    :check(gauge, is_good) => [
      "CHECK {gauge.name} {if is_good { gauge.master } else { 1 }}",
      "CHECK {gauge.name} {gauge.master}",
    ]
    :pass(back) => ["PASSED {n - back}"]
    :strip(back) => ["STRIPPED {n - back}"]
    :file(_) => []
  }
}

test "clients can't tell how much has been filed, and filing keeps to its limit" (
  steps: List<Step>,
) {
  var behind = new_line(), prompt = new_line()
  for step in steps {
    for request in requests_for(prompt, step) + ["SUSPECTS"] {
      expect send(edit behind, request) == send(edit prompt, request)
      prompt.gearboxes.file(system.no_limit)
    }

    expect notices.current(behind, :gauges) == notices.current(prompt, :gauges)
    expect prompt.gearboxes.unconfirmed.all()
      .to_list()
      .all(((key, reading)) => reading.period == prompt.gearboxes.current_period(key.0))

    if step is :file(limit) {
      had = behind.gearboxes.unconfirmed.size()
      behind.gearboxes.file(limit)
      expect behind.gearboxes.unconfirmed.size()
        == max(had - limit, prompt.gearboxes.unconfirmed.size())
    }
  }
}
