import ./helpers { measure_set, new_line, play, send_all }
import ./notices
import ./state { State }

test "building a gearbox empties its places, and a repeated report changes nothing" {
  var state = new_line()
  for n in 1..=2 { measure_set(edit state, n) }
  play(edit state, [
    ("READY a", "OK"),
    ("BUILT b 1", "ERR no_set"),
    ("BUILT a 2", "ERR no_set"),
    ("BUILT a 1", "OK"),
    ("READY a", "OK"),
    ("BUILT a 1", "OK"),
    ("BUILT b 1", "ERR no_set"),
    ("FAILED a 1", "ERR no_set"),
    ("MEASURE length s1 900", "ERR built"),
    ("MEASURE length s3 900", "OK s3@S1"),
  ])
  expect notices.current(state, :stations) == ["SET a 2 h2@H2 s2@S2 p2@P2 44..56"]
}

fn build(edit state: State, n: Int) {
  measure_set(edit state, n)
  play(edit state, [("READY a", "OK"), ("BUILT a {n}", "OK")])
}

test "a failed check lists the gearboxes built on that gauge's readings since its last good one" {
  var state = new_line()
  build(edit state, 1)
  send_all(edit state, ["CHECK length 900"])
  build(edit state, 2)
  send_all(edit state, ["CHECK shim 50", "CHECK bore2 990"])
  play(edit state, [
    ("SUSPECTS", "OK 0"),
    ("CHECK length 910", "OK failed"),
    ("SUSPECTS", "OK 1\n2 h2"),
  ])
  expect notices.current(state, :gauges).has("SUSPECTS 1")

  // A gearbox that has passed on its own isn't listed again when another gauge fails.
  play(edit state, [
    ("CHECK length 900", "OK good"),
    ("SUSPECTS", "OK 1\n2 h2"),
    ("PASSED 2", "OK"),
    ("PASSED 3", "ERR no_gearbox"),
    ("CHECK bore 990", "OK failed"),
    ("SUSPECTS", "OK 1\n1 h1"),
  ])
}

test "a stopped set that's built anyway is suspect, and its parts can come back once it's stripped" {
  var state = new_line()
  measure_set(edit state, 1)
  play(edit state, [
    ("READY a", "OK"),
    ("CHECK shim 60", "OK failed"),
    ("BUILT a 1", "OK suspect"),
    ("BUILT a 1", "OK suspect"),
    ("STRIPPED 1", "OK"),
    ("STRIPPED 1", "ERR no_gearbox"),
    ("MEASURE bore h1 1001", "OK h1@H1"),
    ("CHECK bore 990", "OK failed"),
    ("SUSPECTS", "OK 0"),
  ])
}
