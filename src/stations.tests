import ./helpers { measure_set, new_line, play, send_all }
import ./notices

test "stations are fed in the order that they asked, and asking again changes nothing" {
  var state = new_line()
  send_all(edit state, ["READY a", "READY b", "READY c", "READY d", "READY a", "AWAY b"])
  measure_set(edit state, 1)
  measure_set(edit state, 2)
  send_all(edit state, ["READY a"])
  expect notices.current(state, :stations)
    == ["SET a 1 h1@H1 s1@S1 p1@P1 44..56", "SET c 2 h2@H2 s2@S2 p2@P2 44..56"]
  expect state.stations.waiting == ["d"]
}

test "a set that's returned goes to the next station, and a late report can't end that one" {
  var state = new_line()
  measure_set(edit state, 1)
  play(edit state, [
    ("READY a", "OK"),
    ("AWAY a", "ERR in_set"),
    ("REMEASURE bore h1 1040", "ERR in_set"),
    ("RETURN b 1", "ERR no_set"),
    ("RETURN a 1", "OK"),
    ("READY a", "OK"),
    ("RETURN a 1", "ERR no_set"),
  ])
  expect notices.current(state, :station("a")) == ["SET a 2 h1@H1 s1@S1 p1@P1 44..56"]
}

test "a stopped set's parts stay with it until it's returned, and its held part until remeasured" {
  var state = new_line()
  measure_set(edit state, 1)
  send_all(edit state, ["READY a", "READY b", "CHECK bore 990", "MEASURE bore2 h2 1020"])
  expect notices.current(state, :stations) == ["STOP a 1 h1@H1 s1@S1 p1@P1"]
  expect notices.current(state, :gauges) == ["CALIBRATE bore"]

  send_all(edit state, ["RETURN a 1", "CHECK bore 1000"])
  expect notices.current(state, :stations) == []
  expect notices.current(state, :gauges) == ["REMEASURE h1@H1"]

  // The better gauge has less error, so this fits where the same reading on `bore` wouldn't.
  send_all(edit state, ["REMEASURE bore2 h1 1006"])
  expect notices.current(state, :stations) == ["SET b 2 h1@H1 s1@S1 p1@P1 52..60"]
}

test "a part at a station keeps its place" {
  var state = new_line()
  for n in 1..=3 { measure_set(edit state, n) }
  play(edit state, [("READY a", "OK"), ("MEASURE bore h4 1000", "ERR full")])
}

test "only so many stations can wait" {
  var state = new_line()
  for n in 0..1_000 { state.stations.join(state.rack, "s{n}") }
  play(edit state, [("READY another", "ERR full"), ("READY s7", "OK")])
}

test "a failed assembly frees its parts, but not to go together again" {
  var state = new_line()
  measure_set(edit state, 1)
  play(edit state, [
    ("READY a", "OK"),
    ("FAILED a 1", "OK"),
    ("FAILED a 1", "ERR no_set"),
    ("READY a", "OK"),
  ])
  expect notices.current(state, :stations) == [] and state.rack.free_parts().size == 3

  send_all(edit state, ["MEASURE shim p2 51"])
  expect notices.current(state, :stations) == ["SET a 2 h1@H1 s1@S1 p2@P2 43..55"]
}

test "a part that fails twice is held, and starts afresh once it's remeasured" {
  var state = new_line()
  measure_set(edit state, 1)
  send_all(edit state, ["READY a", "FAILED a 1", "MEASURE shim p2 51", "READY a", "FAILED a 2"])
  expect notices.current(state, :gauges) == ["REMEASURE h1@H1", "REMEASURE s1@S1"]

  send_all(edit state, [
    "REMEASURE bore h1 1000",
    "REMEASURE length s1 900",
    "READY a",
    "FAILED a 3",
  ])
  expect notices.current(state, :gauges) == ["REMEASURE p1@P1"]
}
