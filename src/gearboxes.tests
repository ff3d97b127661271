import ./helpers { measure_set, new_line, play, send_all }
import ./notices

test "building a gearbox empties its places, and a repeated report changes nothing" {
  var state = new_line()
  for n in 1..=2 { measure_set(edit state, n) }
  play(edit state, [
    ("READY a", "OK"),
    ("BUILT b 1", "ERR no_set"),
    ("BUILT a 2", "ERR no_set"),
    ("BUILT a 1", "OK"),
    ("READY a", "OK"),
    ("BUILT a 1", "OK"),
    ("BUILT b 1", "ERR no_set"),
    ("FAILED a 1", "ERR no_set"),
    ("MEASURE length s1 900", "ERR built"),
    ("MEASURE length s3 900", "OK s3@S1"),
  ])
  expect notices.current(state, :stations) == ["SET a 2 h2@H2 s2@S2 p2@P2 44..56"]
}
