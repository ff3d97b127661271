import ./helpers { new_line, play }

test "a part gets the first empty place in its own bay, until that bay is full" {
  var state = new_line()
  play(edit state, [
    ("MEASURE bore h1 1000", "OK h1@H1"),
    ("MEASURE length s1 900", "OK s1@S1"),
    ("MEASURE bore2 h2 1000", "OK h2@H2"),
    ("MEASURE bore h3 1000", "OK h3@H3"),
    ("MEASURE bore h4 1000", "ERR full"),
    ("MEASURE shim p1 50", "OK p1@P1"),
  ])
}

test "a reading that's sent twice makes one part, and a serial can't be reused" {
  var state = new_line()
  play(edit state, [
    ("MEASURE bore h1 1000", "OK h1@H1"),
    ("MEASURE bore h1 1000", "OK h1@H1"),
    ("MEASURE bore h1 1001", "ERR in_rack"),
    ("MEASURE length h1 1000", "ERR in_rack"),
  ])
  expect state.rack.parts.size == 1
}

test "a malformed request is told why" {
  var state = new_line()
  play(edit state, [
    ("", "ERR unknown"),
    ("measure bore h1 1000", "ERR unknown"),
    ("MEASURE bore h1", "ERR bad"),
    ("MEASURE bore h1 1000.5", "ERR bad"),
    ("MEASURE bore h1 0", "ERR bad"),
    ("MEASURE bore h1 -4", "ERR bad"),
    ("MEASURE bore h1 1000000001", "ERR bad"),
    ("MEASURE bore h1 99999999999999999999", "ERR bad"),
    ("MEASURE bore h@1 1000", "ERR bad"),
    ("MEASURE ruler h1 1000", "ERR no_gauge"),
  ])
}
