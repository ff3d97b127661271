// Allowances, pending parts and drift.
import ./commands
import ./helpers { measure_misfits, measure_set, new_line, play, send_all, small_setup }
import ./notices
import ./setup { Allowance, GaugeError, Setup }

// The small setup, with this `allowance` and `warn` on bore.
fn bore_allowing(allowance: Allowance?, warn: GaugeError? = none) -> Setup {
  var line_setup = small_setup()
  line_setup.gauges["bore"].allowance = allowance
  line_setup.gauges["bore"].warn = warn
  line_setup
}

test "a new part and a remeasurement each use one reading, and only a check gives any back" {
  var state = new_line(bore_allowing(3))
  play(edit state, [
    ("MEASURE bore h1 1000", "OK h1@H1"),
    ("MEASURE bore h1 1000", "OK h1@H1"),
    ("MEASURE bore h1 1001", "ERR in_rack"),
    ("REMEASURE bore h2 1000", "ERR no_part"),
    ("REMEASURE bore h1 1000", "OK h1@H1"),
    ("REMOVE h1", "OK"),
    ("MEASURE bore h2 1000", "OK h2@H1"),
    ("CHECK bore2 1000", "OK good"),
    ("MEASURE bore h3 1000", "OK h3@H2 pending"),
    ("MEASURE bore h3 1000", "OK h3@H2 pending"),
    ("MEASURE bore h2 1000", "OK h2@H1"),
    ("REMEASURE bore h2 1000", "OK h2@H1 pending"),
    ("CHECK bore 1000", "OK good"),
    ("RACK", "OK 2\nh2@H1 1000 bore confirmed\nh3@H2 1000 bore confirmed"),
    ("MEASURE bore h4 1000", "OK h4@H3"),
  ])
}

test "a pending part can be remeasured on a gauge that has readings left" {
  var state = new_line(bore_allowing(0))
  measure_set(edit state, 1)
  send_all(edit state, ["READY a", "CHECK bore2 1000"])
  expect notices.current(state, :stations) == []

  play(edit state, [("REMEASURE bore2 h1 1000", "OK h1@H1"), ("CHECK bore 1009", "OK failed")])
  expect notices.current(state, :stations) == ["SET a 1 h1@H1 s1@S1 p1@P1 46..54"]
}

test "a pending part is held when its gauge fails, is changed or is dropped" {
  var state = new_line(bore_allowing(0)), next = bore_allowing(0)
  play(edit state, [("MEASURE bore h1 1000", "OK h1@H1 pending")])
  match each("fails", "changed", "dropped") {
    "fails" => send_all(edit state, ["CHECK bore 1004"])
    "changed" => next.gauges["bore"].master = 1001
    else => { next.gauges.swap_remove("bore") }
  }

  commands.adopt(edit state, next)
  play(edit state, [("RACK", "OK 1\nh1@H1 1000 bore held")])
}

test "a pending part doesn't make the shaft that it would fit less awkward" {
  var state = new_line(bore_allowing(0))
  send_all(edit state, [
    "MEASURE bore2 h1 1000",
    "MEASURE bore2 h2 996",
    "MEASURE bore h3 1008",
    "MEASURE length s1 896",
    "MEASURE length s2 904",
    "MEASURE shim p1 50",
  ])

  // h1 fits both shafts, h2 only fits s1, and h3 only fits s2. So s2 is awkward until h3 is free.
  has_check = each(false, true)
  if has_check { send_all(edit state, ["CHECK bore 1000"]) }
  send_all(edit state, ["READY a"])
  expect notices.current(state, :stations) == [
    if has_check { "SET a 1 h2@H2 s1@S1 p1@P1 46..54" } else { "SET a 1 h1@H1 s2@S2 p1@P1 42..50" },
  ]
}

test "machinists are told the same of pending parts as of free ones" {
  var state = new_line(bore_allowing(each(none, 0)))
  send_all(edit state, ["MEASURE bore h1 1000", "MEASURE length s1 920"])
  expect notices.current(state, :machinists) == ["OUT spacer", "SHORT spacer 26..34 1"]

  send_all(edit state, ["MEASURE shim p1 50"])
  for n in 2..=3 { measure_misfits(edit state, n) }
  expect notices.current(state, :machinists).last_items(3)
    == ["CLEAR h1@H1", "CLEAR s1@S1", "CLEAR p1@P1"]
}

test "a gauge is due from the last of its allowance until its next check, even with no part left" {
  allowance = each(0, 1)
  var state = new_line(bore_allowing(allowance))
  expect notices.current(state, :gauges) == []

  send_all(edit state, ["MEASURE bore h1 1000"])
  expect notices.current(state, :gauges) == ["DUE bore"]

  send_all(edit state, ["REMOVE h1", "CHECK bore2 1000"])
  expect notices.current(state, :gauges) == ["DUE bore"]

  (check, standing) = each(("1000", ""), ("1004", "CALIBRATE bore"))
  send_all(edit state, ["CHECK bore {check}"])
  expect notices.current(state, :gauges).join("\n") == standing
}

test "a new allowance or warn makes a trusted gauge due, even if it's changed back" {
  var state = new_line(bore_allowing(2)), next = bore_allowing(2)
  send_all(edit state, ["CHECK shim 60"])
  next.gauges["shim"].allowance = 5
  match each("changed", "dropped", "added") {
    "changed" => next.gauges["bore"].allowance = 3
    "dropped" => next.gauges["bore"].allowance = none
    else => next.gauges["bore"].warn = 1
  }

  for line_setup in [next, bore_allowing(2)] {
    commands.adopt(edit state, line_setup)
    expect notices.current(state, :gauges) == ["DUE bore", "CALIBRATE shim"]
  }

  next.gauges["bore"].error = 2
  commands.adopt(edit state, next)
  expect notices.current(state, :gauges) == ["CALIBRATE bore", "CALIBRATE shim"]
}

test "a good check drifts once it's beyond warn, and then no reading may be used" {
  (warn, size, reply, notice, measured) = each(
    (1, 996, "OK failed", "CALIBRATE bore", "OK h1@H1 held"),
    (1, 997, "OK good drifting", "DRIFT bore -3", "OK h1@H1 pending"),
    (1, 998, "OK good drifting", "DRIFT bore -2", "OK h1@H1 pending"),
    (1, 999, "OK good", "", "OK h1@H1"),
    (1, 1001, "OK good", "", "OK h1@H1"),
    (1, 1002, "OK good drifting", "DRIFT bore +2", "OK h1@H1 pending"),
    (0, 1000, "OK good", "", "OK h1@H1"),
    (0, 1001, "OK good drifting", "DRIFT bore +1", "OK h1@H1 pending"),
    (3, 1003, "OK good", "", "OK h1@H1"),
    (3, 1004, "OK failed", "CALIBRATE bore", "OK h1@H1 held"),
  )
  var state = new_line(bore_allowing(each(none, 5), warn))
  play(edit state, [("CHECK bore {size}", reply)])
  expect notices.current(state, :gauges).join("\n") == notice
  play(edit state, [("MEASURE bore h1 1000", measured)])
}

test "a drift outlasts a new warn, and ends at a check or when the gauge is changed or dropped" {
  var state = new_line(bore_allowing(none, 1)), next = bore_allowing(none)
  send_all(edit state, ["CHECK bore 1002"])
  commands.adopt(edit state, next)
  expect notices.current(state, :gauges) == ["DRIFT bore +2", "DUE bore"]
  play(edit state, [("MEASURE bore h1 1000", "OK h1@H1 pending"), ("REMOVE h1", "OK")])

  match each("good", "failed", "changed", "dropped") {
    "good" =>
      play(edit state, [("CHECK bore 1002", "OK good"), ("MEASURE bore h2 1000", "OK h2@H1")])
    "failed" => send_all(edit state, ["CHECK bore OVER"])
    "changed" => next.gauges["bore"].master = 1002
    else => { next.gauges.swap_remove("bore") }
  }

  commands.adopt(edit state, next)
  expect notices.current(state, :gauges).all(line => line == "CALIBRATE bore")
}

test "a drifting gauge is still trusted, so it casts no doubt on a reading that was refused" {
  var state = new_line(bore_allowing(none, 1))
  play(edit state, [
    ("REMEASURE bore h1 1000", "ERR no_part"),
    ("CHECK bore 1002", "OK good drifting"),
    ("CHECK bore 1000", "OK good"),
    ("MEASURE bore h1 1000", "OK h1@H1"),
  ])
}
