import ./helpers { measure_set, new_line, play, send, send_all, small_setup }
import ./rack { Obstacle }
import ./setup { Limits }

test "a part gets the first empty place in its own bay, until that bay is full" {
  var state = new_line()
  play(edit state, [
    ("MEASURE bore h1 1000", "OK h1@H1"),
    ("MEASURE length s1 900", "OK s1@S1"),
    ("MEASURE bore2 h2 1000", "OK h2@H2"),
    ("MEASURE bore h3 1000", "OK h3@H3"),
    ("MEASURE bore h4 1000", "ERR full"),
    ("MEASURE shim p1 50", "OK p1@P1"),
  ])
}

test "a reading that's sent twice makes one part, and a serial can't be reused" {
  var state = new_line()
  play(edit state, [
    ("MEASURE bore h1 1000", "OK h1@H1"),
    ("MEASURE bore h1 1000", "OK h1@H1"),
    ("MEASURE bore h1 1001", "ERR in_rack"),
    ("MEASURE length h1 1000", "ERR in_rack"),
  ])
  expect state.rack.parts.size == 1
}

test "a malformed request is told why" {
  var state = new_line()
  play(edit state, [
    ("", "ERR unknown"),
    ("measure bore h1 1000", "ERR unknown"),
    ("MEASURE bore h1", "ERR bad"),
    ("MEASURE bore h1 1000.5", "ERR bad"),
    ("MEASURE bore h1 0", "ERR bad"),
    ("MEASURE bore h1 -4", "ERR bad"),
    ("MEASURE bore h1 1000000001", "ERR bad"),
    ("MEASURE bore h1 99999999999999999999", "ERR bad"),
    ("MEASURE bore h@1 1000", "ERR bad"),
    ("CHECK b@re OVER", "ERR bad"),
    ("MEASURE ruler h1 1000", "ERR no_gauge"),
  ])
}

fn held(state: State) -> List<Text> {
  state.rack.parts.values().filter(part => part.standing is :held).map(part => part.serial)
}

test "a gauge is good up to its error either way, and no further" {
  var state = new_line()
  play(edit state, [
    ("CHECK bore 996", "OK failed"),
    ("CHECK bore 997", "OK good"),
    ("CHECK bore 1003", "OK good"),
    ("CHECK bore 1004", "OK failed"),
    ("CHECK ruler 1000", "ERR no_gauge"),
  ])
}

test "a gauge that reads nothing for its master piece has failed" {
  var state = new_line()
  play(edit state, [("MEASURE bore h1 1000", "OK h1@H1"), ("CHECK bore 0", "OK failed")])
  expect held(state) == ["h1"]
}

test "a check is judged by the gauge's error, whatever number the gauge sends" (drawn: Int) {
  size = each(drawn, Int.min_value(), Int.max_value())
  is_good = 997 <= size <= 1003
  var state = new_line()
  play(edit state, [
    ("MEASURE bore h1 1000", "OK h1@H1"),
    ("CHECK bore {size}", if is_good { "OK good" } else { "OK failed" }),
  ])
  expect held(state).has("h1") == not is_good
}

// What a gauge might write after its name.
table Scrap | text: Str {
  master    | "1000"
  lowest    | "997"
  high      | "1004"
  zero      | "0"
  plus      | "+"
  minus     | "-"
  point     | "."
  space     | " "
  tab       | "\t"
  word      | "OVER"
  unit      | "µm"
}

test "only one whole number within its error keeps a gauge good, whatever the line says" (
  scraps: List<Scrap>,
  drawn: Text,
) {
  written = scraps.map(scrap => scrap.text).join("")
  rest = each(written, "1000{written}", "{written}1000", drawn.replace("\n", ""))

  // This compares spellings, so as not to share the worker's way of reading a number.
  var digits = rest.trim().trim_prefix("+")
  while digits.starts_with("0") { digits = digits[1..] }
  is_good = digits is "997" | "998" | "999" | "1000" | "1001" | "1002" | "1003"

  var state = new_line()
  play(edit state, [
    ("MEASURE bore h1 1000", "OK h1@H1"),
    ("CHECK bore {rest}", if is_good { "OK good" } else { "OK failed" }),
    ("CHECK ruler {rest}", "ERR no_gauge"),
    ("CHECK b@re {rest}", "ERR bad"),
    ("MEASURE bore h2 1000", if is_good { "OK h2@H2" } else { "OK h2@H2 held" }),
  ])
  expect held(state).has("h1") == not is_good
}

test "a failed check holds just what that gauge measured since its last good one" {
  var state = new_line()
  play(edit state, [
    ("MEASURE bore early 1000", "OK early@H1"),
    ("CHECK bore 1001", "OK good"),
    ("MEASURE bore late 1000", "OK late@H2"),
    ("MEASURE bore2 other 1000", "OK other@H3"),
    ("CHECK bore 1009", "OK failed"),
  ])
  expect held(state) == ["late"]
}

test "a hold outlasts a good check and a repeated reading, and ends at a remeasurement" {
  var state = new_line()
  play(edit state, [
    ("MEASURE bore h1 1000", "OK h1@H1"),
    ("CHECK bore 1009", "OK failed"),
    ("MEASURE bore h2 1000", "OK h2@H2 held"),
    ("REMEASURE bore h1 991", "ERR unchecked"),
    ("REMEASURE length h1 991", "ERR wrong_kind"),
    ("REMEASURE bore2 h9 991", "ERR no_part"),
    ("CHECK bore 1000", "OK good"),
    ("MEASURE bore h1 1000", "OK h1@H1 held"),
    ("REMEASURE bore2 h1 991", "OK h1@H1"),
  ])
  expect held(state) == ["h2"] and state.rack.parts["h1"].reading.size == 991

  // The new reading is only as good as the gauge that made it.
  play(edit state, [("CHECK bore2 1002", "OK failed")])
  expect held(state) == ["h1", "h2"]
}

test "a part that waited for a place while its gauge failed is held when it gets one" {
  var state = new_line()
  for n in 1..=3 { measure_set(edit state, n) }
  play(edit state, [
    ("MEASURE bore h4 1000", "ERR full"),
    ("CHECK bore 1030", "OK failed"),
    ("CHECK bore 1000", "OK good"),
    ("MEASURE bore h4 1000", "ERR full"),
    ("REMOVE h1", "OK"),
    ("MEASURE bore h4 1000", "OK h4@H1 held"),
    ("REMEASURE bore h4 1000", "OK h4@H1"),
  ])
}

test "a refused reading is forgotten once it's accepted, even as a repeat of what the rack has" {
  var state = new_line()
  play(edit state, [
    ("MEASURE bore h1 1000", "OK h1@H1"),
    ("CHECK bore 1030", "OK failed"),
    ("REMEASURE bore h1 1000", "ERR unchecked"),
    ("CHECK bore 1000", "OK good"),
    ("MEASURE bore h1 1000", "OK h1@H1 held"),
    ("REMEASURE bore h1 1000", "OK h1@H1"),
  ])
}

test "a doubtful remeasurement holds even a part that was free" {
  var state = new_line()
  play(edit state, [
    ("MEASURE bore2 h1 1000", "OK h1@H1"),
    ("CHECK bore 1030", "OK failed"),
    ("REMEASURE bore h1 1005", "ERR unchecked"),
    ("CHECK bore 1000", "OK good"),
    ("REMEASURE bore h1 1005", "OK h1@H1 held"),
  ])
}

test "the rack is listed by bay and place" {
  var state = new_line()
  play(edit state, [
    ("RACK", "OK 0"),
    ("MEASURE shim p1 50", "OK p1@P1"),
    ("MEASURE bore h1 1000", "OK h1@H1"),
    ("CHECK shim 50", "OK good"),
    ("RACK", "OK 2\nh1@H1 1000 bore unconfirmed\np1@P1 50 shim confirmed"),
  ])
}

test "the gauges are listed in ASCII order, whatever order the setup has" {
  var state = new_line(), more = small_setup()
  for name in ["bore10", "Zed", "_x", "9"] { more.gauges[name] = more.gauges["shim"] }
  adopt(edit state, more)
  expect send(edit state, "GAUGES").lines() == [
    "OK 8",
    "9 untrusted 0",
    "Zed untrusted 0",
    "_x untrusted 0",
    "bore good -",
    "bore10 untrusted 0",
    "bore2 good -",
    "length good -",
    "shim good -",
  ]
  play(edit state, [("GAUGES bore", "ERR bad")])
}

test "a gauge that the setup changes has its parts held, and its unconfirmed gearboxes listed" {
  var state = new_line(), changed = small_setup()
  for n in 1..=2 { measure_set(edit state, n) }
  send_all(edit state, ["READY a", "BUILT a 1", "CHECK shim 50"])
  changed.gauges["shim"].error = 2
  changed.gauges.swap_remove("bore")
  adopt(edit state, changed)
  expect held(state) == ["h2", "p2"] and state.rack.good_gauges == Set.of(["bore2", "length"])
  play(edit state, [("SUSPECTS", "OK 1\n1 h1")])
}

test "a new allowance or warn holds no part, makes no suspect and casts no doubt on a refusal" {
  var state = new_line(), changed = small_setup()
  for n in 1..=2 { measure_set(edit state, n) }
  send_all(edit state, ["READY a", "BUILT a 1"])
  play(edit state, [("REMEASURE bore h3 1000", "ERR no_part")])
  if each(true, false) {
    changed.gauges["bore"].allowance = 0
  } else {
    changed.gauges["bore"].warn = 0
  }

  for next in [changed, small_setup()] {
    adopt(edit state, next)
    expect held(state) == [] and state.rack.good_gauges.has("bore")
    play(edit state, [("SUSPECTS", "OK 0")])
  }

  play(edit state, [("MEASURE bore h3 1000", "OK h3@H1"), ("READY a", "OK")])
  expect adopt(edit state, changed) fails Obstacle.set_at_station

  // The gearbox is still waiting for the check.
  play(edit state, [("CHECK bore 1004", "OK failed"), ("SUSPECTS", "OK 1\n1 h1")])
}

test "a wider clearance feeds a station that was waiting" {
  var state = new_line(), wider = small_setup()
  send_all(edit state, [
    "READY a",
    "MEASURE bore h 1005",
    "MEASURE length s 900",
    "MEASURE shim p 50",
  ])
  expect state.rack.sets.is_empty()
  wider.clearance = Limits { min: 40, max: 61 }
  adopt(edit state, wider)
  expect state.rack.sets.has("a")
}

test "a place can't be taken away from under a part" {
  var state = new_line(), smaller = small_setup()
  for n in 1..=2 { measure_set(edit state, n) }
  smaller.shaft.places = 1
  expect adopt(edit state, smaller) fails Obstacle.place_in_use
  send_all(edit state, ["REMOVE s2"])
  adopt(edit state, smaller)
  play(edit state, [("MEASURE length s3 900", "ERR full")])
}
