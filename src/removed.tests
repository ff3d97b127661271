import ./commands
import ./helpers { measure_set, new_line, play, send, send_all, small_setup }
import ./state { State }

// What can happen to the gauge bore, or to another.
type Happening = passes | drifts | fails_check | other_fails | changed | dropped | tuned | restored

fn let_happen(edit state: State, happening: Happening) {
  var next = copy state.rack.setup
  match happening {
    :passes => _ = send(edit state, "CHECK bore 1000")
    :drifts => _ = send(edit state, "CHECK bore 1002")
    :fails_check => _ = send(edit state, "CHECK bore 1004")
    :other_fails => _ = send(edit state, "CHECK bore2 1004")
    :changed => next.gauges["bore"] = next.gauges["bore2"]
    :dropped => { next.gauges.swap_remove("bore") }
    :tuned => if edit next.gauges.get("bore") is some(gauge) { gauge.warn = 1 }
    :restored => next = small_setup()
  }

  commands.adopt(edit state, next)
}

test "a removed part's reading is judged just as that of its twin, which stays in the rack" (
  before: List<Happening>,
  between: Happening?,
  after: List<Happening>,
) {
  var state = new_line()
  for happening in before { let_happen(edit state, happening) }
  if not state.rack.setup.gauges.has("bore") { let_happen(edit state, :restored) }
  send_all(edit state, ["MEASURE bore h1 1000", "MEASURE bore twin 1000"])
  if between is some(happening) { let_happen(edit state, happening) }

  as_removed = state.rack.parts["h1"]
  send_all(edit state, ["REMOVE h1"])
  for happening in after {
    let_happen(edit state, happening)
    expect state.removed.get("h1")
      == Part { ..as_removed, standing: state.rack.parts["twin"].standing }
  }
}

test "a removed part is only forgotten when a measurement lets it in" {
  var state = new_line()
  for n in 1..=3 { measure_set(edit state, n) }
  play(edit state, [
    ("REMOVE h1", "OK"),
    ("MEASURE bore h4 1000", "OK h4@H1"),
    ("REMOVE h1", "ERR no_part"),
    ("REMEASURE bore h1 1001", "ERR no_part"),
    ("MEASURE bore h1 1002", "ERR full"),
    ("MEASURE ruler h1 1002", "ERR no_gauge"),
  ])
  expect state.removed.get("h1") is some(part) and part.reading.size == 1000

  play(edit state, [("REMOVE h2", "OK"), ("MEASURE bore h1 1002", "OK h1@H2")])
  expect state.removed.get("h1") is none
}

test "a part is restocked with the standing that its gauge's checks have given it" {
  // bore's allowance, its checks before and after the part is removed, and the part's standing.
  (allowance, before, after, standing) = each(
    (none, "", "", "unconfirmed"),
    (none, "", "1004", "held"),
    (none, "", "1004 1000", "held"),
    (none, "", "1000", "confirmed"),
    (none, "", "1000 1004", "confirmed"),
    (none, "", "1000 1004 1000", "confirmed"),
    (none, "", "1002", "confirmed"),
    (none, "1000", "1004", "confirmed"),
    (none, "1004", "1000", "held"),
    (1, "", "", "unconfirmed"),
    (1, "", "1000", "confirmed"),
    (1, "", "1004 1000", "held"),
    (0, "", "", "pending"),
    (0, "", "1000", "confirmed"),
    (0, "", "1000 1004", "confirmed"),
    (0, "", "1004 1000", "held"),
  )
  var line_setup = small_setup()
  line_setup.gauges["bore"].allowance = allowance
  line_setup.gauges["bore"].warn = 1
  var state = new_line(line_setup)
  send_all(edit state, ["MEASURE bore h1 1000"])
  for size in before.words() { send_all(edit state, ["CHECK bore {size}"]) }
  send_all(edit state, ["REMOVE h1"])
  for size in after.words() { send_all(edit state, ["CHECK bore {size}"]) }
  play(edit state, [
    ("RESTOCK h1", if standing is "held" | "pending" { "OK h1@H1 {standing}" } else { "OK h1@H1" }),
    ("RACK", "OK 1\nh1@H1 1000 bore {standing}"),
  ])
}

test "a confirmed part is restocked as held if its gauge was changed, even if it's changed back" {
  var state = new_line()
  send_all(edit state, ["MEASURE bore h1 1000", "CHECK bore 1000", "REMOVE h1"])
  let_happen(edit state, each(:changed, :dropped))
  if each(false, true) { let_happen(edit state, :restored) }
  let_happen(edit state, :passes)
  play(edit state, [("RESTOCK h1", "OK h1@H1 held"), ("RACK", "OK 1\nh1@H1 1000 bore held")])
}

test "restocking neither accepts a refused reading nor is held for one of the same size" {
  var state = new_line()
  play(edit state, [
    ("MEASURE bore h1 1000", "OK h1@H1"),
    ("CHECK bore 1000", "OK good"),
    ("REMOVE h1", "OK"),
    ("CHECK bore 1004", "OK failed"),
    ("REMEASURE bore h1 1000", "ERR no_part"),
    ("CHECK bore 1000", "OK good"),
    ("RESTOCK h1", "OK h1@H1"),
    ("REMEASURE bore h1 1000", "OK h1@H1 held"),
  ])
}

test "a refused reading of another size holds a removed part, whichever gauge is named" {
  (request, reply, ending) = each(
    ("MEASURE bore h1 1001", "ERR full", " held"),
    ("MEASURE length h1 999", "ERR full", " held"),
    ("MEASURE ruler h1 1001", "ERR no_gauge", " held"),
    ("REMEASURE bore2 h1 1001", "ERR no_part", " held"),
    ("REMEASURE ruler h1 1001", "ERR no_gauge", " held"),
    ("MEASURE bore2 h1 1000", "ERR full", ""),
    ("REMEASURE ruler h1 1000", "ERR no_gauge", ""),
    ("MEASURE bore h1 0", "ERR bad", ""),
    ("REMEASURE b@re h1 1001", "ERR bad", ""),
  )
  var state = new_line()
  for n in 1..=3 { measure_set(edit state, n) }
  send_all(edit state, ["REMOVE h1", "MEASURE bore h4 1000"])
  play(edit state, [(request, reply), ("REMOVE h4", "OK"), ("RESTOCK h1", "OK h1@H1{ending}")])
}
