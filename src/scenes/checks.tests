// Checks of gauges, and what a failed one holds and stops.
import server/scenarios
import ../main { ask, check_gauges, converse, hear, restart_after, with_example_line, with_worker }

with scenarios

test "a gauge isn't trusted until it has passed a check" {
  with_worker(scene: () => {
    expect ask("gauge", "MEASURE bore h1 1000") == "OK h1@H1 held"
  })
}

test "a request to remeasure is pushed at once, and shown again after a restart" {
  with_worker(scene: () => {
    check_gauges()
    expect ask("inspector", "WATCH gauges") == "OK"
    expect ask("gauge", "MEASURE bore h1 1000") == "OK h1@H1"
    expect hear("inspector") == ""
    expect ask("gauge", "CHECK bore 1009") == "OK failed"
    expect hear("inspector") == "+ CALIBRATE bore\n+ REMEASURE h1@H1"

    restart_after(:power_cut)
    expect ask("again", "WATCH gauges") == "OK\n+ CALIBRATE bore\n+ REMEASURE h1@H1"
  })
}

test "a gauge that reports a fault has its set stopped, and the gearbox is suspect" {
  with_example_line(() => {
    expect ask("east", "READY east") == "OK\n+ SET east 1 h1@H1 s1@S1 p1@P1 52..68"
    expect ask("bore", "CHECK bore OVER") == "OK failed"
    expect hear("east") == "- SET east 1 h1@H1 s1@S1 p1@P1 52..68\n+ STOP east 1 h1@H1 s1@S1 p1@P1"
    expect ask("east", "BUILT east 1") == "OK suspect\n- STOP east 1 h1@H1 s1@S1 p1@P1"
  })
}

test "a check that isn't one whole number fails its gauge" {
  rest = each("", " 62030.5", " 62000.0", " 62000 LOW BATTERY", " 99999999999999999999")
  with_example_line(() => converse("bore", [
    ("CHECK bore{rest}", "OK failed"),
    ("WATCH gauges", "OK\n+ CALIBRATE bore\n+ REMEASURE h1@H1"),
  ]))
}

test "a fault that isn't a known gauge's check fails no gauge" {
  with_example_line(() => converse("line", [
    ("CHECK ruler OVER", "ERR no_gauge"),
    ("CHECK ruler", "ERR no_gauge"),
    ("CHECK", "ERR bad"),
    ("CHECK b@re OVER", "ERR bad"),
    ("MEASURE bore h2 OVER", "ERR bad"),
    ("REMEASURE bore h1 OVER", "ERR bad"),
    ("READY east", "OK\n+ SET east 1 h1@H1 s1@S1 p1@P1 52..68"),
  ]))
}

test "a held part that's removed is free again if its old MEASURE is repeated on a good gauge" {
  with_example_line(() => {
    converse("bore", [
      ("CHECK bore 1", "OK failed"),
      ("REMOVE h1", "OK"),
      ("CHECK bore 62000", "OK good"),
      ("MEASURE bore h1 62000", "OK h1@H1"),
    ])
    expect ask("bore", "RACK").lines().has("h1@H1 62000 bore unconfirmed")
  })
}

test "gearboxes and removed parts are each judged by the check that came next, after a crash too" {
  with_example_line(() => {
    converse("before", [
      ("READY east", "OK\n+ SET east 1 h1@H1 s1@S1 p1@P1 52..68"),
      ("BUILT east 1", "OK\n- SET east 1 h1@H1 s1@S1 p1@P1 52..68"),
      ("MEASURE bore h2 62000", "OK h2@H1"),
      ("CHECK bore 62000", "OK good"),
      ("REMOVE h2", "OK"),
      ("MEASURE bore h3 62000", "OK h3@H1"),
      ("REMOVE h3", "OK"),
      ("CHECK bore 1", "OK failed"),
      ("CHECK bore 1", "OK failed"),
      ("CHECK bore 62000", "OK good"),
    ])
    restart_after(:kill)
    converse("after", [
      ("SUSPECTS", "OK 0"),
      ("RESTOCK h2", "OK h2@H1"),
      ("RESTOCK h3", "OK h3@H2 held"),
      ("CHECK shim 1", "OK failed"),
      ("SUSPECTS", "OK 1\n1 h1"),
    ])
  })
}
