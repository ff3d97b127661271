// Readings that are refused, and sent again later.
import server/scenarios
import ../main {
  Crash, ask, check_gauges, converse, hear, measure_set, race, restart_after, with_example_line,
  with_worker,
}

with scenarios

test "a reading that was refused before its gauge failed is still held after a power cut" {
  with_worker(scene: () => {
    check_gauges()
    for n in 1..=3 { measure_set(n) }
    expect ask("before", "MEASURE bore h4 1000") == "ERR full"
    expect ask("before", "MEASURE bore2 h5 1000") == "ERR full"
    restart_after(:power_cut)
    expect ask("after", "CHECK bore 1030") == "OK failed"
    for request in ["CHECK bore 1000", "CHECK bore2 1000", "REMOVE h1", "REMOVE h2"] {
      expect ask("after", request).starts_with("OK")
    }

    expect ask("after", "MEASURE bore h4 1000") == "OK h4@H1 held"
    expect ask("after", "MEASURE bore2 h5 1000") == "OK h5@H2"
  })
}

test "a remeasurement that a failed gauge sent leaves its part held, until it's sent once more" {
  mishap: Crash? = each(none, :kill, :power_cut)
  with_example_line(() => {
    converse("before", [
      ("CHECK bore 62030", "OK failed"),
      ("REMEASURE bore h1 62005", "ERR unchecked"),
    ])
    if mishap is some(crash) { restart_after(crash) }
    converse("after", [
      ("CHECK bore 62000", "OK good"),
      ("REMEASURE bore h1 62005", "OK h1@H1 held"),
    ])
    expect ask("after", "RACK").lines().has("h1@H1 62005 bore held")
    expect ask("east", "READY east") == "OK"
    expect ask("after", "REMEASURE bore h1 62005") == "OK h1@H1"
    expect hear("east") == "+ SET east 1 h1@H1 s1@S1 p1@P1 57..73"
  })
}

test "whatever fails, a remeasurement that's refused as its gauge is put right isn't trusted later" {
  with_example_line(() => {
    expect ask("before", "CHECK bore OVER") == "OK failed"
    requests = ["REMEASURE bore h1 62005", "CHECK bore 62000", "READY east"]
    replies = race(requests)
    restart_after(:power_cut)
    if replies[0] == "ERR unchecked" {
      converse("after", [
        ("CHECK bore 62000", "OK good"),
        ("READY east", "OK"),
        ("REMEASURE bore h1 62005", "OK h1@H1 held"),
      ])
    }
  })
}

test "a remeasurement with another size than the refused one frees its part at once" {
  with_example_line(() => converse("line", [
    ("CHECK bore 62030", "OK failed"),
    ("REMEASURE bore h1 62005", "ERR unchecked"),
    ("CHECK bore 62000", "OK good"),
    ("REMEASURE bore h1 61998", "OK h1@H1"),
    ("READY east", "OK\n+ SET east 1 h1@H1 s1@S1 p1@P1 50..66"),
  ]))
}

test "a remeasurement that waited for its part to come back is held if its gauge failed meanwhile" {
  has_failed = each(false, true)
  with_example_line(() => {
    expect ask("east", "READY east") == "OK\n+ SET east 1 h1@H1 s1@S1 p1@P1 52..68"
    expect ask("bore", "REMEASURE bore h1 62005") == "ERR in_set"
    if has_failed {
      converse("bore", [("CHECK bore 62030", "OK failed"), ("CHECK bore 62000", "OK good")])
    }

    converse("bore", [
      ("RETURN east 1", "OK"),
      ("REMEASURE bore h1 62005", if has_failed { "OK h1@H1 held" } else { "OK h1@H1" }),
    ])
  })
}

test "a refused reading is the same reading, whichever request carries it" {
  with_example_line(() => converse("bore", [
    ("CHECK bore 62030", "OK failed"),
    ("MEASURE bore h1 62005", "ERR in_rack"),
    ("REMEASURE bore h2 62005", "ERR no_part"),
    ("CHECK bore 62000", "OK good"),
    ("REMEASURE bore h1 62005", "OK h1@H1 held"),
    ("MEASURE bore h2 62005", "OK h2@H2 held"),
  ]))
}
