// Allowances, pending parts and drift.
import server/scenarios { send_sigterm, start, write_file }
import ../main {
  Crash, ask, converse, example_with_bore, expect_bore, hear, notices_for, race, restart_after,
  with_example_line,
}

with scenarios

fn with_allowance_of_two(scene: fn()) {
  with_example_line(scene, example_with_bore(`"allowance": 2, "warn": 1`))
}

// Leaves h2 on the last of the allowance and h3 pending, and restarts the worker.
fn use_up_allowance() {
  expect ask("first display", "WATCH gauges") == "OK"
  expect ask("before", "MEASURE bore h1 62000") == "OK h1@H1"
  expect_bore("good 1")
  expect hear("first display") == ""
  expect ask("before", "MEASURE bore h2 62001") == "OK h2@H2"
  expect hear("first display") == "+ DUE bore"
  expect ask("before", "MEASURE bore h3 62002") == "OK h3@H3 pending"
  restart_after(each(Crash.all))
}

test "a part beyond the allowance is pending and its gauge is due, even after a crash" {
  with_allowance_of_two(() => {
    use_up_allowance()
    expect ask("after", "RACK").lines().has("h3@H3 62002 bore pending")
    expect_bore("good 0")
    expect notices_for("gauges") == ["DUE bore"]
  })
}

test "a good check sends a pending part to the station that was waiting" {
  with_allowance_of_two(() => {
    use_up_allowance()
    converse("east", [("REMOVE h1", "OK"), ("REMOVE h2", "OK"), ("READY east", "OK")])
    expect notices_for("machinists") == []
    expect ask("display", "WATCH gauges") == "OK\n+ DUE bore"
    expect ask("bore", "CHECK bore 62001") == "OK good"
    expect hear("display") == "- DUE bore"
    expect hear("east") == "+ SET east 1 h3@H3 s1@S1 p1@P1 54..70"
    expect_bore("good 2")
  })
}

test "a failed check holds a pending part, and ends the call for a check" {
  with_allowance_of_two(() => {
    use_up_allowance()
    converse("east", [
      ("READY east", "OK\n+ SET east 1 h1@H1 s1@S1 p1@P1 52..68"),
      ("BUILT east 1", "OK\n- SET east 1 h1@H1 s1@S1 p1@P1 52..68"),
      ("CHECK bore 62004", "OK failed"),
    ])
    expect notices_for("gauges")
      == ["CALIBRATE bore", "REMEASURE h2@H2", "REMEASURE h3@H3", "SUSPECTS 1"]
    expect_bore("untrusted 0")
  })
}

test "a remeasurement that lifts a hold can leave its part pending" {
  with_allowance_of_two(() => {
    use_up_allowance()
    converse("bore", [
      ("CHECK bore OVER", "OK failed"),
      ("CHECK bore 62000", "OK good"),
      ("REMEASURE bore h1 62000", "OK h1@H1"),
      ("REMEASURE bore h2 62001", "OK h2@H2"),
      ("REMEASURE bore h3 62002", "OK h3@H3 pending"),
    ])
    expect notices_for("gauges") == ["DUE bore"]
  })
}

test "a drifting check confirms readings and allows no more, even after a power cut" {
  with_allowance_of_two(() => {
    expect ask("before", "CHECK bore 61998") == "OK good drifting"
    if each(false, true) { restart_after(:power_cut) }
    expect_bore("drifting 0")
    expect ask("bore", "MEASURE bore h2 62001") == "OK h2@H2 pending"
    expect notices_for("gauges") == ["DRIFT bore -2", "DUE bore"]
    expect ask("bore", "CHECK bore 62003") == "OK good drifting"
    expect ask("bore", "RACK").lines()[1..3]
      == ["h1@H1 62000 bore confirmed", "h2@H2 62001 bore confirmed"]
    expect notices_for("gauges") == ["DRIFT bore +3"]
  })
}

test "a remeasurement that leaves its part held uses none of the allowance" {
  with_allowance_of_two(() => {
    converse("bore", [
      ("CHECK bore 62030", "OK failed"),
      ("REMEASURE bore h1 62005", "ERR unchecked"),
      ("CHECK bore 62000", "OK good"),
      ("REMEASURE bore h1 62005", "OK h1@H1 held"),
    ])
    expect_bore("good 2")
  })
}

test "a new allowance makes its gauge due, and takes effect at the next check" {
  with_allowance_of_two(() => {
    send_sigterm()
    write_file("setup.json", example_with_bore(`"allowance": 0, "warn": 1`))
    start([])
    expect ask("bore", "RACK").lines().has("h1@H1 62000 bore unconfirmed")
    expect_bore("good 1")
    expect notices_for("gauges") == ["DUE bore"]

    expect ask("bore", "CHECK bore 62000") == "OK good"
    expect notices_for("gauges") == []
    expect_bore("good 0")
    expect ask("bore", "MEASURE bore h2 62001") == "OK h2@H2 pending"
    expect notices_for("gauges") == ["DUE bore"]
  })
}

test "whatever fails, just one of the readings that race for the last of an allowance gets it" {
  with_allowance_of_two(() => {
    requests = ["MEASURE bore h2 62000", "MEASURE bore h3 62000", "MEASURE bore h4 62000"]
    replies = race(requests)
    restart_after(:power_cut)
    again = requests.map(request => ask("after", request))
    for i, reply in replies {
      if reply.starts_with("OK") { expect again[i] == reply }
    }

    expect again.all(reply => reply.starts_with("OK"))
    expect again.count(reply => reply.ends_with(" pending")) == 2
    expect_bore("good 0")
    expect notices_for("gauges") == ["DUE bore"]
  })
}
