// Gearboxes that have been built, and those that are suspect.
import server/scenarios
import ../main { ask, check_gauges, measure_set, race, restart_after, with_worker }

with scenarios

test "a part that's in a gearbox can't come back, even after a restart" {
  with_worker(scene: () => {
    check_gauges()
    measure_set(1)
    expect ask("east", "READY east").contains("SET east 1")
    expect ask("east", "BUILT east 1") == "OK\n- SET east 1 h1@H1 s1@S1 p1@P1 44..56"

    restart_after(:power_cut)
    expect ask("again", "MEASURE bore h1 1000") == "ERR built"
  })
}

test "passing and stripping outlast a power cut, and a stripped gearbox's number isn't used again" {
  with_worker(scene: () => {
    check_gauges()
    for n in 1..=3 {
      measure_set(n)
      expect ask("east", "READY east").contains("SET east {n}")
      expect ask("east", "BUILT east {n}").starts_with("OK")
    }

    expect ask("gauges", "CHECK bore 1010") == "OK failed"
    for request in ["PASSED 1", "STRIPPED 3"] { expect ask("inspector", request) == "OK" }

    restart_after(:power_cut)
    expect ask("after", "SUSPECTS") == "OK 1\n2 h2"
    expect ask("after", "MEASURE bore2 h1 1000") == "ERR built"
    for request in ["MEASURE bore2 h3 1000", "MEASURE length s3 900", "MEASURE shim p3 50"] {
      expect ask("after", request).starts_with("OK")
    }

    expect ask("after", "READY east") == "OK\n+ SET east 4 h3@H1 s3@S1 p3@P1 46..54"
  })
}

test "whatever fails, a gearbox that's built as its gauge fails ends up suspect" {
  with_worker(scene: () => {
    check_gauges()
    for n in 1..=2 { measure_set(n) }
    expect ask("a", "READY a").contains("SET a 1")

    requests = ["BUILT a 1", "CHECK bore 1010"]
    replies = race(requests)
    for i, request in requests {
      if not replies[i].starts_with("OK") { expect ask("again", request).starts_with("OK") }
    }

    restart_after(:power_cut)
    expect ask("after", "SUSPECTS") == "OK 1\n1 h1"
    expect ask("after", "WATCH gauges") == "OK\n+ CALIBRATE bore\n+ REMEASURE h2@H2\n+ SUSPECTS 1"
    expect ask("after", "READY b") == "OK"
  })
}
