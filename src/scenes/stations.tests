// Stations that wait for sets, and are sent them.
import tasks
import server/scenarios
import ../main {
  ask, check_gauges, converse, hear, measure_set, notices_for, race, restart_after,
  with_example_line, with_worker,
}

with scenarios

test "a waiting station is sent its set, has it again after a restart, and is told to stop" {
  with_worker(scene: () => {
    check_gauges()
    expect ask("east", "READY east") == "OK"
    measure_set(1)
    expect hear("east") == "+ SET east 1 h1@H1 s1@S1 p1@P1 44..56"

    restart_after(:power_cut)
    expect ask("again", "READY east") == "OK\n+ SET east 1 h1@H1 s1@S1 p1@P1 44..56"
    expect ask("shim", "CHECK shim 55") == "OK failed"
    expect hear("again") == "- SET east 1 h1@H1 s1@S1 p1@P1 44..56\n+ STOP east 1 h1@H1 s1@S1 p1@P1"
  })
}

test "whatever fails, stations that ask at once share no part, and keep the sets they were sent" {
  with_worker(scene: () => {
    check_gauges()
    measure_set(1)
    for request in ["MEASURE bore h2 1000", "MEASURE length s2 900"] { _ = ask("gauges", request) }

    requests = ["READY a", "READY b", "READY c", "MEASURE shim p2 50"]
    replies = race(requests)
    restart_after(:power_cut)
    if replies[3].starts_with("OK") { expect ask("observer", "RACK").contains("p2@P2") }
    for reply in replies {
      if reply.cut_text("+ SET ").1 is some(sent) {
        expect notices_for("stations").has("SET {sent}")
      }
    }

    // Nobody knows whether a request without an answer was saved, so they're all sent again.
    for reply in tasks.map(requests, request => ask("{request} again", request)) {
      expect reply.starts_with("OK")
    }

    labels = notices_for("stations").flat_map(line => line.words().map(word => copy word)[3..6])
    expect labels.sorted() == ["h1@H1", "h2@H2", "p1@P1", "p2@P2", "s1@S1", "s2@S2"]
  })
}

test "a READY from a station that has a set is a repeat, so it has to ask again after reporting" {
  with_example_line(() => {
    converse("gauges", [
      ("MEASURE bore h2 62000", "OK h2@H2"),
      ("MEASURE length s2 59960", "OK s2@S2"),
      ("MEASURE shim p2 1980", "OK p2@P2"),
    ])
    converse("east", [
      ("READY east", "OK\n+ SET east 1 h1@H1 s1@S1 p1@P1 52..68"),
      ("READY east", "OK"),
      ("BUILT east 1", "OK\n- SET east 1 h1@H1 s1@S1 p1@P1 52..68"),
    ])
    expect notices_for("stations") == []
    expect ask("east", "READY east") == "OK\n+ SET east 2 h2@H2 s2@S2 p2@P2 52..68"
  })
}
