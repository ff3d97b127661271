// Parts that are removed and put back.
import server/scenarios
import ../main {
  Crash, ask, converse, example_with_bore, example_with_one_housing, expect_bore, hear, notices_for,
  race, restart_after, with_example_line,
}

with scenarios

test "a restocked part feeds a waiting station, and can be restocked again until it's built" {
  with_example_line(() => converse("east", [
    ("REMOVE h1", "OK"),
    ("MEASURE bore h2 62100", "OK h2@H1"),
    ("READY east", "OK"),
    ("RESTOCK h1", "OK h1@H2\n+ SET east 1 h1@H2 s1@S1 p1@P1 52..68"),
    ("RESTOCK h1", "OK h1@H2"),
    ("BUILT east 1", "OK\n- SET east 1 h1@H2 s1@S1 p1@P1 52..68"),
    ("RESTOCK h1", "ERR built"),
    ("STRIPPED 1", "OK"),
    ("RESTOCK h1", "ERR no_part"),
  ]))
}

test "a removed part keeps its reading and its standing through a crash" {
  with_example_line(() => {
    converse("before", [
      ("CHECK bore 62000", "OK good"),
      ("REMEASURE length s1 59961", "OK s1@S1"),
      ("REMOVE h1", "OK"),
      ("REMOVE s1", "OK"),
    ])
    restart_after(each(Crash.all))
    converse("after", [
      ("RACK", "OK 1\np1@P1 1980 shim unconfirmed"),
      ("RESTOCK h1", "OK h1@H1"),
      ("RESTOCK s1", "OK s1@S1"),
    ])
    expect ask("after", "RACK").lines()[1..3]
      == ["h1@H1 62000 bore confirmed", "s1@S1 59961 length unconfirmed"]
  })
}

test "a part whose bay is full can be restocked later" {
  with_example_line(setup_file: example_with_one_housing(), scene: () => converse("line", [
    ("REMOVE h1", "OK"),
    ("MEASURE bore h2 62001", "OK h2@H1"),
    ("RESTOCK h1", "ERR full"),
    ("REMOVE h2", "OK"),
    ("RESTOCK h1", "OK h1@H1"),
    ("RESTOCK h9", "ERR no_part"),
    ("RESTOCK", "ERR bad"),
    ("RESTOCK h1 h2", "ERR bad"),
    ("RESTOCK h@1", "ERR bad"),
  ]))
}

test "a removed part that's measured in again loses its old reading" {
  with_example_line(() => {
    converse("line", [
      ("REMOVE h1", "OK"),
      ("MEASURE bore h1 62004", "OK h1@H1"),
      ("REMOVE h1", "OK"),
      ("RESTOCK h1", "OK h1@H1"),
    ])
    expect ask("line", "RACK").lines().has("h1@H1 62004 bore unconfirmed")
  })
}

test "restocking uses none of an allowance, and a pending part comes back pending" {
  with_example_line(setup_file: example_with_bore(`"allowance": 2`), scene: () => {
    converse("line", [("REMOVE h1", "OK"), ("RESTOCK h1", "OK h1@H1")])
    expect_bore("good 1")
    converse("line", [
      ("MEASURE bore h2 62001", "OK h2@H2"),
      ("MEASURE bore h3 62002", "OK h3@H3 pending"),
      ("REMOVE h3", "OK"),
      ("RESTOCK h3", "OK h3@H3 pending"),
    ])
  })
}

test "a restocked part isn't put with the two that it failed with" {
  with_example_line(() => converse("east", [
    ("READY east", "OK\n+ SET east 1 h1@H1 s1@S1 p1@P1 52..68"),
    ("FAILED east 1", "OK\n- SET east 1 h1@H1 s1@S1 p1@P1 52..68"),
    ("REMOVE p1", "OK"),
    ("RESTOCK p1", "OK p1@P1"),
    ("READY east", "OK"),
  ]))
}

test "a restocked part is the newest in the rack" {
  with_example_line(() => converse("east", [
    ("MEASURE bore h2 62000", "OK h2@H2"),
    ("REMOVE h1", "OK"),
    ("RESTOCK h1", "OK h1@H1"),
    ("READY east", "OK\n+ SET east 1 h2@H2 s1@S1 p1@P1 52..68"),
  ]))
}

test "a good check vouches for a part that's out, so a later failed one doesn't reach its gearbox" {
  with_example_line(() => {
    converse("east", [
      ("REMOVE h1", "OK"),
      ("CHECK bore 62000", "OK good"),
      ("RESTOCK h1", "OK h1@H1"),
    ])
    expect ask("east", "RACK").lines().has("h1@H1 62000 bore confirmed")
    converse("east", [
      ("READY east", "OK\n+ SET east 1 h1@H1 s1@S1 p1@P1 52..68"),
      ("BUILT east 1", "OK\n- SET east 1 h1@H1 s1@S1 p1@P1 52..68"),
      ("CHECK bore 1", "OK failed"),
      ("SUSPECTS", "OK 0"),
      ("CHECK length 1", "OK failed"),
      ("SUSPECTS", "OK 1\n1 h1"),
    ])
  })
}

test "a part that was reworked while its bay was full is restocked as held" {
  with_example_line(setup_file: example_with_one_housing(), scene: () => {
    converse("line", [
      ("REMOVE h1", "OK"),
      ("MEASURE bore h2 62001", "OK h2@H1"),
      ("MEASURE bore h1 62040", "ERR full"),
      ("REMOVE h2", "OK"),
      ("RESTOCK h1", "OK h1@H1 held"),
    ])
    expect ask("line", "RACK").lines().has("h1@H1 62000 bore held")
    expect ask("east", "READY east") == "OK"
    expect notices_for("gauges") == ["REMEASURE h1@H1"]
    expect ask("line", "REMEASURE bore h1 62040") == "OK h1@H1"
    expect hear("east") == ""
    expect ask("line", "MEASURE shim p2 2020") == "OK p2@P2"
    expect hear("east") == "+ SET east 1 h1@H1 s1@S1 p2@P2 52..68"
  })
}

test "the hold for another size outlasts a good check and a crash, and ends at a remeasurement" {
  with_example_line(() => {
    converse("before", [
      ("REMOVE h1", "OK"),
      ("REMEASURE bore h1 62040", "ERR no_part"),
      ("CHECK bore 62000", "OK good"),
    ])
    restart_after(each(Crash.all))
    converse("after", [
      ("RESTOCK h1", "OK h1@H1 held"),
      ("REMEASURE bore h1 62002", "OK h1@H1"),
      ("REMOVE h1", "OK"),
      ("RESTOCK h1", "OK h1@H1"),
    ])
    expect ask("after", "RACK").lines().has("h1@H1 62002 bore unconfirmed")
  })
}

test "only another size that's sent while a part is out holds it, even if it was refused before" {
  with_example_line(() => converse("line", [
    ("MEASURE bore h1 62040", "ERR in_rack"),
    ("REMOVE h1", "OK"),
    ("REMEASURE bore h1 62000", "ERR no_part"),
    ("RESTOCK h1", "OK h1@H1"),
    ("REMOVE h1", "OK"),
    ("REMEASURE bore h1 62040", "ERR no_part"),
    ("RESTOCK h1", "OK h1@H1 held"),
  ]))
}

test "whatever fails, a part whose new size is refused as it's restocked isn't released" {
  with_example_line(() => {
    converse("before", [("REMOVE h1", "OK"), ("READY east", "OK")])
    requests = ["REMEASURE bore h1 62040", "CHECK bore 62000", "RESTOCK h1"]
    replies = race(requests)
    restart_after(:power_cut)
    if replies[0] == "ERR no_part" {
      converse("after", [("RESTOCK h1", "OK h1@H1 held"), ("READY east", "OK")])
    }
  })
}

test "a removed part is in no listing or notice, even when its gauge fails" {
  with_example_line(() => {
    converse("line", [("REMOVE h1", "OK"), ("CHECK bore 62030", "OK failed")])
    expect notices_for("gauges") == ["CALIBRATE bore"]
    expect not ask("line", "RACK").contains("h1")
    expect ask("line", "RESTOCK h1") == "OK h1@H1 held"
    expect notices_for("gauges") == ["CALIBRATE bore", "REMEASURE h1@H1"]
  })
}

test "whatever fails, a part that's removed and restocked as its gauge fails ends up held" {
  with_example_line(() => {
    requests = ["REMOVE h1", "CHECK bore 62030", "RESTOCK h1"]
    replies = race(requests)
    restart_after(:power_cut)
    if replies[1] != "OK failed" { expect ask("after", requests[1]) == "OK failed" }
    converse("after", [
      ("CHECK bore 62000", "OK good"),
      ("RESTOCK h1", "OK h1@H1 held"),
      ("READY east", "OK"),
    ])
    expect ask("after", "RACK").lines().has("h1@H1 62000 bore held")
  })
}

test "whatever fails, just one of the parts that race for a place gets it, and the other can wait" {
  with_example_line(setup_file: example_with_one_housing(), scene: () => {
    converse("before", [
      ("REMOVE h1", "OK"),
      ("MEASURE bore h2 62001", "OK h2@H1"),
      ("REMOVE h2", "OK"),
    ])
    requests = ["RESTOCK h1", "RESTOCK h2"]
    replies = race(requests)
    restart_after(:power_cut)
    again = requests.map(request => ask("after", request))
    for i, reply in replies {
      if reply.starts_with("OK") or reply == "ERR full" { expect again[i] == reply }
    }

    expect again == ["OK h1@H1", "ERR full"] or again == ["ERR full", "OK h2@H1"]
    (winner, loser, size) = if again[1] == "ERR full" {
      ("h1", "h2", 62001)
    } else {
      ("h2", "h1", 62000)
    }

    converse("after", [("REMOVE {winner}", "OK"), ("RESTOCK {loser}", "OK {loser}@H1")])
    expect ask("after", "RACK").lines().has("{loser}@H1 {size} bore unconfirmed")
  })
}
