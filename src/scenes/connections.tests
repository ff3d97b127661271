// Lines, connections, and replies that wait for the disk.
import server/scenarios { kill, set_disk_fault, start, wait, write_bytes }
import ../main {
  ask, check_gauges, hear, measure_set, restart_after, with_example_gauges, with_worker,
}

with scenarios

test "a line that isn't a request closes the connection, and the lines after it aren't run" {
  with_worker(scene: () => {
    check_gauges()
    reply = write_bytes("stranger", "HELLO\nMEASURE bore h1 1000\n", 1s)
    expect reply.bytes() == "ERR unknown\n" and reply.is_closed()
    expect ask("gauge", "MEASURE bore h2 1000") == "OK h2@H1"
  })
}

test "a line may have 1,024 bytes, and one that's longer or isn't text closes the connection" {
  with_worker(scene: () => {
    expect ask("longest", "RACK".pad_end(1_024)) == "OK 0"
    too_long = write_bytes("longer", "{"RACK".pad_end(1_025)}\nRACK\n", 1s)
    expect too_long.bytes() == "" and too_long.is_closed()
    garbled = write_bytes("garbled", concat(["RACK ", [0xff], "\nRACK\n"]), 1s)
    expect garbled.bytes() == "ERR unknown\n" and garbled.is_closed()
  })
}

test "a part and a gauge's check outlast a power cut" {
  with_worker(scene: () => {
    check_gauges()
    expect ask("before", "MEASURE bore h1 1000") == "OK h1@H1"
    restart_after(:power_cut)
    expect ask("after", "MEASURE bore h2 1000") == "OK h2@H2"
  })
}

// If the check were sent again after a part had been saved, it would vouch for that part.
test "a gauge that streams through a crash, and resends what wasn't answered, has its parts held" {
  with_worker(scene: () => {
    requests = ["CHECK bore 1000\n", "MEASURE bore h1 1000\n", "MEASURE bore h2 1000\n"]
    set_disk_fault(:slow(1s))
    var replies = write_bytes("before", requests.join(""), 100ms).bytes().utf8_lossy()
    wait(each(0..5) * 1s + 200ms)
    kill()
    replies.add(hear("before"))
    set_disk_fault(:ok)
    start([])

    for request in requests[replies.count("OK")..] {
      expect ask("after", request.trim_end()).starts_with("OK")
    }

    expect ask("after", "CHECK bore 1010") == "OK failed"
    expect ask("after", "RACK") == "OK 2\nh1@H1 1000 bore held\nh2@H2 1000 bore held"
  })
}

test "a request that can't be saved ends the connection, and releases nothing" {
  with_worker(scene: () => {
    check_gauges()
    measure_set(1)
    expect ask("observer", "WATCH stations") == "OK"
    set_disk_fault(:error)
    reply = write_bytes("east", "READY east\nREADY west\n", 10s)
    expect reply.bytes() == "ERR down\n" and reply.is_closed()
    expect hear("observer") == ""
  })
}

test "every verb is known even with too many words, so the connection stays open" {
  verbs = [
    "CHECK", "MEASURE", "REMEASURE", "REMOVE", "RESTOCK", "READY", "AWAY", "RETURN", "FAILED",
    "BUILT", "PASSED", "STRIPPED", "RACK", "SUSPECTS", "GAUGES", "WATCH",
  ]
  with_example_gauges(() => {
    for verb in verbs {
      reply = write_bytes("line", "{verb} bore a b c\n", 10s)
      answer = if verb == "CHECK" { "OK failed\n" } else { "ERR bad\n" }
      expect (verb, reply.bytes().utf8_lossy()) == (verb, answer) and not reply.is_closed()
    }
  })
}
