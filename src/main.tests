// These tests run the real main on a simulated network, disk and clock.
import sim
import tasks
import server/scenarios {
  checkpoint, close, kill, main_host, power_loss, program_is_running, run_command, send_sigterm,
  set_disk_fault, start, wait, write_bytes, write_file,
}
import ./helpers { good_checks, setup_json }

with scenarios

const arguments = "--setup setup.json --data data --listen 127.0.0.1:8090"

fn with_worker(autostart: Bool = true, setup_file: Str = setup_json, scene: fn()) {
  scenarios.run(
    main,
    autostart: autostart,
    settings: arguments.words().list(),
    files: [("setup.json", setup_file.bytes)],
    scene,
  )
}

// Sends a request on the named connection, which stays open, and returns all that comes back.
fn ask(connection: Str, request: Str) -> Text {
  write_bytes(connection, "{request}\n", 10s).bytes().utf8_lossy().trim_end()
}

// Returns what has come on the connection since it was last read.
fn hear(connection: Str) -> Text {
  write_bytes(connection, "", 1s).bytes().utf8_lossy().trim_end()
}

// The notices that stand now.
fn notices_for(topic: Str) -> List<Text> {
  reply = ask("observer", "WATCH {topic}")
  close("observer")
  expect reply.lines()[0] == "OK"
  reply.lines()[1..].map(line => copy line.trim_prefix("+ "))
}

// Sends the requests at once, each on a connection of its own, while anything may fail. Returns
// what came back for each, which may be nothing.
fn race(requests: [Str]) -> List<Text> {
  var replies = List<Text>()
  simulate(() => {
    replies = tasks.map(requests, request => ask(request, request))
  })

  replies
}

type Crash = kill | power_cut

fn restart_after(crash: Crash) {
  match crash {
    :kill => kill()
    :power_cut => power_loss()
  }

  start([])
}

fn check_gauges() {
  for check in good_checks { expect ask("checker", check) == "OK good" }
}

test "a part and a gauge's check outlast a power cut" {
  with_worker(scene: () => {
    check_gauges()
    expect ask("before", "MEASURE bore h1 1000") == "OK h1@H1"
    restart_after(:power_cut)
    expect ask("after", "MEASURE bore h2 1000") == "OK h2@H2"
  })
}

test "a line that isn't a request closes the connection, and the lines after it aren't run" {
  with_worker(scene: () => {
    check_gauges()
    reply = write_bytes("stranger", "HELLO\nMEASURE bore h1 1000\n", 1s)
    expect reply.bytes() == "ERR unknown\n" and reply.is_closed()
    expect ask("gauge", "MEASURE bore h2 1000") == "OK h2@H1"
  })
}

test "the worker won't start with a setup that's wrong" {
  (before, after, message) = each(
    (`"min": 40`, `"min": 61`, "min is above max"),
    (`"min": 40`, `"min": 49`, "errors span 12 microns"),
    (`"measures": "spacer"`, `"measures": "shaft"`, "no gauge measures a spacer"),
    (`"error": 3`, `"error": -3`, "error"),
    (`"error": 3`, `"error": 2.5`, "error"),
    (`"places": 3`, `"places": 0`, "places"),
    (`"shim"`, `"a b"`, "letters"),
    (`"master"`, `"mastr"`, "mastr"),
  )
  with_worker(autostart: false, scene: () => {
    write_file("setup.json", setup_json.replace(before, after))
    result = run_command(arguments)
    expect result.exit_code == 2 and result.stderr.contains(message)
  })
}

test "a gauge isn't trusted until it has passed a check" {
  with_worker(scene: () => {
    expect ask("gauge", "MEASURE bore h1 1000") == "OK h1@H1 held"
  })
}

test "a request to remeasure is pushed at once, and shown again after a restart" {
  with_worker(scene: () => {
    check_gauges()
    expect ask("inspector", "WATCH gauges") == "OK"
    expect ask("gauge", "MEASURE bore h1 1000") == "OK h1@H1"
    expect hear("inspector") == ""
    expect ask("gauge", "CHECK bore 1009") == "OK failed"
    expect hear("inspector") == "+ CALIBRATE bore\n+ REMEASURE h1@H1"

    restart_after(:power_cut)
    expect ask("again", "WATCH gauges") == "OK\n+ CALIBRATE bore\n+ REMEASURE h1@H1"
  })
}

fn measure_set(n: Int) {
  for request in ["MEASURE bore h{n} 1000", "MEASURE length s{n} 900", "MEASURE shim p{n} 50"] {
    expect ask("gauges", request).starts_with("OK")
  }
}

test "a reading that was refused before its gauge failed is still held after a power cut" {
  with_worker(scene: () => {
    check_gauges()
    for n in 1..=3 { measure_set(n) }
    expect ask("before", "MEASURE bore h4 1000") == "ERR full"
    expect ask("before", "MEASURE bore2 h5 1000") == "ERR full"
    restart_after(:power_cut)
    expect ask("after", "CHECK bore 1030") == "OK failed"
    for request in ["CHECK bore 1000", "CHECK bore2 1000", "REMOVE h1", "REMOVE h2"] {
      expect ask("after", request).starts_with("OK")
    }

    expect ask("after", "MEASURE bore h4 1000") == "OK h4@H1 held"
    expect ask("after", "MEASURE bore2 h5 1000") == "OK h5@H2"
  })
}

test "a waiting station is sent its set, has it again after a restart, and is told to stop" {
  with_worker(scene: () => {
    check_gauges()
    expect ask("east", "READY east") == "OK"
    measure_set(1)
    expect hear("east") == "+ SET east 1 h1@H1 s1@S1 p1@P1 44..56"

    restart_after(:power_cut)
    expect ask("again", "READY east") == "OK\n+ SET east 1 h1@H1 s1@S1 p1@P1 44..56"
    expect ask("shim", "CHECK shim 55") == "OK failed"
    expect hear("again") == "- SET east 1 h1@H1 s1@S1 p1@P1 44..56\n+ STOP east 1 h1@H1 s1@S1 p1@P1"
  })
}

test "a part that's in a gearbox can't come back, even after a restart" {
  with_worker(scene: () => {
    check_gauges()
    measure_set(1)
    expect ask("east", "READY east").contains("SET east 1")
    expect ask("east", "BUILT east 1") == "OK\n- SET east 1 h1@H1 s1@S1 p1@P1 44..56"

    restart_after(:power_cut)
    expect ask("again", "MEASURE bore h1 1000") == "ERR built"
  })
}

test "the setup can't change under a set that's been released" {
  with_worker(scene: () => {
    check_gauges()
    measure_set(1)
    expect ask("east", "READY east").contains("SET east 1")
    send_sigterm()
    write_file("setup.json", setup_json.replace(`"max": 60`, `"max": 55`))
    result = run_command(arguments)
    expect result.exit_code == 2
      and result.stderr.contains("can't change while a station has a set")
  })
}

test "a gauge that's changed while the worker is stopped has its parts held and gearboxes listed" {
  with_worker(scene: () => {
    check_gauges()
    for n in 1..=2 { measure_set(n) }
    expect ask("east", "READY east").contains("SET east 1")
    expect ask("east", "BUILT east 1").starts_with("OK")
    send_sigterm()
    write_file("setup.json", setup_json.replace(`"error": 2`, `"error": 1`))
    start([])
    expect ask("first", "WATCH gauges") == "OK\n+ CALIBRATE length\n+ REMEASURE s2@S2\n+ SUSPECTS 1"

    // Going back to the old setup doesn't bring back any trust.
    power_loss()
    write_file("setup.json", setup_json)
    start([])
    expect ask("second", "WATCH gauges")
      == "OK\n+ CALIBRATE length\n+ REMEASURE s2@S2\n+ SUSPECTS 1"
  })
}

test "passing and stripping outlast a power cut, and a stripped gearbox's number isn't used again" {
  with_worker(scene: () => {
    check_gauges()
    for n in 1..=3 {
      measure_set(n)
      expect ask("east", "READY east").contains("SET east {n}")
      expect ask("east", "BUILT east {n}").starts_with("OK")
    }

    expect ask("gauges", "CHECK bore 1010") == "OK failed"
    for request in ["PASSED 1", "STRIPPED 3"] { expect ask("inspector", request) == "OK" }

    restart_after(:power_cut)
    expect ask("after", "SUSPECTS") == "OK 1\n2 h2"
    expect ask("after", "MEASURE bore2 h1 1000") == "ERR built"
    for request in ["MEASURE bore2 h3 1000", "MEASURE length s3 900", "MEASURE shim p3 50"] {
      expect ask("after", request).starts_with("OK")
    }

    expect ask("after", "READY east") == "OK\n+ SET east 4 h3@H1 s3@S1 p3@P1 46..54"
  })
}

test "machinists are told of a shortage as it starts and ends" {
  with_worker(scene: () => {
    check_gauges()
    expect ask("display", "WATCH machinists") == "OK\n+ OUT housing\n+ OUT shaft\n+ OUT spacer"
    expect ask("gauges", "MEASURE bore h1 1000") == "OK h1@H1"
    expect hear("display") == "- OUT housing"
    expect ask("gauges", "MEASURE length s1 900") == "OK s1@S1"
    expect hear("display") == "- OUT shaft\n+ SHORT spacer 46..54 1"
    expect ask("gauges", "MEASURE shim p1 54") == "OK p1@P1"
    expect hear("display") == "- OUT spacer\n- SHORT spacer 46..54 1"
  })
}

test "a line may have 1,024 bytes, and one that's longer or isn't text closes the connection" {
  with_worker(scene: () => {
    expect ask("longest", "RACK".pad_end(1_024)) == "OK 0"
    too_long = write_bytes("longer", "{"RACK".pad_end(1_025)}\nRACK\n", 1s)
    expect too_long.bytes() == "" and too_long.is_closed()
    garbled = write_bytes("garbled", concat(["RACK ", [0xff], "\nRACK\n"]), 1s)
    expect garbled.bytes() == "ERR unknown\n" and garbled.is_closed()
  })
}

test "whatever fails, stations that ask at once share no part, and keep the sets they were sent" {
  with_worker(scene: () => {
    check_gauges()
    measure_set(1)
    for request in ["MEASURE bore h2 1000", "MEASURE length s2 900"] { _ = ask("gauges", request) }

    requests = ["READY a", "READY b", "READY c", "MEASURE shim p2 50"]
    replies = race(requests)
    restart_after(:power_cut)
    if replies[3].starts_with("OK") { expect ask("observer", "RACK").contains("p2@P2") }
    for reply in replies {
      if reply.cut_text("+ SET ").1 is some(sent) {
        expect notices_for("stations").has("SET {sent}")
      }
    }

    // Nobody knows whether a request without an answer was saved, so they're all sent again.
    for reply in tasks.map(requests, request => ask("{request} again", request)) {
      expect reply.starts_with("OK")
    }

    labels = notices_for("stations").flat_map(line => line.words().map(word => copy word)[3..6])
    expect labels.sorted() == ["h1@H1", "h2@H2", "p1@P1", "p2@P2", "s1@S1", "s2@S2"]
  })
}

test "whatever fails, a gearbox that's built as its gauge fails ends up suspect" {
  with_worker(scene: () => {
    check_gauges()
    for n in 1..=2 { measure_set(n) }
    expect ask("a", "READY a").contains("SET a 1")

    requests = ["BUILT a 1", "CHECK bore 1010"]
    replies = race(requests)
    for i, request in requests {
      if not replies[i].starts_with("OK") { expect ask("again", request).starts_with("OK") }
    }

    restart_after(:power_cut)
    expect ask("after", "SUSPECTS") == "OK 1\n1 h1"
    expect ask("after", "WATCH gauges") == "OK\n+ CALIBRATE bore\n+ REMEASURE h2@H2\n+ SUSPECTS 1"
    expect ask("after", "READY b") == "OK"
  })
}

// If the check were sent again after a part had been saved, it would vouch for that part.
test "a gauge that streams through a crash, and resends what wasn't answered, has its parts held" {
  with_worker(scene: () => {
    requests = ["CHECK bore 1000\n", "MEASURE bore h1 1000\n", "MEASURE bore h2 1000\n"]
    set_disk_fault(:slow(1s))
    var replies = write_bytes("before", requests.join(""), 100ms).bytes().utf8_lossy()
    wait(each(0..5) * 1s + 200ms)
    kill()
    replies.add(hear("before"))
    set_disk_fault(:ok)
    start([])

    for request in requests[replies.count("OK")..] {
      expect ask("after", request.trim_end()).starts_with("OK")
    }

    expect ask("after", "CHECK bore 1010") == "OK failed"
    expect ask("after", "RACK") == "OK 2\nh1@H1 1000 bore held\nh2@H2 1000 bore held"
  })
}

test "a request that can't be saved ends the connection, and releases nothing" {
  with_worker(scene: () => {
    check_gauges()
    measure_set(1)
    expect ask("observer", "WATCH stations") == "OK"
    set_disk_fault(:error)
    reply = write_bytes("east", "READY east\nREADY west\n", 10s)
    expect reply.bytes() == "ERR down\n" and reply.is_closed()
    expect hear("observer") == ""
  })
}

// ## A faulty gauge on the example line

const example_setup: Str = embed "../example/setup.json"

// Each step is a request and all that should come back.
fn converse(connection: Str, steps: [(Str, Str)]) {
  for (request, reply) in steps {
    expect (request, ask(connection, request)) == (request, reply)
  }
}

// Starts with three good gauges, and h1, s1 and p1, which fit.
fn with_example_line(scene: fn(), setup_file: Str = example_setup) {
  with_worker(setup_file: setup_file, scene: () => {
    converse("start", [
      ("CHECK bore 62000", "OK good"),
      ("CHECK length 60000", "OK good"),
      ("CHECK shim 2000", "OK good"),
      ("MEASURE bore h1 62000", "OK h1@H1"),
      ("MEASURE length s1 59960", "OK s1@S1"),
      ("MEASURE shim p1 1980", "OK p1@P1"),
    ])
    scene()
  })
}

test "a remeasurement that a failed gauge sent leaves its part held, until it's sent once more" {
  mishap: Crash? = each(none, :kill, :power_cut)
  with_example_line(() => {
    converse("before", [
      ("CHECK bore 62030", "OK failed"),
      ("REMEASURE bore h1 62005", "ERR unchecked"),
    ])
    if mishap is some(crash) { restart_after(crash) }
    converse("after", [
      ("CHECK bore 62000", "OK good"),
      ("REMEASURE bore h1 62005", "OK h1@H1 held"),
    ])
    expect ask("after", "RACK").lines().has("h1@H1 62005 bore held")
    expect ask("east", "READY east") == "OK"
    expect ask("after", "REMEASURE bore h1 62005") == "OK h1@H1"
    expect hear("east") == "+ SET east 1 h1@H1 s1@S1 p1@P1 57..73"
  })
}

test "whatever fails, a remeasurement that's refused as its gauge is put right isn't trusted later" {
  with_example_line(() => {
    expect ask("before", "CHECK bore OVER") == "OK failed"
    requests = ["REMEASURE bore h1 62005", "CHECK bore 62000", "READY east"]
    replies = race(requests)
    restart_after(:power_cut)
    if replies[0] == "ERR unchecked" {
      converse("after", [
        ("CHECK bore 62000", "OK good"),
        ("READY east", "OK"),
        ("REMEASURE bore h1 62005", "OK h1@H1 held"),
      ])
    }
  })
}

test "a remeasurement with another size than the refused one frees its part at once" {
  with_example_line(() => converse("line", [
    ("CHECK bore 62030", "OK failed"),
    ("REMEASURE bore h1 62005", "ERR unchecked"),
    ("CHECK bore 62000", "OK good"),
    ("REMEASURE bore h1 61998", "OK h1@H1"),
    ("READY east", "OK\n+ SET east 1 h1@H1 s1@S1 p1@P1 50..66"),
  ]))
}

test "a remeasurement that waited for its part to come back is held if its gauge failed meanwhile" {
  has_failed = each(false, true)
  with_example_line(() => {
    expect ask("east", "READY east") == "OK\n+ SET east 1 h1@H1 s1@S1 p1@P1 52..68"
    expect ask("bore", "REMEASURE bore h1 62005") == "ERR in_set"
    if has_failed {
      converse("bore", [("CHECK bore 62030", "OK failed"), ("CHECK bore 62000", "OK good")])
    }

    converse("bore", [
      ("RETURN east 1", "OK"),
      ("REMEASURE bore h1 62005", if has_failed { "OK h1@H1 held" } else { "OK h1@H1" }),
    ])
  })
}

test "a refused reading is the same reading, whichever request carries it" {
  with_example_line(() => converse("bore", [
    ("CHECK bore 62030", "OK failed"),
    ("MEASURE bore h1 62005", "ERR in_rack"),
    ("REMEASURE bore h2 62005", "ERR no_part"),
    ("CHECK bore 62000", "OK good"),
    ("REMEASURE bore h1 62005", "OK h1@H1 held"),
    ("MEASURE bore h2 62005", "OK h2@H2 held"),
  ]))
}

test "a gauge that reports a fault has its set stopped, and the gearbox is suspect" {
  with_example_line(() => {
    expect ask("east", "READY east") == "OK\n+ SET east 1 h1@H1 s1@S1 p1@P1 52..68"
    expect ask("bore", "CHECK bore OVER") == "OK failed"
    expect hear("east") == "- SET east 1 h1@H1 s1@S1 p1@P1 52..68\n+ STOP east 1 h1@H1 s1@S1 p1@P1"
    expect ask("east", "BUILT east 1") == "OK suspect\n- STOP east 1 h1@H1 s1@S1 p1@P1"
  })
}

test "a check that isn't one whole number fails its gauge" {
  rest = each("", " 62030.5", " 62000.0", " 62000 LOW BATTERY", " 99999999999999999999")
  with_example_line(() => converse("bore", [
    ("CHECK bore{rest}", "OK failed"),
    ("WATCH gauges", "OK\n+ CALIBRATE bore\n+ REMEASURE h1@H1"),
  ]))
}

test "a fault that isn't a known gauge's check fails no gauge" {
  with_example_line(() => converse("line", [
    ("CHECK ruler OVER", "ERR no_gauge"),
    ("CHECK ruler", "ERR no_gauge"),
    ("CHECK", "ERR bad"),
    ("CHECK b@re OVER", "ERR bad"),
    ("MEASURE bore h2 OVER", "ERR bad"),
    ("REMEASURE bore h1 OVER", "ERR bad"),
    ("READY east", "OK\n+ SET east 1 h1@H1 s1@S1 p1@P1 52..68"),
  ]))
}

// ## Allowances and drift on the example line

// The example setup, with these fields on bore.
fn setup_with(fields: Str) -> Text {
  example_setup.replace(`"master": 62000`, `"master": 62000, ` + fields)
}

test "the worker won't start with an allowance or a warn that isn't a whole number in its range" {
  (field, value) = each(
    ("allowance", "-1"),
    ("allowance", "2.5"),
    ("allowance", "null"),
    ("allowance", `"2"`),
    ("warn", "-1"),
    ("warn", "4"),
    ("warn", "0.5"),
    ("warn", "null"),
    ("warn", "true"),
  )
  with_worker(autostart: false, setup_file: setup_with("\"{field}\": {value}"), scene: () => {
    result = run_command(arguments)
    expect result.exit_code == 2 and result.stderr.contains(field)
  })
}

test "the worker starts with an allowance or a warn at either end of its range" {
  fields = each(
    `"allowance": 2, "warn": 0`,
    `"allowance": 2, "warn": 3`,
    `"warn": 1`,
    `"allowance": 0`,
    `"allowance": 9223372036854775807`,
  )
  with_worker(setup_file: setup_with(fields), scene: () => {
    expect ask("bore", "CHECK bore 62000") == "OK good"
  })
}

fn with_allowance_of_two(scene: fn()) {
  with_example_line(scene, setup_with(`"allowance": 2, "warn": 1`))
}

fn expect_bore(standing: Str) {
  expect ask("lister", "GAUGES") == "OK 3\nbore {standing}\nlength good -\nshim good -"
  close("lister")
}

// Leaves h2 on the last of the allowance and h3 pending, and restarts the worker.
fn use_up_allowance() {
  expect ask("first display", "WATCH gauges") == "OK"
  expect ask("before", "MEASURE bore h1 62000") == "OK h1@H1"
  expect_bore("good 1")
  expect hear("first display") == ""
  expect ask("before", "MEASURE bore h2 62001") == "OK h2@H2"
  expect hear("first display") == "+ DUE bore"
  expect ask("before", "MEASURE bore h3 62002") == "OK h3@H3 pending"
  restart_after(each(Crash.all))
}

test "a part beyond the allowance is pending and its gauge is due, even after a crash" {
  with_allowance_of_two(() => {
    use_up_allowance()
    expect ask("after", "RACK").lines().has("h3@H3 62002 bore pending")
    expect_bore("good 0")
    expect notices_for("gauges") == ["DUE bore"]
  })
}

test "a good check sends a pending part to the station that was waiting" {
  with_allowance_of_two(() => {
    use_up_allowance()
    converse("east", [("REMOVE h1", "OK"), ("REMOVE h2", "OK"), ("READY east", "OK")])
    expect notices_for("machinists") == []
    expect ask("display", "WATCH gauges") == "OK\n+ DUE bore"
    expect ask("bore", "CHECK bore 62001") == "OK good"
    expect hear("display") == "- DUE bore"
    expect hear("east") == "+ SET east 1 h3@H3 s1@S1 p1@P1 54..70"
    expect_bore("good 2")
  })
}

test "a failed check holds a pending part, and ends the call for a check" {
  with_allowance_of_two(() => {
    use_up_allowance()
    converse("east", [
      ("READY east", "OK\n+ SET east 1 h1@H1 s1@S1 p1@P1 52..68"),
      ("BUILT east 1", "OK\n- SET east 1 h1@H1 s1@S1 p1@P1 52..68"),
      ("CHECK bore 62004", "OK failed"),
    ])
    expect notices_for("gauges")
      == ["CALIBRATE bore", "REMEASURE h2@H2", "REMEASURE h3@H3", "SUSPECTS 1"]
    expect_bore("untrusted 0")
  })
}

test "a remeasurement that lifts a hold can leave its part pending" {
  with_allowance_of_two(() => {
    use_up_allowance()
    converse("bore", [
      ("CHECK bore OVER", "OK failed"),
      ("CHECK bore 62000", "OK good"),
      ("REMEASURE bore h1 62000", "OK h1@H1"),
      ("REMEASURE bore h2 62001", "OK h2@H2"),
      ("REMEASURE bore h3 62002", "OK h3@H3 pending"),
    ])
    expect notices_for("gauges") == ["DUE bore"]
  })
}

test "a drifting check confirms readings and allows no more, even after a power cut" {
  with_allowance_of_two(() => {
    expect ask("before", "CHECK bore 61998") == "OK good drifting"
    if each(false, true) { restart_after(:power_cut) }
    expect_bore("drifting 0")
    expect ask("bore", "MEASURE bore h2 62001") == "OK h2@H2 pending"
    expect notices_for("gauges") == ["DRIFT bore -2", "DUE bore"]
    expect ask("bore", "CHECK bore 62003") == "OK good drifting"
    expect ask("bore", "RACK").lines()[1..3]
      == ["h1@H1 62000 bore confirmed", "h2@H2 62001 bore confirmed"]
    expect notices_for("gauges") == ["DRIFT bore +3"]
  })
}

test "a remeasurement that leaves its part held uses none of the allowance" {
  with_allowance_of_two(() => {
    converse("bore", [
      ("CHECK bore 62030", "OK failed"),
      ("REMEASURE bore h1 62005", "ERR unchecked"),
      ("CHECK bore 62000", "OK good"),
      ("REMEASURE bore h1 62005", "OK h1@H1 held"),
    ])
    expect_bore("good 2")
  })
}

test "a new allowance makes its gauge due, and takes effect at the next check" {
  with_allowance_of_two(() => {
    send_sigterm()
    write_file("setup.json", setup_with(`"allowance": 0, "warn": 1`))
    start([])
    expect ask("bore", "RACK").lines().has("h1@H1 62000 bore unconfirmed")
    expect_bore("good 1")
    expect notices_for("gauges") == ["DUE bore"]

    expect ask("bore", "CHECK bore 62000") == "OK good"
    expect notices_for("gauges") == []
    expect_bore("good 0")
    expect ask("bore", "MEASURE bore h2 62001") == "OK h2@H2 pending"
    expect notices_for("gauges") == ["DUE bore"]
  })
}

test "whatever fails, just one of the readings that race for the last of an allowance gets it" {
  with_allowance_of_two(() => {
    requests = ["MEASURE bore h2 62000", "MEASURE bore h3 62000", "MEASURE bore h4 62000"]
    replies = race(requests)
    restart_after(:power_cut)
    again = requests.map(request => ask("after", request))
    for i, reply in replies {
      if reply.starts_with("OK") { expect again[i] == reply }
    }

    expect again.all(reply => reply.starts_with("OK"))
    expect again.count(reply => reply.ends_with(" pending")) == 2
    expect_bore("good 0")
    expect notices_for("gauges") == ["DUE bore"]
  })
}

// ## Shortages on the example line

test "a pair that needs the same sizes as others adds to their count" {
  with_worker(setup_file: example_setup, scene: () => {
    for check in ["CHECK bore 62000", "CHECK length 60000", "CHECK shim 2000"] {
      expect ask("gauges", check) == "OK good"
    }

    for n in 1..=6 {
      expect ask("gauges", "MEASURE length s{n} 60000") == "OK s{n}@S{n}"
    }

    for i, size in [62012, 61994, 61994, 61994, 62000] {
      expect ask("gauges", "MEASURE bore h{i + 1} {size}").starts_with("OK")
    }

    expect ask("display", "WATCH machinists")
      == "OK\n+ OUT spacer\n+ SHORT spacer 1940..1952 2\n+ SHORT spacer 1940..1946 3"
    expect ask("gauges", "MEASURE bore h6 61994") == "OK h6@H6"
    expect hear("display").lines() == [
      "- SHORT spacer 1940..1952 2",
      "- SHORT spacer 1940..1946 3",
      "+ SHORT spacer 1940..1946 6",
    ]
    expect notices_for("machinists") == ["OUT spacer", "SHORT spacer 1940..1946 6"]
    expect ask("gauges", "MEASURE shim p1 1943") == "OK p1@P1"
    expect notices_for("machinists") == ["SHORT spacer 1940..1946 5"]
  })
}

// ## Restocking on the example line

test "a restocked part feeds a waiting station, and can be restocked again until it's built" {
  with_example_line(() => converse("east", [
    ("REMOVE h1", "OK"),
    ("MEASURE bore h2 62100", "OK h2@H1"),
    ("READY east", "OK"),
    ("RESTOCK h1", "OK h1@H2\n+ SET east 1 h1@H2 s1@S1 p1@P1 52..68"),
    ("RESTOCK h1", "OK h1@H2"),
    ("BUILT east 1", "OK\n- SET east 1 h1@H2 s1@S1 p1@P1 52..68"),
    ("RESTOCK h1", "ERR built"),
    ("STRIPPED 1", "OK"),
    ("RESTOCK h1", "ERR no_part"),
  ]))
}

test "a removed part keeps its reading and its standing through a crash" {
  with_example_line(() => {
    converse("before", [
      ("CHECK bore 62000", "OK good"),
      ("REMEASURE length s1 59961", "OK s1@S1"),
      ("REMOVE h1", "OK"),
      ("REMOVE s1", "OK"),
    ])
    restart_after(each(Crash.all))
    converse("after", [
      ("RACK", "OK 1\np1@P1 1980 shim unconfirmed"),
      ("RESTOCK h1", "OK h1@H1"),
      ("RESTOCK s1", "OK s1@S1"),
    ])
    expect ask("after", "RACK").lines()[1..3]
      == ["h1@H1 62000 bore confirmed", "s1@S1 59961 length unconfirmed"]
  })
}

fn setup_with_one_housing() -> Text {
  example_setup.replace(`"housing": { "places": 12`, `"housing": { "places": 1`)
}

test "a part whose bay is full can be restocked later" {
  with_example_line(setup_file: setup_with_one_housing(), scene: () => converse("line", [
    ("REMOVE h1", "OK"),
    ("MEASURE bore h2 62001", "OK h2@H1"),
    ("RESTOCK h1", "ERR full"),
    ("REMOVE h2", "OK"),
    ("RESTOCK h1", "OK h1@H1"),
    ("RESTOCK h9", "ERR no_part"),
    ("RESTOCK", "ERR bad"),
    ("RESTOCK h1 h2", "ERR bad"),
    ("RESTOCK h@1", "ERR bad"),
  ]))
}

test "a removed part that's measured in again loses its old reading" {
  with_example_line(() => {
    converse("line", [
      ("REMOVE h1", "OK"),
      ("MEASURE bore h1 62004", "OK h1@H1"),
      ("REMOVE h1", "OK"),
      ("RESTOCK h1", "OK h1@H1"),
    ])
    expect ask("line", "RACK").lines().has("h1@H1 62004 bore unconfirmed")
  })
}

test "restocking uses none of an allowance, and a pending part comes back pending" {
  with_example_line(setup_file: setup_with(`"allowance": 2`), scene: () => {
    converse("line", [("REMOVE h1", "OK"), ("RESTOCK h1", "OK h1@H1")])
    expect_bore("good 1")
    converse("line", [
      ("MEASURE bore h2 62001", "OK h2@H2"),
      ("MEASURE bore h3 62002", "OK h3@H3 pending"),
      ("REMOVE h3", "OK"),
      ("RESTOCK h3", "OK h3@H3 pending"),
    ])
  })
}

test "a restocked part isn't put with the two that it failed with" {
  with_example_line(() => converse("east", [
    ("READY east", "OK\n+ SET east 1 h1@H1 s1@S1 p1@P1 52..68"),
    ("FAILED east 1", "OK\n- SET east 1 h1@H1 s1@S1 p1@P1 52..68"),
    ("REMOVE p1", "OK"),
    ("RESTOCK p1", "OK p1@P1"),
    ("READY east", "OK"),
  ]))
}

test "a restocked part is the newest in the rack" {
  with_example_line(() => converse("east", [
    ("MEASURE bore h2 62000", "OK h2@H2"),
    ("REMOVE h1", "OK"),
    ("RESTOCK h1", "OK h1@H1"),
    ("READY east", "OK\n+ SET east 1 h2@H2 s1@S1 p1@P1 52..68"),
  ]))
}

test "a good check vouches for a part that's out, so a later failed one doesn't reach its gearbox" {
  with_example_line(() => {
    converse("east", [
      ("REMOVE h1", "OK"),
      ("CHECK bore 62000", "OK good"),
      ("RESTOCK h1", "OK h1@H1"),
    ])
    expect ask("east", "RACK").lines().has("h1@H1 62000 bore confirmed")
    converse("east", [
      ("READY east", "OK\n+ SET east 1 h1@H1 s1@S1 p1@P1 52..68"),
      ("BUILT east 1", "OK\n- SET east 1 h1@H1 s1@S1 p1@P1 52..68"),
      ("CHECK bore 1", "OK failed"),
      ("SUSPECTS", "OK 0"),
      ("CHECK length 1", "OK failed"),
      ("SUSPECTS", "OK 1\n1 h1"),
    ])
  })
}

test "a part that was reworked while its bay was full is restocked as held" {
  with_example_line(setup_file: setup_with_one_housing(), scene: () => {
    converse("line", [
      ("REMOVE h1", "OK"),
      ("MEASURE bore h2 62001", "OK h2@H1"),
      ("MEASURE bore h1 62040", "ERR full"),
      ("REMOVE h2", "OK"),
      ("RESTOCK h1", "OK h1@H1 held"),
    ])
    expect ask("line", "RACK").lines().has("h1@H1 62000 bore held")
    expect ask("east", "READY east") == "OK"
    expect notices_for("gauges") == ["REMEASURE h1@H1"]
    expect ask("line", "REMEASURE bore h1 62040") == "OK h1@H1"
    expect hear("east") == ""
    expect ask("line", "MEASURE shim p2 2020") == "OK p2@P2"
    expect hear("east") == "+ SET east 1 h1@H1 s1@S1 p2@P2 52..68"
  })
}

test "the hold for another size outlasts a good check and a crash, and ends at a remeasurement" {
  with_example_line(() => {
    converse("before", [
      ("REMOVE h1", "OK"),
      ("REMEASURE bore h1 62040", "ERR no_part"),
      ("CHECK bore 62000", "OK good"),
    ])
    restart_after(each(Crash.all))
    converse("after", [
      ("RESTOCK h1", "OK h1@H1 held"),
      ("REMEASURE bore h1 62002", "OK h1@H1"),
      ("REMOVE h1", "OK"),
      ("RESTOCK h1", "OK h1@H1"),
    ])
    expect ask("after", "RACK").lines().has("h1@H1 62002 bore unconfirmed")
  })
}

test "only another size that's sent while a part is out holds it, even if it was refused before" {
  with_example_line(() => converse("line", [
    ("MEASURE bore h1 62040", "ERR in_rack"),
    ("REMOVE h1", "OK"),
    ("REMEASURE bore h1 62000", "ERR no_part"),
    ("RESTOCK h1", "OK h1@H1"),
    ("REMOVE h1", "OK"),
    ("REMEASURE bore h1 62040", "ERR no_part"),
    ("RESTOCK h1", "OK h1@H1 held"),
  ]))
}

test "whatever fails, a part whose new size is refused as it's restocked isn't released" {
  with_example_line(() => {
    converse("before", [("REMOVE h1", "OK"), ("READY east", "OK")])
    requests = ["REMEASURE bore h1 62040", "CHECK bore 62000", "RESTOCK h1"]
    replies = race(requests)
    restart_after(:power_cut)
    if replies[0] == "ERR no_part" {
      converse("after", [("RESTOCK h1", "OK h1@H1 held"), ("READY east", "OK")])
    }
  })
}

test "a removed part is in no listing or notice, even when its gauge fails" {
  with_example_line(() => {
    converse("line", [("REMOVE h1", "OK"), ("CHECK bore 62030", "OK failed")])
    expect notices_for("gauges") == ["CALIBRATE bore"]
    expect not ask("line", "RACK").contains("h1")
    expect ask("line", "RESTOCK h1") == "OK h1@H1 held"
    expect notices_for("gauges") == ["CALIBRATE bore", "REMEASURE h1@H1"]
  })
}

test "whatever fails, a part that's removed and restocked as its gauge fails ends up held" {
  with_example_line(() => {
    requests = ["REMOVE h1", "CHECK bore 62030", "RESTOCK h1"]
    replies = race(requests)
    restart_after(:power_cut)
    if replies[1] != "OK failed" { expect ask("after", requests[1]) == "OK failed" }
    converse("after", [
      ("CHECK bore 62000", "OK good"),
      ("RESTOCK h1", "OK h1@H1 held"),
      ("READY east", "OK"),
    ])
    expect ask("after", "RACK").lines().has("h1@H1 62000 bore held")
  })
}

test "whatever fails, just one of the parts that race for a place gets it, and the other can wait" {
  with_example_line(setup_file: setup_with_one_housing(), scene: () => {
    converse("before", [
      ("REMOVE h1", "OK"),
      ("MEASURE bore h2 62001", "OK h2@H1"),
      ("REMOVE h2", "OK"),
    ])
    requests = ["RESTOCK h1", "RESTOCK h2"]
    replies = race(requests)
    restart_after(:power_cut)
    again = requests.map(request => ask("after", request))
    for i, reply in replies {
      if reply.starts_with("OK") or reply == "ERR full" { expect again[i] == reply }
    }

    expect again == ["OK h1@H1", "ERR full"] or again == ["ERR full", "OK h2@H1"]
    (winner, loser, size) = if again[1] == "ERR full" {
      ("h1", "h2", 62001)
    } else {
      ("h2", "h1", 62000)
    }

    converse("after", [("REMOVE {winner}", "OK"), ("RESTOCK {loser}", "OK {loser}@H1")])
    expect ask("after", "RACK").lines().has("{loser}@H1 {size} bore unconfirmed")
  })
}

// ## A damaged data folder

const tail: Str = "-and-more-so-that-its-table-fills-sooner"

// Leaves enough records of every kind in a table file that a start doesn't read them all. Returns
// the stopped worker's files.
fn files_after_long_use() -> Map<Text, List<u8>> {
  for n in 1..=200 {
    requests = [
      "READY east",
      "BUILT east {n}",
      "MEASURE bore r{n}{tail} 62000",
      "REMOVE r{n}{tail}",
      "REMEASURE bore x{n}{tail} 62000",
      "MEASURE bore h{n + 1} 62000",
      "MEASURE length s{n + 1} 59960",
      "MEASURE shim p{n + 1} 1980",
    ]
    _ = ask("before", requests.join("\n"))
  }

  converse("checker", [("CHECK shim 1", "OK failed"), ("REMOVE h201", "OK")])
  wait(9h)  // The store moves its rows to table files three times a day.
  send_sigterm()
  main_host().edit_disk(disk => copy disk.files)
}

// A request for each way to meet a record on disk, and its reply. None depends on an earlier one.
const record_readers: List<(Text, Text)> = [
  ("RESTOCK h50", "ERR built"),
  ("MEASURE length s100 59960", "ERR built"),
  ("BUILT east 100", "OK suspect"),
  ("PASSED 101", "OK"),
  ("STRIPPED 102", "OK"),
  ("REMEASURE bore r50{tail} 62040", "ERR no_part"),
  ("REMEASURE bore x50{tail} 62000", "ERR no_part"),
  ("RESTOCK r51{tail}", "OK r51{tail}@H1"),
]

fn listings() -> List<Text> {
  ["RACK", "GAUGES", "SUSPECTS"].map(query => ask("lister", query))
}

// Returns whether the request was turned down for damage.
fn meets_damage(request: Str, answer: Str) -> Bool {
  before = listings()
  since = checkpoint()
  reply = write_bytes(request, "{request}\n", 10s)
  close(request)
  if reply.bytes() != "ERR damaged\n" {
    expect (request, reply.bytes().utf8_lossy()) == (request, "{answer}\n")
    return false
  }

  expect reply.is_closed() and since.was_logged("the data folder is damaged")
  expect listings() == before
  true
}

test "whichever byte is damaged, a request is carried out, or gets ERR damaged and does nothing" {
  set_time_limit(120s)
  sim.allow_panics(1_000)  // That's how the store stops a read of a damaged record.
  with_example_line(() => {
    files = files_after_long_use()
    path = files.keys().first_where(name => name.ends_with(".table")) else panic("no table file")
    var seen = Set<Text>()
    for at in 0..files[path].size by 200 {
      main_host().edit_disk(disk => {
        disk.files = files
        disk.files[path][at] ^= 0xff
      })

      since = checkpoint()
      start([])
      if not program_is_running() {
        expect since.exit_codes() == [4]
        seen.add("the start")
        continue
      }

      for (request, answer) in record_readers {
        if meets_damage(request, answer) { seen.add(request) }
      }

      // No damage keeps a gauge from being checked, or from failing.
      converse("after", [
        ("CHECK shim 2000", "OK good"),
        ("CHECK shim 1", "OK failed"),
        ("CHECK bore 1", "OK failed"),
      ])
      for connection in ["lister", "after"] { close(connection) }
      send_sigterm()
    }

    expect seen == Set.of(record_readers.map(((request, _)) => request) + ["the start"])
  })
}
