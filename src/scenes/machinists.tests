// The advice that machinists are given.
import server/scenarios
import ../main {
  ask, check_gauges, converse, example_setup, example_with_one_housing, hear, notices_for,
  with_example_gauges, with_example_line, with_worker,
}

with scenarios

test "machinists are told of a shortage as it starts and ends" {
  with_worker(scene: () => {
    check_gauges()
    expect ask("display", "WATCH machinists") == "OK\n+ OUT housing\n+ OUT shaft\n+ OUT spacer"
    expect ask("gauges", "MEASURE bore h1 1000") == "OK h1@H1"
    expect hear("display") == "- OUT housing"
    expect ask("gauges", "MEASURE length s1 900") == "OK s1@S1"
    expect hear("display") == "- OUT shaft\n+ SHORT spacer 46..54 1"
    expect ask("gauges", "MEASURE shim p1 54") == "OK p1@P1"
    expect hear("display") == "- OUT spacer\n- SHORT spacer 46..54 1"
  })
}

test "a pair that needs the same sizes as others adds to their count" {
  with_example_gauges(() => {
    for n in 1..=6 {
      expect ask("gauges", "MEASURE length s{n} 60000") == "OK s{n}@S{n}"
    }

    for i, size in [62012, 61994, 61994, 61994, 62000] {
      expect ask("gauges", "MEASURE bore h{i + 1} {size}").starts_with("OK")
    }

    expect ask("display", "WATCH machinists")
      == "OK\n+ OUT spacer\n+ SHORT spacer 1940..1952 2\n+ SHORT spacer 1940..1946 3"
    expect ask("gauges", "MEASURE bore h6 61994") == "OK h6@H6"
    expect hear("display").lines() == [
      "- SHORT spacer 1940..1952 2",
      "- SHORT spacer 1940..1946 3",
      "+ SHORT spacer 1940..1946 6",
    ]
    expect notices_for("machinists") == ["OUT spacer", "SHORT spacer 1940..1946 6"]
    expect ask("gauges", "MEASURE shim p1 1943") == "OK p1@P1"
    expect notices_for("machinists") == ["SHORT spacer 1940..1946 5"]
  })
}

test "one full bay brings no CLEAR, and a part that's asked for can find it full" {
  with_example_line(setup_file: example_with_one_housing(), scene: () => {
    converse("line", [
      ("REMOVE h1", "OK"),
      ("MEASURE bore h2 62060", "OK h2@H1"),
      ("READY east", "OK"),
    ])
    expect notices_for("machinists")
      == ["SHORT housing 61988..62012 1", "SHORT spacer 2028..2052 1"]
    expect ask("line", "MEASURE bore h3 62000") == "ERR full"
  })
}

test "a station waits with no notice if no single part that can be made would help" {
  with_example_gauges(() => {
    converse("line", [
      ("MEASURE bore h1 62000", "OK h1@H1"),
      ("MEASURE length s1 59800", "OK s1@S1"),
      ("MEASURE shim p1 1900", "OK p1@P1"),
      ("READY east", "OK"),
    ])
    for topic in ["gauges", "stations", "machinists"] { expect notices_for(topic) == [] }
  })
}

test "a pair that only the better of two gauges could complete isn't counted" {
  fine = `"fine": { "measures": "spacer", "error": 0, "master": 2000 }`
  with_example_gauges(setup_file: example_setup.replace(`"shim"`, fine + `, "shim"`), scene: () => {
    converse("line", [
      ("CHECK fine 2000", "OK good"),
      ("MEASURE bore h1 61987", "OK h1@H1"),
      ("MEASURE length s1 60000", "OK s1@S1"),
    ])
    expect notices_for("machinists") == ["OUT spacer"]
    converse("line", [
      ("MEASURE fine p1 1940", "OK p1@P1"),
      ("READY east", "OK\n+ SET east 1 h1@H1 s1@S1 p1@P1 41..53"),
    ])
  })
}
