// The advice that machinists are given.
import server/scenarios
import ../main { ask, check_gauges, with_example_gauges, hear, notices_for, with_worker }

with scenarios

test "machinists are told of a shortage as it starts and ends" {
  with_worker(scene: () => {
    check_gauges()
    expect ask("display", "WATCH machinists") == "OK\n+ OUT housing\n+ OUT shaft\n+ OUT spacer"
    expect ask("gauges", "MEASURE bore h1 1000") == "OK h1@H1"
    expect hear("display") == "- OUT housing"
    expect ask("gauges", "MEASURE length s1 900") == "OK s1@S1"
    expect hear("display") == "- OUT shaft\n+ SHORT spacer 46..54 1"
    expect ask("gauges", "MEASURE shim p1 54") == "OK p1@P1"
    expect hear("display") == "- OUT spacer\n- SHORT spacer 46..54 1"
  })
}

test "a pair that needs the same sizes as others adds to their count" {
  with_example_gauges(() => {
    for n in 1..=6 {
      expect ask("gauges", "MEASURE length s{n} 60000") == "OK s{n}@S{n}"
    }

    for i, size in [62012, 61994, 61994, 61994, 62000] {
      expect ask("gauges", "MEASURE bore h{i + 1} {size}").starts_with("OK")
    }

    expect ask("display", "WATCH machinists")
      == "OK\n+ OUT spacer\n+ SHORT spacer 1940..1952 2\n+ SHORT spacer 1940..1946 3"
    expect ask("gauges", "MEASURE bore h6 61994") == "OK h6@H6"
    expect hear("display").lines() == [
      "- SHORT spacer 1940..1952 2",
      "- SHORT spacer 1940..1946 3",
      "+ SHORT spacer 1940..1946 6",
    ]
    expect notices_for("machinists") == ["OUT spacer", "SHORT spacer 1940..1946 6"]
    expect ask("gauges", "MEASURE shim p1 1943") == "OK p1@P1"
    expect notices_for("machinists") == ["SHORT spacer 1940..1946 5"]
  })
}
