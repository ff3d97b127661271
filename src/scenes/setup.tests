// Reading the setup, and changing it between two starts.
import server/scenarios { power_loss, run_command, send_sigterm, start, write_file }
import ../helpers { setup_json }
import ../main {
  arguments, ask, check_gauges, example_setup, example_with_bore, expect_bore, measure_set,
  with_example_line, with_worker,
}

with scenarios

test "the worker won't start with a setup that's wrong" {
  (before, after, message) = each(
    (`"min": 40`, `"min": 61`, "min is above max"),
    (`"min": 40`, `"min": 49`, "errors span 12 microns"),
    (`"measures": "spacer"`, `"measures": "shaft"`, "no gauge measures a spacer"),
    (`"error": 3`, `"error": -3`, "error"),
    (`"error": 3`, `"error": 2.5`, "error"),
    (`"places": 3`, `"places": 0`, "places"),
    (`"shim"`, `"a b"`, "letters"),
    (`"master"`, `"mastr"`, "mastr"),
  )
  with_worker(autostart: false, scene: () => {
    write_file("setup.json", setup_json.replace(before, after))
    result = run_command(arguments)
    expect result.exit_code == 2 and result.stderr.contains(message)
  })
}

test "the worker won't start with an allowance or a warn that isn't a whole number in its range" {
  (field, value) = each(
    ("allowance", "-1"),
    ("allowance", "2.5"),
    ("allowance", "null"),
    ("allowance", `"2"`),
    ("warn", "-1"),
    ("warn", "4"),
    ("warn", "0.5"),
    ("warn", "null"),
    ("warn", "true"),
  )
  with_worker(
    autostart: false,
    setup_file: example_with_bore("\"{field}\": {value}"),
    scene: () => {
      result = run_command(arguments)
      expect result.exit_code == 2 and result.stderr.contains(field)
    },
  )
}

test "the worker starts with an allowance or a warn at either end of its range" {
  fields = each(
    `"allowance": 2, "warn": 0`,
    `"allowance": 2, "warn": 3`,
    `"warn": 1`,
    `"allowance": 0`,
    `"allowance": 9223372036854775807`,
  )
  with_worker(setup_file: example_with_bore(fields), scene: () => {
    expect ask("bore", "CHECK bore 62000") == "OK good"
  })
}

test "the setup can't change under a set that's been released" {
  with_worker(scene: () => {
    check_gauges()
    measure_set(1)
    expect ask("east", "READY east").contains("SET east 1")
    send_sigterm()
    write_file("setup.json", setup_json.replace(`"max": 60`, `"max": 55`))
    result = run_command(arguments)
    expect result.exit_code == 2
      and result.stderr.contains("can't change while a station has a set")
  })
}

test "a gauge that's changed while the worker is stopped has its parts held and gearboxes listed" {
  with_worker(scene: () => {
    check_gauges()
    for n in 1..=2 { measure_set(n) }
    expect ask("east", "READY east").contains("SET east 1")
    expect ask("east", "BUILT east 1").starts_with("OK")
    send_sigterm()
    write_file("setup.json", setup_json.replace(`"error": 2`, `"error": 1`))
    start([])
    expect ask("first", "WATCH gauges") == "OK\n+ CALIBRATE length\n+ REMEASURE s2@S2\n+ SUSPECTS 1"

    // Going back to the old setup doesn't bring back any trust.
    power_loss()
    write_file("setup.json", setup_json)
    start([])
    expect ask("second", "WATCH gauges")
      == "OK\n+ CALIBRATE length\n+ REMEASURE s2@S2\n+ SUSPECTS 1"
  })
}

test "a start that can't listen has still taken up its setup" {
  with_example_line(() => {
    send_sigterm()

    // A worker with another data folder takes the port.
    start(arguments.replace("--data data", "--data other").words().map(word => copy word))
    write_file("setup.json", example_setup.replace(`3, "master": 62000`, `2, "master": 62000`))
    expect run_command(arguments).exit_code == 1

    write_file("setup.json", example_setup)
    start(arguments.words().map(word => copy word))
    expect_bore("untrusted 0")
    expect ask("after", "RACK").lines().has("h1@H1 62000 bore held")
  })
}
