import ./helpers { new_line, play, send_all }
import ./notices

fn advice(requests: [Str]) -> List<Text> {
  var state = new_line()
  send_all(edit state, requests)
  notices.current(state, :machinists)
}

test "a kind that has run out is named" {
  expect advice([]) == ["OUT housing", "OUT shaft", "OUT spacer"]
  expect advice(["MEASURE bore h1 1000", "MEASURE length s1 900"])
    == ["OUT spacer", "SHORT spacer 46..54 1"]
}

test "a long shaft calls for a roomy housing or a thin spacer" {
  expect advice(["MEASURE bore h1 1000", "MEASURE length s1 920", "MEASURE shim p1 50"])
    == ["SHORT housing 1016..1024 1", "SHORT shaft 896..904 1", "SHORT spacer 26..34 1"]
}

test "a size is short before the last one is used" {
  expect advice([
    "MEASURE bore h1 1020",
    "MEASURE length s1 920",
    "MEASURE length s2 920",
    "MEASURE shim p1 50",
    "MEASURE shim p2 50",
  ]) == ["SHORT housing 1016..1024 1"]
}

test "needs that are close make one batch, and others stay apart" {
  expect advice([
    "MEASURE bore h1 1000",
    "MEASURE bore h2 1002",
    "MEASURE bore h3 980",
    "MEASURE length s1 900",
    "MEASURE length s2 900",
    "MEASURE length s3 900",
  ]) == ["OUT spacer", "SHORT spacer 26..34 1", "SHORT spacer 48..54 2"]
}

test "nobody is asked for a size that can't be made, or for one to suit a held part" {
  expect advice(["MEASURE bore h1 1000", "MEASURE length s1 932"])
    == ["OUT spacer", "SHORT spacer 20..22 1"]
  expect advice(["MEASURE bore h1 1000", "MEASURE length s1 940"]) == ["OUT spacer"]
  expect advice(["MEASURE bore h1 1000", "MEASURE length s1 900", "CHECK bore 1010"])
    == ["OUT housing", "OUT spacer"]
}

test "a rack that's full of parts that don't fit says which to take out" {
  var state = new_line()
  for n in 1..=3 {
    expect not notices.current(state, :machinists).any(line => line.starts_with("CLEAR"))
    send_all(edit state, [
      "MEASURE bore h{n} 1000",
      "MEASURE length s{n} 920",
      "MEASURE shim p{n} 50",
    ])
  }

  expect notices.current(state, :machinists).last_items(3)
    == ["CLEAR h1@H1", "CLEAR s1@S1", "CLEAR p1@P1"]

  play(edit state, [
    ("REMOVE h1", "OK"),
    ("REMOVE h1", "ERR no_part"),
    ("MEASURE bore h4 1000", "OK h4@H1"),
  ])
  expect notices.current(state, :machinists).has("CLEAR h2@H2")

  send_all(edit state, ["REMOVE p1", "MEASURE shim thin 30"])
  expect not notices.current(state, :machinists).any(line => line.starts_with("CLEAR"))
  play(edit state, [("READY a", "OK"), ("REMOVE thin", "ERR in_set")])
}
