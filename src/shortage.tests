import ./commands
import ./helpers { measure_misfits, measure_set, new_line, play, send_all, small_setup }
import ./notices

fn advice(requests: [Str]) -> List<Text> {
  var state = new_line()
  send_all(edit state, requests)
  notices.current(state, :machinists)
}

test "a kind that has run out is named" {
  expect advice([]) == ["OUT housing", "OUT shaft", "OUT spacer"]
  expect advice(["MEASURE bore h1 1000", "MEASURE length s1 900"])
    == ["OUT spacer", "SHORT spacer 46..54 1"]
}

test "a long shaft calls for a roomy housing or a thin spacer" {
  expect advice(["MEASURE bore h1 1000", "MEASURE length s1 920", "MEASURE shim p1 50"])
    == ["SHORT housing 1016..1024 1", "SHORT shaft 896..904 1", "SHORT spacer 26..34 1"]
}

test "a size is short before the last one is used" {
  expect advice([
    "MEASURE bore h1 1020",
    "MEASURE length s1 920",
    "MEASURE length s2 920",
    "MEASURE shim p1 50",
    "MEASURE shim p2 50",
  ]) == ["SHORT housing 1016..1024 1"]
}

test "needs that are close make one batch, and others stay apart" {
  expect advice([
    "MEASURE bore h1 1000",
    "MEASURE bore h2 1002",
    "MEASURE bore h3 980",
    "MEASURE length s1 900",
    "MEASURE length s2 900",
    "MEASURE length s3 900",
  ]) == ["OUT spacer", "SHORT spacer 26..34 1", "SHORT spacer 48..54 2"]
}

// Each of these needs spacers from the thinnest that can be made, so their ranges often coincide.
type TightHousing = Int where 966 <= it <= 974

test "a client sees one notice for each range, and the counts add up to all the pairs" (
  drawn: [TightHousing; 12],
) {
  var larger = small_setup()
  larger.housing.places = drawn.size
  larger.shaft.places = drawn.size
  var state = new_line(larger), board = notices.Board()
  board.follow(:machinists)
  var shown = Set<Text>()
  for n, size in drawn {
    send_all(edit state, ["MEASURE bore h{n} {size}", "MEASURE length s{n} 900"])
    for line in board.update(board.standing(state)).lines() {
      if line.starts_with("+") { shown.add(line[2..]) } else { shown.swap_remove(line[2..]) }
    }

    shorts = shown.keys()
      .filter(line => line.starts_with("SHORT"))
      .map(line => line.words().map(word => copy word))
    expect Set.of(shorts.map(words => words[2])).size == shorts.size
    expect shorts.sum(words => words[3].to_int() else panic("a shortage has a count")) == n + 1
  }
}

test "nobody is asked for a size that can't be made, or for one to suit a held part" {
  expect advice(["MEASURE bore h1 1000", "MEASURE length s1 932"])
    == ["OUT spacer", "SHORT spacer 20..22 1"]
  expect advice(["MEASURE bore h1 1000", "MEASURE length s1 940"]) == ["OUT spacer"]
  expect advice(["MEASURE bore h1 1000", "MEASURE length s1 900", "CHECK bore 1010"])
    == ["OUT housing", "OUT spacer"]
}

test "a rack that's full of parts that don't fit says which to take out" {
  var state = new_line()
  for n in 1..=3 {
    expect not notices.current(state, :machinists).any(line => line.starts_with("CLEAR"))
    measure_misfits(edit state, n)
  }

  expect notices.current(state, :machinists).last_items(3)
    == ["CLEAR h1@H1", "CLEAR s1@S1", "CLEAR p1@P1"]

  play(edit state, [
    ("REMOVE h1", "OK"),
    ("REMOVE h1", "ERR no_part"),
    ("MEASURE bore h4 1000", "OK h4@H1"),
  ])
  expect notices.current(state, :machinists).has("CLEAR h2@H2")

  send_all(edit state, ["REMOVE p1", "MEASURE shim thin 30"])
  expect not notices.current(state, :machinists).any(line => line.starts_with("CLEAR"))
  play(edit state, [("READY a", "OK"), ("REMOVE thin", "ERR in_set")])
}

test "a set that's left at a station doesn't hide a jam from the stations that are waiting" {
  var state = new_line()
  send_all(edit state, ["READY gone"])
  measure_set(edit state, 1)
  for n in 2..=3 { measure_misfits(edit state, n) }
  expect not notices.current(state, :machinists).any(line => line.starts_with("CLEAR"))
  play(edit state, [("READY a", "OK"), ("MEASURE shim thin 30", "ERR full")])
  expect notices.current(state, :machinists).last_items(3)
    == ["CLEAR h2@H2", "CLEAR s2@S2", "CLEAR p2@P2"]

  send_all(edit state, ["REMOVE p2", "MEASURE shim thin 30"])
  expect notices.current(state, :station("a")) == ["SET a 2 h2@H2 s2@S2 thin@P2 44..56"]
}

// SHORT is only advice. In the next two, the matcher makes fewer sets than a notice allows.

test "a part that was asked for can change which part is the most awkward" {
  var state = new_line()
  send_all(edit state, [
    "MEASURE bore h1 1002",
    "MEASURE bore h2 1009",
    "MEASURE length s1 908",
    "MEASURE length s2 896",
    "MEASURE shim p1 44",
    "MEASURE shim p2 55",
  ])
  expect notices.current(state, :machinists).has("SHORT shaft 900..908 1")

  // The forecast had h1, s1 and p1 together, and s3 with h2 and p2. But now s2 has to go first.
  send_all(edit state, ["MEASURE length s3 908", "READY a", "READY b"])
  expect notices.current(state, :stations) == ["SET a 1 h1@H1 s2@S2 p2@P2 45..57"]
  expect notices.current(state, :machinists).has("SHORT spacer 47..55 1")
}

test "a part that was asked for can take the partners of a later one, and the advice follows" {
  var state = new_line(), larger = small_setup()
  larger.housing.places = 4
  larger.shaft.places = 4
  commands.adopt(edit state, larger)
  for n, size in [998, 996, 995, 1000] { send_all(edit state, ["MEASURE bore h{n} {size}"]) }
  for n, size in [903, 901, 906, 903] { send_all(edit state, ["MEASURE length s{n} {size}"]) }
  expect notices.current(state, :machinists).has("SHORT spacer 43..49 3")

  send_all(edit state, ["READY a", "READY b", "READY c"])
  for n, size in [43, 49, 49] { send_all(edit state, ["MEASURE shim p{n} {size}"]) }
  expect state.rack.sets.size == 2
  expect notices.current(state, :machinists).has("SHORT spacer 38..44 2")
}
