test "a request with a word too few or too many is malformed" {
  request = each(
    "MEASURE bore h1 1000",
    "REMEASURE bore h1 1000",
    "REMOVE h1",
    "RESTOCK h1",
    "READY east",
    "AWAY east",
    "RETURN east 1",
    "FAILED east 1",
    "BUILT east 1",
    "PASSED 1",
    "STRIPPED 1",
    "RACK",
    "SUSPECTS",
    "GAUGES",
    "WATCH gauges",
  )
  expect parse(request) succeeds
  expect parse("{request} 1") fails Refusal.bad
  if request.has(' ') { expect parse(request.cut_last(' ').0) fails Refusal.bad }
}

expect parse("WATCH station") fails Refusal.bad
