import ./helpers { new_line, play }

test "a drifting gauge brings requests, and each stands until it's met" {
  var state = new_line(), board = Board()
  board.follow(:gauges)
  expect board.update(board.standing(state)) == ""

  play(edit state, [("MEASURE bore h1 1000", "OK h1@H1"), ("CHECK bore 1009", "OK failed")])
  expect board.update(board.standing(state)) == "+ CALIBRATE bore\n+ REMEASURE h1@H1\n"
  expect board.update(board.standing(state)) == ""

  play(edit state, [("CHECK bore 1000", "OK good")])
  expect board.update(board.standing(state)) == "- CALIBRATE bore\n"

  play(edit state, [("REMEASURE bore h1 991", "OK h1@H1")])
  expect board.update(board.standing(state)) == "- REMEASURE h1@H1\n"
}
