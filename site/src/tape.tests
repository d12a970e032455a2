test "tape moves from the ticker, through each stretch, to the hand" {
  var tape = Tape(100, 3)
  tape.pass(0, 70)
  tape.pass(1, 50)
  tape.pass(2, 10)
  tape.print(5)
  expect [tape.held(0), tape.held(1), tape.held(2)] == [35, 20, 40]
  expect (tape.printed(), tape.suspended(), tape.delivered()) == (105, 95, 10)
}

test "two stretches that are joined keep all of their tape" {
  var tape = Tape(100, 3)
  tape.pass(0, 70)
  tape.pass(1, 50)
  tape.join(1)
  expect tape.stretches() == 2
  expect [tape.held(0), tape.held(1)] == [30, 70]
}
