import ./tape { inch }

fn sample() -> Rig {
  Rig.arranged([
    Piece { kind: :hat_stand, x: 300, y: 310 },
    Piece { kind: :pulley, x: 545, y: 100 },
    Piece { kind: :hat_stand, x: 700, y: 310 },
    Piece { kind: :lever, x: 500, y: 500 },
  ]) else panic("the sample can't stand")
}

test "pieces are threaded in the order that they're chosen, and a lever never is" {
  var rig = sample()
  for index in [2, 0, 3, 1] { rig.toggle(index) }
  expect rig.route == [2, 0, 1]
  rig.toggle(0)
  expect rig.route == [2, 1]
  rig.thread(1, 0)
  expect rig.route == [1, 2]
}

test "a hat stand stays on the free floor, and a pulley can hang over the broker" {
  var rig = sample()
  rig.move(0, 1100, 100)
  rig.move(1, 1100, 100)
  expect (rig.pieces[0].x, rig.pieces[0].y) == (870, 310)
  expect (rig.pieces[1].x, rig.pieces[1].y) == (1100, 100)
}

test "a piece can't be put on top of another" {
  var rig = sample()
  rig.move(0, 641, 310)
  expect rig == sample()
  rig.move(0, 640, 310)
  expect rig.pieces[0].x == 640
  expect Rig.arranged([rig.pieces[0], rig.pieces[0]]) is none
}

test "a nudge hops over a piece that's in the way" {
  var rig = sample()
  rig.move(0, 640, 310)
  rig.nudge(0, 10, 0)
  expect rig.pieces[0].x == 760
}

test "a piece that's lowered over the broker stops above him, by the keys or by a drag" {
  var rig = sample()
  rig.move(1, 1100, 190)
  if each(true, false) { rig.nudge(1, 0, 10) } else { rig.move(1, 1100, 191) }
  expect (rig.pieces[1].x, rig.pieces[1].y) == (1100, 190)
}

test "a rig's length is that of its straight runs, and a little for the droop" {
  var rig = sample()
  expect rig.length() / inch == 207  // It's 826 units from the spout to the hand.
  rig.toggle(1)
  expect rig.length() / inch == 258  // Each run is 413 across and 308 up or down.
}

expect [0, 1, 2].map(index => sample().name_of(index)) == ["Hat stand 1", "Pulley", "Hat stand 2"]
