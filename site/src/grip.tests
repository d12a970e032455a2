import ./geometry { point }
import ./playbill { opening_rig }

// Monday has hat stands at 340 and 770, of which the first is threaded, and a pulley at (560, 110).
fn after_stroke(spots: [(F64, F64)]) -> Rig {
  var grip = Grip.press(opening_rig(:monday), point(spots[0].0, spots[0].1), 10.0)
    else panic("nothing is there")
  for (x, y) in spots { grip.drag_to(point(x, y)) }
  grip.release()
  grip.rig
}

test "a click with a shaky hand threads a piece, and doesn't move it" {
  rig = after_stroke([(770, 550), (773, 551)])
  expect rig.route == [0, 2] and rig.pieces == opening_rig(:monday).pieces
}

test "a piece is dragged by the place where it was taken, and isn't threaded by that" {
  rig = after_stroke([(570, 120), (670, 220)])
  expect rig.route == [0] and (rig.pieces[1].x, rig.pieces[1].y) == (660, 210)
  expect after_stroke([(570, 120), (670, 220), (570, 120)]) == opening_rig(:monday)
}

test "one stroke strings the tape over each free hook that it passes" {
  expect after_stroke([(650, 360), (770, 310), (340, 310), (560, 110), (900, 50)]).route
    == [0, 2, 1]
  expect after_stroke([(236, 359), (770, 550)]).route == [2, 0]
  expect after_stroke([(236, 359), (100, 100)]).route == [0]
}

expect Grip.press(opening_rig(:monday), point(100, 100), 10.0) is none
