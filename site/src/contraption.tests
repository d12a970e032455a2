import ./furniture { Kind, floor }
import ./geometry { to_units }
import ./sag { Sag }
import ./staging { overwound, run_for, strung }

fn loops(machine: Contraption) -> List<Bool> {
  List.filled_by(machine.spans.size, turn => machine.hanging(turn) > machine.spans[turn].taut)
}

test "a pulley passes on all that it gets" {
  var machine = strung([(:pulley, 500, 100)])
  before = machine.tape.delivered()
  run_for(edit machine, 90)
  expect machine.tape.delivered() == before + 90 * inch
}

test "a loop gathers before a hat stand, and after a fan" {
  var machine = strung([(:hat_stand, 300, 310), (:fan, 500, 200), (:pulley, 700, 300)])
  run_for(edit machine, 90)
  expect loops(machine) == [true, false, true, false]
  expect machine.hanging(0) - machine.spans[0].taut == 30 * inch
}

test "a loop grows until it touches the floor, and no further" {
  var machine = strung([(:hat_stand, 300, 310), (:pulley, 400, 310)])
  run_for(edit machine, 1000)
  span = machine.spans[0]
  expect Sag(span.from, span.to, to_units(machine.hanging(0))).lowest().is_near(floor, 0.1)
}

test "a hat stand wobbles under more than four yards, and then drops its loop" {
  var machine = strung([(:pulley, 150, 80), (:hat_stand, 400, 310)])
  while machine.load_on(1) <= 144 * inch { machine.run(inch) }
  run_for(edit machine, 48)
  expect machine.route == [0, 1]
  machine.run(inch)
  expect machine.route == [0] and machine.props[1].fell_at == machine.tick
  expect loops(machine) == [false, true]
  run_for(edit machine, 100)
  expect loops(machine) == [false, false]
}

test "each kind of furniture gives way after fifty ticks under more than it bears" {
  (kind, yards, x, y) = each<(Kind, Int, Int, Int)>(
    (:hat_stand, 4, 870, 310),
    (:pulley, 7, 1150, 80),
    (:fan, 5, 870, 120),
    (:drum, 7, 1150, 90),
    (:clerk, 5, 870, 400),
    (:lamp, 6, 1000, 120),
  )
  var machine = strung([(kind, x, y), (:pulley, 150, 80)])
  expect kind.bears == yards and machine.load_on(0) > yards * 36 * inch
  run_for(edit machine, 49)
  expect machine.route == [0, 1]
  machine.run(inch)
  expect machine.route == [1] and machine.props[0].fell_at == 50
}

test "a drum or a clerk that falls leaves all of its coil hanging, to be hauled in" {
  var machine = strung(each(overwound))
  while machine.props[1].strain < 49 and machine.tick < 2000 { machine.run(inch) }
  expect machine.route.size == 4 and machine.wound(1) > 72 * inch
  gathered = machine.hanging(1) + machine.wound(1) + machine.hanging(2)
  delivered = machine.tape.delivered()

  machine.run(0)
  expect machine.route == [0, 2, 3] and machine.tape.delivered() == delivered
  expect machine.hanging(1) == gathered and machine.wound(0) == 0 and machine.wound(1) == 0
  run_for(edit machine, 600)
  for turn, span in machine.spans { expect machine.hanging(turn) <= span.full }
}

test "one fall can bring down a neighbor that was bearing up" {
  var machine =
    strung([(:fan, 200, 120), (:fan, 400, 120), (:fan, 600, 120), (:hat_stand, 800, 310)])
  while machine.route.size == 4 { machine.run(inch) }
  expect machine.route == [0, 2, 3] and machine.props[0].strain == 0
  run_for(edit machine, 600)
  expect machine.props[2].fell_at is not none
}

test "a drum winds on as much as its loops have gathered, and nothing without one" {
  var driven =
    strung([(:fan, 220, 260), (:drum, 320, 300), (:hat_stand, 420, 310), (:pulley, 500, 310)])
  run_for(edit driven, 2000)
  expect driven.wound(1) == driven.slack(1) + driven.slack(2) and driven.wound(1) > 250 * inch

  var idle = strung([(:drum, 320, 300)])
  run_for(edit idle, 200)
  expect idle.wound(0) == 0
}

test "a drum is full at ten yards" {
  var machine =
    strung([(:fan, 140, 120), (:drum, 210, 90), (:hat_stand, 270, 310), (:pulley, 340, 310)])
  run_for(edit machine, 2000)
  expect machine.wound(1) == 360 * inch
}

test "two yards of loop pull a lamp down, which lets the next loop fall" {
  var machine = strung([(:fan, 220, 240), (:lamp, 340, 200), (:pulley, 460, 300)])
  run_for(edit machine, 215)
  expect loops(machine) == [false, true, false, false] and machine.props[1].hook.y == 200.0
  run_for(edit machine, 2)
  expect loops(machine) == [false, true, true, false]
  run_for(edit machine, 100)
  expect machine.props[1].hook.y == 270.0
}
