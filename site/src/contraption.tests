import ./geometry { to_units }
import ./sag { Sag }
import ./staging { run_for, strung }

fn loops(machine: Contraption) -> List<Bool> {
  List.filled_by(machine.spans.size, turn => machine.hanging(turn) > machine.spans[turn].taut)
}

test "a pulley passes on all that it gets" {
  var machine = strung([(:pulley, 500, 100)])
  before = machine.tape.delivered()
  run_for(edit machine, 90)
  expect machine.tape.delivered() == before + 90 * inch
}

test "a loop gathers before a hat stand, and after a fan" {
  var machine = strung([(:hat_stand, 300, 310), (:fan, 500, 200), (:pulley, 700, 300)])
  run_for(edit machine, 90)
  expect loops(machine) == [true, false, true, false]
  expect machine.hanging(0) - machine.spans[0].taut == 30 * inch
}

test "a loop grows until it touches the floor, and no further" {
  var machine = strung([(:hat_stand, 300, 310), (:pulley, 400, 310)])
  run_for(edit machine, 1000)
  span = machine.spans[0]
  expect Sag(span.from, span.to, to_units(machine.hanging(0))).lowest().is_near(floor, 0.1)
}

test "a hat stand wobbles under more than four yards, and then drops its loop" {
  var machine = strung([(:pulley, 150, 80), (:hat_stand, 400, 310)])
  while machine.load_on(1) <= 144 * inch { machine.run(inch) }
  run_for(edit machine, 48)
  expect machine.route == [0, 1]
  machine.run(inch)
  expect machine.route == [0] and machine.props[1].fell_at == machine.tick
  expect loops(machine) == [false, true]
  run_for(edit machine, 100)
  expect loops(machine) == [false, false]
}

test "one fall can bring down a neighbor that was bearing up" {
  var machine =
    strung([(:fan, 200, 120), (:fan, 400, 120), (:fan, 600, 120), (:hat_stand, 800, 310)])
  while machine.route.size == 4 { machine.run(inch) }
  expect machine.route == [0, 2, 3] and machine.props[0].strain == 0
  run_for(edit machine, 600)
  expect machine.props[2].fell_at is not none
}
