import ./geometry { path_length }

test "tape hangs at its true length between its ends" (x: i8, y: i8, slack: u8) {
  (from, to) = (point(600, 300), point(600.0 + F64(x) * 4.0, 300.0 + F64(y) * 2.0))
  length = distance(from, to) + F64(slack) * 10.0
  path = Sag(from, to, length).path()
  expect distance(path[0], from) < 0.01 and distance(path[path.size - 1], to) < 0.01
  expect (path_length(path) - length).abs() <= 1.0 + length / 500.0
}

// The textbook's case: 80 of cable between poles 45.4 apart droops by 30.
expect Sag(point(0, 0), point(45.4, 0), 80.0).lowest().round_to(1) == 30.0
expect length_down_to(point(0, 0), point(45.4, 0), 30.0).round_to(1) == 80.0

// A loop between points that are one above the other goes straight down and straight back.
expect length_down_to(point(0, 100), point(0, 300), 600.0).is_near(800.0, 0.5)

test "tape is found only between its ends, whichever way it runs" {
  leftward = Sag(point(45.4, 0), point(0, 0), 80.0)
  expect leftward.lowest_between(20.0, 90.0).map(y => y.round()) == 30.0
  expect leftward.lowest_between(45.4, 90.0) == 0.0
  expect leftward.lowest_between(46.0, 90.0) is none

  plumb = Sag(point(0, 0), point(0, 100), 300.0)
  expect plumb.lowest_between(-5.0, 5.0).map(y => y.round()) == 200.0
}
