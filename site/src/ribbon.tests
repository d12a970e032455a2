import ./days { Day }
import ./furniture { hand, room_height, room_width, spout }
import ./geometry { point }
import ./playbill { house_rig, opening_rig }
import ./staging { Meddling, overwound, played_out, players_rigs, threaded }

fn expect_one_whole_ribbon(act: Act) {
  drawn = strips(act)
  printed = act.machine.tape.printed()
  expect drawn.size == printed.ceil_div(yard)
  expect distance(drawn[drawn.size - 1].path[0], spout) < 0.1

  for at, strip in drawn {
    expect strip.number == at
    expect at == 0 or strip.path.last() == drawn[at - 1].path[0]
    expect strip.path.all(spot => 0.0 <= spot.x <= room_width and 0.0 <= spot.y <= room_height)

    // Each yard is drawn at its true length, to within half an inch.
    expect (path_length(strip.path) - to_units(min(yard, printed - at * yard))).abs() < 2.0
  }
}

test "any rig is drawn as one ribbon, with every inch in the room" (
  day: Day,
  changes: List<Meddling>,
  seed: u32,
) {
  set_time_limit(120s)
  for rig in players_rigs(day, changes, seed) {
    var act = Act(day, rig)
    while not act.is_over() {
      if act.machine.tick % 17 == 0 { expect_one_whole_ribbon(act) }
      act.step()
    }

    expect_one_whole_ribbon(act)
  }
}

test "a rig that's too long is drawn as far as the tape goes" {
  act = Act(:monday, threaded([(:pulley, 1100, 100), (:pulley, 100, 100)]))
  expect_one_whole_ribbon(act)
  expect act.machine.tape.delivered() == 0
}

test "a rig of any length is drawn whole, even with hooks in corners and in line" (
  day: Day,
  drags: List<(u8, u8, u8)>,
) {
  // These are the walls, the spout, the ends of the free floor, its middle, and his hand.
  columns = [0, 132, 210, 540, 870, 958, 1200]
  var rig = house_rig(day)
  for (piece, column, row) in drags {
    rig.move(Int(piece) % rig.pieces.size, columns[Int(column) % columns.size], 3 * Int(row))
  }

  expect_one_whole_ribbon(Act(day, rig))
}

test "the red yard is drawn at his hand in the tick that stops him" {
  var act = Act(:monday, opening_rig(:monday))
  while act.verdict is none { act.step() }
  red = strips(act)[9].path
  expect distance(red[red.size - 1], hand) < 1.0
}

test "tape isn't stretched as it drops from a toppled hat stand" {
  var act = Act(:monday, threaded([(:pulley, 186, 80), (:hat_stand, 290, 310)]))
  while act.machine.slip is none { act.step() }
  while act.machine.slip is not none {
    expect_one_whole_ribbon(act)
    act.step()
  }
}

test "a coil is still one ribbon as it drops from a fallen drum or clerk" {
  var act = Act(:black_tuesday, threaded(each(overwound)))
  var coil = 0
  while act.machine.slip is none and not act.is_over() {
    coil = act.machine.wound(1)
    act.step()
  }

  expect coil > 2 * yard and act.machine.props[1].fell_at is not none
  for _ in 0..120 {
    expect_one_whole_ribbon(act)
    act.step()
  }
}

fn expect_buried(act: Act) {
  expect act.broker.is_stopped()

  // The crown of his hat is at (1060, 250).
  heap = coils.heap(act.day(), act.machine.tape.delivered())
  expect heap.any(spot => (spot.x - 1060.0).abs() < 30.0 and spot.y < 250.0)

  // After a win, whatever was still standing has landed on him too.
  if act.verdict?.is_won == true {
    for prop in act.machine.props {
      expect prop.fell_at is not none or distance(prop.hook, point(1060, 400)) < 240.0
    }
  }
}

test "win or lose, the paper ends up over his hat" {
  day = each(Day.all)
  expect_buried(played_out(day, each(opening_rig(day), house_rig(day))))
}

test "any rig buries his hat" (day: Day, changes: List<Meddling>, seed: u32) {
  set_time_limit(120s)
  for rig in players_rigs(day, changes, seed) { expect_buried(played_out(day, rig)) }
}

test "a heap that's up to twenty yards longer than the day's still tops his hat, inside the room" {
  day = each(Day.all)
  for extra in 0..=20 {
    heap = coils.heap(day, day.news() + day.burial() + extra * yard)
    expect heap.any(spot => (spot.x - 1060.0).abs() < 30.0 and spot.y < 250.0)
    expect heap.all(spot => 0.0 <= spot.x <= room_width and 0.0 <= spot.y <= room_height)
  }
}

test "tape is wound round a drum's axle, and below the clerk's raised hand" {
  var act = Act(:black_monday, house_rig(:black_monday))
  while act.verdict is none { act.step() }

  // The drum is second in the route, at (60, 140), and the clerk is fifth, at (810, 400).
  (on_drum, on_clerk) = (stretch_path(act.machine, 3), stretch_path(act.machine, 9))
  expect on_drum.size > 20 and on_drum.all(spot => (spot.x - 60.0).hypot(spot.y - 140.0) < 54.0)
  expect on_clerk.size > 20 and on_clerk.all(spot => spot.y >= 400.0)
}
