// When a lever rings its bell: as tape sags, as it falls, and then as that's seen on the page.
import test_tabs { BrowserTab, css }
import ./act { Act }
import ./audience {
  bill, choose_day, handle, notice_at_the_end, open_page, place_of, press_arrow, toggle,
}
import ./days { Day }
import ./furniture { Kind, Piece }
import ./playbill { opening_rig }
import ./ribbon { span_path }
import ./rig { Rig }
import ./staging { Meddling, played_out, players_rigs, run_for, strung, threaded }
import ./tape { inch }

fn clerk_with_lever_at(x: Int, y: Int) -> Contraption {
  strung([(:clerk, 220, 400), (:hat_stand, 420, 310), (:pulley, 500, 310), (:lever, x, y)])
}

test "a loop tips the lever, and the clerk winds half the tape for eight seconds and gives it back" {
  var machine = clerk_with_lever_at(320, 500)
  while not machine.props[3].has_started() { machine.run(inch) }
  span = machine.spans[1]
  expect Sag(span.from, span.to, to_units(machine.hanging(1))).lowest().is_near(500.0, 1.0)
  expect machine.wound(0) == 0

  run_for(edit machine, 480)
  expect machine.wound(0) == 240 * inch
  run_for(edit machine, 120)
  expect machine.wound(0) == 0
}

test "a lever stays level if it's beside the loop, or above it" {
  (x, y) = each((600, 500), (320, 220))
  var machine = clerk_with_lever_at(x, y)
  run_for(edit machine, 600)
  expect machine.props[0].wakefulness(machine.tick) == :asleep
}

test "a loop tips a lever that's close under a steep span" {
  // The taut tape passes 27 units over the middle of the pan, and is below it at the far rim.
  var machine = strung([(:fan, 300, 120), (:pulley, 400, 400), (:lever, 350, 320)])
  run_for(edit machine, 900)
  expect machine.props[2].has_started()
}

type FreeFloor = Int where 210 <= it <= 870

test "any loop that sags to the middle of a pan has tipped it" (x: FreeFloor, part: u8, drop: u8) {
  hooks = [(Kind.fan, 540, 200), (Kind.pulley, x, 430)]
  across = 540 + (x - 540) * Int(part) / 255
  level = level_at(strung(hooks), across).ceil().to_int_clamped() + 1 + Int(drop) % 128
  if hooks.any(hook => (hook.1 - across).abs() < 60 and (hook.2 - level).abs() < 60) { return }

  var machine = strung(hooks + [(:lever, across, level)])
  machine.run(0)
  expect not machine.props[2].has_started()
  while machine.tick < 600 and level_at(machine, across) < F64(level) { machine.run(inch) }
  if machine.tick < 600 { expect machine.props[2].has_started() }
}

fn level_at(machine: Contraption, x: Int) -> F64 {
  span = machine.spans[1]
  Sag(span.from, span.to, to_units(machine.hanging(1))).lowest_between(F64(x), F64(x))
    else panic("the span doesn't pass there")
}

fn is_drawn_down_to(machine: Contraption, pan: Point) -> Bool {
  for turn in 0..machine.spans.size {
    path = span_path(machine, turn)
    for at in 1..path.size {
      (from, to) = (path[at - 1], path[at])
      is_across = min(from.x, to.x) <= pan.x + 26.0 and max(from.x, to.x) >= pan.x - 26.0
      if is_across and max(from.y, to.y) >= pan.y - 2.0 { return true }
    }
  }

  false
}

test "no lever tips until tape is drawn as low as its pan" (changes: List<Meddling>, seed: u32) {
  set_time_limit(120s)
  for day in Day.all.filter(day => opening_rig(day).kinds().has(:lever)) {
    for rig in players_rigs(day, changes, seed) {
      var act = Act(day, rig)
      while act.verdict is none {
        act.step()
        for prop in act.machine.props {
          if prop.kind == :lever and prop.started_at == act.machine.tick {
            expect is_drawn_down_to(act.machine, prop.hook)
          }
        }
      }
    }
  }
}

test "tape that drops from a toppled hat stand tips a lever as it lands, and not before" {
  var machine = strung([(:pulley, 186, 80), (:hat_stand, 290, 310), (:lever, 400, 500)])
  while machine.slip is none { machine.run(inch) }
  run_for(edit machine, 18)
  expect machine.curves(1)[1].lowest_between(376.0, 424.0).map(y => y.round()) == 499.0
  expect not machine.props[2].has_started()
  machine.run(inch)
  expect machine.props[2].has_started()
}

test "falling tape tips a lever even in a tick when its two strands over the pan become one" {
  rig = threaded([
    (:hat_stand, 870, 310), (:hat_stand, 770, 310), (:pulley, 815, 174), (:lever, 780, 508),
  ])
  expect played_out(:monday, rig).machine.props[3].started_at == 384
}

// Adds a lever wherever there's room on a grid, so that one lunch tries many pans.
fn with_many_levers(rig: Rig, right: Int, down: Int) -> Rig {
  var crowded = rig
  for x in 210 + right % 130..=870 by 130 {
    for y in 200 + down % 100..=570 by 100 {
      crowded = Rig.arranged(crowded.pieces + [Piece { kind: :lever, x, y }]) else continue
    }
  }

  for index in rig.route { crowded.toggle(index) }
  crowded
}

type Drawing = List<List<Point>>

fn drawing(machine: Contraption) -> Drawing {
  List.filled_by(machine.spans.size, turn => span_path(machine, turn))
}

// The y of each place where the drawn tape crosses a plumb line, from the ticker on.
fn crossings(drawn: Drawing, x: F64) -> List<F64> {
  var found = List<F64>()
  for path in drawn {
    for at in 1..path.size {
      (from, to) = (path[at - 1], path[at])
      if (from.x < x) != (to.x < x) { found.push(from.mix(to, (x - from.x) / (to.x - from.x)).y) }
    }
  }

  found
}

// Whether some tape on a plumb line has gone down from over `high` to `low`, or further.
fn has_come_down(before: Drawing, after: Drawing, x: F64, high: F64, low: F64) -> Bool {
  (was, now) = (crossings(before, x), crossings(after, x))
  was.size == now.size
    and List
      .filled_by(was.size, at => at)
      .any(at => was[at] < min(high, now[at]) and now[at] >= low)
}

// A loop between two hooks that are one above the other crosses no plumb line.
fn plumb_loops(drawn: Drawing) -> List<Point> {
  drawn.filter_map(path => {
    if path.all(spot => (spot.x - path[0].x).abs() < 0.5) {
      path.max_by(spot => spot.y)
    } else {
      none
    }
  })
}

// The drawing cuts a curve's corners, so a touch is allowed an inch or so.
fn is_touching_down(before: Drawing, after: Drawing, pan: Point) -> Bool {
  (high, low) = (pan.y + 1.0, pan.y - 6.0)

  // A narrow loop could hide between evenly spaced lines, so its own points are tried too.
  across = List.filled_by(105, step => pan.x - 26.0 + F64(step) / 2.0)
    + after.flat_map(path => path.map(spot => spot.x))
  if across.any(x => (x - pan.x).abs() <= 26.0 and has_come_down(before, after, x, high, low)) {
    return true
  }

  plumb_loops(after).any(now => {
    (now.x - pan.x).abs() <= 26.0
      and now.y >= low
      and plumb_loops(before).any(was => was.x == now.x and was.y < min(high, now.y))
  })
}

fn wrong_levers(day: Day, rig: Rig) -> List<Text> {
  var act = Act(day, rig), wrong = List<Text>()
  while act.verdict is none {
    was = copy act.machine
    act.step()
    if act.machine.route.size == rig.route.size { continue }
    (before, after) = (drawing(was), drawing(act.machine))
    for index, lever in act.machine.props {
      if lever.kind != :lever or was.props[index].has_started() { continue }
      pan = lever.hook
      if lever.has_started() {
        if not is_touching_down(before, after, pan) {
          wrong.push("the lever at {pan.x}, {pan.y} rang untouched in tick {act.machine.tick}")
        }
      } else if has_come_down(before, after, pan.x, pan.y, pan.y) {
        wrong.push("tape went through the pan at {pan.x}, {pan.y} in tick {act.machine.tick}")
      }
    }
  }

  wrong
}

test "from the first fall on, a lever tips when drawn tape comes down on its pan, and only then" (
  day: Day,
  changes: List<Meddling>,
  seed: u32,
  right: u8,
  down: u8,
) {
  set_time_limit(120s)
  for rig in players_rigs(day, changes, seed) {
    expect wrong_levers(day, with_many_levers(rig, right, down)) == []
  }
}

test "a loop that swings onto the very rim of a pan as it drops is seen to touch it" {
  rig = with_many_levers(players_rigs(:black_thursday, [], 1746)[2], 122, 6)
  expect rig.pieces.has(Piece { kind: :lever, x: 332, y: 506 })
  expect wrong_levers(:black_thursday, rig) == []
}

// Places the lever, threads the route and starts the ticker, hurried.
fn started(date: Int, right: Int, up: Int, route: [Str]) -> BrowserTab {
  tab = open_page()
  choose_day(tab, date)
  press_arrow(tab, "Lever", "right", right)
  press_arrow(tab, "Lever", "up", up)
  toggle(tab, route)
  for label in ["Hurry", "Start the ticker"] { tab.click(label) }
  tab
}

fn is_lever_level(tab: BrowserTab) -> Bool {
  tab.count(css(".scene [transform='rotate(0 56 10)']")) == 1
}

fn is_clerk_asleep(tab: BrowserTab) -> Bool { tab.texts(css(".scene .noise")).has("z z") }

test "tape that drops away from under the pan doesn't ring the bell" with test_tabs {
  tab = started(29, 42, 23, ["Pulley", "Hat stand 1", "Hat stand 2", "Drum 2"])
  expect place_of(tab, "Lever") == "translate(870 200)"
  _ = notice_at_the_end(tab)
  expect ["Hat stand 1", "Hat stand 2"].all(name => tab.count(handle(name)) == 0)
  expect is_lever_level(tab) and is_clerk_asleep(tab)
}

test "a notice tells of no bell if the falling tape never came near the pan" with test_tabs {
  tab = started(28, 31, 14, ["Clerk", "Lamp 2", "Ceiling fan 2", "Lamp 1", "Ceiling fan 1"])
  notice = notice_at_the_end(tab)
  expect notice[1].ends_with("17.2 seconds too soon.")
  expect notice[2..] == [
    "Ceiling fan 1 gave way under more than 5 yards.",
    "The rig had room for only 33 of the 49 yards wanted.",
  ]
  expect is_lever_level(tab)
}

test "tape that falls on the pan rings the bell, however high the lever is" with test_tabs {
  tab = started(28, 0, each(10, 0), ["Ceiling fan 3", "Clerk"])
  notice = notice_at_the_end(tab)
  expect not is_lever_level(tab) and not is_clerk_asleep(tab)
  expect ["22.7", "22.8", "22.9", "23.0", "23.1"].any(
    seconds => notice.has("The bell rang with {seconds} seconds of lunch to go.")
  )
}

test "tape that's hauled up through the pan doesn't ring the bell" with test_tabs {
  tab = started(24, 0, 0, ["Clerk", "Pulley 2", "Hat stand 1"])
  notice = notice_at_the_end(tab)
  expect notice[1].ends_with("during the soup, 17.5 seconds too soon.")
  expect notice[2..] == [
    "Hat stand 1 gave way under more than 4 yards.",
    "The rig had room for only 20 of the 33 yards wanted.",
  ]
  expect is_lever_level(tab) and is_clerk_asleep(tab)
}

test "a notice tells of a fall, and then of just when the bell rang" with test_tabs {
  tab = started(24, 0, 0, ["Ceiling fan 2", "Hat stand 2", "Clerk"])
  notice = notice_at_the_end(tab)
  expect notice[1].ends_with("during the chop, 11.8 seconds too soon.")
  expect notice[2..] == [
    "Hat stand 2 gave way under more than 4 yards.",
    "The bell rang with 13.5 seconds of lunch to go.",
    "The rig had room for only 22 of the 33 yards wanted.",
  ]
  expect bill(tab)[1] == "15 yards suspended"
}
