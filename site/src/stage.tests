import test_tabs { BoundingBox, BrowserTab, css, open_tab, role, wait }
import ./audience {
  choose_day, handle, open_page, place_of, point_in_room, press_arrow, toggle, turns,
}

with test_tabs

test "a click threads a piece, a drag moves it, and Undo takes back each in one step" {
  tab = open_tab("/")
  point_in_room(tab, 770, 540)
  tab.pointer_down()
  tab.pointer_up()
  expect turns(tab) == ["1", "", "2"] and tab.count(css(".to-come")) == 2

  tab.pointer_down()
  point_in_room(tab, 820, 500)
  point_in_room(tab, 1100, 500)
  tab.pointer_up()
  expect place_of(tab, "Hat stand 2") == "translate(870 310)" and turns(tab) == ["1", "", "2"]

  tab.click("Undo")
  expect place_of(tab, "Hat stand 2") == "translate(770 310)" and turns(tab) == ["1", "", "2"]
  tab.click("Undo")
  expect turns(tab) == ["1", "", ""] and tab.is_disabled("Undo")
}

test "the tape can be pulled over a hook" {
  tab = open_tab("/")
  point_in_room(tab, 236, 362)
  tab.pointer_down()
  point_in_room(tab, 560, 110)
  expect tab.count(css(".pull")) == 1
  tab.pointer_up()
  expect turns(tab) == ["2", "1", ""] and tab.count(css(".pull")) == 0
}

test "Escape abandons a drag" {
  tab = open_tab("/")
  point_in_room(tab, 770, 540)
  tab.pointer_down()
  point_in_room(tab, 1100, 540)
  expect place_of(tab, "Hat stand 2") == "translate(870 310)"
  tab.press("escape")
  point_in_room(tab, 1000, 540)
  tab.pointer_up()
  expect place_of(tab, "Hat stand 2") == "translate(770 310)" and tab.is_disabled("Undo")
}

test "the keyboard moves and threads a piece, but not while the ticker runs" {
  tab = open_tab("/")
  for key in ["right", "down", "down", "enter"] { tab.press_in(handle("Pulley"), key) }
  expect place_of(tab, "Pulley") == "translate(570 130)" and turns(tab) == ["1", "2", ""]

  tab.click("Start the ticker")
  tab.focus(handle("Pulley"))
  for key in ["left", "enter"] { tab.press(key) }
  tab.click("Back to the rigging")
  expect place_of(tab, "Pulley") == "translate(570 130)" and turns(tab) == ["1", "2", ""]
}

test "Alt+Left, which is the browser's Back, doesn't move a piece" {
  tab = open_tab("/")
  tab.press_in(handle("Pulley"), "alt+left")
  expect place_of(tab, "Pulley") == "translate(560 110)"
}

test "a piece answers each of its keys, but leaves those with Ctrl, Alt or Meta to the browser" {
  tab = open_tab("/")
  for held in ["ctrl+", "alt+", "meta+", "ctrl+shift+", "shift+", ""] {
    for key in ["left", "right", "up", "down", "enter", "space"] {
      before = (turns(tab), place_of(tab, "Pulley"))
      tab.press_in(handle("Pulley"), "{held}{key}")
      is_answered = (turns(tab), place_of(tab, "Pulley")) != before
      expect is_answered == (held is "shift+" | "")
    }
  }
}

test "the ticker can't be started while the tape doesn't reach his hand" {
  tab = open_tab("/")
  toggle(tab, ["Hat stand 1", "Hat stand 2", "Hat stand 1"])
  expect tab.is_visible("No tape!") and tab.is_disabled("Start the ticker")
  tab.press("s")
  expect tab.is_disabled("Start the ticker")
  tab.click("Undo")
  expect not tab.is_visible("No tape!") and not tab.is_disabled("Start the ticker")
}

test "a few inches of tape decide whether the ticker can be started" {
  tab = open_tab("/")
  toggle(tab, ["Hat stand 2", "Pulley"])

  // Nine yards are 1,296 units. With their droop, the runs come to 1,300 and then 1,295.
  press_arrow(tab, "Pulley", "down", 16)
  expect place_of(tab, "Pulley") == "translate(560 270)" and tab.is_disabled("Start the ticker")
  tab.press_in(handle("Pulley"), "down")
  expect not tab.is_disabled("Start the ticker")
}

test "a second finger doesn't take over a drag" {
  tab = open_tab("/")
  tab.finger_down(css(".scene"), 770, 540)
  tab.finger_down(css(".scene"), 560, 110, finger: 2)
  tab.finger_up(finger: 2)
  tab.finger_move(css(".scene"), 1100, 540)
  tab.finger_up()
  expect place_of(tab, "Hat stand 2") == "translate(870 310)" and turns(tab) == ["1", "", ""]
}

test "an interrupted touch abandons its drag, and the next touch is heard" {
  tab = open_tab("/")
  tab.finger_down(css(".scene"), 770, 540)
  tab.finger_move(css(".scene"), 1100, 540)
  expect place_of(tab, "Hat stand 2") == "translate(870 310)"
  tab.cancel_touch()
  expect place_of(tab, "Hat stand 2") == "translate(770 310)" and tab.is_disabled("Undo")

  tab.finger_down(css(".scene"), 560, 110)
  tab.finger_up()
  expect turns(tab) == ["1", "2", ""]
}

test "an interrupted touch doesn't end a drag that the mouse began" {
  tab = open_tab("/")
  point_in_room(tab, 770, 540)
  tab.pointer_down()
  point_in_room(tab, 1100, 540)
  tab.finger_down(css(".scene"), 560, 110)
  tab.cancel_touch()
  expect place_of(tab, "Hat stand 2") == "translate(870 310)"
  tab.pointer_up()
  expect place_of(tab, "Hat stand 2") == "translate(870 310)" and not tab.is_disabled("Undo")
}

test "a drag is abandoned if another tab changes its rig, but not if it changes another day's" {
  (date, place) = each((21, "translate(770 310)"), (22, "translate(870 310)"))
  (one, other) = (open_page(), open_page())
  point_in_room(one, 770, 540)
  one.pointer_down()
  point_in_room(one, 1100, 540)
  choose_day(other, date)
  toggle(other, ["Hat stand 1"])
  one.pointer_up()
  expect place_of(one, "Hat stand 2") == place
}

test "resting on a hook names its piece, until it's dragged" {
  tab = open_tab("/")
  point_in_room(tab, 770, 310)
  wait(1s)
  expect tab.texts(role(:tooltip))
    == ["Hat stand 2. Drags on the tape, so that a loop gathers before it."]
  point_in_room(tab, 770, 370)  // This is under the tooltip.
  tab.pointer_down()
  point_in_room(tab, 700, 310)
  wait(1s)
  expect tab.count(role(:tooltip)) == 0
}

test "a click on the furniture does nothing while the ticker runs" {
  tab = open_tab("/")
  tab.click("Start the ticker")
  point_in_room(tab, 770, 540)
  tab.pointer_down()
  tab.pointer_up()
  tab.click("Back to the rigging")
  expect turns(tab) == ["1", "", ""]
}

fn furniture_boxes(tab: BrowserTab) -> List<BoundingBox> {
  tab.bounding_boxes(css(".scene > [aria-hidden] > .inked"))
}

test "after a win, the furniture is drawn on top of him" {
  tab = open_page()
  tab.click("Show me a way")
  diner = css(".inked:has(> .eating-hand)")
  expect furniture_boxes(tab).map(box => box.overlaps(tab.bounding_box(diner)))
    == [false, false, false]
  for label in ["Start the ticker", "Hurry"] { tab.click(label) }
  wait(9s)
  expect furniture_boxes(tab).map(box => box.overlaps(tab.bounding_box(diner)))
    == [true, true, true]
}

test "a hat stand that gives way is drawn lying down" {
  tab = open_page()
  toggle(tab, ["Hat stand 1", "Pulley", "Hat stand 1"])
  press_arrow(tab, "Pulley", "left", 12)
  for label in ["Start the ticker", "Hurry"] { tab.click(label) }
  wait(3s)
  expect furniture_boxes(tab).map(box => box.width > 2.0 * box.height) == [true, false, false]
}

test "he eats until the news comes, and then his fork stays in the air" {
  tab = open_page()
  tab.click("Start the ticker")
  var poses = List<Text?>()
  for pause in [6s, 1s, 3s, 1s] {
    wait(pause)
    poses.push(tab.attribute(css(".eating-hand"), "transform"))
  }

  expect poses[0] != poses[1] and poses[2] == poses[3]
}

// Returns a piece's mark, which has to be the same to the eye and to a screen reader.
fn mark_on(tab: BrowserTab, name: Str) -> Text? {
  spoken = tab.attribute(handle(name), "aria-description")
  for mark in ["overloaded", "doubtful"] {
    drawn = tab.count(css(".handle[aria-label='{name}'] .mark.{mark}"))
    expect drawn == if spoken == mark { 1 } else { 0 }
  }

  spoken
}

test "a piece has its mark only while it's threaded, and until the ticker starts" {
  tab = open_page()
  toggle(tab, ["Hat stand 2"])
  expect mark_on(tab, "Hat stand 1") == "overloaded" and tab.count(css(".mark")) == 1
  expect mark_on(tab, "Hat stand 2") is none and mark_on(tab, "Pulley") is none

  tab.click("Start the ticker")
  expect mark_on(tab, "Hat stand 1") is none
  tab.click("Back to the rigging")
  expect mark_on(tab, "Hat stand 1") == "overloaded"

  toggle(tab, ["Hat stand 1"])
  expect mark_on(tab, "Hat stand 1") is none
}

test "the marked piece gives way first, and then brings down an unmarked one" {
  tab = open_page()
  toggle(tab, ["Hat stand 2"])
  tab.click("Start the ticker")
  expect test_tabs.becomes_true(16s, () => tab.count(handle("Hat stand 1")) == 0)
  expect tab.count(handle("Hat stand 2")) == 1
  expect test_tabs.becomes_true(2s, () => tab.count(handle("Hat stand 2")) == 0)
}

test "the two marks have different shapes, and are named in a piece's tooltip" {
  tab = open_page()
  choose_day(tab, 29)
  tab.click("Show me a way")
  press_arrow(tab, "Lamp 2", "left", 3)
  expect mark_on(tab, "Lamp 1") == "doubtful" and mark_on(tab, "Lamp 2") == "overloaded"
  expect tab.attribute(css(".doubtful .mark-ink"), "d")
    != tab.attribute(css(".overloaded .mark-ink"), "d")
  expect tab.attribute(handle("Lamp 1"), "data-tip") is some(tip)
    and tip.starts_with("Lamp 1 is doubtful. Sinks")
}

test "rings and marks follow a drag, even of a piece that's threaded out of its order" {
  tab = open_page()
  toggle(tab, ["Hat stand 1", "Hat stand 2"])
  expect tab.attribute(css(".gauge"), "stroke-dasharray") == "91 100"
  expect mark_on(tab, "Hat stand 2") is none

  point_in_room(tab, 770, 540)
  tab.pointer_down()
  point_in_room(tab, 100, 540)
  expect tab.attribute(css(".gauge"), "stroke-dasharray") == "109 100"
  expect mark_on(tab, "Hat stand 2") == "overloaded"
  tab.press("escape")
  expect mark_on(tab, "Hat stand 2") is none
}

test "an arrow key takes a piece past a long row of others, and back" {
  tab = open_page()
  choose_day(tab, 29)
  press_arrow(tab, "Ceiling fan 1", "right", 18)
  press_arrow(tab, "Ceiling fan 2", "left", 18)
  press_arrow(tab, "Drum 2", "left", 25)
  press_arrow(tab, "Drum 1", "right", 30)
  expect place_of(tab, "Drum 1") == "translate(390 140)"
  tab.press_in(handle("Drum 1"), "right")
  expect place_of(tab, "Drum 1") == "translate(840 140)"
  tab.press_in(handle("Drum 1"), "left")
  expect place_of(tab, "Drum 1") == "translate(390 140)"
}

test "an arrow key with no free step ahead moves nothing, and leaves nothing to undo" {
  tab = open_page()
  press_arrow(tab, "Hat stand 2", "right", 10)
  press_arrow(tab, "Hat stand 1", "right", 47)
  expect place_of(tab, "Hat stand 2") == "translate(870 310)"
  expect place_of(tab, "Hat stand 1") == "translate(810 310)"
  tab.press_in(handle("Hat stand 1"), "right")
  expect place_of(tab, "Hat stand 1") == "translate(810 310)"
  tab.click("Undo")
  expect place_of(tab, "Hat stand 1") == "translate(800 310)"
}
