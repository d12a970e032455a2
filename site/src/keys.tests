import test_tabs { css, wait }
import ./audience { open_page, place_of, point_in_room, toggle, turns }

with test_tabs

test "S starts and stops the ticker, H hurries it, and Undo waits until it has stopped" {
  tab = open_page()
  toggle(tab, ["Pulley"])
  for key in ["s", "h", "ctrl+z"] { tab.press(key) }
  wait(2300ms)
  expect tab.texts(css(".fare [aria-current=true]")) == ["Chop"] and turns(tab) == ["1", "2", ""]
  for key in ["s", "ctrl+z"] { tab.press(key) }
  expect turns(tab) == ["1", "", ""]
}

test "starting the ticker in the middle of a drag abandons the drag" {
  tab = open_page()
  point_in_room(tab, 340, 540)
  tab.pointer_down()
  point_in_room(tab, 500, 540)
  tab.press("s")
  expect place_of(tab, "Hat stand 1") == "translate(340 310)"
  tab.pointer_up()
  tab.press("s")
  expect place_of(tab, "Hat stand 1") == "translate(340 310)" and turns(tab) == ["1", "", ""]
}

test "S that's held a moment too long still starts the ticker" {
  tab = open_page()
  tab.key_down("s")
  tab.key_repeat("s")
  tab.key_up("s")
  expect tab.is_visible("Back to the rigging")
}
