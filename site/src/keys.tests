import test_tabs { BrowserTab, css, wait }
import ./audience { handle, open_page, place_of, point_in_room, toggle, turns }

with test_tabs

test "S starts and stops the ticker, H hurries it, and Undo waits until it has stopped" {
  tab = open_page()
  toggle(tab, ["Pulley"])
  for key in ["s", "h", "ctrl+z"] { tab.press(key) }
  wait(2300ms)
  expect tab.texts(css(".fare [aria-current=true]")) == ["Chop"] and turns(tab) == ["1", "2", ""]
  for key in ["s", "ctrl+z"] { tab.press(key) }
  expect turns(tab) == ["1", "", ""]
}

test "starting the ticker in the middle of a drag abandons the drag" {
  tab = open_page()
  point_in_room(tab, 340, 540)
  tab.pointer_down()
  point_in_room(tab, 500, 540)
  tab.press("s")
  expect place_of(tab, "Hat stand 1") == "translate(340 310)"
  tab.pointer_up()
  tab.press("s")
  expect place_of(tab, "Hat stand 1") == "translate(340 310)" and turns(tab) == ["1", "", ""]
}

test "S that's held a moment too long still starts the ticker" {
  tab = open_page()
  tab.key_down("s")
  tab.key_repeat("s")
  tab.key_up("s")
  expect tab.is_visible("Back to the rigging")
}

fn controls(tab: BrowserTab) -> List<Text> {
  tab.texts(css("#start, [aria-pressed=true], [aria-selected=true]")) + [place_of(tab, "Pulley")]
}

test "a key that's held does no more than a tap, unless it's an arrow that's moving a piece" {
  tab = open_page()
  is_rigging = each(true, false)
  arrows: List<Text> = ["left", "down", "right", "up"]
  letters = List.filled_by(26, at => "{Char('a' + u8(at))}")
  for key in letters + ["enter", "space", "escape"] + arrows {
    if tab.is_visible("Start the ticker") != is_rigging { tab.click(css("#start")) }
    tab.focus(handle("Pulley"))
    tab.key_down(key)
    tapped = controls(tab)
    tab.key_repeat(key)
    tab.key_up(key)
    expect (controls(tab) != tapped) == (is_rigging and arrows.has(key))
  }
}

test "Undo goes on while it's held" {
  tab = open_page()
  toggle(tab, ["Pulley", "Hat stand 2"])
  for key in ["ctrl", "z"] { tab.key_down(key) }
  tab.key_repeat("z")
  expect turns(tab) == ["1", "", ""]
}
