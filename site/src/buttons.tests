// The rigger's five buttons stay under the finger.
import test_tabs { BrowserTab, css, open_blank_tab, wait }
import ./audience { choose_day, handle, running_order, turns }

with test_tabs

fn open_phone() -> BrowserTab {
  tab = open_blank_tab()
  tab.add_touch_screen()
  tab.resize(390, 844)
  tab.visit("/")
  tab.set_frame_rate(5)
  tab
}

// Taps one spot of the screen, which at first is `down` of the way down a button.
fn keep_tapping(tab: BrowserTab, label: Str, down: F64, taps: Int) {
  tab.focus(label)
  button = tab.bounding_box(label)
  (x, y) = (button.x + button.width / 2.0, button.y + button.height * down)
  for _ in 0..taps {
    page = tab.bounding_box(css("html"))
    tab.finger_down(css("html"), x - page.x, y - page.y)
    tab.finger_up()

    // The page drops a quicker tap if another button has come under it.
    wait(600ms)
  }
}

test "four taps on one spot of Undo take back four changes" {
  set_time_limit(120s)
  tab = open_phone()
  for name in ["Pulley", "Hat stand 2", "Hat stand 2", "Pulley"] { tab.tap(handle(name)) }
  keep_tapping(tab, "Undo", each(0.1, 0.5, 0.9), 4)
  expect turns(tab) == ["1", "", ""] and tab.is_disabled("My rig") and tab.is_disabled("Undo")
}

test "eleven taps on one spot of Hint build Black Tuesday's house rig" {
  set_time_limit(120s)
  tab = open_phone()
  choose_day(tab, 29)
  keep_tapping(tab, "Hint", each(0.1, 0.5, 0.9), 11)
  expect running_order(tab).size == 10 and tab.is_disabled("Hint")
}
