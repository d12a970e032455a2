// The rigger's five buttons stay under the finger.
import test_tabs { BrowserTab, css, open_blank_tab, wait }
import ./audience { choose_day, handle, open_page, phone, running_order, toggle, turns, windows }

with test_tabs

fn open_phone() -> BrowserTab {
  tab = open_blank_tab()
  tab.add_touch_screen()
  tab.resize(phone.0, phone.1)
  tab.visit("/")
  tab.set_frame_rate(5)
  tab
}

// Taps one spot of the screen, which at first is `down` of the way down a button.
fn keep_tapping(tab: BrowserTab, label: Str, down: F64, taps: Int) {
  tab.focus(label)
  button = tab.bounding_box(label)
  (x, y) = (button.x + button.width / 2.0, button.y + button.height * down)
  for _ in 0..taps {
    page = tab.bounding_box(css("html"))
    tab.finger_down(css("html"), x - page.x, y - page.y)
    tab.finger_up()

    // The page drops a quicker tap if another button has come under it.
    wait(600ms)
  }
}

test "four taps on one spot of Undo take back four changes" {
  set_time_limit(120s)
  tab = open_phone()
  for name in ["Pulley", "Hat stand 2", "Hat stand 2", "Pulley"] { tab.tap(handle(name)) }
  keep_tapping(tab, "Undo", each(0.1, 0.5, 0.9), 4)
  expect turns(tab) == ["1", "", ""] and tab.is_disabled("My rig") and tab.is_disabled("Undo")
}

test "eleven taps on one spot of Hint build Black Tuesday's house rig" {
  set_time_limit(120s)
  tab = open_phone()
  choose_day(tab, 29)
  keep_tapping(tab, "Hint", each(0.1, 0.5, 0.9), 11)
  expect running_order(tab).size == 10 and tab.is_disabled("Hint")
}

// Between them these add and remove rows, marks, the instructions, a sentence and a warning.
const presses: List<Text> = [
  "Undo", "Hint", "Hint", "Hint", "Hint", "Show me a way", "My rig", "Reset", "Undo",
  "Show me a way", "Undo", "Reset",
]

test "in any window, however it's scrolled, no press moves any of the buttons" {
  set_time_limit(120s)

  // The tablet is tall enough to show the buttons with the page's foot.
  (width, height) = each(windows + [(844, 390), (820, 1180)])
  tab = open_page()
  tab.resize(width, height)
  choose_day(tab, each(21, 29))
  buttons = css(".tools button")

  // The buttons are at the foot of the window, and then as near to its top as the page allows.
  for is_at_top in [false, true] {
    tab.click("Show me a way")
    toggle(tab, ["Pulley"])
    tools = tab.bounding_box(css(".tools"))
    wanted = if is_at_top { 0.0 } else { F64(height) - tools.height - 1.0 }
    tab.scroll_by(css("html"), 0.0, (tools.y - wanted).floor())
    wait(600ms)

    places = tab.bounding_boxes(buttons)
    for label in presses {
      if tab.is_disabled(label) { continue }
      tab.click(label)
      expect tab.bounding_boxes(buttons) == places
    }
  }
}

// A window this narrow stands for a phone with large type.
test "a boast that takes two lines moves no button" {
  tab = open_page()
  tab.resize(200, 900)
  choose_day(tab, 23)
  (places, one_line) = (tab.bounding_boxes(css(".tools button")), tab.bounding_box(css(".boast")))
  tab.click("Show me a way")
  expect tab.bounding_box(css(".boast")).height > one_line.height
  expect tab.bounding_boxes(css(".tools button")) == places
}
