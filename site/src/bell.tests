// The lever's bell after a piece has given way, as it's seen on the page.
import test_tabs { BrowserTab, css }
import ./audience {
  choose_day, handle, notice_at_the_end, open_page, place_of, press_arrow, toggle,
}

with test_tabs

// Places the lever, threads the route and starts the ticker, hurried.
fn started(date: Int, right: Int, up: Int, route: [Str]) -> BrowserTab {
  tab = open_page()
  choose_day(tab, date)
  press_arrow(tab, "Lever", "right", right)
  press_arrow(tab, "Lever", "up", up)
  toggle(tab, route)
  for label in ["Hurry", "Start the ticker"] { tab.click(label) }
  tab
}

fn is_lever_level(tab: BrowserTab) -> Bool {
  tab.count(css(".scene [transform='rotate(0 56 10)']")) == 1
}

fn is_clerk_asleep(tab: BrowserTab) -> Bool { tab.texts(css(".scene .noise")).has("z z") }

test "tape that drops away from under the pan doesn't ring the bell" {
  tab = started(29, 42, 23, ["Pulley", "Hat stand 1", "Hat stand 2", "Drum 2"])
  expect place_of(tab, "Lever") == "translate(870 200)"
  _ = notice_at_the_end(tab)
  expect ["Hat stand 1", "Hat stand 2"].all(name => tab.count(handle(name)) == 0)
  expect is_lever_level(tab) and is_clerk_asleep(tab)
}

test "a notice tells of no bell if the falling tape never came near the pan" {
  tab = started(28, 31, 14, ["Clerk", "Lamp 2", "Ceiling fan 2", "Lamp 1", "Ceiling fan 1"])
  notice = notice_at_the_end(tab)
  expect notice[1].ends_with("17.2 seconds too soon.")
  expect notice[2..] == [
    "Ceiling fan 1 gave way under more than 5 yards.",
    "The rig had room for only 33 of the 49 yards wanted.",
  ]
  expect is_lever_level(tab)
}

test "tape that falls on the pan rings the bell, however high the lever is" {
  tab = started(28, 0, each(10, 0), ["Ceiling fan 3", "Clerk"])
  notice = notice_at_the_end(tab)
  expect not is_lever_level(tab) and not is_clerk_asleep(tab)
  expect ["22.7", "22.8", "22.9", "23.0", "23.1"].any(
    seconds => notice.has("The bell rang with {seconds} seconds of lunch to go.")
  )
}
