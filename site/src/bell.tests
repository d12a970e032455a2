// The lever's bell after a piece has given way, as it's seen on the page.
import test_tabs { BrowserTab, becomes_true, css }
import ./audience { choose_day, handle, open_page, place_of, toggle }

with test_tabs

fn rigged(date: Int, right: Int, up: Int, route: [Str]) -> BrowserTab {
  tab = open_page()
  choose_day(tab, date)
  for _ in 0..right { tab.press_in(handle("Lever"), "right") }
  for _ in 0..up { tab.press_in(handle("Lever"), "up") }
  toggle(tab, route)
  tab
}

// Plays the act, and returns what the notice says.
fn notice_of(tab: BrowserTab) -> List<Text> {
  for label in ["Hurry", "Start the ticker"] { tab.click(label) }
  expect becomes_true(40s, () => tab.count(css(".notice")) == 1)
  tab.texts(css(".notice p"))
}

fn is_lever_level(tab: BrowserTab) -> Bool {
  tab.count(css(".scene [transform='rotate(0 56 10)']")) == 1
}

fn is_clerk_asleep(tab: BrowserTab) -> Bool { tab.texts(css(".scene .noise")).has("z z") }

test "tape that drops away from under the pan doesn't ring the bell" {
  tab = rigged(29, 42, 23, ["Pulley", "Hat stand 1", "Hat stand 2", "Drum 2"])
  expect place_of(tab, "Lever") == "translate(870 200)"
  _ = notice_of(tab)
  expect ["Hat stand 1", "Hat stand 2"].all(name => tab.count(handle(name)) == 0)
  expect is_lever_level(tab) and is_clerk_asleep(tab)
}

test "a notice tells of no bell if the falling tape never came near the pan" {
  tab = rigged(28, 31, 14, ["Clerk", "Lamp 2", "Ceiling fan 2", "Lamp 1", "Ceiling fan 1"])
  notice = notice_of(tab)
  expect notice[0].ends_with("17.2 seconds too soon.")
  expect notice[1..] == [
    "Ceiling fan 1 gave way under more than 5 yards.",
    "The rig had room for only 33 of the 49 yards wanted.",
  ]
  expect is_lever_level(tab)
}

test "tape that falls on the pan rings the bell, however high the lever is" {
  tab = rigged(28, 0, each(10, 0), ["Ceiling fan 3", "Clerk"])
  notice = notice_of(tab)
  expect not is_lever_level(tab) and not is_clerk_asleep(tab)
  expect ["22.7", "22.8", "22.9", "23.0", "23.1"].any(
    seconds => notice.has("The bell rang with {seconds} seconds of lunch to go.")
  )
}
