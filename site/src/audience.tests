// Helpers for tests that use the page.
import test_tabs { BoundingBox, BrowserTab, becomes_true, css, open_tab }
import ./days { Day }

// Points at a spot in the room, in the picture's own units.
pub fn point_in_room(tab: BrowserTab, x: F64, y: F64) { tab.point_at(css(".scene"), x, y) }

pub fn place_of(tab: BrowserTab, name: Str) -> Text {
  tab.attribute(handle(name), "transform") else panic("{name} isn't on the stage")
}

// Returns the number on each piece's hook, which is blank for one that isn't threaded.
pub fn turns(tab: BrowserTab) -> List<Text> { tab.texts(css(".handle")) }

// The rig on stage, as each piece's place and the number on its hook.
pub type Picture = List<(Text, Text)>

pub fn picture(tab: BrowserTab) -> Picture {
  numbers = turns(tab)
  List.filled_by(numbers.size, at => {
    // The handles are the last things in the scene.
    piece = css(".handle:nth-last-child({numbers.size - at})")
    (tab.attribute(piece, "transform") else panic("a piece has no place"), numbers[at])
  })
}

pub const mondays_house: Picture = [
  ("translate(300 310)", "1"), ("translate(560 80)", "2"), ("translate(810 310)", "3"),
]

pub fn running_order(tab: BrowserTab) -> List<Text> { tab.texts(css(".stop span")) }

// Returns each row's load, mark and winding.
pub fn row_figures(tab: BrowserTab) -> List<Text> { tab.texts(css(".stop small")) }

// Returns the bill's boast or warning, and its yards.
pub fn bill(tab: BrowserTab) -> List<Text> { tab.texts(css(".boast, .billing strong")) }

// Waits for the act to end, and returns the notice's heading and then its sentences.
pub fn notice_at_the_end(tab: BrowserTab) -> List<Text> {
  expect becomes_true(40s, () => tab.count(css(".notice")) == 1)
  tab.texts(css(".notice :is(h2, p)"))
}

// Few frames make for quick tests, and the act is the same at any rate.
pub fn open_page() -> BrowserTab {
  tab = open_tab("/")
  tab.set_frame_rate(5)
  tab
}

pub fn choose_day(tab: BrowserTab, date: Int) { tab.click(css(".tickets b", text: "Oct. {date}")) }

pub fn toggle(tab: BrowserTab, names: [Str]) {
  for name in names { tab.press_in(handle(name), "enter") }
}

pub fn press_arrow(tab: BrowserTab, name: Str, arrow: Str, presses: Int) {
  for _ in 0..presses { tab.press_in(handle(name), arrow) }
}

pub fn handle(name: Str) -> Text { css(".handle[aria-label='{name}']") }

// Things that a player can do on Monday or Tuesday, both of which have a Hat stand 2.
pub type Deed = thread | move | show_a_way | reset | my_rig | undo | turn_day

pub fn alter(tab: BrowserTab, deed: Deed) {
  match deed {
    :thread => toggle(tab, ["Hat stand 2"])
    :move => tab.press_in(handle("Hat stand 2"), "left")
    :show_a_way => tab.click("Show me a way")
    :reset => tab.click("Reset")
    :my_rig => if tab.is_enabled("My rig") { tab.click("My rig") }
    :undo => tab.press("ctrl+z")
    :turn_day => choose_day(tab, if turns(tab).size == 3 { 22 } else { 21 })
  }
}

pub fn expect_no_overlap(boxes: [BoundingBox]) {
  for at, box in boxes { expect not boxes[..at].any(other => other.overlaps(box)) }
}

pub const phone = (390, 844)

// Desktops and phones, among them the narrowest window that each of the poster's layouts is used
// in.
pub const windows: List<(Int, Int)> = [
  (1920, 1080),
  (1440, 900),
  (1366, 650),
  (1181, 760),
  (961, 700),
  (641, 900),
  phone,
  (390, 800),
  (320, 640),
]

// All that a browser has stored for the page, by key.
pub type Stored = Map<Text, Text>

// The keys are spelled out apart from the page's own, so that a change to those fails the tests.
pub const old_save_key = "uninformed-broker"
pub const last_day_key = "uninformed-broker/last-day"
pub fn rigs_key(day: Day) -> Text { "uninformed-broker/{day.name}/rigs" }
pub fn record_key(day: Day) -> Text { "uninformed-broker/{day.name}/record" }

pub fn stored_in(tab: BrowserTab) -> Stored {
  Map.of(
    tab.stored_keys(:local),
    key => (key, tab.stored(:local, key) else panic("{key} has gone")),
  )
}

pub fn store_all(tab: BrowserTab, stored: Stored, is_heard: Bool = true) {
  for key, text in stored { tab.store(:local, key, text, is_heard: is_heard) }
}

// Opens the page in a browser of its own, which has this stored.
pub fn open_on(stored: Stored, browser: Str) -> BrowserTab {
  tab = test_tabs.open_blank_tab(browser: browser)
  store_all(tab, stored)
  tab.visit("/")
  tab.set_frame_rate(5)
  tab
}
