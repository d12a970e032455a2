// These hold the page itself to the rules in SPEC.md.
import test_tabs { BrowserTab, css, open_tab, wait }
import ./audience { choose_day, handle, open_page, press_arrow, toggle }

with test_tabs

test "the morning's prices are on the tape, and the red one is printed once the ticker starts" {
  tab = open_tab("/")
  expect tab.count(css(".strip")) == 9 and tab.count(css(".fatal")) == 0
  tab.click("Start the ticker")
  wait(2s)
  expect tab.count(css(".strip")) == 11
  expect tab.texts(css(".fatal text")) == ["NY.CENTRAL 43"]

  // He has the fifth yard in his hand, and what he reads is what's printed there.
  expect tab.texts(css(".reading li")) == tab.texts(css(".tape text"))[1..5]
}

// Returns the verdict, and the shape of each yard of tape once the act is over.
fn aftermath(tab: BrowserTab) -> List<Text> {
  tab.click("Start the ticker")
  wait(22s)
  shapes = List.filled_by(tab.count(css(".strip")), at => shape_of(tab, "#yard-{at}"))
  verdict = tab.texts(css(".notice p"))
  tab.click("Rig it again")
  verdict + shapes
}

fn shape_of(tab: BrowserTab, selector: Str) -> Text {
  tab.attribute(css(selector), "d") else panic("{selector} has no shape")
}

test "a rig collapses in just the same way at any frame rate, hurried or not" {
  set_time_limit(120s)
  tab = open_page()
  choose_day(tab, 24)
  toggle(tab, ["Hat stand 1", "Ceiling fan 1", "Ceiling fan 2", "Hat stand 2"])
  first = aftermath(tab)
  expect first[1] == "Ceiling fan 2 gave way under more than 5 yards."

  tab.set_frame_rate(23)
  expect aftermath(tab) == first
  tab.press("h")
  expect aftermath(tab) == first
}

test "lunch waits while the tab is hidden" {
  tab = open_page()
  tab.click("Start the ticker")
  wait(2500ms)
  tab.hide()
  wait(1m)
  tab.show()
  wait(1s)
  expect tab.texts(css("h3 small"))[0] == "13 s to go"
}

test "a hook's ring shows the weight on it, and warns before it gives way" {
  tab = open_page()

  // The hat stand can bear 4 yards. It's estimated at half of 8.22, and begins with half of 5.98.
  expect tab.attribute(css(".gauge"), "stroke-dasharray") == "102 100"
  expect tab.count(css(".strained")) == 1
  tab.click("Start the ticker")
  expect tab.attribute(css(".gauge"), "stroke-dasharray") == "74 100"
  expect tab.count(css(".strained")) == 0
  tab.click("Back to the rigging")

  // A loop from the ceiling is too much for it.
  toggle(tab, ["Hat stand 1", "Pulley", "Hat stand 1"])
  press_arrow(tab, "Pulley", "left", 12)
  tab.click("Start the ticker")
  expect test_tabs.becomes_true(10s, () => tab.count(css(".strained")) == 1)
  wait(1s)
  expect tab.count(handle("Hat stand 1")) == 0
}

test "a lamp's loop is only dotted in if there's a loop before it" {
  tab = open_page()
  choose_day(tab, 25)
  toggle(tab, ["Lamp 1", "Lamp 2"])
  expect tab.count(css(".to-come")) == 0
  tab.click("Reset")
  toggle(tab, ["Ceiling fan", "Lamp 2", "Lamp 1"])
  expect tab.count(css(".to-come")) == 3
}

test "the poster fits a phone" {
  tab = open_page()
  tab.resize(360, 740)
  choose_day(tab, 29)
  tab.click("Show me a way")
  expect not tab.overflows_horizontally(css("html"))
}

test "nothing breaks under random clicks" {
  set_time_limit(120s)
  open_page().run_random_steps(80)
}
