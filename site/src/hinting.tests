// Hints, as they're given on the page.
import test_tabs { BrowserTab, css, wait }
import ./audience { bill, choose_day, figures, handle, open_page, place_of, running_order, toggle }
import ./days { Day }
import ./patter { introduction }

with test_tabs

const mondays_pieces: List<Text> = ["Hat stand 1", "Pulley", "Hat stand 2"]
const as_found: List<Text> = ["translate(340 310)", "translate(560 110)", "translate(770 310)"]

fn places(tab: BrowserTab, names: [Text] = mondays_pieces) -> List<Text> {
  names.map(name => place_of(tab, name))
}

// The sentence has to be where a screen reader announces it, with no introduction beside it.
fn expect_sentence(tab: BrowserTab, sentence: Str) {
  expect tab.texts(css(".introduction")) == [sentence]
  expect tab.texts(css(".introduction [aria-live=polite]")) == [sentence]
}

// The live region has to be there before a hint is put in it.
fn expect_introduction(tab: BrowserTab, day: Day) {
  expect tab.texts(css(".introduction")) == [introduction(day)]
  expect tab.attribute(css(".introduction span"), "aria-live") == "polite"
}

test "three hints build Monday's house rig, which earns no star" {
  tab = open_page()
  expect_introduction(tab, :monday)
  for (name, yards) in [("Hat stand 1", 8), ("Pulley", 9), ("Hat stand 2", 13)] {
    tab.click("Hint")
    expect_sentence(tab, "The management has placed {name}.")
    expect bill(tab)[1] == "Room for {yards} yards"
  }

  expect tab.is_disabled("Hint") and tab.is_disabled("My rig")
  tab.click("Start the ticker")
  expect not tab.is_visible("Hint")
  wait(21s)
  expect tab.texts(css(".notice h2")) == ["Uninformed"]
  expect tab.is_visible("The management's rig earns no star.") and tab.count(css(".record")) == 0
}

test "two hints mend a rig that's too long, and it's still the player's own" {
  tab = open_page()
  toggle(tab, ["Hat stand 2", "Pulley"])
  tab.click("Hint")
  expect places(tab) == ["translate(300 310)", as_found[1], as_found[2]]
  expect running_order(tab) == ["Hat stand 1", "Hat stand 2", "Pulley"]
  expect tab.count(css(".tape-left.short")) == 1 and tab.is_disabled("Start the ticker")

  tab.click("Hint")
  expect places(tab) == ["translate(300 310)", "translate(560 80)", as_found[2]]
  expect running_order(tab) == mondays_pieces
  expect figures(tab) == ["3.1 of 4 yd", "4.3 of 7 yd", "3.8 of 4 yd"]

  tab.click("Start the ticker")
  wait(21s)
  expect tab.texts(css(".notice h2")) == ["Uninformed"]
  expect tab.texts(css(".record")) == ["★ 13 yd"]
}

test "one Undo takes back both the place and the turn of one hint" {
  tab = open_page()
  toggle(tab, ["Hat stand 2", "Pulley"])
  for label in ["Hint", "Hint", "Undo"] { tab.click(label) }
  expect places(tab) == ["translate(300 310)", as_found[1], as_found[2]]
  expect running_order(tab) == ["Hat stand 1", "Hat stand 2", "Pulley"]
  expect_introduction(tab, :monday)
}

test "a hint goes ahead of the player's pieces, and outlasts a reload as its sentence doesn't" {
  tab = open_page()
  choose_day(tab, 22)
  toggle(tab, ["Pulley 2", "Hat stand 2"])
  tab.click("Hint")
  expect_sentence(tab, "The management has placed Hat stand 1.")
  for _ in 0..2 {
    expect running_order(tab) == ["Hat stand 1", "Pulley 2", "Hat stand 2"]
    expect place_of(tab, "Hat stand 1") == "translate(300 310)"
    expect bill(tab)[1] == "Room for 15 yards"
    tab.reload()
  }

  expect_introduction(tab, :tuesday)
}

test "a hint leaves the rig that's put aside alone" {
  tab = open_page()
  toggle(tab, ["Hat stand 2"])
  tab.click("Reset")
  for _ in 0..each(1, 2, 3) { tab.click("Hint") }
  tab.click("My rig")
  expect running_order(tab) == ["Hat stand 1", "Hat stand 2"] and places(tab) == as_found
}

test "the lever is only moved" {
  tab = open_page()
  choose_day(tab, 24)
  tab.click("Show me a way")
  order = running_order(tab)
  expect tab.is_disabled("Hint")
  for _ in 0..10 { tab.press_in(handle("Lever"), "up") }
  tab.click("Hint")
  expect_sentence(tab, "The management has placed Lever.")
  expect place_of(tab, "Lever") == "translate(690 480)" and running_order(tab) == order
  expect tab.is_disabled("Hint")
}

test "a piece that's in its place is only threaded" {
  tab = open_page()
  choose_day(tab, 29)
  tab.click("Show me a way")
  order = running_order(tab)
  stood = places(tab, order + ["Lever"])
  toggle(tab, ["Drum 2"])
  expect bill(tab)[1] == "Room for 55 yards"

  tab.click("Hint")
  expect_sentence(tab, "The management has placed Drum 2.")
  expect running_order(tab) == order and order[5] == "Drum 2"
  expect places(tab, order + ["Lever"]) == stood and bill(tab)[1] == "Room for 70 yards"
}

test "a hint says which piece is in the way, and changes nothing until that's moved" {
  tab = open_page()
  for _ in 0..20 { tab.press_in(handle("Hat stand 1"), "right") }
  for _ in 0..38 { tab.press_in(handle("Hat stand 2"), "left") }
  expect place_of(tab, "Hat stand 2") == "translate(280 310)"
  saved = tab.stored(:local, "uninformed-broker")
  for _ in 0..2 {
    tab.click("Hint")
    expect_sentence(tab, "The management cannot place Hat stand 1 while Hat stand 2 is in the way.")
    expect tab.stored(:local, "uninformed-broker") == saved
  }

  tab.click("Undo")
  expect place_of(tab, "Hat stand 2") == "translate(290 310)"
  expect_introduction(tab, :monday)
  for _ in 0..7 { tab.press_in(handle("Hat stand 2"), "right") }
  tab.click("Hint")
  expect_sentence(tab, "The management has placed Hat stand 1.")
  expect places(tab) == ["translate(300 310)", as_found[1], "translate(360 310)"]
}
