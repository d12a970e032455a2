// Hints, as they're given on the page.
import random
import test_tabs { BrowserTab, css, wait }
import ./audience {
  bill, choose_day, expect_no_overlap, handle, mondays_house, open_page, picture, place_of,
  point_in_room, press_arrow, row_figures, running_order, store_all, stored_in, toggle, turns,
  windows,
}
import ./days { Day }
import ./patter { introduction }

with test_tabs

const mondays_pieces: List<Text> = ["Hat stand 1", "Pulley", "Hat stand 2"]
const as_found: List<Text> = ["translate(340 310)", "translate(560 110)", "translate(770 310)"]

fn places(tab: BrowserTab, names: [Text] = mondays_pieces) -> List<Text> {
  names.map(name => place_of(tab, name))
}

// The sentence has to be where a screen reader announces it, with no introduction beside it.
fn expect_sentence(tab: BrowserTab, sentence: Str) {
  expect tab.texts(css(".introduction")) == [sentence]
  expect tab.texts(css(".introduction [aria-live=polite]")) == [sentence]
}

// The live region has to be there before a hint is put in it.
fn expect_introduction(tab: BrowserTab, day: Day) {
  expect tab.texts(css(".introduction")) == [introduction(day)]
  expect tab.attribute(css(".introduction span"), "aria-live") == "polite"
}

test "three hints build Monday's house rig, which earns no star" {
  tab = open_page()
  expect_introduction(tab, :monday)
  for (name, yards) in [("Hat stand 1", 8), ("Pulley", 9), ("Hat stand 2", 13)] {
    tab.click("Hint")
    expect_sentence(tab, "The management has placed {name}.")
    expect bill(tab)[1] == "Room for {yards} yards"
  }

  expect tab.is_disabled("Hint") and tab.is_disabled("My rig")
  tab.click("Start the ticker")
  expect not tab.is_visible("Hint")
  wait(21s)
  expect tab.texts(css(".notice h2")) == ["Uninformed"]
  expect tab.is_visible("The management's rig earns no star.") and tab.count(css(".record")) == 0
}

test "two hints mend a rig that's too long, and it's still the player's own" {
  tab = open_page()
  toggle(tab, ["Hat stand 2", "Pulley"])
  tab.click("Hint")
  expect places(tab) == ["translate(300 310)", as_found[1], as_found[2]]
  expect running_order(tab) == ["Hat stand 1", "Hat stand 2", "Pulley"]
  expect tab.count(css(".tape-left.short")) == 1 and tab.is_disabled("Start the ticker")

  tab.click("Hint")
  expect places(tab) == ["translate(300 310)", "translate(560 80)", as_found[2]]
  expect running_order(tab) == mondays_pieces
  expect row_figures(tab) == ["3.1 of 4 yd", "4.3 of 7 yd", "3.8 of 4 yd"]

  tab.click("Start the ticker")
  wait(21s)
  expect tab.texts(css(".notice h2")) == ["Uninformed"]
  expect tab.texts(css(".record")) == ["★ 13 yd"]
}

test "one Undo takes back both the place and the turn of one hint" {
  tab = open_page()
  toggle(tab, ["Hat stand 2", "Pulley"])
  for label in ["Hint", "Hint", "Undo"] { tab.click(label) }
  expect places(tab) == ["translate(300 310)", as_found[1], as_found[2]]
  expect running_order(tab) == ["Hat stand 1", "Hat stand 2", "Pulley"]
  expect_introduction(tab, :monday)
}

test "a hint goes ahead of the player's pieces, and outlasts a reload as its sentence doesn't" {
  tab = open_page()
  choose_day(tab, 22)
  toggle(tab, ["Pulley 2", "Hat stand 2"])
  tab.click("Hint")
  expect_sentence(tab, "The management has placed Hat stand 1.")
  for _ in 0..2 {
    expect running_order(tab) == ["Hat stand 1", "Pulley 2", "Hat stand 2"]
    expect place_of(tab, "Hat stand 1") == "translate(300 310)"
    expect bill(tab)[1] == "Room for 15 yards"
    tab.reload()
  }

  expect_introduction(tab, :tuesday)
}

test "a hint leaves the rig that's put aside alone" {
  tab = open_page()
  toggle(tab, ["Hat stand 2"])
  tab.click("Reset")
  for _ in 0..each(1, 2, 3) { tab.click("Hint") }
  tab.click("My rig")
  expect running_order(tab) == ["Hat stand 1", "Hat stand 2"] and places(tab) == as_found
}

test "the lever is only moved" {
  tab = open_page()
  choose_day(tab, 24)
  tab.click("Show me a way")
  order = running_order(tab)
  expect tab.is_disabled("Hint")
  press_arrow(tab, "Lever", "up", 10)
  tab.click("Hint")
  expect_sentence(tab, "The management has placed Lever.")
  expect place_of(tab, "Lever") == "translate(690 480)" and running_order(tab) == order
  expect tab.is_disabled("Hint")
}

test "a piece that's in its place is only threaded" {
  tab = open_page()
  choose_day(tab, 29)
  tab.click("Show me a way")
  order = running_order(tab)
  stood = places(tab, order + ["Lever"])
  toggle(tab, ["Drum 2"])
  expect bill(tab)[1] == "Room for 55 yards"

  tab.click("Hint")
  expect_sentence(tab, "The management has placed Drum 2.")
  expect running_order(tab) == order and order[5] == "Drum 2"
  expect places(tab, order + ["Lever"]) == stood and bill(tab)[1] == "Room for 70 yards"
}

test "a hint says which piece is in the way, and changes nothing until that's moved" {
  tab = open_page()
  press_arrow(tab, "Hat stand 1", "right", 20)
  press_arrow(tab, "Hat stand 2", "left", 38)
  expect place_of(tab, "Hat stand 2") == "translate(280 310)"
  saved = stored_in(tab)
  for _ in 0..2 {
    tab.click("Hint")
    expect_sentence(tab, "The management cannot place Hat stand 1 while Hat stand 2 is in the way.")
    expect stored_in(tab) == saved
  }

  tab.click("Undo")
  expect place_of(tab, "Hat stand 2") == "translate(290 310)"
  expect_introduction(tab, :monday)
  press_arrow(tab, "Hat stand 2", "right", 7)
  tab.click("Hint")
  expect_sentence(tab, "The management has placed Hat stand 1.")
  expect places(tab) == ["translate(300 310)", as_found[1], "translate(360 310)"]
}

const first_sentence = "The management has placed Hat stand 1."

test "the sentence doesn't return with the hinted rig, the day or the rigging" {
  (tab, other) = (open_page(), open_page())
  tab.click("Hint")
  match each(0..5) {
    0 => toggle(tab, ["Pulley", "Pulley"])
    1 => toggle(other, ["Pulley", "Pulley"])
    2 => for label in ["Reset", "Undo"] { tab.click(label) }
    3 => for date in [22, 21] { choose_day(tab, date) }
    else => for _ in 0..2 { tab.click(css("#start")) }
  }

  expect place_of(tab, "Hat stand 1") == "translate(300 310)" and turns(tab) == ["1", "", ""]
  expect_introduction(tab, :monday)
}

test "the sentence stays through whatever leaves the rig, the day and the ticker alone" {
  (tab, other) = (open_page(), open_page())
  toggle(tab, ["Hat stand 2", "Pulley"])
  tab.click("Hint")

  // The tape is too short to start on, and a hat stand can't be raised.
  tab.press("s")
  tab.press_in(handle("Hat stand 1"), "up")
  tab.click("Hurry")
  choose_day(tab, 21)
  choose_day(other, 22)
  other.click("Hint")
  expect_sentence(tab, first_sentence)
}

test "a drag brings back the introduction, unless it's abandoned" {
  tab = open_page()
  tab.click("Hint")
  point_in_room(tab, 560, 110)
  tab.pointer_down()
  expect_sentence(tab, first_sentence)
  point_in_room(tab, 560, 210)
  expect_introduction(tab, :monday)

  is_abandoned = each(true, false)
  if is_abandoned { tab.press("escape") }
  tab.pointer_up()
  if is_abandoned {
    expect_sentence(tab, first_sentence)
  } else {
    expect_introduction(tab, :monday)
  }
}

test "a tab that slept through another's change drops its hint, and doesn't say that it gave one" {
  tab = open_page()
  elsewhere = test_tabs.open_tab("/", browser: "elsewhere")
  elsewhere.click(each("Hint", "Show me a way"))
  missed = stored_in(elsewhere)
  store_all(tab, missed, is_heard: false)

  tab.click("Hint")
  expect stored_in(tab) == missed and tab.is_disabled("Undo")
  expect places(tab) == places(elsewhere) and turns(tab) == turns(elsewhere)
  expect_introduction(tab, :monday)
}

test "the keys go on working when the last hint disables the button that has the focus" {
  tab = open_page()

  // Asking for a box runs this in Chromium, which has its own ways with a disabled button.
  expect tab.bounding_box("Hint").width > 0.0
  tab.focus("Hint")
  for _ in 0..3 { tab.press("enter") }
  expect tab.is_disabled("Hint")
  tab.press("ctrl+z")
  expect turns(tab) == ["1", "2", ""] and tab.is_enabled("Hint")
}

// Hints come up more often than the rest, so that some runs get as far as the house's rig.
type Step = hint | two_hints | thread | move | undo | reset

test "in two tabs, a hint shows in both, and its sentence only where it was the last change" {
  set_time_limit(120s)
  pages = [open_page(), open_page()]
  var rig = picture(pages[0]), said: (Int, Text)? = none

  // Opening a tab is what's slow, so this takes a few long walks, and not many short ones.
  var dice = random.new(each(1, 2, 3, 4, 5, 6, 7, 8))
  for _ in 0..50 {
    (seat, step) = (dice.below(2), Step.all[dice.below(Step.all.size)])
    tab = pages[seat]
    match step {
      :hint | :two_hints => for _ in 0..(if step == :hint { 1 } else { 2 }) {
        next =
          List.filled_by(3, at => at).first_where(at => rig[at] != mondays_house[at]) else break
        for label in ["Hint", "Undo"] { tab.click(label) }
        expect picture(tab) == rig

        tab.click("Hint")
        hinted = picture(tab)
        for at in 0..3 {
          expect if at == next {
            hinted[at] == mondays_house[at]
          } else {
            hinted[at].0 == rig[at].0
          }
        }

        rig = hinted
        said = (seat, "The management has placed {mondays_pieces[next]}.")
      }
      :thread => toggle(tab, ["Hat stand 2"])
      :move => tab.press_in(handle("Pulley"), "down")
      :undo => tab.press("ctrl+z")
      :reset => tab.click("Reset")
    }

    if picture(tab) != rig { said = none }
    rig = picture(tab)
    expect picture(pages[1 - seat]) == rig
    for at, page in pages {
      expect page.is_disabled("Hint") == (rig == mondays_house)
      if said is some((hinter, sentence)) and hinter == at {
        expect_sentence(page, sentence)
      } else {
        expect_introduction(page, :monday)
      }
    }
  }
}

// Leaves all ten of Black Tuesday's rows threaded, under a short sentence or the longest.
fn hint_on_black_tuesday(tab: BrowserTab, is_blocked: Bool) {
  choose_day(tab, 29)
  tab.click("Show me a way")
  if is_blocked {
    press_arrow(tab, "Ceiling fan 1", "up", 13)
    press_arrow(tab, "Ceiling fan 2", "left", 33)
  } else {
    toggle(tab, ["Drum 2"])
  }

  tab.click("Hint")
  expect_sentence(
    tab,
    if is_blocked {
      "The management cannot place Ceiling fan 1 while Ceiling fan 2 is in the way."
    } else {
      "The management has placed Drum 2."
    },
  )
}

test "in any window, the sentence, all ten rows and all the buttons fit" {
  set_time_limit(120s)
  tab = open_page()
  hint_on_black_tuesday(tab, each(false, true))
  for (width, height) in windows {
    tab.resize(width, height)
    expect not tab.overflows_horizontally(css("html, .introduction, .order, .tools, .tools *"))

    parts = tab.bounding_boxes(css(".introduction, .order li, .tools button"))
    expect parts.size == 1 + 10 + 7
    expect_no_overlap(parts)
    (order, last_row) = (tab.bounding_box(css(".order")), parts[10])
    expect last_row.y + last_row.height <= order.y + order.height

    // Beside the stage they need no scrolling, and under it they're on the screen together.
    top = if width > 960 {
      tab.bounding_box(css("html")).y
    } else {
      parts.map(part => part.y).min() else 0.0
    }

    expect parts.all(part => part.y + part.height - top <= F64(height))
  }
}
