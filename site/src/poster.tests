import test_tabs { BrowserTab, css, wait }
import ./audience {
  bill, choose_day, expect_no_overlap, handle, notice_at_the_end, open_page, phone, press_arrow,
  row_figures, toggle, turns, windows,
}
import ./staging { played_out }

with test_tabs

test "the bill counts whole yards, and asks for all that's printed during lunch" {
  tab = open_page()
  toggle(tab, ["Hat stand 1"])
  expect tab.texts(css(".billing strong")) == ["Room for 5 yards"]  // It's 5.76 across the room.
  tab.click("Start the ticker")
  expect tab.texts(css(".billing strong")) == ["5 yards suspended"]
  expect tab.texts(css(".wanted b")) == ["12 are wanted"]  // That's 27 inches for 16 seconds.
  choose_day(tab, 29)
  expect tab.texts(css(".wanted b")) == ["65 are wanted"]  // That's 78 inches for 30 seconds.
}

test "a loss says when he heard" {
  tab = open_page()
  toggle(tab, ["Hat stand 1"])
  tab.click("Start the ticker")
  wait(13s)

  // The news takes 7.68 seconds of the 16, and each course takes 3.2.
  expect tab.texts(css(".notice h2")) == ["Informed"]
  expect tab.texts(css(".notice p")) == [
    "NY.CENTRAL 43 reached him during the chop, 8.4 seconds too soon.",
    "The rig had room for only 5 of the 12 yards wanted.",
  ]
  tab.click("Rig it again")
  expect tab.count(css(".notice")) == 0 and tab.count(css(".fatal")) == 0
}

test "a win keeps its billing after everything has come down, and leads to the next day" {
  tab = open_page()
  toggle(tab, ["Pulley", "Hat stand 2"])
  tab.click("Start the ticker")
  wait(21s)
  expect tab.texts(css(".notice h2")) == ["Uninformed"]
  expect tab.texts(css(".billing strong")) == ["12 yards suspended"]
  tab.click("On to Tuesday")
  expect turns(tab).size == 5 and tab.is_visible("Start the ticker")
}

const finished = "He finished his coffee. NY.CENTRAL 43 arrived afterward, with the furniture."

test "the house's rig earns no star, even if another tab alters it during lunch" {
  (tab, other) = (open_page(), open_page())
  for label in ["Show me a way", "Start the ticker"] { tab.click(label) }
  wait(2s)
  if each(false, true) { other.press_in(handle("Pulley"), "down") }
  wait(19s)
  expect tab.texts(css(".notice h2")) == ["Uninformed"]
  expect tab.texts(css(".billing strong")) == ["12 yards suspended"]
  expect tab.texts(css(".notice p")) == [finished, "The management's rig earns no star."]
  expect tab.is_visible("On to Tuesday") and tab.count(css(".record")) == 0
}

test "one nudge to the house's rig earns the star, even if another tab undoes it during lunch" {
  (tab, other) = (open_page(), open_page())
  tab.click("Show me a way")
  tab.press_in(handle("Pulley"), "down")
  tab.click("Start the ticker")
  wait(2s)
  if each(false, true) { other.click("Show me a way") }
  wait(19s)
  expect tab.texts(css(".notice h2")) == ["Uninformed"]
    and tab.texts(css(".notice p")) == [finished]
  expect tab.texts(css(".record")) == ["★ 12 yd"]
}

test "the bill follows each change to the rig, whether by a key, Undo, a button or another tab" {
  (tab, other) = (open_page(), open_page())
  expect bill(tab) == ["Hat stand 1 is overloaded", "Room for 8 yards"]
  toggle(tab, ["Pulley"])
  expect bill(tab) == ["Positively, and in full view,", "Room for 9 yards"]
  toggle(other, ["Hat stand 2"])
  expect bill(tab) == ["Positively, and in full view,", "Room for 13 yards"]

  for label in ["Undo", "My rig"] {
    tab.click("Reset")
    expect bill(tab) == ["Hat stand 1 is overloaded", "Room for 8 yards"]
    tab.click(label)
    expect bill(tab) == ["Positively, and in full view,", "Room for 13 yards"]
  }
}

test "a warning doesn't keep the ticker from starting, and then the bill is of the real tape" {
  tab = open_page()
  choose_day(tab, 29)
  tab.click("Show me a way")
  expect bill(tab) == ["2 pieces are doubtful", "Room for 70 yards"]
  expect tab.texts(css(".billing [aria-live]")) == ["2 pieces are doubtful"]
  tab.click("Start the ticker")
  expect bill(tab) == ["Against the advice of his bankers,", "25 yards suspended"]
  tab.click("Back to the rigging")
  expect bill(tab) == ["2 pieces are doubtful", "Room for 70 yards"]
}

test "the bill names or counts the overloaded, and tells of the doubtful only if there are none" {
  tab = open_page()
  choose_day(tab, 29)
  tab.click("Show me a way")

  // Lamp 1 stays doubtful throughout.
  press_arrow(tab, "Hat stand 2", "right", 3)
  expect bill(tab)[0] == "Hat stand 2 is overloaded"
  press_arrow(tab, "Lamp 2", "left", 3)
  expect bill(tab)[0] == "2 pieces are overloaded"
  tab.click("Show me a way")
  toggle(tab, ["Lamp 2"])
  expect bill(tab)[0] == "Lamp 1 is doubtful"
}

test "a loss is given its mishap and then its room, by the rig that the act began with" {
  (tab, other) = (open_page(), open_page())
  tab.click("Start the ticker")
  wait(2s)
  if each(false, true) { toggle(other, ["Pulley"]) }
  expect notice_at_the_end(tab) == [
    "Informed",
    "NY.CENTRAL 43 reached him during the pie, 6.4 seconds too soon.",
    "Hat stand 1 gave way under more than 4 yards.",
    "The rig had room for only 8 of the 12 yards wanted.",
  ]
  expect bill(tab) == ["A modest exhibition of", "7 yards suspended"]
}

test "a win is given no cause, and its record is what was suspended and not the room" {
  tab = open_page()
  toggle(tab, ["Pulley", "Hat stand 2"])
  expect bill(tab)[1] == "Room for 13 yards"
  tab.click("Start the ticker")
  expect notice_at_the_end(tab) == ["Uninformed", finished]
  expect tab.texts(css(".record")) == ["★ 12 yd"]
}

test "with just the room that's wanted and no mishap, the tape was too slow" {
  tab = open_page()
  toggle(tab, ["Pulley", "Hat stand 2"])
  press_arrow(tab, "Pulley", "down", 10)
  expect bill(tab)[1] == "Room for 12 yards"
  tab.click("Start the ticker")
  expect notice_at_the_end(tab) == [
    "Informed",
    "NY.CENTRAL 43 reached him during the coffee, 0.3 seconds too soon.",
    "There was room enough, but the tape was too slow to fill it.",
  ]
  expect bill(tab)[1] == "11 yards suspended"
}

test "the lever's place doesn't change the estimate, and its bell is told of if it rang" {
  tab = open_page()
  choose_day(tab, 24)
  tab.click("Show me a way")
  (key, presses) = each(("up", 10), ("right", 15))
  press_arrow(tab, "Lever", key, presses)
  expect bill(tab)[1] == "Room for 36 yards"
  expect tab.texts(css(".stop small")).last() == "2.7 of 5 yd winds 6.0"

  for label in ["Start the ticker", "Hurry"] { tab.click(label) }
  if key == "up" {
    expect notice_at_the_end(tab) == [
      "Informed",
      "GEN.MOTORS 12¼ reached him during the coffee, 1.5 seconds too soon.",
      "The clerk was woken too early, and came unwound.",
      "The bell rang with 11.3 seconds of lunch to go.",
    ]
  } else {
    expect notice_at_the_end(tab)[2..] == ["The clerk slept through it."]
  }
}

test "Friday's fan can't bear the loops of two lamps, as its row and the bill foretell" {
  tab = open_page()
  choose_day(tab, 25)
  toggle(tab, ["Ceiling fan", "Lamp 2", "Lamp 1"])
  expect row_figures(tab) == ["6.0 of 5 yd overloaded", "5.7 of 6 yd doubtful", "5.4 of 6 yd"]
  expect bill(tab) == ["Ceiling fan is overloaded", "Room for 22 yards"]
  tab.click("Start the ticker")
  expect notice_at_the_end(tab)[1].ends_with("during the soup, 15.9 seconds too soon.")
  expect bill(tab)[1] == "13 yards suspended"
}

test "a win has the boast for its yards, and leads on to the next day unless it's the last" {
  set_time_limit(120s)
  (date, boast, button) = each<(Int, Text, Text?)>(
    (22, "Without the aid of a net,", "On to Wednesday"),
    (25, "Never before attempted indoors,", "On to Black Monday"),
    (28, "The nervous are asked to withdraw:", "On to Black Tuesday"),
    (29, "In defiance of Nature and the Exchange,", none),
  )
  tab = open_page()
  choose_day(tab, date)
  for label in ["Show me a way", "Hurry", "Start the ticker"] { tab.click(label) }
  notice = notice_at_the_end(tab)
  expect notice[0] == "Uninformed" and bill(tab)[0] == boast
  expect tab.texts(css(".notice button")).first() == button
  expect (notice.last() == "This concludes the engagement, and the nineteen-twenties.")
    == (button is none)
}

test "Black Tuesday's doubtful lamps outlast lunch" {
  set_time_limit(120s)
  tab = open_page()
  choose_day(tab, 29)
  for label in ["Show me a way", "Start the ticker", "Hurry"] { tab.click(label) }
  expect notice_at_the_end(tab)[0] == "Uninformed" and bill(tab)[1] == "68 yards suspended"

  act = played_out(:black_tuesday, house_rig(:black_tuesday))
  expect act.machine.props.all(prop => prop.fell_at is none)
}

// Each has to be on the screen whole, and clear of the others.
fn expect_in_view(tab: BrowserTab, window: (Int, Int), selectors: [Str]) {
  boxes = selectors.map(selector => tab.bounding_box(css(selector)))
  expect_no_overlap(boxes)
  for box in boxes {
    expect 0.0 <= box.x < box.x + box.width <= F64(window.0)
    expect 0.0 <= box.y < box.y + box.height <= F64(window.1)
  }
}

test "on a phone, the warning, the room and then the last price are in view with the stage" {
  set_time_limit(120s)
  tab = open_page()
  tab.resize(phone.0, phone.1)
  expect_in_view(tab, phone, [".masthead", ".stage", ".caution", ".billing strong", "#start"])
  expect tab.count(css(".last-price")) == 0

  tab.click("Start the ticker")
  for _ in 0..15 {
    price = tab.texts(css(".last-price b"))
    expect price == tab.texts(css(".reading li:last-child"))
    expect (tab.count(css(".last-price .ruinous")) == 1) == (price == ["NY.CENTRAL 43"])
    expect_in_view(tab, phone, [".masthead", ".stage", ".last-price b", ".billing"])
    wait(1s)
  }

  expect tab.texts(css(".last-price .ruinous")) == ["NY.CENTRAL 43"]
  expect_in_view(tab, phone, [".masthead", ".stage", ".last-price", ".notice"])
}

fn is_within(tab: BrowserTab, parts: Str, whole: Str) -> Bool {
  frame = tab.bounding_box(css(whole))
  tab.bounding_boxes(css(parts)).all(box => {
    frame.x <= box.x < box.x + box.width <= frame.x + frame.width
      and frame.y <= box.y < box.y + box.height <= frame.y + frame.height
  })
}

test "in any window, a loss's notice shows whole, and clear of the bill, the price and his face" {
  set_time_limit(120s)
  tab = open_page()
  (date, causes) = each((21, 2), (24, 2), (24, 3))
  if date == 24 {
    choose_day(tab, 24)
    tab.click("Show me a way")
    press_arrow(tab, "Lever", "up", 10)
    if causes == 3 { toggle(tab, ["Hat stand 1", "Hat stand 2"]) }
  }

  for label in ["Hurry", "Start the ticker"] { tab.click(label) }
  expect notice_at_the_end(tab).size == 2 + causes
  for window in windows {
    tab.resize(window.0, window.1)
    expect is_within(tab, ".notice :is(svg, p, button)", ".notice")
    expect is_within(tab, ".notice", if window.0 > 640 { ".stage" } else { ".ring" })
    expect not tab.bounding_box(css(".notice")).overlaps(tab.bounding_box(css(".billing")))

    price = if window.0 > 960 { ".reading .ruinous" } else { ".last-price .ruinous" }
    expect_in_view(tab, window, [".stage", price])

    // The smallest phone has to scroll to the foot of the notice.
    if window.0 > 320 { expect_in_view(tab, window, [".face", price, ".notice"]) }
  }
}

test "in any window, the bill has room for the longest warning, and no mark touches another hook" {
  set_time_limit(120s)
  tab = open_page()
  choose_day(tab, 24)
  toggle(tab, ["Ceiling fan 1", "Ceiling fan 2"])
  expect bill(tab)[0] == "Ceiling fan 2 is overloaded"

  // This is as near to that fan as a piece can be.
  press_arrow(tab, "Pulley 2", "right", 9)
  press_arrow(tab, "Pulley 2", "up", 8)
  for window in windows {
    tab.resize(window.0, window.1)
    expect is_within(tab, ".caution, .billing svg, .wanted", ".billing")
    expect_no_overlap(tab.bounding_boxes(css(".caution, .billing svg, .wanted, .mark, .free-hook")))
  }
}

test "a win's notice doesn't cover the last price either" {
  set_time_limit(120s)
  tab = open_page()
  choose_day(tab, each(23, 29))  // One has the longest button, and the other the most words.
  for label in ["Show me a way", "Hurry", "Start the ticker"] { tab.click(label) }
  expect notice_at_the_end(tab)[0] == "Uninformed"
  for window in windows.filter(((width, _)) => width <= 960) {
    tab.resize(window.0, window.1)
    expect_in_view(tab, window, [".last-price", ".notice"])
  }
}
