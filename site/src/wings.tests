import test_tabs { BrowserTab, css, wait }
import ./audience {
  bill, choose_day, expect_no_overlap, open_page, point_in_room, row_figures, toggle, turns,
  windows,
}

with test_tabs

test "the tape that's left goes down as it's threaded, until there's too little" {
  tab = open_page()
  toggle(tab, ["Hat stand 1"])

  // That's 9 less 5.76.
  expect tab.texts(css(".tape-left")) == ["3.2 yards of tape left to thread"]

  // The runs are 645, 430 and 626 units, which with their droop is 11.86 yards.
  toggle(tab, ["Hat stand 2", "Hat stand 1"])
  expect tab.texts(css(".tape-left")) == ["2.9 yards of tape too few"]
}

test "dragging a row of the running order threads the tape that way" {
  tab = open_page()
  toggle(tab, ["Hat stand 2", "Pulley"])
  expect tab.texts(css(".stop span")) == ["Hat stand 1", "Hat stand 2", "Pulley"]
  expect row_figures(tab) == ["4.6 of 4 yd overloaded", "3.7 of 4 yd", "2.8 of 7 yd"]

  tab.focus(css(".order li:first-child button"))
  for key in ["space", "down", "down", "space"] { tab.press(key) }
  expect tab.texts(css(".stop span")) == ["Hat stand 2", "Pulley", "Hat stand 1"]
  expect turns(tab) == ["3", "2", "1"]
  expect row_figures(tab) == ["4.0 of 4 yd", "4.0 of 7 yd", "5.2 of 4 yd overloaded"]
}

test "the panel follows his lunch and his reading, and both stop when he does" {
  tab = open_page()
  toggle(tab, ["Hat stand 1"])
  tab.click("Start the ticker")
  wait(4500ms)

  // He began with 3.24 yards read, and has had three quarters of a yard in each second since.
  expect tab.texts(css(".reading li"))
    == ["ANACONDA 110¾", "GEN.MOTORS 62¾", "AM.TEL 282½", "AUBURN 339¼"]
  expect tab.texts(css("h3 small")) == ["12 s to go", "2 good prices to come"]
  expect tab.texts(css(".fare [aria-current=true]")) == ["Soup"]

  wait(20s)
  expect tab.texts(css(".reading li")).last() == "NY.CENTRAL 43"
    and tab.count(css(".wings .ruinous")) == 1
  expect tab.texts(css("h3 small")) == ["9 s to go", "0 good prices to come"]
  expect tab.texts(css(".fare [aria-current=true]")) == ["Chop"]
  expect tab.attribute(css(".fare [aria-current=true] .fill"), "style") == "width: 40%;"
}

test "the way that's shown wins the day, but no star" {
  set_time_limit(120s)
  tab = open_page()
  choose_day(tab, each(21, 22, 23, 24, 25, 28, 29))
  tab.click("Show me a way")
  tab.click("Start the ticker")
  tab.click("Hurry")
  wait(13s)
  expect tab.texts(css(".notice h2")) == ["Uninformed"]
  expect tab.is_visible("The management's rig earns no star.") and tab.count(css(".record")) == 0
}

test "the act plays to its end with the sound on" {
  tab = open_page()
  tab.click("Start the ticker")
  for label in ["Sound", "Hurry"] { tab.click(label) }
  wait(8s)
  expect tab.attribute("Sound", "aria-pressed") == "true" and tab.is_visible("Rig it again")
}

test "Sound and Hurry can be pressed while rigging, and hold for the act" {
  tab = open_page()
  pressed = css(".tools [aria-pressed=true]")
  for label in ["Sound", "Hurry"] { tab.click(label) }
  expect tab.texts(pressed) == ["Hurry", "Sound"]

  toggle(tab, ["Pulley", "Hat stand 2"])
  tab.click("Start the ticker")
  wait(3600ms)
  expect tab.count(css(".record")) == 0
  wait(900ms)
  expect tab.texts(css(".record")) == ["★ 12 yd"] and tab.texts(pressed) == ["Hurry", "Sound"]
}

test "in any window, the panel has room for all its buttons, and nothing in it overlaps" {
  set_time_limit(120s)
  tab = open_page()

  // One has the longest introduction, and the other the longest running order.
  choose_day(tab, each(25, 29))
  tab.click("Show me a way")
  for (width, height) in windows {
    tab.resize(width, height)
    expect tab.texts(css(".tools button"))
      == ["Reset", "Show me a way", "Hint", "My rig", "Undo", "Hurry", "Sound"]
    expect not tab.overflows_horizontally(css("html, .tools, .tools *"))

    panel = tab.bounding_box(css(".wings"))
    parts = tab.bounding_boxes(css(".wings > :not(.tools), .tools button"))
    expect parts.all(part => part.y + part.height <= panel.y + panel.height + 0.5)
    expect_no_overlap(parts)
  }
}

fn is_cut_off(tab: BrowserTab, selector: Str) -> Bool {
  (order, last) = (tab.bounding_box(css(".order")), tab.bounding_box(css(selector)))
  last.y + last.height > order.y + order.height
}

test "the buttons leave room for the instructions, and on a laptop for the longest running order" {
  tab = open_page()
  choose_day(tab, 29)
  tab.click("Show me a way")
  expect not is_cut_off(tab, ".order li:last-child")

  choose_day(tab, 25)
  toggle(tab, ["Hat stand 1", "Drum", "Hat stand 2"])
  for (width, height) in windows {
    tab.resize(width, height)
    expect not is_cut_off(tab, ".how")
  }
}

test "each row has its piece's estimated load, and any mark" {
  tab = open_page()
  expect row_figures(tab) == ["4.2 of 4 yd overloaded"]
  toggle(tab, ["Pulley"])
  expect row_figures(tab) == ["3.0 of 4 yd", "2.8 of 7 yd"]
  toggle(tab, ["Hat stand 2"])
  expect row_figures(tab) == ["3.0 of 4 yd", "4.0 of 7 yd", "3.7 of 4 yd"]
}

test "the estimate follows a drag, and Escape brings back the old one" {
  tab = open_page()
  toggle(tab, ["Pulley", "Hat stand 2"])
  point_in_room(tab, 560, 110)
  tab.pointer_down()
  point_in_room(tab, 560, 210)
  expect row_figures(tab) == ["2.8 of 4 yd", "3.5 of 7 yd", "3.4 of 4 yd"]
  expect bill(tab)[1] == "Room for 12 yards"
  tab.press("escape")
  expect row_figures(tab) == ["3.0 of 4 yd", "4.0 of 7 yd", "3.7 of 4 yd"]
  expect bill(tab)[1] == "Room for 13 yards"
}

test "a rig that's too long is estimated as if there were tape enough" {
  tab = open_page()
  toggle(tab, ["Hat stand 2", "Pulley"])
  expect tab.is_disabled("Start the ticker")
  expect row_figures(tab) == ["4.6 of 4 yd overloaded", "3.7 of 4 yd", "2.8 of 7 yd"]
  expect bill(tab) == ["Hat stand 1 is overloaded", "Room for 14 yards"]
  tab.click("Undo")
  expect bill(tab) == ["Hat stand 1 is overloaded", "Room for 10 yards"]
  expect tab.texts(css(".stop strong")) == ["overloaded"]
}

test "a drum's row says what it winds" {
  tab = open_page()
  choose_day(tab, 23)
  tab.click("Show me a way")
  expect bill(tab) == ["Against the advice of his bankers,", "Room for 30 yards"]
  expect row_figures(tab)[2] == "6.5 of 7 yd winds 9.6" and tab.count(css(".stop strong")) == 0
}

test "Black Tuesday's lamps are doubtful, and each piece that winds has a figure of its own" {
  tab = open_page()
  choose_day(tab, 29)
  tab.click("Show me a way")
  expect row_figures(tab) == [
    "4.1 of 5 yd winds 8.6", "5.4 of 7 yd winds 3.7", "3.7 of 4 yd", "3.3 of 5 yd",
    "6.0 of 6 yd doubtful", "6.5 of 7 yd winds 8.9", "4.0 of 4 yd", "3.3 of 5 yd",
    "6.0 of 6 yd doubtful", "4.7 of 7 yd",
  ]
}

test "in any window, the rows fit, even with a mark on nearly all of them" {
  set_time_limit(120s)
  tab = open_page()
  choose_day(tab, 29)
  if each(true, false) {
    tab.click("Show me a way")
  } else {
    toggle(tab, [
      "Ceiling fan 2", "Drum 1", "Hat stand 2", "Ceiling fan 1", "Drum 2", "Hat stand 1", "Clerk",
    ])
    expect tab.count(css(".stop .overloaded")) == 6
  }

  for (width, height) in windows {
    tab.resize(width, height)
    expect not tab.overflows_horizontally(css("html, .order, .stop"))
    parts = tab.bounding_boxes(css(".order button, .stop > :not(small), .stop small > *"))
    expect_no_overlap(parts)
  }
}
