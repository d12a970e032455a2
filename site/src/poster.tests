import test_tabs { css, wait }
import ./audience { choose_day, handle, open_page, toggle, turns }

with test_tabs

test "the bill counts whole yards, and asks for all that's printed during lunch" {
  tab = open_page()
  toggle(tab, ["Hat stand 1"])
  expect tab.texts(css(".billing strong")) == ["5 yards suspended"]  // It's 5.76 across the room.
  expect tab.texts(css(".wanted b")) == ["12 are wanted"]  // That's 27 inches for 16 seconds.
  choose_day(tab, 29)
  expect tab.texts(css(".wanted b")) == ["65 are wanted"]  // That's 78 inches for 30 seconds.
}

test "a loss says when he heard" {
  tab = open_page()
  toggle(tab, ["Hat stand 1"])
  tab.click("Start the ticker")
  wait(13s)

  // The news takes 7.68 seconds of the 16, and each course takes 3.2.
  expect tab.texts(css(".notice h2")) == ["Informed"]
  expect tab.texts(css(".notice p"))
    == ["NY.CENTRAL 43 reached him during the chop, 8.4 seconds too soon."]
  tab.click("Rig it again")
  expect tab.count(css(".notice")) == 0 and tab.count(css(".fatal")) == 0
}

test "a win keeps its billing after everything has come down, and leads to the next day" {
  tab = open_page()
  toggle(tab, ["Pulley", "Hat stand 2"])
  tab.click("Start the ticker")
  wait(21s)
  expect tab.texts(css(".notice h2")) == ["Uninformed"]
  expect tab.texts(css(".billing strong")) == ["12 yards suspended"]
  tab.click("On to Tuesday")
  expect turns(tab).size == 5 and tab.is_visible("Start the ticker")
}

const finished = "He finished his coffee. NY.CENTRAL 43 arrived afterward, with the furniture."

test "the house's rig earns no star, even if another tab alters it during lunch" {
  (tab, other) = (open_page(), open_page())
  for label in ["Show me a way", "Start the ticker"] { tab.click(label) }
  wait(2s)
  if each(false, true) { other.press_in(handle("Pulley"), "down") }
  wait(19s)
  expect tab.texts(css(".notice h2")) == ["Uninformed"]
  expect tab.texts(css(".billing strong")) == ["12 yards suspended"]
  expect tab.texts(css(".notice p")) == [finished, "The management's rig earns no star."]
  expect tab.is_visible("On to Tuesday") and tab.count(css(".record")) == 0
}

test "one nudge to the house's rig earns the star, even if another tab undoes it during lunch" {
  (tab, other) = (open_page(), open_page())
  tab.click("Show me a way")
  tab.press_in(handle("Pulley"), "down")
  tab.click("Start the ticker")
  wait(2s)
  if each(false, true) { other.click("Show me a way") }
  wait(19s)
  expect tab.texts(css(".notice h2")) == ["Uninformed"]
    and tab.texts(css(".notice p")) == [finished]
  expect tab.texts(css(".record")) == ["★ 12 yd"]
}
