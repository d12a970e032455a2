// This follows "Winning Monday" in README.md, so change the two together.
import test_tabs { BrowserTab, css }
import ./audience { bill, notice_at_the_end, open_page, point_in_room, row_figures, running_order }

with test_tabs

fn click_in_room(tab: BrowserTab, x: F64, y: F64) {
  point_in_room(tab, x, y)
  tab.pointer_down()
  tab.pointer_up()
}

test "Monday is won as README.md shows" {
  tab = open_page()
  expect running_order(tab) == ["Hat stand 1"] and tab.is_visible("12 are wanted")
  expect tab.texts(css(".terms")) == ["27 inches a second · 16-second lunch"]
  expect bill(tab) == ["Hat stand 1 is overloaded", "Room for 8 yards"]

  click_in_room(tab, 560, 110)
  expect bill(tab) == ["Positively, and in full view,", "Room for 9 yards"]

  click_in_room(tab, 770, 450)
  expect bill(tab)[1] == "Room for 13 yards"
  expect running_order(tab) == ["Hat stand 1", "Pulley", "Hat stand 2"]
  expect row_figures(tab) == ["3.0 of 4 yd", "4.0 of 7 yd", "3.7 of 4 yd"]

  tab.click("Start the ticker")
  expect tab.texts(css("h3 small"))[0] == "16 s to go"
  expect notice_at_the_end(tab) == [
    "Uninformed",
    "He finished his coffee. NY.CENTRAL 43 arrived afterward, with the furniture.",
  ]
  expect bill(tab)[1] == "12 yards suspended" and tab.texts(css(".record")) == ["★ 12 yd"]

  tab.click("On to Tuesday")
  expect tab.texts(css(".wings h2")) == ["Tuesday"]
}
