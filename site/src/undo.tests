// Undo takes back this tab's changes to the day that it's showing.
import test_tabs
import ./audience { choose_day, open_page, toggle, turns }

with test_tabs

test "each day keeps its own rig, through a reload too, and Undo stays within the day" {
  tab = open_page()
  toggle(tab, ["Pulley"])
  choose_day(tab, 22)
  expect turns(tab) == ["", "", "", "", ""] and tab.is_disabled("Undo")
  toggle(tab, ["Ceiling fan"])
  tab.reload()
  expect turns(tab) == ["", "1", "", "", ""]
  choose_day(tab, 21)
  expect turns(tab) == ["1", "2", ""]
}

test "Reset and Show me a way can each be undone" {
  tab = open_page()
  toggle(tab, ["Hat stand 2"])
  tab.click("Show me a way")
  expect turns(tab) == ["1", "2", "3"]
  tab.click("Reset")
  tab.click("Reset")
  expect turns(tab) == ["1", "", ""]
  tab.click("Undo")
  tab.click("Undo")
  expect turns(tab) == ["1", "", "2"]
}

test "Undo brings back a player's own rig after a look at another day, in this tab or another" {
  pages = [open_page(), open_page()]
  toggle(pages[0], ["Hat stand 2"])
  pages[0].click("Show me a way")
  onlooker = pages[each(0, 1)]
  for date in [22, 21] { choose_day(onlooker, date) }
  pages[0].press("ctrl+z")
  expect turns(pages[0]) == ["1", "", "2"]
}
