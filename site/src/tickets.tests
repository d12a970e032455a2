import json
import test_tabs { css, wait }
import ./audience { choose_day, handle, old_save_key, open_page, toggle, windows }
import ./old_save { OldSave }

with test_tabs

test "a win is marked on its ticket, and a loss isn't" {
  tab = open_page()
  tab.click("Start the ticker")
  wait(17s)
  expect tab.count(css(".record")) == 0
  tab.click("Back to the rigging")
  toggle(tab, ["Pulley", "Hat stand 2"])
  tab.click("Start the ticker")
  wait(17s)
  tab.reload()
  expect tab.texts(css(".tickets small"))[..3] == ["Monday", "★ 12 yd", "Tuesday"]
}

test "a ticket with a record still has its day's name" {
  tab = open_page()
  tab.resize(1440, 900)
  tab.click("Show me a way")
  tab.press_in(handle("Pulley"), "down")
  tab.click("Start the ticker")
  wait(17s)
  expect tab.texts(css(".tickets [aria-selected=true] :is(b, small)"))
    == ["Oct. 21", "Monday", "★ 12 yd"]
}

test "in any window, records add to what the tickets show, and all of it fits" {
  set_time_limit(120s)
  tab = open_page()
  words = css(".tickets :is(b, small)")
  all_won = OldSave { records: Map.of(Day.all, day => (day, 100 + day.date)) }
  for (width, height) in windows {
    tab.resize(width, height)
    tab.store(:local, old_save_key, none)
    plain = tab.texts(words)
    expect plain.size == if width > 640 { 14 } else { 7 }

    tab.store(:local, old_save_key, json.encode(all_won))
    expect tab.texts(words).filter(text => not text.starts_with("★")) == plain
    expect tab.texts(css(".record")) == Day.all.map(day => "★ {100 + day.date} yd")
    expect not tab.overflows_horizontally(css("html, .tickets, .tickets [role=tab]"))
  }
}

test "going to another day stops the act, and wins nothing" {
  tab = open_page()
  toggle(tab, ["Pulley", "Hat stand 2"])
  tab.click("Start the ticker")
  wait(15s)
  choose_day(tab, 29)
  wait(5s)
  expect tab.is_visible("Start the ticker") and tab.count(css(".record")) == 0
}
