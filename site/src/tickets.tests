import json
import test_tabs { BrowserTab, css, wait }
import ./audience {
  Picture, choose_day, handle, mondays_house, old_save_key, open_page, picture, place_of,
  record_key, rigs_key, store_all, stored_in, toggle, turns, windows,
}
import ./book { Book }

with test_tabs

test "each day keeps its own rig, through a reload too, and Undo stays within the day" {
  tab = open_page()
  toggle(tab, ["Pulley"])
  choose_day(tab, 22)
  expect turns(tab) == ["", "", "", "", ""] and tab.is_disabled("Undo")
  toggle(tab, ["Ceiling fan"])
  tab.reload()
  expect turns(tab) == ["", "1", "", "", ""]
  choose_day(tab, 21)
  expect turns(tab) == ["1", "2", ""]
}

test "a win is marked on its ticket, and a loss isn't" {
  tab = open_page()
  tab.click("Start the ticker")
  wait(17s)
  expect tab.count(css(".record")) == 0
  tab.click("Back to the rigging")
  toggle(tab, ["Pulley", "Hat stand 2"])
  tab.click("Start the ticker")
  wait(17s)
  tab.reload()
  expect tab.texts(css(".tickets small"))[..3] == ["Monday", "★ 12 yd", "Tuesday"]
}

test "a ticket with a record still has its day's name" {
  tab = open_page()
  tab.resize(1440, 900)
  tab.click("Show me a way")
  tab.press_in(handle("Pulley"), "down")
  tab.click("Start the ticker")
  wait(17s)
  expect tab.texts(css(".tickets [aria-selected=true] :is(b, small)"))
    == ["Oct. 21", "Monday", "★ 12 yd"]
}

test "in any window, records add to what the tickets show, and all of it fits" {
  set_time_limit(120s)
  tab = open_page()
  words = css(".tickets :is(b, small)")
  all_won = Book { records: Map.of(Day.all, day => (day, 100 + day.date)) }
  for (width, height) in windows {
    tab.resize(width, height)
    tab.store(:local, old_save_key, none)
    plain = tab.texts(words)
    expect plain.size == if width > 640 { 14 } else { 7 }

    tab.store(:local, old_save_key, json.encode(all_won))
    expect tab.texts(words).filter(text => not text.starts_with("★")) == plain
    expect tab.texts(css(".record")) == Day.all.map(day => "★ {100 + day.date} yd")
    expect not tab.overflows_horizontally(css("html, .tickets, .tickets [role=tab]"))
  }
}

test "going to another day stops the act, and wins nothing" {
  tab = open_page()
  toggle(tab, ["Pulley", "Hat stand 2"])
  tab.click("Start the ticker")
  wait(15s)
  choose_day(tab, 29)
  wait(5s)
  expect tab.is_visible("Start the ticker") and tab.count(css(".record")) == 0
}

test "Undo doesn't erase what another tab has done" {
  (one, other) = (open_page(), open_page())
  toggle(one, ["Pulley"])
  toggle(other, ["Hat stand 2"])
  expect turns(one) == ["1", "2", "3"] and one.is_disabled("Undo")
}

test "Undo brings back a player's own rig after a look at another day, in this tab or another" {
  pages = [open_page(), open_page()]
  toggle(pages[0], ["Hat stand 2"])
  pages[0].click("Show me a way")
  onlooker = pages[each(0, 1)]
  for date in [22, 21] { choose_day(onlooker, date) }
  pages[0].press("ctrl+z")
  expect turns(pages[0]) == ["1", "", "2"]
}

test "a tab that slept through another's change doesn't put the old rig back" {
  tab = open_page()
  toggle(tab, ["Pulley"])
  saved = tab.stored(:local, rigs_key(:monday)) else panic("nothing was saved")
  tab.store(:local, rigs_key(:monday), saved.replace("560", "600"), is_heard: false)
  toggle(tab, ["Hat stand 2"])
  expect place_of(tab, "Pulley") == "translate(600 110)"
}

test "a win goes to the day that was played, whichever another tab is showing" {
  (one, other) = (open_page(), open_page())
  toggle(one, ["Pulley", "Hat stand 2"])
  one.click("Start the ticker")
  choose_day(other, 22)
  wait(17s)
  expect other.texts(css(".tickets small"))[..3] == ["Monday", "★ 12 yd", "Tuesday"]
}

test "an act keeps the rig that it began with, whatever another tab does to that" {
  (one, other) = (open_page(), open_page())
  one.click("Show me a way")
  one.click("Start the ticker")
  wait(2s)
  other.click("Reset")
  expect turns(one) == ["1", "2", "3"]
  wait(19s)
  expect one.texts(css(".notice h2")) == ["Uninformed"]
  one.click("Back to the rigging")
  expect turns(one) == ["1", "", ""]
}

test "the page can be played when nothing can be saved" {
  tab = open_page()
  tab.set_storage_full(true)
  toggle(tab, ["Pulley", "Hat stand 2"])
  expect turns(tab) == ["1", "2", "3"]
}

test "changes and Undo go on working if the storage fills up after a save" {
  tab = open_page()
  toggle(tab, ["Pulley"])
  tab.set_storage_full(true)
  toggle(tab, ["Hat stand 2", "Hat stand 1"])
  expect turns(tab) == ["", "1", "2"]
  tab.click("Undo")
  expect turns(tab) == ["1", "2", "3"]
}

type Deed = thread | move | show_a_way | reset | my_rig | undo | turn_day
type Seat = Int where 0 <= it <= 1
type Deeds = List<(Seat, Deed)> where it.size <= 16

const tuesdays_house: Picture = [
  ("translate(300 310)", "1"), ("translate(120 120)", "2"), ("translate(410 110)", "3"),
  ("translate(560 310)", "4"), ("translate(800 410)", "5"),
]

fn alter(tab: BrowserTab, deed: Deed) {
  match deed {
    :thread => toggle(tab, ["Hat stand 2"])
    :move => tab.press_in(handle("Hat stand 2"), "left")
    :show_a_way => tab.click("Show me a way")
    :reset => tab.click("Reset")
    :my_rig => if tab.is_enabled("My rig") { tab.click("My rig") }
    :undo => tab.press("ctrl+z")
    :turn_day => choose_day(tab, if turns(tab).size == 3 { 22 } else { 21 })
  }
}

test "every change is kept, and can be undone until another tab changes that day's rig" (
  deeds: Deeds,
) {
  set_time_limit(120s)
  pages = [open_page(), open_page()]
  var rigs = [picture(pages[0]), []], days = [0, 1]
  alter(pages[1], :turn_day)
  rigs[1] = picture(pages[1])

  (openings, houses) = (copy rigs, [mondays_house, tuesdays_house])
  var asides: List<Picture?> = [none, none]

  // Each step has the seat that took it, its day, and the two rigs that it found there.
  var steps = List<(Int, Int, Picture, Picture?)>()
  for (seat, deed) in deeds {
    day = days[seat]
    alter(pages[seat], deed)
    if deed == :turn_day {
      days[seat] = 1 - day
    } else if deed == :undo {
      if steps.find_last_where(step => step.0 == seat and step.1 == day) is some(at) {
        step = steps.remove(at)
        rigs[day] = step.2
        asides[day] = step.3
      }
    } else {
      next = match deed {
        :show_a_way => houses[day]
        :reset => openings[day]
        :my_rig => asides[day] else rigs[day]
        else => picture(pages[seat])
      }

      if next != rigs[day] {
        steps.retain(step => step.0 == seat or step.1 != day)
        steps.push((seat, day, rigs[day], asides[day]))
        is_own = rigs[day] != openings[day] and rigs[day] != houses[day]
        if is_own and deed is :show_a_way | :reset | :my_rig { asides[day] = rigs[day] }
        rigs[day] = next
      }
    }

    for at, tab in pages {
      shown = days[at]
      expect picture(tab) == rigs[shown]
      expect tab.is_enabled("Undo") == steps.any(step => step.0 == at and step.1 == shown)
      expect tab.is_enabled("My rig") == (asides[shown] is some(aside) and aside != rigs[shown])
    }
  }
}

// Hint changes a rig as the player would, and doesn't replace it.
fn rig_buttons(tab: BrowserTab) -> List<Text> {
  labels = tab.texts(css(".tools button:enabled:not([aria-pressed])"))
  labels.filter(label => label != "Undo" and label != "Hint")
}

fn is_one_press_away(tab: BrowserTab, wanted: Picture) -> Bool {
  for label in rig_buttons(tab) {
    tab.click(label)
    if picture(tab) == wanted { return true }
    tab.press("ctrl+z")
  }

  false
}

test "whichever button replaces a rig, that rig is one press away after a reload" {
  set_time_limit(120s)
  tab = open_page()
  for _ in 0..3 { alter(tab, each(Deed.move, :show_a_way, :reset)) }
  had = picture(tab)
  tab.click(each(rig_buttons(tab)))
  tab.reload()
  expect is_one_press_away(tab, had)
}

test "whatever a tab does first on waking, the rigs and records that it missed are kept" {
  tab = open_page()
  for deed in [Deed.thread, :reset] { alter(tab, deed) }
  toggle(tab, ["Pulley"])

  // This browser only writes the save that the first one misses.
  elsewhere = test_tabs.open_tab("/", browser: "elsewhere")
  for deed in [Deed.move, :reset, :thread, :turn_day, :move, :show_a_way] { alter(elsewhere, deed) }
  var missed = stored_in(elsewhere)
  missed[record_key(:tuesday)] = "21"
  store_all(tab, missed, is_heard: false)

  alter(tab, each(Deed.all))
  expect stored_in(tab) == missed

  // It has caught up, and has no steps of its own left to take back.
  for page in [tab, elsewhere] { choose_day(page, 21) }
  expect picture(tab) == picture(elsewhere) and tab.is_disabled("Undo")
}

test "a tab that has missed only another day's news takes a change, and keeps its Undo" {
  tab = open_page()
  toggle(tab, ["Pulley"])
  tab.store(:local, record_key(:tuesday), "21", is_heard: false)

  toggle(tab, ["Hat stand 2"])
  expect turns(tab) == ["1", "2", "3"] and tab.texts(css(".record")) == ["★ 21 yd"]
  for _ in 0..2 { tab.click("Undo") }
  expect turns(tab) == ["1", "", ""]
}

test "a tab that has missed only a rig's being put aside takes a change, and can't undo that rig" {
  tab = open_page()
  toggle(tab, ["Pulley", "Pulley"])
  elsewhere = test_tabs.open_tab("/", browser: "elsewhere")
  for deed in [Deed.move, :reset] { alter(elsewhere, deed) }
  store_all(tab, stored_in(elsewhere), is_heard: false)

  if each(true, false) {
    toggle(tab, ["Hat stand 2"])
    expect turns(tab) == ["1", "", "2"]
  }

  for _ in 0..3 { alter(tab, :undo) }
  expect turns(tab) == ["1", "", ""]
  tab.click("My rig")
  expect place_of(tab, "Hat stand 2") == "translate(760 310)"
}

test "My rig works when nothing can be saved" {
  tab = open_page()
  toggle(tab, ["Pulley"])
  tab.set_storage_full(true)
  for label in ["Show me a way", "Reset", "My rig"] { tab.click(label) }
  expect turns(tab) == ["1", "2", ""]
}

test "a save from before rigs were put aside still opens" {
  saved = `{"last_day":"monday","rigs":[["monday",{"pieces":[{"kind":"hat_stand","x":300,"y":310},`
    + `{"kind":"pulley","x":560,"y":80},{"kind":"hat_stand","x":810,"y":310}],"route":[0,1,2]}]],`
    + `"records":[["monday",12]]}`
  tab = open_page()
  tab.store(:local, old_save_key, saved)
  tab.reload()
  expect picture(tab) == mondays_house and tab.is_disabled("My rig")
  expect tab.texts(css(".record")) == ["★ 12 yd"]
}
