// Tabs share their rigs and records, and none undoes another's work, even after a sleep.
import test_tabs { css, wait }
import ./audience {
  Deed, Picture, alter, choose_day, mondays_house, open_page, picture, place_of, record_key,
  rigs_key, store_all, stored_in, toggle, turns,
}

with test_tabs

test "Undo doesn't erase what another tab has done" {
  (one, other) = (open_page(), open_page())
  toggle(one, ["Pulley"])
  toggle(other, ["Hat stand 2"])
  expect turns(one) == ["1", "2", "3"] and one.is_disabled("Undo")
}

test "a win goes to the day that was played, whichever another tab is showing" {
  (one, other) = (open_page(), open_page())
  toggle(one, ["Pulley", "Hat stand 2"])
  one.click("Start the ticker")
  choose_day(other, 22)
  wait(17s)
  expect other.texts(css(".tickets small"))[..3] == ["Monday", "★ 12 yd", "Tuesday"]
}

test "an act keeps the rig that it began with, whatever another tab does to that" {
  (one, other) = (open_page(), open_page())
  one.click("Show me a way")
  one.click("Start the ticker")
  wait(2s)
  other.click("Reset")
  expect turns(one) == ["1", "2", "3"]
  wait(19s)
  expect one.texts(css(".notice h2")) == ["Uninformed"]
  one.click("Back to the rigging")
  expect turns(one) == ["1", "", ""]
}

type Seat = Int where 0 <= it <= 1
type Deeds = List<(Seat, Deed)> where it.size <= 16

const tuesdays_house: Picture = [
  ("translate(300 310)", "1"), ("translate(120 120)", "2"), ("translate(410 110)", "3"),
  ("translate(560 310)", "4"), ("translate(800 410)", "5"),
]

test "every change is kept, and can be undone until another tab changes that day's rig" (
  deeds: Deeds,
) {
  set_time_limit(120s)
  pages = [open_page(), open_page()]
  var rigs = [picture(pages[0]), []], days = [0, 1]
  alter(pages[1], :turn_day)
  rigs[1] = picture(pages[1])

  (openings, houses) = (copy rigs, [mondays_house, tuesdays_house])
  var asides: List<Picture?> = [none, none]

  // Each step has the seat that took it, its day, and the two rigs that it found there.
  var steps = List<(Int, Int, Picture, Picture?)>()
  for (seat, deed) in deeds {
    day = days[seat]
    alter(pages[seat], deed)
    if deed == :turn_day {
      days[seat] = 1 - day
    } else if deed == :undo {
      if steps.find_last_where(step => step.0 == seat and step.1 == day) is some(at) {
        step = steps.remove(at)
        rigs[day] = step.2
        asides[day] = step.3
      }
    } else {
      next = match deed {
        :show_a_way => houses[day]
        :reset => openings[day]
        :my_rig => asides[day] else rigs[day]
        else => picture(pages[seat])
      }

      if next != rigs[day] {
        steps.retain(step => step.0 == seat or step.1 != day)
        steps.push((seat, day, rigs[day], asides[day]))
        is_own = rigs[day] != openings[day] and rigs[day] != houses[day]
        if is_own and deed is :show_a_way | :reset | :my_rig { asides[day] = rigs[day] }
        rigs[day] = next
      }
    }

    for at, tab in pages {
      shown = days[at]
      expect picture(tab) == rigs[shown]
      expect tab.is_enabled("Undo") == steps.any(step => step.0 == at and step.1 == shown)
      expect tab.is_enabled("My rig") == (asides[shown] is some(aside) and aside != rigs[shown])
    }
  }
}

test "a tab that slept through another's change doesn't put the old rig back" {
  tab = open_page()
  toggle(tab, ["Pulley"])
  saved = tab.stored(:local, rigs_key(:monday)) else panic("nothing was saved")
  tab.store(:local, rigs_key(:monday), saved.replace("560", "600"), is_heard: false)
  toggle(tab, ["Hat stand 2"])
  expect place_of(tab, "Pulley") == "translate(600 110)"
}

test "whatever a tab does first on waking, the rigs and records that it missed are kept" {
  tab = open_page()
  for deed in [Deed.thread, :reset] { alter(tab, deed) }
  toggle(tab, ["Pulley"])

  // This browser only writes the save that the first one misses.
  elsewhere = test_tabs.open_tab("/", browser: "elsewhere")
  for deed in [Deed.move, :reset, :thread, :turn_day, :move, :show_a_way] { alter(elsewhere, deed) }
  var missed = stored_in(elsewhere)
  missed[record_key(:tuesday)] = "21"
  store_all(tab, missed, is_heard: false)

  alter(tab, each(Deed.all))
  expect stored_in(tab) == missed

  // It has caught up, and has no steps of its own left to take back.
  for page in [tab, elsewhere] { choose_day(page, 21) }
  expect picture(tab) == picture(elsewhere) and tab.is_disabled("Undo")
}

test "a tab that has missed only another day's news takes a change, and keeps its Undo" {
  tab = open_page()
  toggle(tab, ["Pulley"])
  tab.store(:local, record_key(:tuesday), "21", is_heard: false)

  toggle(tab, ["Hat stand 2"])
  expect turns(tab) == ["1", "2", "3"] and tab.texts(css(".record")) == ["★ 21 yd"]
  for _ in 0..2 { tab.click("Undo") }
  expect turns(tab) == ["1", "", ""]
}

test "a tab that has missed only a rig's being put aside takes a change, and can't undo that rig" {
  tab = open_page()
  toggle(tab, ["Pulley", "Pulley"])
  elsewhere = test_tabs.open_tab("/", browser: "elsewhere")
  for deed in [Deed.move, :reset] { alter(elsewhere, deed) }
  store_all(tab, stored_in(elsewhere), is_heard: false)

  if each(true, false) {
    toggle(tab, ["Hat stand 2"])
    expect turns(tab) == ["1", "", "2"]
  }

  for _ in 0..3 { alter(tab, :undo) }
  expect turns(tab) == ["1", "", ""]
  tab.click("My rig")
  expect place_of(tab, "Hat stand 2") == "translate(760 310)"
}
