import test_tabs { BrowserTab, css, role, wait }
import ./audience {
  Stored, choose_day, handle, last_day_key, mondays_house, old_save_key, open_on, open_page,
  picture, place_of, record_key, running_order, store_all, stored_in, toggle, turns,
}
import ./playbill { house_rig }
import ./staging { performed }

with test_tabs

// Returns each key that the steps write, and its text. Whatever is stored gets a space after it
// first, so that a write shows even if it only puts back what was there.
fn writes_of(tab: BrowserTab, steps: fn()) -> Stored {
  for key, text in stored_in(tab) { tab.store(:local, key, "{text} ") }
  before = stored_in(tab)
  steps()
  after = stored_in(tab)
  expect before.all((key, _) => after.has(key))

  var writes = after
  writes.retain((key, text) => before.get(key) != text)
  writes
}

// A window hears of another's save a little late, so each of these has a browser to itself. Their
// writes then land in either order.
test "a star and another day's rig both stand, when two windows save them at the same instant" {
  rigger = open_page()
  choose_day(rigger, 29)
  rigger.click("Show me a way")
  winner = open_on(stored_in(rigger), "winner")
  choose_day(winner, 21)
  toggle(winner, ["Pulley", "Hat stand 2"])
  for label in ["Hurry", "Start the ticker"] { winner.click(label) }
  store_all(rigger, stored_in(winner))

  won = writes_of(winner, () => wait(5s))
  rigged = writes_of(rigger, () => rigger.press_in(handle("Lever"), "left"))
  for writes in each([won, rigged], [rigged, won]) { store_all(winner, writes) }

  winner.reload()
  expect winner.texts(css(".tickets small"))[..3] == ["Monday", "★ 12 yd", "Tuesday"]
  expect turns(winner) == ["1", "2", "3"]
  choose_day(winner, 29)
  expect place_of(winner, "Lever") == "translate(860 470)"
}

// The house's rig, with its first piece moved by as little as makes it the player's own.
fn winning_rig(day: Day) -> Rig {
  var own = house_rig(day)
  own.nudge(0, 1, 0)
  expect own != house_rig(day) and performed(day, own).is_won
  own
}

// What a save can be about. Only saves about the same thing may undo each other.
type Subject = last_day | rigs(Day) | record(Day)

// A browser keeps the last write to each key, whatever its writer had heard of. So no timing can
// lose anything so long as this holds, and the first saves after an old one are no exception.
test "saves about different things never write to the same key, and a look writes nothing" {
  set_time_limit(120s)
  tab = open_page()
  old_save = OldSave { last_day: :friday, rigs: Map.of(Day.all, day => (day, winning_rig(day))) }
  tab.store(:local, old_save_key, json.encode(old_save))
  expect writes_of(tab, () => tab.reload()).is_empty()
  tab.set_frame_rate(4)
  tab.click("Hurry")

  var saves = List<(Subject, Stored)>()
  for day in Day.all {
    saves.push((:last_day, writes_of(tab, () => choose_day(tab, day.date))))
    saves.push((:record(day), writes_of(tab, () => play_lunch(tab, day))))
    piece = handle(house_rig(day).name_of(0))
    for key in ["left", "enter"] {
      saves.push((:rigs(day), writes_of(tab, () => tab.press_in(piece, key))))
    }

    for label in ["Reset", "My rig", "Undo", "Hint", "Show me a way"] {
      saves.push((:rigs(day), writes_of(tab, () => tab.click(label))))
    }
  }

  expect tab.count(css(".record")) == 7
  var subjects = Map<Text, Subject>()
  for (subject, writes) in saves {
    expect not writes.is_empty()
    for key, _ in writes { expect subjects.get_or_insert(key, subject) == subject }
  }

  // Nor does a win that earns nothing, or a press that changes nothing.
  expect writes_of(tab, () => play_lunch(tab, :black_tuesday)).is_empty()
  expect writes_of(tab, () => tab.click("Show me a way")).is_empty()
}

// Hurry has to be on.
fn play_lunch(tab: BrowserTab, day: Day) {
  tab.click("Start the ticker")
  wait(1s * day.lunch / 4 + 1s)
  tab.click("Back to the rigging")
}

fn monday_and_tuesday() -> OldSave {
  OldSave {
    last_day: :tuesday,
    rigs: Map.of([Day.monday, :tuesday], day => (day, winning_rig(day))),
    records: Map.of([Day.monday, :tuesday], day => (day, 100 + day.date)),
  }
}

test "what was saved in one piece lasts, beside what's been saved since" {
  tab = open_page()
  tab.store(:local, old_save_key, json.encode(monday_and_tuesday()))
  tab.reload()
  tab.click("Reset")
  choose_day(tab, 21)
  tab.click("Hurry")
  play_lunch(tab, :monday)

  tab.reload()
  expect tab.texts(css(".record")) == ["★ 121 yd", "★ 122 yd"]
  expect place_of(tab, "Hat stand 1") == "translate(301 310)" and turns(tab) == ["1", "2", "3"]
  choose_day(tab, 22)
  expect turns(tab) == ["", "", "", "", ""]
  tab.click("My rig")
  expect place_of(tab, "Hat stand 1") == "translate(301 310)"
}

test "a day's star is the better of its two records, and the old save is never written" {
  old_text = `{"last_day":"friday","rigs":[],"records":[["monday",12],["tuesday",22]]}`
  var stored = Stored()
  stored[old_save_key] = old_text
  stored[record_key(:monday)] = "13"
  stored[record_key(:tuesday)] = "21"
  starred = css(".tickets [role=tab]:has(.record)")
  stars: List<Text> = ["Oct. 21 Monday ★ 13 yd", "Oct. 22 Tuesday ★ 22 yd"]

  tab = open_on(stored, "returning")
  expect tab.texts(css(".wings h2")) == ["Friday"] and tab.texts(starred) == stars
  choose_day(tab, 23)
  toggle(tab, ["Drum"])
  tab.reload()
  expect tab.texts(css(".wings h2")) == ["Wednesday"] and tab.texts(starred) == stars
  expect running_order(tab) == ["Drum"] and tab.stored(:local, old_save_key) == old_text
}

test "a save from before rigs were put aside still opens" {
  saved = `{"last_day":"monday","rigs":[["monday",{"pieces":[{"kind":"hat_stand","x":300,"y":310},`
    + `{"kind":"pulley","x":560,"y":80},{"kind":"hat_stand","x":810,"y":310}],"route":[0,1,2]}]],`
    + `"records":[["monday",12]]}`
  tab = open_page()
  tab.store(:local, old_save_key, saved)
  tab.reload()
  expect picture(tab) == mondays_house and tab.is_disabled("My rig")
  expect tab.texts(css(".record")) == ["★ 12 yd"]
}

test "the page can be played when nothing can be saved" {
  tab = open_page()
  tab.set_storage_full(true)
  toggle(tab, ["Pulley", "Hat stand 2"])
  expect turns(tab) == ["1", "2", "3"]
}

test "changes and Undo go on working if the storage fills up after a save" {
  tab = open_page()
  toggle(tab, ["Pulley"])
  tab.set_storage_full(true)
  toggle(tab, ["Hat stand 2", "Hat stand 1"])
  expect turns(tab) == ["", "1", "2"]
  tab.click("Undo")
  expect turns(tab) == ["1", "2", "3"]
}

test "a star that couldn't be saved is saved with the next change, on any day" {
  tab = open_page()
  toggle(tab, ["Pulley"])
  tab.set_storage_full(true)
  toggle(tab, ["Hat stand 2"])
  tab.click("Hurry")
  play_lunch(tab, :monday)
  choose_day(tab, 22)
  expect tab.has_text(role(:alert), "couldn't be saved")

  tab.set_storage_full(false)
  toggle(tab, ["Ceiling fan"])
  tab.reload()
  expect tab.texts(css(".record")) == ["★ 12 yd"] and turns(tab) == ["", "1", "", "", ""]
  choose_day(tab, 21)
  expect turns(tab) == ["1", "2", "3"]
}

test "a day that couldn't be saved as the last is saved with the next change, or the next Undo" {
  tab = open_page()
  tab.set_storage_full(true)
  choose_day(tab, 22)
  toggle(tab, ["Ceiling fan"])
  expect tab.stored(:local, last_day_key) is none

  tab.set_storage_full(false)
  tab.click(each("Hint", "Undo"))
  expect tab.stored(:local, last_day_key) == `"tuesday"`
}
