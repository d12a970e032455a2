import json
import test_tabs { BrowserTab, css }
import ./audience { Stored, choose_day, last_day_key, old_save_key, open_on, record_key, rigs_key }
import ./book { Book }
import ./playbill { house_rig, opening_rig }

with test_tabs

// Each of these spoils any day's rig, by replacing a part of its JSON.
table Damage     | part: Str    | spoiled: Str {
  threaded_twice | `"route":[`  | `"route":[0,0,`
  no_such_stop   | `"route":[`  | `"route":[99,`
  out_of_bounds  | `"x":`       | `"x":-`
  too_large      | `"y":`       | `"y":99999999999999999999`
  crowded        | `"pieces":[` | `"pieces":[{"kind":"drum","x":99,"y":99},{"kind":"drum","x":99,"y":99},`
  extra_piece    | `}],"route"` | `},{"kind":"drum","x":1150,"y":190}],"route"`
  no_such_kind   | `"pulley"`   | `"piano"`
  no_pieces      | `"pieces"`   | `"peaces"`
  not_a_route    | `"route":`   | `"route":"scenic","was":`
}

// No two of the fourteen are alike.
fn own_rig(day: Day, is_aside: Bool) -> Rig {
  var own = house_rig(day)
  own.unthread(if is_aside { 0 } else { 1 })
  own
}

// Each has a day, whether it's to the rig that's put aside, and the damage done.
type Blows = List<(Day, Bool, Damage)> where it.size <= 4

// The same things, saved in one piece or else a key apiece.
fn stored_as(full: Book, is_one_piece: Bool) -> Stored {
  var stored = Stored()
  if is_one_piece {
    stored[old_save_key] = json.encode(full)
    return stored
  }

  stored[last_day_key] = json.encode(full.last_day)
  for rigged in Day.all {
    stored[rigs_key(rigged)] = json.encode(full.rigs_for(rigged))
  }

  for won, yards in full.records { stored[record_key(won)] = "{yards}" }
  stored
}

// A change and its Undo make the page save the rigs that it has read.
fn rigs_read(tab: BrowserTab, rigged: Day) -> DayRigs {
  choose_day(tab, rigged.date)
  audience.toggle(tab, [house_rig(rigged).name_of(0)])
  tab.press("ctrl+z")
  json.decode<DayRigs>(tab.stored(:local, rigs_key(rigged)) else "")
}

fn expect_only_these_lost(blows: Blows, is_one_piece: Bool) {
  var full = Book { last_day: :tuesday }
  for rigged in Day.all {
    full.rigs[rigged] = own_rig(rigged, false)
    full.put_aside[rigged] = own_rig(rigged, true)
    full.records[rigged] = 100 + rigged.date
  }

  var stored = stored_as(full, is_one_piece), left = copy full
  for (rigged, is_aside, damage) in blows {
    sound = json.encode(own_rig(rigged, is_aside))
    spoiled = sound.replace(damage.part, damage.spoiled)
    for _, edit text in stored { text = text.replace(sound, spoiled) }
    edit shelf = if is_aside { left.put_aside } else { left.rigs }
    _ = shelf.swap_remove(rigged)
  }

  tab = open_on(stored, "damaged")
  expect tab.texts(css(".wings h2")) == ["Tuesday"]
  for rigged in Day.all { expect rigs_read(tab, rigged) == left.rigs_for(rigged) }
  expect tab.texts(css(".record")) == Day.all.map(won => "★ {100 + won.date} yd")
}

test "whichever saved rigs are damaged, and however, only they are lost" (
  blows: Blows,
  is_one_piece: Bool,
) {
  set_time_limit(120s)
  expect_only_these_lost(blows, is_one_piece)
}

test "a rig with a number that's too large to read costs only itself" {
  expect_only_these_lost([(:tuesday, false, :too_large)], each(true, false))
}

test "a record or a last day that can't be read costs only itself" {
  (last_day, records, opens_on) = each(
    ("friday", `[["monday",12],["tuesday","x"]]`, "Friday"),
    ("sunday", `[["monday",12]]`, "Monday"),
  )
  (on_stage, aside) = (own_rig(:wednesday, false), own_rig(:wednesday, true))
  has_rigs = each(false, true)
  shelves = if has_rigs {
    `"rigs":[["wednesday",`
      + json.encode(on_stage)
      + `]],"put_aside":[["wednesday",`
      + json.encode(aside)
      + "]]"
  } else {
    `"rigs":[]`
  }

  var stored = Stored()
  stored[old_save_key] = `{"last_day":"` + last_day + `",` + shelves + `,"records":` + records + "}"
  tab = open_on(stored, "damaged")
  expect tab.texts(css(".wings h2")) == [opens_on]
  for _ in 0..2 {
    expect tab.texts(css(".tickets [role=tab]:has(.record)")) == ["Oct. 21 Monday ★ 12 yd"]
    audience.toggle(tab, ["Pulley"])
    tab.reload()
  }

  if has_rigs {
    expect rigs_read(tab, :wednesday) == DayRigs { on_stage, aside }
  }
}

test "a key that can't be read at all costs only what was under it" {
  full = Book {
    last_day: :tuesday,
    rigs: Map.of(Day.all, rigged => (rigged, own_rig(rigged, false))),
    records: Map.of([Day.monday, :tuesday], won => (won, 100 + won.date)),
  }

  // An older save lies underneath, with another last day and another rig.
  var stored = stored_as(full, false), older = Book { last_day: :friday }
  older.rigs[:tuesday] = house_rig(:tuesday)
  stored[old_save_key] = json.encode(older)
  (its_rigs, record) = (rigs_key(:tuesday), record_key(:tuesday))
  key = each<Text>(last_day_key, its_rigs, record, old_save_key)
  stored[key] = each(`"sunday"`, `{"on_stage":{"pie`)

  tab = open_on(stored, "damaged")
  expect tab.texts(css(".wings h2")) == [if key == last_day_key { "Monday" } else { "Tuesday" }]
  expect tab.texts(css(".record")).join(", ")
    == if key == record { "★ 121 yd" } else { "★ 121 yd, ★ 122 yd" }
  expect rigs_read(tab, :monday).on_stage == own_rig(:monday, false)
  expect rigs_read(tab, :tuesday).on_stage
    == if key == its_rigs { opening_rig(:tuesday) } else { own_rig(:tuesday, false) }
}
