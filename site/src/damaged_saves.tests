// Damage to a save costs only the part that's damaged. That's tried on the readers by themselves,
// and then on the page.
import json { Json }
import test_tabs { BrowserTab, css, wait }
import ./audience {
  Stored, choose_day, last_day_key, old_save_key, open_on, open_page, record_key, rigs_key, toggle,
  turns,
}
import ./day_rigs { DayRigs }
import ./days { Day }
import ./old_save { OldSave, read_old_save }
import ./playbill { house_rig, opening_rig }
import ./rig { Rig }
import ./saved_rigs { read_rigs }

test "a rig that was saved with other furniture is passed over" {
  var save = OldSave {}
  save.rigs[:monday] = opening_rig(:friday)
  save.put_aside[:monday] = opening_rig(:friday)
  expect save.rigs_for(:monday) == DayRigs { on_stage: opening_rig(:monday), aside: none }
}

// Each of these is JSON, and none is a day, a rig, a record or a list of them.
const junk: List<Text> = [
  "null", "true", "1.5", "1e999", "99999999999999999999", `"12"`, `"sunday"`, `"\ud800"`, "[]",
  "[[]]", `["monday"]`, `["monday",1,2]`, "\{}", `{"a":1,"a":2}`, "[".repeat(40) + "]".repeat(40),
]

type Field = rigs | put_aside | records
type Reach = list | entry | its_day | its_value

// Junk takes the place of the last day, or of some part of one of the three lists.
type Blot = last_day(u8) | listed(Field, Day, Reach, u8)

fn junk_at(blots: [Blot], field: Field, day: Day, reach: Reach) -> Text? {
  for blot in blots {
    :listed(hit, hit_day, hit_reach, choice) = blot else continue
    if hit == field and hit_reach == reach and (hit_day == day or reach == :list) {
      return junk[Int(choice) % junk.size]
    }
  }

  none
}

fn blotted_list<T: Json>(blots: [Blot], field: Field, values: Map<Day, T>) -> Text {
  entries = values.map((day, value) => {
    its_day = junk_at(blots, field, day, :its_day) else json.encode(day)
    its_value = junk_at(blots, field, day, :its_value) else json.encode(value)
    junk_at(blots, field, day, :entry) else "[{its_day},{its_value}]"
  })

  junk_at(blots, field, :monday, :list) else "[{entries.join(",")}]"
}

fn unblotted<T: Copy>(blots: [Blot], field: Field, take values: Map<Day, T>) -> Map<Day, T> {
  values.retain((day, _) => Reach.all.all(reach => junk_at(blots, field, day, reach) is none))
  values
}

fn expect_only_the_blotted_lost(blots: [Blot]) {
  rigs = Map.of(Day.all, day => (day, house_rig(day)))
  put_aside = Map.of(Day.all, day => (day, opening_rig(day)))
  records = Map.of(Day.all, day => (day, 100 + day.date))
  var last_day = Day.friday, last_day_text = `"friday"`
  for blot in blots {
    :last_day(choice) = blot else continue
    last_day = :monday
    last_day_text = junk[Int(choice) % junk.size]
  }

  text = json.object()
    .raw("last_day", last_day_text)
    .raw("rigs", blotted_list(blots, :rigs, rigs))
    .raw("put_aside", blotted_list(blots, :put_aside, put_aside))
    .raw("records", blotted_list(blots, :records, records))
    .finish()

  expect read_old_save(text) == OldSave {
    last_day,
    rigs: unblotted(blots, :rigs, rigs),
    put_aside: unblotted(blots, :put_aside, put_aside),
    records: unblotted(blots, :records, records),
  }
}

test "whatever parts of a save are junk, all the rest is read" (blots: List<Blot>) {
  expect_only_the_blotted_lost(blots)
}

test "any junk in any one part of a save costs only that part" {
  for choice in 0..junk.size {
    expect_only_the_blotted_lost([:last_day(u8(choice))])
    for field in Field.all {
      for reach in Reach.all {
        expect_only_the_blotted_lost([:listed(field, :tuesday, reach, u8(choice))])
      }
    }
  }
}

test "junk in place of one of a day's two rigs costs only that one" {
  (spoiled, sound) = (each(junk), house_rig(:friday))
  day_rigs = json.object().raw("on_stage", spoiled).put("aside", sound).finish()
  expect read_rigs(:friday, day_rigs) == DayRigs { on_stage: opening_rig(:friday), aside: sound }
  other = json.object().put("on_stage", sound).raw("aside", spoiled).finish()
  expect read_rigs(:friday, other) == DayRigs { on_stage: sound, aside: none }
}

test "a saved rig that couldn't have been built is ignored" with test_tabs {
  tab = open_page()
  toggle(tab, ["Pulley"])
  saved = tab.stored(:local, rigs_key(:monday)) else panic("nothing was saved")
  tab.store(:local, rigs_key(:monday), saved.replace("[0,1]", each("[1,1]", "[1,7]")))
  tab.reload()
  expect turns(tab) == ["1", "", ""]
}

test "Tuesday's damaged rig costs neither Monday's rig nor its star" with test_tabs {
  tab = open_page()
  toggle(tab, ["Pulley", "Hat stand 2"])
  tab.click("Start the ticker")
  wait(17s)
  choose_day(tab, 22)
  toggle(tab, ["Ceiling fan"])
  saved = tab.stored(:local, rigs_key(:tuesday)) else panic("nothing was saved")
  tab.store(:local, rigs_key(:tuesday), saved.replace(`"route":[1]`, `"route":[1,1]`))

  // The second time round, other things have been saved since the damage.
  for piece in ["Drum", "Pulley"] {
    tab.reload()
    choose_day(tab, 22)
    expect turns(tab) == ["", "", "", "", ""]
    choose_day(tab, 21)
    expect turns(tab) == ["1", "2", "3"] and tab.texts(css(".record")) == ["★ 12 yd"]
    choose_day(tab, 23)
    toggle(tab, [piece])
  }

  expect turns(tab) == ["", "", "1", "", "2"]
}

test "a save that can't be read at all starts afresh" with test_tabs {
  tab = open_page()
  tab.store(:local, old_save_key, each("", "[]", `{"records":[["monday",12]],"rigs":[[`))
  tab.reload()
  expect turns(tab) == ["1", "", ""] and tab.count(css(".record")) == 0
  toggle(tab, ["Pulley"])
  tab.reload()
  expect turns(tab) == ["1", "2", ""]
}

// Each of these spoils any day's rig, by replacing a part of its JSON.
table Damage     | part: Str    | spoiled: Str {
  threaded_twice | `"route":[`  | `"route":[0,0,`
  no_such_stop   | `"route":[`  | `"route":[99,`
  out_of_bounds  | `"x":`       | `"x":-`
  too_large      | `"y":`       | `"y":99999999999999999999`
  crowded        | `"pieces":[` | `"pieces":[{"kind":"drum","x":99,"y":99},{"kind":"drum","x":99,"y":99},`
  extra_piece    | `}],"route"` | `},{"kind":"drum","x":1150,"y":190}],"route"`
  no_such_kind   | `"pulley"`   | `"piano"`
  no_pieces      | `"pieces"`   | `"peaces"`
  not_a_route    | `"route":`   | `"route":"scenic","was":`
}

// No two of the fourteen are alike.
fn own_rig(day: Day, is_aside: Bool) -> Rig {
  var own = house_rig(day)
  own.unthread(if is_aside { 0 } else { 1 })
  own
}

// Each has a day, whether it's to the rig that's put aside, and the damage done.
type Blows = List<(Day, Bool, Damage)> where it.size <= 4

// The same things, saved in one piece or else a key apiece.
fn stored_as(full: OldSave, is_one_piece: Bool) -> Stored {
  var stored = Stored()
  if is_one_piece {
    stored[old_save_key] = json.encode(full)
    return stored
  }

  stored[last_day_key] = json.encode(full.last_day)
  for rigged in Day.all {
    stored[rigs_key(rigged)] = json.encode(full.rigs_for(rigged))
  }

  for won, yards in full.records { stored[record_key(won)] = "{yards}" }
  stored
}

// A change and its Undo make the page save the rigs that it has read.
fn rigs_read(tab: BrowserTab, rigged: Day) -> DayRigs {
  choose_day(tab, rigged.date)
  toggle(tab, [house_rig(rigged).name_of(0)])
  tab.press("ctrl+z")
  json.decode<DayRigs>(tab.stored(:local, rigs_key(rigged)) else "")
}

fn expect_only_these_lost(blows: Blows, is_one_piece: Bool) {
  var full = OldSave { last_day: :tuesday }
  for rigged in Day.all {
    full.rigs[rigged] = own_rig(rigged, false)
    full.put_aside[rigged] = own_rig(rigged, true)
    full.records[rigged] = 100 + rigged.date
  }

  var stored = stored_as(full, is_one_piece), left = copy full
  for (rigged, is_aside, damage) in blows {
    sound = json.encode(own_rig(rigged, is_aside))
    spoiled = sound.replace(damage.part, damage.spoiled)
    for _, edit text in stored { text = text.replace(sound, spoiled) }
    edit shelf = if is_aside { left.put_aside } else { left.rigs }
    _ = shelf.swap_remove(rigged)
  }

  tab = open_on(stored, "damaged")
  expect tab.texts(css(".wings h2")) == ["Tuesday"]
  for rigged in Day.all { expect rigs_read(tab, rigged) == left.rigs_for(rigged) }
  expect tab.texts(css(".record")) == Day.all.map(won => "★ {100 + won.date} yd")
}

test "whichever saved rigs are damaged, and however, only they are lost" (
  blows: Blows,
  is_one_piece: Bool,
) with test_tabs {
  set_time_limit(120s)
  expect_only_these_lost(blows, is_one_piece)
}

test "a rig with a number that's too large to read costs only itself" with test_tabs {
  expect_only_these_lost([(:tuesday, false, :too_large)], each(true, false))
}

test "a record or a last day that can't be read costs only itself" with test_tabs {
  (last_day, records, opens_on) = each(
    ("friday", `[["monday",12],["tuesday","x"]]`, "Friday"),
    ("sunday", `[["monday",12]]`, "Monday"),
  )
  (on_stage, aside) = (own_rig(:wednesday, false), own_rig(:wednesday, true))
  has_rigs = each(false, true)
  shelves = if has_rigs {
    `"rigs":[["wednesday",`
      + json.encode(on_stage)
      + `]],"put_aside":[["wednesday",`
      + json.encode(aside)
      + "]]"
  } else {
    `"rigs":[]`
  }

  var stored = Stored()
  stored[old_save_key] = `{"last_day":"` + last_day + `",` + shelves + `,"records":` + records + "}"
  tab = open_on(stored, "damaged")
  expect tab.texts(css(".wings h2")) == [opens_on]
  for _ in 0..2 {
    expect tab.texts(css(".tickets [role=tab]:has(.record)")) == ["Oct. 21 Monday ★ 12 yd"]
    toggle(tab, ["Pulley"])
    tab.reload()
  }

  if has_rigs {
    expect rigs_read(tab, :wednesday) == DayRigs { on_stage, aside }
  }
}

test "a key that can't be read at all costs only what was under it" with test_tabs {
  full = OldSave {
    last_day: :tuesday,
    rigs: Map.of(Day.all, rigged => (rigged, own_rig(rigged, false))),
    records: Map.of([Day.monday, :tuesday], won => (won, 100 + won.date)),
  }

  // An older save lies underneath, with another last day and another rig.
  var stored = stored_as(full, false), older = OldSave { last_day: :friday }
  older.rigs[:tuesday] = house_rig(:tuesday)
  stored[old_save_key] = json.encode(older)
  (its_rigs, record) = (rigs_key(:tuesday), record_key(:tuesday))
  key = each<Text>(last_day_key, its_rigs, record, old_save_key)
  stored[key] = each(`"sunday"`, `{"on_stage":{"pie`)

  tab = open_on(stored, "damaged")
  expect tab.texts(css(".wings h2")) == [if key == last_day_key { "Monday" } else { "Tuesday" }]
  expect tab.texts(css(".record")).join(", ")
    == if key == record { "★ 121 yd" } else { "★ 121 yd, ★ 122 yd" }
  expect rigs_read(tab, :monday).on_stage == own_rig(:monday, false)
  expect rigs_read(tab, :tuesday).on_stage
    == if key == its_rigs { opening_rig(:tuesday) } else { own_rig(:tuesday, false) }
}

test "a win replaces a record that can't be read" with test_tabs {
  var stored = Stored()
  stored[record_key(:monday)] = `"x"`
  tab = open_on(stored, "damaged")
  expect tab.count(css(".record")) == 0
  toggle(tab, ["Pulley", "Hat stand 2"])
  tab.click("Start the ticker")
  wait(17s)
  tab.reload()
  expect tab.texts(css(".tickets [role=tab]:has(.record)")) == ["Oct. 21 Monday ★ 12 yd"]
}
