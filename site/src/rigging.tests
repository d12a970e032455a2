import json
import test_tabs { css }
import ./audience { choose_day, open_page }
import ./playbill { house_rig }

with test_tabs

// Each of these spoils any day's rig, by replacing a part of its JSON.
table Damage     | part: Str    | spoiled: Str {
  threaded_twice | `"route":[`  | `"route":[0,0,`
  no_such_stop   | `"route":[`  | `"route":[99,`
  out_of_bounds  | `"x":`       | `"x":-`
  too_large      | `"y":`       | `"y":99999999999999999999`
  crowded        | `"pieces":[` | `"pieces":[{"kind":"drum","x":99,"y":99},{"kind":"drum","x":99,"y":99},`
  extra_piece    | `}],"route"` | `},{"kind":"drum","x":1150,"y":190}],"route"`
  no_such_kind   | `"pulley"`   | `"piano"`
  no_pieces      | `"pieces"`   | `"peaces"`
  not_a_route    | `"route":`   | `"route":"scenic","was":`
}

// No two of the fourteen are alike.
fn own_rig(day: Day, is_aside: Bool) -> Rig {
  var own = house_rig(day)
  own.unthread(if is_aside { 0 } else { 1 })
  own
}

// Each has a day, whether it's to the rig that's put aside, and the damage done.
type Blows = List<(Day, Bool, Damage)> where it.size <= 4

fn expect_only_these_lost(blows: Blows) {
  var full = Book { last_day: :tuesday }
  for rigged in Day.all {
    full.rigs[rigged] = own_rig(rigged, false)
    full.put_aside[rigged] = own_rig(rigged, true)
    full.records[rigged] = 100 + rigged.date
  }

  var text = json.encode(full), left = copy full
  for (rigged, is_aside, damage) in blows {
    sound = json.encode(own_rig(rigged, is_aside))
    text = text.replace(sound, sound.replace(damage.part, damage.spoiled))
    edit shelf = if is_aside { left.put_aside } else { left.rigs }
    _ = shelf.swap_remove(rigged)
  }

  tab = open_page()
  tab.store(:local, "uninformed-broker", text)
  tab.reload()
  expect tab.count(css(".record")) == 7 and tab.texts(css(".wings h2")) == ["Tuesday"]

  // This makes the page save all that it has read.
  choose_day(tab, 21)
  resaved = json.decode<Book>(tab.stored(:local, "uninformed-broker") else "")
  expect resaved.records == full.records
  for rigged in Day.all { expect resaved.rigs_for(rigged) == left.rigs_for(rigged) }
}

test "whichever saved rigs are damaged, and however, only they are lost" (blows: Blows) {
  set_time_limit(120s)
  expect_only_these_lost(blows)
}

test "a rig with a number that's too large to read costs only itself" {
  expect_only_these_lost([(:tuesday, false, :too_large)])
}
