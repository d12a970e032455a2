// The save that earlier versions of the page wrote, all in one piece. It's still read, and never
// written. saves.stet has the forms that are written today.
import json { Json, RawJson }
import ./day_rigs { DayRigs }
import ./days { Day }
import ./playbill { opening_rig }
import ./rig { Rig }
import ./saved_rigs { read_part, usable_rigs }

// `rigs` has those that are on stage. `records` has the most whole yards that were suspended on
// each day that's been won.
pub data OldSave {
  last_day: Day = :monday,
  rigs: Map<Day, Rig> = Map(),
  put_aside: Map<Day, Rig> = Map(),
  records: Map<Day, Int> = Map(),
}

pub OldSave is Json

pub fn read_old_save(text: Str) -> OldSave? { json.try_decode<OldSave>(text) else salvaged(text) }

// An old save whose parts are still to be read.
data Unchecked is Json {
  last_day: RawJson? = none,
  rigs: RawJson? = none,
  put_aside: RawJson? = none,
  records: RawJson? = none,
}

// Reads each part by itself, so that a damaged one costs nothing else.
fn salvaged(text: Str) -> OldSave? {
  claim match json.try_decode<Unchecked>(text) {
    some(saved) => result is some(save)
      and has_all_that_is_sound(save.records, entries_of(saved.records))
      and has_all_that_is_sound(save.rigs, entries_of(saved.rigs))
      and has_all_that_is_sound(save.put_aside, entries_of(saved.put_aside))
    none => result is none
  }

  saved = try json.try_decode<Unchecked>(text)
  OldSave {
    last_day: read_part<Day>(saved.last_day) else :monday,
    rigs: sound_entries<Rig>(entries_of(saved.rigs)),
    put_aside: sound_entries<Rig>(entries_of(saved.put_aside)),
    records: sound_entries<Int>(entries_of(saved.records)),
  }
}

// Each entry of a list has a day, and that day's rig or record.
fn entries_of(list: RawJson?) -> List<RawJson> { read_part<List<RawJson>>(list) else [] }

// Each entry that can be read is kept, unless a later one that can is for the same day.
spec fn has_all_that_is_sound<T: Json + Equal>(kept: Map<Day, T>, entries: [RawJson]) -> Bool {
  every at, entry in entries {
    if json.try_decode<(Day, T)>(entry.text()) is some((day, value)) {
      kept.get(day) == value or any later in at + 1..entries.size {
        json.try_decode<(Day, T)>(entries[later].text()) is some((same, _)) and same == day
      }
    }
  }
}

fn sound_entries<T: Json + Equal>(entries: [RawJson]) -> Map<Day, T> {
  claim has_all_that_is_sound(result, entries)

  var kept = Map<Day, T>()
  for entry in entries {
    if json.try_decode<(Day, T)>(entry.text()) is some((day, value)) { kept[day] = value }
  }

  kept
}

pub fn OldSave.rigs_for(self, day: Day) -> DayRigs {
  spec provided = opening_rig(day).kinds()
  claim result.on_stage.kinds() == provided
  claim if result.aside is some(aside) {
    aside.kinds() == provided and @put_aside.get(day) == aside
  }

  claim if @rigs.get(day) is some(saved) and saved.kinds() == provided { result.on_stage == saved }
  claim if @put_aside.get(day) is some(saved) and saved.kinds() == provided {
    result.aside == saved
  }

  usable_rigs(day, @rigs.get(day), @put_aside.get(day))
}
