// What's remembered between visits, and how it's read back.
import json { Json, RawJson }
import ./day_rigs { DayRigs }
import ./days { Day }
import ./playbill { house_rig, is_players_own, opening_rig }
import ./rig { Rig }

// A save in one piece, as earlier versions of the page wrote it. `rigs` has those that are on
// stage. `records` has the most whole yards that were suspended on each day that's been won.
pub data Book {
  last_day: Day = :monday,
  rigs: Map<Day, Rig> = Map(),
  put_aside: Map<Day, Rig> = Map(),
  records: Map<Day, Int> = Map(),
}

pub Book is Json

pub fn read_book(text: Str) -> Book? { json.try_decode<Book>(text) else salvaged(text) }

// A saved book whose parts are still to be read.
data Unchecked is Json {
  last_day: RawJson? = none,
  rigs: RawJson? = none,
  put_aside: RawJson? = none,
  records: RawJson? = none,
}

// Reads each part by itself, so that a damaged one costs nothing else.
fn salvaged(text: Str) -> Book? {
  claim match json.try_decode<Unchecked>(text) {
    some(saved) => result is some(book)
      and has_all_that_is_sound(book.records, entries_of(saved.records))
      and has_all_that_is_sound(book.rigs, entries_of(saved.rigs))
      and has_all_that_is_sound(book.put_aside, entries_of(saved.put_aside))
    none => result is none
  }

  saved = try json.try_decode<Unchecked>(text)
  Book {
    last_day: read_part<Day>(saved.last_day) else :monday,
    rigs: sound_entries<Rig>(entries_of(saved.rigs)),
    put_aside: sound_entries<Rig>(entries_of(saved.put_aside)),
    records: sound_entries<Int>(entries_of(saved.records)),
  }
}

fn read_part<T: Json>(part: RawJson?) -> T? { json.try_decode<T>((try part).text()) }

// Each entry of a list has a day, and that day's rig or record.
fn entries_of(list: RawJson?) -> List<RawJson> { read_part<List<RawJson>>(list) else [] }

// Each entry that can be read is kept, unless a later one that can is for the same day.
spec fn has_all_that_is_sound<T: Json + Equal>(kept: Map<Day, T>, entries: [RawJson]) -> Bool {
  every at, entry in entries {
    if json.try_decode<(Day, T)>(entry.text()) is some((day, value)) {
      kept.get(day) == value or any later in at + 1..entries.size {
        json.try_decode<(Day, T)>(entries[later].text()) is some((same, _)) and same == day
      }
    }
  }
}

fn sound_entries<T: Json + Equal>(entries: [RawJson]) -> Map<Day, T> {
  claim has_all_that_is_sound(result, entries)

  var kept = Map<Day, T>()
  for entry in entries {
    if json.try_decode<(Day, T)>(entry.text()) is some((day, value)) { kept[day] = value }
  }

  kept
}

// A saved rig is passed over unless it has just the furniture that the day provides.
fn if_provided(day: Day, saved: read Rig?) -> Rig? {
  if saved?.kinds() == opening_rig(day).kinds() { saved } else { none }
}

fn usable_rigs(day: Day, on_stage: read Rig?, aside: read Rig?) -> DayRigs {
  DayRigs {
    on_stage: if_provided(day, on_stage) else opening_rig(day),
    aside: if_provided(day, aside),
  }
}

pub fn Book.rigs_for(self, day: Day) -> DayRigs {
  spec provided = opening_rig(day).kinds()
  claim result.on_stage.kinds() == provided
  claim if result.aside is some(aside) {
    aside.kinds() == provided and @put_aside.get(day) == aside
  }

  claim if @rigs.get(day) is some(saved) and saved.kinds() == provided { result.on_stage == saved }
  claim if @put_aside.get(day) is some(saved) and saved.kinds() == provided {
    result.aside == saved
  }

  usable_rigs(day, @rigs.get(day), @put_aside.get(day))
}

// A day's two saved rigs, which are still to be read.
data UncheckedRigs is Json { on_stage: RawJson? = none, aside: RawJson? = none }

pub fn read_rigs(day: Day, text: Str) -> DayRigs {
  spec provided = opening_rig(day).kinds()
  claim result.on_stage.kinds() == provided
  claim if result.aside is some(aside) { aside.kinds() == provided }

  saved = json.try_decode<UncheckedRigs>(text) else UncheckedRigs {}
  usable_rigs(day, read_part<Rig>(saved.on_stage), read_part<Rig>(saved.aside))
}

// Returns a day's record once it has been won. Only a win with the player's own rig counts.
pub fn record_after(record: Int?, day: Day, rig: Rig, yards: Int) -> Int? {
  claim if rig == house_rig(day) or rig == opening_rig(day) {
    result == record
  } else {
    result is some(now) and now >= yards
  }

  // It lowers no record, and awards nothing that wasn't won.
  claim if record is some(before) { result is some(now) and now >= before }
  claim result == record or result == yards

  if is_players_own(day, rig) { max(yards, record else yards) } else { record }
}
