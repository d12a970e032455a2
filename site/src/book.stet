// What's remembered between visits.
import json { Json, RawJson }
import ./day_rigs { DayRigs }
import ./days { Day }
import ./playbill { house_rig, is_players_own, opening_rig }
import ./rig { Rig }

// `rigs` has those that are on stage. `records` has the most whole yards that were suspended on
// each day that's been won.
pub data Book {
  last_day: Day = :monday,
  rigs: Map<Day, Rig> = Map(),
  put_aside: Map<Day, Rig> = Map(),
  records: Map<Day, Int> = Map(),
}

pub Book is Json

pub fn read_book(text: Str) -> Book? { json.try_decode<Book>(text) else salvaged(text) }

// A saved book whose rigs are still to be read. Each entry has a day and its rig.
data Unchecked is Json {
  last_day: Day = :monday,
  rigs: List<RawJson> = [],
  put_aside: List<RawJson> = [],
  records: Map<Day, Int> = Map(),
}

// Reads each rig by itself, so that a damaged one costs nothing else.
fn salvaged(text: Str) -> Book? {
  claim match json.try_decode<Unchecked>(text) {
    some(saved) => result is some(book) and book.records == saved.records
    none => result is none
  }

  saved = try json.try_decode<Unchecked>(text)
  Book {
    last_day: saved.last_day,
    rigs: sound_rigs(saved.rigs),
    put_aside: sound_rigs(saved.put_aside),
    records: saved.records,
  }
}

fn sound_rigs(entries: [RawJson]) -> Map<Day, Rig> {
  var rigs = Map<Day, Rig>()
  for entry in entries {
    if json.try_decode<(Day, Rig)>(entry.text()) is some((day, rig)) { rigs[day] = rig }
  }

  rigs
}

// A saved rig is passed over unless it has just the furniture that the day provides.
fn saved_for(day: Day, rigs: Map<Day, Rig>) -> Rig? {
  saved = try rigs.get(day)
  if saved.kinds() == opening_rig(day).kinds() { saved } else { none }
}

pub fn Book.rigs_for(self, day: Day) -> DayRigs {
  spec provided = opening_rig(day).kinds()
  claim result.on_stage.kinds() == provided
  claim if result.aside is some(aside) {
    aside.kinds() == provided and @put_aside.get(day) == aside
  }

  claim if @rigs.get(day) is some(saved) and saved.kinds() == provided { result.on_stage == saved }
  claim if @put_aside.get(day) is some(saved) and saved.kinds() == provided {
    result.aside == saved
  }

  DayRigs {
    on_stage: saved_for(day, @rigs) else opening_rig(day),
    aside: saved_for(day, @put_aside),
  }
}

// A tab that was asleep may have missed another's change, and mustn't write over what it never saw.
pub fn Book.replace_rigs(edit self, day: Day, seen: DayRigs, next: DayRigs) -> Bool {
  claim result == (old @rigs_for(day) == seen)
  claim if result {
    @rigs.get(day) == next.on_stage and @put_aside.get(day) == next.aside
  } else {
    identical(self, old self)
  }

  claim every other: Day { other == day or @rigs.get(other) == (old @rigs).get(other) }
  claim every other: Day {
    other == day or @put_aside.get(other) == (old @put_aside).get(other)
  }

  claim @records == old @records

  if @rigs_for(day) != seen { return false }
  @rigs[day] = next.on_stage
  if next.aside is some(aside) { @put_aside[day] = aside } else { _ = @put_aside.swap_remove(day) }
  true
}

// Only a win with the player's own rig counts.
pub fn Book.record_win(edit self, day: Day, rig: Rig, yards: Int) {
  claim if rig == house_rig(day) or rig == opening_rig(day) {
    identical(self, old self)
  } else {
    @records.get(day) is some(record) and record >= yards
  }

  claim every won, record in old @records { @records.get(won) is some(now) and now >= record }

  // It awards nothing that wasn't won, and costs no rig.
  claim every other: Day {
    @records.get(other) == (old @records).get(other)
      or (other == day and @records.get(day) == yards)
  }

  claim @rigs == old @rigs and @put_aside == old @put_aside

  if is_players_own(day, rig) { @records[day] = max(yards, @records.get(day) else yards) }
}
