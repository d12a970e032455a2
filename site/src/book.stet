// What's remembered between visits.
import json { Json }
import ./days { Day }
import ./playbill { opening_rig }
import ./rig { Rig }

// `records` has the most whole yards that were suspended on each day that's been won.
pub data Book {
  last_day: Day = :monday,
  rigs: Map<Day, Rig> = Map(),
  records: Map<Day, Int> = Map(),
}

pub Book is Json

// A saved rig is passed over unless it has just the furniture that the day provides.
pub fn Book.rig_for(self, day: Day) -> Rig {
  claim result.kinds() == opening_rig(day).kinds()
  claim if @rigs.get(day) is some(saved) and saved.kinds() == result.kinds() { result == saved }

  opening = opening_rig(day)
  if @rigs.get(day) is some(saved) and saved.kinds() == opening.kinds() { saved } else { opening }
}

// A tab that was asleep may have missed another's change, and mustn't write over what it never saw.
pub fn Book.replace_rig(edit self, day: Day, seen: Rig, next: Rig) -> Bool {
  claim result == (old @rig_for(day) == seen)
  claim if result { @rigs.get(day) == next } else { identical(self, old self) }
  claim every other: Day { other == day or @rigs.get(other) == (old @rigs).get(other) }
  claim @records == old @records

  if @rig_for(day) != seen { return false }
  @rigs[day] = next
  true
}

pub fn Book.record_win(edit self, day: Day, yards: Int) {
  claim @records.get(day) is some(record) and record >= yards
  claim every won, record in old @records { @records.get(won) is some(now) and now >= record }

  // It awards nothing that wasn't won, and costs no rig.
  claim every other: Day {
    @records.get(other) == (old @records).get(other)
      or (other == day and @records.get(day) == yards)
  }

  claim @rigs == old @rigs

  @records[day] = max(yards, @records.get(day) else yards)
}
