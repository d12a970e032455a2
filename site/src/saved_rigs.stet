// How a day's saved rigs are read back. One that's damaged costs only itself.
import json { Json, RawJson }
import ./day_rigs { DayRigs }
import ./days { Day }
import ./playbill { opening_rig }
import ./rig { Rig }

// A day's two saved rigs, which are still to be read.
data UncheckedRigs is Json { on_stage: RawJson? = none, aside: RawJson? = none }

pub fn read_rigs(day: Day, text: Str) -> DayRigs {
  spec provided = opening_rig(day).kinds()
  claim result.on_stage.kinds() == provided
  claim if result.aside is some(aside) { aside.kinds() == provided }

  saved = json.try_decode<UncheckedRigs>(text) else UncheckedRigs {}
  usable_rigs(day, read_part<Rig>(saved.on_stage), read_part<Rig>(saved.aside))
}

// Returns none if this part of a save is missing or damaged.
pub fn read_part<T: Json>(part: RawJson?) -> T? { json.try_decode<T>((try part).text()) }

// A saved rig is passed over unless it has just the furniture that the day provides.
fn if_provided(day: Day, saved: read Rig?) -> Rig? {
  if saved?.kinds() == opening_rig(day).kinds() { saved } else { none }
}

pub fn usable_rigs(day: Day, on_stage: read Rig?, aside: read Rig?) -> DayRigs {
  DayRigs {
    on_stage: if_provided(day, on_stage) else opening_rig(day),
    aside: if_provided(day, aside),
  }
}
