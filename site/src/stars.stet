// Which wins earn a star, and the record that goes with it.
import ./days { Day }
import ./playbill { house_rig, is_players_own, opening_rig }
import ./rig { Rig }

// Returns a day's record once it has been won. Only a win with the player's own rig counts.
pub fn record_after(record: Int?, day: Day, rig: Rig, yards: Int) -> Int? {
  claim if rig == house_rig(day) or rig == opening_rig(day) {
    result == record
  } else {
    result is some(now) and now >= yards
  }

  // It lowers no record, and awards nothing that wasn't won.
  claim if record is some(before) { result is some(now) and now >= before }
  claim result == record or result == yards

  if is_players_own(day, rig) { max(yards, record else yards) } else { record }
}
