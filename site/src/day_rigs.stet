// A day's two rigs: the one on stage, and the player's own that a button last took off it.
import json { Json }
import ./days { Day }
import ./playbill { house_rig, is_players_own, opening_rig }
import ./rig { Rig }

pub data DayRigs { on_stage: Rig, aside: Rig? }
pub DayRigs is Json { is_saved = true }

// What Reset, Show me a way and My rig each ask for.
pub type Choice = opening | house | own

pub fn DayRigs.offer(self, day: Day, choice: Choice) -> Rig? {
  match choice {
    :opening => opening_rig(day)
    :house => house_rig(day)
    :own => @aside
  }
}

pub fn DayRigs.bring_on(edit self, day: Day, choice: Choice) {
  claim @on_stage == (old @offer(day, choice) else old @on_stage)
  claim if @on_stage != old @on_stage and is_players_own(day, old @on_stage) {
    @aside == old @on_stage
  } else {
    @aside == old @aside
  }

  // Whatever was on stage is still there, or is one press away.
  claim @on_stage == old @on_stage or any back: Choice { @offer(day, back) == old @on_stage }

  next = @offer(day, choice) else return
  if next != @on_stage and is_players_own(day, @on_stage) { @aside = @on_stage }
  @on_stage = next
}

// A tab that was asleep may have missed another's change, and mustn't write over what it never saw.
pub fn DayRigs.replace(edit self, seen: DayRigs, next: DayRigs) -> Bool {
  claim result == (old self == seen)
  claim self == if result { next } else { old self }

  if self != seen { return false }
  self = next
  true
}
