import ./playbill { house_rig }
import ./staging { threaded }

fn heard(take act: Act) -> List<Cue> {
  var cues = List<Cue>()
  while not act.is_over() {
    before = copy act
    act.step()
    cues.append(cues_between(before, act))
  }

  cues.filter(cue => cue != :clatter)
}

expect heard(Act(:black_thursday, house_rig(:black_thursday)))
  == [:bell, :fanfare, :crash, :crash, :crash]

expect heard(Act(:tuesday, threaded([(:pulley, 150, 80), (:hat_stand, 400, 310)])))
  == [:crash, :dirge]
