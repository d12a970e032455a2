import ./playbill { house_rig }
import ./staging { Meddling, performed, played_out, players_rigs, threaded }
import ./tape { inch, yard }

test "with nothing threaded, the news crosses the room at the ticker's speed" {
  // That's 207.3 inches, at 27 a second.
  expect performed(:monday, threaded([])) is Verdict { is_won: false, tick: 461, .. }
}

test "a day is won at the last tick of lunch, with more than its yards in the air" {
  rig = threaded([(:hat_stand, 300, 310), (:pulley, 560, 80), (:hat_stand, 810, 310)])
  verdict = performed(:monday, rig)
  expect verdict.is_won and verdict.tick == 16 * 60 and verdict.suspended / yard == 12
  expect not performed(:tuesday, rig).is_won
}

test "a win's finale takes four seconds, and up to one more if the wreckage holds tape back" {
  expect played_out(:monday, house_rig(:monday)).machine.collapse == 240
  act = played_out(:black_tuesday, house_rig(:black_tuesday))
  expect 240 < act.machine.collapse < 300
  expect act.machine.tape.delivered() / yard == 26 + 71  // That's the morning's, and the burial's.
}

test "any act ends, and its tape never has to stretch" (
  day: Day,
  changes: List<Meddling>,
  seed: u32,
) {
  set_time_limit(120s)
  for rig in players_rigs(day, changes, seed) {
    var act = Act(day, rig)
    while not act.is_over() {
      act.step()
      expect act.machine.tick < act.eaten() + 10 * 60
      for turn in 0..act.machine.spans.size { expect act.machine.slack(turn) >= 0 }
    }
  }
}
