import ./staging { performed, threaded }
import ./tape { inch, yard }

test "with nothing threaded, the news crosses the room at the ticker's speed" {
  // That's 207.3 inches, at 27 a second.
  expect performed(:monday, threaded([])) is Verdict { is_won: false, tick: 461, .. }
}

test "a day is won at the last tick of lunch, with more than its yards in the air" {
  rig = threaded([(:hat_stand, 300, 310), (:pulley, 560, 80), (:hat_stand, 810, 310)])
  verdict = performed(:monday, rig)
  expect verdict.is_won and verdict.tick == 16 * 60 and verdict.suspended / yard == 12
  expect not performed(:tuesday, rig).is_won
}
