import ./rig { Rig }
import ./staging { played_out, threaded }

fn mishaps_with(rig: Rig) -> List<Text> { mishaps(played_out(:tuesday, rig)) }

test "a clerk is blamed for sleeping, or for spinning too soon" {
  (x, words) = each(
    (800, "The clerk slept through it."),
    (230, "The clerk was woken too early, and came unwound."),
  )
  rig = threaded([(:hat_stand, 340, 310), (:clerk, 500, 400), (:lever, x, 420)])
  expect mishaps_with(rig) == [words]
}

test "a clerk who comes unwound is blamed before a hat stand that falls five seconds later" {
  rig = threaded([
    (:hat_stand, 280, 310), (:clerk, 400, 400), (:pulley, 500, 80), (:hat_stand, 660, 310),
    (:lever, 210, 420),
  ])
  expect mishaps_with(rig) == [
    "The clerk was woken too early, and came unwound.",
    "Hat stand 2 gave way under more than 4 yards.",
  ]
}

expect mishaps_with(threaded([(:pulley, 150, 80), (:hat_stand, 400, 310)]))
  == ["Hat stand gave way under more than 4 yards."]

expect mishaps_with(threaded([(:pulley, 150, 80)])).is_empty()
