import ./rig { Rig }
import ./staging { played_out, threaded }

fn mishaps_with(rig: Rig) -> List<Text> { mishaps(played_out(:tuesday, rig)) }

test "a clerk is blamed for sleeping, or for spinning too soon" {
  (x, words) = each(
    (800, "The clerk slept through it."),
    (230, "The clerk was woken too early, and came unwound."),
  )
  rig = threaded([(:hat_stand, 340, 310), (:clerk, 500, 400), (:lever, x, 420)])
  expect mishaps_with(rig) == [words]
}

expect mishaps_with(threaded([(:pulley, 150, 80), (:hat_stand, 400, 310)]))
  == ["Hat stand gave way under more than 4 yards."]

expect mishaps_with(threaded([(:pulley, 150, 80)])).is_empty()
