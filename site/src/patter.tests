import ./staging { Meddling, played_out, players_rigs, threaded }

fn mishaps_with(rig: Rig) -> List<Text> { mishaps(played_out(:tuesday, rig)) }

test "a clerk is blamed for sleeping, or for spinning too soon" {
  (x, words) = each(
    (800, "The clerk slept through it."),
    (230, "The clerk was woken too early, and came unwound."),
  )
  rig = threaded([(:hat_stand, 340, 310), (:clerk, 500, 400), (:lever, x, 420)])
  expect mishaps_with(rig) == [words]
}

test "a clerk who comes unwound is blamed before a hat stand that falls five seconds later" {
  rig = threaded([
    (:hat_stand, 280, 310), (:clerk, 400, 400), (:pulley, 500, 80), (:hat_stand, 660, 310),
    (:lever, 210, 420),
  ])
  expect mishaps_with(rig) == [
    "The clerk was woken too early, and came unwound.",
    "Hat stand 2 gave way under more than 4 yards.",
  ]
}

expect mishaps_with(threaded([(:pulley, 150, 80), (:hat_stand, 400, 310)]))
  == ["Hat stand gave way under more than 4 yards."]

expect mishaps_with(threaded([(:pulley, 150, 80)])).is_empty()

// Returns what an onlooker would see go wrong in one tick.
fn witnessed(before: Act, after: Act) -> List<Text> {
  var seen = List<Text>()
  for index in before.machine.route {
    (was, now) = (before.machine.props[index], after.machine.props[index])
    if now.fell_at is not none {
      seen.push("{after.rig.name_of(index)} gave way under more than {now.kind.bears} yards.")
    }

    was_spinning = was.kind == :clerk and was.wakefulness(before.machine.tick) == :spinning
    if was_spinning and now.wakefulness(after.machine.tick) == :dizzy {
      seen.push("The clerk was woken too early, and came unwound.")
    }
  }

  seen
}

test "every mishap is told, in the order that they happened" (changes: List<Meddling>, seed: u32) {
  set_time_limit(120s)

  // This day has every kind of furniture.
  for rig in players_rigs(:black_tuesday, changes, seed) {
    var untold = mishaps(played_out(:black_tuesday, rig)), act = Act(:black_tuesday, rig)
    while act.verdict is none {
      before = copy act
      act.step()
      seen = witnessed(before, act)
      expect seen.size <= untold.size and untold[..seen.size].sorted() == seen.sorted()
      untold.remove_range(0, seen.size)
    }

    expect untold.all(words => words == "The clerk slept through it.")
  }
}
