import ./staging { Meddling, played_out, players_rigs, threaded }

fn mishaps_with(rig: Rig) -> List<Text> { mishaps(played_out(:tuesday, rig)) }

test "a clerk is blamed for sleeping, or for spinning too soon" {
  (x, words) = each(
    (800, "The clerk slept through it."),
    (230, "The clerk was woken too early, and came unwound."),
  )
  rig = threaded([(:hat_stand, 340, 310), (:clerk, 500, 400), (:lever, x, 420)])
  expect mishaps_with(rig) == [words]
}

test "a clerk who comes unwound is blamed before a hat stand that falls five seconds later" {
  rig = threaded([
    (:hat_stand, 280, 310), (:clerk, 400, 400), (:pulley, 500, 80), (:hat_stand, 660, 310),
    (:lever, 210, 420),
  ])
  expect mishaps_with(rig) == [
    "The clerk was woken too early, and came unwound.",
    "Hat stand 2 gave way under more than 4 yards.",
  ]
}

expect mishaps_with(threaded([(:pulley, 150, 80), (:hat_stand, 400, 310)]))
  == ["Hat stand gave way under more than 4 yards."]

expect mishaps_with(threaded([(:pulley, 150, 80)])).is_empty()

// Returns what an onlooker would see go wrong in one tick.
fn witnessed(before: Act, after: Act) -> List<Text> {
  var seen = List<Text>()
  for index in before.machine.route {
    (was, now) = (before.machine.props[index], after.machine.props[index])
    if now.fell_at is not none {
      seen.push("{after.rig.name_of(index)} gave way under more than {now.kind.bears} yards.")
    }

    was_spinning = was.kind == :clerk and was.wakefulness(before.machine.tick) == :spinning
    if was_spinning and now.wakefulness(after.machine.tick) == :dizzy {
      seen.push("The clerk was woken too early, and came unwound.")
    }
  }

  seen
}

test "every mishap is told, in the order that they happened" (changes: List<Meddling>, seed: u32) {
  set_time_limit(120s)

  // This day has every kind of furniture.
  for rig in players_rigs(:black_tuesday, changes, seed) {
    var untold = mishaps(played_out(:black_tuesday, rig)), act = Act(:black_tuesday, rig)
    while act.verdict is none {
      before = copy act
      act.step()
      seen = witnessed(before, act)
      expect seen.size <= untold.size and untold[..seen.size].sorted() == seen.sorted()
      untold.remove_range(0, seen.size)
    }

    expect untold.all(words => words == "The clerk slept through it.")
  }
}

// Watches a rig's lunch, and returns the causes that an onlooker would give at the end of it.
fn onlookers_causes(day: Day, rig: Rig) -> List<Text> {
  var act = Act(day, rig), bells = List<Text>()
  while act.verdict is none {
    sleepers = act.machine.route.filter(at => not act.machine.props[at].has_started())
    act.step()
    for at in sleepers {
      prop = act.machine.props[at]
      if prop.kind != :clerk or not prop.has_started() or act.broker.is_stopped() { continue }
      seconds = (F64(day.lunch * 60 - act.machine.tick) / 6.0).ceil() / 10.0
      bells.push("The bell rang with {seconds.to_fixed(1)} seconds of lunch to go.")
    }
  }

  if not act.broker.is_stopped() { return [] }
  var first = mishaps(act)
  first.truncate(1)
  (room, wanted) = (Estimate(day, rig).room, day.speed * day.lunch / 36)
  if room < wanted * yard {
    first + bells + ["The rig had room for only {room / yard} of the {wanted} yards wanted."]
  } else if first.is_empty() {
    bells + ["There was room enough, but the tape was too slow to fill it."]
  } else {
    first + bells
  }
}

test "a loss has the causes that an onlooker would give, whatever happens after lunch" (
  changes: List<Meddling>,
  seed: u32,
) {
  set_time_limit(120s)

  // These days have a clerk.
  for day in [Day.black_thursday, :black_monday, :black_tuesday] {
    for rig in players_rigs(day, changes, seed) {
      expect causes(played_out(day, rig)) == onlookers_causes(day, rig)
    }
  }
}

fn bells_told(act: Act) -> List<Text> { causes(act).filter(words => words.starts_with("The bell")) }

test "the bell wakes a clerk in the tick that he falls, but not in the next" {
  (y, rung_at) = each((460, 50), (461, 51))
  rig = threaded([
    (:hat_stand, 300, 310),
    (:pulley, 100, 80),
    (:clerk, 870, 400),
    (:pulley, 200, 80),
    (:lever, 220, y),
  ])
  act = played_out(:black_tuesday, rig)
  expect act.machine.props[2].fell_at == 50 and act.machine.props[4].started_at == rung_at
  expect bells_told(act).size == if rung_at == 50 { 1 } else { 0 }
}

test "a bell that rings just as the news arrives is too late, and he has slept through it" {
  (y, ticks_early) = each((434, 2), (435, 0))
  rig = threaded([(:clerk, 500, 400), (:fan, 840, 120), (:pulley, 900, 120), (:lever, 870, y)])
  act = played_out(:black_tuesday, rig)
  expect act.machine.props[3].started_at == act.eaten() - ticks_early
  expect bells_told(act).size == if ticks_early > 0 { 1 } else { 0 }
  expect mishaps(act).has("The clerk slept through it.") == (ticks_early == 0)
}
