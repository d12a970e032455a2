import random
import ./act { Act }
import ./forewarned { first_fall }
import ./playbill { house_rig, opening_rig }
import ./staging { Meddling, players_rigs, threaded }

test "with nothing threaded, the room is the 5.76 yards across the office" {
  estimate = Estimate(:tuesday, opening_rig(:tuesday))
  expect estimate.burdens.is_empty() and estimate.room * 100 / yard == 575
}

// This model is written from the rules, in yards, and shares no code with the estimate. A hook has
// how far across the room it is, and how high.
type ModelHook = (F64, F64)

fn model_hook(x: Int, y: Int) -> ModelHook { (F64(x) / 144.0, F64(600 - y) / 144.0) }

// A catenary that rises by h from its lowest point is sqrt(h² + 2ah) long and a·acosh(1 + h/a)
// wide.
fn model_span(from: ModelHook, to: ModelHook, is_loop: Bool) -> F64 {
  width = (to.0 - from.0).abs()
  if not is_loop { return width.hypot(to.1 - from.1) * 1.004 }

  var low = 0.0, high = 100.0
  for _ in 0..50 {
    a = (low + high) / 2.0
    if a * ((1.0 + from.1 / a).acosh() + (1.0 + to.1 / a).acosh()) < width {
      low = a
    } else {
      high = a
    }
  }

  (from.1 * (from.1 + 2.0 * low)).sqrt() + (to.1 * (to.1 + 2.0 * low)).sqrt()
}

fn model_slack(hooks: [ModelHook], loops: [Bool], at: Int) -> F64 {
  model_span(hooks[at], hooks[at + 1], loops[at]) - model_span(hooks[at], hooks[at + 1], false)
}

fn model_load(hooks: [ModelHook], loops: [Bool], turn: Int) -> F64 {
  before = model_span(hooks[turn], hooks[turn + 1], loops[turn])
  (before + model_span(hooks[turn + 1], hooks[turn + 2], loops[turn + 1])) / 2.0
}

fn is_about(tape: Int, yards: F64) -> Bool { (F64(tape) / F64(yard) - yards).abs() < 0.002 }

fn expect_as_modeled(day: Day, rig: Rig) {
  stops = rig.route.map(index => rig.pieces[index])
  hung =
    [model_hook(132, 408)] + stops.map(stop => model_hook(stop.x, stop.y)) + [model_hook(958, 408)]
  var sunk = copy hung, loops = List.filled(stops.size + 1, false)
  for turn, stop in stops {
    if stop.kind == :hat_stand { loops[turn] = true }
    if stop.kind == :fan { loops[turn + 1] = true }
    if stop.kind == :lamp and model_slack(sunk, loops, turn) >= 2.0 {
      loops[turn + 1] = true
      sunk[turn + 1] = model_hook(stop.x, stop.y + 70)
    }
  }

  estimate = Estimate(day, rig)
  expect estimate.burdens.map(burden => burden.index) == rig.route

  var room = 0.0
  for at, is_loop in loops { room += model_span(sunk[at], sunk[at + 1], is_loop) }
  for turn, burden in estimate.burdens {
    kind = stops[turn].kind
    load = model_load(sunk, loops, turn)
    expect is_about(burden.load, load)
    expect (burden.mark == :overloaded) == (load > F64(kind.bears))
    expect (burden.mark == :doubtful) == (load <= F64(kind.bears) < model_load(hung, loops, turn))

    expect (burden.wound is not none) == (kind is :drum | :clerk)
    wound = burden.wound else continue
    slack = model_slack(sunk, loops, turn) + model_slack(sunk, loops, turn + 1)
    winds = min(if kind == :drum { slack } else { F64(day.speed) * 4.0 / 36.0 }, 10.0)
    expect is_about(wound, winds)
    room += winds
  }

  expect is_about(estimate.room, room)
}

test "the estimate agrees with a plain model, even of a rig that's too long" (
  day: Day,
  changes: List<Meddling>,
  seed: u32,
) {
  for rig in players_rigs(day, changes, seed) {
    expect_as_modeled(day, rig)

    var whole = copy rig
    for index in 0..rig.pieces.size {
      if not rig.route.has(index) { whole.toggle(index) }
    }

    expect_as_modeled(day, whole)
  }
}

// Plays lunch as far as the first fall. Until then, no unmarked piece may so much as wobble.
fn expect_forewarned(day: Day, rig: Rig) {
  expect first_fall(day, rig) is :none_fell | :marked

  unmarked = Estimate(day, rig).burdens.filter(burden => burden.mark is none)
  var act = Act(day, rig)
  while act.verdict is none and act.machine.route == rig.route {
    act.step()
    for burden in unmarked {
      prop = act.machine.props[burden.index]
      expect prop.strain == 0 and prop.fell_at is none
    }
  }
}

expect first_fall(:monday, opening_rig(:monday)) == :marked
expect first_fall(:black_tuesday, house_rig(:black_tuesday)) == :none_fell

test "the first piece to give way during lunch was marked" (changes: List<Meddling>, seed: u32) {
  set_time_limit(120s)
  for day in Day.all {
    for rig in players_rigs(day, changes, seed) { expect_forewarned(day, rig) }
  }
}

// Between two lamps, a loop is deeper for a moment than its dotted line. If it gathered fast enough
// then, as when the clerk comes unwound, it could pull down a lamp that the estimate leaves up.
test "nor does one lamp's sinking catch the estimate out about the next" (seed: u32) {
  set_time_limit(120s)
  var dice = random.new(seed)
  var rig = threaded([
    (:clerk, 210, 400), (:fan, 300, 200), (:lamp, 400, 340), (:lamp, 800, 340), (:fan, 870, 260),
    (:lever, 350, 570),
  ])
  for _ in 0..12 {
    var next = copy rig
    next.move(dice.below(6), dice.below(1200), dice.below(660))
    if next.length() > Day.black_tuesday.news() { continue }
    rig = next
    expect_as_modeled(:black_tuesday, rig)
    expect_forewarned(:black_tuesday, rig)
  }
}
