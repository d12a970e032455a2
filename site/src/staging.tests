// Helpers for tests that build a rig and run it.
import random
import ./act { Act, Verdict }
import ./contraption { Contraption }
import ./days { Day }
import ./furniture { Kind, Piece }
import ./playbill { house_rig, opening_rig }
import ./rig { Rig }
import ./tape { inch, yard }

// Threads the pieces in the order that they're given.
pub fn threaded(pieces: [(Kind, Int, Int)]) -> Rig {
  var rig = Rig.arranged(pieces.map(((kind, x, y)) => Piece { kind, x, y }))
    else panic("those pieces can't stand like that")
  for index in 0..pieces.size { rig.toggle(index) }
  rig
}

pub fn strung(pieces: [(Kind, Int, Int)]) -> Contraption {
  Contraption(threaded(pieces), 40 * yard)
}

// Each of these rigs is too much for its second piece, which has tape wound on it by then.
pub const overwound: List<List<(Kind, Int, Int)>> = [
  [(:fan, 210, 260), (:drum, 1050, 90), (:pulley, 210, 80), (:pulley, 700, 200)],
  [
    (:fan, 210, 260), (:clerk, 870, 400), (:hat_stand, 500, 310), (:pulley, 560, 310),
    (:lever, 540, 480),
  ],
]

// The ticker prints an inch in each tick.
pub fn run_for(edit machine: Contraption, ticks: Int) {
  for _ in 0..ticks { machine.run(inch) }
}

pub fn performed(day: Day, rig: Rig) -> Verdict {
  var act = Act(day, rig)
  loop {
    if act.verdict is some(verdict) { return verdict }
    act.step()
  }
}

pub fn played_out(day: Day, rig: Rig) -> Act {
  var act = Act(day, rig)
  while not act.is_over() { act.step() }
  act
}

// One thing that a player might do to a rig.
pub type Meddling =
  | nudge(piece: u8, x: i8, y: i8)
  | rethread(piece: u8, turn: u8)
  | toggle(piece: u8)

// Returns three rigs that the ticker could be started on. The first is near the house's and often
// wins, the second has little threaded, and the third has its furniture anywhere.
pub fn players_rigs(day: Day, changes: [Meddling], seed: u32) -> List<Rig> {
  starts = [house_rig(day), opening_rig(day), scattered(day, seed)]
  starts.map(start => meddled_with(day, start, changes))
}

// Drags and threads the pieces at random, which tends to use up the morning's tape.
fn scattered(day: Day, seed: u32) -> Rig {
  var rig = opening_rig(day), dice = random.new(seed)
  count = rig.pieces.size
  for _ in 0..10 * count {
    var next = rig
    next.move(dice.below(count), dice.below(1200), dice.below(660))
    next.thread(dice.below(count), dice.below(count))
    if next.length() <= day.news() { rig = next }
  }

  rig
}

// Skips any change that the morning's tape is too short for, since the ticker can't be started
// then.
fn meddled_with(day: Day, take rig: Rig, changes: [Meddling]) -> Rig {
  count = rig.pieces.size
  for change in changes {
    var next = rig
    match change {
      :nudge(piece, x, y) => {
        index = Int(piece) % count
        next.move(index, rig.pieces[index].x + 2 * Int(x), rig.pieces[index].y + 2 * Int(y))
      }
      :rethread(piece, turn) => next.thread(Int(piece) % count, Int(turn) % count)
      :toggle(piece) => next.toggle(Int(piece) % count)
    }

    if next.length() <= day.news() { rig = next }
  }

  rig
}
