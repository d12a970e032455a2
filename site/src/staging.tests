// Helpers for tests that build a rig and run it.
import ./act { Act, Verdict }
import ./contraption { Contraption }
import ./days { Day }
import ./furniture { Kind, Piece }
import ./rig { Rig }
import ./tape { inch, yard }

// Threads the pieces in the order that they're given.
pub fn threaded(pieces: [(Kind, Int, Int)]) -> Rig {
  var rig = Rig.arranged(pieces.map(((kind, x, y)) => Piece { kind, x, y }))
    else panic("those pieces can't stand like that")
  for index in 0..pieces.size { rig.toggle(index) }
  rig
}

pub fn strung(pieces: [(Kind, Int, Int)]) -> Contraption {
  Contraption(threaded(pieces), 40 * yard)
}

// The ticker prints an inch in each tick.
pub fn run_for(edit machine: Contraption, ticks: Int) {
  for _ in 0..ticks { machine.run(inch) }
}

pub fn performed(day: Day, rig: Rig) -> Verdict {
  var act = Act(day, rig)
  loop {
    if act.verdict is some(verdict) { return verdict }
    act.step()
  }
}
