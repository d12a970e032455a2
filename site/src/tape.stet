// The tape, and the account of where every bit of it is.
//
// A *position* is a distance along the tape from its oldest end. On its way from the ticker to the
// broker's hand, the tape passes through a row of *stretches*, such as a loop or the coil on a
// drum. Only the positions at which one stretch meets the next are kept, so there's no way to
// write down a gap, an overlap or a second ribbon.

// Lengths of tape are whole numbers of this small unit, so that none is lost to rounding.
pub const inch = 600
pub const yard = 36 * inch

// `marks[0]` is at the ticker, and the last mark is at the broker's hand.
pub type Tape { pub readonly marks: List<Int> }
  claim @marks.size >= 2
  claim every mark in @marks { mark >= 0 }
  claim every far in 0..@marks.size {
    every near in 0..far { @marks[near] >= @marks[far] }
  }

// Returns a tape that's all in the first of its stretches.
pub fn Tape.new(printed: Int, stretches: Int) -> Tape {
  require printed >= 0 and stretches >= 1
  claim result.printed() == printed and result.delivered() == 0
  claim result.stretches() == stretches

  var marks = List.filled(stretches + 1, 0)
  marks[0] = printed
  Tape { marks }
}

pub fn Tape.stretches(self) -> Int { @marks.size - 1 }
pub fn Tape.printed(self) -> Int { @marks[0] }

// How much has gone through the broker's hand, and so lies in the heap.
pub fn Tape.delivered(self) -> Int { @marks[@marks.size - 1] }

pub fn Tape.suspended(self) -> Int { @printed() - @delivered() }

pub fn Tape.held(self, stretch: Int) -> Int {
  require 0 <= stretch < @stretches()
  claim result >= 0

  @marks[stretch] - @marks[stretch + 1]
}

pub fn Tape.print(edit self, length: Int) {
  require length >= 0
  claim @printed() == old @printed() + length
  claim @marks.size == old @marks.size and @marks[1..] == old @marks[1..]

  @marks[0] += length
}

// Moves tape out of a stretch and into the next, or from the last one into the broker's hand.
pub fn Tape.pass(edit self, stretch: Int, length: Int) {
  require 0 <= stretch < @stretches() and 0 <= length <= @held(stretch)
  claim @marks.size == old @marks.size
  claim @held(stretch) == old @held(stretch) - length
  claim every at in 0..@marks.size { at == stretch + 1 or @marks[at] == old @marks[at] }

  @marks[stretch + 1] += length
}

// Makes one stretch of this one and the next, as when whatever stood between them falls over.
pub fn Tape.join(edit self, stretch: Int) {
  require 0 <= stretch < @stretches() - 1
  claim @stretches() == old @stretches() - 1
  claim @held(stretch) == old @held(stretch) + old @held(stretch + 1)
  claim @printed() == old @printed() and @delivered() == old @delivered()

  _ = @marks.remove(stretch + 1)
}

spec fn Tape.holds(self, stretch: Int, position: Int) -> Bool {
  0 <= stretch < @stretches() and @marks[stretch + 1] <= position < @marks[stretch]
}

// Whatever has been printed is in the heap or in some stretch.
pub proof fn every_inch_is_somewhere(tape: Tape, position: Int) {
  require 0 <= position < tape.printed()
  claim position < tape.delivered() or any at in 0..tape.stretches() { tape.holds(at, position) }
}

pub proof fn no_inch_is_in_two_places(tape: Tape, position: Int, one: Int, other: Int) {
  require tape.holds(one, position)
  claim tape.delivered() <= position < tape.printed()
  claim if tape.holds(other, position) { one == other }
}

// What was printed earlier is never further from the broker than what was printed later.
pub proof fn nothing_overtakes(tape: Tape, earlier: Int, later: Int, ahead: Int, behind: Int) {
  require earlier < later and tape.holds(ahead, earlier) and tape.holds(behind, later)
  claim ahead >= behind
}
