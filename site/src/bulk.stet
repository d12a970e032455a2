// The proof that a rig can't swallow tape for ever, which is why the news gets through in the end.
import ./spans { longest_span }
import ./tape { Tape }

// Adds up the first `count` stretches, taking each to be at least as long as the longest span. One
// can be longer than that after a fall, but neither a fall nor a tick makes this total grow.
pub spec fn bulk(tape: Tape, count: Int) -> Int {
  require 0 <= count <= tape.stretches()
  claim result >= tape.printed() - tape.marks[count]

  if count == 0 { return 0 }
  bulk(tape, count - 1) + max(tape.held(count - 1), longest_span)
}

pub proof fn bulk_when_threaded(tape: Tape, count: Int) {
  require 0 <= count <= tape.stretches()
  require every at in 0..count { tape.held(at) <= longest_span }
  claim bulk(tape, count) == count * longest_span

  if count > 0 { bulk_when_threaded(tape, count - 1) }
}

pub proof fn feeding_adds_no_bulk(before: Tape, after: Tape, count: Int) {
  require 0 <= count <= before.stretches() == after.stretches()
  require every at in 0..count { after.held(at) <= max(before.held(at), longest_span) }
  claim bulk(after, count) <= bulk(before, count)

  if count > 0 { feeding_adds_no_bulk(before, after, count - 1) }
}

pub proof fn joining_adds_no_bulk(before: Tape, after: Tape, joined: Int, count: Int) {
  require 0 <= joined and 0 <= count <= after.stretches() == before.stretches() - 2
  require every at in 0..=count {
    after.marks[at] == before.marks[if at > joined { at + 2 } else { at }]
  }

  claim bulk(after, count) <= bulk(before, if count > joined { count + 2 } else { count })

  if count > 0 { joining_adds_no_bulk(before, after, joined, count - 1) }
}
