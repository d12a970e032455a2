// The lever's rule: it tips, and rings its bell, as tape comes down on its pan from above.
//
// The rule has two halves, since a fall changes what's known about the tape.
//
// - Until a piece falls, tape can only *sag* from where it was strung. So it has come down on a pan
//   if it hangs that low, and wouldn't if it were taut.
// - After a fall, a span may begin below a pan, and be hauled up through it. How it hangs is then
//   no guide, so tape has to *land*: to be above the pan in one tick, and as low as it in the next.
//
// The tick of the first fall has both halves, since its tape sags before the piece gives way.
import ./contraption { Contraption, span_stretch }
import ./geometry { Point, to_units }
import ./prop { Prop }
import ./sag { Sag }
import ./spans { Span }
import ./tape { Tape }

// A pan reaches this far on each side of its middle.
const pan_reach = 24.0

// A slope may pass under one rim and yet over the middle, so both halves try the whole pan, and
// then its middle alone.
const reaches = [pan_reach, 0.0]

// Returns the levers that tip in the tick from `before` to `after`. `fed` is the tape partway
// through that tick, once it has run on, but before any lamp has sunk or any piece has fallen.
pub fn levers_to_tip(before: Contraption, fed: Tape, after: Contraption) -> List<Int> {
  proved require fed.stretches() == before.tape.stretches()
  claim never panics
  claim every index in result { 0 <= index < after.props.size }

  var tipping = List<Int>()
  if not after.props.any(is_level_lever) { return tipping }

  can_sag = not has_had_a_fall(before)
  moves = if has_had_a_fall(after) { moves_between(before, after) } else { [] }
  for index, prop in after.props {
    if not is_level_lever(prop) { continue }
    has_sagged = can_sag and sags_on(prop.hook, before.spans, fed)
    if has_sagged or moves.any(move => move.lands_on(prop.hook)) { tipping.push(index) }
  }

  tipping
}

// A lever rings its bell as it tips, and that wakes the clerk.
pub fn tip(edit props: List<Prop>, lever: Int, tick: Int) {
  props[lever].start(tick)
  for edit prop in props {
    if prop.kind == :clerk { prop.start(tick) }
  }
}

fn is_level_lever(prop: Prop) -> Bool { prop.kind == :lever and not prop.has_started() }

fn has_had_a_fall(machine: Contraption) -> Bool {
  machine.props.any(prop => prop.fell_at is not none)
}

// This is the rule until a piece falls.
fn sags_on(pan: Point, spans: [Span], tape: Tape) -> Bool {
  for turn, span in spans {
    length = tape.held(span_stretch(turn))
    for reach in reaches {
      if hangs_to(pan, reach, span, length) and not hangs_to(pan, reach, span, span.taut) {
        return true
      }
    }
  }

  false
}

// Whether this length of tape would hang as low as a pan, within `reach` of its middle.
fn hangs_to(pan: Point, reach: F64, span: Span, length: Int) -> Bool {
  curve = Sag(span.from, span.to, to_units(length))
  curve.lowest_between(pan.x - reach, pan.x + reach) is some(level) and level >= pan.y
}

// The curves that a span's tape hung in a tick ago, and those that it hangs in now.
data Move { before: List<Sag>, after: List<Sag> }

// Spans are paired by the hook that they lead to, so one that has just begun to drop is paired with
// both that it was made from.
fn moves_between(before: Contraption, after: Contraption) -> List<Move> {
  var moves = List<Move>(), was = List<Sag>()
  for turn in 0..before.spans.size {
    was.append(before.curves(turn))
    if moves.size < after.spans.size and before.route.get(turn) == after.route.get(moves.size) {
      moves.push(Move { before: replace(edit was, []), after: after.curves(moves.size) })
    }
  }

  moves
}

// This is the rule from the first fall on.
fn Move.lands_on(self, pan: Point) -> Bool {
  for reach in reaches {
    was = strands_between(@before, pan.x - reach, pan.x + reach)
    now = strands_between(@after, pan.x - reach, pan.x + reach)
    if was.size == now.size {
      for at, level in was {
        if level < pan.y <= now[at] { return true }
      }
    } else if was.max() is some(lowest) and now.max() is some(level) and lowest < pan.y <= level {
      // A strand has swung into reach or out of it, or two have become one, so there's no telling
      // which is which. But all the tape here was above the pan, and now some of it isn't.
      return true
    }
  }

  false
}

// Returns the y of the lowest tape from `left` to `right`, for tape that hangs in several curves,
// one after another. Where it doubles back, each strand has a level of its own.
fn strands_between(curves: [Sag], left: F64, right: F64) -> List<F64> {
  var levels = List<F64>(), is_leftward = false
  for curve in curves {
    level = curve.lowest_between(left, right) else continue
    so_far = if curve.runs_leftward() == is_leftward { levels.pop() } else { none }
    levels.push(max(level, so_far else level))
    is_leftward = curve.runs_leftward()
  }

  levels
}
