// The spans between a rig's hooks, and how much tape each has room for.
import ./furniture { floor, hand, is_in_room, spout }
import ./geometry { Point, to_tape, to_units }
import ./prop { Prop, lamp_drop, lamp_trigger }
import ./rig { Rig, taut_length }
import ./sag { Sag, length_down_to }
import ./tape { yard }

// No span in this room wants more tape than this.
pub const longest_span = 18 * yard

// The way from one hook to the next. It holds `taut` at the least, and gathers a loop until it
// holds `full`.
pub type Span {
  pub readonly from: Point,
  pub readonly to: Point,
  pub readonly taut: Int,
  pub readonly full: Int,
}
  claim 0 <= @taut <= longest_span and 0 <= @full <= longest_span

fn Span.new(from: Point, to: Point, gathers: Bool) -> Span {
  proved require is_in_room(from) and is_in_room(to)

  taut = taut_length(from, to)
  Span {
    from,
    to,
    taut,
    full: if gathers { to_tape(length_down_to(from, to, floor)) } else { taut },
  }
}

// What it holds in the end: a full loop, or else taut tape.
pub fn Span.room(self) -> Int { max(@full, @taut) }

pub fn spans_along(props: [Prop], route: [Int]) -> List<Span> {
  var spans = List<Span>(), from = spout, is_flung = false
  for index in route {
    prop = props[index]
    spans.push(Span(from, prop.hook, is_flung or prop.gathers_before()))
    from = prop.hook
    is_flung = prop.gathers_after()
  }

  spans.push(Span(from, hand, is_flung))
  spans
}

// A rig's furniture as the act begins.
pub fn props_of(rig: Rig) -> List<Prop> { rig.pieces.map(piece => Prop(piece)) }

// A rig's spans once all its loops have gathered, if nothing gives way. `unsunk` has the same
// loops, with every lamp still where it was hung.
pub data Plan { spans: List<Span>, unsunk: List<Span> }

pub fn Plan.new(rig: Rig) -> Plan {
  claim result.spans.size == result.unsunk.size == rig.route.size + 1
  claim rig.has_lamp() or identical(result.unsunk, spans_along(props_of(rig), rig.route))

  var props = props_of(rig)
  var unsunk = copy props
  for turn, index in rig.route {
    invariant rig.has_lamp() or (identical(unsunk, props_of(rig)) and identical(props, unsunk))

    if props[index].kind != :lamp { continue }
    before = spans_along(props, rig.route)[turn]
    if before.full - before.taut >= lamp_trigger {
      unsunk[index].start(0)
      props[index].start(0)
      while props[index].sunk < lamp_drop { props[index].sink() }
    }
  }

  Plan { spans: spans_along(props, rig.route), unsunk: spans_along(unsunk, rig.route) }
}

pub fn planned_loops(rig: Rig) -> List<Sag> {
  loops = Plan(rig).spans.filter(span => span.full > span.taut)
  loops.map(span => Sag(span.from, span.to, to_units(span.full)))
}
