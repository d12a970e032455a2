// Where in the room each yard of the tape is.
import ./act { Act }
import ./coils
import ./contraption { Contraption, span_stretch }
import ./geometry { Point, distance, path_length, path_start, to_units }
import ./tape { yard }

// One yard, which bears one quotation. Its path runs toward the broker. The newest may be short.
pub data Strip { key number: Int, path: List<Point> }

// Returns the whole tape, from its oldest yard to the one that's coming out of the ticker.
pub fn strips(act: Act) -> List<Strip> {
  tape = act.machine.tape
  var tracer = Tracer {}
  tracer.follow(coils.heap(act.day(), tape.delivered()), tape.delivered())
  for stretch in reverse 0..tape.stretches() {
    if tape.held(stretch) == 0 { continue }
    tracer.follow(stretch_path(act.machine, stretch).reversed(), tape.held(stretch))
  }

  if tape.printed() % yard != 0 { tracer.end_strip() }
  tracer.strips
}

// Goes along the tape toward the ticker, and marks it off in yards.
data Tracer { strips: List<Strip> = [], path: List<Point> = [], position: Int = 0 }

fn Tracer.follow(edit self, path: [Point], held: Int) {
  if held == 0 { return }
  if @path.is_empty() { @path.push(path[0]) }

  // The straight pieces of a path cut its corners slightly, so positions go by its proportions.
  whole = max(path_length(path), 0.001)
  var walked = 0.0
  for at in 1..path.size {
    step = max(distance(path[at - 1], path[at]), 0.000001)
    while @to_next_yard() <= held {
      beyond = F64(@to_next_yard()) / F64(held) * whole - walked
      if beyond > step and at < path.size - 1 { break }
      @path.push(path[at - 1].mix(path[at], (beyond / step).clamp(0.0, 1.0)))
      @end_strip()
    }

    @path.push(path[at])
    walked += step
  }

  @position += held
}

fn Tracer.to_next_yard(self) -> Int { (@strips.size + 1) * yard - @position }

// The next strip begins at the very point where this one ends.
fn Tracer.end_strip(edit self) {
  @strips.push(Strip { number: @strips.size, path: @path.reversed() })
  @path = [@path[@path.size - 1]]
}

fn stretch_path(machine: Contraption, stretch: Int) -> List<Point> {
  turn = stretch / 2
  if stretch == span_stretch(turn) { return coils.folded_on_floor(span_path(machine, turn)) }

  prop = machine.props[machine.route[turn]]
  length = to_units(machine.wound(turn))
  if prop.kind == :clerk {
    coils.on_clerk(prop.hook, length)
  } else {
    coils.on_drum(prop.hook, length)
  }
}

pub fn span_path(machine: Contraption, turn: Int) -> List<Point> {
  curves = machine.curves(turn)

  // In a rig that's too long for the morning's tape, that ends partway across.
  if curves is [settled] {
    return path_start(settled.path(), to_units(machine.hanging(turn)))
  }

  curves.flat_map(curve => curve.path())
}
