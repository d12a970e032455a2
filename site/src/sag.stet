// How a length of tape hangs between two points, which is in a catenary.
import ./furniture { floor, is_in_room, room_is_small }
import ./geometry { Point, distance, least, point }

// The curve is `scale * cosh(phase)`, and its phase runs evenly from `first` to `last` on the way
// across from one end to the other.
pub type Sag { from: Point, to: Point, scale: F64, first: F64, last: F64 }

pub fn Sag.new(from: Point, to: Point, length: F64) -> Sag {
  // No catenary is quite vertical or quite straight.
  width = max((to.x - from.x).abs(), 0.5)
  rise = from.y - to.y
  hung = max(length, width.hypot(rise) + 0.001)

  half = half_phase((hung * hung - rise * rise).sqrt() / width)
  middle = (rise / hung).atanh()
  Sag { from, to, scale: width / (2.0 * half), first: middle - half, last: middle + half }
}

// Solves sinh(z) = ratio * z by Newton's method, from a guess that's a little too large.
fn half_phase(ratio: F64) -> F64 {
  var z = min((6.0 * (ratio - 1.0)).sqrt(), (2.0 * ratio).ln() + 3.0)
  for _ in 0..8 { z -= (z.sinh() - ratio * z) / (z.cosh() - ratio) }
  z
}

pub fn Sag.runs_leftward(self) -> Bool { @to.x < @from.x }

// `part` is how far across, from 0 to 1.
fn Sag.at(self, part: F64) -> Point {
  phase = @first + (@last - @first) * part
  point(@from.x + (@to.x - @from.x) * part, @from.y + @scale * (@first.cosh() - phase.cosh()))
}

// How far across the curve turns upward, which may be beyond either end.
fn Sag.bottom(self) -> F64 { @first / (@first - @last) }

pub fn Sag.lowest(self) -> F64 { @at(@bottom().clamp(0.0, 1.0)).y }

// Returns the y of the lowest tape from `left` to `right`, or none if there's no tape there.
pub fn Sag.lowest_between(self, left: F64, right: F64) -> F64? {
  if right < min(@from.x, @to.x) or left > max(@from.x, @to.x) { return none }
  width = @to.x - @from.x
  if width == 0.0 { return @lowest() }

  (one, other) = ((left - @from.x) / width, (right - @from.x) / width)
  @at(@bottom().clamp(min(one, other), max(one, other)).clamp(0.0, 1.0)).y
}

pub fn Sag.path(self) -> List<Point> {
  claim result.size > 0

  steps = 36
  List.filled_by(steps + 1, step => @at(F64(step) / F64(steps)))
}

// Returns the length of the loop between two points that just touches a level below them both.
pub fn length_down_to(from: Point, to: Point, level: F64) -> F64 {
  claim if is_in_room(from) and is_in_room(to) and level == floor { result <= 2550.0 }

  straight = distance(from, to)
  proof if is_in_room(from) and is_in_room(to) { room_is_small(from, to) }
  squared_off = straight + (level - from.y) + (level - to.y)
  least(straight, squared_off, length => Sag(from, to, length).lowest() >= level)
}
