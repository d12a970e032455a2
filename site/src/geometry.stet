// Points and paths in the room. The units are the picture's, and y points down.
import vectors
import ./tape { inch }

pub type Point = vectors.Vec2<F64>

// An inch is four of the picture's units.
const tape_to_a_unit = F64(inch) / 4.0

pub fn point(x: F64, y: F64) -> Point { vectors.vec2(x, y) }
pub fn distance(from: Point, to: Point) -> F64 { (to - from).length() }

pub fn to_units(tape: Int) -> F64 { F64(tape) / tape_to_a_unit }
pub fn to_tape(units: F64) -> Int { (units * tape_to_a_unit).ceil().to_int_clamped(low: 0) }

pub fn path_length(path: [Point]) -> F64 {
  var length = 0.0
  for at in 1..path.size { length += distance(path[at - 1], path[at]) }
  length
}

// Returns as much of the start of a path as has this length.
pub fn path_start(path: [Point], length: F64) -> List<Point> {
  var start: List<Point> = [path[0]], left = length
  for at in 1..path.size {
    step = distance(path[at - 1], path[at])
    if step > left {
      start.push(path[at - 1].mix(path[at], left / step))
      break
    }

    start.push(path[at])
    left -= step
  }

  start
}

// Finds by halving where `is_enough` turns true, between `low` and `high`.
pub fn least(low: F64, high: F64, is_enough: fn(F64) -> Bool) -> F64 {
  claim if 0.0 <= low <= high <= 1e6 { result <= high + 0.001 }

  var short = low, enough = high
  for halvings in 0..20 {
    invariant if 0.0 <= low <= high <= 1e6 {
      0.0 <= short <= high + F64(halvings) * 1e-5 and 0.0 <= enough <= high + F64(halvings) * 1e-5
    }

    middle = (short + enough) / 2.0
    if is_enough(middle) { enough = middle } else { short = middle }
  }

  enough
}

expect to_tape(4.0) == inch and to_units(inch) == 4.0
expect path_start([point(0, 0), point(3, 4), point(3, 10)], 8.0).last() == point(3, 7)
expect least(0.0, 10.0, x => x * x >= 9.0).is_near(3.0, 0.001)
