// What a pointer is aiming at. `reach` is how far it may miss by, which is more for a finger.
import ./furniture { Kind, Piece }
import ./geometry { Point, distance, point }
import ./rig { Rig }

pub type Target = piece(Int) | span(Int)

// A piece's outline takes in all that's within a radius of the line from its hook to another point.
table outline(kind: Kind) -> (Point, F64) {
  :hat_stand => (point(0, 270), 20.0)
  :pulley    => (point(0, 0), 26.0)
  :fan       => (point(0, -36), 36.0)
  :drum      => (point(0, 0), 58.0)
  :clerk     => (point(0, 170), 34.0)
  :lever     => (point(96, 0), 24.0)
  :lamp      => (point(0, -28), 34.0)
}

fn distance_to_line(spot: Point, from: Point, to: Point) -> F64 {
  run = to - from
  part = (spot - from).dot(run) / max(run.length_squared(), 1.0)
  distance(spot, from.mix(to, part.clamp(0.0, 1.0)))
}

fn miss(piece: Piece, spot: Point) -> F64 {
  (end, radius) = outline(piece.kind)
  distance_to_line(spot, piece.hook(), piece.hook() + end) - radius
}

fn nearest(misses: [F64], reach: F64) -> Int? {
  least = try misses.min()
  if least <= reach { misses.find(least) } else { none }
}

pub fn hook_at(rig: Rig, spot: Point, reach: F64) -> Int? {
  nearest(rig.pieces.map(piece => distance(spot, piece.hook())), 24.0 + reach)
}

// Hooks come first, so that a piece can be picked out from behind a larger one.
pub fn piece_at(rig: Rig, spot: Point, reach: F64) -> Int? {
  hook_at(rig, spot, 0.0) else nearest(rig.pieces.map(piece => miss(piece, spot)), reach)
}

pub fn target_at(rig: Rig, spot: Point, reach: F64) -> Target? {
  if piece_at(rig, spot, reach) is some(index) { return :piece(index) }
  hooks = rig.hooks()
  misses = List.filled_by(hooks.size - 1, at => distance_to_line(spot, hooks[at], hooks[at + 1]))
  :span(try nearest(misses, 30.0 + reach))
}
