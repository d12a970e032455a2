// The office, and the furniture that can be moved about in it.
import json { Json }
import ./geometry { Point, distance, point }

pub const room_width = 1200.0
pub const room_height = 660.0
pub const floor = 600.0

pub spec fn is_in_room(spot: Point) -> Bool {
  0.0 <= spot.x <= room_width and 0.0 <= spot.y <= floor
}

pub proof fn room_is_small(from: Point, to: Point) {
  require is_in_room(from) and is_in_room(to)
  claim 0.0 <= distance(from, to) <= 1342.0
}

// The tape always runs from the ticker's spout to the broker's hand.
pub const spout = point(132, 408)
pub const hand = point(958, 408)

// The broker sits this far across the room.
pub const seat_x = 1060.0

// `bears` is the most yards of tape that can hang from one. Its hook can be put at any y from
// `highest` to `lowest`.
pub table Kind | title: Str    | bears: Int | highest: Int | lowest: Int {
  hat_stand    | "Hat stand"   | 4          | 310          | 310
  pulley       | "Pulley"      | 7          | 80           | 430
  fan          | "Ceiling fan" | 5          | 120          | 260
  drum         | "Drum"        | 7          | 90           | 430
  clerk        | "Clerk"       | 5          | 400          | 400
  lever        | "Lever"       | 0          | 200          | 570
  lamp         | "Lamp"        | 6          | 120          | 340
}

pub Kind is Json

// `x` and `y` are where its hook is, or a lever's pan.
pub data Piece { kind: Kind, x: Int, y: Int }
pub Piece is Json

pub fn Piece.hook(self) -> Point { point(F64(@x), F64(@y)) }

// The floor between the ticker and the lunch table is free. Over those two, things have to hang
// clear of the broker's hat.
const free_from = 210
const free_to = 870
const headroom = 190

pub fn Piece.is_in_bounds(self) -> Bool {
  50 <= @x <= 1150
    and @kind.highest <= @y <= @kind.lowest
    and (free_from <= @x <= free_to or @y <= headroom)
}

fn Piece.gap_to(self, x: Int, y: Int) -> Int { (@x - x).abs() + (@y - y).abs() }

// Returns the piece as near to this spot as its kind can go.
pub fn Piece.moved_toward(self, x: Int, y: Int) -> Piece {
  claim result.kind == @kind and result.is_in_bounds()
  claim if (Piece { kind: @kind, x, y }).is_in_bounds() { result.x == x and result.y == y }
  claim every other: Piece {
    if other.kind == @kind and other.is_in_bounds() {
      (result.x - x).abs() + (result.y - y).abs() <= (other.x - x).abs() + (other.y - y).abs()
    }
  }

  level = y.clamp(@kind.highest, @kind.lowest)
  across = if level <= headroom { x.clamp(50, 1150) } else { x.clamp(free_from, free_to) }
  beside = Piece { kind: @kind, x: across, y: level }
  above = Piece { kind: @kind, x: x.clamp(50, 1150), y: headroom }
  if above.is_in_bounds() and above.gap_to(x, y) < beside.gap_to(x, y) { above } else { beside }
}

const elbow_room = 60

pub fn are_apart(one: Piece, other: Piece) -> Bool {
  (one.x - other.x).abs() >= elbow_room or (one.y - other.y).abs() >= elbow_room
}
