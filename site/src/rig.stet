// A rig is what the player builds: where the furniture stands, and how the tape is threaded.
import json { Json }
import ./furniture { Kind, Piece, are_apart, hand, room_width, spout }
import ./geometry { Point, distance, to_tape }

// `route` has the places in `pieces` of those that the tape goes round, starting from the ticker.
pub type Rig { pub readonly pieces: List<Piece>, pub readonly route: List<Int> = [] }
  // Each piece is somewhere that it can stand or hang, and none is on top of another.
  claim every piece in @pieces { piece.is_in_bounds() }
  // allow(slow-guard): a rig has a dozen or so pieces.
  claim every later in 0..@pieces.size {
    every earlier in 0..later { are_apart(@pieces[earlier], @pieces[later]) }
  }
  // The tape goes round nothing twice, and only round things that have a hook.
  claim every stop in @route { 0 <= stop < @pieces.size and @pieces[stop].kind != :lever }
  // allow(slow-guard): a rig has a dozen or so pieces.
  claim every later in 0..@route.size {
    every earlier in 0..later { @route[earlier] != @route[later] }
  }

pub Rig is Json

// The office has room for only so many pieces, since no two can share a square of 60 units.
pub const most_pieces = 200

pub proof fn office_fills_up(rig: Rig) {
  claim rig.pieces.size <= most_pieces

  pigeonhole_in_range(rig.pieces, piece => piece.x / 60 * 10 + piece.y / 60, 0, most_pieces)
}

// Returns a rig with nothing threaded, or none if the pieces can't stand like that.
pub fn Rig.arranged(pieces: [Piece]) -> Rig? {
  var rig = Rig { pieces: [] }
  for piece in pieces {
    if not piece.is_in_bounds() or not rig.pieces.all(other => are_apart(other, piece)) {
      return none
    }

    rig.pieces.push(piece)
  }

  rig
}

pub fn Rig.kinds(self) -> List<Kind> { @pieces.map(piece => piece.kind) }

pub spec fn Rig.has_lamp(self) -> Bool {
  any index in @route { @pieces[index].kind == :lamp }
}

// Moves a piece as near to a spot as it can go. It stays put if another is in the way there.
pub fn Rig.move(edit self, index: Int, x: Int, y: Int) {
  require 0 <= index < @pieces.size
  claim @kinds() == old @kinds() and @route == old @route
  claim every at, piece in @pieces { at == index or piece == old @pieces[at] }

  spec wanted = (old @pieces)[index].moved_toward(x, y)
  spec is_free = every at, other in old @pieces { at == index or are_apart(other, wanted) }
  claim @pieces[index] == if is_free { wanted } else { old @pieces[index] }

  moved = @pieces[index].moved_toward(x, y)
  for at, other in @pieces {
    if at != index and not are_apart(other, moved) { return }
  }

  @pieces[index] = moved
}

// Even the shortest steps cross the room in this many.
const most_steps = room_width.to_int_clamped()

spec fn Rig.has_room_at(self, index: Int, x: Int, y: Int) -> Bool {
  require 0 <= index < @pieces.size

  // Nothing can stand outside the room.
  if not (0 <= x <= 1200 and 0 <= y <= 660) { return false }
  moved = Piece { kind: @pieces[index].kind, x, y }
  moved.is_in_bounds() and every at, other in @pieces { at == index or are_apart(other, moved) }
}

// Moves a piece by one step, or by as many as it takes to get past whatever is in the way.
pub fn Rig.nudge(edit self, index: Int, right: Int, down: Int) {
  require 0 <= index < @pieces.size

  // It keeps to the line that it's pushed along.
  claim if right == 0 { @pieces[index].x == old @pieces[index].x }
  claim if down == 0 { @pieces[index].y == old @pieces[index].y }

  // If any step along that line is free, however far off, it goes to the first that is.
  spec from = (old @pieces)[index]
  claim every steps: Int {
    if (right == 0) != (down == 0)
        and steps >= 1
        and (old self).has_room_at(index, from.x + right * steps, from.y + down * steps) {
      any taken in 1..=steps {
        @pieces[index].x == from.x + right * taken and @pieces[index].y == from.y + down * taken
      }
    }
  }

  start = copy @pieces[index]
  for steps in 1..=most_steps {
    invariant identical(self, old self)
    invariant every tried in 1..steps {
      (right == 0 and down == 0)
        or not @has_room_at(index, start.x + right * tried, start.y + down * tried)
    }

    next = start.moved_toward(start.x + right * steps, start.y + down * steps)
    if (right == 0 and next.x != start.x) or (down == 0 and next.y != start.y) { return }
    @move(index, next.x, next.y)
    if @pieces[index] != start { return }
  }
}

pub fn Rig.unthread(edit self, index: Int) {
  claim @pieces == old @pieces and not @route.has(index)
  claim @route == (old @route).filter(stop => stop != index)

  if @route.find(index) is some(turn) { _ = @route.remove(turn) }
}

// Takes the tape round a piece at this turn in the route, in place of any turn that it had.
pub fn Rig.thread(edit self, index: Int, turn: Int) {
  require 0 <= index < @pieces.size
  claim @pieces == old @pieces
  claim @route.has(index) == (@pieces[index].kind != :lever)

  // The other pieces stay threaded, in the same order.
  spec others = (old @route).filter(stop => stop != index)
  spec place = max(min(turn, others.size), 0)
  claim @route
    == if @route.has(index) { others[..place] + [index] + others[place..] } else { others }

  if @pieces[index].kind == :lever { return }
  @unthread(index)
  @route.insert(turn.clamp(0, @route.size), index)
}

// Takes the tape off a piece, or else takes it round that piece last.
pub fn Rig.toggle(edit self, index: Int) {
  require 0 <= index < @pieces.size
  claim @pieces == old @pieces
  claim @route
    == if old @route.has(index) or @pieces[index].kind == :lever {
      (old @route).filter(stop => stop != index)
    } else {
      old @route + [index]
    }

  if @route.has(index) { @unthread(index) } else { @thread(index, @route.size) }
}

// The points that the tape is held at, from the ticker to the broker.
pub fn Rig.hooks(self) -> List<Point> {
  [spout] + @route.map(index => @pieces[index].hook()) + [hand]
}

// How much tape it takes to thread the rig.
pub fn Rig.length(self) -> Int {
  hooks = @hooks()
  var length = 0
  for at in 1..hooks.size { length += taut_length(hooks[at - 1], hooks[at]) }
  length
}

// Even taut paper droops a little.
pub fn taut_length(from: Point, to: Point) -> Int { to_tape(distance(from, to) * 1.004) }

// Pieces get a number only if there are several of their kind.
pub fn Rig.name_of(self, index: Int) -> Text {
  kind = @pieces[index].kind
  if @pieces.count(piece => piece.kind == kind) == 1 { return kind.title }
  "{kind.title} {@pieces[..index].count(piece => piece.kind == kind) + 1}"
}
