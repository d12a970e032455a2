// One gesture on the stage, from the press to the release. It works on its own copy of the rig, so
// there's nothing to put back if it's interrupted.
import ./aim { Target, hook_at, piece_at, target_at }
import ./geometry { Point, distance }
import ./rig { Rig }

pub type Grip {
  pub readonly rig: Rig,
  pub readonly held: Target,
  pub readonly at: Point,
  pub readonly before: Rig,
  pressed_at: Point,
  reach: F64,
  is_drag: Bool = false,
}

pub fn Grip.press(rig: Rig, spot: Point, reach: F64) -> Grip? {
  held = try target_at(rig, spot, reach)
  Grip { rig, held, at: spot, pressed_at: spot, before: rig, reach }
}

pub fn Grip.drag_to(edit self, spot: Point) {
  @at = spot
  if distance(spot, @pressed_at) > @reach / 2.0 { @is_drag = true }
  if not @is_drag { return }

  match @held {
    :piece(index) => {
      hook = @before.pieces[index].hook() + spot - @pressed_at
      @rig.move(index, hook.x.round().to_int_clamped(), hook.y.round().to_int_clamped())
    }
    :span(turn) => @snag(hook_at(@rig, spot, @reach), turn)
  }
}

// Tape that's pulled over a free hook catches on it, and the hand goes on with the next span.
fn Grip.snag(edit self, found: Int?, turn: Int) {
  index = found else return
  if @rig.route.has(index) { return }
  @rig.thread(index, turn)
  if @rig.route.has(index) { @held = :span(turn + 1) }
}

// A press on a piece that never became a drag threads it, or unthreads it.
pub fn Grip.release(edit self) {
  match @held {
    :piece(index) => if not @is_drag { @rig.toggle(index) }
    :span(turn) => @snag(piece_at(@rig, @at, @reach), turn)
  }
}
