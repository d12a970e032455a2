// The state of the rigging: the day's rig, the gesture that's changing it, and what Undo goes back
// to.
import extra/undo { History }
import ./days { Day }
import ./geometry { Point }
import ./grip { Grip }
import ./playbill { opening_rig }
import ./rig { Rig }

pub var day = Day.monday
var settled = opening_rig(:monday)
pub var gesture: Grip? = none
var history = History<Rig>.new()

pub live rig = @gesture?.rig else @settled
pub live is_too_long = @rig.length() > @day.news()
pub live can_undo = @history.can_undo()

pub fn set(next: Rig) {
  let_go()
  if next == @settled { return }
  @history.record(@settled)
  @settled = next
}

fn change(make_change: fn(edit Rig)) {
  var next = copy @settled
  make_change(edit next)
  set(next)
}

pub fn toggle(index: Int) { change(it => it.toggle(index)) }
pub fn nudge(index: Int, right: Int, down: Int) { change(it => it.nudge(index, right, down)) }

pub fn undo() {
  let_go()
  @history.undo(edit @settled)
}

pub fn press(spot: Point, reach: F64) { @gesture = Grip.press(@settled, spot, reach) }

pub fn drag_to(spot: Point) {
  if edit @gesture is some(grip) { grip.drag_to(spot) }
}

pub fn release() {
  var grip = @gesture.take() else return
  grip.release()
  set(grip.rig)
}

pub fn let_go() { @gesture = none }
