// The state of the rigging: the day's rig, the gesture that's changing it, and what Undo goes back
// to.
import storage
import extra/undo { History }
import extra/undo { History }
import ./book { Book }
import ./days { Day }
import ./geometry { Point }
import ./grip { Grip }
import ./rig { Rig }

live book = storage.slot("uninformed-broker", Book {}, on.outside_change: start_afresh())

pub var day = @book.value.last_day
pub var gesture: Grip? = none
var history = History<Rig>.new()

live settled = @book.value.rig_for(@day)
pub live records = @book.value.records
pub live rig = @gesture?.rig else @settled
pub live is_too_long = @rig.length() > @day.news()
pub live can_undo = @history.can_undo()

pub fn turn_to(chosen: Day) {
  start_afresh()
  @day = chosen
  @book.change(it => it.last_day = chosen)
}

fn start_afresh() {
  let_go()
  @history.clear()
}

pub fn record_win(yards: Int) {
  today = @day
  @book.change(it => it.record_win(today, yards))
}

pub fn set(next: Rig) {
  let_go()
  if next == @settled { return }
  @history.record(@settled)
  save(next)
}

fn save(next: Rig) {
  today = @day
  @book.change(it => it.rigs[today] = copy next)
}

fn change(make_change: fn(edit Rig)) {
  var next = copy @settled
  make_change(edit next)
  set(next)
}

pub fn toggle(index: Int) { change(it => it.toggle(index)) }
pub fn thread(index: Int, turn: Int) { change(it => it.thread(index, turn)) }
pub fn nudge(index: Int, right: Int, down: Int) { change(it => it.nudge(index, right, down)) }

pub fn undo() {
  let_go()
  var earlier = copy @settled
  if @history.undo(edit earlier) { save(earlier) }
}

pub fn press(spot: Point, reach: F64) { @gesture = Grip.press(@settled, spot, reach) }

pub fn drag_to(spot: Point) {
  if edit @gesture is some(grip) { grip.drag_to(spot) }
}

pub fn release() {
  var grip = @gesture.take() else return
  grip.release()
  set(grip.rig)
}

pub fn let_go() { @gesture = none }
