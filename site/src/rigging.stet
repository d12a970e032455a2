// The state of the rigging: the day's rig, the gesture that's changing it, and what Undo goes back
// to.
import storage
import extra/undo { History }
import ./book { Book }
import ./days { Day }
import ./geometry { Point }
import ./grip { Grip }
import ./rig { Rig }

// This tab's changes to one day's rig, and the rig that they led to.
data Trail { history: History<Rig>, end: Rig }

live book = storage.slot("uninformed-broker", Book {}, on.outside_change: catch_up())

pub var day = @book.value.last_day
pub var gesture: Grip? = none
var trails = Map<Day, Trail>()

live settled = @book.value.rig_for(@day)
pub live records = @book.value.records
pub live rig = @gesture?.rig else @settled
pub live is_too_long = @rig.length() > @day.news()
pub live can_undo = @trails.get(@day) is some(trail) and trail.history.can_undo()

pub fn turn_to(chosen: Day) {
  let_go()
  @day = chosen
  @book.change(it => it.last_day = chosen)
}

// Once another tab has changed a rig, a drag or an Undo of the old one would erase its work.
fn catch_up() {
  if @gesture is some(grip) and grip.before != @settled { let_go() }
  saved = @book.value
  @trails.retain((rigged, trail) => trail.end == saved.rig_for(rigged))
}

pub fn record_win(yards: Int) {
  today = @day
  @book.change(it => it.record_win(today, yards))
}

pub fn set(next: Rig) {
  let_go()
  before = copy @settled
  if next == before or not save(next) { return }

  edit trail = @trails.get_or_insert(@day, Trail { history: History.new(), end: next })
  trail.history.record(before)
  trail.end = next
}

// Returns false if another tab has changed the day's rig meanwhile.
fn save(next: Rig) -> Bool {
  (today, seen) = (@day, @settled)
  @book.change(it => it.replace_rig(today, seen, next))
}

fn change(make_change: fn(edit Rig)) {
  var next = copy @settled
  make_change(edit next)
  set(next)
}

pub fn toggle(index: Int) { change(it => it.toggle(index)) }
pub fn thread(index: Int, turn: Int) { change(it => it.thread(index, turn)) }
pub fn nudge(index: Int, right: Int, down: Int) { change(it => it.nudge(index, right, down)) }

pub fn undo() {
  let_go()
  var trail = @trails.get(@day) else return
  if trail.history.undo(edit trail.end) and save(trail.end) { @trails[@day] = trail }
}

pub fn press(spot: Point, reach: F64) { @gesture = Grip.press(@settled, spot, reach) }

pub fn drag_to(spot: Point) {
  if edit @gesture is some(grip) { grip.drag_to(spot) }
}

pub fn release() {
  var grip = @gesture.take() else return
  grip.release()
  set(grip.rig)
}

pub fn let_go() { @gesture = none }
