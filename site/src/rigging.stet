// The state of the rigging: the day's rigs, the gesture that's changing one, and what Undo goes
// back to.
import extra/undo { History }
import ./day_rigs { Choice, DayRigs }
import ./days { Day }
import ./estimate { Estimate }
import ./geometry { Point }
import ./grip { Grip }
import ./hint { Hint, next_hint }
import ./playbill { house_rig }
import ./rig { Rig }
import ./saves { saves }

// This tab's changes to one day's rigs, and what they led to.
data Trail { history: History<DayRigs>, end: DayRigs }

live saved = saves(on.outside_change: catch_up())

pub var day = @saved.last_day
pub var gesture: Grip? = none
var trails = Map<Day, Trail>()
var last_hint: Hint? = none

live rigs = @saved.rigs_for(@day)
live settled = @rigs.on_stage
pub live rig = @gesture?.rig else @settled
pub live is_too_long = @rig.length() > @day.news()
pub live estimate = Estimate(@day, @rig)
pub live can_bring_back = @rigs.aside is some(aside) and aside != @settled
pub live can_undo = @trails.get(@day) is some(trail) and trail.history.can_undo()
pub live can_hint = @settled != house_rig(@day)

// A drag hides the hint as soon as it alters the rig, but may yet be abandoned.
pub live shown_hint = if @last_hint?.rig == @rig { @last_hint } else { none }

pub fn record_for(played: Day) -> Int? { @saved.record_for(played) }

pub fn turn_to(chosen: Day) {
  let_go()
  forget_hint()
  @day = chosen
  @saved.turn_to(chosen)
}

// Once another tab has changed a rig, a drag or an Undo of the old one would erase its work.
fn catch_up() {
  if @gesture is some(grip) and grip.before != @settled { let_go() }
  if @last_hint?.rig != @settled { forget_hint() }
  @trails.retain((rigged, trail) => trail.end == @saved.rigs_for(rigged))
}

pub fn record_win(played: Rig, yards: Int) { @saved.record_win(@day, played, yards) }

// Returns false if the change was dropped, because another tab had changed the rig.
fn change(make_change: fn(edit DayRigs)) -> ignorable Bool {
  let_go()

  // A tab that was asleep may have missed a rig's being put aside. That needn't cost it this
  // change, so long as the one on stage is as the player saw it.
  seen = copy @settled
  @saved.refresh()
  before = DayRigs { on_stage: seen, aside: @rigs.aside }

  var next = before
  make_change(edit next)
  if next == before { return seen == @settled }
  if not save(before, next) { return false }

  edit trail = @trails.get_or_insert(@day, Trail { history: History.new(), end: next })
  trail.history.record(before)
  trail.end = next
  true
}

// Returns false if another tab has changed the day's rigs meanwhile.
fn save(seen: DayRigs, next: DayRigs) -> Bool {
  forget_hint()
  @saved.replace_rigs(@day, seen, next)
}

pub fn bring_on(choice: Choice) { change(it => it.bring_on(@day, choice)) }
pub fn toggle(index: Int) { change(it => it.on_stage.toggle(index)) }
pub fn thread(index: Int, turn: Int) { change(it => it.on_stage.thread(index, turn)) }

pub fn nudge(index: Int, right: Int, down: Int) {
  change(it => it.on_stage.nudge(index, right, down))
}

pub fn give_hint() {
  hint = next_hint(@settled, house_rig(@day)) else return
  if change(it => it.on_stage = hint.rig) { @last_hint = hint }
}

pub fn forget_hint() { @last_hint = none }

pub fn undo() {
  let_go()
  var trail = @trails.get(@day) else return
  if not trail.history.undo(edit trail.end) { return }

  seen = copy @rigs
  @saved.refresh()
  if save(seen, trail.end) { @trails[@day] = trail }
}

pub fn press(spot: Point, reach: F64) { @gesture = Grip.press(@settled, spot, reach) }

pub fn drag_to(spot: Point) {
  if edit @gesture is some(grip) { grip.drag_to(spot) }
}

pub fn release() {
  var grip = @gesture.take() else return
  grip.release()
  change(it => it.on_stage = grip.rig)
}

pub fn let_go() { @gesture = none }
