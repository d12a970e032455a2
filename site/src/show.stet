// The state of the performance.
import ./act { Act }
import ./band
import ./cues { cues_between }
import ./days { Day, ticks_a_second }
import ./rigging
import ./tape { yard }

var performance: Act? = none
pub var is_hurried = false

pub live is_rigging = @performance is none
pub live is_over = @performance?.is_over() else false

// While it's being rigged, the room shows the act as it would begin.
pub live act = @performance else Act(rigging.day, rigging.rig)

// Only lunch is hurried, since the ending is worth seeing.
live pace = if @is_hurried and @act.verdict is none { 4 } else { 1 }

fn start() {
  rigging.let_go()
  if rigging.is_too_long { return }
  rigging.forget_hint()
  @performance = Act(rigging.day, rigging.rig)
}

pub fn stop() { @performance = none }

pub fn start_or_stop() {
  if @is_rigging { start() } else { stop() }
}

pub fn toggle_hurry() { @is_hurried = not @is_hurried }

pub fn open(day: Day) {
  if day == rigging.day { return }
  stop()
  rigging.turn_to(day)
}

// Frames only decide how many whole ticks are played, so they can't change what happens.
task perform {
  run while not @is_rigging and not @is_over

  var last_frame = await Window.next_frame(), ticks_due = 0.5
  loop {
    now = await Window.next_frame()

    // A hidden tab gets no frames, so a long gap counts as a short one.
    ticks_due += min(now - last_frame, 250.0) / 1000.0 * F64(ticks_a_second * @pace)
    last_frame = now
    play(ticks_due.floor().to_int_clamped())
    ticks_due -= ticks_due.floor()
  }
}

fn play(ticks: Int) {
  before = @performance else return
  var after = before
  for _ in 0..ticks { after.step() }

  for cue in cues_between(before, after) { band.play(cue) }
  if before.verdict is none and after.verdict is some(verdict) and verdict.is_won {
    rigging.record_win(after.rig, verdict.suspended / yard)
  }

  @performance = after
}
