// The state of the performance.
import ./act { Act }
import ./days { ticks_a_second }
import ./rigging

var performance: Act? = none

pub live is_rigging = @performance is none

// While it's being rigged, the room shows the act as it would begin.
pub live act = @performance else Act(rigging.day, rigging.rig)

pub fn start() {
  rigging.let_go()
  if not rigging.is_too_long { @performance = Act(rigging.day, rigging.rig) }
}

pub fn stop() { @performance = none }

// Frames only decide how many whole ticks are played, so they can't change what happens.
task perform {
  run while not @is_rigging

  var last_frame = await Window.next_frame(), ticks_due = 0.5
  loop {
    now = await Window.next_frame()

    // A hidden tab gets no frames, so a long gap counts as a short one.
    ticks_due += min(now - last_frame, 250.0) / 1000.0 * F64(ticks_a_second)
    last_frame = now
    while ticks_due >= 1.0 {
      if edit @performance is some(playing) { playing.step() }
      ticks_due -= 1.0
    }
  }
}
