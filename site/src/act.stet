// One performance: a rig, a day's ticker, and the race between the news and the lunch.
import ./broker { Broker }
import ./contraption { Contraption }
import ./days { Day, most_tape, most_ticks, ticks_a_second }
import ./prop { sweep_ticks }
import ./rig { Rig }
import ./spans { longest_span }
import ./tape { yard }

// However lunch ends, the paper takes about this many ticks to pile over his hat.
const burial_ticks = 240

// How lunch ended, when, and how much tape was between the ticker and his hand just then.
pub data Verdict { is_won: Bool, tick: Int, suspended: Int }

pub type Act {
  pub readonly rig: Rig,  // As it was at the start, since another tab may change the saved one.
  pub readonly machine: Contraption,
  pub readonly broker: Broker,
  pub readonly verdict: Verdict? = none,
}
  // He's stopped by the red quotation's reaching his hand, and by nothing else.
  claim @broker.is_stopped() == (@machine.tape.delivered() > @broker.day.news())
  // Until then, he has read just the prices that have reached his hand.
  claim @broker.prices.size
    == min(@machine.tape.delivered().ceil_div(yard), @broker.day.morning + 1)
  // Lunch goes on only while there's some left and he hasn't heard.
  claim if @verdict is none {
    not @broker.is_stopped()
      and 0 <= @machine.tick < @broker.day.lunch_ticks()
      and @machine.tape.printed()
        == @broker.day.news() + @machine.tick * @broker.day.printed_in_a_tick()
  }
  // A day is never won with fewer yards than the bill asks for, or lost with that many.
  claim if @verdict is some(verdict) {
    verdict.is_won == (verdict.suspended >= @broker.day.printed_at_lunch())
  }
  // The furniture can keep only so much in the air, and after lunch the ticker doesn't let up.
  claim @machine.capacity() <= (2 * @machine.props.size + 1) * longest_span
  claim if @verdict is some(verdict) {
    since = @machine.tick - verdict.tick
    0 <= since
      and 0 <= verdict.tick <= @broker.day.lunch_ticks()
      and @machine.collapse == (if verdict.is_won { since } else { 0 })
      and @machine.tape.printed()
        >= @broker.day.news() + max(since - burial_ticks, 0) * wild_pace(@broker.day)
  } else {
    @machine.collapse == 0
  }
  // These loose limits keep its sums from overflowing.
  claim @machine.tick <= 100_000 and @machine.tape.printed() <= (@machine.tick + 1) * 4000 * yard

// Every act ends, since each step adds a tick until it does. The limit is generous: real finales
// take about five seconds.
pub proof fn every_act_ends(act: Act) {
  require not act.is_over()
  claim act.machine.tick < (act.day().lunch + 10 + 4 * act.machine.props.size) * ticks_a_second
}

pub fn Act.new(day: Day, rig: Rig) -> Act {
  claim result.day() == day and result.rig == rig and result.verdict is none
  claim result.machine.route == rig.route and result.machine.is_newly_strung(rig)
  claim result.machine.tick == 0 and result.machine.props.size == rig.pieces.size

  machine = Contraption(rig, day.news())
  var broker = Broker(day)
  broker.read_to(machine.tape.delivered())
  Act { rig, machine, broker }
}

pub fn Act.day(self) -> Day { @broker.day }

// How many ticks of lunch he has had.
pub fn Act.eaten(self) -> Int { @verdict?.tick else @machine.tick }

pub fn Act.is_over(self) -> Bool {
  // Win or lose, it isn't over until he has heard, and has had enough paper to cover his hat.
  claim if result {
    @broker.is_stopped() and @machine.tape.delivered() - @day().news() >= @day().burial()
  }

  // Nor is a win over until the furniture has had its time to come down.
  claim if result and @verdict?.is_won == true { @machine.collapse >= burial_ticks }

  verdict = @verdict else return false
  if verdict.is_won and @machine.collapse < burial_ticks { return false }
  @machine.tape.delivered() >= @day().news() + @day().burial()
}

// Plays one tick.
pub fn Act.step(edit self) {
  claim never uses Clock
  claim never uses Random
  claim terminates
  claim never panics
  claim @day() == old @day() and @machine.props.size == old @machine.props.size

  // A frame may play some ticks too many, and those change nothing.
  claim if old @is_over() {
    identical(self, old self)
  } else {
    @machine.tick == old @machine.tick + 1
  }

  claim @machine.tape.printed() >= old @machine.tape.printed()
  claim @machine.tape.delivered() >= old @machine.tape.delivered()
  claim old @verdict is none or @verdict == old @verdict
  claim if old @verdict is none { @machine.can_follow(old @machine) }
  claim if old @verdict is none {
    every index, prop in @machine.props { prop.kind == (old @machine).props[index].kind }
  }

  claim if old @verdict is none and @verdict is some(verdict) {
    verdict.is_won == not @broker.is_stopped()
      and verdict.tick == @machine.tick
      and verdict.suspended == @machine.tape.suspended()
      and (not verdict.is_won or verdict.tick == @day().lunch_ticks())
  }

  day = @day()
  if @verdict is some(verdict) {
    if not @is_over() { bury(edit @machine, day, verdict.is_won) }
  } else {
    @machine.run(day.printed_in_a_tick())
  }

  @broker.read_to(@machine.tape.delivered())
  if @verdict is none and (@broker.is_stopped() or @machine.tick == day.lunch_ticks()) {
    @verdict = Verdict {
      is_won: not @broker.is_stopped(),
      tick: @machine.tick,
      suspended: @machine.tape.suspended(),
    }
  }
}

fn wild_pace(day: Day) -> Int { day.burial() / burial_ticks }

// After lunch the ticker runs wild. If he finished, the whole contraption comes down on him too.
fn bury(edit machine: Contraption, day: Day, is_won: Bool) {
  proved require machine.tick < most_ticks and machine.tape.printed() + yard <= most_tape

  if not is_won {
    machine.run(wild_pace(day))
  } else if machine.collapse < burial_ticks {
    left_in_the_air = 8 * yard
    wanted = day.burial() - day.printed_at_lunch() + left_in_the_air
    is_falling = machine.collapse >= sweep_ticks
    machine.come_down(if is_falling { wanted / (burial_ticks - sweep_ticks) } else { 0 })
  } else {
    // The wreckage holds up more tape than was allowed for, so the ticker makes that good.
    machine.come_down(wild_pace(day))
  }
}
