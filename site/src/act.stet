// One performance: a rig, a day's ticker, and the race between the news and the lunch.
import ./broker { Broker }
import ./contraption { Contraption }
import ./days { Day }
import ./rig { Rig }

// How lunch ended, when, and how much tape was between the ticker and his hand just then.
pub data Verdict { is_won: Bool, tick: Int, suspended: Int }

pub type Act {
  pub readonly machine: Contraption,
  pub readonly broker: Broker,
  pub readonly verdict: Verdict? = none,
}
  // He's stopped by the red quotation's reaching his hand, and by nothing else.
  claim @broker.is_stopped() == (@machine.tape.delivered() > @broker.day.news())
  // Lunch goes on only while there's some left and he hasn't heard.
  claim if @verdict is none {
    not @broker.is_stopped()
      and 0 <= @machine.tick < @broker.day.lunch_ticks()
      and @machine.tape.printed()
        == @broker.day.news() + @machine.tick * @broker.day.printed_in_a_tick()
  }
  // A day is never won with fewer yards than the bill asks for, or lost with that many.
  claim if @verdict is some(verdict) {
    verdict.is_won == (verdict.suspended >= @broker.day.printed_at_lunch())
  }

pub fn Act.new(day: Day, rig: Rig) -> Act {
  machine = Contraption(rig, day.news())
  var broker = Broker(day)
  broker.read_to(machine.tape.delivered())
  Act { machine, broker }
}

pub fn Act.day(self) -> Day { @broker.day }

// How many ticks of lunch he has had.
pub fn Act.eaten(self) -> Int { @verdict?.tick else @machine.tick }

// Plays one tick.
pub fn Act.step(edit self) {
  claim @day() == old @day()
  claim old @verdict is none or @verdict == old @verdict
  claim if old @verdict is none and @verdict is some(verdict) {
    verdict.is_won == not @broker.is_stopped()
      and (not verdict.is_won or verdict.tick == @day().lunch_ticks())
  }

  day = @day()
  @machine.run(day.printed_in_a_tick())
  @broker.read_to(@machine.tape.delivered())
  if @verdict is none and (@broker.is_stopped() or @machine.tick == day.lunch_ticks()) {
    @verdict = Verdict {
      is_won: not @broker.is_stopped(),
      tick: @machine.tick,
      suspended: @machine.tape.suspended(),
    }
  }
}
