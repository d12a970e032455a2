// What there is to hear between one moment of the act and a later one.
import ./act { Act }
import ./prop { Prop, sweep_ticks }
import ./tape { inch }

pub type Cue = clatter | bell | crash | fanfare | dirge

pub fn cues_between(before: Act, after: Act) -> List<Cue> {
  Cue.all.filter(cue => times_heard(after, cue) > times_heard(before, cue))
}

fn times_heard(act: Act, cue: Cue) -> Int {
  machine = act.machine
  match cue {
    :clatter => machine.tape.printed() / (4 * inch)
    :bell => machine.props.count(prop => prop.kind == :lever and prop.has_started())
    :crash => machine.props.count(prop => prop.fell_at is not none) + landings(machine.collapse)
    :fanfare => if act.verdict?.is_won == true { 1 } else { 0 }
    :dirge => if act.verdict?.is_won == false { 1 } else { 0 }
  }
}

// In the finale, the furniture lands in three crashes.
fn landings(collapse: Int) -> Int { ((collapse - sweep_ticks - 16) / 6).clamp(0, 3) }
