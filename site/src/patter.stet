// The management's words.
import ./act { Act, Verdict }
import ./days { Day, ticks_a_second }
import ./estimate { Estimate, Mark }
import ./furniture { Kind }
import ./hint { Hint }
import ./lunch { course_at }
import ./quotes { quote_at }
import ./rig { Rig }
import ./tape { yard }

pub table introduction(day: Day) -> Str {
  :monday         => "Keep the red price from his hand until he has had his coffee. A loop gathers before each hat stand."
  :tuesday        => "A fan throws a loop after itself. High loops hold more, and weigh more: mind what each piece bears."
  :wednesday      => "The drum winds on a yard for each yard of slack that hangs from it. Give it a loop on both sides."
  :black_thursday => "Put the lever under a loop. Its bell sets the clerk spinning for eight seconds, so wake him late."
  :friday         => "A lamp sinks under the loop before it, and lowers the next loop into place. One can bring on another."
  :black_monday   => "The hat stands have been sold to meet a margin call. The management regrets nothing."
  :black_tuesday  => "Sixteen million shares, and the entire company in one ring. Positively his last lunch."
}

pub fn announcement(hint: Hint) -> Text {
  name = hint.rig.name_of(hint.index)
  obstacle = hint.obstacle else return "The management has placed {name}."
  "The management cannot place {name} while {hint.rig.name_of(obstacle)} is in the way."
}

pub table talent(kind: Kind) -> Str {
  :hat_stand => "Drags on the tape, so that a loop gathers before it."
  :pulley    => "Gathers nothing, but holds up the far end of another's loop."
  :fan       => "Flings the tape on, so that a loop gathers after it."
  :drum      => "Winds on as much as the slack in its two loops, up to ten yards."
  :clerk     => "At the bell, our clerk spins for eight seconds and winds on half of what comes. Then he gives it all back."
  :lever     => "Rings the clerk's bell when a loop sags onto its pan."
  :lamp      => "Sinks under two yards of slack before it, and lowers a loop after it."
}

pub fn in_tenths(tenths: Int) -> Text { "{tenths / 10}.{tenths % 10}" }

pub table billing(yards: Int) -> Str {
  0..=8   => "A modest exhibition of"
  9..=14  => "Positively, and in full view,"
  15..=22 => "Without the aid of a net,"
  23..=31 => "Against the advice of his bankers,"
  32..=43 => "Never before attempted indoors,"
  44..=59 => "The nervous are asked to withdraw:"
  else    => "In defiance of Nature and the Exchange,"
}

pub const longest_billing = billing(60)

expect billing(each(0..100)).size <= longest_billing.size

// Tells of the pieces that have the gravest mark, if any is marked.
pub fn warning(rig: Rig, estimate: Estimate) -> Text? {
  for mark in Mark.all {
    marked = estimate.burdens.filter(burden => burden.mark == mark)
    if marked is [only] { return "{rig.name_of(only.index)} is {mark.name}" }
    if marked.size > 1 { return "{marked.size} pieces are {mark.name}" }
  }

  none
}

pub fn report(day: Day, verdict: Verdict) -> Text {
  news = quote_at(day, day.morning).label()
  if verdict.is_won {
    return "He finished his coffee. {news} arrived afterward, with the furniture."
  }

  course = course_at(day, verdict.tick).name
  tenths = max(tenths_to_go(day, verdict.tick), 1)
  "{news} reached him during the {course}, {in_tenths(tenths)} seconds too soon."
}

fn tenths_to_go(day: Day, tick: Int) -> Int {
  ((day.lunch_ticks() - tick) * 10).ceil_div(ticks_a_second)
}

// Returns why an act was lost, going by the rig that it began with.
pub fn causes(act: Act) -> List<Text> {
  // Every loss is given a cause, and nothing else is.
  claim (result.size > 0) == (act.verdict is some(verdict) and not verdict.is_won)

  var lines = List<Text>()
  if act.verdict?.is_won != false { return lines }
  day = act.day()

  // The first mishap tends to cause the rest.
  mishap = mishaps(act).first()
  if mishap is some(words) { lines.push(words) }
  if clerk_woken_at(act) is some(tick) {
    lines.push("The bell rang with {in_tenths(tenths_to_go(day, tick))} seconds of lunch to go.")
  }

  (room, wanted) = (Estimate(day, act.rig).room_in_yards(), day.printed_at_lunch() / yard)
  if room < wanted {
    lines.push("The rig had room for only {room} of the {wanted} yards wanted.")
  } else if mishap is none {
    lines.push("There was room enough, but the tape was too slow to fill it.")
  }

  lines
}

// Returns when the bell woke a threaded clerk, if that was before the news, and before any fall of
// his. A bell that rings in the very tick of his fall still wakes him.
fn clerk_woken_at(act: Act) -> Int? {
  clerk = act.machine.props[try act.rig.route.first_where(at => act.rig.pieces[at].kind == :clerk)]
  tick = try clerk.started_at
  if tick < act.eaten() and tick <= (clerk.fell_at else tick) { tick } else { none }
}

// Returns what went wrong with the furniture during lunch, so that the player can mend it.
pub fn mishaps(act: Act) -> List<Text> {
  rig = act.rig
  var found = List<(Int, Text)>()
  for index, prop in act.machine.props {
    is_bobbin = prop.kind == :clerk and rig.route.has(index)
    stood_until = min(prop.fell_at else act.eaten(), act.eaten())
    if is_bobbin and prop.dizzy_at() is some(tick) and tick <= stood_until {
      found.push((tick, "The clerk was woken too early, and came unwound."))
    }

    if prop.fell_at is some(tick) and tick <= act.eaten() {
      found.push((tick, "{rig.name_of(index)} gave way under more than {prop.kind.bears} yards."))
    } else if is_bobbin and (prop.started_at else act.eaten()) >= act.eaten() {
      found.push((act.eaten(), "The clerk slept through it."))
    }
  }

  found.sorted_by(((tick, _)) => tick).map(((_, words)) => words)
}
