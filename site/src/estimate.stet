// What a rig can hold, taking it as the dotted lines show it. This knows nothing of timing.
import ./days { Day }
import ./furniture { Kind }
import ./prop { fullest_coil, spin_seconds }
import ./rig { Rig }
import ./spans { Plan, Span }
import ./tape { inch, yard }

// The graver one comes first.
pub type Mark = overloaded | doubtful

// What's expected of a threaded piece, which is at `index` in the rig's pieces.
pub data Burden { index: Int, load: Int, wound: Int?, mark: Mark? }

// `burdens` has one for each turn in the route.
pub data Estimate { burdens: List<Burden>, room: Int }

pub fn Estimate.new(day: Day, rig: Rig) -> Estimate {
  // Just the threaded pieces have a burden, and so no other has a mark.
  claim result.burdens.map(burden => burden.index) == rig.route
  claim every burden in result.burdens {
    kind = rig.pieces[burden.index].kind
    (burden.mark == :overloaded) == (burden.load > kind.bears * yard)
      and (burden.wound is not none) == (kind is :drum | :clerk)
      and 0 <= (burden.wound else 0) <= 10 * yard
  }

  // An unmarked piece can bear its two spans before any lamp has sunk.
  claim every turn, burden in result.burdens {
    spans = Plan(rig).unsunk
    burden.mark is not none
      or spans[turn].room() + spans[turn + 1].room()
        <= 2 * rig.pieces[rig.route[turn]].kind.bears * yard
  }

  plan = Plan(rig)
  var burdens = List<Burden>()
  for turn, index in rig.route {
    kind = rig.pieces[index].kind
    burdens.push(Burden {
      index,
      load: load_at(plan.spans, turn),
      wound: winding(day, kind, plan.spans[turn], plan.spans[turn + 1]),
      mark: mark_at(plan, turn, kind),
    })
  }

  room = plan.spans.sum(span => span.room()) + burdens.sum(burden => burden.wound else 0)
  Estimate { burdens, room }
}

// Returns none for a piece that isn't threaded.
pub fn Estimate.burden_of(self, index: Int) -> Burden? {
  @burdens.first_where(burden => burden.index == index)
}

// Half a unit counts as a whole one, so that halving hides no overload.
fn load_at(spans: [Span], turn: Int) -> Int {
  (spans[turn].room() + spans[turn + 1].room()).ceil_div(2)
}

fn mark_at(plan: Plan, turn: Int, kind: Kind) -> Mark? {
  if load_at(plan.spans, turn) > kind.bears * yard { return :overloaded }
  if load_at(plan.unsunk, turn) > kind.bears * yard { return :doubtful }
  none
}

fn winding(day: Day, kind: Kind, before: Span, after: Span) -> Int? {
  wanted = match kind {
    :drum => before.room() - before.taut + after.room() - after.taut
    :clerk => spin_seconds * day.speed * inch / 2
    else => return none
  }

  min(wanted, fullest_coil)
}

// These round for showing, and never in the rig's favor. So a load reads as more than a piece bears
// just when it is, and the room as less than is wanted just when it is.
pub fn Burden.load_in_tenths(self) -> Int {
  claim (result - 1) * yard < @load * 10 <= result * yard

  @load.ceil_div(yard / 10)
}

pub fn Burden.wound_in_tenths(self) -> Int? {
  claim match @wound {
    some(wound) => result is some(tenths) and tenths * yard <= wound * 10 < (tenths + 1) * yard
    none => result is none
  }

  (try @wound).floor_div(yard / 10)
}

pub fn Estimate.room_in_yards(self) -> Int {
  claim result * yard <= @room < (result + 1) * yard

  @room.floor_div(yard)
}
