// The proof that the first piece to give way during lunch is one that the estimate marked.
import ./act { Act }
import ./days { Day }
import ./estimate { Estimate }
import ./rig { Rig }
import ./spans { Plan }

pub type FirstFall = none_fell | marked | unmarked | outgrew_plan

// Plays lunch as far as the first fall, or until a span has more room than the estimate allowed
// for. Only a lamp could cause that. That none does rests on how tape sags, and so is only tested.
pub fn first_fall(day: Day, rig: Rig) -> FirstFall {
  claim result != :unmarked
  claim if result == :outgrew_plan { rig.has_lamp() }

  planned = Plan(rig).unsunk
  burdens = Estimate(day, rig).burdens
  var act = Act(day, rig)
  while act.verdict is none {
    invariant act.machine.route == rig.route and act.machine.props.size == rig.pieces.size
    invariant every index, prop in act.machine.props { prop.kind == rig.pieces[index].kind }
    invariant every turn, span in planned {
      act.machine.hanging(turn) <= max(span.room(), act.machine.spans[turn].taut)
    }

    invariant rig.has_lamp() or identical(act.machine.spans, planned)

    for turn, span in act.machine.spans {
      if span.room() > planned[turn].room() { return :outgrew_plan }
    }

    spec before = act.machine
    prove every turn, span in planned { before.brim(turn) <= span.room() }
    prove before.has_lamp() == rig.has_lamp()
    act.step()
    for turn, index in rig.route {
      prove before.brim(turn) + before.brim(turn + 1)
        <= planned[turn].room() + planned[turn + 1].room()
      prove before.props[index].kind == rig.pieces[index].kind and before.route[turn] == index
      has_fallen = act.machine.props[index].fell_at is not none or not act.machine.route.has(index)
      if has_fallen and burdens[turn].mark is none { return :unmarked }
    }

    if act.machine.route != rig.route { return :marked }
  }

  :none_fell
}
