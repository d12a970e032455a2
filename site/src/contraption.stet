// A rig in motion: how tape gathers in it, and what the weight of that tape does.
import ./bulk { bulk, bulk_when_threaded, feeding_adds_no_bulk, joining_adds_no_bulk }
import ./days { most_tape, most_ticks }
import ./geometry { Point, path_start, to_units }
import ./lever { levers_to_tip, tip }
import ./prop { Prop, fullest_coil, lamp_drop, lamp_trigger, patience, sweep_ticks }
import ./rig { Rig, most_pieces, office_fills_up }
import ./sag { Sag }
import ./spans { Span, longest_span, props_of, spans_along }
import ./tape { Tape, inch, yard }

// Slack that nothing holds back is hauled toward the broker by this much in a tick.
const usual_haul = 2 * inch

// Tape that's dropping from a hook, which was `part` of the way along what's now the span at
// `turn`.
pub data Slip { tick: Int, turn: Int, hook: Point, part: F64 }

// The tape takes this many ticks to drop, and nothing else gives way until it has.
pub const slip_ticks = 24

// `route` has the places in `props` of those that the tape still goes round. Each turn in the route
// has two stretches of the tape: the span that leads to its prop, and the coil that's wound on it.
// One more span leads to the broker.
pub type Contraption {
  pub readonly tape: Tape,
  pub readonly props: List<Prop>,
  pub readonly route: List<Int>,
  pub readonly spans: List<Span> = [],
  pub readonly slip: Slip? = none,
  pub readonly tick: Int = 0,
  pub readonly collapse: Int = 0,  // How many ticks it has been coming down for.
}
  // Each stretch of the tape is one of the spans or coils, so none is left with nowhere to be.
  claim @tape.stretches() == 2 * @route.size + 1 and @spans.size == @route.size + 1
  // The tape goes round nothing twice, and nothing that has fallen.
  claim every index in @route { 0 <= index < @props.size and @props[index].fell_at is none }
  claim every later in 0..@route.size {
    every earlier in 0..later { @route[earlier] != @route[later] }
  }
  // These limits keep its sums from overflowing.
  claim 0 <= @collapse <= @tick
    and @route.size <= @props.size <= most_pieces
    and 0 <= (@slip?.tick else 0) <= @tick
  claim every prop in @props { prop.strain <= @tick and (prop.started_at else 0) <= @tick }
  // Nothing adds furniture, or raises the limit on what it can keep in the air.
  claim every method {
    @props.size == old @props.size and @capacity() <= old @capacity()
  }

// The most tape that it could ever have in the air, from now on.
pub spec fn Contraption.capacity(self) -> Int {
  claim result >= @tape.suspended()

  bulk(@tape, @tape.stretches())
}

pub fn span_stretch(turn: Int) -> Int { 2 * turn }
pub fn coil_stretch(turn: Int) -> Int { 2 * turn + 1 }

pub spec fn Contraption.is_newly_strung(self, rig: Rig) -> Bool {
  @props.size == rig.pieces.size
    and (every index, prop in @props { prop.kind == rig.pieces[index].kind })
    and identical(@spans, spans_along(props_of(rig), rig.route))
    and every turn, span in @spans { @hanging(turn) <= span.taut }
}

// Threads a rig tautly with the tape that's been printed, as far as that goes. Any that's left over
// has been through the broker's hand.
pub fn Contraption.new(rig: Rig, printed: Int) -> Contraption {
  require printed >= 0
  claim result.tape.printed() == printed and result.tick == 0
  claim result.route == rig.route and result.props.size == rig.pieces.size
  claim result.is_newly_strung(rig)
  claim result.collapse == 0 and result.capacity() <= (2 * rig.pieces.size + 1) * longest_span

  props = props_of(rig)
  spans = spans_along(props, rig.route)
  var tape = Tape(printed, 2 * rig.route.size + 1)
  for stretch in 0..tape.stretches() {
    invariant every at in 0..stretch { tape.held(at) <= longest_span }
    invariant every turn, span in spans { 2 * turn >= stretch or tape.held(2 * turn) <= span.taut }

    needed = if stretch % 2 == 0 { spans[stretch / 2].taut } else { 0 }
    tape.pass(stretch, max(tape.held(stretch) - needed, 0))
  }

  proof office_fills_up(rig)

  // A route has no more turns than there are pieces.
  proof pigeonhole_in_range(rig.route, index => index, 0, rig.pieces.size)
  proof bulk_when_threaded(tape, tape.stretches())
  Contraption { tape, props, route: rig.route, spans }
}

pub fn Contraption.hanging(self, turn: Int) -> Int { @tape.held(span_stretch(turn)) }
pub fn Contraption.wound(self, turn: Int) -> Int { @tape.held(coil_stretch(turn)) }
pub fn Contraption.slack(self, turn: Int) -> Int { @hanging(turn) - @spans[turn].taut }

// How a span hangs: in one curve, or in two while it's dropping from a hook.
pub fn Contraption.curves(self, turn: Int) -> List<Sag> {
  span = @spans[turn]
  length = to_units(@hanging(turn))
  settled = Sag(span.from, span.to, length)
  slip = @slip else return [settled]
  if slip.turn != turn { return [settled] }

  // The bit of tape that was on the hook falls to its place in the new loop.
  time = F64(@tick - slip.tick) / F64(slip_ticks)
  before = length * slip.part
  landing = path_start(settled.path(), before).last() else span.from
  falling = slip.hook.mix(landing, time * time)
  [Sag(span.from, falling, before), Sag(falling, span.to, length - before)]
}

// A prop carries half of the span on each side of it.
pub fn Contraption.load_on(self, index: Int) -> Int {
  turn = @route.find(index) else return 0
  (@hanging(turn) + @hanging(turn + 1)) / 2
}

spec fn Contraption.is_slipping(self) -> Bool {
  @slip is some(slip) and @tick < slip.tick + slip_ticks
}

// The most that a span can hold after the next tick of lunch.
pub spec fn Contraption.brim(self, turn: Int) -> Int {
  require 0 <= turn < @spans.size

  max(@hanging(turn), @spans[turn].room())
}

pub spec fn Contraption.has_lamp(self) -> Bool {
  any index in @route { @props[index].kind == :lamp }
}

// What one tick of lunch can do to the loads. The estimate's marks rest on this.
pub spec fn Contraption.can_follow(self, before: Contraption) -> Bool {
  require @props.size == before.props.size

  // A piece falls only if its two spans had room to overload it.
  falls_are_earned = every turn, index in before.route {
    (@route.has(index) and @props[index].fell_at is none)
      or (before.brim(turn) + before.brim(turn + 1)) / 2 > before.props[index].kind.bears * yard
  }

  // Short of a fall, no span overfills, and only a lamp can change one.
  spans_hold = if @route == before.route {
    (every turn in 0..@spans.size { @hanging(turn) <= before.brim(turn) })
      and (before.has_lamp() or identical(@spans, before.spans))
  }

  falls_are_earned and spans_hold
}

// Runs for one tick, in which the ticker prints this much.
pub fn Contraption.run(edit self, printed: Int) {
  require printed >= 0
  proved require @tick < most_ticks and @tape.printed() + printed <= most_tape
  claim never panics
  claim @tick == old @tick + 1 and @tape.printed() == old @tape.printed() + printed
  claim @tape.delivered() >= old @tape.delivered()

  claim @collapse == old @collapse
  claim if @collapse == 0 { @can_follow(old self) }
  claim every index, prop in @props { prop.kind == (old @props)[index].kind }

  // No piece of any kind outlasts its patience, except while the tape drops from another.
  claim every index in @route { @props[index].strain < patience or @is_slipping() }

  // The tape never comes off a piece that's bearing up.
  claim every index in old @route { @route.has(index) or @props[index].strain >= patience }

  // Nor does such a piece fall, whether it's threaded or not.
  claim every index, prop in @props {
    prop.fell_at == (old @props)[index].fell_at or prop.strain >= patience
  }

  before = copy self
  @tick += 1
  @feed(printed)
  fed = copy @tape
  @lower_lamps()
  @weigh()
  for lever in levers_to_tip(before, fed, self) { tip(edit @props, lever, @tick) }
}

// Runs for one tick of the finale.
pub fn Contraption.come_down(edit self, printed: Int) {
  require printed >= 0
  proved require @tick < most_ticks and @tape.printed() + printed <= most_tape
  claim never panics
  claim 0 <= @tape.printed() - old @tape.printed() - printed <= (most_pieces + 1) * longest_span
  claim @tape.delivered() >= old @tape.delivered()
  claim @tick == old @tick + 1 and @collapse == old @collapse + 1

  @tick += 1
  @collapse += 1
  @slip = none
  for index in 0..@props.size { @props[index].fly_at_broker(index, @collapse) }
  @spans = spans_along(@props, @route)

  // Where flying furniture needs more tape than there is, it drags that out of the ticker.
  var dragged = 0
  for turn in 0..@spans.size {
    invariant 0 <= dragged <= turn * longest_span

    dragged += max(-@slack(turn), 0)
  }

  @feed(printed + dragged)
}

// Each stretch keeps some of the tape that reaches it, and passes the rest on.
fn Contraption.feed(edit self, printed: Int) {
  proved require printed >= 0
  proved require @tick <= most_ticks and @tape.printed() + printed <= 2 * most_tape
  claim never panics
  claim @tape.printed() == old @tape.printed() + printed
  claim @tape.delivered() >= old @tape.delivered()
  claim if @collapse == 0 {
    every turn in 0..@spans.size { @hanging(turn) <= (old self).brim(turn) }
  }

  @tape.print(printed)
  var arriving = printed
  for stretch in 0..@tape.stretches() {
    invariant @tape.marks[stretch] == (old @tape).marks[stretch] + arriving and arriving >= 0
    invariant every at in stretch + 1..@tape.marks.size { @tape.marks[at] == (old @tape).marks[at] }
    invariant every at in 0..stretch { @tape.held(at) <= max((old @tape).held(at), longest_span) }
    invariant every turn, span in @spans {
      if @collapse == 0 and 2 * turn < stretch {
        @tape.held(2 * turn) <= max((old @tape).held(2 * turn), span.room())
      }
    }

    held = @tape.held(stretch)
    kept = @appetite(stretch).keeps(held - arriving, arriving)
    arriving = max(held - kept, 0)
    @tape.pass(stretch, arriving)
  }

  proof feeding_adds_no_bulk(old @tape, @tape, @tape.stretches())
}

// A stretch wants from `least` to `most` of the tape, and keeps one part in `parts` of what
// arrives. If it has too much, it gives up `haul`.
data Appetite { least: Int = 0, most: Int = 0, parts: Int = 3, haul: Int = usual_haul }

fn Appetite.keeps(self, had: Int, arriving: Int) -> Int {
  if had > @most { return max(had - @haul, @most) }
  max(min(had + arriving / @parts, @most), @least)
}

fn Contraption.appetite(self, stretch: Int) -> Appetite {
  turn = stretch / 2
  is_span = stretch == span_stretch(turn)
  if @collapse > 0 {
    least = if is_span { @spans[turn].taut } else { 0 }
    haul = if @collapse < sweep_ticks { 0 } else { @tape.held(stretch) / 40 }
    return Appetite { least, most: least, haul }
  }

  if is_span {
    // Tape that has come off a hook isn't hauled in until it has dropped.
    haul = if @slip?.turn == turn { 0 } else { usual_haul }
    return Appetite { least: @spans[turn].taut, most: @spans[turn].full, haul }
  }

  Appetite { most: min(@wanted_on(turn), fullest_coil), parts: 2 }
}

// A drum is driven like a clock, by the weight of the loops that hang from it.
fn Contraption.wanted_on(self, turn: Int) -> Int {
  prop = @props[@route[turn]]
  match prop.kind {
    :drum => max(@slack(turn) + @slack(turn + 1), 0)
    :clerk if prop.wakefulness(@tick) == :spinning => fullest_coil
    else => 0
  }
}

fn Contraption.lower_lamps(edit self) {
  // No lamp eases a piece's strain, or knocks one over.
  claim every index, prop in @props {
    prop.strain == (old @props)[index].strain and prop.fell_at == (old @props)[index].fell_at
  }

  claim every index, prop in @props { prop.kind == (old @props)[index].kind }
  claim old @has_lamp() or identical(@spans, old @spans)

  for turn in 0..@route.size {
    if @props[@route[turn]].kind == :lamp { @lower_lamp(turn) }
  }
}

// A lamp sinks only while there's slack on both sides, so that it never stretches the tape.
fn Contraption.lower_lamp(edit self, turn: Int) {
  is_pulled = @slack(turn) >= lamp_trigger
  has_play = min(@slack(turn), @slack(turn + 1)) >= inch

  edit lamp = @props[@route[turn]]
  if is_pulled and not lamp.has_started() {
    lamp.start(@tick)
  } else if has_play and lamp.has_started() and lamp.sunk < lamp_drop {
    lamp.sink()
  } else {
    return
  }

  @spans = spans_along(@props, @route)
}

fn Contraption.weigh(edit self) {
  proved require every prop in @props { prop.strain < @tick }

  claim @tape.printed() == old @tape.printed() and @tape.delivered() == old @tape.delivered()

  // A piece's strain counts the ticks in a row for which it has carried more than it bears.
  claim every turn, index in old @route {
    load = (old @hanging(turn) + old @hanging(turn + 1)) / 2
    before = (old @props)[index]
    @props[index].strain == if load > before.kind.bears * yard { before.strain + 1 } else { 0 }
  }

  // `run` rests on these.
  claim every index, prop in @props { prop.kind == (old @props)[index].kind }
  claim if @route == old @route { @tape == old @tape and identical(@spans, old @spans) }
  claim every index in @route { @props[index].strain < patience or @is_slipping() }
  claim every index, prop in @props {
    prop.fell_at == (old @props)[index].fell_at or prop.strain >= patience
  }

  for done, index in copy @route {
    invariant every turn, stop in @route {
      load = (@hanging(turn) + @hanging(turn + 1)) / 2
      before = (old @props)[stop]
      strain = if load > before.kind.bears * yard { before.strain + 1 } else { 0 }
      @props[stop].kind == before.kind
        and @props[stop].strain == if turn < done { strain } else { before.strain }
    }

    @props[index].bear(@load_on(index))
  }

  if @slip is some(slip) and @tick < slip.tick + slip_ticks { return }
  @slip = none
  if @route.find_where(index => @props[index].is_giving_way()) is some(turn) { @give_way(turn) }
}

// The tape comes off the prop, and all of it is left to hang from the hooks on either side.
fn Contraption.give_way(edit self, turn: Int) {
  proved require 0 <= turn < @route.size
  claim @hanging(turn) == old @hanging(turn) + old @wound(turn) + old @hanging(turn + 1)
  claim @route == (old @route)[..turn] + (old @route)[turn + 1..]

  before = @hanging(turn)
  @tape.join(span_stretch(turn))
  @tape.join(span_stretch(turn))
  proof joining_adds_no_bulk(old @tape, @tape, 2 * turn, @tape.stretches())

  index = @route.remove(turn)
  @props[index].fall(@tick)
  @spans = spans_along(@props, @route)
  @slip = Slip {
    tick: @tick,
    turn,
    hook: @props[index].hook,
    part: F64(before) / F64(@hanging(turn)),
  }
}
