// A prop is a piece of furniture in the course of the act.
import ./days { most_ticks, ticks_a_second }
import ./furniture { Kind, Piece, floor, is_in_room }
import ./geometry { Point, point }
import ./tape { yard }

// An overloaded prop wobbles for this many ticks before it gives way.
pub const patience = 50

// The most that can be wound on a drum, or on a clerk.
pub const fullest_coil = 10 * yard

// A clerk can spin for this long before he's dizzy.
pub const spin_seconds = 8

// A lamp sinks by `lamp_drop` once the loop before it has gathered `lamp_trigger`.
pub const lamp_trigger = 2 * yard
pub const lamp_drop = 70

pub type Prop {
  pub readonly kind: Kind,
  pub readonly hook: Point,
  pub readonly strain: Int = 0,  // How many ticks it has been overloaded for.
  pub readonly sunk: Int = 0,    // How far a lamp has come down.
  // When a lever tipped, a clerk woke or a lamp began to sink.
  pub readonly started_at: Int? = none,
  pub readonly fell_at: Int? = none,
}
  claim is_in_room(@hook)

pub fn Prop.new(piece: Piece) -> Prop {
  proved require is_in_room(piece.hook())

  Prop { kind: piece.kind, hook: piece.hook() }
}

pub fn Prop.has_started(self) -> Bool { @started_at is not none }

// Nothing starts twice.
pub fn Prop.start(edit self, tick: Int) { @started_at = @started_at else tick }

// A hat stand drags on the tape, so that a loop backs up before it.
pub fn Prop.gathers_before(self) -> Bool { @kind == :hat_stand }

// A fan flings the tape on, so that a loop falls after it. A lamp lets one down as it sinks.
pub fn Prop.gathers_after(self) -> Bool { @kind == :fan or (@kind == :lamp and @has_started()) }

pub type Wakefulness = asleep | spinning | dizzy

// Returns the first tick in which a clerk is dizzy, or none if he hasn't been woken.
pub fn Prop.dizzy_at(self) -> Int? { (try @started_at) + spin_seconds * ticks_a_second + 1 }

pub fn Prop.wakefulness(self, tick: Int) -> Wakefulness {
  dizzy_at = @dizzy_at() else return :asleep
  if tick < dizzy_at { :spinning } else { :dizzy }
}

pub fn Prop.bear(edit self, load: Int) {
  @strain = if load > @kind.bears * yard { @strain + 1 } else { 0 }
}

pub fn Prop.is_giving_way(self) -> Bool { @strain >= patience }

pub fn Prop.fall(edit self, tick: Int) { @fell_at = tick }

pub fn Prop.sink(edit self) {
  @sunk += 2
  @hook.y = min(@hook.y + 2.0, floor)
}

// In the finale, everything is swept up over the broker's head for this many ticks, and then falls.
pub const sweep_ticks = 85

// Props land all round him, by their numbers, up to three deep.
const landings = [
  point(975, 290), point(1125, 260), point(935, 400), point(1150, 370), point(900, 500),
]

pub fn Prop.fly_at_broker(edit self, number: Int, ticks: Int) {
  proved require number >= 0 and 1 <= ticks <= most_ticks
  claim never panics

  if @fell_at is not none { return }
  landing = landings[number % landings.size] + point(-12, 24) * F64(number / landings.size % 3)

  pull = min(F64(ticks * ticks) * 0.00002, 0.1)

  // It goes only part of the way to a spot in the room, so it stays inside.
  prove 0.00001 <= pull <= 0.1
  prove 800.0 <= landing.x <= 1160.0 and 200.0 <= landing.y <= 560.0
  @strain = 0
  @hook.x += (landing.x - @hook.x) * pull
  prove 0.0 <= @hook.x
  prove @hook.x <= 1200.0
  @hook.y = if ticks < sweep_ticks {
    @hook.y + (landing.y * 0.3 - @hook.y) * pull
  } else {
    min(@hook.y + F64(ticks - sweep_ticks) * 0.7, landing.y)
  }
}
