// A prop is a piece of furniture in the course of the act.
import ./furniture { Kind, Piece }
import ./geometry { Point }
import ./tape { yard }

// An overloaded prop wobbles for this many ticks before it gives way.
const patience = 50

// `strain` is how many ticks it has been overloaded for, and `fell_at` is when it gave way.
pub data Prop { kind: Kind, hook: Point, strain: Int = 0, fell_at: Int? = none }

pub fn Prop.new(piece: Piece) -> Prop { Prop { kind: piece.kind, hook: piece.hook() } }

// A hat stand drags on the tape, so that a loop backs up before it.
pub fn Prop.gathers_before(self) -> Bool { @kind == :hat_stand }

// A fan flings the tape on, so that a loop falls after it.
pub fn Prop.gathers_after(self) -> Bool { @kind == :fan }

pub fn Prop.bear(edit self, load: Int) {
  @strain = if load > @kind.bears * yard { @strain + 1 } else { 0 }
}

pub fn Prop.is_giving_way(self) -> Bool { @strain >= patience }
