// A hint brings one piece of a rig into line with the house's.
import ./furniture { are_apart }
import ./rig { Rig }

// `index` is the piece that the hint is about, and `rig` is the rig as the hint leaves it.
// `obstacle` is a piece that kept it from being placed.
pub data Hint { index: Int, obstacle: Int?, rig: Rig }

// A piece that isn't threaded has no turn, so the lever needs only its place.
spec fn is_placed(rig: Rig, house: Rig, index: Int) -> Bool {
  rig.pieces[index] == house.pieces[index] and rig.route.find(index) == house.route.find(index)
}

spec fn comes_before(house: Rig, one: Int, other: Int) -> Bool {
  (house.route.find(one) else house.route.size) < (house.route.find(other) else house.route.size)
}

// Returns none if the rig is the house's already.
pub fn next_hint(rig: Rig, house: Rig) -> Hint? {
  require rig.kinds() == house.kinds()

  // The house threads everything that has a hook.
  require every at, piece in house.pieces { piece.kind == :lever or house.route.has(at) }
  claim (result is none) == (rig == house)

  // It's about the first piece that's astray, and those before that stay placed.
  claim if result is some(hint) {
    0 <= hint.index < rig.pieces.size and not is_placed(rig, house, hint.index)
  }

  claim if result is some(hint) {
    every at in 0..rig.pieces.size {
      if comes_before(house, at, hint.index) {
        is_placed(rig, house, at) and is_placed(hint.rig, house, at)
      }
    }
  }

  // No other piece is moved, threaded or unthreaded, or put out of order.
  claim if result is some(hint) {
    hint.rig.kinds() == rig.kinds()
      and (every at, piece in rig.pieces { at == hint.index or hint.rig.pieces[at] == piece })
      and hint.rig.route.filter(stop => stop != hint.index)
        == rig.route.filter(stop => stop != hint.index)
  }

  // What it says is true.
  claim if result is some(hint) {
    match hint.obstacle {
      none => is_placed(hint.rig, house, hint.index)
      some(at) => hint.rig == rig
        and 0 <= at < rig.pieces.size
        and at != hint.index
        and not are_apart(rig.pieces[at], house.pieces[hint.index])
    }
  }

  index = first_astray(rig, house) else {
    // The rig can't go on past the house's last turn, since there's nothing left to thread.
    prove if rig.route.get(house.route.size) is some(extra) { house.route.has(extra) }
    return none
  }

  spec turns = house.route.find(index) else house.route.size
  wanted = house.pieces[index]
  for at, other in rig.pieces {
    if at != index and not are_apart(other, wanted) { return Hint { index, obstacle: at, rig } }
  }

  var hinted = rig
  prove rig.pieces[index].kind == wanted.kind
  hinted.move(index, wanted.x, wanted.y)
  if house.route.find(index) is some(turn) { hinted.thread(index, turn) }
  prove agrees_for(hinted, house, turns)
  Hint { index, obstacle: none, rig: hinted }
}

// Whether the rig begins as the house's does, for this many turns.
spec fn agrees_for(rig: Rig, house: Rig, turns: Int) -> Bool {
  0 <= turns <= rig.route.size and turns <= house.route.size and every turn in 0..turns {
    rig.route[turn] == house.route[turn]
      and rig.pieces[house.route[turn]] == house.pieces[house.route[turn]]
  }
}

fn first_astray(rig: Rig, house: Rig) -> Int? {
  require rig.pieces.size == house.pieces.size
  claim match result {
    some(index) => 0 <= index < rig.pieces.size
      and not is_placed(rig, house, index)
      and agrees_for(rig, house, house.route.find(index) else house.route.size)
    none => rig.pieces == house.pieces and agrees_for(rig, house, house.route.size)
  }

  for turn, index in house.route {
    invariant agrees_for(rig, house, turn)

    if rig.pieces[index] != house.pieces[index] or rig.route.get(turn) != index { return index }
  }

  // What the house leaves unthreaded comes last.
  for index, piece in rig.pieces {
    if piece != house.pieces[index] { return index }
  }

  none
}
