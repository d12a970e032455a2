// A hint brings one piece of a rig into line with the house's.
import ./furniture { are_apart }
import ./rig { Rig }

// `index` is the piece that the hint is about, and `rig` is the rig as the hint leaves it.
// `obstacle` is a piece that kept it from being placed.
pub data Hint { index: Int, obstacle: Int?, rig: Rig }

// Returns none if the rig is the house's already.
pub fn next_hint(rig: Rig, house: Rig) -> Hint? {
  require rig.kinds() == house.kinds()

  index = try first_astray(rig, house)
  wanted = house.pieces[index]
  for at, other in rig.pieces {
    if at != index and not are_apart(other, wanted) { return Hint { index, obstacle: at, rig } }
  }

  var hinted = rig
  hinted.move(index, wanted.x, wanted.y)
  if house.route.find(index) is some(turn) { hinted.thread(index, turn) }
  Hint { index, obstacle: none, rig: hinted }
}

fn first_astray(rig: Rig, house: Rig) -> Int? {
  for turn, index in house.route {
    if rig.pieces[index] != house.pieces[index] or rig.route.get(turn) != index { return index }
  }

  // What the house leaves unthreaded comes last.
  for index, piece in rig.pieces {
    if piece != house.pieces[index] { return index }
  }

  none
}
