import ./days { Day }
import ./playbill { house_rig, opening_rig }
import ./staging { Meddling, players_rigs }

fn hint_for(day: Day, rig: Rig) -> Hint {
  next_hint(rig, house_rig(day)) else panic("there's no hint to give")
}

test "from the office as it's found, hints place each piece in turn, and end at the house's rig" {
  day = each(Day.all)
  var rig = opening_rig(day)
  for index in 0..rig.pieces.size {
    hint = hint_for(day, rig)
    expect hint.index == index and hint.obstacle is none
    rig = hint.rig
  }

  expect rig == house_rig(day) and next_hint(rig, house_rig(day)) is none
}

test "a piece is in the way until it's sixty units from the house's place" {
  var rig = opening_rig(:monday)
  rig.toggle(0)
  rig.move(0, 500, 310)
  rig.move(1, 300, 251)
  expect hint_for(:monday, rig) == Hint { index: 0, obstacle: 1, rig }

  rig.move(1, 300, 250)
  placed = hint_for(:monday, rig).rig
  expect placed.pieces.map(piece => (piece.x, piece.y)) == [(300, 310), (300, 250), (770, 310)]
  expect placed.route == [0]
}

test "one hat stand doesn't stand in for the other" {
  var rig = house_rig(:monday)
  for (index, x) in [(0, 500), (2, 300), (0, 810)] { rig.move(index, x, 310) }
  rig.thread(2, 0)
  rig.thread(0, 2)
  expect rig.hooks() == house_rig(:monday).hooks()
  expect hint_for(:monday, rig) == Hint { index: 0, obstacle: 2, rig }
}

test "the lever waits for every threaded piece, and can be in the way of one" {
  var rig = house_rig(:black_thursday)
  rig.move(6, 300, 400)
  rig.move(7, 530, 440)
  expect hint_for(:black_thursday, rig) == Hint { index: 6, obstacle: 7, rig }
}

// This model is written from README.md's rule for hints, on plain lists. The house threads its
// pieces in the order that they're listed.
fn expect_as_modeled(day: Day, rig: Rig) {
  house = house_rig(day)
  var pieces = rig.pieces, route = rig.route
  for index, wanted in house.pieces {
    is_lever = wanted.kind == :lever
    if pieces[index] == wanted and (is_lever or route.find(index) == index) { continue }

    in_the_way = List.filled_by(pieces.size, at => at).filter(at => {
      at != index and (pieces[at].x - wanted.x).abs() < 60 and (pieces[at].y - wanted.y).abs() < 60
    })

    if in_the_way.is_empty() {
      pieces[index] = wanted
      route.retain(stop => stop != index)
      if not is_lever { route.insert(index, index) }
    }

    hint = hint_for(day, rig)
    expect hint.index == index and hint.obstacle == in_the_way.first()
    expect hint.rig.pieces == pieces and hint.rig.route == route
    return
  }

  expect next_hint(rig, house) is none
}

test "from any rig, each hint agrees with a plain model, until one is blocked or none is left" (
  day: Day,
  changes: List<Meddling>,
  seed: u32,
) {
  for start in players_rigs(day, changes, seed) {
    var rig = start
    for _ in start.pieces {
      expect_as_modeled(day, rig)
      if next_hint(rig, house_rig(day)) is some(hint) { rig = hint.rig }
    }

    expect rig == house_rig(day) or hint_for(day, rig).obstacle is not none
  }
}
