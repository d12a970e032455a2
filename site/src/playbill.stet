// The furniture that each day provides, and a way to win with it.
import ./act { Act }
import ./days { Day }
import ./furniture { Kind, Piece }
import ./rig { Rig }

// Each piece has the spot where it's found, and then its spot in the house's own rig, which threads
// them in this order.
type Inventory = List<(Kind, (Int, Int), (Int, Int))>

table inventory(day: Day) -> Inventory {
  :monday         => [
    (:hat_stand, (340, 310), (300, 310)),
    (:pulley, (560, 110), (560, 80)),
    (:hat_stand, (770, 310), (810, 310)),
  ]
  :tuesday        => [
    (:hat_stand, (260, 310), (300, 310)),
    (:fan, (400, 130), (120, 120)),
    (:pulley, (540, 230), (410, 110)),
    (:hat_stand, (680, 310), (560, 310)),
    (:pulley, (830, 150), (800, 410)),
  ]
  :wednesday      => [
    (:hat_stand, (420, 310), (270, 310)),
    (:fan, (840, 150), (330, 120)),
    (:drum, (260, 250), (500, 110)),
    (:hat_stand, (700, 310), (720, 310)),
    (:pulley, (560, 170), (830, 220)),
  ]
  :black_thursday => [
    (:hat_stand, (250, 310), (250, 310)),
    (:hat_stand, (830, 310), (410, 310)),
    (:fan, (330, 130), (110, 120)),
    (:pulley, (480, 210), (320, 160)),
    (:fan, (750, 130), (600, 150)),
    (:pulley, (600, 210), (760, 170)),
    (:clerk, (440, 400), (530, 400)),
    (:lever, (640, 380), (690, 480)),
  ]
  :friday         => [
    (:hat_stand, (250, 310), (260, 310)),
    (:fan, (860, 130), (80, 120)),
    (:lamp, (370, 200), (460, 290)),
    (:lamp, (520, 200), (330, 120)),
    (:drum, (560, 400), (560, 90)),
    (:hat_stand, (780, 310), (870, 310)),
    (:pulley, (670, 140), (730, 180)),
  ]
  :black_monday   => [
    (:fan, (200, 130), (200, 120)),
    (:drum, (290, 380), (60, 140)),
    (:fan, (540, 130), (350, 120)),
    (:pulley, (460, 280), (500, 80)),
    (:clerk, (770, 400), (810, 400)),
    (:pulley, (620, 280), (560, 350)),
    (:fan, (880, 130), (270, 260)),
    (:lamp, (370, 180), (430, 250)),
    (:lamp, (710, 180), (620, 170)),
    (:lever, (520, 460), (720, 530)),
  ]
  :black_tuesday  => [
    (:clerk, (560, 400), (650, 400)),
    (:drum, (90, 140), (70, 90)),
    (:hat_stand, (250, 310), (350, 310)),
    (:fan, (270, 130), (210, 250)),
    (:lamp, (430, 200), (330, 130)),
    (:drum, (1030, 140), (480, 90)),
    (:hat_stand, (840, 310), (790, 310)),
    (:fan, (850, 130), (590, 200)),
    (:lamp, (690, 200), (440, 260)),
    (:pulley, (560, 130), (980, 90)),
    (:lever, (370, 430), (870, 470)),
  ]
}

fn arranged(pieces: [Piece]) -> Rig {
  Rig.arranged(pieces) else panic("the playbill has furniture out of place")
}

// The office as the player finds it. On the first day, one hat stand is threaded as an example.
pub fn opening_rig(day: Day) -> Rig {
  var rig = arranged(inventory(day).map(((kind, (x, y), _)) => Piece { kind, x, y }))
  if day == :monday { rig.toggle(0) }
  rig
}

pub fn house_rig(day: Day) -> Rig {
  var rig = arranged(inventory(day).map(((kind, _, (x, y))) => Piece { kind, x, y }))
  for index in 0..rig.pieces.size { rig.toggle(index) }
  rig
}

pub fn is_players_own(day: Day, rig: Rig) -> Bool {
  rig != opening_rig(day) and rig != house_rig(day)
}

// Every day can be won with the furniture and the tape provided. The compiler plays all seven to
// work this constant out, so the page never does.
const winnable_days =
  Day.all.filter(day => can_be_built(day, house_rig(day)) and wins(day, house_rig(day)))

claim every day: Day { winnable_days.has(day) }

// Whether a player's own moves make this rig from the office as it's found, with tape enough.
fn can_be_built(day: Day, wanted: Rig) -> Bool {
  var rig = opening_rig(day)

  // A piece may have to wait for another to get out of its way.
  for _ in wanted.pieces {
    for index, piece in wanted.pieces { rig.move(index, piece.x, piece.y) }
  }

  for turn, index in wanted.route { rig.thread(index, turn) }
  rig == wanted and rig.length() <= day.news()
}

fn wins(day: Day, rig: Rig) -> Bool {
  var act = Act(day, rig)
  for _ in 0..day.lunch_ticks() { act.step() }
  act.verdict?.is_won == true
}
