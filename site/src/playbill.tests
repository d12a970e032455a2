import ./staging { performed }
import ./tape { yard }

test "every day can be won with the furniture and the tape provided" {
  day = each(Day.all)
  rig = house_rig(day)
  expect rig.kinds() == opening_rig(day).kinds()
  expect rig.length() <= day.news()
  expect performed(day, rig).is_won
}

test "no day is won by leaving the office as it's found" {
  day = each(Day.all)
  expect not performed(day, opening_rig(day)).is_won
}

test "threading everything from left to right wins only the first day" {
  day = each(Day.all)
  var rig = opening_rig(day)
  for index in List.filled_by(rig.pieces.size, at => at).sorted_by(at => rig.pieces[at].x) {
    rig.thread(index, rig.route.size)
  }

  expect (rig.length() <= day.news() and performed(day, rig).is_won) == (day == :monday)
}

test "the proof's judges refuse a rig that loses, has other furniture, or is too long" {
  expect not wins(:monday, opening_rig(:monday))
  expect not can_be_built(:tuesday, house_rig(:wednesday))

  var rig = house_rig(:monday)
  rig.thread(2, 0)
  expect not can_be_built(:monday, rig)
}

test "the house's rigs win with these yards suspended" {
  expect Day.all.map(day => performed(day, house_rig(day)).suspended / yard)
    == [12, 21, 29, 35, 41, 50, 68]
}
