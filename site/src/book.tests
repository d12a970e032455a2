test "a rig that was saved with other furniture is passed over" {
  var book = Book {}
  book.rigs[:monday] = opening_rig(:friday)
  book.put_aside[:monday] = opening_rig(:friday)
  expect book.rigs_for(:monday) == DayRigs { on_stage: opening_rig(:monday), aside: none }
}

test "the house's rig neither betters a record nor takes it away" {
  expect record_after(12, :monday, house_rig(:monday), 13) == 12
}
