test "a rig that was saved with other furniture is passed over" {
  var book = Book {}
  book.rigs[:monday] = opening_rig(:friday)
  expect book.rig_for(:monday) == opening_rig(:monday)
}
