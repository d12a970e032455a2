test "the house's rig neither betters a record nor takes it away" {
  expect record_after(12, :monday, house_rig(:monday), 13) == 12
}
