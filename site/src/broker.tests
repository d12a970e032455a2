test "he reads up to the tape in his hand" {
  var broker = Broker(:monday)
  broker.read_to(0)
  expect broker.prices.is_empty()
  broker.read_to(2 * yard + 1)
  expect broker.prices.map(price => price.stock) == [:steel, :radio, :woolworth]
}

test "the very edge of the red quotation stops him, and he reads no more" (day: Day) {
  var broker = Broker(day)
  broker.read_to(day.news())
  expect not broker.is_stopped()
  broker.read_to(day.news() + 1)
  expect broker.is_stopped()
  broker.read_to(100 * yard)
  expect broker.prices.size == day.morning + 1
}
