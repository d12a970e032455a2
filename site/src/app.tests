import test_tabs { css, open_tab, wait }

with test_tabs

test "the morning's prices are on the tape, and the red one is printed once the ticker starts" {
  tab = open_tab("/")
  expect tab.count(css(".strip")) == 9 and tab.count(css(".fatal")) == 0
  tab.click("Start the ticker")
  wait(2s)
  expect tab.count(css(".strip")) == 11
  expect tab.texts(css(".fatal text")) == ["NY.CENTRAL 43"]
}
