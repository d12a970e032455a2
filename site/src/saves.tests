// What's saved, when two windows save at once.
import test_tabs { BrowserTab, css, wait }
import ./audience {
  Stored, choose_day, handle, open_on, open_page, place_of, store_all, stored_in, toggle, turns,
}

with test_tabs

// Returns each key that the steps write, and its text. Whatever is stored gets a space after it
// first, so that a write shows even if it only puts back what was there.
fn writes_of(tab: BrowserTab, steps: fn()) -> Stored {
  for key, text in stored_in(tab) { tab.store(:local, key, "{text} ") }
  before = stored_in(tab)
  steps()
  after = stored_in(tab)
  expect before.all((key, _) => after.has(key))

  var writes = after
  writes.retain((key, text) => before.get(key) != text)
  writes
}

// A window hears of another's save a little late, so each of these has a browser to itself. Their
// writes then land in either order.
test "a star and another day's rig both stand, when two windows save them at the same instant" {
  rigger = open_page()
  choose_day(rigger, 29)
  rigger.click("Show me a way")
  winner = open_on(stored_in(rigger), "winner")
  choose_day(winner, 21)
  toggle(winner, ["Pulley", "Hat stand 2"])
  for label in ["Hurry", "Start the ticker"] { winner.click(label) }
  store_all(rigger, stored_in(winner))

  won = writes_of(winner, () => wait(5s))
  rigged = writes_of(rigger, () => rigger.press_in(handle("Lever"), "left"))
  for writes in each([won, rigged], [rigged, won]) { store_all(winner, writes) }

  winner.reload()
  expect winner.texts(css(".tickets small"))[..3] == ["Monday", "★ 12 yd", "Tuesday"]
  expect turns(winner) == ["1", "2", "3"]
  choose_day(winner, 29)
  expect place_of(winner, "Lever") == "translate(860 470)"
}
