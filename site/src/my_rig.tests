// A rig that a button takes off the stage is put aside, and My rig brings it back.
import test_tabs { BrowserTab, css }
import ./audience {
  Deed, Picture, alter, choose_day, open_page, picture, place_of, rigs_key, running_order, toggle,
  turns,
}

with test_tabs

test "a player's own rig outlasts Show me a way or Reset, and a reload" {
  tab = open_page()
  toggle(tab, ["Hat stand 2"])
  tab.click(each("Show me a way", "Reset"))
  tab.reload()
  expect tab.stored(:local, rigs_key(:monday)) is some(saved) and saved.contains(`"route":[0,2]`)
  tab.click("My rig")
  expect turns(tab) == ["1", "", "2"]
}

test "My rig brings back the day's own rig, which the house's and the opening one never displace" {
  tab = open_page()
  expect tab.is_disabled("My rig")
  toggle(tab, ["Hat stand 2"])
  for label in ["Show me a way", "Reset"] { tab.click(label) }
  tab.reload()
  choose_day(tab, 22)
  expect tab.is_disabled("My rig")

  choose_day(tab, 21)
  tab.click("My rig")
  expect running_order(tab) == ["Hat stand 1", "Hat stand 2"] and tab.is_disabled("My rig")
  expect ["Hat stand 1", "Pulley", "Hat stand 2"].map(name => place_of(tab, name))
    == ["translate(340 310)", "translate(560 110)", "translate(770 310)"]
}

test "My rig swaps two of the player's rigs, and Undo takes back both halves of the swap" {
  tab = open_page()
  toggle(tab, ["Hat stand 2"])
  tab.click("Reset")
  toggle(tab, ["Pulley"])
  for (label, second) in [
    ("My rig", "Hat stand 2"), ("My rig", "Pulley"), ("Undo", "Hat stand 2"),
  ] {
    tab.click(label)
    expect running_order(tab) == ["Hat stand 1", second]
  }

  tab.reload()
  tab.click("My rig")
  expect running_order(tab) == ["Hat stand 1", "Pulley"]
}

// Hint changes a rig as the player would, and doesn't replace it.
fn rig_buttons(tab: BrowserTab) -> List<Text> {
  labels = tab.texts(css(".tools button:enabled:not([aria-pressed])"))
  labels.filter(label => label != "Undo" and label != "Hint")
}

fn is_one_press_away(tab: BrowserTab, wanted: Picture) -> Bool {
  for label in rig_buttons(tab) {
    tab.click(label)
    if picture(tab) == wanted { return true }
    tab.press("ctrl+z")
  }

  false
}

test "whichever button replaces a rig, that rig is one press away after a reload" {
  set_time_limit(120s)
  tab = open_page()
  for _ in 0..3 { alter(tab, each(Deed.move, :show_a_way, :reset)) }
  had = picture(tab)
  tab.click(each(rig_buttons(tab)))
  tab.reload()
  expect is_one_press_away(tab, had)
}

test "My rig works when nothing can be saved" {
  tab = open_page()
  toggle(tab, ["Pulley"])
  tab.set_storage_full(true)
  for label in ["Show me a way", "Reset", "My rig"] { tab.click(label) }
  expect turns(tab) == ["1", "2", ""]
}
