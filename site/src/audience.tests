// Helpers for tests that use the page.
import test_tabs { BrowserTab, css }

// Points at a spot in the room, in the picture's own units.
pub fn point_in_room(tab: BrowserTab, x: F64, y: F64) { tab.point_at(css(".scene"), x, y) }

pub fn place_of(tab: BrowserTab, name: Str) -> Text {
  tab.attribute(name, "transform") else panic("{name} isn't on the stage")
}

// Returns the number on each piece's hook, which is blank for one that isn't threaded.
pub fn turns(tab: BrowserTab) -> List<Text> { tab.texts(css(".handle")) }
