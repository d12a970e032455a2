import test_tabs { BrowserTab, css, wait }
import ../audience { open_page }

// No call can tell that a view has a parameter with a default, so that's looked for in the source.
const source: Str = embed "diner.stet"

test "his face has no inputs" {
  expect source.lines().has(`pub view Face() {`)

  // This draws it with no page, which can't be done if it reads any state.
  expect Face.html().text().starts_with(`<g class="inked face"`)
}

// The other attributes by which a feature could be moved, hidden or painted.
const makeup = [
  "transform", "style", "display", "visibility", "opacity", "fill", "fill-opacity", "stroke",
  "stroke-width", "stroke-opacity", "stroke-dasharray", "clip-path", "mask", "filter",
]

// Describes the face as it's marked up, and as it's laid out, which a style sheet could change.
fn expression(tab: BrowserTab) -> List<Text?> {
  var found = makeup.map(name => tab.attribute(css(".face"), name))
  scene = tab.bounding_box(css(".scene"))
  for at, box in tab.bounding_boxes(css(".face *")) {
    feature = css(".face > :nth-child({at + 1})")
    found.extend([tab.attribute(feature, "class"), tab.attribute(feature, "d")])
    sides = [box.x - scene.x, box.y - scene.y, box.width, box.height]
    found.push(sides.map(pixels => pixels.to_fixed(1)).join(" "))
  }

  found
}

test "win or lose, his expression never changes" with test_tabs {
  set_time_limit(120s)
  tab = open_page()
  composed = expression(tab)
  expect tab.count(css(".face *")) == 9

  verdict = each("Uninformed", "Informed")
  if verdict == "Uninformed" { tab.click("Show me a way") }
  tab.click("Start the ticker")
  for _ in 0..22 {
    wait(1s)
    expect expression(tab) == composed
    expect tab.count(css(makeup.map(name => ".face [{name}]").join(", "))) == 0

    // Nothing wraps his face, and only the hooks are drawn after it.
    expect tab.count(css(".scene > .face")) == 1 and tab.count(css(".face ~ :not(.handle)")) == 0
  }

  expect tab.texts(css(".notice h2")) == [verdict]
}
