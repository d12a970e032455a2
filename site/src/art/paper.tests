import codec
import test_tabs { BrowserTab, becomes_true, css, wait }
import ../audience { choose_day, open_page, press_arrow, toggle }
import ../days { Day }
import ../playbill { house_rig }
import ../staging { played_out }

with test_tabs

// The red yard's number and its words, worked out by hand.
table bad_news(day: Day) -> (Int, Str) {
  :monday         => (9, "NY.CENTRAL 43")
  :tuesday        => (11, "U.S.STEEL 42")
  :wednesday      => (12, "RADIO 16¾")
  :black_thursday => (15, "GEN.MOTORS 12¼")
  :friday         => (16, "AM.TEL 56")
  :black_monday   => (20, "NY.CENTRAL 43")
  :black_tuesday  => (26, "GEN.MOTORS 12¼")
}

fn words_on(number: Int) -> Text { css(".tape textPath[href='#yard-{number}']") }

fn expect_prices(tab: BrowserTab, day: Day, yards: Int) {
  expect tab.count(css(".strip")) == yards and tab.count(css(".tape text")) == yards
  for number in 0..yards {
    expect tab.texts(words_on(number)) == [quote_at(day, number).label()]
  }

  (red, words) = bad_news(day)
  if yards <= red {
    expect tab.count(css(".fatal")) == 0
  } else {
    expect tab.attribute(css(".fatal .strip"), "id") == "yard-{red}"
    expect tab.texts(css(".fatal text")) == [words]
  }
}

test "each yard is drawn where it is, with its own price, and only the ruinous one is red" {
  set_time_limit(120s)
  day = each(Day.all)
  (red, words) = bad_news(day)
  tab = open_page()
  choose_day(tab, day.date)
  tab.click("Show me a way")
  expect_prices(tab, day, red)

  // No ticker prints a whole yard in this time.
  tab.click("Start the ticker")
  wait(400ms)
  expect_prices(tab, day, red + 1)

  tab.click("Hurry")
  expect becomes_true(20s, () => tab.count(css(".notice")) == 1)
  expected = strips(played_out(day, house_rig(day)))
  expect_prices(tab, day, expected.size)
  expect tab.texts(css(".reading .ruinous")) == [words]

  for strip in expected {
    is_turned = strip.path[0].x > strip.path[strip.path.size - 1].x
    path = if is_turned { strip.path.reversed() } else { strip.path }
    expect tab.attribute(css("#yard-{strip.number}"), "d") == path_data(path)
  }
}

test "a price is printed in the middle of its yard" {
  tab = open_page()

  // A yard is 144 of the picture's units.
  for number in 0..9 {
    expect tab.attribute(words_on(number), "startOffset") == "72"
  }
}

test "the red price comes out with its paper, when the tape leaves the ticker leftward" {
  tab = open_page()
  toggle(tab, ["Hat stand 1", "Pulley"])
  press_arrow(tab, "Pulley", "left", 50)
  tab.click("Start the ticker")
  wait(1s)

  // This yard is turned to keep it upright, so its path begins at the leading end.
  expect tab.attribute(words_on(9), "startOffset") == "72"
}

fn drawn_path(tab: BrowserTab, number: Int) -> List<Point> {
  outline = tab.attribute(css("#yard-{number}"), "d") else panic("that yard has no shape")
  outline.replace("M", "").split('L').list().map(spot => {
    (x, y) = spot.cut(' ')
    geometry.point(x.to_float() else panic("no x"), y?.to_float() else panic("no y"))
  })
}

fn expect_prices_centered(tab: BrowserTab) {
  for number in 1..tab.count(css(".strip")) {
    (path, ahead) = (drawn_path(tab, number), drawn_path(tab, number - 1))
    offset = tab.attribute(words_on(number), "startOffset")?.to_float() else panic("no offset")
    leads_from_start = path.first() == ahead.first() or path.first() == ahead.last()
    behind = if leads_from_start { offset } else { path_length(path) - offset }
    expect behind.is_near(72.0, 2.0)
  }
}

test "each price stays half a yard behind its leading end, whichever way the tape runs" {
  set_time_limit(120s)
  tab = open_page()
  toggle(tab, ["Hat stand 1", "Pulley"])
  press_arrow(tab, "Pulley", "left", each(0, 43, 50))
  tab.click("Start the ticker")
  for _ in 0..12 {
    wait(400ms)
    expect_prices_centered(tab)
  }
}

test "the prices between Black Tuesday's clerk and first drum are upright" {
  tab = open_page()
  choose_day(tab, 29)
  tab.click("Show me a way")

  // Words follow their path, so they're upright if that's drawn from left to right.
  for number in 18..=21 {
    path = drawn_path(tab, number)
    expect 70.0 < path[0].x < path[path.size - 1].x < 650.0
    expect tab.attribute(words_on(number), "startOffset") == "72"
  }
}

test "as each day's tape runs, no price is upside down, or leaves the middle of its yard" {
  set_time_limit(120s)
  tab = open_page()
  choose_day(tab, each(Day.all).date)
  for label in ["Show me a way", "Start the ticker"] { tab.click(label) }
  for _ in 0..4 {
    wait(3800ms)
    expect_prices_centered(tab)

    // A yard that doubles back, round a hook or in a coil, can't be upright all along.
    for number in 0..tab.count(css(".strip")) {
      across = drawn_path(tab, number).map(spot => spot.x)
      expect across == across.sorted() or across != across.sorted().reversed()
    }
  }
}

// A page test can't ask the browser for a color, so this reads the style sheet that paints the
// stage. test/red.mjs looks at what all the sheets make of it.
const styles: Str = embed "../../art.css"

// Returns the red, green and blue of a rule's stroke.
fn stroke_of(rule: Str) -> List<u8>? {
  (_, hex) = rule.cut_text("stroke: #")
  codec.from_hex((try hex).first_bytes(6))
}

test "the style sheet paints the ruinous yard red, and the others as paper" {
  rules = styles.lines().filter(line => line.contains(".strip"))
  expect rules.size == 2
  expect rules[0].starts_with(".tape .strip \{") and rules[0].contains("stroke: var(--paper);")
  expect rules[1].starts_with(".fatal .strip \{")
  expect stroke_of(rules[1]) is some([red, green, blue]) and red >= 192 and max(green, blue) <= 64
}

expect path_data([geometry.point(1, 2), geometry.point(3.26, 4)]) == "M1 2L3.3 4"
