// Ways for page tests to play the game, and to read the pictures back. The numbers here were worked
// out by hand from the drawings, so that they don't share the projection's mistakes.
import json
import test_tabs { BrowserTab, css, open_blank_tab, role, wait }
import ../rules/flown { Flown }

// The key that flight 2's tries are saved under.
pub const flight_2_tries = "sandbags.tries/Taking Turns"

// Prepares a tab, and then opens the page in it. With no sound and few frames, a test is quicker.
// `saved` has the keys and texts that the browser's storage starts with.
pub fn open_quietly(
  address: Str,
  saved: [(Text, Text)] = [],
  window: (Int, Int)? = none,
  has_touch_screen: Bool = false,
  is_motion_reduced: Bool = false,
  time_zone: Str? = none,
  browser: Str = "tab",
) -> BrowserTab {
  tab = open_blank_tab(browser: browser)
  tab.set_frame_rate(4)
  tab.store(:local, "sandbags.sound", "false")
  for (key, text) in saved { tab.store(:local, key, text) }
  if window is some((width, height)) { tab.resize(width, height) }
  if has_touch_screen { tab.add_touch_screen() }
  if is_motion_reduced { tab.set_reduced_motion(true) }
  if time_zone is some(zone) { tab.set_time_zone(zone) }
  tab.visit(address)
  tab
}

// What's saved after one try at each of this many wild flights, in order.
pub fn wild_flights_flown(count: Int) -> List<(Text, Text)> {
  titles = List.filled_by(count, i => "Wild Sky {i + 1}")
  var saved = titles.map(title => ("sandbags.tries/{title}", Text(">1")))
  saved.push(("sandbags.flown", json.encode(Flown { titles })))
  saved
}

// The balloons that are flying, by the names of their styles.
pub fn crew_names(tab: BrowserTab) -> List<Text> {
  tab.texts(css(".basket .name")).map(name => name.lower_ascii())
}

// Presses the buttons of these balloons in turn, as in "ruby sol", and lets each move play out.
pub fn fly(tab: BrowserTab, givers: Str) {
  for giver in givers.words() {
    tab.click(css(".basket.{giver}"))
    wait(2s)
  }
}

// The second click waits until the price can be paid.
pub fn click_hint_twice(tab: BrowserTab) {
  tab.click(css(".hint"))
  wait(600ms)
  tab.click(css(".hint"))
}

// Asks for the next drop and takes it, as many times as par says should be enough.
pub fn follow_hints(tab: BrowserTab) {
  par = tab.texts(css("#par"))[0].to_int() else panic("par isn't a number")
  for _ in 0..par {
    click_hint_twice(tab)
    tab.click(css(".hinted"))
  }

  wait(2s)
}

pub fn position(tab: BrowserTab, selector: Str) -> (Int, Int) {
  transform = tab.attribute(css(selector), "transform") else panic("{selector} has no transform")
  (x, y) = transform.replace("translate(", "").replace(")", "").cut(' ')
  (x.to_int() else panic("x isn't whole"), y?.to_int() else panic("y isn't whole"))
}

fn square_name(column: Int, row: Int) -> Text { "{"ABCDEF"[column..column + 1]}{row + 1}" }

// The square whose very center something is drawn at.
pub fn square_on_map(tab: BrowserTab, selector: Str) -> Text {
  (x, y) = position(tab, "#map {selector}")
  if x % 100 != 90 or y % 100 != 90 { return "between squares" }
  square_name(x / 100, 4 - y / 100)
}

// The square whose very center something is drawn at, on the side view's ground.
pub fn square_on_ground(tab: BrowserTab, selector: Str) -> Text {
  (x, y) = position(tab, "#side {selector}")
  row = (544 - y) / 17
  across = x - 176 - 15 * row
  if (544 - y) % 17 != 0 or across % 78 != 0 { return "between squares" }
  square_name(across / 78, row)
}

// The label of the layer that a balloon is drawn in, such as "2 bags".
pub fn layer_of(tab: BrowserTab, balloon: Str) -> Text {
  (_, y) = position(tab, "#side .balloon.{balloon}")
  tab.texts(css(`.layer[transform="translate(0 ` + "{y}" + `)"] .load`)).join("")
}

// Each stack that the side view outlines, as in "D3: ruby sol".
pub fn outlined_stacks(tab: BrowserTab) -> List<Text> {
  tab.texts(css(".stack-name")).map(square => {
    outline = `.stack-outline[data-square="` + square + `"]`
    names = ["ruby", "sol", "luna", "nova"].filter(name => tab.count(css("{outline} .{name}")) > 0)
    expect names.all(name => tab.count(css(".{name} .stacked")) == 1)
    "{square}: {names.join(" ")}"
  })
}

pub fn press_all(tab: BrowserTab, keys: Str) {
  for key in keys.words() { tab.press(key) }
}

pub fn choose_flight(tab: BrowserTab, title: Str) {
  tab.press("f")
  tab.click(css(".ticket", showing: title))
}

// The message under the pictures.
pub fn notice(tab: BrowserTab) -> Text { tab.texts(css(".notice p")).join("") }

// The mark on each balloon's button, or "" if it has none.
pub fn marks(tab: BrowserTab) -> List<Text> {
  crew_names(tab).map(name => tab.texts(css(".basket.{name} .mark")).join(""))
}

// Each drop that the chart shows, set in by a dash for each drop before it.
pub fn chart_rows(tab: BrowserTab) -> List<Text> {
  List.filled_by(tab.count(role(:treeitem)), i => {
    row = chart_row(i + 1)
    level = tab.attribute(row, "aria-level")?.to_int() else panic("a row has no level")
    "-".repeat(level - 1) + tab.name_of(row)
  })
}

// The chart's row at this place, counting from 1.
pub fn chart_row(place: Int) -> Text { css(".line:nth-child({place} of .line)") }

pub fn choose_try(tab: BrowserTab, row: Int) {
  tab.press("t")
  tab.click(chart_row(row))
}

// It leaves the chart open.
pub fn forget(tab: BrowserTab) {
  tab.press("t")
  tab.click("Forget these tries")
  tab.click("Forget")
}

// Whether the Hint button has its price, which the eye and a screen reader have to agree on.
pub fn has_price(tab: BrowserTab) -> Bool {
  is_shown = tab.texts(css(".hint .price")) == ["−★"]
  expect tab.name_of(css(".hint")) == if is_shown { "Hint, costs a star" } else { "Hint" }
  is_shown
}

pub const at_par = "It can't be done in fewer."
pub const at_par_with_help = "It can't be done in fewer. A hint cost one star."

// The result's stars and its message, once the last move has played.
pub fn outcome(tab: BrowserTab) -> (Int, Text) {
  wait(2s)
  (tab.count(css(".arrival .earned")), tab.texts(css(".arrival p")).join(""))
}

pub fn total(tab: BrowserTab) -> Text { tab.texts(css("#tour-stars")).join("") }

// The stars that the Flights list gives a flight of the tour.
pub fn listed(tab: BrowserTab, number: Int) -> Int {
  tab.press("f")
  stars = tab.count(css(".at-dawn .ticket:nth-child({number}) .earned"))
  tab.press("escape")
  stars
}

// The winds, the balloons' squares and fields, and the par.
pub fn sky(tab: BrowserTab) -> List<Text> { tab.texts(css(".wind, .whereabouts, #par")) }
