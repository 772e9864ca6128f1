// Whether a whole flight can be seen at once, as Chromium lays it out in windows of many sizes.
import test_tabs { BoundingBox, BrowserTab, css, wait }
import ./helpers { marks, open_quietly, press_all }

with test_tabs

// Edges are compared to within half a pixel, since they're rounded when they're painted.
fn is_inside(inner: BoundingBox, outer: BoundingBox) -> Bool {
  inner.x >= outer.x - 0.5
    and inner.y >= outer.y - 0.5
    and inner.x + inner.width <= outer.x + outer.width + 0.5
    and inner.y + inner.height <= outer.y + outer.height + 0.5
}

// Each of these buttons holds its words and its icon. Hint's price is measured by itself.
fn expect_whole_labels(tab: BrowserTab, selector: Str) {
  expect not tab.overflows_horizontally(css(":is({selector}):not(:has(.price))"))
  buttons = tab.bounding_boxes(css(selector))
  for part in tab.bounding_boxes(css(":is({selector}) > :is(svg, strong, .stars)")) {
    expect part.width >= 12.0 and buttons.any(button => is_inside(part, button))
  }
}

fn expect_all_in_sight(tab: BrowserTab, width: Int, height: Int) {
  screen = BoundingBox { x: 0.0, y: 0.0, width: F64(width), height: F64(height) }
  expect is_inside(tab.bounding_box(css("html")), screen)
  expect not tab.overflows_horizontally(css("html, .basket, .plate, .forecast"))

  // Those that are hidden have no box: there are 2 titles, 2 scores, 2 pictures, the message, and 7
  // buttons, besides those for the drops and the result.
  always_shown = "h1, h2, .score > div, .picture, .notice p, header button"
  expect tab.bounding_boxes(css(always_shown)).size == 14
  boxes = tab.bounding_boxes(css("{always_shown}, button, .button"))
  for i, box in boxes {
    expect is_inside(box, screen) and not boxes[..i].any(other => other.overlaps(box))
  }

  expect_whole_labels(tab, "button, .button")

  // The price may hang over the edge of its own button, but touches nothing else.
  if tab.count(css(".price")) > 0 {
    price = tab.bounding_box(css(".price"))
    expect is_inside(price, screen)
    expect boxes.filter(other => other.overlaps(price)) == [tab.bounding_box(css(".hint"))]
  }

  if tab.count(css(".arrival")) > 0 {
    for part in tab.bounding_boxes(css(".arrival hgroup > *, .arrival .stars")) {
      expect is_inside(part, screen) and is_inside(part, tab.bounding_box(css(".arrival")))
      expect not boxes.any(other => other.overlaps(part))
    }
  }

  if tab.count(css(".basket")) == 0 { return }
  for card in tab.bounding_boxes(css(".basket, .basket > :not(.whereabouts)")).chunks(5) {
    expect card.size == 5 and card.all(part => is_inside(part, card[0]))
  }

  // A button's words and its mark are both on its plate, and neither covers the other.
  plates = tab.bounding_boxes(css(".plate"))
  lines = tab.bounding_boxes(css(".forecast, .basket .mark"))
  expect lines.size == plates.size + tab.count(css(".basket .mark"))
  for i, line in lines {
    expect plates.any(plate => is_inside(line, plate))
    expect not lines[..i].any(other => other.overlaps(line))
  }
}

test "all of flight 18 shows at once, on a phone held either way, a tablet and a laptop" {
  (width, height) = each((320, 568), (390, 664), (390, 800), (844, 390), (820, 1100), (1366, 700))
  tab = open_quietly("/?flight=18")
  tab.resize(width, height)
  expect_all_in_sight(tab, width, height)
  press_all(tab, "2 1 4 h")
  wait(2s)
  expect marks(tab) == ["Dead end", "Dead end", "Dead end", "Dead end"]
  expect_all_in_sight(tab, width, height)
}

test "on a phone, the price moves no button, and the result that it cost a star fits" {
  (width, height) = each((320, 568), (390, 664), (844, 390))
  tab = open_quietly(
    "/?flight=18",
    window: (width, height),
    has_touch_screen: true,
    is_motion_reduced: true,
  )
  buttons = tab.bounding_boxes(css("button"))
  tab.tap("Hint")
  expect tab.is_visible("−★") and tab.bounding_boxes(css("button")) == buttons
  expect_all_in_sight(tab, width, height)

  // A tap only reaches what's uncovered.
  wait(600ms)
  tab.tap(css(".price"))
  press_all(tab, "2 3 1 4 1 4 4 2 4")
  expect tab.count(css(".arrival .earned")) == 2
  expect tab.is_visible("It can't be done in fewer. A hint cost one star.")
  expect_all_in_sight(tab, width, height)
}

test "the price moves no button in any other window either" {
  set_time_limit(120s)
  tab = open_quietly("/?flight=18")
  for (width, height) in windows {
    tab.resize(width, height)
    buttons = tab.bounding_boxes(css("button"))
    tab.press("h")
    expect tab.is_visible("−★") and tab.bounding_boxes(css("button")) == buttons
    expect_all_in_sight(tab, width, height)
    tab.press("r")
  }
}

// A line of type is about a tenth taller than its size, and a digit is about half as wide. Chromium
// scales a box in single precision, so one that's 10 high can measure 9.99997.
fn expect_legible_labels(tab: BrowserTab) {
  labels = tab.bounding_boxes(css("#map text, #side .name, #side .load"))
  expect labels.size == 22 + 11 + 5
  expect labels.all(it => it.height >= 10.0 - 0.001 and it.width >= 4.5)

  // The side view's rows are close, so their labels could run together.
  ground = tab.bounding_boxes(css("#side .name"))
  for i, label in ground { expect not ground[..i].any(other => other.overlaps(label)) }
}

// The smallest phone, and a common one held either way. Then either side of each size at which the
// styles change, and then some windows that are very wide, very tall or simply large.
const windows: List<(Int, Int)> = [
  (320, 568), (390, 664), (844, 390), (320, 741), (497, 568), (498, 568), (568, 568), (720, 568),
  (720, 741), (721, 568), (721, 620), (721, 621), (721, 824), (844, 621), (1000, 621), (1001, 390),
  (1001, 621), (320, 1200), (2000, 390), (820, 1100), (1366, 700), (2560, 1440),
]

// Between them these have the longest title, note, messages and buttons, and every size of fleet.
const wordiest: List<(Text, Text)> = [
  ("flight=18", "2 1 4 h"),
  ("flight=2", "2 2 1 2"),
  ("flight=4", "1 1 1 1 2 2 2 2"),
  ("flight=17", ""),
  ("day=2027-01-08", "1 h"),
  ("day=2027-01-14", "1 1 1 2 3 3 2 r h h 3 1 1 1 2 3 3 2 2"),
]

test "in any window from a small phone's up, all of a flight is in sight and can be read" {
  set_time_limit(120s)
  (query, keys) = wordiest[each(0..wordiest.size)]
  tab = open_quietly("/?{query}", has_touch_screen: each(false, true), is_motion_reduced: true)
  press_all(tab, keys)
  for (width, height) in windows {
    tab.resize(width, height)
    expect_all_in_sight(tab, width, height)
    expect_legible_labels(tab)

    // Each picture is whole, and they're drawn to one scale.
    [map, side] = tab.bounding_boxes(css(".picture")) else panic("a picture is missing")
    expect (map.width * 580.0 / 680.0 - map.height).abs() < 0.5
    expect (map.width - side.width).abs() < 0.5 and (map.height - side.height).abs() < 0.5
  }
}

test "the pictures hold still while the message and the marks change" {
  (width, height) = each((320, 568), (390, 664), (844, 390), (721, 568), (1001, 621))
  tab = open_quietly("/?flight=18")
  tab.resize(width, height)
  pictures = tab.bounding_boxes(css(".picture"))
  for key in ["h", "h", "2", "1", "4", "h", "r"] {
    tab.press(key)
    expect tab.bounding_boxes(css(".picture")) == pictures
  }
}

test "a note that's folded away can be read in the help" {
  (height, is_folded) = each((664, true), (844, false))
  tab = open_quietly("/?flight=18")
  tab.resize(390, height)
  expect tab.is_visible(css("hgroup p")) != is_folded
  tab.click("How to play")
  expect tab.has_text(css("dialog"), "Nine drops from eight bags") == is_folded
}

// A dialog may scroll up and down, so only widths are compared.
fn expect_dialog_to_fit(tab: BrowserTab, width: Int) {
  expect not tab.overflows_horizontally(css("dialog, .chart, .line, .drop"))
  expect_whole_labels(tab, "dialog button")
  for which in ["dialog.panel", "dialog:not(.panel)"] {
    if tab.count(css(which)) == 0 { continue }
    dialog = tab.bounding_box(css(which))
    expect dialog.x >= 0.0 and dialog.x + dialog.width <= F64(width)
    for box in tab.bounding_boxes(css("{which} button")) {
      expect box.x >= dialog.x and box.x + box.width <= dialog.x + dialog.width
    }
  }
}

test "on the smallest phones, each dialog holds its buttons and doesn't scroll sideways" {
  set_time_limit(120s)
  width = each(320, 330)
  tab = open_quietly("/?flight=18", has_touch_screen: each(true, false), is_motion_reduced: true)
  tab.resize(width, 568)
  tab.set_storage_full(each(false, true))  // The chart then has a warning beside its button.
  press_all(tab, "2 3 1 4 f")
  expect tab.count(css(".ticket")) == 18
  expect tab.texts(css(".beyond button")) == ["Today's flight", "A wild flight"]
  expect_dialog_to_fit(tab, width)
  for key in ["?", "t"] {
    press_all(tab, "escape {key}")
    expect_dialog_to_fit(tab, width)
  }

  tab.click("Forget these tries")
  expect_dialog_to_fit(tab, width)
}

// The charts have the tour's longest way home, and the longest run of the first 150 wild flights.
const dialogs: List<(Text, Text)> = [
  ("flight=18", "f"),
  ("flight=18", "?"),
  ("flight=18", "2 3 1 4 1 4 4 2 4 u t"),
  ("wild=44", "1 2 1 1 2 1 3 3 2 3 2 3 2 2 2 2 u t"),
]

test "in any window from a small phone's up, no dialog scrolls sideways or cuts off a button" {
  set_time_limit(120s)
  (query, keys) = dialogs[each(0..dialogs.size)]
  tab = open_quietly("/?{query}", has_touch_screen: each(false, true), is_motion_reduced: true)
  press_all(tab, keys)
  if keys.ends_with("t") and each(false, true) { tab.click("Forget these tries") }
  for (width, height) in windows + [(340, 568), (360, 640), (375, 667)] {
    tab.resize(width, height)
    expect_dialog_to_fit(tab, width)
  }
}
