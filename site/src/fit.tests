// Whether a whole flight can be seen at once, as Chromium lays it out in windows of many sizes.
import test_tabs { BoundingBox, BrowserTab, css, wait }
import ./helpers { open_quietly }

with test_tabs

// Edges are compared to within half a pixel, since they're rounded when they're painted.
fn is_inside(inner: BoundingBox, outer: BoundingBox) -> Bool {
  inner.x >= outer.x - 0.5
    and inner.y >= outer.y - 0.5
    and inner.x + inner.width <= outer.x + outer.width + 0.5
    and inner.y + inner.height <= outer.y + outer.height + 0.5
}

fn expect_all_in_sight(tab: BrowserTab, width: Int, height: Int) {
  screen = BoundingBox { x: 0.0, y: 0.0, width: F64(width), height: F64(height) }
  expect is_inside(tab.bounding_box(css("html")), screen)
  expect not tab.overflows_horizontally(css("html, .basket, .forecast"))
  expect ["#map", "#side", "#drops", "#par", ".notice p"].all(it => tab.is_visible(css(it)))
  expect ["Flights", "How to play", "Sound", "Undo", "Restart", "Hint"].all(
    it => tab.is_visible(it)
  )

  boxes = tab.bounding_boxes(css("h1, h2, .score > div, .picture, .notice p, button, .button"))
  for i, box in boxes {
    expect is_inside(box, screen) and not boxes[..i].any(other => other.overlaps(box))
  }

  if tab.count(css(".basket")) == 0 { return }
  cards = tab.bounding_boxes(css(".basket"))
  for part in [".seal", ".name", ".bags", ".forecast"] {
    for i, box in tab.bounding_boxes(css(".basket {part}")) { expect is_inside(box, cards[i]) }
  }
}

test "a phone shows all of flight 18 at once, held either way" {
  (width, height) = each((390, 664), (320, 568), (844, 390))
  tab = open_quietly("/?flight=18")
  tab.resize(width, height)
  expect_all_in_sight(tab, width, height)
  for key in ["2", "1", "4", "h"] { tab.press(key) }
  wait(2s)
  expect_all_in_sight(tab, width, height)
}
