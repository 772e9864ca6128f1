// Whose drop is sketched, when the pointer and the keyboard are on different balloons.
import random
import test_tabs { BrowserTab, css, wait }
import ./helpers { crew_names, open_quietly, position, square_on_map }

with test_tabs

// The square that the map's sketch sends each balloon to.
fn sketched(tab: BrowserTab) -> List<Text> {
  if tab.count(css("#map .ghost-of")) == 0 { return [] }
  crew_names(tab).map(name => square_on_map(tab, ".ghost-of.{name}"))
}

fn tab_to(tab: BrowserTab, name: Str) {
  for _ in 0..20 {
    if tab.is_focused(css(".basket.{name}")) { return }
    tab.press("tab")
  }

  panic("Tab never reaches {name}")
}

// The middle of E3 is at (490, 290).
test "a balloon that drifts under a resting pointer leaves the keyboard's sketch alone" {
  tab = open_quietly("/?flight=2")
  tab.point_at(css("#map"), 490.0, 290.0)
  tab_to(tab, "ruby")
  tab.press("enter")
  wait(2s)
  expect square_on_map(tab, ".balloon.sol") == "E3" and sketched(tab) == ["C3", "E4"]
  tab.point_at(css("#map"), 493.0, 291.0)
  expect sketched(tab) == ["B4", "D3"]
}

fn sketch_of(tab: BrowserTab) -> List<(Int, Int)> {
  if tab.count(css("#side .ghost-of")) == 0 { return [] }
  crew_names(tab).map(name => position(tab, "#side .ghost-of.{name}"))
}

// The second tab is given the same keys, and its pointer is well away. Undo and Restart bring the
// balloons back under the first one's.
test "wherever the pointer rests, the keyboard's sketch is what it would be without it" {
  set_time_limit(120s)
  var rng = random.new(each(0..2))
  picture = each("#map", "#side")
  (under_pointer, focused) = each(("ruby", "ruby"), ("sol", "ruby"), ("ruby", "sol"))
  tab = open_quietly("/?flight=2")
  plain = open_quietly("/?flight=2", browser: "other")
  (x, y) = position(tab, "{picture} .balloon.{under_pointer}")
  tab.point_at(css(picture), F64(x), F64(y))
  for it in [tab, plain] { it.focus(css(".basket.{focused}")) }
  for _ in 0..3 {
    for key in [["enter", "1", "2"][rng.below(3)], ["u", "r"][rng.below(2)]] {
      for it in [tab, plain] { it.press(key) }
      wait(2s)
      expect sketch_of(tab) == sketch_of(plain) and sketch_of(tab).size == 2
    }
  }
}

test "a pointer that really moves takes the keyboard's sketch, and clears it as it leaves" {
  tab = open_quietly("/?flight=2")
  target = each("#map .balloon.sol", "#side .balloon.sol", ".basket.sol")
  tab.focus(css(".basket.ruby"))
  expect sketched(tab) == ["C4", "E3"]
  tab.hover(css(target))
  expect sketched(tab) == ["D5", "D2"]
  if each(false, true) { tab.focus(css(".basket.sol")) }
  tab.hover(css("#drops"))
  expect sketched(tab) == []
}

test "a finger that's put on a balloon takes the keyboard's sketch" {
  tab = open_quietly("/?flight=2")
  tab.focus(css(".basket.ruby"))
  tab.finger_down(css("#map"), 490.0, 390.0)
  expect sketched(tab) == ["D5", "D2"]
}

test "with the keyboard elsewhere, a balloon is sketched for as long as it's under the pointer" {
  tab = open_quietly("/?flight=2")
  tab.point_at(css("#map"), 490.0, 290.0)
  tab.press("1")
  wait(2s)
  expect sketched(tab) == ["B4", "D3"]
  tab.press("1")
  wait(2s)
  expect sketched(tab) == []
}
