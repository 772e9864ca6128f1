// When a drop is sketched, and whose it is.
import random
import test_tabs { BrowserTab, css, open_tab, wait }
import ./helpers { crew_names, fly, open_quietly, position, press_all, square_on_map }

with test_tabs

// The square that the map's sketch sends each balloon to.
fn sketched(tab: BrowserTab) -> List<Text> {
  if tab.count(css("#map .sketch")) == 0 { return [] }
  crew_names(tab).map(name => square_on_map(tab, ".sketch.{name}"))
}

test "pointing at a balloon sketches its drop in both pictures, without making it" {
  tab = open_tab("/")
  expect tab.count(css(".sketch")) == 0
  tab.hover(css(".basket.ruby"))
  expect square_on_map(tab, ".sketch.ruby") == "D3" and square_on_map(tab, ".sketch.sol") == "C2"
  expect position(tab, "#side .sketch.ruby") == (440, 138)
  expect position(tab, "#side .sketch.sol") == (347, 414)
  expect tab.attribute(css(".bag-path"), "y2") == "357"

  tab.hover(css("#map .balloon.sol"))
  expect square_on_map(tab, ".sketch.ruby") == "C2"
  expect tab.attribute(css(".bag-path"), "y2") == "510"

  tab.hover(css("#drops"))
  expect tab.count(css(".sketch")) == 0 and tab.texts(css("#drops")) == ["0"]
}

test "pointing at a balloon's emblem in the side view sketches its drop too" {
  tab = open_quietly("/?flight=2")
  tab.hover(css("#side .insignia.sol"))
  expect sketched(tab) == ["D5", "D2"]
  tab.hover(css("#drops"))
  expect sketched(tab) == []
}

test "the keyboard's focus sketches a drop too, unless it can't be made" {
  tab = open_tab("/")
  tab.focus(css(".basket.sol"))
  expect tab.count(css("#map .sketch")) == 2
  fly(tab, "sol sol sol")
  expect tab.count(css(".sketch")) == 0
}

// The pointer and the keyboard on different balloons

fn tab_to(tab: BrowserTab, name: Str) {
  for _ in 0..20 {
    if tab.is_focused(css(".basket.{name}")) { return }
    tab.press("tab")
  }

  panic("Tab never reaches {name}")
}

// The middle of E3 is at (490, 290).
test "a balloon that drifts under a resting pointer leaves the keyboard's sketch alone" {
  tab = open_quietly("/?flight=2")
  tab.point_at(css("#map"), 490.0, 290.0)
  tab_to(tab, "ruby")
  tab.press("enter")
  wait(2s)
  expect square_on_map(tab, ".balloon.sol") == "E3" and sketched(tab) == ["C3", "E4"]
  tab.point_at(css("#map"), 493.0, 291.0)
  expect sketched(tab) == ["B4", "D3"]
}

fn sketch_of(tab: BrowserTab) -> List<(Int, Int)> {
  if tab.count(css("#side .sketch")) == 0 { return [] }
  crew_names(tab).map(name => position(tab, "#side .sketch.{name}"))
}

// The second tab is given the same keys, and its pointer is well away. Undo and Restart bring the
// balloons back under the first one's.
test "wherever the pointer rests, the keyboard's sketch is what it would be without it" {
  set_time_limit(120s)
  var rng = random.new(each(0..2))
  picture = each("#map", "#side")
  (under_pointer, focused) = each(("ruby", "ruby"), ("sol", "ruby"), ("ruby", "sol"))
  tab = open_quietly("/?flight=2")
  plain = open_quietly("/?flight=2", browser: "other")
  (x, y) = position(tab, "{picture} .balloon.{under_pointer}")
  tab.point_at(css(picture), F64(x), F64(y))
  for it in [tab, plain] { it.focus(css(".basket.{focused}")) }
  for _ in 0..3 {
    for key in [["enter", "1", "2"][rng.below(3)], ["u", "r"][rng.below(2)]] {
      for it in [tab, plain] { it.press(key) }
      wait(2s)
      expect sketch_of(tab) == sketch_of(plain) and sketch_of(tab).size == 2
    }
  }
}

test "a pointer that really moves takes the keyboard's sketch, and clears it as it leaves" {
  tab = open_quietly("/?flight=2")
  target = each("#map .balloon.sol", "#side .balloon.sol", ".basket.sol")
  tab.focus(css(".basket.ruby"))
  expect sketched(tab) == ["C4", "E3"]
  tab.hover(css(target))
  expect sketched(tab) == ["D5", "D2"]
  if each(false, true) { tab.focus(css(".basket.sol")) }
  tab.hover(css("#drops"))
  expect sketched(tab) == []
}

test "a finger that's put on a balloon takes the keyboard's sketch" {
  tab = open_quietly("/?flight=2")
  tab.focus(css(".basket.ruby"))
  tab.finger_down(css("#map"), 490.0, 390.0)
  expect sketched(tab) == ["D5", "D2"]
}

test "with the keyboard elsewhere, a balloon is sketched for as long as it's under the pointer" {
  tab = open_quietly("/?flight=2")
  tab.point_at(css("#map"), 490.0, 290.0)
  tab.press("1")
  wait(2s)
  expect sketched(tab) == ["B4", "D3"]
  tab.press("1")
  wait(2s)
  expect sketched(tab) == []
}

// Buttons that come and go

test "a button that's pointed at during the last move leaves no sketch behind when it goes" {
  tab = open_tab("/")
  press_all(tab, "1 1")
  tab.hover(css(".basket.sol"))
  wait(2s)
  tab.hover(css("#drops"))
  tab.press("r")
  expect tab.count(css(".sketch")) == 0
}

test "a button that keeps the focus keeps its sketch, when the last move is taken back at once" {
  tab = open_tab("/")
  tab.focus(css(".basket.ruby"))
  press_all(tab, "1 1 u")
  wait(2s)
  expect tab.is_focused(css(".basket.ruby")) and tab.count(css("#map .sketch")) == 2
}

test "flying again doesn't bring back the sketch of the last button that had the focus" {
  tab = open_tab("/")
  tab.focus(css(".basket.ruby"))
  expect tab.count(css("#map .sketch")) == 2
  press_all(tab, "1 1")
  wait(2s)
  tab.press("r")
  expect tab.count(css("#map .sketch")) == 0
}

// Two presses of 1 bring flight 1 home, and Back leads to a flight with more buttons.
test "at rest, there's a sketch exactly when the keyboard is on a drop that can be made" {
  set_time_limit(120s)
  var rng = random.new(each(0..24))
  tab = open_quietly("/?flight=13")
  tab.click("Flights")
  tab.press_in(css(".ticket", showing: "First Light"), "enter")
  for _ in 0..4 {
    press_all(tab, ["", "r", "r 1", "r 1 1", "r 1 1 u"][rng.below(5)])
    names = crew_names(tab)
    if rng.below(3) > 0 and names.size > 0 {
      tab.focus(css(".basket.{names[rng.below(names.size)]}"))
    }

    wait(2s * rng.below(2))
    match rng.below(3) {
      0 => tab.press("u")
      1 => tab.press("r")
      else => if tab.address() == "/?flight=1" { tab.back() } else { tab.forward() }
    }

    wait(2s)
    is_aiming = tab.count(css(`.basket:focus:not([aria-disabled="true"])`)) == 1
    expect (tab.count(css(".sketch")) > 0) == is_aiming
  }
}
