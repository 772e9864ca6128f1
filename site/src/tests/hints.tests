// What Hint says.
import test_tabs { css, open_tab }
import ./helpers { click_hint_twice, fly, marks, notice, open_quietly, press_all }

with test_tabs

test "a second hint names the next drop, and goes once any drop is made" {
  tab = open_tab("/")
  click_hint_twice(tab)
  expect notice(tab) == "Try a drop from Ruby. Home is 2 drops away."
  expect tab.texts(css(".hinted .name")) == ["Ruby"]
  fly(tab, "ruby")
  expect tab.count(css(".hinted")) == 0
  tab.double_click("Hint")
  expect notice(tab) == "Try a drop from Ruby. Home is 1 drop away."
  tab.click("Undo")
  expect tab.count(css(".hinted")) == 0
}

test "at a dead end, a hint offers to go back to the last point that had a way home" {
  tab = open_tab("/")
  fly(tab, "ruby sol sol")
  tab.click("Hint")
  expect notice(tab) == "There's no way home from here. There was one 2 drops ago."
  expect tab.count(css(".hinted")) == 0
  tab.click("Go back there")
  expect tab.texts(css(".whereabouts")) == ["At D3, bound for D4", "At C2, bound for C1"]
  expect not tab.is_visible("Go back there")
}

test "the first hint gives no drop away, the second names one, and more leave that up" {
  tab = open_quietly("/?flight=2")
  tab.press("h")
  expect notice(tab) == "Par is still in reach."
  expect tab.count(css(".hinted, .sketch, .notice button")) == 0
  for _ in 0..3 {
    tab.press("h")
    expect notice(tab) == "Try a drop from Sol. Home is 3 drops away."
    expect tab.texts(css(".hinted .name")) == ["Sol"]
  }
}

test "once par is lost, the first hint says when, and offers to go back there" {
  tab = open_quietly("/?flight=2")
  press_all(tab, "h h 2 2 h")
  expect notice(tab) == "Home is in reach, but par isn't. It was 1 drop ago."
  press_all(tab, "2 h")
  expect notice(tab) == "Home is in reach, but par isn't. It was 2 drops ago."
  expect tab.count(css(".hinted")) == 0
  if each(true, false) {
    tab.click("Go back there")
    tab.press("h")
    expect tab.texts(css("#drops")) == ["1"] and notice(tab) == "Par is still in reach."
  } else {
    tab.press("h")
    expect notice(tab) == "Try a drop from Ruby. Home is 2 drops away."
    expect not tab.is_visible("Go back there")
  }
}

// There's no third balloon, so key 3 is refused.
test "any change to the drops returns Hint to its first step, and nothing else does" {
  (before, between, is_first) = each(
    ("2", "1", true),
    ("2", "u", true),
    ("2", "r", true),
    ("2 r", "u", true),
    ("2", "3", false),
    ("", "u", false),
    ("2", "? escape", false),
  )
  tab = open_quietly("/?flight=2")
  press_all(tab, "{before} h {between} h")
  expect (notice(tab) == "Par is still in reach.") == is_first
  expect tab.count(css(".hinted")) == if is_first { 0 } else { 1 }
}

test "with no way home, more hints say the same" {
  tab = open_quietly("/?flight=2")
  press_all(tab, "1 1 h h")
  expect notice(tab) == "There's no way home from here. There was one 2 drops ago."
}

test "going back by a hint is saved and leaves a try, and isn't a Restart that Undo could reverse" {
  tab = open_quietly("/?flight=2")
  press_all(tab, "2 2 2 h")
  expect notice(tab) == "Home is in reach, but par isn't. It was 2 drops ago."
  tab.click("Go back there")
  expect tab.texts(css("#drops")) == ["1"] and marks(tab) == ["", "Tried"]
  expect open_tab("/?flight=2").texts(css("#drops")) == ["1"]
  tab.press("u")
  expect tab.texts(css("#drops")) == ["0"]
}
