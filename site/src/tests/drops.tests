// Making a drop, and what the buttons and the message say about it.
import test_tabs { css, open_tab }
import ./helpers { fly, notice, open_quietly, square_on_map }

with test_tabs

test "the first puzzle shows its balloons, their fields and what each drop would do" {
  tab = open_tab("/")
  expect square_on_map(tab, ".balloon.ruby") == "C3" and square_on_map(tab, ".field.ruby") == "D4"
  expect square_on_map(tab, ".balloon.sol") == "C3" and square_on_map(tab, ".field.sol") == "C1"
  expect tab.texts(css(".whereabouts")) == ["At C3, bound for D4", "At C3, bound for C1"]
  expect tab.texts(css(".forecast")) == ["Drop to Sol", "Drop overboard"]
  expect tab.texts(css(".score dd")) == ["0", "2"]
}

test "a drop passes a bag down, and both balloons drift with their new winds" {
  tab = open_tab("/")
  fly(tab, "ruby")
  expect tab.count(css(".basket.ruby .sandbag")) == 1
    and tab.count(css(".basket.sol .sandbag")) == 4
  expect square_on_map(tab, ".balloon.ruby") == "D3" and square_on_map(tab, ".balloon.sol") == "C2"
  expect tab.attribute(css(".ruby .wind-arrow"), "transform") == "rotate(90)"
  expect tab.attribute(css(".sol .wind-arrow"), "transform") == "rotate(180)"
  expect tab.attribute(css(".track.ruby"), "points") == "288,292 388,292"
  expect tab.texts(css("#drops")) == ["1"]
}

test "a balloon with no bags says so, and pressing it moves nothing" {
  tab = open_tab("/")
  fly(tab, "sol sol sol")
  expect tab.texts(css(".sol .forecast")) == ["No bags left"]
  expect tab.is_disabled(css(".basket.sol"))
  tab.click(css("#map .balloon.sol"))
  expect tab.texts(css("#drops")) == ["3"]
}

test "pressing a balloon in either picture drops its bag" {
  tab = open_tab("/")
  tab.click(css("#side .balloon.sol"))
  tab.click(css("#map .balloon.ruby"))
  expect tab.count(css(".basket.ruby .sandbag")) == 1
    and tab.count(css(".basket.sol .sandbag")) == 2
}

test "a drop that would ground its catcher is refused, and the button says why" {
  tab = open_quietly("/?flight=7")
  expect tab.texts(css(".forecast")) == ["Drop to Sol", "Would ground Luna", "Drop overboard"]
  tab.press("2")
  expect tab.is_disabled(css(".basket.sol")) and tab.texts(css("#drops")) == ["0"]
}

test "one balloon over its field isn't enough, and it drifts off again" {
  tab = open_quietly("/?flight=17")
  fly(tab, "ruby nova")
  expect tab.has_text(css(".notice"), "Ruby caught Nova's bag. 1 of 4 over their fields.")
  expect tab.count(css(".reached")) == 1 and square_on_map(tab, ".reached") == "D2"
  fly(tab, "luna")
  expect square_on_map(tab, ".balloon.sol") == "D1" and tab.count(css(".reached.sol")) == 0
}

test "a fleet that's home takes no more drops, but the last one can be undone" {
  tab = open_tab("/")
  fly(tab, "ruby ruby")
  tab.click(css("#side .balloon.sol"))
  expect tab.texts(css("#drops")) == ["2"] and tab.is_disabled("Hint")
  tab.click("Undo")
  expect tab.count(css(".arrival")) == 0 and tab.count(css(".basket")) == 2
}

test "the notice tells where each bag went, and how many balloons are over their fields" {
  tab = open_tab("/")
  fly(tab, "ruby")
  expect notice(tab) == "Sol caught Ruby's bag. 0 of 2 over their fields."
  fly(tab, "ruby")
  expect notice(tab) == "Ruby's bag is gone for good. Everyone is over their field!"
  tab.click("Restart")
  fly(tab, "sol sol sol ruby ruby")
  expect notice(tab)
    == "Ruby's bag is gone for good. There are no bags left to drop, so undo or restart."
}
