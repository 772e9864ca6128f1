// Making a drop, and what the buttons and the message say about it.
import test_tabs { css, open_tab }
import ./helpers { fly, square_on_map }

with test_tabs

test "the first puzzle shows its balloons, their fields and what each drop would do" {
  tab = open_tab("/")
  expect square_on_map(tab, ".balloon.ruby") == "C3" and square_on_map(tab, ".field.ruby") == "D4"
  expect square_on_map(tab, ".balloon.sol") == "C3" and square_on_map(tab, ".field.sol") == "C1"
  expect tab.texts(css(".whereabouts")) == ["At C3, bound for D4", "At C3, bound for C1"]
  expect tab.texts(css(".forecast")) == ["Drop to Sol", "Drop overboard"]
  expect tab.texts(css(".score dd")) == ["0", "2"]
}

test "a drop passes a bag down, and both balloons drift with their new winds" {
  tab = open_tab("/")
  fly(tab, "ruby")
  expect tab.count(css(".basket.ruby .sandbag")) == 1
    and tab.count(css(".basket.sol .sandbag")) == 4
  expect square_on_map(tab, ".balloon.ruby") == "D3" and square_on_map(tab, ".balloon.sol") == "C2"
  expect tab.attribute(css(".ruby .heading"), "transform") == "rotate(90)"
  expect tab.attribute(css(".sol .heading"), "transform") == "rotate(180)"
  expect tab.attribute(css(".track.ruby"), "points") == "288,292 388,292"
  expect tab.texts(css("#drops")) == ["1"]
}

test "a balloon with no bags says so, and pressing it moves nothing" {
  tab = open_tab("/")
  fly(tab, "sol sol sol")
  expect tab.texts(css(".sol .forecast")) == ["No bags left"]
  expect tab.is_disabled(css(".basket.sol"))
  tab.click(css("#map .balloon.sol"))
  expect tab.texts(css("#drops")) == ["3"]
}

test "Undo takes back one drop, and Restart takes back all of them" {
  tab = open_tab("/")
  expect tab.is_disabled("Undo") and tab.is_disabled("Restart")
  fly(tab, "ruby sol sol")
  tab.click("Undo")
  expect tab.texts(css(".whereabouts")) == ["At E3, bound for D4", "At B2, bound for C1"]
  tab.click("Restart")
  expect tab.texts(css(".whereabouts")) == ["At C3, bound for D4", "At C3, bound for C1"]
  expect tab.texts(css("#drops")) == ["0"]
}
