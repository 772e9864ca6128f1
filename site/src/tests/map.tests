// What the map draws.
import test_tabs { css, open_tab, wait }
import ./helpers { fly, position }

with test_tabs

test "the letters and numbers round the map are in line with their squares" {
  tab = open_tab("/")
  expect tab.texts(css(`#map text[x="90"]`)) == ["A", "A"]
  expect tab.texts(css(`#map text[x="390"]`)) == ["D", "D"]
  expect tab.texts(css(`#map text[y="490"]`)) == ["1", "1"]
  expect tab.texts(css(`#map text[y="190"]`)) == ["4", "4"]
}

test "a higher balloon is drawn over a lower one" {
  tab = open_tab("/")
  expect tab.count(css("#map .balloon.sol ~ .balloon.ruby")) == 1
}

test "a track shortens with its balloon as a move is taken back" {
  tab = open_tab("/")
  fly(tab, "ruby ruby")
  expect tab.attribute(css(".track.ruby"), "points") == "288,292 388,292 388,192"
  tab.click("Undo")
  wait(100ms)
  (_, y) = position(tab, "#map .balloon.ruby")
  expect 190 < y < 290
  expect tab.attribute(css(".track.ruby"), "points") == "288,292 388,292 388,{y + 2}"
}
