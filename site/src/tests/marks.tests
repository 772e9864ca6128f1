// The marks on the buttons.
import test_tabs { css, wait }
import ./helpers { marks, open_quietly, press_all }

with test_tabs

test "a drop that was taken back is Tried, and a hint's dead ends are marked from and to" {
  tab = open_quietly("/?flight=2")
  expect marks(tab) == ["", ""]
  press_all(tab, "1 u")
  expect marks(tab) == ["Tried", ""]
  press_all(tab, "1 1 h")
  expect tab.is_visible("There's no way home from here. There was one 2 drops ago.")
  expect marks(tab) == ["Dead end", "Dead end"]
  tab.press("u")
  expect marks(tab) == ["Dead end", "Dead end"]
  tab.press("u")
  expect marks(tab) == ["Dead end", ""]
  expect tab.name_of(css(".basket.ruby")).ends_with("Drop overboard Dead end")
  tab.press("1")
  expect tab.texts(css("#drops")) == ["1"]
}

test "with no hints, a position is a dead end once all its drops have been found to be" {
  tab = open_quietly("/?flight=1")
  press_all(tab, "2 1 2 1 2 u u")
  expect marks(tab) == ["Dead end", ""]
  tab.press("u")
  expect marks(tab)[1] == "Tried"
  press_all(tab, "2 2 1 u u u")
  expect tab.texts(css("#drops")) == ["2"] and marks(tab) == ["", "Dead end"]
}

test "Home in N counts only the ways through positions that have been reached" {
  tab = open_quietly("/?flight=2")
  press_all(tab, "2 2 1 2")
  expect marks(tab) == ["", ""]
  wait(2s)
  tab.click("Fly it again")
  expect marks(tab) == ["", "Home in 4"]
  tab.press("2")
  expect marks(tab) == ["", "Home in 3"]
  tab.press("1")
  expect marks(tab) == ["", ""]
  press_all(tab, "2 r")
  expect marks(tab) == ["", "Home in 3"]
}

test "a position is the same whichever order of drops led to it" {
  (number, keys, expected) =
    each((12, "2 3 1 r 3 2", "Tried,,"), (10, "2 3 1 h r 3 2 1", ",,Dead end"))
  tab = open_quietly("/?flight={number}")
  press_all(tab, keys)
  expect marks(tab).join(",") == expected
}

test "a refused drop has no mark, even at a dead end" {
  tab = open_quietly("/?flight=1")
  press_all(tab, "2 2 2 h")
  expect tab.texts(css(".sol .forecast")) == ["No bags left"] and marks(tab) == ["Dead end", ""]
}

test "a hint that finds a way home marks nothing" {
  tab = open_quietly("/?flight=2")
  press_all(tab, "2 2 h h")
  expect marks(tab) == ["", ""]
  tab.press("u")
  expect marks(tab) == ["", "Tried"]
}
