// Playing by the keyboard.
import test_tabs { css, open_tab, role, wait }
import ./helpers { notice, outcome, press_all }

with test_tabs

test "a flight can be flown from the keyboard alone" {
  tab = open_tab("/")
  press_all(tab, "2 2 u")
  expect tab.texts(css("#drops")) == ["1"] and tab.count(css(".basket.sol .sandbag")) == 2
  press_all(tab, "r h h")
  expect tab.texts(css(".hinted .name")) == ["Ruby"]
  press_all(tab, "1 1")
  wait(2s)
  tab.press("enter")
  expect tab.is_visible("Taking Turns")
  tab.press("2")
  expect tab.texts(css("#drops")) == ["1"]
}

test "a held key drops one bag, and the key of a balloon that isn't flying drops none" {
  tab = open_tab("/")
  press_all(tab, "u 3 4")
  tab.key_down("2")
  tab.key_repeat("2")
  expect tab.texts(css("#drops")) == ["1"]
}

test "keys don't reach the game while a dialog is open" {
  tab = open_tab("/")
  tab.press(each("?", "f", "t"))
  expect tab.is_visible(role(:dialog))
  tab.press("1")
  tab.press("escape")
  expect not tab.is_visible(role(:dialog)) and tab.texts(css("#drops")) == ["0"]
}

test "the keys still work after a click has left the focus on a disabled button" {
  tab = open_tab("/")
  tab.press("2")
  tab.click("Restart")
  tab.press("1")
  expect tab.texts(css("#drops")) == ["1"]
}

test "the README's example goes as it says" {
  tab = open_tab("/?flight=2")
  press_all(tab, "2 1 2")
  expect outcome(tab) == (3, "It can't be done in fewer.") and tab.is_visible("Home in 3 drops")
  expect notice(tab) == "Sol's bag is gone for good. Everyone is over their field!"
}
