// Coming home: the result, its stars and the best so far.
import test_tabs { css, open_tab, role, wait }
import ./helpers { fly }

with test_tabs

test "a flight at par earns three stars once the last move has played, and leads to the next" {
  tab = open_tab("/")
  fly(tab, "ruby")
  tab.click(css(".basket.ruby"))
  expect not tab.is_visible("Home in 2 drops")
  wait(2s)
  expect tab.is_visible("Home in 2 drops") and tab.is_visible("It can't be done in fewer.")
  expect tab.count(css(".arrival .earned")) == 3 and tab.count(css("#map .field.reached")) == 2
  expect tab.count(css(".confetti")) == 4
  expect tab.is_focused("Next flight")
  tab.click("Next flight")
  expect tab.is_visible("Taking Turns") and tab.texts(css(".score dd")) == ["0", "3"]
  tab.back()
  expect tab.is_visible("First Light")
}

test "a longer flight earns fewer stars, and doesn't replace a better result" {
  tab = open_tab("/?flight=2")
  fly(tab, "sol ruby sol")
  expect tab.count(css("#drops.over")) == 0
  tab.click("Fly it again")
  fly(tab, "sol sol ruby sol")
  expect tab.is_visible(role(:img, "2 of 3 stars")) and tab.texts(css("#drops.over")) == ["4"]
  expect tab.texts(css(".arrival p")) == ["It can be done in 3. Your best is 3."]
}
