// The How to play dialog.
import test_tabs { css, open_tab, role }

with test_tabs

test "the help lists a key for each balloon that's flying" {
  tab = open_tab("/?flight=7")
  tab.click("How to play")
  expect tab.is_visible("Drop from Luna") and not tab.is_visible("Drop from Nova")
}

test "the help explains the marks, the chart and the two hints" {
  tab = open_tab("/")
  tab.press("?")
  expect tab.texts(css("dialog .mark")) == ["Dead end", "Home in 3", "Tried"]
  expect tab.is_visible("Chart of tries") and tab.has_text(role(:dialog), "Tries opens a chart")
  expect tab.has_text(role(:dialog), "Press it again to be told the next drop.")
}

test "the help explains what a hint costs" {
  tab = open_tab("/")
  tab.press("?")
  expect tab.has_text(role(:dialog), "Being told a drop costs a star, and Hint shows −★")
  expect tab.has_text(role(:dialog), "That lasts until you forget its tries.")
}
