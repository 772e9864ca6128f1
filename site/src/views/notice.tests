import test_tabs { BrowserTab, css, open_tab }
import ../helpers { fly }

with test_tabs

fn notice(tab: BrowserTab) -> Text { tab.texts(css(".notice p")).join("") }

test "the notice tells where each bag went, and how many balloons are over their fields" {
  tab = open_tab("/")
  fly(tab, "ruby")
  expect notice(tab) == "Sol caught Ruby's bag. 0 of 2 over their fields."
  fly(tab, "ruby")
  expect notice(tab) == "Ruby's bag is gone for good. Everyone is over their field!"
  tab.click("Restart")
  fly(tab, "sol sol sol ruby ruby")
  expect notice(tab)
    == "Ruby's bag is gone for good. There are no bags left to drop, so undo or restart."
}

test "a hint names the next drop, and goes once any drop is made" {
  tab = open_tab("/")
  tab.click("Hint")
  expect notice(tab) == "Try a drop from Ruby. Home is 2 drops away."
  expect tab.texts(css(".hinted .name")) == ["Ruby"]
  fly(tab, "ruby")
  expect tab.count(css(".hinted")) == 0
  tab.click("Hint")
  expect notice(tab) == "Try a drop from Ruby. Home is 1 drop away."
  tab.click("Undo")
  expect tab.count(css(".hinted")) == 0
}

test "at a dead end, a hint offers to go back to the last point that had a way home" {
  tab = open_tab("/")
  fly(tab, "ruby sol sol")
  tab.click("Hint")
  expect notice(tab) == "There's no way home from here. There was one 2 drops ago."
  expect tab.count(css(".hinted")) == 0
  tab.click("Go back there")
  expect tab.texts(css(".whereabouts")) == ["At D3, bound for D4", "At C2, bound for C1"]
  expect not tab.is_visible("Go back there")
}
