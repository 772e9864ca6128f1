// Coming home: the result, its stars and the best so far.
import test_tabs { css, open_tab, role, wait }
import ./helpers { choose_flight, fly, follow_hints, open_quietly, press_all, total }

with test_tabs

test "a flight at par earns three stars once the last move has played, and leads to the next" {
  tab = open_tab("/")
  fly(tab, "ruby")
  tab.click(css(".basket.ruby"))
  expect not tab.is_visible("Home in 2 drops")
  wait(2s)
  expect tab.is_visible("Home in 2 drops") and tab.is_visible("It can't be done in fewer.")
  expect tab.count(css(".arrival .earned")) == 3 and tab.count(css("#map .field.reached")) == 2
  expect tab.count(css(".confetti")) == 4
  expect tab.is_focused("Next flight")
  tab.click("Next flight")
  expect tab.is_visible("Taking Turns") and tab.texts(css(".score dd")) == ["0", "3"]
  tab.back()
  expect tab.is_visible("First Light")
}

test "a longer flight earns fewer stars, and doesn't replace a better result" {
  tab = open_tab("/?flight=2")
  fly(tab, "sol ruby sol")
  expect tab.count(css("#drops.over")) == 0
  tab.click("Fly it again")
  fly(tab, "sol sol ruby sol")
  expect tab.is_visible(role(:img, "2 of 3 stars")) and tab.texts(css("#drops.over")) == ["4"]
  expect tab.texts(css(".arrival p")) == ["It can be done in 3. Your best is 3."]
}

test "a fleet that's home takes no more drops, but the last one can be undone" {
  tab = open_tab("/")
  fly(tab, "ruby ruby")
  tab.click(css("#side .balloon.sol"))
  expect tab.texts(css("#drops")) == ["2"] and tab.is_disabled("Hint")
  tab.click("Undo")
  expect tab.count(css(".arrival")) == 0 and tab.count(css(".basket")) == 2
}

test "a result is saved even if the page is left in the middle of the last move" {
  tab = open_tab("/")
  tab.double_click(css(".basket.ruby"))
  tab.visit("/")
  expect tab.is_visible("Taking Turns") and tab.address() == "/?flight=2"
}

test "a flight has no result if its own is damaged, or if the whole logbook can't be read" {
  logbook = each(`{"best":{"First Light":-4}}`, `{"best":{"First Light":2`)
  tab = open_quietly("/", saved: [("sandbags.logbook", logbook)])
  expect tab.is_visible("First Light") and total(tab) == "★ 0 of 54"
}

test "flying again doesn't bring back the sketch of the last button that had the focus" {
  tab = open_tab("/")
  tab.focus(css(".basket.ruby"))
  expect tab.count(css("#map .ghost-of")) == 2
  press_all(tab, "1 1")
  wait(2s)
  tab.press("r")
  expect tab.count(css("#map .ghost-of")) == 0
}

test "each result is saved under its own flight's title, and an unfinished flight has none" {
  tab = open_tab("/?flight=3")
  fly(tab, "ruby")
  choose_flight(tab, "Taking Turns")
  fly(tab, "sol sol ruby sol")
  tab.visit("/?day=2027-01-08")
  follow_hints(tab)
  tab.click("A wild flight")
  expect tab.stored(:local, "sandbags.logbook")
    == `{"best":{"Taking Turns":4,"Winds of 2027-01-08":7},"docked":["Winds of 2027-01-08"]}`
}

test "a flight still ends with its stars when the result can't be saved" {
  tab = open_tab("/")
  tab.set_storage_full(true)
  fly(tab, "ruby ruby")
  expect tab.texts(css(".arrival p")) == ["It can't be done in fewer."]
  expect tab.count(css(".arrival .earned")) == 3
}
