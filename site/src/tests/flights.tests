// The Flights list.
import test_tabs { css, open_tab, role }
import ./helpers { fly, notice, press_all, square_on_map }

with test_tabs

test "the list shows every flight, and the stars that each has earned" {
  tab = open_tab("/")
  tab.store(:local, "sandbags.logbook", `{"best":{"Rendezvous":5,"Last Light":12}}`)
  fly(tab, "ruby ruby")
  expect tab.texts(css("#tour-stars")) == ["★ 6 of 54"]
  tab.click("Flights")
  expect tab.count(css(".ticket .numeral")) == 18 and tab.count(css(".ticket .earned")) == 6
  expect tab.name_of(css(".ticket", showing: "Rendezvous")).contains("2 of 3 stars")
  expect tab.texts(css(".ticket[aria-current] strong")) == ["First Light"]
}

// Nova isn't in the second fleet, so it couldn't be lit there. After "1 4 h h" the hint names Sol.
test "choosing a flight in the middle of a move opens it fresh, with another size of fleet" {
  (keys, hinted, away) = each(("1 h h", "Nova", 7), ("1 4 h h", "Sol", 6))
  tab = open_tab("/?flight=17")
  press_all(tab, keys)
  expect notice(tab) == "Try a drop from {hinted}. Home is {away} drops away."
  expect tab.texts(css(".hinted .name")) == [hinted] and tab.count(css(".falling")) == 1
  tab.click("Flights")
  tab.click(css(".ticket", showing: "Rendezvous"))
  expect not tab.is_visible(role(:dialog)) and tab.address() == "/?flight=3"
  expect tab.texts(css(".score dd")) == ["0", "3"] and tab.count(css(".hinted")) == 0
  expect notice(tab)
    == "Press a balloon to drop a bag. Bring them all over their own fields at once."
  expect tab.count(css("#map .balloon")) == 2 and square_on_map(tab, ".balloon.sol") == "E1"
}

test "choosing the flight that's already open, or closing the list, keeps its drops" {
  tab = open_tab("/")
  fly(tab, "sol")
  tab.click("Flights")
  expect tab.is_visible(role(:dialog))
  tab.click(css(".ticket", showing: "First Light"))
  tab.click("Flights")
  tab.click("Close")
  expect not tab.is_visible(role(:dialog)) and tab.texts(css("#drops")) == ["1"]
}
