import test_tabs { css, open_tab, role }
import ../helpers { fly, square_on_map }

with test_tabs

test "the list shows every flight, and the stars that each has earned" {
  tab = open_tab("/")
  tab.store(:local, "sandbags.logbook", `{"best":{"Rendezvous":5,"Last Light":12}}`)
  fly(tab, "ruby ruby")
  expect tab.texts(css("#tour-stars")) == ["★ 6 of 54"]
  tab.click("Flights")
  expect tab.count(css(".ticket .numeral")) == 18 and tab.count(css(".ticket .earned")) == 6
  expect tab.name_of(css(".ticket", showing: "Rendezvous")).contains("2 of 3 stars")
  expect tab.texts(css(".ticket[aria-current] strong")) == ["First Light"]
}

test "choosing a flight in the middle of a move opens it fresh, with another size of fleet" {
  tab = open_tab("/?flight=17")
  tab.click(css(".basket.nova"))
  tab.double_click("Hint")
  tab.click("Flights")
  tab.click(css(".ticket", showing: "Rendezvous"))
  expect not tab.is_visible(role(:dialog)) and tab.address() == "/?flight=3"
  expect tab.texts(css(".score dd")) == ["0", "3"] and tab.count(css(".hinted")) == 0
  expect tab.count(css("#map .balloon")) == 2 and square_on_map(tab, ".balloon.sol") == "E1"
}

test "choosing the flight that's already open, or closing the list, keeps its drops" {
  tab = open_tab("/")
  fly(tab, "sol")
  tab.click("Flights")
  expect tab.is_visible(role(:dialog))
  tab.click(css(".ticket", showing: "First Light"))
  tab.click("Flights")
  tab.click("Close")
  expect not tab.is_visible(role(:dialog)) and tab.texts(css("#drops")) == ["1"]
}

test "two tabs that finish different flights both keep their stars" {
  first = open_tab("/?flight=1")
  second = open_tab("/?flight=2")
  fly(first, "ruby")
  fly(second, "sol ruby sol")
  fly(first, "ruby")
  expect first.texts(css("#tour-stars")) == ["★ 6 of 54"]
  expect second.texts(css("#tour-stars")) == ["★ 6 of 54"]
}
