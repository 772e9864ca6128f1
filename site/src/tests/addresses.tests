// Which flight an address opens, and what's said of one that names none.
import test_tabs { css, open_tab, wait }
import ./helpers {
  choose_flight, follow_hints, forget, notice, open_quietly, press_all, sky, total,
}
import ../rules/tour { tour }

with test_tabs

test "a wild flight is the same for a friend who is sent its address" {
  tab = open_tab("/")
  tab.click("Flights")
  tab.click("A wild flight")
  expect tab.address().starts_with("/?wild=") and tab.count(css(".basket")) == 3
  expect sky(open_tab(tab.address(), browser: "friend")) == sky(tab)
}

// The simulated clock starts at 09:00 UTC on 2027-03-01, when it's still February in Hawaii.
test "today's flight goes by the player's own date" {
  (zone, day) = each(("Asia/Tokyo", "2027-03-01"), ("Pacific/Honolulu", "2027-02-28"))
  tab = open_quietly("/", time_zone: zone)
  tab.click("Flights")
  tab.click("Today's flight")
  expect tab.address() == "/?day={day}" and tab.has_text(css("h2"), "Winds of {day}")
}

test "a daily flight can be flown at par, and leads on to a wild one" {
  set_time_limit(120s)
  tab = open_tab("/?day=" + each("2027-01-08", "0000-01-01", "9999-12-31"))
  follow_hints(tab)
  expect tab.is_visible("It can't be done in fewer. A hint cost one star.")
  expect tab.texts(css("#tour-stars")) == ["★ 0 of 54"]
  tab.click("A wild flight")
  expect tab.address().starts_with("/?wild=") and tab.texts(css("#drops")) == ["0"]
}

test "an address that names several flights opens the tour's, or else the wild one, and stays" {
  (address, title) = each(
    ("/?day=2027-01-08&wild=7&flight=3", "Rendezvous"),
    ("/?day=2027-01-08&wild=7", "Wild Sky 7"),
  )
  tab = open_quietly(address)
  expect tab.has_text(css("h2"), title) and tab.address() == address
}

test "once the whole tour has been flown, an address that names no flight opens the first" {
  results = tour.map(puzzle => "\"{puzzle.title}\":{puzzle.par}").join(",")
  logbook = `{"best":{` + results + "\}\}"
  tab = open_quietly(each("/", "/?flight=19"), saved: [("sandbags.logbook", logbook)])
  expect tab.address() == "/?flight=1" and total(tab) == "★ 54 of 54"
}

const not_a_flight = "That address isn't a flight, so here's the tour."

test "a mistyped address opens the tour and says so, until the first drop" {
  query = each("flight=0", "flight=19", "flight=two", "wild=0", "wild=100000", "day=2027-02-30")
  tab = open_tab("/?{query}")
  expect tab.address() == "/?flight=1"
  expect tab.has_text(css("h2"), "First Light") and tab.texts(css(".notice")) == [not_a_flight]
  tab.press("1")
  expect tab.texts(css(".notice")) == ["Sol caught Ruby's bag. 0 of 2 over their fields."]
}

test "other addresses get no such message" {
  (address, title) =
    each(("/", "First Light"), ("/?from=mail", "First Light"), ("/?flight=19&wild=7", "Wild Sky 7"))
  tab = open_tab(address)
  expect tab.has_text(css("h2"), title) and not tab.is_visible(not_a_flight)
}

test "that message shows exactly when an address asks for a flight, and gets none" {
  set_time_limit(120s)
  flight = each("", "&flight", "&flight=0", "&flight=3")
  wild = each("", "&wild=seven", "&wild=7")
  day = each("", "&day=", "&day=2027-01-08")
  tab = open_tab("/?from=mail{flight}{wild}{day}")
  is_named = flight == "&flight=3" or wild == "&wild=7" or day == "&day=2027-01-08"
  expect tab.is_visible(not_a_flight) == (flight + wild + day != "" and not is_named)
}

// The tour opens on a flight with one drop made, by Sol. Its balloons have no key 3.
test "that message stays until a drop, Undo, Restart, hint or change of flight, and is then gone" {
  tab = open_tab("/?flight=1")
  tab.press("2")
  tab.visit("/?flight=19")
  press_all(tab, "3 ? escape")
  choose_flight(tab, "First Light")
  tab.hover(css(".basket.ruby"))
  wait(1m)
  expect tab.texts(css("#drops")) == ["1"] and tab.is_visible(not_a_flight)

  key = each("1", "u", "r", "h", "f")
  tab.press(key)
  if key == "f" { tab.click(css(".ticket", showing: "Rendezvous")) }
  expect not tab.is_visible(not_a_flight)
  if key == "f" { tab.back() } else { tab.press("u") }
  expect tab.has_text(css("h2"), "First Light") and not tab.is_visible(not_a_flight)
}

test "forgetting the tries doesn't end that message" {
  tab = open_quietly("/?flight=1")
  tab.press("2")
  tab.visit("/?flight=19")
  forget(tab)
  tab.press("escape")
  expect tab.texts(css("#drops")) == ["1"] and notice(tab) == not_a_flight
}
