// Saved data that's damaged, or can't be true.
import test_tabs { css }
import ./helpers {
  flight_2_tries, listed, marks, open_quietly, outcome, press_all, total, wild_flights_flown,
}

with test_tabs

// Results

test "a flight whose best is below par is unfinished, until a real result takes its place" {
  logbook = `{"best":{"First Light":1,"Taking Turns":0,"Rendezvous":3}}`
  tab = open_quietly("/", saved: [("sandbags.logbook", logbook)])
  expect tab.address() == "/?flight=1" and total(tab) == "★ 3 of 54"
  tab.press("f")
  expect tab.texts(css(".ticket:has(.earned) strong")) == ["Rendezvous"]
  tab.click(css(".ticket", showing: "Taking Turns"))
  press_all(tab, "2 2 1 2")
  expect outcome(tab) == (2, "It can be done in 3.") and total(tab) == "★ 5 of 54"
  tab.reload()
  expect total(tab) == "★ 5 of 54"
  press_all(tab, "2 1 2")
  expect outcome(tab) == (3, "It can't be done in fewer.") and total(tab) == "★ 6 of 54"
}

test "a wild or daily flight's best can't be below par either" {
  (address, title, par, keys) = each(
    ("/?wild=1", "Wild Sky 1", 6, "1 1 1 2 3 2"),
    ("/?day=2027-01-14", "Winds of 2027-01-14", 7, "1 1 1 2 3 3 2"),
  )
  logbook = `{"best":{"` + title + `":` + "{par - 1}\}\}"
  tab = open_quietly(address, saved: [("sandbags.logbook", logbook)])
  press_all(tab, keys)
  expect outcome(tab) == (3, "It can't be done in fewer.")
  expect tab.stored(:local, "sandbags.logbook") == `{"best":{"` + title + `":` + "{par}\}\}"
}

test "damage that comes while a result is showing isn't taken for a best" {
  tab = open_quietly("/?flight=2", saved: [("sandbags.logbook", "\{\}")])
  press_all(tab, "2 1 2")
  tab.store(:local, "sandbags.logbook", `{"best":{"Taking Turns":0}}`)
  expect outcome(tab) == (3, "It can't be done in fewer.")
}

test "a flight has no result if its own is damaged, or if the whole logbook can't be read" {
  logbook = each(`{"best":{"First Light":-4}}`, `{"best":{"First Light":2`)
  tab = open_quietly("/", saved: [("sandbags.logbook", logbook)])
  expect tab.is_visible("First Light") and total(tab) == "★ 0 of 54"
}

test "damage to the logbook takes no star, and leaves the other flights' costs" {
  (logbook, expected) = each(
    (`{"best":{"First Light":2,"Taking Turns":3},"docked":[7,"Taking Turns"]}`, (3, 2)),
    (
      `{"best":{"First Light":-2,"Taking Turns":3},"docked":["First Light","Taking Turns"]}`,
      (0, 2),
    ),
    (`{"best":{"First Light":2,"Taking Turns":3},"docked":"Taking Turns"}`, (3, 3)),
  )
  tab = open_quietly("/?flight=1", saved: [("sandbags.logbook", logbook)])
  expect (listed(tab, 1), listed(tab, 2)) == expected
  press_all(tab, "1 1")
  expect (listed(tab, 1), listed(tab, 2)) == (3, expected.1)
}

// Unfinished drops

test "saved drops that were tampered with are followed only as far as the rules allow" {
  (givers, drops) = each(("[1,7,1]", "1"), ("[-1]", "0"), ("[1,1,1,1,0]", "3"), ("true", "0"))
  unfinished = `{"givers":{"First Light":` + givers + "\}\}"
  tab = open_quietly("/?flight=1", saved: [("sandbags.unfinished", unfinished)])
  expect tab.texts(css("#drops")) == [drops]
}

test "damage to one flight's saved drops or result doesn't cost another flight its own" {
  saved: List<(Text, Text)> = [
    ("sandbags.unfinished", `{"givers":{"Rendezvous":true,"First Light":[0]}}`),
    ("sandbags.logbook", `{"best":{"Rendezvous":-4,"Taking Turns":3}}`),
  ]
  tab = open_quietly("/?flight=1", saved: saved)
  expect tab.texts(css("#drops")) == ["1"] and tab.texts(css("#tour-stars")) == ["★ 3 of 54"]
  tab.press("1")
  expect tab.stored(:local, "sandbags.logbook") == `{"best":{"Taking Turns":3,"First Light":2}}`
}

// Tries

test "damage to one try leaves the others, and makes no mark false" {
  tab = open_quietly("/?flight=2", saved: [
    (flight_2_tries, ">2!#?2 >1!9 >2212"),
    ("sandbags.tries/Rendezvous", "nonsense"),
  ])
  expect marks(tab) == ["Dead end", "Home in 4"]
  tab.visit("/?flight=3")
  expect marks(tab) == ["", ""]
  press_all(tab, "1 u")
  tab.reload()
  expect marks(tab) == ["Tried", ""]
}

test "damage to the list of flights flown loses no tries" {
  saved = wild_flights_flown(119) + [("sandbags.flown", "[nonsense")]
  tab = open_quietly("/?flight=2", saved: saved)
  tab.press("1")
  expect tab.stored_keys(:local).count(it => it.starts_with("sandbags.tries/")) == 120
}
