// A saved best that can't be true.
import test_tabs { css }
import ./helpers { open_quietly, outcome, press_all, total }

with test_tabs

test "a flight whose best is below par is unfinished, until a real result takes its place" {
  logbook = `{"best":{"First Light":1,"Taking Turns":0,"Rendezvous":3}}`
  tab = open_quietly("/", saved: [("sandbags.logbook", logbook)])
  expect tab.address() == "/?flight=1" and total(tab) == "★ 3 of 54"
  tab.press("f")
  expect tab.texts(css(".ticket:has(.earned) strong")) == ["Rendezvous"]
  tab.click(css(".ticket", showing: "Taking Turns"))
  press_all(tab, "2 2 1 2")
  expect outcome(tab) == (2, "It can be done in 3.") and total(tab) == "★ 5 of 54"
  tab.reload()
  expect total(tab) == "★ 5 of 54"
  press_all(tab, "2 1 2")
  expect outcome(tab) == (3, "It can't be done in fewer.") and total(tab) == "★ 6 of 54"
}

test "a wild or daily flight's best can't be below par either" {
  (address, title, par, keys) = each(
    ("/?wild=1", "Wild Sky 1", 6, "1 1 1 2 3 2"),
    ("/?day=2027-01-14", "Winds of 2027-01-14", 7, "1 1 1 2 3 3 2"),
  )
  logbook = `{"best":{"` + title + `":` + "{par - 1}\}\}"
  tab = open_quietly(address, saved: [("sandbags.logbook", logbook)])
  press_all(tab, keys)
  expect outcome(tab) == (3, "It can't be done in fewer.")
  expect tab.stored(:local, "sandbags.logbook") == `{"best":{"` + title + `":` + "{par}\}\}"
}

test "damage that comes while a result is showing isn't taken for a best" {
  tab = open_quietly("/?flight=2", saved: [("sandbags.logbook", "\{\}")])
  press_all(tab, "2 1 2")
  tab.store(:local, "sandbags.logbook", `{"best":{"Taking Turns":0}}`)
  expect outcome(tab) == (3, "It can't be done in fewer.")
}
