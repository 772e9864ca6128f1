// What the browser keeps between visits. Damage and a second tab have files of their own.
import test_tabs { css, open_tab }
import ./helpers {
  at_par, at_par_with_help, choose_flight, flight_2_tries, fly, follow_hints, listed, marks,
  open_quietly, outcome, press_all, sky, total, wild_flights_flown,
}

with test_tabs

// Results and the sound

test "a result is saved even if the page is left in the middle of the last move" {
  tab = open_tab("/")
  tab.double_click(css(".basket.ruby"))
  tab.visit("/")
  expect tab.is_visible("Taking Turns") and tab.address() == "/?flight=2"
}

test "each result is saved under its own flight's title, and an unfinished flight has none" {
  tab = open_tab("/?flight=3")
  fly(tab, "ruby")
  choose_flight(tab, "Taking Turns")
  fly(tab, "sol sol ruby sol")
  tab.visit("/?day=2027-01-08")
  follow_hints(tab)
  tab.click("A wild flight")
  expect tab.stored(:local, "sandbags.logbook")
    == `{"best":{"Taking Turns":4,"Winds of 2027-01-08":7},"docked":["Winds of 2027-01-08"]}`
}

test "the sound stays off after a reload" {
  tab = open_tab("/")
  expect tab.attribute("Sound", "aria-pressed") == "true"
  tab.click("Sound")
  tab.reload()
  expect tab.attribute("Sound", "aria-pressed") == "false"
}

// Unfinished drops

test "a reload keeps the drops of the flight in progress" {
  tab = open_tab("/?flight=18")
  press_all(tab, "2 3 1")
  before = sky(tab)
  tab.reload()
  expect tab.texts(css("#drops")) == ["3"] and sky(tab) == before
}

test "a flight that came home starts afresh, unless its last drop was taken back" {
  (keys, drops) = each(("1 1", "0"), ("1 1 u", "1"))
  tab = open_tab("/?flight=1")
  press_all(tab, keys)
  tab.reload()
  expect tab.texts(css("#drops")) == [drops] and tab.texts(css("#tour-stars")) == ["★ 3 of 54"]
}

// Tries

test "a reload keeps the tries, and the dead ends that a hint showed" {
  tab = open_quietly("/?flight=2")
  press_all(tab, each("1 1 h u u", "1 1 h r"))
  tab.reload()
  expect marks(tab) == ["Dead end", ""] and tab.stored(:local, flight_2_tries) == ">1!1!"
  tab.press("1")
  expect tab.texts(css("#drops")) == ["1"]
}

test "a hint's dead ends are saved at once" {
  tab = open_quietly("/?flight=2")
  press_all(tab, "1 h")
  tab.reload()
  expect marks(tab) == ["Dead end", "Dead end"]
}

test "every kind of flight keeps its own tries, through a change of flight" {
  tab = open_quietly(each("/?flight=7", "/?wild=7", "/?day=2027-01-08"))
  press_all(tab, "1 r")
  choose_flight(tab, "Market Day")
  expect marks(tab) == ["", "", ""]
  press_all(tab, "3 r")
  tab.back()
  expect marks(tab) == ["Tried", "", ""]
  tab.forward()
  expect marks(tab) == ["", "", "Tried"]
}

test "a way home is still known when a finished flight starts afresh" {
  tab = open_quietly("/?flight=2")
  press_all(tab, "2 1 2")
  tab.reload()
  expect marks(tab) == ["", "Home in 3"]
}

test "the tries of the 120 flights last flown are kept, and only looking at another costs none" {
  saved = wild_flights_flown(120) + [("sandbags.logbook", `{"best":{"Wild Sky 2":9}}`)]
  tab = open_quietly("/?wild=1", saved: saved)
  tab.press("1")
  tab.visit("/?flight=2")
  press_all(tab, "h r u")
  expect tab.stored(:local, "sandbags.tries/Wild Sky 2") == ">1"
  tab.press("1")
  kept = tab.stored_keys(:local).filter(it => it.starts_with("sandbags.tries/"))
  expect kept.size == 120 and not kept.has("sandbags.tries/Wild Sky 2")
  expect tab.stored(:local, "sandbags.logbook") == `{"best":{"Wild Sky 2":9}}`
}

// Help

test "only a named drop is saved as help, at once, and it stays" {
  (keys, saved) = each(
    ("h h", "helped"),
    ("h h 1 h r u u", "helped>1!"),
    ("2 h h h 1 2 r", "helped>212"),
    ("h 2 h 2 h", ">22"),
    ("1 h h", ">1!"),
  )
  tab = open_quietly("/?flight=2")
  press_all(tab, keys)
  expect tab.stored(:local, flight_2_tries) == saved
  tab.reload()
  tab.press("r")
  expect tab.stored(:local, flight_2_tries) == saved
}

test "a flight stays helped through a reload or a change of flight" {
  tab = open_quietly("/?flight=2")
  press_all(tab, "h h")
  if each(true, false) {
    tab.reload()
  } else {
    choose_flight(tab, "Rendezvous")
    press_all(tab, "1 2 1")
    expect outcome(tab) == (3, at_par)
    tab.back()
  }

  press_all(tab, "1 r 2 2 1 2")
  expect outcome(tab) == (1, "It can be done in 3. A hint cost one star.")
}

test "a helped flight is one of the 120, even with no drops, and its help goes with its tries" {
  saved = wild_flights_flown(120) + [("sandbags.tries/Wild Sky 1", "helped")]
  tab = open_quietly("/?flight=2", saved: saved)
  press_all(tab, "h h")
  kept = tab.stored_keys(:local).filter(it => it.starts_with("sandbags.tries/"))
  expect kept.size == 120 and kept.has(flight_2_tries) and not kept.has("sandbags.tries/Wild Sky 1")
}

// Storage that's full

test "tries that can't be saved still give their marks, and are saved once there's room" {
  tab = open_quietly("/?flight=2")
  press_all(tab, "2 r")
  tab.set_storage_full(true)
  press_all(tab, "1 h r")
  expect marks(tab) == ["Dead end", "Tried"] and tab.stored(:local, flight_2_tries) == ">2"
  tab.set_storage_full(false)
  tab.press("2")
  expect tab.stored(:local, flight_2_tries) == ">1! >2"
}

test "the chart says so if the tries couldn't be saved, until they are" {
  tab = open_quietly("/?flight=2")
  is_full = each(false, true)
  tab.set_storage_full(is_full)
  press_all(tab, "1 t")
  expect tab.is_visible("This browser couldn't save these.") == is_full
  tab.press("escape")
  tab.set_storage_full(false)
  press_all(tab, "1 t")
  expect not tab.is_visible("This browser couldn't save these.")
  expect tab.stored(:local, flight_2_tries) == ">11"
}

test "help counts even if the browser won't save it" {
  tab = open_quietly("/?flight=2")
  tab.set_storage_full(true)
  press_all(tab, "h h 2 1 2")
  expect outcome(tab) == (2, at_par_with_help)
}

test "a flight still ends with its stars when the result can't be saved" {
  tab = open_tab("/")
  tab.set_storage_full(true)
  fly(tab, "ruby ruby")
  expect tab.texts(css(".arrival p")) == ["It can't be done in fewer."]
  expect tab.count(css(".arrival .earned")) == 3
}

// What earlier versions saved

test "a flight that was left unfinished before there were tries has its drops as one" {
  unfinished = `{"givers":{"Taking Turns":[1,1]}}`
  tab = open_quietly("/?flight=2", saved: [("sandbags.unfinished", unfinished)])
  expect tab.texts(css("#drops")) == ["2"]
  tab.press("u")
  expect marks(tab) == ["", "Tried"]
  tab.reload()
  expect marks(tab) == ["", "Tried"]
}

// This is all that the page had saved after those two flights, before hints had a cost.
test "results and tries from before count as unhelped" {
  saved: List<(Text, Text)> = [
    ("sandbags.flown", `{"titles":["Taking Turns","Against the Mountains"]}`),
    ("sandbags.logbook", `{"best":{"Taking Turns":3,"Against the Mountains":5}}`),
    ("sandbags.tries/Against the Mountains", ">21222"),
    ("sandbags.tries/Taking Turns", ">212"),
    ("sandbags.unfinished", `{"givers":{}}`),
  ]
  tab = open_quietly("/?flight=2", saved: saved)
  expect listed(tab, 2) == 3 and listed(tab, 4) == 2 and total(tab) == "★ 5 of 54"
  press_all(tab, "2 1 2")
  expect outcome(tab) == (3, at_par)
}
