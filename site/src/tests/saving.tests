// How the browser keeps each flight's tries.
import json
import test_tabs { css }
import ./helpers { choose_flight, flight_2_tries, forget, marks, open_quietly, press_all }
import ../rules/flown { Flown }

with test_tabs

test "a reload keeps the tries, and the dead ends that a hint showed" {
  tab = open_quietly("/?flight=2")
  press_all(tab, each("1 1 h u u", "1 1 h r"))
  tab.reload()
  expect marks(tab) == ["Dead end", ""] and tab.stored(:local, flight_2_tries) == ">1!1!"
  tab.press("1")
  expect tab.texts(css("#drops")) == ["1"]
}

test "a hint's dead ends are saved at once" {
  tab = open_quietly("/?flight=2")
  press_all(tab, "1 h")
  tab.reload()
  expect marks(tab) == ["Dead end", "Dead end"]
}

test "every kind of flight keeps its own tries, through a change of flight" {
  tab = open_quietly(each("/?flight=7", "/?wild=7", "/?day=2027-01-08"))
  press_all(tab, "1 r")
  choose_flight(tab, "Market Day")
  expect marks(tab) == ["", "", ""]
  press_all(tab, "3 r")
  tab.back()
  expect marks(tab) == ["Tried", "", ""]
  tab.forward()
  expect marks(tab) == ["", "", "Tried"]
}

test "a way home is still known when a finished flight starts afresh" {
  tab = open_quietly("/?flight=2")
  press_all(tab, "2 1 2")
  tab.reload()
  expect marks(tab) == ["", "Home in 3"]
}

test "a flight that was left unfinished before there were tries has its drops as one" {
  unfinished = `{"givers":{"Taking Turns":[1,1]}}`
  tab = open_quietly("/?flight=2", saved: [("sandbags.unfinished", unfinished)])
  expect tab.texts(css("#drops")) == ["2"]
  tab.press("u")
  expect marks(tab) == ["", "Tried"]
  tab.reload()
  expect marks(tab) == ["", "Tried"]
}

test "damage to one try leaves the others, and makes no mark false" {
  tab = open_quietly("/?flight=2", saved: [
    (flight_2_tries, ">2!#?2 >1!9 >2212"),
    ("sandbags.tries/Rendezvous", "nonsense"),
  ])
  expect marks(tab) == ["Dead end", "Home in 4"]
  tab.visit("/?flight=3")
  expect marks(tab) == ["", ""]
  press_all(tab, "1 u")
  tab.reload()
  expect marks(tab) == ["Tried", ""]
}

test "tries that can't be saved still give their marks, and are saved once there's room" {
  tab = open_quietly("/?flight=2")
  press_all(tab, "2 r")
  tab.set_storage_full(true)
  press_all(tab, "1 h r")
  expect marks(tab) == ["Dead end", "Tried"] and tab.stored(:local, flight_2_tries) == ">2"
  tab.set_storage_full(false)
  tab.press("2")
  expect tab.stored(:local, flight_2_tries) == ">1! >2"
}

// What's saved after one try at each of this many wild flights, in order.
fn wild_flights_flown(count: Int) -> List<(Text, Text)> {
  titles = List.filled_by(count, i => "Wild Sky {i + 1}")
  var saved = titles.map(title => ("sandbags.tries/{title}", Text(">1")))
  saved.push(("sandbags.flown", json.encode(Flown { titles })))
  saved
}

test "the tries of the 120 flights last flown are kept, and only looking at another costs none" {
  saved = wild_flights_flown(120) + [("sandbags.logbook", `{"best":{"Wild Sky 2":9}}`)]
  tab = open_quietly("/?wild=1", saved: saved)
  tab.press("1")
  tab.visit("/?flight=2")
  press_all(tab, "h r u")
  expect tab.stored(:local, "sandbags.tries/Wild Sky 2") == ">1"
  tab.press("1")
  kept = tab.stored_keys(:local).filter(it => it.starts_with("sandbags.tries/"))
  expect kept.size == 120 and not kept.has("sandbags.tries/Wild Sky 2")
  expect tab.stored(:local, "sandbags.logbook") == `{"best":{"Wild Sky 2":9}}`
}

test "damage to the list of flights flown loses no tries" {
  saved = wild_flights_flown(119) + [("sandbags.flown", "[nonsense")]
  tab = open_quietly("/?flight=2", saved: saved)
  tab.press("1")
  expect tab.stored_keys(:local).count(it => it.starts_with("sandbags.tries/")) == 120
}

test "only a named drop is saved as help, at once, and it stays" {
  (keys, saved) = each(
    ("h h", "helped"),
    ("h h 1 h r u u", "helped>1!"),
    ("2 h h h 1 2 r", "helped>212"),
    ("h 2 h 2 h", ">22"),
    ("1 h h", ">1!"),
  )
  tab = open_quietly("/?flight=2")
  press_all(tab, keys)
  expect tab.stored(:local, flight_2_tries) == saved
  tab.reload()
  tab.press("r")
  expect tab.stored(:local, flight_2_tries) == saved
}

test "help can be forgotten before any drop is made" {
  tab = open_quietly("/?flight=2")
  press_all(tab, "h t")
  expect not tab.is_visible("Forget these tries")
  press_all(tab, "escape h")
  forget(tab)
  expect tab.stored(:local, flight_2_tries) is none and not tab.is_visible("Forget these tries")
}

test "a helped flight is one of the 120, even with no drops, and its help goes with its tries" {
  saved = wild_flights_flown(120) + [("sandbags.tries/Wild Sky 1", "helped")]
  tab = open_quietly("/?flight=2", saved: saved)
  press_all(tab, "h h")
  kept = tab.stored_keys(:local).filter(it => it.starts_with("sandbags.tries/"))
  expect kept.size == 120 and kept.has(flight_2_tries) and not kept.has("sandbags.tries/Wild Sky 1")
}
