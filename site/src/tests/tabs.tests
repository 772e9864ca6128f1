// Two tabs at once. A tab that's asleep doesn't hear what another saves, and `is_heard: false`
// stands for that.
import random { Rng }
import test_tabs { BrowserTab, css, open_tab, wait }
import ./helpers {
  at_par, at_par_with_help, chart_row, chart_rows, choose_flight, choose_try, flight_2_tries, fly,
  forget, has_price, marks, notice, open_quietly, outcome, press_all,
}

with test_tabs

// Unfinished drops

test "two tabs on different flights both keep their drops" {
  (first, second) = (open_tab("/?flight=17"), open_tab("/?flight=18"))
  first.press("1")
  second.press("2")
  first.press("4")
  first.reload()
  second.reload()
  expect first.texts(css("#drops")) == ["2"] and second.texts(css("#drops")) == ["1"]
}

fn drops_after_reload(tab: BrowserTab) -> List<Text> {
  tab.reload()
  tab.texts(css("#drops"))
}

test "R in another tab only takes the kept drops if that tab has really moved" {
  (keys, drops) = each(("r", "4"), ("1 r", "0"))
  (first, second) = (open_quietly("/?flight=18"), open_tab("/?flight=18"))
  press_all(first, "2 3 1 4")
  press_all(second, keys)
  expect drops_after_reload(first) == [drops]
}

test "a second R leaves another tab's drops alone, and the first can still be undone" {
  (first, second) = (open_quietly("/?flight=18"), open_tab("/?flight=18"))
  press_all(second, "1 r")
  press_all(first, "2 3 1 4")
  second.press("r")
  expect drops_after_reload(first) == ["4"]
  second.press("u")
  expect second.texts(css("#drops")) == ["1"] and drops_after_reload(first) == ["1"]
}

test "choosing the drop that a tab is already at leaves another tab's drops alone" {
  (first, second) = (open_quietly("/?flight=2"), open_tab("/?flight=2"))
  press_all(second, each("1", "2 1 2"))
  press_all(first, "2 2")
  second.press("t")
  second.click(css(".line:has(.here)"))
  first.reload()
  expect first.texts(css("#drops")) == ["2"]
}

test "whether a tab has moved goes by the flight that it has open now" {
  tab = open_quietly("/?flight=2")
  tab.press("1")
  choose_flight(tab, "Rendezvous")
  if each(true, false) {
    tab.press("1")
  } else {
    press_all(open_tab("/?flight=3"), "1")
    tab.press("r")
  }

  tab.reload()
  expect tab.texts(css("#drops")) == ["1"]
}

// A tab's drops, by the tracks that they've left on the map.
fn tracks(tab: BrowserTab) -> List<Text> {
  ["ruby", "sol"].map(name => tab.attribute(css(".track.{name}"), "points") else "")
}

// Anything that can be done to an open flight, whether or not there's any sense in it just now.
fn do_anything(tab: BrowserTab, edit rng: Rng) {
  match rng.below(10) {
    0 => {
      tab.press("h")
      if tab.is_visible("Go back there") { tab.click("Go back there") }
    }
    1 | 2 => {
      tab.press("t")
      row = if rng.below(2) == 0 { css(".line:has(.here)") } else { chart_row(1 + rng.below(3)) }
      if tab.is_visible(row) { tab.click(row) } else { tab.press("escape") }
    }
    3 if tab.is_enabled("Restart") => {
      forget(tab)
      tab.press("escape")
    }
    else => tab.press(["1", "2", "2", "2", "4", "r", "r", "u", "h"][rng.below(9)])
  }
}

test "whatever two tabs do, a flight opens as it was left by the last to change its drops" {
  set_time_limit(120s)
  seed = each(0..6)
  var rng = random.new(seed)
  address = ["/?flight=2", "/?flight=7"][seed % 2]
  tabs = [open_quietly(address), open_tab(address)]
  for tab in tabs { tab.set_reduced_motion(true) }
  start = tracks(tabs[0])
  var kept = start
  for _ in 0..30 {
    tab = tabs[rng.below(2)]
    before = tracks(tab)
    saved = tab.stored(:local, "sandbags.unfinished")
    do_anything(tab, edit rng)
    if tracks(tab) == before {
      expect tab.stored(:local, "sandbags.unfinished") == saved
    } else {
      kept = if tab.count(css(".arrival")) > 0 { start } else { tracks(tab) }
    }

    // Opening a flight takes up the other tab's drops, and isn't a move.
    if rng.below(5) == 0 {
      tab.reload()
      expect tracks(tab) == kept
    }
  }
}

// Tries

test "two tabs' tries add up" {
  (first, second) = (open_tab("/?flight=2"), open_tab("/?flight=2"))
  press_all(first, "1 u")
  press_all(second, "2 u")
  for tab in [first, second] {
    expect marks(tab) == ["Tried", "Tried"]
    tab.reload()
    expect marks(tab) == ["Tried", "Tried"]
  }

  first.visit("/?flight=3")
  expect marks(first) == ["", ""]
}

test "two tabs that take turns in the middle of their runs lose neither's drops or hints" {
  (first, second) = (open_tab("/?flight=2"), open_tab("/?flight=2"))
  for (mine, theirs) in [("1", "2"), ("1", "1"), ("h", "2")] {
    first.press(mine)
    second.press(theirs)
  }

  expect first.stored(:local, flight_2_tries) == ">1!1! >212"
    and first.texts(css("#drops")) == ["2"]
}

test "a tab that slept through another's tries doesn't write over them" {
  tab = open_quietly("/?flight=2")
  tab.press("1")
  tab.store(:local, flight_2_tries, ">1 >212", is_heard: false)
  press_all(tab, each("h u", "1 h r"))
  tab.reload()
  expect marks(tab) == ["Dead end", "Home in 3"]
}

test "another tab doesn't bring forgotten tries back" {
  first = open_quietly("/?flight=2")
  press_all(first, "2 1 2 r 2 2 r 1 r")
  second = open_tab("/?flight=2")
  forget(first)
  expect marks(second) == ["", ""]
  second.press("1")
  expect chart_rows(first) == ["Ruby Tried"]
}

test "a tab that slept through a Forget saves only the run and the dead ends that it still has" {
  (keys, saved) = each(
    ("1", some(">1!1!1")),
    ("h", some(">1!1!")),
    ("u", some(">1")),
    ("r", none),
    ("t home enter", some(">1")),
    ("t end enter", some(">2")),
  )
  tab = open_quietly("/?flight=2")
  press_all(tab, "2 r 1 1 h")
  tab.store(:local, flight_2_tries, none, is_heard: false)
  press_all(tab, keys)
  expect tab.stored(:local, flight_2_tries) == saved
}

test "forgetting takes the tries and the help that this tab slept through too" {
  tab = open_quietly("/?flight=2")
  tab.press("1")
  tab.store(:local, flight_2_tries, "helped>1 >212", is_heard: false)
  forget(tab)
  expect tab.stored(:local, flight_2_tries) == ">1"
}

// Help and its price

test "help in one tab counts in another, even one that was asleep" {
  tab = open_quietly("/?flight=2")
  if each(true, false) {
    press_all(open_tab("/?flight=2"), "h h")
  } else {
    tab.store(:local, flight_2_tries, "helped", is_heard: false)
  }

  press_all(tab, "1 r 2 2 1 2")
  expect outcome(tab) == (1, "It can be done in 3. A hint cost one star.")
}

test "a tab that slept loses neither its own help nor another's" {
  (theirs, keys) = each((">1", "h"), ("helped>1", "r"))
  tab = open_quietly("/?flight=2")
  tab.press("h")
  tab.store(:local, flight_2_tries, theirs, is_heard: false)
  press_all(tab, keys)
  expect tab.stored(:local, flight_2_tries) == "helped>1"
}

test "forgetting ends the help in the middle of a run, in every tab" {
  (first, second) = (open_quietly("/?flight=2"), open_tab("/?flight=2"))
  press_all(first, "2 1 h h")
  forgetter = if each(true, false) { first } else { second }
  forget(forgetter)
  forgetter.press("escape")
  first.press("2")
  expect outcome(first) == (3, at_par)
}

test "the price follows another tab's help, and its Forget" {
  (first, second) = (open_quietly("/?flight=2"), open_tab("/?flight=2"))
  first.press("h")
  press_all(second, "h h")
  expect not has_price(first)
  first.press("h")
  forget(second)
  expect has_price(first)
  press_all(first, "h 2 1 2")
  expect outcome(first) == (2, at_par_with_help)
}

test "a click doesn't pay a price that a sleeping tab hadn't yet shown" {
  tab = open_quietly("/?flight=2")
  press_all(tab, "h h 2 h")
  wait(2s)
  tab.store(:local, flight_2_tries, none, is_heard: false)
  tab.click("Hint")
  expect notice(tab) == "Par is still in reach." and has_price(tab)
  wait(600ms)
  tab.click(css(".hint"))
  expect notice(tab) == "Try a drop from Ruby. Home is 2 drops away."
}

// Results

test "two tabs that finish different flights both keep their stars" {
  first = open_tab("/?flight=1")
  second = open_tab("/?flight=2")
  fly(first, "ruby")
  fly(second, "sol ruby sol")
  fly(first, "ruby")
  expect first.texts(css("#tour-stars")) == ["★ 6 of 54"]
  expect second.texts(css("#tour-stars")) == ["★ 6 of 54"]
}

test "what a sleeping tab missed counts for the drop or the chosen try that comes home" {
  (keys, theirs, expected) = each(("", "helped", (2, at_par_with_help)), ("h h", ">1", (3, at_par)))
  tab = open_quietly("/?flight=2")
  press_all(tab, "2 1 2 u {keys}")
  tab.store(:local, flight_2_tries, theirs, is_heard: false)
  if each(true, false) { tab.press("2") } else { choose_try(tab, 3) }
  expect outcome(tab) == expected
}

test "a result stays as it was settled, through later help, and when Undo brings it back" {
  tab = open_quietly("/?flight=2")
  press_all(tab, "2 1 2")
  press_all(open_tab("/?flight=2"), "h h")
  expect outcome(tab) == (3, at_par)
  press_all(tab, "r h h u")
  expect outcome(tab) == (3, at_par)
  press_all(tab, "u 2 r")
  forget(tab)
  press_all(tab, "escape u")
  expect outcome(tab) == (2, at_par_with_help)
}
