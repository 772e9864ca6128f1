// Whose unfinished drops are kept, when two tabs fly one flight.
import random { Rng }
import test_tabs { BrowserTab, css, open_tab }
import ./helpers { chart_row, choose_flight, forget, open_quietly, press_all }

with test_tabs

// A tab's drops, by the tracks that they've left on the map.
fn tracks(tab: BrowserTab) -> List<Text> {
  ["ruby", "sol"].map(name => tab.attribute(css(".track.{name}"), "points") else "")
}

// Anything that can be done to an open flight, whether or not there's any sense in it just now.
fn do_anything(tab: BrowserTab, edit rng: Rng) {
  match rng.below(10) {
    0 => {
      tab.press("h")
      if tab.is_visible("Go back there") { tab.click("Go back there") }
    }
    1 | 2 => {
      tab.press("t")
      row = if rng.below(2) == 0 { css(".line:has(.here)") } else { chart_row(1 + rng.below(3)) }
      if tab.is_visible(row) { tab.click(row) } else { tab.press("escape") }
    }
    3 if tab.is_enabled("Restart") => {
      forget(tab)
      tab.press("escape")
    }
    else => tab.press(["1", "2", "2", "2", "4", "r", "r", "u", "h"][rng.below(9)])
  }
}

test "whatever two tabs do, a flight opens as it was left by the last to change its drops" {
  set_time_limit(120s)
  seed = each(0..6)
  var rng = random.new(seed)
  address = ["/?flight=2", "/?flight=7"][seed % 2]
  tabs = [open_quietly(address), open_tab(address)]
  for tab in tabs { tab.set_reduced_motion(true) }
  start = tracks(tabs[0])
  var kept = start
  for _ in 0..30 {
    tab = tabs[rng.below(2)]
    before = tracks(tab)
    saved = tab.stored(:local, "sandbags.unfinished")
    do_anything(tab, edit rng)
    if tracks(tab) == before {
      expect tab.stored(:local, "sandbags.unfinished") == saved
    } else {
      kept = if tab.count(css(".arrival")) > 0 { start } else { tracks(tab) }
    }

    // Opening a flight takes up the other tab's drops, and isn't a move.
    if rng.below(5) == 0 {
      tab.reload()
      expect tracks(tab) == kept
    }
  }
}

test "choosing the drop that a tab is already at leaves another tab's drops alone" {
  (first, second) = (open_quietly("/?flight=2"), open_tab("/?flight=2"))
  press_all(second, each("1", "2 1 2"))
  press_all(first, "2 2")
  second.press("t")
  second.click(css(".line:has(.here)"))
  first.reload()
  expect first.texts(css("#drops")) == ["2"]
}

test "whether a tab has moved goes by the flight that it has open now" {
  tab = open_quietly("/?flight=2")
  tab.press("1")
  choose_flight(tab, "Rendezvous")
  if each(true, false) {
    tab.press("1")
  } else {
    press_all(open_tab("/?flight=3"), "1")
    tab.press("r")
  }

  tab.reload()
  expect tab.texts(css("#drops")) == ["1"]
}
