// Undo, Restart, and undoing a Restart.
import test_tabs { BrowserTab, css, open_tab, wait }
import ./helpers { choose_flight, fly, open_quietly, press_all, square_on_map }

with test_tabs

test "Undo takes back one drop, and Restart takes back all of them" {
  tab = open_tab("/")
  expect tab.is_disabled("Undo") and tab.is_disabled("Restart")
  fly(tab, "ruby sol sol")
  tab.click("Undo")
  expect tab.texts(css(".whereabouts")) == ["At E3, bound for D4", "At B2, bound for C1"]
  tab.click("Restart")
  expect tab.texts(css(".whereabouts")) == ["At C3, bound for D4", "At C3, bound for C1"]
  expect tab.texts(css("#drops")) == ["0"]
}

fn fleet_on_cards(tab: BrowserTab) -> List<Text> {
  List.filled_by(tab.count(css(".basket")), i => {
    card = ".basket:nth-child({i + 1})"
    "{tab.texts(css("{card} .whereabouts"))[0][3..5]} {tab.count(css("{card} .sandbag"))}"
  })
}

test "Undo brings back all the drops that Restart took, saved as they were" {
  tab = open_quietly("/?flight=18")
  press_all(tab, "2 1 4 r h r u")
  for _ in 0..2 {
    expect tab.texts(css("#drops")) == ["3"]
    expect fleet_on_cards(tab) == ["A2 1", "A2 2", "A2 1", "A1 1"]
    tab.reload()
  }

  tab.press("u")
  expect tab.texts(css("#drops")) == ["2"]
}

test "Undo brings a fleet home again after Fly it again, and its result stays as it was" {
  tab = open_quietly("/?flight=2")
  press_all(tab, "2 1 2")
  wait(2s)
  tab.click("Fly it again")
  tab.press("u")
  expect tab.is_visible("Home in 3 drops") and tab.count(css(".arrival .earned")) == 3
  expect tab.stored(:local, "sandbags.logbook") == `{"best":{"Taking Turns":3}}`
}

test "a drop, a reload or a change of flight ends the offer to undo a Restart" {
  tab = open_quietly("/?flight=2")
  press_all(tab, "2 1 r")
  expect tab.is_enabled("Undo")
  match each(0..4) {
    0 => press_all(tab, "1 u")
    1 => tab.reload()
    way => {
      choose_flight(tab, "Rendezvous")
      if way == 3 { tab.back() }
    }
  }

  expect tab.texts(css("#drops")) == ["0"] and tab.is_disabled("Undo")
  tab.press("u")
  expect tab.texts(css("#drops")) == ["0"]
}

// Sol's drop would ground Luna, and there's no fourth balloon.
test "the offer lasts through refused drops" {
  tab = open_quietly("/?flight=7")
  press_all(tab, "1 3 r 2 4")
  tab.click("Undo")
  expect tab.texts(css("#drops")) == ["2"]
}

test "with no drops to take away, R still ends a hint, the address message and an Undo's motion" {
  tab = open_quietly("/?flight=19")
  press_all(tab, each("", "h", "h h"))
  expect tab.count(css(".notice.urgent")) == 1
  tab.press("r")
  expect tab.count(css(".notice.urgent")) == 0

  fly(tab, "ruby")
  tab.press("u")
  expect square_on_map(tab, ".balloon.ruby") == "D3"
  tab.press("r")
  expect square_on_map(tab, ".balloon.ruby") == "C3"
}
