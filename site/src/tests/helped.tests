// What being told a drop costs.
import test_tabs { BrowserTab, css, open_tab, wait }
import ./helpers {
  chart_row, choose_flight, follow_hints, forget, has_price, notice, open_quietly, outcome,
  press_all, total,
}

with test_tabs

const at_par = "It can't be done in fewer."
const at_par_with_help = "It can't be done in fewer. A hint cost one star."

// The stars that the Flights list gives a flight of the tour.
fn listed(tab: BrowserTab, number: Int) -> Int {
  tab.press("f")
  stars = tab.count(css(".at-dawn .ticket:nth-child({number}) .earned"))
  tab.press("escape")
  stars
}

test "a named drop costs one star, however many are named and whether or not they're taken" {
  (keys, stars, message) = each(
    ("h h 2 1 2", 2, at_par_with_help),
    ("h h 2 h h 1 h h 2", 2, at_par_with_help),
    ("2 2 h h u 1 2", 2, at_par_with_help),
    ("h h 2 2 1 2", 1, "It can be done in 3. A hint cost one star."),
    ("2 1 2 r h h 2 2 1 2", 1, "It can be done in 3. Your best is 3. A hint cost one star."),
  )
  tab = open_quietly("/?flight=2")
  press_all(tab, keys)
  expect outcome(tab) == (stars, message)
}

test "no other hint costs anything" {
  tab = open_quietly("/?flight=2")
  press_all(tab, each("h 2 h 1 h 2", "1 h h u 2 1 2", "2 2 h u 1 2", "2 1 2 h h r 2 1 2"))
  expect outcome(tab) == (3, at_par)
}

test "help never takes the last star, and then says nothing" {
  tab = open_quietly("/?flight=4")
  press_all(tab, "h h 1 1 2 2 2 1 2")
  expect outcome(tab) == (1, "It can be done in 4.")
}

test "a flight stays helped through a reload or a change of flight, and in another tab" {
  tab = open_quietly("/?flight=2")
  match each(0..4) {
    0 => {
      press_all(tab, "h h")
      tab.reload()
    }
    1 => {
      press_all(tab, "h h")
      choose_flight(tab, "Rendezvous")
      press_all(tab, "1 2 1")
      expect outcome(tab) == (3, at_par)
      tab.back()
    }
    2 => press_all(open_tab("/?flight=2"), "h h")
    else => tab.store(:local, "sandbags.tries/Taking Turns", "helped", is_heard: false)
  }

  press_all(tab, "1 r 2 2 1 2")
  expect outcome(tab) == (1, "It can be done in 3. A hint cost one star.")
}

fn choose_way_home(tab: BrowserTab) {
  tab.press("t")
  tab.click(chart_row(3))
}

test "a chosen try that comes home settles the result afresh" {
  tab = open_quietly("/?flight=2")
  press_all(tab, "2 1 2 r h h")
  choose_way_home(tab)
  expect outcome(tab) == (2, at_par_with_help)
  forget(tab)
  tab.press("escape")
  expect outcome(tab) == (2, at_par_with_help)
  choose_way_home(tab)
  expect outcome(tab) == (3, at_par)
}

test "forgetting ends the help in the middle of a run, in every tab" {
  (first, second) = (open_quietly("/?flight=2"), open_tab("/?flight=2"))
  press_all(first, "2 1 h h")
  forgetter = if each(true, false) { first } else { second }
  forget(forgetter)
  forgetter.press("escape")
  first.press("2")
  expect outcome(first) == (3, at_par)
}

test "what a sleeping tab missed counts for the drop or the chosen try that comes home" {
  (keys, theirs, expected) = each(("", "helped", (2, at_par_with_help)), ("h h", ">1", (3, at_par)))
  tab = open_quietly("/?flight=2")
  press_all(tab, "2 1 2 u {keys}")
  tab.store(:local, "sandbags.tries/Taking Turns", theirs, is_heard: false)
  if each(true, false) { tab.press("2") } else { choose_way_home(tab) }
  expect outcome(tab) == expected
}

test "a result stays as it was settled, through later help, and when Undo brings it back" {
  tab = open_quietly("/?flight=2")
  press_all(tab, "2 1 2")
  press_all(open_tab("/?flight=2"), "h h")
  expect outcome(tab) == (3, at_par)
  press_all(tab, "r h h u")
  expect outcome(tab) == (3, at_par)
  press_all(tab, "u 2 r")
  forget(tab)
  press_all(tab, "escape u")
  expect outcome(tab) == (2, at_par_with_help)
}

test "forgetting and then undoing a Restart doesn't win the star back" {
  tab = open_quietly("/?flight=2")
  press_all(tab, "h h 2 1 2 r")
  forget(tab)
  press_all(tab, "escape u")
  expect total(tab) == "★ 2 of 54"
}

test "help counts even if the browser won't save it" {
  tab = open_quietly("/?flight=2")
  tab.set_storage_full(true)
  press_all(tab, "h h 2 1 2")
  expect outcome(tab) == (2, at_par_with_help)
}

test "the list and the total have the reduced stars, and the next flight isn't helped" {
  tab = open_quietly("/?flight=2")
  press_all(tab, "h h 2 h h 1 2")
  for _ in 0..2 {
    expect listed(tab, 2) == 2 and total(tab) == "★ 2 of 54"
    tab.reload()
  }

  tab.visit("/?flight=3")
  press_all(tab, "1 2 1")
  expect outcome(tab) == (3, at_par) and total(tab) == "★ 5 of 54"
}

test "forgetting leaves the reduced stars, until the flight is flown again" {
  tab = open_quietly("/?flight=2")
  press_all(tab, "h h 2 1 2 r")
  forget(tab)
  tab.press("escape")
  expect listed(tab, 2) == 2
  press_all(tab, "2 1 2")
  expect outcome(tab) == (3, at_par) and listed(tab, 2) == 3
}

test "help doesn't take away a star that was already won" {
  tab = open_quietly("/?flight=2")
  press_all(tab, "2 1 2 r h h 2 1 2")
  expect outcome(tab) == (2, at_par_with_help) and listed(tab, 2) == 3
}

test "daily and wild flights can be helped too" {
  tab = open_quietly(each("/?wild=7", "/?day=2027-01-08"))
  follow_hints(tab)
  expect outcome(tab) == (2, at_par_with_help)
}

// This is all that the page had saved after those two flights, before hints had a cost.
test "results and tries from before count as unhelped" {
  saved: List<(Text, Text)> = [
    ("sandbags.flown", `{"titles":["Taking Turns","Against the Mountains"]}`),
    ("sandbags.logbook", `{"best":{"Taking Turns":3,"Against the Mountains":5}}`),
    ("sandbags.tries/Against the Mountains", ">21222"),
    ("sandbags.tries/Taking Turns", ">212"),
    ("sandbags.unfinished", `{"givers":{}}`),
  ]
  tab = open_quietly("/?flight=2", saved: saved)
  expect listed(tab, 2) == 3 and listed(tab, 4) == 2 and total(tab) == "★ 5 of 54"
  press_all(tab, "2 1 2")
  expect outcome(tab) == (3, at_par)
}

test "damage to the logbook takes no star, and leaves the other flights' costs" {
  (logbook, expected) = each(
    (`{"best":{"First Light":2,"Taking Turns":3},"docked":[7,"Taking Turns"]}`, (3, 2)),
    (
      `{"best":{"First Light":-2,"Taking Turns":3},"docked":["First Light","Taking Turns"]}`,
      (0, 2),
    ),
    (`{"best":{"First Light":2,"Taking Turns":3},"docked":"Taking Turns"}`, (3, 3)),
  )
  tab = open_quietly("/?flight=1", saved: [("sandbags.logbook", logbook)])
  expect (listed(tab, 1), listed(tab, 2)) == expected
  press_all(tab, "1 1")
  expect (listed(tab, 1), listed(tab, 2)) == (3, expected.1)
}

test "the price shows after the free hint, and goes with a drop that leaves it unpaid" {
  tab = open_quietly("/?flight=2")
  expect not has_price(tab)
  tab.press("h")
  expect notice(tab) == "Par is still in reach." and has_price(tab)
  tab.press("2")
  expect not has_price(tab)
  press_all(tab, "1 2")
  expect outcome(tab) == (3, at_par)
}

test "the price shows when par is lost too" {
  tab = open_quietly("/?flight=2")
  press_all(tab, "2 2 h")
  expect has_price(tab)
}

test "the price is only asked once" {
  tab = open_quietly("/?flight=2")
  press_all(tab, "h h")
  expect notice(tab) == "Try a drop from Sol. Home is 3 drops away." and not has_price(tab)
  press_all(tab, "2 h")
  expect not has_price(tab)
  press_all(tab, "h 1 2")
  expect outcome(tab) == (2, at_par_with_help)
}

test "with no way home there's no price" {
  tab = open_quietly("/?flight=2")
  tab.press("1")
  for _ in 0..2 {
    tab.press("h")
    expect notice(tab) == "There's no way home from here. There was one 1 drop ago."
    expect not has_price(tab)
  }
}

test "the price follows another tab's help, and its Forget" {
  (first, second) = (open_quietly("/?flight=2"), open_tab("/?flight=2"))
  first.press("h")
  press_all(second, "h h")
  expect not has_price(first)
  first.press("h")
  forget(second)
  expect has_price(first)
  press_all(first, "h 2 1 2")
  expect outcome(first) == (2, at_par_with_help)
}

const par_in_reach = "Par is still in reach."
const try_sol = "Try a drop from Sol. Home is 3 drops away."

test "a double click or a quick double tap on Hint shows the price, and doesn't pay it" {
  is_phone = each(false, true)
  window = if is_phone { some((390, 664)) } else { none }
  tab = open_quietly("/?flight=2", window: window, has_touch_screen: is_phone)
  if is_phone {
    tab.tap(css(".hint"))
    wait(200ms)
    tab.tap(css(".hint"))
  } else {
    tab.double_click("Hint")
  }

  expect notice(tab) == par_in_reach and has_price(tab)
  press_all(tab, "2 1 2")
  expect outcome(tab) == (3, at_par)
}

test "a click that's ignored doesn't lengthen the wait, and with no price there's none" {
  (ignored_at, taken_at) = each((300ms, 600ms), (490ms, 510ms))
  tab = open_quietly("/?flight=2")
  tab.click(css(".hint"))
  wait(ignored_at)
  tab.click(css(".hint"))
  expect notice(tab) == par_in_reach
  wait(taken_at - ignored_at)
  tab.click(css(".hint"))
  expect notice(tab) == try_sol
  tab.press("2")
  tab.double_click("Hint")
  expect notice(tab) == "Try a drop from Ruby. Home is 2 drops away."
}

test "the keyboard never waits for the price, even on the button itself" {
  tab = open_quietly("/?flight=2")
  tab.focus("Hint")
  press_all(tab, each("h h", "enter enter", "space space"))
  expect notice(tab) == try_sol
}

test "a click doesn't pay a price that a sleeping tab hadn't yet shown" {
  tab = open_quietly("/?flight=2")
  press_all(tab, "h h 2 h")
  wait(2s)
  tab.store(:local, "sandbags.tries/Taking Turns", none, is_heard: false)
  tab.click("Hint")
  expect notice(tab) == par_in_reach and has_price(tab)
  wait(600ms)
  tab.click(css(".hint"))
  expect notice(tab) == "Try a drop from Ruby. Home is 2 drops away."
}
