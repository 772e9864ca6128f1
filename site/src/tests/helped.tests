// What being told a drop costs.
import test_tabs
import ./helpers {
  at_par, at_par_with_help, choose_try, follow_hints, forget, listed, open_quietly, outcome,
  press_all, total,
}

with test_tabs

test "a named drop costs one star, however many are named and whether or not they're taken" {
  (keys, stars, message) = each(
    ("h h 2 1 2", 2, at_par_with_help),
    ("h h 2 h h 1 h h 2", 2, at_par_with_help),
    ("2 2 h h u 1 2", 2, at_par_with_help),
    ("h h 2 2 1 2", 1, "It can be done in 3. A hint cost one star."),
    ("2 1 2 r h h 2 2 1 2", 1, "It can be done in 3. Your best is 3. A hint cost one star."),
  )
  tab = open_quietly("/?flight=2")
  press_all(tab, keys)
  expect outcome(tab) == (stars, message)
}

test "no other hint costs anything" {
  tab = open_quietly("/?flight=2")
  press_all(tab, each("h 2 h 1 h 2", "1 h h u 2 1 2", "2 2 h u 1 2", "2 1 2 h h r 2 1 2"))
  expect outcome(tab) == (3, at_par)
}

test "help never takes the last star, and then says nothing" {
  tab = open_quietly("/?flight=4")
  press_all(tab, "h h 1 1 2 2 2 1 2")
  expect outcome(tab) == (1, "It can be done in 4.")
}

test "a chosen try that comes home settles the result afresh" {
  tab = open_quietly("/?flight=2")
  press_all(tab, "2 1 2 r h h")
  choose_try(tab, 3)
  expect outcome(tab) == (2, at_par_with_help)
  forget(tab)
  tab.press("escape")
  expect outcome(tab) == (2, at_par_with_help)
  choose_try(tab, 3)
  expect outcome(tab) == (3, at_par)
}

test "forgetting and then undoing a Restart doesn't win the star back" {
  tab = open_quietly("/?flight=2")
  press_all(tab, "h h 2 1 2 r")
  forget(tab)
  press_all(tab, "escape u")
  expect total(tab) == "★ 2 of 54"
}

test "the list and the total have the reduced stars, and the next flight isn't helped" {
  tab = open_quietly("/?flight=2")
  press_all(tab, "h h 2 h h 1 2")
  for _ in 0..2 {
    expect listed(tab, 2) == 2 and total(tab) == "★ 2 of 54"
    tab.reload()
  }

  tab.visit("/?flight=3")
  press_all(tab, "1 2 1")
  expect outcome(tab) == (3, at_par) and total(tab) == "★ 5 of 54"
}

test "forgetting leaves the reduced stars, until the flight is flown again" {
  tab = open_quietly("/?flight=2")
  press_all(tab, "h h 2 1 2 r")
  forget(tab)
  tab.press("escape")
  expect listed(tab, 2) == 2
  press_all(tab, "2 1 2")
  expect outcome(tab) == (3, at_par) and listed(tab, 2) == 3
}

test "help doesn't take away a star that was already won" {
  tab = open_quietly("/?flight=2")
  press_all(tab, "2 1 2 r h h 2 1 2")
  expect outcome(tab) == (2, at_par_with_help) and listed(tab, 2) == 3
}

test "daily and wild flights can be helped too" {
  tab = open_quietly(each("/?wild=7", "/?day=2027-01-08"))
  follow_hints(tab)
  expect outcome(tab) == (2, at_par_with_help)
}
