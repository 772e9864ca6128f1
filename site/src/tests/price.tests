// When Hint shows its price, and which presses can pay it.
import test_tabs { css, wait }
import ./helpers {
  at_par, at_par_with_help, choose_flight, has_price, notice, open_quietly, outcome, press_all,
}

with test_tabs

const par_in_reach = "Par is still in reach."
const try_sol = "Try a drop from Sol. Home is 3 drops away."

test "the price shows after the free hint, and goes with a drop that leaves it unpaid" {
  tab = open_quietly("/?flight=2")
  expect not has_price(tab)
  tab.press("h")
  expect notice(tab) == par_in_reach and has_price(tab)
  tab.press("2")
  expect not has_price(tab)
  press_all(tab, "1 2")
  expect outcome(tab) == (3, at_par)
}

test "the price shows when par is lost too" {
  tab = open_quietly("/?flight=2")
  press_all(tab, "2 2 h")
  expect has_price(tab)
}

test "the price is only asked once" {
  tab = open_quietly("/?flight=2")
  press_all(tab, "h h")
  expect notice(tab) == try_sol and not has_price(tab)
  press_all(tab, "2 h")
  expect not has_price(tab)
  press_all(tab, "h 1 2")
  expect outcome(tab) == (2, at_par_with_help)
}

test "with no way home there's no price" {
  tab = open_quietly("/?flight=2")
  tab.press("1")
  for _ in 0..2 {
    tab.press("h")
    expect notice(tab) == "There's no way home from here. There was one 1 drop ago."
    expect not has_price(tab)
  }
}

test "a double click or a quick double tap on Hint shows the price, and doesn't pay it" {
  is_phone = each(false, true)
  window = if is_phone { some((390, 664)) } else { none }
  tab = open_quietly("/?flight=2", window: window, has_touch_screen: is_phone)
  if is_phone {
    tab.tap(css(".hint"))
    wait(200ms)
    tab.tap(css(".hint"))
  } else {
    tab.double_click("Hint")
  }

  expect notice(tab) == par_in_reach and has_price(tab)
  press_all(tab, "2 1 2")
  expect outcome(tab) == (3, at_par)
}

test "a click that's ignored doesn't lengthen the wait, and with no price there's none" {
  (ignored_at, taken_at) = each((300ms, 600ms), (490ms, 510ms))
  tab = open_quietly("/?flight=2")
  tab.click(css(".hint"))
  wait(ignored_at)
  tab.click(css(".hint"))
  expect notice(tab) == par_in_reach
  wait(taken_at - ignored_at)
  tab.click(css(".hint"))
  expect notice(tab) == try_sol
  tab.press("2")
  tab.double_click("Hint")
  expect notice(tab) == "Try a drop from Ruby. Home is 2 drops away."
}

test "the keyboard never waits for the price, even on the button itself" {
  tab = open_quietly("/?flight=2")
  tab.focus("Hint")
  press_all(tab, each("h h", "enter enter", "space space"))
  expect notice(tab) == try_sol
}

test "a price that was seen on one flight has to be seen again on the next" {
  tab = open_quietly("/?flight=2")
  tab.click("Hint")
  wait(2s)
  choose_flight(tab, "Rendezvous")
  expect not has_price(tab)
  tab.double_click("Hint")
  expect notice(tab) == par_in_reach and has_price(tab)
  press_all(tab, "1 2 1")
  expect outcome(tab) == (3, at_par)
}
