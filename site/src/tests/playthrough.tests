// Flies the whole tour on the page, reading both pictures back after every move.
import test_tabs { BrowserTab, css, wait }
import ./helpers { crew_names, fly, layer_of, open_quietly, square_on_ground, square_on_map }

with test_tabs

// These were found by a separate program, which shared no code with the game.
const best_routes: List<Text> = [
  "ruby ruby",
  "sol ruby sol",
  "ruby sol ruby",
  "ruby sol ruby ruby",
  "ruby ruby sol ruby",
  "sol sol ruby sol ruby",
  "ruby ruby sol",
  "sol sol ruby sol sol",
  "luna sol ruby sol",
  "luna sol sol luna ruby",
  "ruby luna sol ruby sol ruby",
  "luna luna luna sol ruby ruby",
  "sol ruby nova nova sol",
  "sol luna ruby sol sol luna sol",
  "luna ruby nova sol sol luna",
  "sol sol ruby sol sol ruby luna ruby",
  "ruby nova sol nova ruby luna ruby ruby",
  "sol luna ruby nova ruby nova nova sol nova",
]

// The map, the side view and the balloon's button all have to tell the same story.
fn expect_agreement(tab: BrowserTab, name: Str) {
  square = square_on_map(tab, ".balloon.{name}")
  field = square_on_map(tab, ".field.{name}")
  expect square_on_ground(tab, ".plumb.{name}") == square
  expect square_on_ground(tab, ".field.{name}") == field
  expect tab.texts(css(".{name} .whereabouts"))
    == [if square == field { "Over its field, {field}" } else { "At {square}, bound for {field}" }]

  bags = tab.count(css(".basket.{name} .sandbag"))
  expect tab.count(css("#side .{name} .sandbag")) == bags
  expect layer_of(tab, name) == bags.with_noun("bag", "bags")
}

test "every flight of the tour can be flown at par, and the pictures agree all the way" {
  set_time_limit(120s)
  number = each(1..=18)
  tab = open_quietly("/?flight={number}")
  names = crew_names(tab)
  route = best_routes[number - 1].words().list()
  for giver in route {
    for name in names { expect_agreement(tab, name) }
    fly(tab, giver)
  }

  for name in names {
    expect square_on_map(tab, ".balloon.{name}") == square_on_map(tab, ".field.{name}")
  }

  expect tab.texts(css(".score dd")) == ["{route.size}", "{route.size}"]
  expect tab.count(css(".arrival .earned")) == 3
  expect tab.is_visible("Next flight") == (number < 18)
}

test "pressing things at random never breaks the page" {
  set_time_limit(120s)
  tab = open_quietly(each("/", "/?flight=15", "/?wild=7"))
  tab.run_random_steps(60)
  wait(2s)
  expect tab.count(css("#map .balloon")) == tab.count(css("#side .balloon"))
}
