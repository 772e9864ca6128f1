// How moves play out, and what happens when they're interrupted.
import test_tabs { BrowserTab, css, open_tab, wait }
import ./helpers { crew_names, fly, layer_of, open_quietly, position, square_on_map }

with test_tabs

// Works out from the map where the side view should have each balloon, to within its rounding.
fn pictures_agree(tab: BrowserTab, names: [Text]) -> Bool {
  names.all(name => {
    (map_x, map_y) = position(tab, "#map .balloon.{name}")
    (east, north) = (map_x - 90, 490 - map_y)
    (foot_x, foot_y) = position(tab, ".plumb.{name}")
    position(tab, "#side .balloon.{name}").0 == foot_x
      and (100 * (foot_x - 176) - 78 * east - 15 * north).abs() < 100
      and (100 * (544 - foot_y) - 17 * north).abs() < 100
  })
}

test "the map and the side view agree in every frame, even of moves that are cut short" {
  tab = open_tab("/")
  tab.set_frame_rate(20)
  always(
    () => pictures_agree(tab, ["ruby", "sol"]),
    () => {
      tab.click(css(".basket.ruby"))
      wait(1s)
      expect square_on_map(tab, ".balloon.ruby") == "between squares"
      fly(tab, "sol")
      tab.click("Undo")
      wait(200ms)
      tab.click("Undo")
      wait(1s)
    },
  )
  expect square_on_map(tab, ".balloon.ruby") == "C3"
}

// Once anyone is a tenth of the way between squares, everyone has to be in the layer for their
// bags.
fn drifts_in_layers(tab: BrowserTab, names: [Text]) -> Bool {
  is_drifting = names.any(name => {
    (x, y) = position(tab, "#map .balloon.{name}")
    10 <= (x - 90) % 100 <= 90 or 10 <= (y - 90) % 100 <= 90
  })

  not is_drifting or names.all(name => {
    layer_of(tab, name) == tab.count(css("#side .{name} .sandbag")).with_noun("bag", "bags")
  })
}

// Flight 8 has slanting winds, 12 ends by sliding along the mountains, and 18 has four balloons.
test "pictures and heights agree in every frame, forward and back, in slanting winds and at mountains" {
  set_time_limit(120s)
  (address, route) = each(
    ("/?flight=8", "sol sol ruby sol sol"),
    ("/?flight=12", "luna luna luna sol ruby ruby"),
    ("/?flight=18", "sol luna ruby nova ruby nova"),
    ("/?day=2027-01-08", "ruby ruby luna sol"),
  )
  tab = open_quietly(address)
  tab.set_frame_rate(12)
  names = crew_names(tab)
  drops = route.words().list().size
  always(
    () => pictures_agree(tab, names) and drifts_in_layers(tab, names),
    () => {
      fly(tab, route)
      expect tab.texts(css("#drops")) == ["{drops}"]

      // Every other Undo is cut short by the next.
      for undone in 0..drops {
        tab.click("Undo")
        wait(if undone % 2 == 0 { 170ms } else { 600ms })
      }
    },
  )
}

test "the bag is seen to fall between the two baskets before anyone drifts" {
  tab = open_tab("/")
  tab.click(css(".basket.ruby"))
  wait(300ms)
  (x, y) = position(tab, ".falling")
  expect x == 362 and 265 < y < 357
  expect square_on_map(tab, ".balloon.ruby") == "C3" and layer_of(tab, "sol") == "3 bags"
  wait(2s)
  expect tab.count(css(".falling")) == 0
}

test "a drop made during another one counts, and both end up where they should" {
  tab = open_tab("/")
  tab.double_click(css(".basket.sol"))
  wait(2s)
  expect tab.texts(css("#drops")) == ["2"]
  expect square_on_map(tab, ".balloon.ruby") == "C1" and square_on_map(tab, ".balloon.sol") == "D2"
}

test "Undo while the bag is still falling doesn't carry the fleet off its squares" {
  tab = open_tab("/")
  tab.press("1")
  wait(200ms)
  tab.press("u")
  expect square_on_map(tab, ".balloon.ruby") == "C3"
}

// Each balloon's place on the map and its height in the side view, as one list of coordinates.
fn coordinates(tab: BrowserTab) -> List<Int> {
  crew_names(tab).flat_map(name => {
    (x, y) = position(tab, "#map .balloon.{name}")
    [x, y, position(tab, "#side .balloon.{name}").1]
  })
}

test "however soon it comes, Undo turns back from where the fleet is, and only ever goes back" {
  set_time_limit(120s)
  tab = open_quietly("/?flight=7")
  tab.set_frame_rate(20)
  fly(tab, each("", "ruby"))
  start = coordinates(tab)
  tab.press(each("1", "3"))
  wait(200ms * each(0..=7))
  var last = coordinates(tab)
  tab.press("u")
  expect coordinates(tab) == last
  for _ in 0..12 {
    wait(50ms)
    now = coordinates(tab)
    for i, it in now {
      expect min(start[i], last[i]) <= it <= max(start[i], last[i])
    }

    last = now
  }

  expect last == start
}

test "Restart in the middle of a move puts everything back at once, and for good" {
  tab = open_tab("/")
  tab.click(css(".basket.ruby"))
  wait(1s)
  tab.click("Restart")
  always(() => square_on_map(tab, ".balloon.ruby") == "C3", () => wait(1s))
  expect layer_of(tab, "ruby") == "2 bags"
}

test "someone who asks for less motion sees the move's end straight away" {
  tab = open_tab("/")
  tab.set_reduced_motion(true)
  tab.click(css(".basket.ruby"))
  expect square_on_map(tab, ".balloon.ruby") == "D3"
}
