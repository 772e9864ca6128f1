// Plays the page at random beside the plain model.
import random { Rng }
import test_tabs { BrowserTab, css, open_tab, wait }
import ../helpers {
  chart_row, chart_rows, choose_flight, flight_2_tries, forget, has_price, open_quietly,
}
import ./checks {
  expect_buttons, expect_hint, expect_pictures, expect_sketch, expect_stars, read_model,
}
import ./model { Model }

with test_tabs

// Most steps are drops, so that a flight gets somewhere.
fn play_at_random(tab: BrowserTab, edit model: Model, edit rng: Rng) {
  roll = rng.below(12)
  key = if roll == 0 { "r" } else if roll <= 2 { "u" } else { "{rng.below(4) + 1}" }
  tab.press(key)
  model.press(key)
}

// Most drops keep a way home, so that there are many results to compare.
fn homeward_key(model: Model, edit rng: Rng) -> Text {
  givers =
    [0, 1].filter(giver => model.after(giver) is some(next) and model.drops_home(next) is not none)
  if givers.is_empty() { "r" } else { "{givers[rng.below(givers.size)] + 1}" }
}

// Every way of leaving a flight and coming back to it. It gives the tab that the flight is then in.
fn leave_and_return(tab: BrowserTab, way: Int) -> BrowserTab {
  address = tab.address()
  match way {
    0 => tab.reload()
    1 => {
      choose_flight(tab, "First Light")
      tab.press("2")
      tab.back()
    }
    else => {
      tab.close()
      return open_tab(address)
    }
  }

  tab
}

// Reads the chart, and then chooses one of its drops or forgets them.
fn use_chart(tab: BrowserTab, edit model: Model, edit rng: Rng) {
  tab.press("t")
  rows = model.chart(model.history[..1])
  expect chart_rows(tab) == rows.map(row => row.0)
  if rows.is_empty() { return tab.press("escape") }
  if rng.below(6) > 0 {
    place = rng.below(rows.size)
    tab.click(chart_row(place + 1))
    model.history = rows[place].1
    model.restarted = none
    model.settle()
  } else {
    tab.click("Forget these tries")
    tab.click("Forget")
    tab.press("escape")
    model.forget()
  }

  model.note_change()
}

// Each flight of the tour is played twice, and then some wild ones.
test "the page agrees with a plain model, whatever is pressed and however soon" {
  set_time_limit(120s)
  seed = each(0..48)
  var rng = random.new(seed)
  tab = open_quietly(if seed < 36 { "/?flight={1 + seed / 2}" } else { "/?wild={seed}" })
  var model = read_model(tab)
  for _ in 0..5 {
    for _ in 0..=rng.below(3) {
      wait(300ms * rng.below(4))
      play_at_random(tab, edit model, edit rng)
      expect_buttons(tab, model)
    }

    wait(2s)
    expect_pictures(tab, model)
    expect_sketch(tab, model, rng.below(4))
  }
}

test "however and whenever a flight is left, it's as it was on coming back, unless it was home" {
  set_time_limit(120s)
  seed = each(0..12)
  var rng = random.new(seed)
  var tab = open_quietly(["/?flight=7", "/?flight=18", "/?wild=7", "/?day=2027-01-08"][seed % 4])
  var model = read_model(tab)
  for way in [0, 1, 2, 0] {
    for _ in 0..=rng.below(4) { play_at_random(tab, edit model, edit rng) }
    tab = leave_and_return(tab, way)
    model.reopen()
    expect_buttons(tab, model)
    expect_pictures(tab, model)
  }
}

// Flight 2 is short enough to come home by chance, and flight 7 has drops that are refused.
test "among Restarts, Undos, hints and drops in any order, no drop is lost or made up" {
  set_time_limit(120s)
  seed = each(0..12)
  var rng = random.new(seed)
  var tab = open_quietly(["/?flight=2", "/?flight=7", "/?flight=18"][seed % 3])
  var model = read_model(tab)
  for _ in 0..3 {
    for _ in 0..10 {
      key = ["1", "2", "2", "3", "r", "r", "u", "u", "h"][rng.below(9)]
      tab.press(key)
      model.press(key)
      expect_buttons(tab, model)
    }

    wait(2s)
    expect_pictures(tab, model)
    tab = leave_and_return(tab, rng.below(3))
    model.reopen()
    expect_buttons(tab, model)
  }
}

// These flights are small, so chance finds their ways home and uses up their dead ends. The window
// is tall enough for the chart to draw all its rows.
test "the marks, the hints and the chart agree with the model, through choices and reloads" {
  set_time_limit(120s)
  seed = each(0..9)
  var rng = random.new(seed)
  var tab = open_quietly(["/?flight=2", "/?flight=3", "/?flight=7"][seed % 3])
  var model = read_model(tab)
  for _ in 0..3 {
    for _ in 0..12 {
      key = ["1", "1", "2", "2", "2", "3", "r", "u", "u", "h", "h"][rng.below(11)]
      tab.press(key)
      model.press(key)
      expect_buttons(tab, model)
      expect_hint(tab, model)
    }

    tab.resize(1280, 1600)
    use_chart(tab, edit model, edit rng)
    expect_buttons(tab, model)
    expect_hint(tab, model)
    wait(2s)
    expect_pictures(tab, model)
    tab = leave_and_return(tab, rng.below(3))
    model.reopen()
  }
}

test "the price and the stars agree with the model, through forgetting, choices and reloads" {
  set_time_limit(120s)
  seed = each(0..6)
  var rng = random.new(seed), arrivals = 0
  address = ["/?flight=2", "/?flight=3", "/?flight=4"][seed % 3]
  tab = open_quietly(address, window: (1280, 1600), is_motion_reduced: true)
  var model = read_model(tab)
  for _ in 0..50 {
    match rng.below(16) {
      0 => use_chart(tab, edit model, edit rng)
      1 => {
        tab.reload()
        model.reopen()
      }
      2 if model.is_helped => {
        forget(tab)
        tab.press("escape")
        model.forget()
      }
      else => {
        key = ["h", "h", "h", "h", "u", "1"].get(rng.below(12)) else homeward_key(model, edit rng)
        tab.press(key)
        model.press(key)
      }
    }

    expect_buttons(tab, model)
    expect_stars(tab, model)
    if model.is_home() { arrivals += 1 }
  }

  expect arrivals > 0
}

// The price comes and goes with this tab's hints and drops, and with another tab's help and Forget.
// No sum of these waits is just half a second.
test "however the price came, a click or a tap only pays it once it has shown for half a second" {
  set_time_limit(120s)
  var rng = random.new(each(0..4)), shown_for = 0ms, paid = 0, ignored = 0
  tab = open_quietly("/?flight=2")
  var model = read_model(tab)
  for _ in 0..120 {
    match rng.below(14) {
      0..=3 if not model.is_home() => {
        if rng.below(2) == 0 { tab.click(css(".hint")) } else { tab.tap(css(".hint")) }
        if model.has_price() and shown_for < 500ms {
          ignored += 1
        } else {
          if model.has_price() { paid += 1 }
          model.press("h")
        }
      }
      4 if not model.is_home() => {
        tab.press_in(css(".hint"), ["h", "enter", "space"][rng.below(3)])
        model.press("h")
      }
      5 | 6 => {
        model.is_helped = not model.is_helped and rng.below(3) == 0
        tab.store(:local, flight_2_tries, if model.is_helped { "helped" } else { none })
      }
      7 | 8 => {
        key = ["1", "2", "2", "3", "u", "r", "r"][rng.below(7)]
        tab.press(key)
        model.press(key)
      }
      else => {
        time = [120ms, 360ms, 480ms][rng.below(3)]
        wait(time)
        shown_for += time
      }
    }

    if not model.has_price() { shown_for = 0ms }
    expect has_price(tab) == model.has_price()
    expect_hint(tab, model)
  }

  expect paid > 0 and ignored > 0
}
