// The chart of tries, choosing from it, and forgetting.
import test_tabs { BrowserTab, css, role, wait }
import ../crew { Crew }
import ./helpers {
  chart_row, chart_rows, choose_flight, choose_try, flight_2_tries, forget, marks, open_quietly,
  press_all, square_on_map,
}
import ../rules/tries { runs_of }

with test_tabs

fn with_five_drops() -> BrowserTab {
  tab = open_quietly("/?flight=2")
  press_all(tab, "2 1 2 r 2 2 r 1 r")
  tab
}

test "the chart shows shared beginnings once, and each drop's emblem and mark" {
  tab = with_five_drops()
  tab.press("t")
  expect chart_rows(tab)
    == ["Ruby Tried", "Sol Home in 3", "-Ruby Home in 2", "--Sol Home in 1", "-Sol Tried"]
  for i, giver in [Crew.ruby, :sol, :ruby, :sol, :sol] {
    expect tab.attribute(css(".line:nth-child({i + 1} of .line) .emblem"), "d") == giver.emblem
  }

  expect tab.count(css(".present")) == 0
}

test "the present run stands out, to the eye and to a screen reader" {
  tab = with_five_drops()
  press_all(tab, "2 1 t")
  expect tab.texts(css(".present .name")) == ["Sol", "Ruby"]
  expect chart_rows(tab)[1..4]
    == ["Sol Home in 3 In this run", "-Ruby Home in 2 You're here", "--Sol Home in 1"]
}

test "a row's arrow folds and unfolds its branch, and chooses nothing" {
  tab = with_five_drops()
  tab.press("t")
  all_five = chart_rows(tab)
  arrow = css(".line:nth-child(2 of .line) .tree-arrow")
  tab.click(arrow)
  expect chart_rows(tab) == ["Ruby Tried", "Sol Home in 3"] and tab.texts(css("#drops")) == ["0"]
  tab.click(arrow)
  expect chart_rows(tab) == all_five and all_five.size == 5
}

test "choosing a drop, by pointer, finger or keyboard, puts the flight just after it" {
  tab = with_five_drops()
  tab.click("Tries")
  match each(0..4) {
    0 => tab.click(chart_row(5))
    1 => tab.tap(chart_row(5))
    2 => press_all(tab, "end enter")
    else => press_all(tab, "end space")
  }

  expect not tab.is_visible(role(:dialog))
  for _ in 0..2 {
    expect tab.texts(css("#drops")) == ["2"]
    expect square_on_map(tab, ".balloon.ruby") == "D5"
      and square_on_map(tab, ".balloon.sol") == "D1"
    expect tab.count(css(".basket.ruby .sandbag")) == 4
      and tab.count(css(".basket.sol .sandbag")) == 2
    tab.reload()
  }

  tab.press("u")
  expect tab.texts(css("#drops")) == ["1"]
}

test "choosing a drop ends the offer to undo a Restart" {
  tab = with_five_drops()
  choose_try(tab, 2)
  tab.press("u")
  expect tab.texts(css("#drops")) == ["0"] and tab.is_disabled("Undo")
}

test "choosing a drop, even the present one, ends a hint and the address message" {
  tab = open_quietly("/?flight=1")
  tab.press("1")
  if each(true, false) { press_all(tab, "h h") } else { tab.visit("/?flight=19") }
  expect tab.count(css(".notice.urgent")) == 1
  choose_try(tab, 1)
  expect tab.texts(css(".notice")) == ["Sol caught Ruby's bag. 0 of 2 over their fields."]
  tab.press("h")
  expect tab.is_visible("Par is still in reach.")
}

test "choosing the last drop of a way home arrives, with the same result" {
  tab = with_five_drops()
  press_all(tab, "t end up enter")
  expect tab.is_visible("Home in 3 drops") and tab.address() == "/?flight=2"
  expect tab.stored(:local, "sandbags.logbook") == `{"best":{"Taking Turns":3}}`
}

test "the chart says when there are no tries, and follows a change of flight" {
  tab = open_quietly("/?flight=2")
  tab.press("1")
  choose_flight(tab, "Rendezvous")
  tab.press("t")
  expect chart_rows(tab) == [] and tab.has_text(role(:dialog), "There are no tries yet.")
  tab.back()
  expect chart_rows(tab) == ["Ruby Tried You're here"]
}

test "on a phone, a finger alone can open the chart and choose a drop" {
  window = each((320, 568), (390, 664), (844, 390))
  tab = open_quietly("/?flight=18", window: window, has_touch_screen: true)
  press_all(tab, "2 1 4 h")
  tab.tap("Tries")
  tab.tap(chart_row(1))
  expect tab.texts(css("#drops")) == ["1"] and marks(tab) == ["Dead end", "", "", ""]
}

test "a full chart opens at the present drop, and still has the oldest try" {
  set_time_limit(120s)
  (width, height) = each((320, 568), (844, 390))
  runs = runs_of(7)[..300]
  tries = runs.map(run => ">" + run.map(giver => "{giver + 1}").join("")).join(" ")
  tab = open_quietly(
    "/?flight=18",
    saved: [("sandbags.tries/Last Light", tries)],
    window: (width, height),
  )
  press_all(tab, runs[250].map(giver => "{giver + 1}").join(" "))
  tab.press("t")
  wait(1s)
  (chart, here) = (tab.bounding_box(css(".chart")), tab.bounding_box(css("[aria-selected=true]")))
  expect chart.y <= here.y and here.y + here.height <= chart.y + chart.height
  forget = tab.bounding_box("Forget these tries")
  expect chart.y + chart.height <= forget.y and forget.y + forget.height <= F64(height)
  press_all(tab, "home down down down down down down enter")
  kept = runs[0].map(giver => "{giver}").join(",")
  expect tab.stored(:local, "sandbags.unfinished") == `{"givers":{"Last Light":[` + kept + "]\}\}"
}

test "forgetting keeps only the present run, and leaves results and other flights alone" {
  tab = with_five_drops()
  tab.store(:local, "sandbags.tries/Rendezvous", ">1")
  choose_try(tab, 5)
  tab.press("u")
  forget(tab)
  for _ in 0..2 {
    expect chart_rows(tab) == ["Sol Tried You're here"]
    tab.press("escape")
    expect tab.texts(css("#drops")) == ["1"] and marks(tab) == ["", ""]
    expect tab.stored(:local, "sandbags.logbook") == `{"best":{"Taking Turns":3}}`
    tab.reload()
    tab.press("t")
  }

  tab.visit("/?flight=3")
  expect marks(tab) == ["Tried", ""]
}

test "forgetting asks first, and a no changes nothing" {
  tab = with_five_drops()
  tab.press("t")
  tab.click("Forget these tries")
  expect tab.is_visible("Forget these tries?")
  if each(true, false) { tab.click("Cancel") } else { tab.press("escape") }
  expect chart_rows(tab).size == 5
}

test "forgetting takes what a hint showed, even of the present run" {
  tab = open_quietly("/?flight=2")
  press_all(tab, "1 1 h")
  forget(tab)
  tab.press("escape")
  expect marks(tab) == ["", ""] and not tab.is_visible("Go back there")
  tab.press("r")
  tab.reload()
  expect marks(tab) == ["Tried", ""]
}

test "a Restart can still be undone after forgetting, and its run is a try again" {
  tab = with_five_drops()
  forget(tab)
  expect chart_rows(tab) == [] and tab.stored(:local, flight_2_tries) is none
  press_all(tab, "escape u u")
  expect marks(tab) == ["Tried", ""]
}

test "help can be forgotten before any drop is made" {
  tab = open_quietly("/?flight=2")
  press_all(tab, "h t")
  expect not tab.is_visible("Forget these tries")
  press_all(tab, "escape h")
  forget(tab)
  expect tab.stored(:local, flight_2_tries) is none and not tab.is_visible("Forget these tries")
}
