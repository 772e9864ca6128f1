// Plays the page beside a plain model of the README's rules, which shares no code with the game.
// The model learns its puzzle from what the page says at the start, as a player would.
import random { Rng }
import test_tabs { BrowserTab, css, open_tab, wait }
import ./helpers { chart_row, chart_rows, choose_flight, flight_2_tries, forget, has_price, layer_of, marked_stacks, marks, notice, open_quietly, square_on_ground, square_on_map }

with test_tabs

data Flyer { name: Text, square: Text, bags: Int, field: Text }

// The winds are words such as "to northeast", by the bags that put a balloon in them.
// `restarted` is the history that a Restart took away, for as long as Undo can bring it back.
// `tried` has every history that there has been, and `hints` counts the presses since the last
// change. `arrival` is the latest result's stars, and whether a hint cost it one.
data Model {
  winds: List<Text>,
  history: List<Position>,
  restarted: List<Position>? = none,
  tried: Set<List<Position>> = Set(),
  hinted: Set<Position> = Set(),
  hints: Int = 0,
  is_helped: Bool = false,
  arrival: (Int, Bool) = (0, false),
  most_stars: Int = 0,
}

type Position = List<Flyer>

fn read_model(tab: BrowserTab) -> Model {
  var fleet = List<Flyer>()
  for name in tab.texts(css(".basket .name")) {
    style = name.lower_ascii()
    words = tab.texts(css(".{style} .whereabouts"))[0]
    bags = tab.count(css(".basket.{style} .sandbag"))
    fleet.push(Flyer { name, square: words[3..5], bags, field: words[words.size - 2..] })
  }

  Model { winds: tab.texts(css(".wind")).reversed(), history: [fleet] }
}

fn Model.now(self) -> List<Flyer> { @history[@history.size - 1] }

fn Model.is_home(self) -> Bool { @now().all(it => it.square == it.field) }

fn Model.below(self, giver: Int) -> Int? {
  fleet = @now()
  for bags in fleet[giver].bags + 1..=4 {
    if fleet.find_where(it => it.square == fleet[giver].square and it.bags == bags) is some(id) {
      return id
    }
  }

  none
}

fn Model.forecast(self, giver: Int) -> Text {
  fleet = @now()
  if fleet[giver].bags == 0 { return "No bags left" }
  id = @below(giver) else return "Drop overboard"
  if fleet[id].bags == 4 { "Would ground {fleet[id].name}" } else { "Drop to {fleet[id].name}" }
}

// One step along a line of letters or digits, which stops at its ends.
fn along(line: Str, from: u8, is_forward: Bool, is_back: Bool) -> Text {
  var at = line.bytes.find(from) else panic("that isn't in the valley")
  if is_forward and at + 1 < line.size { at += 1 }
  if is_back and at > 0 { at -= 1 }
  line[at..at + 1]
}

fn Model.after(self, giver: Int) -> List<Flyer>? {
  var fleet = @now()
  if @is_home() or giver >= fleet.size or not @forecast(giver).starts_with("Drop") { return none }
  fleet[giver].bags -= 1
  if @below(giver) is some(id) { fleet[id].bags += 1 }
  for edit flyer in fleet {
    wind = @winds[flyer.bags]
    column = along("ABCDEF", flyer.square[0], wind.contains("east"), wind.contains("west"))
    row = along("12345", flyer.square[1], wind.contains("north"), wind.contains("south"))
    flyer.square = column + row
  }

  fleet
}

fn Model.press(edit self, key: Str) {
  match key {
    "h" => return @ask_for_hint()
    "r" => {
      if @history.size > 1 { @restarted = @history }
      @history.truncate(1)
    }
    "u" => {
      if @history.size == 1 and @restarted is none { return }
      @history = @restarted.take() else @history[..@history.size - 1]
    }
    else => {
      @history.push(@after((key.to_int() else panic("that's no key")) - 1) else return)
      @restarted = none
      @settle()
    }
  }

  @note_change()
}

fn Model.settle(edit self) {
  if not @is_home() { return }
  over_par = @history.size - 1 - (@drops_home(@history[0]) else panic("there's no par"))
  @arrival = match (over_par, @is_helped) {
    (0, false) => (3, false)
    (0, true) => (2, true)
    (1 | 2, false) => (2, false)
    (1 | 2, true) => (1, true)
    else => (1, false)
  }

  @most_stars = max(@most_stars, @arrival.0)
}

fn Model.note_change(edit self) {
  for size in 1..=@history.size { @tried.add(@history[..size]) }
  @hints = 0
}

fn Model.at(self, position: Position) -> Model { Model { winds: @winds, history: [position] } }

fn Model.next_positions(self, position: Position) -> List<Position> {
  [0, 1, 2, 3].filter_map(giver => @at(position).after(giver))
}

// The fewest drops that lead home, keeping to some positions if they're given.
fn Model.drops_home(self, from: Position, within: Set<Position>? = none) -> Int? {
  var positions = Set.of([from]), drops = 0
  while not positions.is_empty() {
    if within is some(allowed) { positions.retain_all(allowed) }
    if positions.any(it => @at(it).is_home()) { return drops }
    positions = Set.of(positions.keys().flat_map(it => @next_positions(it)))
    drops += 1
  }

  none
}

fn Model.would_name_drop(self) -> Bool { @hints > 0 and @drops_home(@now()) is not none }

fn Model.has_price(self) -> Bool { @would_name_drop() and not @is_helped }

fn Model.ask_for_hint(edit self) {
  if @is_home() { return }
  if @would_name_drop() { @is_helped = true }
  @hints += 1
  lost = @history.filter(it => @drops_home(it) is none)
  @hinted.extend(lost)
}

fn Model.reached(self) -> Set<Position> { Set.of(@tried.keys().flatten() + @history) }

// Applies the three rules until they find no more.
fn Model.dead_ends(self) -> Set<Position> {
  var dead = Set<Position>()
  loop {
    found = @reached().filter(position => {
      not @at(position).is_home()
        and (@hinted.has(position)
          or @next_positions(position).all(next => dead.has(next))
          or dead.any(earlier => @next_positions(earlier).has(position)))
    })

    if found.size == dead.size { return dead }
    dead = found
  }
}

fn Model.mark(self, from: Position, giver: Int) -> Text {
  to = @at(from).after(giver) else return ""
  dead = @dead_ends()
  if dead.has(from) or dead.has(to) { return "Dead end" }
  if @drops_home(to, within: @reached()) is some(drops) { return "Home in {drops + 1}" }
  if @reached().has(to) { "Tried" } else { "" }
}

// The chart's rows below this history, each with the history that choosing it gives.
fn Model.chart(self, so_far: List<Position>) -> List<(Text, List<Position>)> {
  var rows = List<(Text, List<Position>)>()
  from = so_far[so_far.size - 1]
  for giver, flyer in from {
    run = copy so_far + [@at(from).after(giver) else continue]
    if not @tried.has(run) { continue }
    whose = if run == @history {
      " You're here"
    } else if @history.starts_with(run) {
      " In this run"
    } else {
      ""
    }

    rows.push(("{"-".repeat(run.size - 2)}{flyer.name} {@mark(from, giver)}{whose}", run))
    rows.append(@chart(run))
  }

  rows
}

fn Model.forget(edit self) {
  @tried.clear()
  @hinted.clear()
  @is_helped = false
  @note_change()
}

fn Model.reopen(edit self) {
  if @is_home() { @history.truncate(1) }
  @restarted = none
  @hints = 0
}

fn expect_buttons(tab: BrowserTab, model: Model) {
  expect tab.is_disabled("Undo") == (model.history.size == 1 and model.restarted is none)
  expect tab.texts(css("#drops")) == ["{model.history.size - 1}"]
  expect has_price(tab) == model.has_price()
  if model.is_home() { return }
  expect marks(tab) == List.filled_by(model.now().size, id => model.mark(model.now(), id))
  for id, flyer in model.now() {
    basket = ".basket.{flyer.name.lower_ascii()}"
    expect tab.texts(css("{basket} .forecast")) == [model.forecast(id)]
    expect tab.is_disabled(css(basket)) == (model.after(id) is none)
    expect tab.count(css("{basket} .sandbag")) == flyer.bags
  }
}

// The squares that have balloons in more than one layer, with all who are on each.
fn Model.stacks(self) -> List<Text> {
  var stacks = List<Text>()
  for flyer in @now() {
    here = @now().filter(it => it.square == flyer.square)
    if here[0] != flyer or here.all(it => it.bags == flyer.bags) { continue }
    stacks.push("{flyer.square}: {here.map(it => it.name.lower_ascii()).join(" ")}")
  }

  stacks.sorted()
}

const compass: List<Text> = [
  "north", "northeast", "east", "southeast", "south", "southwest", "west", "northwest",
]

fn expect_pictures(tab: BrowserTab, model: Model) {
  expect tab.count(css(".arrival")) == if model.is_home() { 1 } else { 0 }
  expect marked_stacks(tab).sorted() == model.stacks()
  expect tab.count(css(".stack-mark")) == model.stacks().size
  expect tab.count(css(".stacked")) == tab.count(css(".stack-mark .glow path"))
  for id, flyer in model.now() {
    style = flyer.name.lower_ascii()
    expect square_on_map(tab, ".balloon.{style}") == flyer.square
    expect square_on_ground(tab, ".plumb.{style}") == flyer.square
    expect layer_of(tab, style) == flyer.bags.with_noun("bag", "bags")
    expect tab.count(css(".reached.{style}")) == if flyer.square == flyer.field { 1 } else { 0 }

    // The track passes through each square that the balloon has been over.
    points = tab.attribute(css(".track.{style}"), "points") else ""
    expect points.words().list().map(point => square_at(point))
      == model.history.map(fleet => fleet[id].square)

    if compass.find(model.winds[flyer.bags].replace("to ", "")) is some(turns) {
      expect tab.attribute(css(".{style} .heading"), "transform") == "rotate({45 * turns})"
    } else {
      expect tab.count(css(".{style} .heading")) == 0
    }
  }
}

// The square that a point of the map is in, such as "288,292".
fn square_at(point: Str) -> Text {
  [x, y] = point.split(',').list().filter_map(it => it.to_int()) else panic("that's no point")
  column = (x - 40) / 100
  "{"ABCDEF"[column..column + 1]}{5 - (y - 40) / 100}"
}

// Pointing at a button sketches just what pressing it would do.
fn expect_sketch(tab: BrowserTab, model: Model, giver: Int) {
  if model.is_home() or giver >= model.now().size { return }
  tab.hover(css(".basket.{model.now()[giver].name.lower_ascii()}"))
  fleet = model.after(giver) else []
  expect tab.count(css("#map .ghost-of")) == fleet.size
  for flyer in fleet {
    expect square_on_map(tab, ".ghost-of.{flyer.name.lower_ascii()}") == flyer.square
  }

  tab.hover(css("#drops"))
}

// Most steps are drops, so that a flight gets somewhere.
fn play_at_random(tab: BrowserTab, edit model: Model, edit rng: Rng) {
  roll = rng.below(12)
  key = if roll == 0 { "r" } else if roll <= 2 { "u" } else { "{rng.below(4) + 1}" }
  tab.press(key)
  model.press(key)
}

// Each flight of the tour is played twice, and then some wild ones.
test "the page agrees with a plain model, whatever is pressed and however soon" {
  set_time_limit(120s)
  seed = each(0..48)
  var rng = random.new(seed)
  tab = open_quietly(if seed < 36 { "/?flight={1 + seed / 2}" } else { "/?wild={seed}" })
  var model = read_model(tab)
  for _ in 0..5 {
    for _ in 0..=rng.below(3) {
      wait(300ms * rng.below(4))
      play_at_random(tab, edit model, edit rng)
      expect_buttons(tab, model)
    }

    wait(2s)
    expect_pictures(tab, model)
    expect_sketch(tab, model, rng.below(4))
  }
}

// Every way of leaving a flight and coming back to it. It gives the tab that the flight is then in.
fn leave_and_return(tab: BrowserTab, way: Int) -> BrowserTab {
  address = tab.address()
  match way {
    0 => tab.reload()
    1 => {
      choose_flight(tab, "First Light")
      tab.press("2")
      tab.back()
    }
    else => {
      tab.close()
      return open_tab(address)
    }
  }

  tab
}

test "however and whenever a flight is left, it's as it was on coming back, unless it was home" {
  set_time_limit(120s)
  seed = each(0..12)
  var rng = random.new(seed)
  var tab = open_quietly(["/?flight=7", "/?flight=18", "/?wild=7", "/?day=2027-01-08"][seed % 4])
  var model = read_model(tab)
  for way in [0, 1, 2, 0] {
    for _ in 0..=rng.below(4) { play_at_random(tab, edit model, edit rng) }
    tab = leave_and_return(tab, way)
    model.reopen()
    expect_buttons(tab, model)
    expect_pictures(tab, model)
  }
}

// Flight 2 is short enough to come home by chance, and flight 7 has drops that are refused.
test "among Restarts, Undos, hints and drops in any order, no drop is lost or made up" {
  set_time_limit(120s)
  seed = each(0..12)
  var rng = random.new(seed)
  var tab = open_quietly(["/?flight=2", "/?flight=7", "/?flight=18"][seed % 3])
  var model = read_model(tab)
  for _ in 0..3 {
    for _ in 0..10 {
      key = ["1", "2", "2", "3", "r", "r", "u", "u", "h"][rng.below(9)]
      tab.press(key)
      model.press(key)
      expect_buttons(tab, model)
    }

    wait(2s)
    expect_pictures(tab, model)
    tab = leave_and_return(tab, rng.below(3))
    model.reopen()
    expect_buttons(tab, model)
  }
}

fn expect_hint(tab: BrowserTab, model: Model) {
  if model.hints == 0 {
    expect tab.count(css(".hinted, .notice button")) == 0
    return
  }

  message = notice(tab)
  par = model.drops_home(model.history[0]) else panic("the start has no way home")
  totals =
    List.filled_by(model.history.size, i => model.drops_home(model.history[i]).map(it => it + i))
  since_home = totals.reversed().find_where(it => it is not none) else 0
  since_par = totals.reversed().find(par) else 0
  if since_home > 0 {
    ago = since_home.with_noun("drop", "drops")
    expect message == "There's no way home from here. There was one {ago} ago."
  } else if model.hints > 1 {
    name = tab.texts(css(".hinted .name"))[0]
    next = model.after(model.now().find_where(it => it.name == name) else 9) else []
    away = ((model.drops_home(next) else 99) + 1).with_noun("drop", "drops")
    expect message == "Try a drop from {name}. Home is {away} away."
    expect model.drops_home(model.now()) == model.drops_home(next).map(it => it + 1)
  } else if since_par > 0 {
    ago = since_par.with_noun("drop", "drops")
    expect message == "Home is in reach, but par isn't. It was {ago} ago."
  } else {
    expect message == "Par is still in reach."
  }
}

// Reads the chart, and then chooses one of its drops or forgets them.
fn use_chart(tab: BrowserTab, edit model: Model, edit rng: Rng) {
  tab.press("t")
  rows = model.chart(model.history[..1])
  expect chart_rows(tab) == rows.map(row => row.0)
  if rows.is_empty() { return tab.press("escape") }
  if rng.below(6) > 0 {
    place = rng.below(rows.size)
    tab.click(chart_row(place + 1))
    model.history = rows[place].1
    model.restarted = none
    model.settle()
  } else {
    tab.click("Forget these tries")
    tab.click("Forget")
    tab.press("escape")
    model.forget()
  }

  model.note_change()
}

// These flights are small, so chance finds their ways home and uses up their dead ends. The window
// is tall enough for the chart to draw all its rows.
test "the marks, the hints and the chart agree with the model, through choices and reloads" {
  set_time_limit(120s)
  seed = each(0..9)
  var rng = random.new(seed)
  var tab = open_quietly(["/?flight=2", "/?flight=3", "/?flight=7"][seed % 3])
  var model = read_model(tab)
  for _ in 0..3 {
    for _ in 0..12 {
      key = ["1", "1", "2", "2", "2", "3", "r", "u", "u", "h", "h"][rng.below(11)]
      tab.press(key)
      model.press(key)
      expect_buttons(tab, model)
      expect_hint(tab, model)
    }

    tab.resize(1280, 1600)
    use_chart(tab, edit model, edit rng)
    expect_buttons(tab, model)
    expect_hint(tab, model)
    wait(2s)
    expect_pictures(tab, model)
    tab = leave_and_return(tab, rng.below(3))
    model.reopen()
  }
}

fn expect_stars(tab: BrowserTab, model: Model) {
  expect tab.texts(css("#tour-stars")) == ["★ {model.most_stars} of 54"]
  if not model.is_home() { return }
  message = tab.texts(css(".arrival p"))[0]
  expect (tab.count(css(".arrival .earned")), message.ends_with(" A hint cost one star."))
    == model.arrival
}

// Most drops keep a way home, so that there are many results to compare.
fn Model.homeward_key(self, edit rng: Rng) -> Text {
  givers = [0, 1].filter(giver => @after(giver) is some(next) and @drops_home(next) is not none)
  if givers.is_empty() { "r" } else { "{givers[rng.below(givers.size)] + 1}" }
}

test "the price and the stars agree with the model, through forgetting, choices and reloads" {
  set_time_limit(120s)
  seed = each(0..6)
  var rng = random.new(seed), arrivals = 0
  address = ["/?flight=2", "/?flight=3", "/?flight=4"][seed % 3]
  tab = open_quietly(address, window: (1280, 1600), is_motion_reduced: true)
  var model = read_model(tab)
  for _ in 0..50 {
    match rng.below(16) {
      0 => use_chart(tab, edit model, edit rng)
      1 => {
        tab.reload()
        model.reopen()
      }
      2 if model.is_helped => {
        forget(tab)
        tab.press("escape")
        model.forget()
      }
      else => {
        key = ["h", "h", "h", "h", "u", "1"].get(rng.below(12)) else model.homeward_key(edit rng)
        tab.press(key)
        model.press(key)
      }
    }

    expect_buttons(tab, model)
    expect_stars(tab, model)
    if model.is_home() { arrivals += 1 }
  }

  expect arrivals > 0
}

// The price comes and goes with this tab's hints and drops, and with another tab's help and Forget.
// No sum of these waits is just half a second.
test "however the price came, a click or a tap only pays it once it has shown for half a second" {
  set_time_limit(120s)
  var rng = random.new(each(0..4)), shown_for = 0ms, paid = 0, ignored = 0
  tab = open_quietly("/?flight=2")
  var model = read_model(tab)
  for _ in 0..120 {
    match rng.below(14) {
      0..=3 if not model.is_home() => {
        if rng.below(2) == 0 { tab.click(css(".hint")) } else { tab.tap(css(".hint")) }
        if model.has_price() and shown_for < 500ms {
          ignored += 1
        } else {
          if model.has_price() { paid += 1 }
          model.press("h")
        }
      }
      4 if not model.is_home() => {
        tab.press_in(css(".hint"), ["h", "enter", "space"][rng.below(3)])
        model.press("h")
      }
      5 | 6 => {
        model.is_helped = not model.is_helped and rng.below(3) == 0
        tab.store(:local, flight_2_tries, if model.is_helped { "helped" } else { none })
      }
      7 | 8 => {
        key = ["1", "2", "2", "3", "u", "r", "r"][rng.below(7)]
        tab.press(key)
        model.press(key)
      }
      else => {
        time = [120ms, 360ms, 480ms][rng.below(3)]
        wait(time)
        shown_for += time
      }
    }

    if not model.has_price() { shown_for = 0ms }
    expect has_price(tab) == model.has_price()
    expect_hint(tab, model)
  }

  expect paid > 0 and ignored > 0
}
