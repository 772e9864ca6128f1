// A plain model of the README's rules, which shares no code with the game. drivers.tests plays the
// page beside it, and checks.tests compares the two.

pub data Flyer { name: Text, square: Text, bags: Int, field: Text }

// The winds are words such as "to northeast", by the bags that put a balloon in them.
// `restarted` is the history that a Restart took away, for as long as Undo can bring it back.
// `tried` has every history that there has been, and `hints` counts the presses since the last
// change. `arrival` is the latest result's stars, and whether a hint cost it one.
pub data Model {
  winds: List<Text>,
  history: List<Position>,
  restarted: List<Position>? = none,
  tried: Set<List<Position>> = Set(),
  hinted: Set<Position> = Set(),
  hints: Int = 0,
  is_helped: Bool = false,
  arrival: (Int, Bool) = (0, false),
  most_stars: Int = 0,
}

pub type Position = List<Flyer>

pub fn Model.now(self) -> List<Flyer> { @history[@history.size - 1] }

pub fn Model.is_home(self) -> Bool { @now().all(it => it.square == it.field) }

fn Model.below(self, giver: Int) -> Int? {
  fleet = @now()
  for bags in fleet[giver].bags + 1..=4 {
    if fleet.find_where(it => it.square == fleet[giver].square and it.bags == bags) is some(id) {
      return id
    }
  }

  none
}

pub fn Model.forecast(self, giver: Int) -> Text {
  fleet = @now()
  if fleet[giver].bags == 0 { return "No bags left" }
  id = @below(giver) else return "Drop overboard"
  if fleet[id].bags == 4 { "Would ground {fleet[id].name}" } else { "Drop to {fleet[id].name}" }
}

// One step along a line of letters or digits, which stops at its ends.
fn along(line: Str, from: u8, is_forward: Bool, is_back: Bool) -> Text {
  var at = line.bytes.find(from) else panic("that isn't in the valley")
  if is_forward and at + 1 < line.size { at += 1 }
  if is_back and at > 0 { at -= 1 }
  line[at..at + 1]
}

pub fn Model.after(self, giver: Int) -> List<Flyer>? {
  var fleet = @now()
  if @is_home() or giver >= fleet.size or not @forecast(giver).starts_with("Drop") { return none }
  fleet[giver].bags -= 1
  if @below(giver) is some(id) { fleet[id].bags += 1 }
  for edit flyer in fleet {
    wind = @winds[flyer.bags]
    column = along("ABCDEF", flyer.square[0], wind.contains("east"), wind.contains("west"))
    row = along("12345", flyer.square[1], wind.contains("north"), wind.contains("south"))
    flyer.square = column + row
  }

  fleet
}

pub fn Model.press(edit self, key: Str) {
  match key {
    "h" => return @ask_for_hint()
    "r" => {
      if @history.size > 1 { @restarted = @history }
      @history.truncate(1)
    }
    "u" => {
      if @history.size == 1 and @restarted is none { return }
      @history = @restarted.take() else @history[..@history.size - 1]
    }
    else => {
      @history.push(@after((key.to_int() else panic("that's no key")) - 1) else return)
      @restarted = none
      @settle()
    }
  }

  @note_change()
}

pub fn Model.settle(edit self) {
  if not @is_home() { return }
  over_par = @history.size - 1 - (@drops_home(@history[0]) else panic("there's no par"))
  @arrival = match (over_par, @is_helped) {
    (0, false) => (3, false)
    (0, true) => (2, true)
    (1 | 2, false) => (2, false)
    (1 | 2, true) => (1, true)
    else => (1, false)
  }

  @most_stars = max(@most_stars, @arrival.0)
}

pub fn Model.note_change(edit self) {
  for size in 1..=@history.size { @tried.add(@history[..size]) }
  @hints = 0
}

fn Model.at(self, position: Position) -> Model { Model { winds: @winds, history: [position] } }

fn Model.next_positions(self, position: Position) -> List<Position> {
  [0, 1, 2, 3].filter_map(giver => @at(position).after(giver))
}

// The fewest drops that lead home, keeping to some positions if they're given.
pub fn Model.drops_home(self, from: Position, within: Set<Position>? = none) -> Int? {
  var positions = Set.of([from]), drops = 0
  while not positions.is_empty() {
    if within is some(allowed) { positions.retain_all(allowed) }
    if positions.any(it => @at(it).is_home()) { return drops }
    positions = Set.of(positions.keys().flat_map(it => @next_positions(it)))
    drops += 1
  }

  none
}

fn Model.would_name_drop(self) -> Bool { @hints > 0 and @drops_home(@now()) is not none }

pub fn Model.has_price(self) -> Bool { @would_name_drop() and not @is_helped }

fn Model.ask_for_hint(edit self) {
  if @is_home() { return }
  if @would_name_drop() { @is_helped = true }
  @hints += 1
  lost = @history.filter(it => @drops_home(it) is none)
  @hinted.extend(lost)
}

fn Model.reached(self) -> Set<Position> { Set.of(@tried.keys().flatten() + @history) }

// Applies the three rules until they find no more.
fn Model.dead_ends(self) -> Set<Position> {
  var dead = Set<Position>()
  loop {
    found = @reached().filter(position => {
      not @at(position).is_home()
        and (@hinted.has(position)
          or @next_positions(position).all(next => dead.has(next))
          or dead.any(earlier => @next_positions(earlier).has(position)))
    })

    if found.size == dead.size { return dead }
    dead = found
  }
}

pub fn Model.mark(self, from: Position, giver: Int) -> Text {
  to = @at(from).after(giver) else return ""
  dead = @dead_ends()
  if dead.has(from) or dead.has(to) { return "Dead end" }
  if @drops_home(to, within: @reached()) is some(drops) { return "Home in {drops + 1}" }
  if @reached().has(to) { "Tried" } else { "" }
}

// The chart's rows below this history, each with the history that choosing it gives.
pub fn Model.chart(self, so_far: List<Position>) -> List<(Text, List<Position>)> {
  var rows = List<(Text, List<Position>)>()
  from = so_far[so_far.size - 1]
  for giver, flyer in from {
    run = copy so_far + [@at(from).after(giver) else continue]
    if not @tried.has(run) { continue }
    whose = if run == @history {
      " You're here"
    } else if @history.starts_with(run) {
      " In this run"
    } else {
      ""
    }

    rows.push(("{"-".repeat(run.size - 2)}{flyer.name} {@mark(from, giver)}{whose}", run))
    rows.append(@chart(run))
  }

  rows
}

pub fn Model.forget(edit self) {
  @tried.clear()
  @hinted.clear()
  @is_helped = false
  @note_change()
}

pub fn Model.reopen(edit self) {
  if @is_home() { @history.truncate(1) }
  @restarted = none
  @hints = 0
}

// The squares that have balloons in more than one layer, with all who are on each.
pub fn Model.stacks(self) -> List<Text> {
  var stacks = List<Text>()
  for flyer in @now() {
    here = @now().filter(it => it.square == flyer.square)
    if here[0] != flyer or here.all(it => it.bags == flyer.bags) { continue }
    stacks.push("{flyer.square}: {here.map(it => it.name.lower_ascii()).join(" ")}")
  }

  stacks.sorted()
}
