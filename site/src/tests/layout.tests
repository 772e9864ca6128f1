// Where the balloons really are on the screen, as Chromium lays them out. Unlike an attribute, that
// takes in every transform and style. The numbers were worked out by hand from the drawings.
import test_tabs { BoundingBox, BrowserTab, css, wait }
import ./helpers { crew_names, fly, open_quietly, press_all, square_on_map }
import ../rules/fleet { Fleet, after_drop, can_drop, is_home }
import ../rules/tour { tour }
import ../scene/projection { Point, in_side_view, on_map, pose_of }
import ../scene/scene { at_rest }

with test_tabs

// The middle of a box, in the units of the picture that it's in.
fn middle(box: BoundingBox, picture: BoundingBox) -> Point {
  scale = 680.0 / picture.width
  Point {
    x: ((box.x + box.width / 2.0 - picture.x) * scale).round().to_int_clamped(-9999, 9999),
    y: ((box.y + box.height / 2.0 - picture.y) * scale).round().to_int_clamped(-9999, 9999),
  }
}

// How far a basket swings to either side.
const sway = 3

// A balloon in each picture, its basket, the foot of its plumb line, and how many bags it has.
data Sighting { on_map: Point, aloft: Point, basket: Point, foot: Point, bags: Int }

fn sight(tab: BrowserTab, name: Str) -> Sighting {
  parts = "#map, #side, .{name} .silk, .plumb.{name} ellipse, .{name} .wicker, .{name} .crest"
  boxes = tab.bounding_boxes(css(parts))
  [map, canopy, side, foot, silk, basket, crest] = boxes else panic("{name} is hidden")

  // The envelope's middle all but stays still as it sways, and is 12 above the balloon's. It's a
  // little below the crest, so it leans 39 parts in 42 as far.
  (above, crest_x, foot_x) = (middle(silk, side), middle(crest, side).x, middle(foot, side).x)
  expect (42 * (above.x - foot_x) - 39 * (crest_x - foot_x)).abs() <= 30
  Sighting {
    on_map: middle(canopy, map),
    aloft: Point { x: crest_x, y: above.y + 12 },
    basket: middle(basket, side),
    foot: middle(foot, side),
    bags: tab.count(css("#side .{name} .sandbag")),
  }
}

// Where the side view says that the balloon is, in hundredths of a square east and north of A1.
fn Sighting.place(self) -> (Int, Int) {
  north = (544 - @foot.y) * 100 / 17
  ((100 * (@foot.x - 176) - 15 * north) / 78, north)
}

fn Sighting.is_between_squares(self) -> Bool {
  (east, north) = @place()
  15 < east % 100 < 85 or 15 < north % 100 < 85
}

// A crowd may spread over the middle half of a square, and the side view's rows are so close that
// it only gives a place to within six hundredths. From the side, a plot is 76 wide.
fn Sighting.is_in_one_place(self) -> Bool {
  (east, north) = @place()
  (@on_map.x - 90 - east).abs() <= 25 + 6
    and (490 - @on_map.y - north).abs() <= 25 + 6
    and (@aloft.x - @foot.x).abs() <= 38
    and (@basket.x - @foot.x).abs() <= sway
}

fn Sighting.is_in_its_layer(self) -> Bool { @aloft.y == 46 + 92 * @bags }

// The proofs are about the scene, so this ties them to the screen. Flight 7 starts with three
// balloons on one square, and its first drop leaves two of them level.
test "a crowd is drawn exactly where its scene says, nudges and all" {
  puzzle = tour[6]
  tab = open_quietly("/?flight=7")
  tab.resize(each(390, 1366), 800)
  for fleet in [puzzle.start, after_drop(puzzle.winds, puzzle.start, 0)] {
    for i, name in crew_names(tab) {
      (figure, seen) = (at_rest(fleet).figures[i], sight(tab, name))
      (spot, aloft) = (on_map(figure.pose), in_side_view(figure.pose))
      expect seen.on_map == Point { x: spot.x + figure.map_nudge.x, y: spot.y + figure.map_nudge.y }
      expect seen.aloft == Point { x: aloft.x + figure.side_nudge, y: aloft.y }
    }

    fly(tab, "ruby")
  }
}

fn middle_of(tab: BrowserTab, picture: Str, selector: Str) -> Point {
  middle(tab.bounding_box(css("{picture} {selector}")), tab.bounding_box(css(picture)))
}

test "the sketch of a drop is drawn where the balloons then go, even if they crowd together" {
  tab = open_quietly("/?flight=7")
  tab.focus(css(".basket.ruby"))
  names = crew_names(tab)
  from_above = names.map(name => middle_of(tab, "#map", ".sketch.{name} circle"))
  from_side = names.map(name => middle_of(tab, "#side", ".sketch.{name} path"))
  fly(tab, "ruby")
  for i, name in names {
    seen = sight(tab, name)
    expect from_above[i] == seen.on_map

    // The sketch has no basket, so its middle is 12 higher.
    expect from_side[i] == Point { x: seen.aloft.x, y: seen.aloft.y - 12 }
  }
}

test "a balloon that's home is drawn in the middle of its field, in both pictures" {
  tab = open_quietly("/?flight=7")
  names = crew_names(tab)
  fly(tab, "ruby ruby sol")
  for name in names {
    seen = sight(tab, name)
    expect middle_of(tab, "#map", ".field.{name} rect") == seen.on_map
    expect middle_of(tab, "#side", ".field.{name} > path") == seen.foot
  }
}

// Sol is three layers above Ruby on flight 17.
test "a stack's outline goes round its balloons, and joins them" {
  tab = open_quietly("/?flight=17")
  (ruby, sol) = (sight(tab, "ruby"), sight(tab, "sol"))
  for (name, seen) in [("ruby", ruby), ("sol", sol)] {
    expect middle_of(tab, "#side", ".glow .{name}")
      == Point { x: seen.foot.x, y: seen.aloft.y - 12 }
  }

  expect middle_of(tab, "#side", ".glow polyline")
    == Point { x: ruby.foot.x, y: (ruby.aloft.y + sol.aloft.y) / 2 }
}

// At the start of flight 7, Ruby's air is calm, Sol's blows north and Luna's blows west.
test "each wind's arrow is at the edge of its own balloon, on the side that it blows to" {
  tab = open_quietly("/?flight=7")
  (sol, north) = (sight(tab, "sol").on_map, middle_of(tab, "#map", ".sol .wind-arrow"))
  expect north.x == sol.x and 26 < sol.y - north.y < 40
  (luna, west) = (sight(tab, "luna").on_map, middle_of(tab, "#map", ".luna .wind-arrow"))
  expect west.y == luna.y and 26 < luna.x - west.x < 40
}

test "a falling bag is drawn on its giver's plumb line, above the catcher's basket" {
  tab = open_quietly("/")
  tab.set_frame_rate(20)
  (ruby, sol) = (sight(tab, "ruby"), sight(tab, "sol"))
  tab.click(css(".basket.ruby"))
  wait(300ms)
  bag = middle_of(tab, "#side", ".falling .sandbag")

  // The bag tumbles a little, and baskets hang 35 below their balloons.
  expect (bag.x - ruby.foot.x).abs() <= 3 and ruby.aloft.y + 35 < bag.y < sol.aloft.y + 35
}

// Between them these have crowds, level balloons, slanting winds, mountains and four balloons.
const eventful: List<(Int, Text)> = [
  (7, "ruby ruby sol"),
  (12, "luna luna luna sol ruby ruby"),
  (17, "ruby nova sol nova"),
]

test "in every frame both pictures have each balloon in one place, and it drifts in its layer" {
  set_time_limit(120s)
  (number, route) = eventful[each(0..eventful.size)]
  tab = open_quietly("/?flight={number}")
  tab.set_frame_rate(10)
  names = crew_names(tab)
  for giver in route.words() {
    tab.click(css(".basket.{giver}"))
    var drifting_frames = 0
    for frame in 1..=15 {
      wait(100ms)
      fleet = names.map(name => sight(tab, name))
      is_drifting = fleet.any(it => it.is_between_squares())
      if is_drifting { drifting_frames += 1 }
      for seen in fleet {
        expect seen.is_in_one_place()
        if is_drifting or frame == 15 { expect seen.is_in_its_layer() }
      }
    }

    expect drifting_frames >= 2
  }
}

fn basket_of(tab: BrowserTab, name: Str) -> Point { middle_of(tab, "#side", ".{name} .wicker") }

// Ruby, Sol and Luna are level over A2, and Nova is in their layer over A1.
test "a balloon in a level crowd isn't shown over its neighbor's square" {
  tab = open_quietly("/?flight=18")
  fly(tab, "sol ruby nova sol")
  expect basket_of(tab, "ruby").x > basket_of(tab, "nova").x
}

// Sol, Luna and Nova are level over B3. A basket is 18 wide.
test "a bag leaves its giver's basket, even in a level crowd" {
  tab = open_quietly("/?flight=13")
  fly(tab, "sol nova luna")
  tab.focus(css(".basket.sol"))
  expect (middle_of(tab, "#side", ".bag-path").x - basket_of(tab, "sol").x).abs() <= 9
}

// How much shows of the most hidden envelope in the side view, across its widest part, which is 56.
// The page lists them from back to front.
fn narrowest_envelope(tab: BrowserTab) -> Int {
  names = crew_names(tab).sorted_by(name => -tab.count(css("#side .balloon.{name} ~ .balloon")))
  envelopes = names.map(name => sight(tab, name).aloft)
  var narrowest = 56
  for i, envelope in envelopes {
    in_front = envelopes[i + 1..].filter(it => it.y == envelope.y)
    across = List.filled_by(56, step => envelope.x - 28 + step)
    narrowest = min(narrowest, across.count(x => not in_front.any(it => -28 <= x - it.x < 28)))
  }

  narrowest
}

// Luna and Nova are level over A2, and Ruby is in their layer over A3.
test "a level pair doesn't hide the balloon in the row behind it" {
  tab = open_quietly("/?flight=18")
  fly(tab, "ruby nova sol")
  expect narrowest_envelope(tab) >= 15
}

// Sol and Luna are level over A2, and Ruby is in their layer over C2.
test "a balloon across the valley from a crowd doesn't lean" {
  tab = open_quietly("/?flight=9")
  fly(tab, "luna luna ruby")
  expect tab.texts(css(".whereabouts")).map(it => Text(it[..5])) == ["At C2", "At A2", "At A2"]
  expect crew_names(tab).all(name => sight(tab, name).bags == 2)
  ruby = sight(tab, "ruby")
  expect ruby.aloft.x == ruby.foot.x and (ruby.basket.x - ruby.foot.x).abs() <= sway
}

// Whether an emblem shows, with nothing that's painted later over its middle. If it's drawn twice,
// either will do. The `covers` are taken to be round, and the page lists them from back to front.
fn shows(tab: BrowserTab, picture: Str, emblem: Str, covers: Str) -> Bool {
  boxes = tab.bounding_boxes(css("{picture}, {picture} :is({emblem}, {covers})"))
  tab.bounding_boxes(css("{picture} :is({emblem})")).any(target => {
    center = middle(target, boxes[0])
    painted = boxes.find(target) else panic("{emblem} isn't painted")
    boxes[painted + 1..].all(box => {
      spot = middle(box, boxes[0])
      distance = F64((spot.x - center.x).pow(2) + (spot.y - center.y).pow(2)).sqrt()
      distance >= min(box.width, box.height) / 2.0 * 680.0 / boxes[0].width + emblem_radius
    })
  })
}

// An emblem's points reach a little further than this.
const emblem_radius = 7.0

fn expect_emblems_in_sight(tab: BrowserTab) {
  for name in crew_names(tab) {
    expect shows(tab, "#side", ".{name} .crest", ".silk, .crest")
    expect shows(tab, "#map", ".{name} .crown", ".silk, .wind-arrow")
  }
}

test "four level balloons all show their emblems" {
  tab = open_quietly("/?flight=18")
  fly(tab, "sol ruby nova sol")
  expect_emblems_in_sight(tab)
}

// Ruby's crest is over Nova's envelope.
test "pressing an emblem in a crowd drops that balloon's bag" {
  tab = open_quietly("/?flight=18")
  fly(tab, "sol ruby nova sol")
  tab.click(css(".insignia.ruby"))
  expect tab.has_text(css(".notice"), "Ruby's bag is gone for good.")
}

// All that's opaque on the map, besides the land and the fields.
const map_covers = ".silk, .wind-arrow, .sketch .disc, .pennant rect"

fn shows_field(tab: BrowserTab, name: Str) -> Bool {
  shows(tab, "#map", ".field.{name} .emblem, .pennant.{name} .emblem", map_covers)
}

fn shows_sketch(tab: BrowserTab, name: Str) -> Bool {
  shows(tab, "#map", ".sketch.{name} .emblem", map_covers)
}

test "a field's emblem shows when another's balloon is over it" {
  tab = open_quietly("/?flight=3")
  fly(tab, "sol")
  expect square_on_map(tab, ".balloon.sol") == "D1" and square_on_map(tab, ".field.ruby") == "D1"
  expect shows_field(tab, "ruby")
}

test "a balloon that would stay on its square has a sketch that shows" {
  tab = open_quietly("/?flight=3")
  fly(tab, "sol")
  tab.hover(css(".basket.sol"))
  expect square_on_map(tab, ".sketch.sol") == "E1" and shows_sketch(tab, "sol")
  expect square_on_map(tab, ".sketch.ruby") == "A2" and shows_sketch(tab, "ruby")
  expect middle_of(tab, "#map", ".sketch-path.ruby .disc") == sight(tab, "ruby").on_map
  expect tab.bounding_box(css(".sketch-path.ruby .disc")).width
    > 1.3 * tab.bounding_box(css("#map .ruby .silk")).width
}

// Some drops on a flight of the tour, as the keys that make them, and where they leave the fleet.
data Visit { flight: Int, keys: List<Int>, fleet: Fleet }

// Where the balloons that overlap this one in the side view are, measured from it.
fn crowd_around(fleet: Fleet, id: Int) -> List<Int> {
  spots = fleet.map(it => in_side_view(pose_of(it)))
  level = spots.filter(it => it.y == spots[id].y).map(it => it.x - spots[id].x)
  level.filter(across => across.abs() < 56).sorted()
}

// Every position that up to this many drops can reach, anywhere on the tour, with the nearest
// first.
fn tour_visits(drops: Int) -> List<Visit> {
  var visits =
    List.filled_by(tour.size, i => Visit { flight: i + 1, keys: [], fleet: tour[i].start })
  var at = 0
  while visits[at].keys.size < drops {
    visits.append(visits[at].sequels())
    at += 1
  }

  visits
}

fn Visit.sequels(self) -> List<Visit> {
  var next = List<Visit>()
  for id in 0..@fleet.size {
    if is_home(@fleet) or not can_drop(@fleet, id) { continue }
    fleet = after_drop(tour[@flight - 1].winds, @fleet, id)
    next.push(Visit { ..self, keys: @keys + [id + 1], fleet })
  }

  next
}

// One visit for each shape of crowd that five drops can make.
fn crowded_visits() -> List<Visit> {
  var found = Map<List<Int>, Visit>()
  for visit in tour_visits(5) {
    for id in 0..visit.fleet.size {
      crowd = crowd_around(visit.fleet, id)
      if crowd.size > 1 and crowd[0] == 0 and not found.has(crowd) { found[crowd] = visit }
    }
  }

  found.values()
}

const crowds = crowded_visits()

fn open_at(visit: Visit) -> BrowserTab {
  tab = open_quietly("/?flight={visit.flight}")
  press_all(tab, visit.keys.map(key => "{key}").join(" "))
  wait(2s)
  tab
}

test "in every shape of crowd, each basket is straight above its square and no envelope is hidden" {
  set_time_limit(120s)
  visit = crowds[each(0..crowds.size)]
  tab = open_at(visit)
  expect narrowest_envelope(tab) >= 15
  for id, name in crew_names(tab) {
    square = visit.fleet[id].square
    expect (basket_of(tab, name).x - 176 - 78 * square.column - 15 * square.row).abs() <= sway
  }
}

test "in every shape of crowd, both pictures show each balloon's emblem" {
  set_time_limit(120s)
  expect_emblems_in_sight(open_at(crowds[each(0..crowds.size)]))
}

// A visit and a drop for each way that things can meet on a square: how many balloons are there,
// how many the drop would put there, whether any of those would stay as it is, and whether it's a
// field.
fn meeting_visits() -> List<(Visit, Visit)> {
  var found = Map<(Int, Int, Bool, Bool), (Visit, Visit)>()
  for visit in tour_visits(4) {
    for next in visit.sequels() {
      for square in (visit.fleet + next.fleet).map(it => it.square) {
        meeting = (
          visit.fleet.count(it => it.square == square),
          next.fleet.count(it => it.square == square),
          next.fleet.any(it => it.square == square and visit.fleet.has(it)),
          visit.fleet.any(it => it.field == square),
        )
        if not found.has(meeting) { found[meeting] = (visit, next) }
      }
    }
  }

  found.values()
}

const meetings = meeting_visits()

// A sketch in the side view has no emblem, so its outline has to reach out from behind the others.
fn shows_outline(tab: BrowserTab, name: Str) -> Bool {
  boxes = tab.bounding_boxes(css("#side, #side .sketch.{name} path, #side .silk"))
  outline = middle(boxes[1], boxes[0])
  boxes[2..].all(silk => {
    envelope = middle(silk, boxes[0])
    (envelope.x - outline.x).abs() > 3
      or envelope.y != outline.y
      or boxes[1].height > 1.2 * silk.height
  })
}

test "however balloons, fields and sketches meet on a square, each of them can be seen" {
  set_time_limit(120s)
  (visit, next) = meetings[each(0..meetings.size)]
  tab = open_at(visit)
  tab.focus(css(".basket:nth-child({next.keys[visit.keys.size]})"))
  for name in crew_names(tab) {
    expect shows_field(tab, name) and shows_sketch(tab, name)
    expect shows(tab, "#map", ".{name} .crown", map_covers)
    expect shows(tab, "#side", ".field.{name} .emblem", ".plumb ellipse")
      and shows_outline(tab, name)
  }
}
