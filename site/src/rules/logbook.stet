// The player's best result for each puzzle, which is saved in the browser.
import json { Json }
import ./puzzle { Puzzle, stars, stars_earned }
import ./tour { tour }

// Both go by the puzzle's title. They're private, since what was saved may be damaged.
pub type Logbook {
  best: Map<Text, Size> = Map(),  // The fewest drops so far, helped or not.
  docked: Set<Text> = Set(),      // Those that have a star fewer than their best drops would earn.
}

pub Logbook is Json { omits_defaults = true }

pub fn Logbook.new(take best: Map<Text, Size> = Map(), take docked: Set<Text> = Set()) -> Logbook {
  Logbook { best, docked }
}

// The puzzle's best, if it has ever been finished. A saved one that's below par is damage.
pub fn Logbook.fewest_drops(self, puzzle: Puzzle) -> Size? {
  // It's never an impossible one, and a possible one is never hidden.
  claim if result is some(drops) { drops >= puzzle.par and @best.get(puzzle.title) == drops }
  claim if @best.get(puzzle.title) is some(saved) and saved >= puzzle.par { result == saved }

  drops = try @best.get(puzzle.title)
  if drops >= puzzle.par { drops } else { none }
}

// All that's saved under a title.
pub spec fn Logbook.entry(self, title: Text) -> (Size?, Bool) {
  (@best.get(title), @docked.has(title))
}

pub fn Logbook.record(edit self, puzzle: Puzzle, drops: Size, is_helped: Bool) {
  require drops >= puzzle.par
  spec title = puzzle.title
  claim @fewest_drops(puzzle) == min(drops, (old self).fewest_drops(puzzle) else drops)
  claim @stars(puzzle) == max(old @stars(puzzle), stars_earned(drops, puzzle.par, is_helped))

  // No real result is ever lost or made worse, and no other puzzle's is touched.
  claim every name, before in old @best {
    @best.get(name) is some(after) and (after <= before or (name == title and before < puzzle.par))
  }

  claim every name, after in @best { name == title or (old @best).get(name) == after }
  claim every name: Text {
    name == title or @docked.has(name) == (old @docked).has(name)
  }

  most = max(@stars(puzzle), stars_earned(drops, puzzle.par, is_helped))
  fewest = min(drops, @fewest_drops(puzzle) else drops)
  @best[puzzle.title] = fewest
  if most < stars(fewest, puzzle.par) {
    @docked.add(puzzle.title)
  } else {
    _ = @docked.swap_remove(puzzle.title)
  }
}

// The most that the puzzle has ever earned.
pub fn Logbook.stars(self, puzzle: Puzzle) -> Int {
  claim result
    == if @fewest_drops(puzzle) is some(best) {
      stars_earned(best, puzzle.par, @docked.has(puzzle.title))
    } else {
      0
    }

  drops = @fewest_drops(puzzle) else return 0
  stars_earned(drops, puzzle.par, @docked.has(puzzle.title))
}

pub fn Logbook.tour_stars(self) -> Int { tour.sum(puzzle => @stars(puzzle)) }

// The place in the tour of the first puzzle that has never been finished.
pub fn Logbook.first_unflown(self) -> Int? {
  claim result == tour.find_where(puzzle => @stars(puzzle) == 0)

  tour.find_where(puzzle => @fewest_drops(puzzle) is none)
}

test "the logbook keeps the best of several results" {
  var logbook = Logbook {}
  for drops in [7, 4, 5] { logbook.record(tour[1], drops, false) }
  expect logbook.best.get("Taking Turns") == 4
  expect logbook.tour_stars() == 2 and logbook.first_unflown() == 0
}

test "the most stars and the fewest drops can come from different results" {
  var logbook = Logbook {}
  for (drops, is_helped, expected) in [(4, true, 1), (5, false, 2), (3, true, 2), (9, false, 2)] {
    logbook.record(tour[1], drops, is_helped)
    expect logbook.tour_stars() == expected
  }

  expect logbook.best.get("Taking Turns") == 3
}

test "a result takes the place of an impossible best and its cost, and of no other" {
  (is_docked, is_helped) = (each(false, true), each(false, true))
  var logbook = Logbook {}
  for i, drops in [1, 2, 3] { logbook.best[tour[i].title] = drops }
  if is_docked { logbook.docked.add("Taking Turns") }
  expect logbook.tour_stars() == 3 and logbook.first_unflown() == 0
  logbook.record(tour[1], 4, is_helped)
  expect logbook.best.values() == [1, 4, 3]
  expect logbook.stars(tour[1]) == if is_helped { 1 } else { 2 }
}
