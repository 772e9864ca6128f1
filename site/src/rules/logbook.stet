// The player's best result for each puzzle, which is saved in the browser.
import json { Json }
import ./puzzle { Puzzle, stars }
import ./tour { tour }

// The fewest drops so far, by the puzzle's title.
pub data Logbook { best: Map<Text, Size> = Map() }
Logbook is Json

pub fn Logbook.record(edit self, title: Str, drops: Size) {
  claim @best.get(title) == min(drops, (old @best).get(title) else drops)

  // No result is ever lost or made worse, and no other puzzle's is touched.
  claim every name, before in old @best { @best.get(name) is some(after) and after <= before }
  claim every name, after in @best { name == title or (old @best).get(name) == after }

  @best[title] = min(drops, @best.get(title) else drops)
}

pub fn Logbook.stars(self, puzzle: Puzzle) -> Int {
  claim result == if @best.get(puzzle.title) is some(best) { stars(best, puzzle.par) } else { 0 }

  drops = @best.get(puzzle.title) else return 0
  stars(drops, puzzle.par)
}

pub fn Logbook.tour_stars(self) -> Int { tour.sum(puzzle => @stars(puzzle)) }

// The place in the tour of the first puzzle that has never been finished.
pub fn Logbook.first_unflown(self) -> Int? {
  tour.find_where(puzzle => not @best.has(puzzle.title))
}

test "the logbook keeps the best of several results" {
  var logbook = Logbook {}
  for drops in [7, 4, 5] { logbook.record("Taking Turns", drops) }
  expect logbook.best.get("Taking Turns") == 4
  expect logbook.tour_stars() == 2 and logbook.first_unflown() == 0
}
