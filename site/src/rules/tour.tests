import ./fleet { max_balloons }
import ./solver { shortest_route }

test "every par is the fewest drops that bring the fleet home" {
  set_time_limit(120s)
  for puzzle in tour {
    expect (puzzle.title, shortest_route(puzzle.winds, puzzle.start)?.size)
      == (puzzle.title, some(puzzle.par))
  }
}

test "each balloon has a field of its own, where no balloon starts" {
  for puzzle in tour {
    fields = Set.of(puzzle.start.map(balloon => balloon.field))
    expect fields.size == puzzle.start.size
    expect not puzzle.start.any(balloon => fields.has(balloon.square))
  }
}

test "no fleet is larger than the page can show" {
  expect tour.all(puzzle => puzzle.start.size <= max_balloons)
}

test "no two puzzles share a title, since the logbook goes by it" {
  expect Set.of(tour.map(puzzle => puzzle.title)).size == tour.size
}
