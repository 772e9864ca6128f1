test "any seed gives a puzzle whose starts and fields are all apart" (seed: Int) {
  set_time_limit(120s)
  puzzle = wild_puzzle(seed, "", "")
  expect Set.of(puzzle.start.flat_map(it => [it.square, it.field])).size == 6
  expect Set.of(puzzle.winds).size == 5 and 5 <= puzzle.par <= 7
}

test "different seeds give different puzzles" {
  expect Set.of([1, 2, 3, 4, 5].map(seed => wild_puzzle(seed, "", "").start)).size == 5
}
