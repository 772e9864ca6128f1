// Makes up new puzzles. Chance proposes one, and the solver decides whether it's worth playing.
import random { Rng }
import ./fleet { Balloon, Fleet, Winds, after_drop, can_drop, catcher, layers, max_bags }
import ./puzzle { Light, Puzzle, has_true_par }
import ./solver { Route, shortest_route }
import ./valley { Square, Wind, columns, rows }

const fleet_size = 3
const least_par = 5
const longest_wander = 7

// A seed always gives the same puzzle, so that a link to one can be shared. That means a change to
// how the random numbers are used here changes the puzzle behind every link. Keep to `below` and
// `sample`, which Stet promises will give the same numbers from one release to the next.
pub fn wild_puzzle(seed: Int, title: Str, note: Str) -> Puzzle {
  claim has_true_par(result) and result.par >= least_par
  claim result.title == title and result.start.size == fleet_size

  var rng = random.new(seed)
  light = Light.all[rng.below(Light.all.size)]
  loop {
    winds = random_winds(edit rng)
    start = propose(edit rng, winds) else continue
    route = shortest_route(winds, start) else continue
    if route.size >= least_par and count_catches(winds, start, route) > 0 {
      return Puzzle { title, note, light, winds, start, par: route.size }
    }
  }
}

fn random_winds(edit rng: Rng) -> Winds {
  winds = rng.sample(Wind.all, layers)
  [winds[0], winds[1], winds[2], winds[3], winds[4]]
}

// Flies a random fleet at random, and puts the fields where it ends up. Most tries are dull, and
// give none.
fn propose(edit rng: Rng, winds: Winds) -> Fleet? {
  var start = Fleet()
  for _ in 0..fleet_size {
    square = Square { column: 1 + rng.below(columns - 2), row: 1 + rng.below(rows - 2) }
    start.push(Balloon { square, bags: 1 + rng.below(max_bags), field: square })
  }

  var end = start, route = Route()
  for _ in 0..least_par + rng.below(longest_wander - least_par + 1) {
    giver = rng.below(fleet_size)
    if not can_drop(end, giver) { return none }
    end = after_drop(winds, end, giver)
    route.push(giver)
  }

  squares = Set.of((start + end).map(balloon => balloon.square))
  if squares.size < 2 * fleet_size or count_catches(winds, start, route) < 2 { return none }
  for id in 0..fleet_size { start[id].field = end[id].square }
  start
}

fn count_catches(winds: Winds, start: Fleet, route: [Int]) -> Int {
  var position = start, catches = 0
  for giver in route {
    if catcher(position, giver) is not none { catches += 1 }
    position = after_drop(winds, position, giver)
  }

  catches
}
