// A puzzle as the player is given it, and how a finished one is rated.
import ./fleet { Fleet, Winds }
import ./solver { Route, is_shortest }

pub type Light = dawn | noon | dusk

pub data Puzzle {
  title: Text,
  note: Text,
  light: Light,
  winds: Winds,
  start: Fleet,
  par: Size,  // The fewest drops that bring the fleet home.
}

// The puzzle can be flown at its par, and not in fewer drops.
pub spec fn has_true_par(puzzle: Puzzle) -> Bool {
  any route: Route {
    is_shortest(puzzle.winds, puzzle.start, route) and route.size == puzzle.par
  }
}

pub const max_stars = 3
const spare_drops_for_two_stars = 2

pub fn stars(drops: Size, par: Size) -> Int {
  claim 1 <= result <= max_stars
  claim (result == max_stars) == (drops <= par)
  claim (result == 2) == (1 <= drops - par <= 2)

  if drops <= par { 3 } else if drops <= par + spare_drops_for_two_stars { 2 } else { 1 }
}

test stars {
  4, 4 => 3
  5, 4 => 2
  6, 4 => 2
  7, 4 => 1
}

// A helped flight earns one star fewer, but coming home is always worth one.
pub fn stars_earned(drops: Size, par: Size, is_helped: Bool) -> Int {
  claim result
    == if is_helped and drops - par <= 2 { stars(drops, par) - 1 } else { stars(drops, par) }
  claim result >= 1

  max(1, stars(drops, par) - if is_helped { 1 } else { 0 })
}

test stars_earned {
  4, 4, false => 3
  4, 4, true  => 2
  6, 4, true  => 1
  7, 4, true  => 1
}
