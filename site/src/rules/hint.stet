// What a press of Hint says. The first tells how the flight stands, and the second names a drop.
import ./fleet { Fleet }
import ./flight { Flight }
import ./solver { Route, has_way_home, is_shortest, leads_home, shortest_route }

// `keep` is how many drops to go back to.
pub type Hint =
  | no_way_home(keep: Size)
  | par_in_reach
  | par_lost(keep: Size)
  | next_drop(route: Route)

spec fn had_way_home(flight: Flight, drops: Int) -> Bool {
  has_way_home(flight.winds, flight.positions[drops])
}

spec fn had_par_in_reach(flight: Flight, drops: Int, par: Size) -> Bool {
  any route: Route {
    leads_home(flight.winds, flight.positions[drops], route) and drops + route.size <= par
  }
}

pub spec fn Hint.is_true_of(self, flight: Flight, par: Size) -> Bool {
  now = flight.drops()
  match self {
    :no_way_home(keep) => keep < now
      and had_way_home(flight, keep)
      and every later in keep + 1..=now { not had_way_home(flight, later) }
    :par_in_reach => had_par_in_reach(flight, now, par)
    :par_lost(keep) => keep < now
      and had_way_home(flight, now)
      and had_par_in_reach(flight, keep, par)
      and every later in keep + 1..=now { not had_par_in_reach(flight, later, par) }
    :next_drop(route) => is_shortest(flight.winds, flight.now(), route)
  }
}

// It's none only if the flight has never had a way home.
pub fn hint_for(flight: Flight, par: Size, is_first_press: Bool) -> Hint? {
  claim if result is some(hint) { hint.is_true_of(flight, par) }
  claim (result is none) == every drops in 0..=flight.drops() { not had_way_home(flight, drops) }

  // The first press never gives a drop away, and a later one does whenever there's one to give.
  claim (result is some(:next_drop(_)))
    == (not is_first_press and had_way_home(flight, flight.drops()))

  advice = try flight.advice()
  if advice.keep < flight.drops() { return Hint.no_way_home(advice.keep) }
  if not is_first_press { return Hint.next_drop(advice.route) }
  if flight.drops() + advice.route.size <= par { return Hint.par_in_reach }
  for keep in reverse 0..flight.drops() {
    route = shortest_route(flight.winds, flight.positions[keep]) else continue
    if keep + route.size <= par { return Hint.par_lost(keep) }
  }

  panic("par wasn't in reach even at the start")
}

// How many drops "Go back there" keeps, if the hint offers that.
pub fn Hint.way_back(self) -> Size? {
  match self {
    :no_way_home(keep) | :par_lost(keep) => keep
    :par_in_reach | :next_drop(_) => none
  }
}

// The positions of this flight that the hint shows to have no way home.
pub fn Hint.dead_ends(self, flight: Flight) -> List<Fleet> {
  if self is :no_way_home(keep) { flight.positions[keep + 1..] } else { [] }
}
