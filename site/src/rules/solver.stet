// Finds the shortest way home. Pars and hints both come from here.
import ./fleet { Balloon, Fleet, Winds, after_drop, can_drop, fall_left, is_home }

// Which balloon drops a bag at each move.
pub type Route = List<Int>

pub spec fn leads_home(winds: Winds, balloons: [Balloon], route: [Int]) -> Bool {
  claim if result { has_way_home(winds, balloons) }

  giver = route.first() else return is_home(balloons)
  can_drop(balloons, giver) and leads_home(winds, after_drop(winds, balloons, giver), route[1..])
}

pub spec fn has_way_home(winds: Winds, balloons: [Balloon]) -> Bool {
  decreases fall_left(balloons)

  is_home(balloons) or any giver in 0..balloons.size {
    can_drop(balloons, giver) and has_way_home(winds, after_drop(winds, balloons, giver))
  }
}

// The answer leads home and nothing shorter does, or it's none and nothing leads home at all.
pub spec fn is_shortest(winds: Winds, balloons: [Balloon], answer: Route?) -> Bool {
  (if answer is some(found) { leads_home(winds, balloons, found) }) and every route: Route {
    if leads_home(winds, balloons, route) { answer is some(found) and found.size <= route.size }
  }
}

pub fn shortest_route(winds: Winds, balloons: Fleet) -> Route? {
  claim is_shortest(winds, balloons, result)
  claim (result is not none) == has_way_home(winds, balloons)
  claim terminates

  var known = Map<Fleet, Route?>()
  search(winds, balloons, edit known)
}

// Those of the positions that have no way home. They share one search.
pub fn without_way_home(winds: Winds, positions: [Fleet]) -> List<Fleet> {
  claim every position: Fleet {
    result.has(position) == (positions.has(position) and not has_way_home(winds, position))
  }

  var known = Map<Fleet, Route?>(), found = List<Fleet>()
  for position in positions {
    if search(winds, position, edit known) is none { found.push(position) }
  }

  found
}

// Bags only ever go down, so no position comes round again and the search ends. Many orders of
// drops reach the same position, so each one's answer is kept in `known`.
fn search(winds: Winds, balloons: Fleet, edit known: Map<Fleet, Route?>) -> Route? {
  proved require every position, answer in known { is_shortest(winds, position, answer) }
  proved require every position, answer in known {
    (answer is not none) == has_way_home(winds, position)
  }

  claim every position, answer in known { is_shortest(winds, position, answer) }
  claim every position, answer in known { (answer is not none) == has_way_home(winds, position) }
  claim is_shortest(winds, balloons, result)
  claim (result is not none) == has_way_home(winds, balloons)
  decreases fall_left(balloons)

  if is_home(balloons) { return Route() }
  if known.get(balloons) is some(answer) { return answer }

  var best: Route? = none
  for giver in 0..balloons.size {
    invariant if best is some(found) { leads_home(winds, balloons, found) }
    invariant (best is not none) == any earlier in 0..giver {
      can_drop(balloons, earlier) and has_way_home(winds, after_drop(winds, balloons, earlier))
    }

    invariant every route: Route {
      if leads_home(winds, balloons, route) and route[0] < giver {
        best is some(found) and found.size <= route.size
      }
    }

    if not can_drop(balloons, giver) { continue }
    rest = search(winds, after_drop(winds, balloons, giver), edit known) else continue
    if best is some(found) and found.size <= rest.size + 1 { continue }
    best = [giver] + rest
  }

  known[balloons] = best
  best
}
