// What a player's tries say about each drop. It never calls the solver, and knows nothing of a
// position that they haven't reached.
import ./fleet { Fleet, Winds, after_drop, can_drop, fall_left, is_home }
import ./solver { Route, has_way_home, leads_home }
import ./tries { Tries }

pub type Mark = dead_end | home_in(drops: Size) | tried

spec fn leads_to(winds: Winds, from: Fleet, to: Fleet) -> Bool {
  any giver in 0..from.size {
    can_drop(from, giver) and after_drop(winds, from, giver) == to
  }
}

fn next_positions(winds: Winds, position: Fleet) -> List<Fleet> {
  claim every next: Fleet { result.has(next) == leads_to(winds, position, next) }

  var found = List<Fleet>()
  for giver in 0..position.size {
    if can_drop(position, giver) { found.push(after_drop(winds, position, giver)) }
  }

  found
}

// The part of a puzzle that the player has seen.
type Seen { winds: Winds, reached: Set<Fleet>, hinted: Set<Fleet>, doomed: Set<Fleet> }
  // The doomed positions are those that a hint showed to be dead ends, or that follow from one. No
  // position comes round again, so each goes back to a hint.
  claim every position: Fleet {
    @doomed.has(position)
      == (@reached.has(position)
        and (@hinted.has(position) or any from in @doomed { leads_to(@winds, from, position) }))
  }
  claim every position in @doomed { not has_way_home(@winds, position) }

fn Seen.new(tries: Tries) -> Seen {
  claim result.winds == tries.winds and result.hinted == tries.hinted
  claim result.reached == tries.reached()

  reached = tries.reached()
  var doomed = Set<Fleet>(), waiting = tries.hinted.keys()
  while not waiting.is_empty() {
    invariant every found: Fleet {
      if doomed.has(found) or waiting.has(found) {
        not has_way_home(tries.winds, found)
          and (tries.hinted.has(found) or any from in doomed { leads_to(tries.winds, from, found) })
      }
    }

    invariant every found in doomed { reached.has(found) }
    invariant every other in reached {
      if tries.hinted.has(other) or any from in doomed { leads_to(tries.winds, from, other) } {
        doomed.has(other) or waiting.has(other)
      }
    }

    position = waiting.remove(waiting.size - 1)
    if reached.has(position) and doomed.add(position) {
      waiting.append(next_positions(tries.winds, position))
    }
  }

  Seen { winds: tries.winds, reached, hinted: tries.hinted, doomed }
}

// A dead end that's known by all its drops leads only to others that are known already, so nothing
// more follows from it.
spec fn Seen.is_known_dead_end(self, position: Fleet) -> Bool {
  claim if result { not has_way_home(@winds, position) }
  decreases fall_left(position)

  @reached.has(position)
    and not is_home(position)
    and (@doomed.has(position) or every giver in 0..position.size {
      if can_drop(position, giver) { @is_known_dead_end(after_drop(@winds, position, giver)) }
    })
}

// Many orders of drops reach the same position, so each one's answer is kept in `known`.
fn Seen.is_dead_end(self, position: Fleet, edit known: Map<Fleet, Bool>) -> Bool {
  proved require every other, answer in known { answer == @is_known_dead_end(other) }
  claim every other, answer in known { answer == @is_known_dead_end(other) }
  claim result == @is_known_dead_end(position)
  decreases fall_left(position)

  if known.get(position) is some(answer) { return answer }
  if not @reached.has(position) or is_home(position) { return false }
  if @doomed.has(position) { return true }

  var is_dead = true
  for giver in 0..position.size {
    invariant is_dead == every earlier in 0..giver {
      if can_drop(position, earlier) { @is_known_dead_end(after_drop(@winds, position, earlier)) }
    }

    if not can_drop(position, giver) { continue }
    if not @is_dead_end(after_drop(@winds, position, giver), edit known) { is_dead = false }
  }

  known[position] = is_dead
  is_dead
}

// The route leads home through reached positions alone.
spec fn Seen.is_known_way(self, position: Fleet, route: [Int]) -> Bool {
  claim if result { leads_home(@winds, position, route) }

  if not @reached.has(position) { return false }
  giver = route.first() else return is_home(position)
  can_drop(position, giver) and @is_known_way(after_drop(@winds, position, giver), route[1..])
}

spec fn Seen.is_shortest_known(self, position: Fleet, answer: Route?) -> Bool {
  (if answer is some(found) { @is_known_way(position, found) }) and every route: Route {
    if @is_known_way(position, route) { answer is some(found) and found.size <= route.size }
  }
}

fn Seen.way_home(self, position: Fleet, edit known: Map<Fleet, Route?>) -> Route? {
  proved require every other, answer in known { @is_shortest_known(other, answer) }
  claim every other, answer in known { @is_shortest_known(other, answer) }
  claim @is_shortest_known(position, result)
  decreases fall_left(position)

  if known.get(position) is some(answer) { return answer }
  if not @reached.has(position) { return none }
  if is_home(position) { return Route() }

  var best: Route? = none
  for giver in 0..position.size {
    invariant if best is some(found) { @is_known_way(position, found) }
    invariant every route: Route {
      if @is_known_way(position, route) and route[0] < giver {
        best is some(found) and found.size <= route.size
      }
    }

    if not can_drop(position, giver) { continue }
    rest = @way_home(after_drop(@winds, position, giver), edit known) else continue
    if best is some(found) and found.size <= rest.size + 1 { continue }
    best = [giver] + rest
  }

  known[position] = best
  best
}

// How a reached position stands.
data Standing { is_dead_end: Bool, way_home: Route? }

// It's all worked out at once, so that any drop's mark is quick to look up.
pub type Marks { seen: Seen, standings: Map<Fleet, Standing> }
  claim every position: Fleet { @standings.has(position) == @seen.reached.has(position) }
  claim every position, standing in @standings {
    standing.is_dead_end == @seen.is_known_dead_end(position)
      and @seen.is_shortest_known(position, standing.way_home)
  }

pub fn Marks.new(tries: Tries) -> Marks {
  claim result.seen == Seen(tries)

  seen = Seen(tries)
  var dead_ends = Map<Fleet, Bool>(), ways_home = Map<Fleet, Route?>()
  var standings = Map<Fleet, Standing>()
  for position in seen.reached {
    invariant every other: Fleet {
      standings.has(other) == (seen.reached.has(other) and not _rest.has(other))
    }

    is_dead_end = seen.is_dead_end(position, edit dead_ends)
    standings[position] = Standing {
      is_dead_end,
      way_home: seen.way_home(position, edit ways_home),
    }
  }

  Marks { seen, standings }
}

pub fn Marks.for_drop(self, position: Fleet, giver: Int) -> Mark? {
  claim if is_home(position) or not can_drop(position, giver) {
    result is none
  } else {
    @seen.is_right_mark(position, after_drop(@seen.winds, position, giver), result)
  }

  if is_home(position) or not can_drop(position, giver) { return none }
  if @standings.get(position)?.is_dead_end == true { return Mark.dead_end }
  next = try @standings.get(after_drop(@seen.winds, position, giver))
  if next.is_dead_end { return Mark.dead_end }
  if next.way_home is some(route) { Mark.home_in(route.size + 1) } else { Mark.tried }
}

// An allowed drop has the first mark that applies.
spec fn Seen.is_right_mark(self, from: Fleet, to: Fleet, mark: Mark?) -> Bool {
  if @is_known_dead_end(from) or @is_known_dead_end(to) { return mark is some(:dead_end) }
  match mark {
    some(:dead_end) => false
    some(:home_in(drops)) => any route: Route {
      @is_shortest_known(to, route) and route.size + 1 == drops
    }
    some(:tried) => @reached.has(to) and @is_shortest_known(to, none)
    none => not @reached.has(to)
  }
}

// Nobody is warned off a drop that could get them home, or promised a way that isn't there.
pub proof fn marks_are_true(marks: Marks, position: Fleet, giver: Int) {
  spec winds = marks.seen.winds
  claim match marks.for_drop(position, giver) {
    some(:dead_end) => not has_way_home(winds, after_drop(winds, position, giver))
    some(:home_in(drops)) => any rest: Route {
      leads_home(winds, after_drop(winds, position, giver), rest) and rest.size + 1 == drops
    }
    else => true
  }
}
