// What a player's tries say about each drop. It never calls the solver, and knows nothing of a
// position that they haven't reached.
import ./fleet { Fleet, Winds, after_drop, can_drop, fall_left, is_home }
import ./solver { Route, has_way_home, leads_home }
import ./tries { Tries }

pub type Mark = dead_end | home_in(drops: Size) | tried

// The part of a puzzle that the player has seen.
data Seen { winds: Winds, reached: Set<Fleet> }

// The positions that the allowed drops lead to.
fn Seen.next_positions(self, position: Fleet) -> List<Fleet> {
  claim every next: Fleet {
    result.has(next) == any giver in 0..position.size {
      can_drop(position, giver) and after_drop(@winds, position, giver) == next
    }
  }

  var found = List<Fleet>()
  for giver in 0..position.size {
    if can_drop(position, giver) { found.push(after_drop(@winds, position, giver)) }
  }

  found
}

// The reached positions that a hint showed to be dead ends, or that follow from one of those.
fn Seen.doomed_by(self, hinted: Set<Fleet>) -> Set<Fleet> {
  var doomed = Set<Fleet>(), waiting = hinted.keys()
  while waiting.pop() is some(position) {
    if @reached.has(position) and doomed.add(position) { waiting.append(@next_positions(position)) }
  }

  doomed
}

// A dead end that's found by trying all its drops leads only to others that are known already, so
// nothing more follows from it. Each reached position's answer is kept in `known`.
fn Seen.is_dead_end(
  self,
  doomed: Set<Fleet>,
  position: Fleet,
  edit known: Map<Fleet, Bool>,
) -> Bool {
  if known.get(position) is some(answer) { return answer }
  if not @reached.has(position) or is_home(position) { return false }
  answer = doomed.has(position)
    or @next_positions(position).all(next => @is_dead_end(doomed, next, edit known))
  known[position] = answer
  answer
}

// The shortest way home through reached positions alone.
fn Seen.way_home(self, position: Fleet, edit known: Map<Fleet, Route?>) -> Route? {
  if known.get(position) is some(answer) { return answer }
  if not @reached.has(position) { return none }
  if is_home(position) { return Route() }

  var best: Route? = none
  for giver in 0..position.size {
    if not can_drop(position, giver) { continue }
    rest = @way_home(after_drop(@winds, position, giver), edit known) else continue
    if best is some(found) and found.size <= rest.size + 1 { continue }
    best = [giver] + rest
  }

  known[position] = best
  best
}

type Standing = dead_end | home_in(drops: Size) | open

// How each reached position stands.
pub type Marks { winds: Winds, standings: Map<Fleet, Standing> }

pub fn Marks.new(tries: Tries) -> Marks {
  seen = Seen { winds: tries.winds, reached: tries.reached() }
  doomed = seen.doomed_by(tries.hinted)
  var dead_ends = Map<Fleet, Bool>(), ways_home = Map<Fleet, Route?>()
  var standings = Map<Fleet, Standing>()
  for position in seen.reached {
    standings[position] = if seen.is_dead_end(doomed, position, edit dead_ends) {
      :dead_end
    } else if seen.way_home(position, edit ways_home) is some(route) {
      :home_in(route.size)
    } else {
      :open
    }
  }

  Marks { winds: tries.winds, standings }
}

pub fn Marks.for_drop(self, position: Fleet, giver: Int) -> Mark? {
  if is_home(position) or not can_drop(position, giver) { return none }
  if @standings.get(position) is some(:dead_end) { return Mark.dead_end }
  match try @standings.get(after_drop(@winds, position, giver)) {
    :dead_end => Mark.dead_end
    :home_in(drops) => Mark.home_in(drops + 1)
    :open => Mark.tried
  }
}
