import ./tour { bound }

const winds: Winds = [:west, :south, :calm, :east, :north]

test "a fleet that's already home needs no drops" {
  expect shortest_route(winds, [bound("C3", 2, "C3")]) == Route()
}

test "a lone balloon rises through one wind after another" {
  expect shortest_route(winds, [bound("C3", 4, "D3")]) == [0, 0, 0, 0]
}

test "a balloon that has to sink gets home by a catch" {
  expect shortest_route(winds, [bound("C3", 2, "D3"), bound("C3", 3, "B3")]) == [0]
}

test "there's no route to a field that no wind reaches" {
  expect shortest_route(winds, [bound("C3", 2, "A1")]) is none
}

// The plain way: try every order of drops, a move at a time, remembering nothing.
fn fewest_drops(sky: Winds, start: Fleet) -> Int? {
  var positions: List<Fleet> = [start], drops = 0
  while not positions.is_empty() {
    if positions.any(position => is_home(position)) { return drops }
    var next = List<Fleet>()
    for position in positions {
      for giver in 0..position.size {
        if can_drop(position, giver) { next.push(after_drop(sky, position, giver)) }
      }
    }

    positions = next
    drops += 1
  }

  none
}

// The fields are put where some drops take the pair, since random ones can seldom be reached.
test "the solver agrees with trying everything" (
  sky: Winds,
  a: Balloon,
  b: Balloon,
  drops: [Bool],
) {
  var start: Fleet = [a, Balloon { ..b, square: a.square }]
  var end = start
  for is_first in drops {
    giver = if is_first { 0 } else { 1 }
    if can_drop(end, giver) { end = after_drop(sky, end, giver) }
  }

  for i in 0..2 { start[i].field = end[i].square }
  expect shortest_route(sky, start)?.size == fewest_drops(sky, start)
}
