// How the envelopes of a crowd make room for each other in the side view.
import ../rules/fleet { Bags, Balloon, max_balloons }
import ./projection { column_width, in_side_view, pose_of, row_slant }

// How far to the right this balloon's envelope leans. Pushing a whole layer either way would keep
// its envelopes apart, and so does the middle of the two.
pub fn lean(fleet: [Balloon], id: Int) -> Int {
  (pushed(fleet, id, :right) - pushed(fleet, id, :left)).floor_div(2)
}

// No two balloons with this many bags share a square.
pub spec fn is_uncrowded(fleet: [Balloon], bags: Bags) -> Bool {
  every i, a in fleet {
    every j, b in fleet {
      i == j or a.bags != bags or b.bags != bags or a.square != b.square
    }
  }
}

table Way | sign: Int {
  left    | -1
  right   | 1
}

// Envelopes in one layer are kept as far apart as balloons in neighboring rows are anyway.
const elbow_room = row_slant

// How far `id` stands beyond `other` in the side view.
fn lead(fleet: [Balloon], id: Int, other: Int, way: Way) -> Int {
  way.sign * (in_side_view(pose_of(fleet[id])).x - in_side_view(pose_of(fleet[other])).x)
}

// Whether they're in one layer, with `id` further that way. On one square, they go in fleet order.
fn is_beyond(fleet: [Balloon], id: Int, other: Int, way: Way) -> Bool {
  fleet[id].bags == fleet[other].bags
    and (lead(fleet, id, other, way), way.sign * (id - other)) > (0, 0)
}

// How far an envelope would go if all in its layer made room by moving the same way.
fn pushed(fleet: [Balloon], id: Int, way: Way) -> Int {
  require 0 <= id < fleet.size
  claim 0 <= result <= elbow_room * passed(fleet, id, way, fleet.size)
  claim every other in 0..fleet.size {
    if is_beyond(fleet, id, other, way) {
      result >= pushed(fleet, other, way) + elbow_room - lead(fleet, id, other, way)
    }
  }

  claim if is_uncrowded(fleet, fleet[id].bags) { result == 0 }
  claim if fleet.size <= max_balloons and has_room(fleet, id, way) { result == 0 }
  decreases passed(fleet, id, way, fleet.size)

  var push = 0
  for other in 0..fleet.size {
    if not is_beyond(fleet, id, other, way) { continue }
    proof passes_more(fleet, id, other, way, fleet.size)
    push = max(push, pushed(fleet, other, way) + elbow_room - lead(fleet, id, other, way))
  }

  push
}

// All that this one is beyond are at least a column away.
spec fn has_room(fleet: [Balloon], id: Int, way: Way) -> Bool {
  every other in 0..fleet.size {
    if is_beyond(fleet, id, other, way) { lead(fleet, id, other, way) >= column_width }
  }
}

// How many of the fleet's first few balloons this one is beyond.
spec fn passed(fleet: [Balloon], id: Int, way: Way, few: Int) -> Int {
  range_list(0, few).count(other => is_beyond(fleet, id, other, way))
}

proof fn passes_more(fleet: [Balloon], id: Int, other: Int, way: Way, few: Int) {
  require 0 <= id < fleet.size and 0 <= other < fleet.size and 0 <= few <= fleet.size
  require is_beyond(fleet, id, other, way)
  claim passed(fleet, id, way, few) >= passed(fleet, other, way, few) + Int(other < few)

  if few > 0 { passes_more(fleet, id, other, way, few - 1) }
}
