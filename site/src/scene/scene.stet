// What there is to draw at one instant.
import ../rules/fleet { Bags, Balloon, max_balloons }
import ./crests { stagger }
import ./leaning { is_uncrowded, lean }
import ./projection { Point, Pose, column_width, in_side_view, on_map, pose_of, whole }

// A balloon as it's drawn. The nudges only keep balloons from hiding each other. In the side view,
// it's just the envelope that's nudged, sideways, and the crest on it, up or down.
pub data Figure {
  key id: Int,
  pose: Pose,
  bags: Bags,
  map_nudge: Point,
  side_nudge: Int,
  crest_nudge: Int,
}

// On the map the balloon's center keeps to the middle half of its square, and from the side its
// envelope is still above its own plot of ground, with its crest on it.
pub spec fn is_barely_nudged(figure: Figure) -> Bool {
  figure.map_nudge.x.abs() <= whole / 4
    and figure.map_nudge.y.abs() <= whole / 4
    and figure.side_nudge.abs() < column_width / 2
    and figure.crest_nudge.abs() <= 10
}

pub fn Figure.map_spot(self) -> Point {
  Point { x: on_map(@pose).x + @map_nudge.x, y: on_map(@pose).y + @map_nudge.y }
}

// Where the middle of the envelope is, across the side view.
pub fn Figure.envelope_x(self) -> Int { in_side_view(@pose).x + @side_nudge }

// Where the crest is in the side view, measured as the balloon's own place is.
pub fn Figure.crest(self) -> Point {
  Point { x: @envelope_x(), y: in_side_view(@pose).y + @crest_nudge }
}

// A bag on its way into another basket, or else to the ground. `fallen` runs from 0 to 1, and then
// `dust` does, as the puff from its landing spreads.
pub data FallingBag { from: Pose, into: Pose?, fallen: F64, dust: F64 }

pub data Scene { figures: List<Figure>, bag: FallingBag? = none }

pub fn at_rest(fleet: [Balloon]) -> Scene {
  claim result.figures.size == fleet.size
  claim every i, figure in result.figures {
    figure.id == i and figure.pose == pose_of(fleet[i]) and figure.bags == fleet[i].bags
  }

  claim if fleet.size <= max_balloons {
    every figure in result.figures { is_barely_nudged(figure) }
  }

  // No balloon covers another on the map, where two on one square are over a radius apart.
  claim every i, a in result.figures {
    every j, b in result.figures {
      if i != j and fleet[i].square == fleet[j].square and fleet.size <= max_balloons {
        (a.map_nudge.x - b.map_nudge.x).abs() > 30 or (a.map_nudge.y - b.map_nudge.y).abs() > 30
      }
    }
  }

  // From the side, two in one layer are over a quarter of a width apart, in their squares' order.
  claim every i, a in result.figures {
    every j, b in result.figures {
      if i != j and a.bags == b.bags {
        (a.envelope_x() - b.envelope_x()).abs() >= 15
          and (if in_side_view(a.pose).x < in_side_view(b.pose).x {
            a.envelope_x() < b.envelope_x()
          })
      }
    }
  }

  // From the side, the crests that hold the emblems never overlap. They're circles, 24 across.
  claim every i, a in result.figures {
    every j, b in result.figures {
      if i != j {
        (across, down) = ((a.crest().x - b.crest().x).abs(), (a.crest().y - b.crest().y).abs())
        across >= 24 or down >= 24 or (across >= 15 and down >= 19)
      }
    }
  }

  // A balloon that has its square to itself is drawn exactly in place on the map. An envelope only
  // leans if there's a crowd in its layer to make room for.
  claim every i, figure in result.figures {
    if every j, other in fleet { j == i or other.square != fleet[i].square } {
      figure.map_nudge == Point { x: 0, y: 0 }
    }
  }

  claim every figure in result.figures {
    if is_uncrowded(fleet, figure.bags) { figure.side_nudge == 0 }
  }

  // Even then, it stays straight above its basket unless another is less than a column away.
  claim every i, a in result.figures {
    is_far_from_all = every j, b in result.figures {
      i == j
        or a.bags != b.bags
        or (in_side_view(a.pose).x - in_side_view(b.pose).x).abs() >= column_width
    }

    if is_far_from_all and fleet.size <= max_balloons { a.side_nudge == 0 }
  }

  crest_nudges = stagger(List.filled_by(fleet.size, id => envelope_spot(fleet, id)))
  Scene { figures: List.filled_by(fleet.size, id => resting_figure(fleet, id, crest_nudges[id])) }
}

fn envelope_spot(fleet: [Balloon], id: Int) -> Point {
  upright = in_side_view(pose_of(fleet[id]))
  Point { x: upright.x + lean(fleet, id), y: upright.y }
}

fn resting_figure(fleet: [Balloon], id: Int, crest_nudge: Int) -> Figure {
  balloon = fleet[id]
  on_square = fleet.count(it => it.square == balloon.square)
  earlier_on_square = fleet[..id].count(it => it.square == balloon.square)
  Figure {
    id,
    pose: pose_of(balloon),
    bags: balloon.bags,
    map_nudge: huddle(on_square, earlier_on_square),
    side_nudge: lean(fleet, id),
    crest_nudge,
  }
}

table huddle(count: Int, place: Int) -> Point {
  1 | _ => Point { x: 0, y: 0 }
  2 | 0 => Point { x: -16, y: -14 }
  2 | _ => Point { x: 16, y: 14 }
  3 | 0 => Point { x: 0, y: -19 }
  _ | 0 => Point { x: -20, y: -19 }
  _ | 1 => Point { x: 20, y: 19 }
  _ | 2 => Point { x: -20, y: 19 }
  _ | _ => Point { x: 20, y: -19 }
}
