// Where a place in the sky falls in each of the two pictures. Both draw from the same poses,
// through these functions, which is how they come to agree.
import ../rules/fleet { Balloon, layers }
import ../rules/valley { Square, columns, rows }

// A pose is in hundredths of a square and of a layer, so that it can lie between them in a move.
pub const whole = 100
pub data Pose { east: Int, north: Int, up: Int }
pub data Point { x: Int, y: Int }

pub fn pose_over(square: Square) -> Pose {
  Pose { east: square.column * whole, north: square.row * whole, up: 0 }
}

pub fn pose_of(balloon: Balloon) -> Pose {
  Pose { ..pose_over(balloon.square), up: balloon.height() * whole }
}

pub fn Point.translation(self) -> Text { "translate({@x} {@y})" }

// The two pictures are the same size.
pub const map_margin = 40
pub const picture_width = columns * whole + 2 * map_margin
pub const picture_height = rows * whole + 2 * map_margin

// The map is seen from above, with north at the top.
pub fn on_map(pose: Pose) -> Point {
  Point {
    x: map_margin + whole / 2 + pose.east,
    y: picture_height - map_margin - whole / 2 - pose.north,
  }
}

// The side view looks north and a little aslant, so each row stands to the right of the one in
// front of it. Otherwise balloons that only shared a column would seem to be one above the other.
pub const layer_depth = 92
pub const horizon = layers * layer_depth
pub const column_width = 78
pub const row_slant = 15
const row_depth = 17
const first_column_x = 176
const first_row_y = horizon + 84

pub fn in_side_view(pose: Pose) -> Point {
  Point { x: on_ground(pose).x, y: horizon - layer_depth / 2 - pose.up * layer_depth / whole }
}

// The spot on the side view's ground that's directly below a pose.
pub fn on_ground(pose: Pose) -> Point {
  Point {
    x: first_column_x + (pose.east * column_width + pose.north * row_slant) / whole,
    y: first_row_y - pose.north * row_depth / whole,
  }
}

// Two balloons line up in the side view exactly when they're at one spot on the map, which is
// exactly when they share a square. The one with fewer bags is drawn higher.
pub proof fn pictures_agree(a: Balloon, b: Balloon) {
  spec (first, second) = (pose_of(a), pose_of(b))
  claim (on_map(first) == on_map(second)) == (a.square == b.square)
  claim (in_side_view(first).x == in_side_view(second).x) == (a.square == b.square)
  claim (in_side_view(first).y < in_side_view(second).y) == (a.bags < b.bags)

  // A balloon hangs straight above its square's spot on the ground, which no other square shares.
  claim in_side_view(first).x == on_ground(first).x
    and on_ground(first) == on_ground(pose_over(a.square))
  claim (on_ground(first) == on_ground(second)) == (a.square == b.square)

  // Its height in the picture is the middle of the layer for its bags, counting down from the top.
  claim in_side_view(first).y == a.bags * layer_depth + layer_depth / 2

  // East is to the right in both, and north is up the map and toward the horizon.
  claim if a.square.column < b.square.column {
    on_map(first).x < on_map(second).x and in_side_view(first).x < in_side_view(second).x
  }

  claim if a.square.row < b.square.row {
    on_map(first).y > on_map(second).y and on_ground(first).y > on_ground(second).y
  }
}
