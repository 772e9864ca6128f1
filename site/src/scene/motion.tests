import ../rules/fleet { after_drop }
import ../rules/tour { bound }

fn move_by(giver: Int) -> Move {
  before: Fleet = [bound("C3", 1, "A1"), bound("C3", 3, "A1"), bound("A1", 2, "A1")]
  Move {
    number: 1,
    before,
    after: after_drop([:west, :south, :northeast, :east, :north], before, giver),
    giver,
  }
}

test "a move starts where the fleet was, and ends exactly at rest" {
  move = move_by(each(0..3))
  expect move.scene_at(0).figures.map(it => it.pose) == move.before.map(it => pose_of(it))
  expect move.scene_at(move_ms) == at_rest(move.after)
}

test "the catcher holds still, without the bag, until the bag arrives" {
  move = move_by(0)
  expect move.scene_at(fall.end - 1).figures[1] == at_rest(move.before).figures[1]
  expect move.scene_at(fall.end).figures[1].bags == 4
  expect move.scene_at(200).bag?.into == Pose { east: 200, north: 200, up: 100 }
}

test "a bag with nobody below falls to the ground" {
  bag = move_by(2).scene_at(200).bag else panic("no bag is falling")
  expect bag.from == Pose { east: 0, north: 0, up: 200 } and bag.into is none
}
