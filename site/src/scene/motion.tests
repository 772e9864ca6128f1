import ../rules/tour { bound }

fn move_by(giver: Int) -> Move {
  before: Fleet = [bound("C3", 1, "A1"), bound("C3", 3, "A1"), bound("A1", 2, "A1")]
  next_move(Flight([:west, :south, :northeast, :east, :north], before), giver)
}

test "a move starts where the fleet was, and ends exactly at rest" {
  move = move_by(each(0..3))
  expect move.scene_at(0).figures.map(it => it.pose) == move.before.map(it => pose_of(it))
  expect move.scene_at(move_ms) == at_rest(move.after)
}

test "the catcher holds still, without the bag, until the bag arrives" {
  move = move_by(0)
  expect move.scene_at(fall.end - 1).figures[1] == at_rest(move.before).figures[1]
  expect move.scene_at(fall.end).figures[1].bags == 4
  expect move.scene_at(200).bag?.into == Pose { east: 200, north: 200, up: 100 }
}

test "a bag with nobody below falls to the ground" {
  bag = move_by(2).scene_at(200).bag else panic("no bag is falling")
  expect bag.from == Pose { east: 0, north: 0, up: 200 } and bag.into is none
}

fn distance(a: Pose, b: Pose) -> Int {
  max((a.east - b.east).abs(), max((a.north - b.north).abs(), (a.up - b.up).abs()))
}

test "from one millisecond to the next, no balloon jumps or turns back" {
  move = move_by(each(0..3))
  for ms in 0..move_ms {
    (now, next) = (move.scene_at(ms).figures, move.scene_at(ms + 1).figures)
    for id, balloon in move.after {
      goal = pose_of(balloon)
      expect distance(now[id].pose, next[id].pose) <= 1
      expect distance(next[id].pose, goal) <= distance(now[id].pose, goal)
    }
  }
}

test "a drift starts and stops gently, and is the same in either direction" {
  times = [700, 850, 1000, 1150, 1300]
  expect times.map(ms => drift.ease(ms, 100, 200)) == [100, 116, 150, 184, 200]
  expect times.map(ms => drift.ease(ms, 200, 100)) == [200, 184, 150, 116, 100]
}

// Sol catches the bag, and sinks to the lowest layer, which blows west.
test "the catcher is down in its new layer before that layer's wind carries it" {
  sol = move_by(0).scene_at(750).figures[1].pose
  expect sol.east < 200 and sol.up == 0
}
