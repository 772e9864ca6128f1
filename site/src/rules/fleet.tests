import ./valley { square_named }

const winds: Winds = [:west, :south, :calm, :east, :north]

fn at(square: Str, bags: Bags) -> Balloon {
  Balloon { square: square_named(square), bags, field: square_named("C3") }
}

test "a caught bag lifts the giver and lowers the catcher, and then everyone drifts" {
  fleet = [at("C3", 1), at("C3", 2), at("A1", 1)]
  expect outcome(fleet, 0) == :caught(1)
  expect after_drop(winds, fleet, 0) == [at("C4", 0), at("C2", 3), at("B1", 1)]
}

test "the highest of the balloons below catches the bag, wherever it is in the list" {
  fleet = [at("C3", 4), at("C3", 0), at("C3", 1), at("C3", 2), at("C3", 3)]
  expect outcome(fleet, 2) == :caught(3)
}

test "of two level balloons below, the earlier one catches the bag" {
  expect outcome([at("C3", 1), at("C3", 3), at("C3", 3)], 0) == :caught(1)
}

test "a bag misses balloons that are above, level, or over another square" {
  fleet = [at("C3", 2), at("C3", 1), at("C3", 2), at("C2", 3), at("B3", 3)]
  expect outcome(fleet, 0) == :lost
  expect after_drop(winds, fleet, 0).map(it => Int(it.bags)) == [1, 1, 2, 3, 3]
}

test "the bag falls before the drift, so a balloon that only arrives below misses it" {
  expect after_drop(winds, [at("C3", 3), at("D3", 4)], 0) == [at("C3", 2), at("C3", 4)]
}

test "a drop is refused with no bag to give, or if it would ground the catcher" {
  fleet = [at("C3", 0), at("C3", 3), at("C3", 4)]
  expect outcome(fleet, 0) == :no_bags
  expect outcome(fleet, 1) == :would_ground(2)
  expect [-1, 0, 1, 2, 3].filter(giver => can_drop(fleet, giver)) == [2]
}

test "the fleet is home only when every balloon is over its field, at any height" {
  expect is_home([at("C3", 0), at("C3", 4)])
  expect not is_home([at("C3", 0), at("C4", 4)])
}
