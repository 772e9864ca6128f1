// A drop takes no notice of the fields, so most of them here are F5.
import ./tour { bound }

const winds: Winds = [:west, :south, :calm, :east, :north]

test "a caught bag lifts the giver and lowers the catcher, and then everyone drifts" {
  fleet = [bound("C3", 1, "F5"), bound("C3", 2, "F5"), bound("A1", 1, "F5")]
  expect outcome(fleet, 0) == :caught(1)
  expect after_drop(winds, fleet, 0)
    == [bound("C4", 0, "F5"), bound("C2", 3, "F5"), bound("B1", 1, "F5")]
}

test "the highest of the balloons below catches the bag, wherever it is in the list" {
  fleet = [
    bound("C3", 4, "F5"), bound("C3", 0, "F5"), bound("C3", 1, "F5"), bound("C3", 2, "F5"),
    bound("C3", 3, "F5"),
  ]
  expect outcome(fleet, 2) == :caught(3)
}

test "of two level balloons below, the earlier one catches the bag" {
  expect outcome([bound("C3", 1, "F5"), bound("C3", 3, "F5"), bound("C3", 3, "F5")], 0)
    == :caught(1)
}

test "a bag misses balloons that are above, level, or over another square" {
  fleet = [
    bound("C3", 2, "F5"), bound("C3", 1, "F5"), bound("C3", 2, "F5"), bound("C2", 3, "F5"),
    bound("B3", 3, "F5"),
  ]
  expect outcome(fleet, 0) == :lost
  expect after_drop(winds, fleet, 0).map(it => Int(it.bags)) == [1, 1, 2, 3, 3]
}

test "the bag falls before the drift, so a balloon that only arrives below misses it" {
  expect after_drop(winds, [bound("C3", 3, "F5"), bound("D3", 4, "F5")], 0)
    == [bound("C3", 2, "F5"), bound("C3", 4, "F5")]
}

test "a drop is refused with no bag to give, or if it would ground the catcher" {
  fleet = [bound("C3", 0, "F5"), bound("C3", 3, "F5"), bound("C3", 4, "F5")]
  expect outcome(fleet, 0) == :no_bags
  expect outcome(fleet, 1) == :would_ground(2)
  expect [-1, 0, 1, 2, 3].filter(giver => can_drop(fleet, giver)) == [2]
}

test "the fleet is home only when every balloon is over its field, at any height" {
  expect is_home([bound("C3", 0, "C3"), bound("C3", 4, "C3")])
  expect not is_home([bound("C3", 0, "C3"), bound("C4", 4, "C3")])
}
