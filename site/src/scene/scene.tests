import ../rules/tour { bound }

test "balloons on one square are nudged apart, and a lone one isn't nudged" (count: u8) {
  crowd = List.filled(2 + Int(count) % 3, bound("C3", 2, "A1"))
  figures = at_rest(crowd + [bound("D3", 2, "A1")]).figures
  expect Set.of(figures.map(it => it.map_nudge)).size == figures.size
  expect Set.of(figures[..crowd.size].map(it => it.side_nudge)).size == crowd.size
  expect figures[crowd.size].map_nudge == Point { x: 0, y: 0 }
  expect figures[crowd.size].side_nudge == 0
}

test "balloons one above the other stay in line in the side view" {
  figures = at_rest([bound("C3", 2, "A1"), bound("C3", 3, "A1")]).figures
  expect figures.all(it => it.side_nudge == 0)
}

test "close crests go up and down by turns, and any other stays in the middle of its envelope" {
  squares: List<Text> = ["A2", "A1", "A2", "A5"]
  figures = at_rest(squares.map(square => bound(square, 2, "F1"))).figures
  expect figures.map(it => it.crest_nudge) == [10, -10, -10, 0]
}
