fn carried(from: Str, wind: Wind) -> Text { square_named(from).downwind(wind).name() }

test "each wind carries a balloon one square its own way" {
  expect Wind.all.map(wind => carried("C3", wind))
    == ["C3", "C4", "D4", "D3", "D2", "C2", "B2", "B3", "B4"]
}

// At the mountains a balloon is held, or slides along them if the wind is at a slant.
test carried {
  "F2", :east      => "F2"
  "F2", :northeast => "F3"
  "F5", :northeast => "F5"
  "A1", :southwest => "A1"
  "B1", :southwest => "A1"
}

test "A1 is in the southwest and F5 in the northeast" {
  expect square_named("A1") == Square { column: 0, row: 0 }
  expect square_named("F5") == Square { column: 5, row: 4 }
}
