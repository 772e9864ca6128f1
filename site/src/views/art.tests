import math { tau }

test "an arrow points the way that its wind carries a balloon" (wind: Wind) {
  if wind == :calm { return }
  angle = F64(bearing(wind)) * tau / 360.0
  expect angle.sin().round() == F64(wind.eastward) and angle.cos().round() == F64(wind.northward)
}
