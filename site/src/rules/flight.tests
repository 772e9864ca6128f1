import ./tour { bound }

// The way home is for the upper balloon to drop twice: once to the other, and once to nobody.
fn pair() -> Flight {
  Flight([:west, :south, :calm, :east, :north], [bound("C3", 2, "D4"), bound("C3", 3, "A3")])
}

fn flown(givers: [Int]) -> Flight {
  var flight = pair()
  for giver in givers {
    if not flight.drop(giver) { panic("the drop was refused") }
  }

  flight
}

test "a flight ends when the fleet is home, and takes no more drops" {
  var flight = flown([0, 0])
  expect flight.status() == :home
  expect not flight.drop(1) and flight.drops() == 2
  expect flight.track(0).map(it => it.name()) == ["C3", "D3", "D4"]
}

test "a fleet with no bags left is stranded" {
  expect flown([1, 1, 1, 0]).status() == :flying
  expect flown([1, 1, 1, 0, 0]).status() == :stranded
}

test "rewinding brings back the bags and the places" {
  var flight = flown([0, 1, 1])
  flight.rewind_to(1)
  expect flight == flown([0])
  flight.rewind_to(0)
  expect flight == pair()
}

test "advice goes on from here if it can, and otherwise goes back no further than it has to" {
  expect flown([0]).advice() == Advice { keep: 1, route: [0] }
  expect flown([0, 1, 1]).advice() == Advice { keep: 1, route: [0] }
  expect flown([1, 1]).advice() == Advice { keep: 0, route: [0, 0] }
}
