import ./flight { Flight }
import ./tour { tour }

fn flown(givers: [Int]) -> Flight {
  var flight = Flight(tour[17].winds, tour[17].start)
  for giver in givers { expect flight.drop(giver) }
  flight
}

fn after_flying(runs: [List<Int>]) -> Tries {
  var tries = Tries(tour[17].winds, tour[17].start)
  for givers in runs { tries.add(flown(givers)) }
  tries
}

fn kept(tries: Tries) -> List<List<Int>> { tries.runs.map(run => run.givers) }

test "a run that's only the beginning of another isn't a try of its own" {
  expect kept(after_flying([[], [1], [1, 0], [1], [2], [1, 2]])) == [[1, 0], [2], [1, 2]]
}

test "flying a whole try again makes it the newest" {
  expect kept(after_flying([[1, 0], [2], [1], [1, 0]])) == [[2], [1, 0]]
}

// Every run of this many drops on flight 18.
pub fn runs_of(drops: Int) -> List<List<Int>> {
  if drops == 0 { return [[]] }
  runs_of(drops - 1).flat_map(run => {
    flight = flown(run)
    [0, 1, 2, 3].filter(giver => flight.can_drop(giver)).map(giver => run + [giver])
  })
}

test "the last 300 tries are kept" {
  runs = runs_of(6)
  count = each(200, 300, 301, 350)
  expect kept(after_flying(runs[..count])) == runs[max(0, count - 300)..count]
}
