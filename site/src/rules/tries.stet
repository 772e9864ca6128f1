// What the player has seen of one puzzle: each run of drops, and what hints gave away.
import ./fleet { Fleet, Winds }
import ./flight { Flight }
import ./solver { has_way_home }

pub const max_tries = 300

pub type Tries {
  pub readonly winds: Winds,
  pub readonly start: Fleet,
  pub readonly runs: List<Flight>,  // The oldest is first, and none is the beginning of another.
  pub readonly hinted: Set<Fleet>,
  pub readonly is_helped: Bool,  // Whether Hint has named a drop.
}
  claim every run in @runs { run.winds == @winds and run.positions[0] == @start }
  claim every position in @hinted { not has_way_home(@winds, position) }
  claim @runs.size <= max_tries

pub fn Tries.new(winds: Winds, start: Fleet) -> Tries {
  claim result.winds == winds and result.start == start
  claim result.runs.is_empty() and result.hinted.is_empty() and not result.is_helped

  Tries { winds, start, runs: [], hinted: Set(), is_helped: false }
}

// Whether some try begins with these drops.
pub fn Tries.has(self, givers: [Int]) -> Bool {
  givers.is_empty() or @runs.any(run => run.givers.starts_with(givers))
}

// These are the earlier tries and the flight. No try is made up, and none is lost, but for the
// oldest when a new one finds no room.
pub spec fn Tries.is_with(self, earlier: Tries, flight: Flight) -> Bool {
  is_crowded_out = earlier.runs.size == 300 and not earlier.has(flight.givers)
  @has(flight.givers)
    and identical(@hinted, earlier.hinted)
    and @is_helped == earlier.is_helped
    and (every run in @runs { run == flight or earlier.runs.has(run) })
    and every age, run in earlier.runs { @has(run.givers) or (age == 0 and is_crowded_out) }
}

pub fn Tries.add(edit self, flight: Flight) {
  proved require flight.winds == @winds and flight.positions[0] == @start
  claim identical(self, Tries { ..old self, runs: @runs })
  claim @is_with(old self, flight)

  if flight.drops() == 0 { return }
  if @runs.any(run => run.drops() > flight.drops() and run.givers.starts_with(flight.givers)) {
    return
  }

  @runs.retain(run => not flight.givers.starts_with(run.givers))
  if @runs.size == max_tries { @runs.remove(0) }
  @runs.push(flight)
}

pub fn Tries.add_dead_ends(edit self, positions: [Fleet]) {
  proved require every position in positions { not has_way_home(@winds, position) }
  claim identical(self, Tries { ..old self, hinted: @hinted })
  claim every position: Fleet {
    @hinted.has(position) == ((old @hinted).has(position) or positions.has(position))
  }

  @hinted.extend(positions)
}

pub fn Tries.note_help(edit self) {
  claim identical(self, Tries { ..old self, is_helped: true })

  @is_helped = true
}

// Whether there's nothing to save, or to forget.
pub fn Tries.is_empty(self) -> Bool { @runs.is_empty() and not @is_helped }

pub fn Tries.reached(self) -> Set<Fleet> {
  claim every position: Fleet {
    result.has(position) == (position == @start or any run in @runs { run.positions.has(position) })
  }

  var reached = Set.of([@start])
  for run in @runs { reached.extend(run.positions) }
  reached
}
