// A run of drops from a puzzle's start, with each position, so that any drop can be taken back.
import ./fleet { Fleet, Winds, after_drop, can_drop, is_home }
import ./solver { Route, has_way_home, is_shortest, leads_home, shortest_route }
import ./valley { Square }

pub type Flight {
  pub readonly winds: Winds,
  pub readonly positions: List<Fleet>,
  pub readonly givers: List<Int>,
}
  // Nothing but a drop ever moves the fleet, and no drop is made once it's home.
  claim @positions.size == @givers.size + 1
  claim every i in 0..@givers.size {
    not is_home(@positions[i])
      and can_drop(@positions[i], @givers[i])
      and @positions[i + 1] == after_drop(@winds, @positions[i], @givers[i])
  }

pub fn Flight.new(winds: Winds, start: Fleet) -> Flight {
  claim result.winds == winds and result.positions == [start]

  Flight { winds, positions: [start], givers: [] }
}

pub fn Flight.drops(self) -> Size {
  claim result == @positions.size - 1

  @givers.size
}

pub fn Flight.now(self) -> read Fleet {
  claim @positions.last() == result

  @positions[@drops()]
}

pub fn Flight.can_drop(self, giver: Int) -> Bool { not is_home(@now()) and can_drop(@now(), giver) }

// Returns false, and changes nothing, if the drop isn't allowed.
pub fn Flight.drop(edit self, giver: Int) -> Bool {
  claim result == (not is_home(old @now()) and can_drop(old @now(), giver))
  claim if result {
    @givers == old @givers + [giver]
      and @positions[..@drops()] == old @positions
      and @winds == old @winds
  } else {
    identical(self, old self)
  }

  if not @can_drop(giver) { return false }
  next = after_drop(@winds, @now(), giver)
  @positions.push(next)
  @givers.push(giver)
  true
}

// Goes back to how things stood after this many drops.
pub fn Flight.rewind_to(edit self, drops: Size) {
  require drops <= @drops()
  claim @positions == (old @positions)[..drops + 1] and @givers == (old @givers)[..drops]
  claim @winds == old @winds

  @positions.truncate(drops + 1)
  @givers.truncate(drops)
}

pub type Status = flying | home | stranded

pub fn Flight.status(self) -> Status {
  claim (result == :home) == is_home(@now())
  claim if result == :stranded {
    every balloon in @now() { balloon.bags == 0 }
  }

  claim (result == :flying) == any giver in 0..@now().size { @can_drop(giver) }

  if is_home(@now()) { return :home }
  for giver in 0..@now().size {
    if can_drop(@now(), giver) { return :flying }
  }

  :stranded
}

// A flight that has come home is one of the routes that the solver's claims are about.
pub proof fn rest_leads_home(flight: Flight, from: Size) {
  require is_home(flight.now()) and from <= flight.drops()
  claim leads_home(flight.winds, flight.positions[from], flight.givers[from..])
  decreases flight.drops() - from

  if from < flight.drops() { rest_leads_home(flight, from + 1) }
}

// The squares that a balloon has been over, from its start until now.
pub fn Flight.track(self, balloon: Int) -> List<Square> {
  @positions.map(position => position[balloon].square)
}

// Go back to how things stood after `keep` drops, and then follow the route.
pub data Advice { keep: Size, route: Route }

// The shortest way home from the latest point that has one. It's none if the start had none.
pub fn Flight.advice(self) -> Advice? {
  claim if result is some(advice) {
    advice.keep <= @drops() and is_shortest(@winds, @positions[advice.keep], advice.route)
  }

  // Nobody is told to take back a drop from which the fleet could still have come home.
  claim every i in 0..=@drops() {
    if (result?.keep else -1) < i { not has_way_home(@winds, @positions[i]) }
  }

  for keep in reverse 0..=@drops() {
    if shortest_route(@winds, @positions[keep]) is some(route) { return Advice { keep, route } }
  }

  none
}
