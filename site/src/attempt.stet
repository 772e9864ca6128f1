// A puzzle being flown. Its parts are kept in one value, so that they can't get out of step.
import ./rules/flight { Advice, Flight }
import ./rules/puzzle { Puzzle }
import ./trip { Trip }

pub type Attempt {
  pub readonly trip: Trip,
  pub readonly puzzle: Puzzle,
  pub readonly flight: Flight,
  pub readonly hint: Advice?,
}
  // The title and the par that are shown are those of the puzzle that the flight started from.
  claim @puzzle == @trip.puzzle()
  claim @flight.winds == @puzzle.winds and @flight.positions[0] == @puzzle.start

  // A hint is never left over from another position.
  claim @hint is none or (@hint == @flight.advice() and @flight.status() != :home)

pub fn Attempt.new(trip: Trip) -> Attempt {
  claim result.trip == trip and result.flight.drops() == 0 and result.hint is none

  puzzle = trip.puzzle()
  Attempt { trip, puzzle, flight: Flight(puzzle.winds, puzzle.start), hint: none }
}

// Returns false, and changes nothing, if the drop isn't allowed.
pub fn Attempt.drop(edit self, giver: Int) -> Bool {
  claim result == (old @flight).can_drop(giver)
  claim if result {
    @trip == old @trip and @flight.givers == old @flight.givers + [giver] and @hint is none
  } else {
    identical(self, old self)
  }

  if not @flight.drop(giver) { return false }
  @hint = none
  true
}

pub fn Attempt.rewind_to(edit self, drops: Size) {
  require drops <= @flight.drops()
  claim @trip == old @trip and @flight.givers == (old @flight.givers)[..drops] and @hint is none

  @hint = none
  @flight.rewind_to(drops)
}

pub fn Attempt.ask_for_hint(edit self) {
  claim identical(self, Attempt { ..old self, hint: @hint })
  claim if @flight.status() != :home { @hint == @flight.advice() }

  if @flight.status() != :home { @hint = @flight.advice() }
}
