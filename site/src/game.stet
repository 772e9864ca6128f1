// The game in progress, and everything that the player can do to it.
import ./rules/flight { Flight }
import ./rules/tour { tour }
import ./scene/scene { at_rest }

pub var puzzle = tour[0]
pub var flight = Flight(@puzzle.winds, @puzzle.start)

// Both pictures are drawn from this one value.
pub live scene = at_rest(@flight.now())

pub fn drop(giver: Int) { _ = @flight.drop(giver) }

pub fn undo() {
  if @flight.drops() > 0 { @flight.rewind_to(@flight.drops() - 1) }
}

pub fn restart() { @flight.rewind_to(0) }
