// Everything that a player can do to an attempt. To add to that, add a case here and its row below,
// say what it does in `Attempt.make`, and have game.stet `make` it. session.stet then saves it.
import ./rules/solver { Route }

pub type Change =
  | drop(giver: Int)
  | rewind_to(drops: Size)
  | restart
  | undo_restart
  | choose_try(givers: Route)
  | ask_for_hint
  | forget_tries

pub type Timing = beforehand | afterward | not_at_all

// When a change catches up with tries that another tab has saved and this one hasn't heard of.
// Catching up replaces this tab's tries and help, all but the run and the hint that are showing.
pub table when_to_catch_up(change: Change) -> Timing {
  // These add to the tries. Catching up afterward would lose a hint's help, or the dead ends of the
  // hint that a drop ends.
  :drop(_) or :ask_for_hint => :beforehand

  // These go somewhere that this tab has been. Catching up beforehand could lose the try that was
  // pressed, or save the run that's being left when another tab has forgotten it.
  :rewind_to(_) or :restart or :undo_restart or :choose_try(_) => :afterward

  // Another tab's tries are meant to go too.
  :forget_tries             => :not_at_all
}
