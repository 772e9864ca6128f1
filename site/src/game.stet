// The game as the views see it: what there is to show, and what the player can do.
import ./address
import ./aim
import ./change { Change }
import ./playback
import ./price
import ./rules/fleet { catcher }
import ./rules/marks { Marks }
import ./scene/motion { latest_move, next_move }
import ./scene/scene { at_rest }
import ./scene/stacks { stacked_squares }
import ./session
import ./sound

pub live trip = session.attempt.trip
pub live puzzle = session.attempt.puzzle
pub live flight = session.attempt.flight
pub live can_undo = @flight.drops() > 0 or session.attempt.before_restart is not none
pub live is_result_helped = session.attempt.is_result_helped

pub live tries = session.attempt.tries
pub live are_tries_saved = session.are_tries_saved
pub live marks = Marks(@tries)

// A hint lasts until the flight next changes.
pub live hint = session.attempt.hint
pub live hinted_giver = if @hint is some(:next_drop(route)) { route.first() } else { none }

// Both pictures are drawn from this one value.
pub live scene = match playback.playing {
  some(playing) => playing.move.scene_at(playing.ms)
  none => at_rest(@flight.now())
}

// Stacks are only outlined while the fleet rests.
pub live stacks = if playback.playing is none { stacked_squares(@flight.now()) } else { [] }

// The result waits for the pictures, so that the last move is seen first.
pub live has_arrived = @flight.status() == :home and playback.playing is none

// How many moves the pictures show, counting one that's still being played or taken back.
pub live moves_shown = playback.playing?.move.number else @flight.drops()

// The move that the aimed balloon would make, for the pictures to sketch.
pub live sketch = if aim.giver is some(giver)
    and playback.playing is none
    and @flight.can_drop(giver) {
  some(next_move(@flight, giver))
} else {
  none
}

// Returns false if the change is refused. Any other but a Forget ends the address's message.
fn make(change: Change) -> Bool {
  if not session.make(change) { return false }
  if change != :forget_tries { address.dismiss_message() }
  true
}

pub fn drop(giver: Int) {
  if not make(:drop(giver)) { return }
  move = latest_move(@flight)
  playback.play_forward(move)
  sound.falling_bag(catcher(move.before, giver) is not none)
}

pub fn undo() {
  if session.attempt.before_restart is not none {
    _ = make(:undo_restart)
  } else if @flight.drops() > 0 {
    move = latest_move(@flight)
    if make(:rewind_to(@flight.drops() - 1)) { playback.play_backward(move) }
  }
}

pub fn restart() {
  if make(:restart) { playback.stop() }
}

pub fn go_back_to(drops: Size) {
  if make(:rewind_to(drops)) { playback.stop() }
}

pub fn choose_try(givers: [Int]) {
  if make(:choose_try(givers)) { playback.stop() }
}

pub fn forget_tries() { _ = make(:forget_tries) }

pub fn ask_for_hint() { _ = make(:ask_for_hint) }

pub fn click_or_tap_hint() {
  if not price.would_surprise() { ask_for_hint() }
}

// A button that's removed doesn't hear the pointer or the focus leave it.
task forget_removed_aim {
  run while aim.giver is some(giver) and (@has_arrived or giver >= @flight.now().size)

  aim.clear()
}

task celebrate {
  run while @has_arrived

  sound.fanfare()
}
