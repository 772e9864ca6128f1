// The game in progress, and everything that the player can do to it.
import router
import ./attempt { Attempt }
import ./progress
import ./rules/fleet { catcher }
import ./scene/motion { Move, latest_move, move_ms, next_move }
import ./scene/scene { at_rest }
import ./sound
import ./trip { Trip, trip_in_address }

var attempt = Attempt(requested_trip())

pub live trip = @attempt.trip
pub live puzzle = @attempt.puzzle
pub live flight = @attempt.flight

// A hint lasts until the flight next changes.
pub live hint = @attempt.hint

pub live hinted_giver = if @hint is some(advice) and advice.keep == @flight.drops() {
  advice.route.first()
} else {
  none
}

// A move is made at once, and the pictures then catch up. So cutting one short loses nothing.
data Playback { move: Move, ms: Int }
var playback: Playback? = none

// Both pictures are drawn from this one value.
pub live scene = match @playback {
  some(playing) => playing.move.scene_at(playing.ms)
  none => at_rest(@flight.now())
}

// The result waits for the pictures, so that the last move is seen first.
pub live has_arrived = @flight.status() == :home and @playback is none

// How many moves the pictures show, counting one that's still being played or taken back.
pub live moves_shown = @playback?.move.number else @flight.drops()

// The balloon that the pointer or the keyboard is on.
var aimed: Int? = none

// The move that the aimed balloon would make, for the pictures to sketch.
pub live preview = if @aimed is some(giver) and @playback is none and @flight.can_drop(giver) {
  some(next_move(@flight, giver))
} else {
  none
}

// An address that names no puzzle opens the tour where the player left off.
fn requested_trip() -> Trip {
  trip_in_address() else Trip.tour((progress.logbook.first_unflown() else 0) + 1)
}

task follow_address {
  restart on router.url

  requested = requested_trip()
  if requested != @trip { open(requested) }
  if trip_in_address() is none { router.replace(requested.address()) }
}

pub fn choose(chosen: Trip) {
  if chosen != @trip { router.push(chosen.address()) }
}

fn open(requested: Trip) {
  stop_playing()
  @aimed = none
  @attempt = Attempt(requested)
}

pub fn aim(giver: Int) { @aimed = giver }

// Another balloon may have been aimed at since, as when the pointer and the focus are on two.
pub fn stop_aiming(giver: Int) {
  if @aimed == giver { @aimed = none }
}

pub fn drop(giver: Int) {
  if not @attempt.drop(giver) { return }
  if @flight.status() == :home {
    progress.record(@attempt)

    // The buttons are about to go, and won't hear the pointer leave.
    @aimed = none
  }

  move = latest_move(@flight)
  play(move, :forward)
  sound.falling_bag(catcher(move.before, giver) is not none)
}

task celebrate {
  run while @has_arrived

  sound.fanfare()
}

pub fn undo() {
  if @flight.drops() == 0 { return }
  move = latest_move(@flight)
  go_back_to(@flight.drops() - 1)
  play(move, :backward)
}

pub fn restart() { go_back_to(0) }

pub fn go_back_to(drops: Size) {
  stop_playing()
  @attempt.rewind_to(drops)
}

pub fn ask_for_hint() { @attempt.ask_for_hint() }

table Direction | start_ms: Int | speed: F64 {
  forward       | 0             | 1.0
  backward      | move_ms       | -3.0
}

action play(move: Move, direction: Direction) {
  restart if running

  if Window.matches_media("(prefers-reduced-motion: reduce)") {
    @playback = none
    return
  }

  @playback = Playback { move, ms: direction.start_ms }
  began = await Window.next_frame()
  loop {
    now = await Window.next_frame()
    played = ((now - began) * direction.speed).to_int_clamped(-move_ms, move_ms)
    if played.abs() == move_ms { break }
    @playback = Playback { move, ms: direction.start_ms + played }
  }

  @playback = none
}

fn stop_playing() {
  play.stop()
  @playback = none
}
