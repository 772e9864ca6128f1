// The game in progress, and everything that the player can do to it.
import router
import storage
import ./aim
import ./playback
import ./progress
import ./rules/fleet { catcher }
import ./rules/marks { Marks }
import ./scene/motion { latest_move, next_move }
import ./scene/scene { at_rest }
import ./scene/stacks { stacked_squares }
import ./sound
import ./trip { Trip, is_address_mistyped, trip_in_address }

var attempt = progress.resume(requested_trip())

pub live trip = @attempt.trip
pub live puzzle = @attempt.puzzle
pub live flight = @attempt.flight
pub live is_result_helped = @attempt.is_result_helped

pub live tries = @attempt.tries
pub live marks = Marks(@tries)

// A hint lasts until the flight next changes.
pub live hint = @attempt.hint
pub live is_hint_priced = @attempt.is_hint_priced()

pub live hinted_giver = if @hint is some(:next_drop(route)) { route.first() } else { none }

// Both pictures are drawn from this one value.
pub live scene = match playback.playing {
  some(playing) => playing.move.scene_at(playing.ms)
  none => at_rest(@flight.now())
}

// Stacks are only marked while the fleet rests.
pub live stacks = if playback.playing is none { stacked_squares(@flight.now()) } else { [] }

// The result waits for the pictures, so that the last move is seen first.
pub live has_arrived = @flight.status() == :home and playback.playing is none

// How many moves the pictures show, counting one that's still being played or taken back.
pub live moves_shown = playback.playing?.move.number else @flight.drops()

// The move that the aimed balloon would make, for the pictures to sketch.
pub live preview = if aim.giver is some(giver) and playback.playing is none and @flight.can_drop(giver) {
  some(next_move(@flight, giver))
} else {
  none
}

// An address that names no puzzle opens the tour where the player left off.
fn requested_trip() -> Trip {
  trip_in_address() else Trip.tour((progress.logbook.first_unflown() else 0) + 1)
}

// The address is put right at once, so this remembers until the player next does something.
pub var was_address_mistyped = false

task follow_address {
  restart on router.url

  requested = requested_trip()
  if requested != @trip { open(requested) }
  if is_address_mistyped() { @was_address_mistyped = true }
  if trip_in_address() is none { router.replace(requested.address()) }
}

pub fn choose(chosen: Trip) {
  if chosen != @trip { router.push(chosen.address()) }
}

fn open(requested: Trip) {
  playback.stop()
  @attempt = progress.resume(requested)
  @givers_noted = @flight.givers
  @tries_seen = saved_tries()
  @are_tries_saved = true
  @was_address_mistyped = false
}

// This tab's drops when it opened the flight, or last changed them.
var givers_noted = @flight.givers

// This follows everything that may change the flight's drops.
fn note_change() {
  progress.record(@attempt, has_moved: @flight.givers != @givers_noted)
  @givers_noted = @flight.givers
  add_to_saved_tries()
  @was_address_mistyped = false
}

fn saved_tries() -> Text { progress.saved_tries(@attempt.puzzle.title) }

// What was saved when this tab last looked. Any difference is another tab's doing.
var tries_seen = saved_tries()
live other_tabs = storage.watch(progress.tries_prefix, on.outside_change: catch_up())

fn catch_up() {
  saved = saved_tries()
  if saved != @tries_seen { @attempt.take_up_tries(saved) }
  @tries_seen = saved
}

// A tab that was asleep may not have heard of another's tries, so it looks before it writes.
fn add_to_saved_tries() {
  catch_up()
  save_tries()
}

pub var are_tries_saved = true

fn save_tries() {
  @are_tries_saved = progress.keep_tries(@attempt)
  @tries_seen = saved_tries()
}

// A button that's removed doesn't hear the pointer or the focus leave it.
task forget_removed_aim {
  run while aim.giver is some(giver) and (@has_arrived or giver >= @flight.now().size)

  aim.clear()
}

pub fn drop(giver: Int) {
  // This drop may settle the result, and another tab's help or Forget counts toward that.
  catch_up()
  if not @attempt.drop(giver) { return }
  note_change()
  move = latest_move(@flight)
  playback.play_forward(move)
  sound.falling_bag(catcher(move.before, giver) is not none)
}

task celebrate {
  run while @has_arrived

  sound.fanfare()
}

pub live can_undo = @flight.drops() > 0 or @attempt.before_restart is not none

pub fn undo() {
  if @attempt.undo_restart() {
    note_change()
    return
  }

  if @flight.drops() == 0 { return }
  move = latest_move(@flight)
  @attempt.rewind_to(@flight.drops() - 1)
  note_change()
  playback.play_backward(move)
}

pub fn restart() {
  playback.stop()
  @attempt.restart()
  note_change()
}

pub fn go_back_to(drops: Size) {
  playback.stop()
  @attempt.rewind_to(drops)
  note_change()
}

pub fn choose_try(givers: [Int]) {
  if not @attempt.choose(givers) { return }

  // Catching up first could lose the try that was pressed. Choosing it again afterward settles any
  // result by what other tabs have done.
  catch_up()
  _ = @attempt.choose(givers)
  playback.stop()
  note_change()
}

pub fn forget_tries() {
  @attempt.forget_tries()
  save_tries()
}

pub fn ask_for_hint() {
  // Catching up afterward would take the saved tries in place of this hint's help.
  catch_up()
  @attempt.ask_for_hint()
  save_tries()
  @was_address_mistyped = false
}

// A double click is over sooner than this, so it can't pay a price that its first half showed.
const time_to_see_price = 500ms
var is_price_seen = false

task wait_for_price_to_be_seen {
  restart on @is_hint_priced

  @is_price_seen = false
  if not @is_hint_priced { return }
  await sleep(time_to_see_price)
  @is_price_seen = true
}

pub fn click_or_tap_hint() {
  // A Forget that this tab slept through brings the price back, and that has to be seen too.
  catch_up()
  if @is_price_seen or not @is_hint_priced { ask_for_hint() }
}
