// Opens whichever flight the address names, and says when it names none.
import router
import ./playback
import ./progress
import ./session
import ./trip { Trip, is_address_mistyped, requested_trip, trip_in_address }

// The address is put right at once, so this remembers until the player next does something.
pub var was_mistyped = false

pub fn dismiss_message() { @was_mistyped = false }

pub fn go_to(trip: Trip) {
  if trip != session.attempt.trip { router.push(trip.address()) }
}

task follow_address {
  restart on router.url

  requested = requested_trip(progress.logbook)
  if requested != session.attempt.trip {
    playback.stop()
    session.open(requested)
    dismiss_message()
  }

  if is_address_mistyped() { @was_mistyped = true }
  if trip_in_address() is none { router.replace(requested.address()) }
}
