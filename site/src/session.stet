// The attempt that this tab has open. It's only changed from here, so that every change is saved,
// and none writes over what another tab has saved.
import storage
import ./attempt { Attempt }
import ./change { Change }
import ./progress
import ./trip { Trip, requested_trip }

data Session {
  attempt: Attempt,
  tries_seen: Text,  // As they were saved when this tab last looked.
  are_tries_saved: Bool = true,
}

var session = session_for(requested_trip(progress.logbook))

pub live attempt = @session.attempt
pub live are_tries_saved = @session.are_tries_saved

live other_tabs = storage.watch(progress.tries_prefix, on.outside_change: catch_up())

pub fn open(trip: Trip) { @session = session_for(trip) }

fn session_for(trip: Trip) -> Session {
  resumed = progress.resume(trip)
  Session { tries_seen: progress.saved_tries(resumed.puzzle.title), attempt: resumed }
}

// Makes a change and saves it, or returns false if it's refused. A tab that was asleep may not have
// heard of another's tries, so it looks before it writes.
pub fn make(change: Change) -> Bool {
  givers_before = copy @attempt.flight.givers
  newer = look_for_newer_tries()
  if not @session.attempt.make(change, newer) { return false }

  // A hint or a Forget leaves the flight where it was, with nothing new to record.
  if change is not :ask_for_hint | :forget_tries {
    progress.record(@attempt, has_moved: @attempt.flight.givers != givers_before)
  }

  @session.are_tries_saved = progress.keep_tries(@attempt)
  @session.tries_seen = progress.saved_tries(@attempt.puzzle.title)
  true
}

// Takes up what other tabs have saved. `make` sees to that by itself.
pub fn catch_up() {
  if look_for_newer_tries() is some(saved) { @session.attempt.take_up_tries(saved) }
}

// The saved tries, if another tab has changed them since this one last looked.
fn look_for_newer_tries() -> Text? {
  saved = progress.saved_tries(@attempt.puzzle.title)
  if saved == @session.tries_seen { return none }
  @session.tries_seen = saved
  saved
}
