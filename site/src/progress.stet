// What the browser remembers between visits.
import storage
import ./attempt { Attempt }
import ./rules/logbook { Logbook }
import ./rules/notation { write_tries }
import ./rules/unfinished { Unfinished }
import ./trip { Trip }

live saved = storage.slot("sandbags.logbook", Logbook {})
live unfinished = storage.slot("sandbags.unfinished", Unfinished {})

pub live logbook = @saved.value

// Saves how the attempt stands: its result if it has one, and otherwise its drops so far.
pub fn record(attempt: Attempt) {
  if attempt.flight.status() == :home { @saved.change(it => attempt.enter_in(edit it)) }
  @unfinished.change(it => attempt.keep_in(edit it))
}

pub fn resume(trip: Trip) -> Attempt {
  var attempt = Attempt.resume(trip, @unfinished.value)
  attempt.take_up_tries(saved_tries(attempt.puzzle.title))
  attempt
}

// Each flight's tries have a key of their own, so a drop rewrites only those, and damage stays there.
pub const tries_prefix = "sandbags.tries/"

pub fn saved_tries(title: Str) -> Text { Storage.get(:local, tries_prefix + title) else "" }

pub fn keep_tries(attempt: Attempt) {
  text = write_tries(attempt.tries)
  _ = Storage.set(:local, tries_prefix + attempt.puzzle.title, if text != "" { some(text) } else { none })
}
