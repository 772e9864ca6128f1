// What the browser remembers between visits.
import storage
import ./attempt { Attempt }
import ./rules/logbook { Logbook }
import ./rules/unfinished { Unfinished }
import ./trip { Trip }

live saved = storage.slot("sandbags.logbook", Logbook {})
live unfinished = storage.slot("sandbags.unfinished", Unfinished {})

pub live logbook = @saved.value

// Saves how the attempt stands: its result if it has one, and otherwise its drops so far.
pub fn record(attempt: Attempt) {
  if attempt.flight.status() == :home { @saved.change(it => attempt.enter_in(edit it)) }
  @unfinished.change(it => attempt.keep_in(edit it))
}

pub fn resume(trip: Trip) -> Attempt { Attempt.resume(trip, @unfinished.value) }
