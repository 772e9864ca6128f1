// What the browser remembers between visits.
import storage
import ./attempt { Attempt }
import ./rules/logbook { Logbook }

live saved = storage.slot("sandbags.logbook", Logbook {})

pub live logbook = @saved.value

pub fn record(attempt: Attempt) { @saved.change(it => attempt.enter_in(edit it)) }
