// What the browser remembers between visits.
import storage
import ./rules/logbook { Logbook }

live saved = storage.slot("sandbags.logbook", Logbook {})

pub live logbook = @saved.value

pub fn record(title: Text, drops: Size) { @saved.change(it => it.record(title, drops)) }
