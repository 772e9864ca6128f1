// What the browser remembers between visits.
import json { Json }
import storage
import ./attempt { Attempt }
import ./rules/flown { Flown }
import ./rules/logbook { Logbook }
import ./rules/notation { write_tries }
import ./rules/unfinished { Unfinished }
import ./trip { Trip }

live saved = storage.slot("sandbags.logbook", Logbook(), from_text: read_logbook)
live unfinished = storage.slot("sandbags.unfinished", Unfinished {}, from_text: read_unfinished)
live flown = storage.slot("sandbags.flown", Flown {})

fn read_logbook(text: Str) -> Logbook? {
  json.try_decode<Logbook>(text) else Logbook(
    best: try intact_entries<Size>(text, "best"),
    docked: intact_titles(text, "docked") else Set(),
  )
}

fn read_unfinished(text: Str) -> Unfinished? {
  json.try_decode<Unfinished>(text)
    else Unfinished { givers: try intact_entries<List<Int>>(text, "givers") }
}

// One flight's damaged entry doesn't cost the others theirs.
fn intact_entries<T: Json + Owned>(text: Str, field: Str) -> Map<Text, T>? {
  document = json.parse(text) catch _ { return none }
  var intact = Map<Text, T>()
  for entry in try document.at(field).as_object() {
    intact[entry.name] = entry.value.decode<T>() catch _ { continue }
  }

  intact
}

fn intact_titles(text: Str, field: Str) -> Set<Text>? {
  document = json.parse(text) catch _ { return none }
  var intact = Set<Text>()
  for item in try document.at(field).as_list() { intact.add(item.as_text() else continue) }
  intact
}

pub live logbook = @saved.value

// Saves how the attempt stands: its result if it has one, and otherwise its drops so far. Unless it
// has moved, the kept drops are left alone, since they may be another tab's.
pub fn record(attempt: Attempt, has_moved: Bool) {
  if attempt.flight.status() == :home { @saved.change(it => attempt.enter_in(edit it)) }
  if has_moved { @unfinished.change(it => attempt.keep_in(edit it)) }
}

pub fn resume(trip: Trip) -> Attempt {
  var attempt = Attempt.resume(trip, @unfinished.value)
  attempt.take_up_tries(saved_tries(attempt.puzzle.title))
  attempt
}

// Each flight's tries have a key of their own, so a drop rewrites only those, and damage stays
// there.
pub const tries_prefix = "sandbags.tries/"

pub fn saved_tries(title: Str) -> Text { Storage.get(:local, tries_prefix + title) else "" }

// Returns false if the browser wouldn't take them.
pub fn keep_tries(attempt: Attempt) -> Bool {
  title = attempt.puzzle.title
  if attempt.tries.is_empty() { return set_tries(title, none) }

  titles =
    Storage.keys(:local).filter_map(key => key.strip_prefix(tries_prefix).map(it => Text(it)))
  for stale in @flown.change(it => it.note(title, titles)) { _ = set_tries(stale, none) }
  set_tries(title, write_tries(attempt.tries))
}

fn set_tries(title: Str, text: Str?) -> Bool { Storage.set(:local, tries_prefix + title, text) }
