// Which flights were flown last. Only their tries are kept, so tries never crowd out the results.
import json { Json }

pub const max_flights = 120

// The puzzles' titles, with the latest at the end.
pub data Flown { titles: List<Text> = [] }
Flown is Json

// Given all the flights that have saved tries, it returns those that there's no room for. One that
// the list has lost track of counts as the oldest.
pub fn Flown.note(edit self, title: Str, saved: [Text]) -> List<Text> {
  claim not result.has(title)
  claim if saved.size < 120 { result.is_empty() }

  others = saved.filter(it => it != title).sorted_by(it => @titles.find(it) else -1)
  excess = max(0, others.size + 1 - max_flights)
  @titles = others[excess..]
  @titles.push(title)
  others[..excess]
}

test "the flights that go are those that were flown longest ago" {
  var flown = Flown {}, saved = List<Text>(), gone = List<Text>()
  for number in List.filled_by(120, i => i) + [0, 2, 120, 121] {
    if not saved.has("{number}") { saved.push("{number}") }
    gone.append(flown.note("{number}", saved.sorted()))
    saved.retain(it => not gone.has(it))
  }

  expect gone == ["1", "3"] and saved.size == 120
}
