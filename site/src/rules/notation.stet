// A flight's tries as the text that's saved, such as ">212 >1!1!". Each try begins with ">", a
// digit is a drop by the balloon with that key, and "!" says that a hint showed a dead end there.
// Each try can be read without the others, so damage costs only the rest of the one that it's in.
// A helped flight's text begins "helped", which is a whole word so that damage won't spell it.
import ./fleet { Fleet, Winds }
import ./flight { Flight }
import ./solver { Route, without_way_home }
import ./tries { Tries }

const helped = "helped"

fn digit_of(giver: Int) -> Text { "{giver + 1}" }

fn giver_of(digit: u8) -> Int { Int(digit) - Int('1') }

// A run's digits alone, such as "212".
pub fn write_givers(givers: [Int]) -> Text { givers.map(giver => digit_of(giver)).join("") }

pub fn read_givers(digits: Str) -> Route { digits.bytes.map(digit => giver_of(digit)) }

pub fn write_tries(tries: Tries) -> Text {
  claim result.starts_with("helped") == tries.is_helped

  runs = tries.runs.map(run => write_run(run, tries.hinted)).join(" ")
  if tries.is_helped { helped + runs } else { runs }
}

fn write_run(run: Flight, hinted: Set<Fleet>) -> Text {
  claim result.starts_with(">")

  var text = ">"
  for i, giver in run.givers {
    text.add(digit_of(giver))
    if hinted.has(run.positions[i + 1]) { text.add("!") }
  }

  text
}

// The text isn't trusted: each drop is made again, and the solver checks each dead end.
pub fn read_tries(winds: Winds, start: Fleet, text: Str) -> Tries {
  claim result.winds == winds and result.start == start
  claim result.is_helped == text.starts_with("helped")

  var tries = Tries(winds, start), hinted = List<Fleet>()
  for written in text.split('>').list()[1..] {
    var run = Flight(winds, start)
    for letter in written.bytes {
      if letter == '!' { hinted.push(run.now()) } else if not run.drop(giver_of(letter)) { break }
    }

    tries.add(run)
  }

  tries.add_dead_ends(without_way_home(winds, hinted))
  if text.starts_with(helped) { tries.note_help() }
  tries
}
