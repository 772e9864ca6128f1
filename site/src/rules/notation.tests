import ./tour { tour }

// On flight 2, Ruby's first drop loses the flight, and Sol's doesn't.
fn reread(text: Str) -> Text { write_tries(read_tries(tour[1].winds, tour[1].start, text)) }

test reread {
  ""              => ""
  ">212 >1!1!"    => ">212 >1!1!"
  ">21x2 >22 >1"  => ">21 >22 >1"
  ">2132 >22"     => ">21 >22"
  ">2122222 >22"  => ">212 >22"
  "212 >22 1"     => ">22"
  ">212é>22\n>1"  => ">212 >22 >1"
  ">2!1!2! >!1!"  => ">212 >1!"
  `{"1":[2,2]}`   => ""
  "helped"        => "helped"
  "helped>21 >1!" => "helped>21 >1!"
  "helped#21 >1!" => "helped>1!"
  "hel#ed>21 >1!" => ">21 >1!"
  ">21helped >1"  => ">21 >1"
}

expect write_givers([1, 0, 3]) == "214" and read_givers("214") == [1, 0, 3]

type Key = Int where 1 <= it <= 4

test "tries read back just as they were written" (runs: List<List<(Key, Bool)>>, is_helped: Bool) {
  (winds, start) = (tour[12].winds, tour[12].start)
  var tries = Tries(winds, start)
  if is_helped { tries.note_help() }
  for drops in runs {
    var run = Flight(winds, start)
    for (key, is_hinted) in drops {
      if run.drop(key - 1) and is_hinted {
        tries.add_dead_ends(without_way_home(winds, [run.now()]))
      }
    }

    tries.add(run)
  }

  again = read_tries(winds, start, write_tries(tries))
  expect again.runs == tries.runs and again.hinted.same_as(tries.hinted)
  expect again.is_helped == is_helped
}
