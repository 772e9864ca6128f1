// A puzzle being flown. Its parts are kept in one value, so that they can't get out of step.
import ./change { Change, when_to_catch_up }
import ./rules/fleet { Fleet, is_home }
import ./rules/flight { Flight, rest_leads_home }
import ./rules/hint { Hint, hint_for }
import ./rules/logbook { Logbook }
import ./rules/notation { read_tries }
import ./rules/puzzle { Puzzle, has_true_par, stars_earned }
import ./rules/tries { Tries }
import ./rules/unfinished { Unfinished }
import ./trip { Trip }

pub type Attempt {
  pub readonly trip: Trip,
  pub readonly puzzle: Puzzle,
  pub readonly flight: Flight,
  pub readonly hint: Hint?,
  pub readonly before_restart: Flight?,  // What Undo would bring back.
  pub readonly tries: Tries,

  // Whether the flight was helped at the latest drop or chosen try, which is what settles a result.
  pub readonly is_result_helped: Bool,
}
  // The title and the par that are shown are those of the puzzle that the flight started from.
  claim @puzzle == @trip.puzzle()
  claim @flight.winds == @puzzle.winds and @flight.positions[0] == @puzzle.start

  // The tries are of this puzzle and no other, and the present run is always among them.
  claim @tries.winds == @puzzle.winds and @tries.start == @puzzle.start
  claim @tries.has(@flight.givers)

  // A hint is never left over from another position.
  claim if @hint is some(said) {
    said.is_true_of(@flight, @puzzle.par) and not is_home(@flight.now())
  }

  // Undoing a Restart never brings back a flight of another puzzle, and never costs a newer drop.
  claim if @before_restart is some(earlier) {
    earlier.winds == @puzzle.winds
      and earlier.positions[0] == @puzzle.start
      and earlier.drops() > 0
      and @flight.drops() == 0
  }

pub fn Attempt.new(trip: Trip) -> Attempt {
  claim result.trip == trip and result.flight.drops() == 0 and result.hint is none
  claim result.before_restart is none and not result.tries.is_helped and not result.is_result_helped

  puzzle = trip.puzzle()
  flight = Flight(puzzle.winds, puzzle.start)
  tries = Tries(puzzle.winds, puzzle.start)
  Attempt { trip, puzzle, flight, hint: none, before_restart: none, tries, is_result_helped: false }
}

// Returns false if the change is refused. `newer` is the saved tries, if another tab has changed
// them.
pub fn Attempt.make(edit self, change: Change, newer: Str?) -> Bool {
  require if change is :rewind_to(drops) { drops <= @flight.drops() }

  // A drop or a chosen try settles the result, and nothing else does.
  claim @is_result_helped
    == if result and change is :drop(_) | :choose_try(_) {
      @tries.is_helped
    } else {
      old @is_result_helped
    }

  // Another tab's help or Forget counts toward that.
  claim if change is not :ask_for_hint | :forget_tries {
    @tries.is_helped
      == if newer is some(saved) { saved.starts_with("helped") } else { old @tries.is_helped }
  }

  // Catching up never loses the try that was pressed or a hint's help, and never undoes a Forget.
  claim match change {
    :choose_try(givers) => if givers.size > 0 and (old @tries).has(givers) {
      result and @flight.givers == givers
    }
    :ask_for_hint => if @hint is some(:next_drop(_)) { @tries.is_helped }
    :forget_tries => not @tries.is_helped and every run in @tries.runs { run == @flight }
    else => true
  }

  timing = when_to_catch_up(change)
  if timing == :beforehand and newer is some(saved) { @take_up_tries(saved) }
  var is_made = true
  match change {
    :drop(giver) => is_made = @drop(giver)
    :rewind_to(drops) => @rewind_to(drops)
    :restart => @restart()
    :undo_restart => is_made = @undo_restart()
    :choose_try(givers) => is_made = @choose_try(givers)
    :ask_for_hint => @ask_for_hint()
    :forget_tries => @forget_tries()
  }

  if timing == :afterward and newer is some(saved) { @take_up_tries(saved) }
  if is_made and change is :drop(_) | :choose_try(_) { @is_result_helped = @tries.is_helped }
  is_made
}

// Returns false, and changes nothing, if the drop isn't allowed.
fn Attempt.drop(edit self, giver: Int) -> Bool {
  claim result == (old @flight).can_drop(giver)
  claim if result {
    @trip == old @trip and @flight.givers == old @flight.givers + [giver] and @hint is none
  } else {
    identical(self, old self)
  }

  claim @tries.is_with(old @tries, @flight) and @is_result_helped == old @is_result_helped

  if not @flight.drop(giver) { return false }
  @tries.add(@flight)
  @hint = none
  @before_restart = none
  true
}

fn Attempt.rewind_to(edit self, drops: Size) {
  require drops <= @flight.drops()
  claim @trip == old @trip and @flight.givers == (old @flight.givers)[..drops] and @hint is none
  claim identical(@tries, old @tries) and @is_result_helped == old @is_result_helped

  @hint = none
  @flight.rewind_to(drops)
}

// With no drops to take away, it leaves an earlier Restart to be undone.
fn Attempt.restart(edit self) {
  claim @trip == old @trip and @flight.drops() == 0 and @hint is none
  claim @before_restart
    == if old @flight.drops() > 0 { some(old @flight) } else { old @before_restart }
  claim identical(@tries, old @tries) and @is_result_helped == old @is_result_helped

  if @flight.drops() > 0 { @before_restart = @flight }
  @flight.rewind_to(0)
  @hint = none
}

// Returns false, and changes nothing, if there's no Restart to undo.
fn Attempt.undo_restart(edit self) -> Bool {
  claim result == (old @before_restart is not none)
  claim if result {
    @trip == old @trip and old @before_restart == @flight and @hint is none
  } else {
    identical(self, old self)
  }

  claim @tries.is_with(old @tries, @flight) and @is_result_helped == old @is_result_helped

  @flight = @before_restart else return false
  @tries.add(@flight)
  @before_restart = none
  @hint = none
  true
}

// Goes to just after these drops. Returns false, and changes nothing, if no try begins with them.
fn Attempt.choose_try(edit self, givers: [Int]) -> Bool {
  claim result == (givers.size > 0 and (old @tries).has(givers))
  claim if result {
    @trip == old @trip and @flight.givers == givers and @hint is none and @before_restart is none
  } else {
    identical(self, old self)
  }

  claim identical(@tries, old @tries) and @is_result_helped == old @is_result_helped

  if givers.is_empty() { return false }
  var run = @tries.runs.first_where(it => it.givers.starts_with(givers)) else return false
  run.rewind_to(givers.size)
  @flight = run
  @hint = none
  @before_restart = none
  true
}

// Whether the next press of Hint would make the flight helped.
pub fn Attempt.is_hint_priced(self) -> Bool {
  not @tries.is_helped and @hint is some(said) and said is not :no_way_home(_)
}

pub fn Attempt.ask_for_hint(edit self) {
  claim identical(self, Attempt { ..old self, hint: @hint, tries: @tries })
  claim if @flight.status() != :home { @hint == hint_for(@flight, @puzzle.par, old @hint is none) }

  // Just the dead ends that it shows are remembered.
  claim @tries.runs == old @tries.runs
  claim every position: Fleet {
    @tries.hinted.has(position)
      == ((old @tries.hinted).has(position)
        or (@hint is some(:no_way_home(keep)) and @flight.positions[keep + 1..].has(position)))
  }

  // Only a named drop makes the flight helped, and no hint ends that.
  claim @tries.is_helped == (old @tries.is_helped or @hint is some(:next_drop(_)))

  // Nobody pays a price that wasn't shown, or is shown one that they wouldn't pay.
  claim (old self).is_hint_priced() == (@tries.is_helped and not old @tries.is_helped)

  if @flight.status() == :home { return }
  @hint = hint_for(@flight, @puzzle.par, @hint is none)
  if @hint is some(said) { @tries.add_dead_ends(said.dead_ends(@flight)) }
  if @hint is some(:next_drop(_)) { @tries.note_help() }
}

// Keeps only the present run. A hint goes too, since what it showed is forgotten.
pub fn Attempt.forget_tries(edit self) {
  claim identical(self, Attempt { ..old self, hint: none, tries: @tries })
  claim @tries.hinted.is_empty() and every run in @tries.runs { run == @flight }
  claim not @tries.is_helped

  @hint = none
  @tries = Tries(@puzzle.winds, @puzzle.start)
  @tries.add(@flight)
}

// Takes the saved tries in place of its own, since another tab may have added to them or forgotten
// them. What's on the screen is kept as well, but doesn't make the flight helped again.
pub fn Attempt.take_up_tries(edit self, saved: Str) {
  claim identical(self, Attempt { ..old self, tries: @tries })
  claim @tries.is_helped == saved.starts_with("helped")

  var tries = read_tries(@puzzle.winds, @puzzle.start, saved)
  tries.add(@flight)
  if @hint is some(said) { tries.add_dead_ends(said.dead_ends(@flight)) }
  @tries = tries
}

// Enters the result in the logbook, if there is one yet.
pub fn Attempt.enter_in(self, edit logbook: Logbook) {
  spec title = @puzzle.title
  spec drops = @flight.drops()
  spec earned = stars_earned(drops, @puzzle.par, @is_result_helped)
  claim if is_home(@flight.now()) {
    logbook.fewest_drops(@puzzle) == min(drops, (old logbook).fewest_drops(@puzzle) else drops)
      and logbook.stars(@puzzle) == max((old logbook).stars(@puzzle), earned)
  } else {
    identical(logbook, old logbook)
  }

  claim every name: Text {
    name == title or logbook.entry(name) == (old logbook).entry(name)
  }

  if @flight.status() == :home { logbook.record(@puzzle, @flight.drops(), @is_result_helped) }
}

// Keeps the drops so far, unless there are none or the fleet is home.
pub fn Attempt.keep_in(self, edit unfinished: Unfinished) {
  spec title = @puzzle.title
  claim if is_home(@flight.now()) or @flight.drops() == 0 {
    not unfinished.givers.has(title)
  } else {
    unfinished.givers.get(title) == @flight.givers
  }

  claim every name: Text {
    name == title or unfinished.givers.get(name) == (old unfinished.givers).get(name)
  }

  if @flight.status() == :home or @flight.drops() == 0 {
    _ = unfinished.givers.swap_remove(@puzzle.title)
  } else {
    unfinished.givers[@puzzle.title] = @flight.givers
  }
}

// Makes the kept drops again. They may have been edited by hand, so it stops at one that's refused.
pub fn Attempt.resume(trip: Trip, unfinished: Unfinished) -> Attempt {
  spec kept = unfinished.givers.get(trip.puzzle().title) else []
  claim result.trip == trip and result.hint is none and result.before_restart is none
  claim not result.tries.is_helped and not result.is_result_helped
  claim result.flight.givers == kept[..result.flight.drops()]
  claim result.flight.givers == kept or not result.flight.can_drop(kept[result.flight.drops()])

  var attempt = Attempt(trip)
  givers = unfinished.givers.get(attempt.puzzle.title) else return attempt
  for giver in givers {
    if not attempt.drop(giver) { break }
  }

  attempt
}

// Nobody is told that "It can't be done in fewer" and then does it in fewer.
pub proof fn never_beats_par(attempt: Attempt) {
  require has_true_par(attempt.puzzle) and is_home(attempt.flight.now())
  claim attempt.flight.drops() >= attempt.puzzle.par

  rest_leads_home(attempt.flight, 0)
}
