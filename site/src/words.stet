// The sentences that describe the game.
import ./crew { crew }
import ./rules/fleet { Balloon, Winds, catcher, layers, max_bags, outcome }
import ./rules/flight { Flight }
import ./rules/hint { Hint }
import ./rules/marks { Mark }
import ./rules/valley { Square, Wind }

// What would come of this balloon's drop, or why it can't be made.
pub fn forecast(fleet: [Balloon], giver: Int) -> Text {
  match outcome(fleet, giver) {
    :caught(by) => "Drop to {crew(by).title}"
    :lost => "Drop overboard"
    :no_bags => "No bags left"
    :would_ground(catcher) => "Would ground {crew(catcher).title}"
  }
}

pub fn mark(known: Mark) -> Text {
  match known {
    :dead_end => "Dead end"
    :home_in(drops) => "Home in {drops}"
    :tried => "Tried"
  }
}

pub fn whereabouts(balloon: Balloon) -> Text {
  if balloon.is_over_field() { return "Over its field, {balloon.field.name()}" }
  "At {balloon.square.name()}, bound for {balloon.field.name()}"
}

pub fn load(height: Int) -> Text { (max_bags - height).with_noun("bag", "bags") }

pub fn wind(blowing: Wind) -> Text {
  if blowing == :calm { "calm" } else { "to {blowing.name}" }
}

// All that the side view's labels say, for someone who can't see them.
pub fn winds(sky: Winds) -> Text {
  labels = List.filled_by(layers, height => "{load(height)}, {wind(sky[height])}")
  "Winds from the lowest up: {labels.join("; ")}."
}

// The stacks that the side view outlines. If there are any, it starts with a space.
pub fn stacks(fleet: [Balloon], squares: [Square]) -> Text {
  var said = ""
  for square in squares {
    var names = List<Text>()
    for id, balloon in fleet {
      if balloon.square == square { names.push(crew(id).title) }
    }

    said.add(" Stacked over {square.name()}: {names.join(", ")}.")
  }

  said
}

pub fn news(flight: Flight) -> Text {
  if flight.drops() == 0 {
    return "Press a balloon to drop a bag. Bring them all over their own fields at once."
  }

  standing = match flight.status() {
    :flying =>
      "{flight.now().count(it => it.is_over_field())} of {flight.now().size} over their fields."
    :home => "Everyone is over their field!"
    :stranded => "There are no bags left to drop, so undo or restart."
  }

  "{latest_drop(flight)} {standing}"
}

fn latest_drop(flight: Flight) -> Text {
  giver = flight.givers[flight.drops() - 1]
  match catcher(flight.positions[flight.drops() - 1], giver) {
    some(below) => "{crew(below).title} caught {crew(giver).title}'s bag."
    none => "{crew(giver).title}'s bag is gone for good."
  }
}

pub fn hint(said: Hint, drops: Int) -> Text {
  match said {
    :no_way_home(keep) =>
      "There's no way home from here. There was one {in_drops(drops - keep)} ago."
    :par_in_reach => "Par is still in reach."
    :par_lost(keep) => "Home is in reach, but par isn't. It was {in_drops(drops - keep)} ago."
    :next_drop(route) =>
      "Try a drop from {crew(route[0]).title}. Home is {in_drops(route.size)} away."
  }
}

fn in_drops(count: Int) -> Text { count.with_noun("drop", "drops") }
