// The game's one move: a balloon drops a sandbag, and then the whole fleet drifts.
import ./valley { Square, Wind }

pub const layers = 5
pub const max_bags = layers - 1

// The rules suit any number, but the page has names, keys and room on a square for this many.
pub const max_balloons = 4

pub type Bags = Int where 0 <= it <= max_bags

// The layers of wind count from 0, just above the ground.
pub type Height = Int where 0 <= it < layers

// One wind for each layer, from the lowest up.
pub type Winds = [Wind; layers]

pub data Balloon { square: Square, bags: Bags, field: Square }

// A balloon is known by its place in the list, which never changes.
pub type Fleet = List<Balloon>

// Height isn't stored, so it can't disagree with the bags.
pub fn Balloon.height(self) -> Height {
  claim result + @bags == max_bags

  max_bags - @bags
}

pub fn Balloon.is_over_field(self) -> Bool { @square == @field }

pub fn is_home(fleet: [Balloon]) -> Bool {
  claim result == every balloon in fleet { balloon.square == balloon.field }

  fleet.all(balloon => balloon.is_over_field())
}

fn Balloon.is_directly_below(self, other: Balloon) -> Bool {
  claim result == (@square == other.square and @bags > other.bags)

  @square == other.square and @height() < other.height()
}

// The highest balloon directly below the giver. Of two that are level, it's the earlier one.
pub fn catcher(fleet: [Balloon], giver: Int) -> Int? {
  require 0 <= giver < fleet.size
  claim (result is none) == every other in fleet { not other.is_directly_below(fleet[giver]) }
  claim if result is some(found) {
    0 <= found < fleet.size
      and fleet[found].is_directly_below(fleet[giver])
      and every i in 0..fleet.size {
        if fleet[i].is_directly_below(fleet[giver]) {
          fleet[i].height() < fleet[found].height()
            or (fleet[i].height() == fleet[found].height() and found <= i)
        }
      }
  }

  var highest: Int? = none
  for i, balloon in fleet {
    if not balloon.is_directly_below(fleet[giver]) { continue }
    if highest is some(best) and fleet[best].height() >= balloon.height() { continue }
    highest = i
  }

  highest
}

// What comes of trying to drop a bag. The last two are refusals.
pub type Outcome = caught(by: Int) | lost | no_bags | would_ground(catcher: Int)

pub fn outcome(fleet: [Balloon], giver: Int) -> Outcome {
  require 0 <= giver < fleet.size
  spec has_bag = fleet[giver].bags > 0
  claim match result {
    :caught(by) => has_bag and catcher(fleet, giver) == by and fleet[by].bags < max_bags
    :lost => has_bag and catcher(fleet, giver) is none
    :no_bags => not has_bag
    :would_ground(by) => has_bag and catcher(fleet, giver) == by and fleet[by].bags == max_bags
  }

  if fleet[giver].bags == 0 { return :no_bags }
  below = catcher(fleet, giver) else return :lost
  if fleet[below].bags == max_bags { :would_ground(below) } else { :caught(below) }
}

pub fn can_drop(fleet: [Balloon], giver: Int) -> Bool {
  claim result
    == (0 <= giver < fleet.size
      and fleet[giver].bags > 0
      and (if catcher(fleet, giver) is some(below) { fleet[below].height() > 0 }))

  0 <= giver < fleet.size and outcome(fleet, giver) is :caught(_) | :lost
}

// How far all the bags have left to fall, in layers, if a balloon's bags are thought of as stacked
// down from the top layer. Every move lessens it, which is why no flight goes on for ever.
pub spec fn fall_left(fleet: [Balloon]) -> Int { fleet.sum(it => [0, 4, 7, 9, 10][it.bags]) }

// The fleet after one move.
pub fn after_drop(winds: Winds, fleet: [Balloon], giver: Int) -> Fleet {
  require can_drop(fleet, giver)
  spec below = catcher(fleet, giver)
  claim result.size == fleet.size

  // The giver rises a layer, the catcher sinks a layer, and the rest stay level.
  claim every i in 0..fleet.size {
    result[i].height() - fleet[i].height()
      == if i == giver { 1 } else if below == i { -1 } else { 0 }
  }

  // Every balloon drifts with the wind at its new height, and no field moves.
  claim every i in 0..fleet.size {
    result[i].square == fleet[i].square.downwind(winds[result[i].height()])
      and result[i].field == fleet[i].field
  }

  // No bag comes from nowhere, and only one that nobody catches is lost.
  claim result.sum(it => Int(it.bags))
    == fleet.sum(it => Int(it.bags)) - (if below is none { 1 } else { 0 })

  // A bag never flies sideways or upward.
  claim every i in 0..fleet.size {
    if result[i].bags > fleet[i].bags {
      fleet[i].square == fleet[giver].square and fleet[i].height() < fleet[giver].height()
    }
  }

  claim 0 <= fall_left(result) < fall_left(fleet)

  var next: Fleet = fleet
  next[giver].bags -= 1
  if catcher(fleet, giver) is some(found) { next[found].bags += 1 }
  next.map(it => Balloon { ..it, square: it.square.downwind(winds[it.height()]) })
}

// The buttons tell the player an outcome before the drop, and it never misleads them.
pub proof fn outcome_comes_true(winds: Winds, fleet: [Balloon], giver: Int) {
  require 0 <= giver < fleet.size
  claim (outcome(fleet, giver) is :no_bags | :would_ground(_)) == not can_drop(fleet, giver)

  // The balloon that's named gains a bag, and no other does.
  claim if can_drop(fleet, giver) {
    every i, after in after_drop(winds, fleet, giver) {
      (after.bags > fleet[i].bags) == (outcome(fleet, giver) == :caught(i))
    }
  }
}
