// A move as it plays out: the bag falls, the giver rises, the catcher sinks, and then all drift.
import ../rules/fleet { Fleet, Winds, after_drop, can_drop, catcher, max_bags, max_balloons }
import ../rules/flight { Flight }
import ./projection { Point, Pose, pose_of, pose_over, whole }
import ./scene { FallingBag, Figure, Scene, at_rest, is_barely_nudged }

// A flight's moves are numbered from 1.
pub type Move {
  pub readonly number: Int,
  pub readonly giver: Int,
  pub readonly winds: Winds,
  pub readonly before: Fleet,
  pub readonly after: Fleet,
}
  // The pictures never play or sketch a move that the rules wouldn't make.
  claim can_drop(@before, @giver) and @after == after_drop(@winds, @before, @giver)

pub fn next_move(flight: Flight, giver: Int) -> Move {
  require flight.can_drop(giver)
  claim result.giver == giver and result.winds == flight.winds and result.before == flight.now()

  after = after_drop(flight.winds, flight.now(), giver)
  Move { number: flight.drops() + 1, giver, winds: flight.winds, before: flight.now(), after }
}

pub fn latest_move(flight: Flight) -> Move {
  require flight.drops() > 0
  claim result.before == flight.positions[flight.drops() - 1] and result.after == flight.now()

  number = flight.drops()
  Move {
    number,
    giver: flight.givers[number - 1],
    winds: flight.winds,
    before: flight.positions[number - 1],
    after: flight.now(),
  }
}

// The parts of a move, in milliseconds from its start.
data Span { start: Int, end: Int } where start < end
const fall = Span { start: 0, end: 450 }
const rise = Span { start: 50, end: 600 }
const sink = Span { start: fall.end, end: 700 }
const drift = Span { start: sink.end, end: 1300 }
pub const move_ms = drift.end
pub const fall_seconds = F64(fall.end) / 1000.0

// How far through the span this time is, from 0 to 1.
fn Span.progress(self, ms: Int) -> F64 { F64(ms.clamp(@start, @end) - @start) / F64(@end - @start) }

// A number on its way between two others, which starts and stops gently. It follows the curve
// 3t² - 2t³, worked in whole numbers so that it's exact at both ends.
fn Span.ease(self, ms: Int, from: Int, to: Int) -> Int {
  claim is_between(result, from, to)
  claim if ms <= @start { result == from }
  claim if ms >= @end { result == to }

  (gone, length) = (ms.clamp(@start, @end) - @start, @end - @start)
  (part, all) = (gone * gone * (3 * length - 2 * gone), length * length * length)

  // Factored, what's left of the curve plainly can't be negative.
  prove all - part == (length - gone) * (length - gone) * (length + 2 * gone)
  from + share(to - from, part, all)
}

// That fraction of a distance, to the nearest whole number.
fn share(distance: Int, part: Int, all: Int) -> Int {
  require 0 <= part <= all and all > 0
  claim is_between(result, 0, distance)
  claim if part == 0 { result == 0 }
  claim if part == all { result == distance }

  (2 * distance * part + all).floor_div(2 * all)
}

spec fn is_between(number: Int, a: Int, b: Int) -> Bool { min(a, b) <= number <= max(a, b) }

pub fn Move.scene_at(self, ms: Int) -> Scene {
  claim result.figures.size == @before.size

  // No balloon strays from the stretch between where it was and where it's going.
  claim every i, figure in result.figures {
    (from, to) = (pose_of(@before[i]), pose_of(@after[i]))
    figure.id == i
      and is_between(figure.pose.east, from.east, to.east)
      and is_between(figure.pose.north, from.north, to.north)
      and is_between(figure.pose.up, from.up, to.up)
  }

  claim if @before.size <= max_balloons {
    every figure in result.figures { is_barely_nudged(figure) }
  }

  // Nobody drifts until the bag has landed, so it's seen to fall straight down.
  claim if ms <= fall.end {
    every i, figure in result.figures {
      Pose { ..figure.pose, up: 0 } == pose_over(@before[i].square)
    }
  }

  // The bag is seen to go from the giver to the balloon that gains it, or else to the ground.
  claim if ms < fall.end {
    result.bag is some(bag)
      and bag.from == pose_of(@before[@giver])
      and every i in 0..@before.size {
        if @after[i].bags > @before[i].bags { bag.into == pose_of(@before[i]) }
      }
      and (bag.into is none) == (catcher(@before, @giver) is none)
  }

  // For the whole of the drift, every balloon is at the height for the bags that it's drawn with.
  // One that neither gives nor catches is at that height throughout.
  claim every i, figure in result.figures {
    if ms >= drift.start or @after[i].bags == @before[i].bags {
      figure.bags == @after[i].bags and figure.pose.up == (max_bags - figure.bags) * whole
    }
  }

  // While anyone is between two layers, everyone is still over the square that they started on.
  claim every figure in result.figures {
    if figure.pose.up % whole != 0 {
      every i, other in result.figures {
        Pose { ..other.pose, up: 0 } == pose_over(@before[i].square)
      }
    }
  }

  // It starts and ends exactly where the fleet rests.
  claim if ms <= 0 {
    every i, figure in result.figures { figure.pose == pose_of(@before[i]) }
  }

  claim if ms >= move_ms {
    result.figures == at_rest(@after).figures and result.bag is none
  }

  before = at_rest(@before).figures
  after = at_rest(@after).figures
  Scene {
    figures: List.filled_by(before.size, id => between(before[id], after[id], ms)),
    bag: @bag_at(ms),
  }
}

fn between(from: Figure, to: Figure, ms: Int) -> Figure {
  is_catching = to.bags > from.bags
  climb = if is_catching { sink } else { rise }
  Figure {
    id: from.id,
    pose: Pose {
      east: drift.ease(ms, from.pose.east, to.pose.east),
      north: drift.ease(ms, from.pose.north, to.pose.north),
      up: climb.ease(ms, from.pose.up, to.pose.up),
    },
    bags: if is_catching and ms < fall.end { from.bags } else { to.bags },
    map_nudge: Point {
      x: drift.ease(ms, from.map_nudge.x, to.map_nudge.x),
      y: drift.ease(ms, from.map_nudge.y, to.map_nudge.y),
    },
    side_nudge: drift.ease(ms, from.side_nudge, to.side_nudge),
    crest_nudge: drift.ease(ms, from.crest_nudge, to.crest_nudge),
  }
}

fn Move.bag_at(self, ms: Int) -> FallingBag? {
  if ms >= sink.end { return none }
  FallingBag {
    from: pose_of(@before[@giver]),
    into: catcher(@before, @giver).map(id => pose_of(@before[id])),
    fallen: fall.progress(ms) * fall.progress(ms),
    dust: sink.progress(ms),
  }
}
