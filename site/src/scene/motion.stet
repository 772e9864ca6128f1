// A move as it plays out: the bag falls, the giver rises, the catcher sinks, and then all drift.
import ../rules/fleet { Fleet, catcher }
import ./projection { Point, Pose, pose_of, whole }
import ./scene { FallingBag, Figure, Scene, at_rest }

// A flight's moves are numbered from 1.
pub data Move { number: Int, giver: Int, before: Fleet, after: Fleet }

// The parts of a move, in milliseconds from its start.
data Span { start: Int, end: Int }
const fall = Span { start: 0, end: 450 }
const rise = Span { start: 50, end: 600 }
const sink = Span { start: fall.end, end: 800 }
const drift = Span { start: 700, end: 1300 }
pub const move_ms = drift.end
pub const fall_seconds = F64(fall.end) / 1000.0

// How far through the span this time is, from 0 to 1.
fn Span.progress(self, ms: Int) -> F64 { F64(ms.clamp(@start, @end) - @start) / F64(@end - @start) }

// A number on its way between two others, which starts and stops gently.
fn Span.ease(self, ms: Int, from: Int, to: Int) -> Int {
  t = @progress(ms)
  from + (F64(to - from) * t * t * (3.0 - 2.0 * t)).round().to_int_clamped(-10 * whole, 10 * whole)
}

pub fn Move.scene_at(self, ms: Int) -> Scene {
  before = at_rest(@before).figures
  after = at_rest(@after).figures
  Scene {
    figures: List.filled_by(before.size, id => between(before[id], after[id], ms)),
    bag: @bag_at(ms),
  }
}

fn between(from: Figure, to: Figure, ms: Int) -> Figure {
  is_catching = to.bags > from.bags
  climb = if is_catching { sink } else { rise }
  Figure {
    id: from.id,
    pose: Pose {
      east: drift.ease(ms, from.pose.east, to.pose.east),
      north: drift.ease(ms, from.pose.north, to.pose.north),
      up: climb.ease(ms, from.pose.up, to.pose.up),
    },
    bags: if is_catching and ms < fall.end { from.bags } else { to.bags },
    map_nudge: Point {
      x: drift.ease(ms, from.map_nudge.x, to.map_nudge.x),
      y: drift.ease(ms, from.map_nudge.y, to.map_nudge.y),
    },
    side_nudge: drift.ease(ms, from.side_nudge, to.side_nudge),
  }
}

fn Move.bag_at(self, ms: Int) -> FallingBag? {
  if ms >= sink.end { return none }
  FallingBag {
    from: pose_of(@before[@giver]),
    into: catcher(@before, @giver).map(id => pose_of(@before[id])),
    fallen: fall.progress(ms) * fall.progress(ms),
    dust: sink.progress(ms),
  }
}
