// How the crests that hold the emblems keep out of each other's way in the side view.
import ./projection { Point }

const crest_width = 24
const step = 10

// How far down each crest is moved, given where the envelopes are. Those can be closer than a crest
// is wide, and their crests then go up and down by turns.
pub fn stagger(envelopes: [Point]) -> List<Int> {
  claim result.size == envelopes.size
  claim every down in result { down.abs() <= step }
  claim if are_spaced(envelopes) {
    every i, a in envelopes {
      every j, b in envelopes {
        if are_close(a, b) { (result[i] - result[j]).abs() == 2 * step }
      }
    }
  }

  prove every i, a in envelopes {
    every j, b in envelopes {
      if are_spaced(envelopes) and are_close(a, b) and a.x < b.x {
        count_to_left(envelopes, b) == count_to_left(envelopes, a) + 1
      }
    }
  } by {
    if are_spaced(envelopes) and are_close(a, b) and a.x < b.x {
      take_turns(envelopes, i, j, envelopes.size)
    }
  }

  envelopes.map(it => {
    if not envelopes.any(other => are_close(it, other)) { return 0 }
    if count_to_left(envelopes, it) % 2 == 0 { -step } else { step }
  })
}

fn are_close(a: Point, b: Point) -> Bool { a.y == b.y and 0 < (a.x - b.x).abs() < crest_width }

fn count_to_left(envelopes: [Point], of: Point) -> Int {
  envelopes.count(it => it.y == of.y and it.x < of.x)
}

// There's no room for a third between two that are close.
spec fn are_spaced(envelopes: [Point]) -> Bool {
  every i, a in envelopes {
    every j, b in envelopes { i == j or a.y != b.y or (a.x - b.x).abs() >= crest_width / 2 }
  }
}

proof fn take_turns(envelopes: [Point], left: Int, right: Int, few: Int) {
  require 0 <= left < envelopes.size and 0 <= right < envelopes.size and 0 <= few <= envelopes.size
  require are_spaced(envelopes) and are_close(envelopes[left], envelopes[right])
  require envelopes[left].x < envelopes[right].x
  claim count_to_left(envelopes[..few], envelopes[right])
    == count_to_left(envelopes[..few], envelopes[left]) + Int(left < few)

  if few > 0 { take_turns(envelopes, left, right, few - 1) }
}
