// Which balloons really are one above another.
import ../rules/fleet { Balloon, catcher }
import ../rules/valley { Square }

// The squares that have balloons in more than one layer, each listed once.
pub fn stacked_squares(fleet: [Balloon]) -> List<Square> {
  claim every square: Square {
    result.has(square) == any a in fleet {
      any b in fleet {
        a.square == square and b.square == square and a.bags != b.bags
      }
    }
  }

  claim every later in 0..result.size {
    every earlier in 0..later { result[earlier] != result[later] }
  }

  var squares = List<Square>()
  for id, balloon in fleet {
    invariant every i in 0..id { catcher(fleet, i) is none or squares.has(fleet[i].square) }

    if catcher(fleet, id) is not none and not squares.has(balloon.square) {
      squares.push(balloon.square)
    }
  }

  squares
}
