// The valley's squares, and the winds that blow across them.

pub const columns = 6
pub const rows = 5

// Columns count from the west, and rows from the south.
pub type Column = Int where 0 <= it < columns
pub type Row = Int where 0 <= it < rows
pub data Square { column: Column, row: Row }

// A wind is named for where it blows to, and not for where it comes from.
pub table Wind | eastward: Int | northward: Int {
  calm         | 0             | 0
  north        | 0             | 1
  northeast    | 1             | 1
  east         | 1             | 0
  southeast    | 1             | -1
  south        | 0             | -1
  southwest    | -1            | -1
  west         | -1            | 0
  northwest    | -1            | 1
}

// Where a wind carries a balloon in one move. Mountains ring the valley, so they stop whichever
// part of the drift would leave it.
pub fn Square.downwind(self, wind: Wind) -> Square {
  spec column = @column + wind.eastward
  spec row = @row + wind.northward
  claim result.column == if 0 <= column < columns { column } else { @column }
  claim result.row == if 0 <= row < rows { row } else { @row }

  Square {
    column: (@column + wind.eastward).clamp(0, columns - 1),
    row: (@row + wind.northward).clamp(0, rows - 1),
  }
}

const column_letters: List<Text> = ["A", "B", "C", "D", "E", "F"]

pub fn column_letter(column: Column) -> Text { column_letters[column] }

// Squares are named as on a chessboard, from A1 in the southwest to F5 in the northeast.
pub fn Square.name(self) -> Text { "{column_letter(@column)}{@row + 1}" }

pub fn all_squares() -> List<Square> {
  var squares = List<Square>()
  for row in 0..rows {
    for column in 0..columns { squares.push(Square { column, row }) }
  }

  squares
}

pub fn square_named(name: Str) -> Square {
  all_squares().first_where(square => square.name() == name) else panic("no square is {name}")
}
