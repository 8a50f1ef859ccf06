// Where lines run on the map.
import ./grid { Grid, Line, Square }

// Where the line turns, if it can't run straight.
pub fn corner(grid: Grid, line: Line) -> Square? {
  from = grid.places[line.from].square
  to = grid.places[line.to].square
  if from.column == to.column or from.row == to.row { return none }

  level = Square { column: to.column, row: from.row }
  is_taken = grid.places.any(place => place.square == level)
  if is_taken { Square { column: from.column, row: to.row } } else { level }
}

// The squares that the line passes through between its ends.
pub fn way(grid: Grid, line: Line) -> List<Square> {
  from = grid.places[line.from].square
  to = grid.places[line.to].square
  turn = corner(grid, line) else return between(from, to)
  between(from, turn) + [turn] + between(turn, to)
}

fn between(from: Square, to: Square) -> List<Square> {
  require from.column == to.column or from.row == to.row

  var squares = List<Square>()
  for row in min(from.row, to.row) + 1..max(from.row, to.row) {
    squares.push(Square { ..from, row })
  }

  for column in min(from.column, to.column) + 1..max(from.column, to.column) {
    squares.push(Square { ..from, column })
  }

  squares
}
