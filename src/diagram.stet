// Draws a position, as White sees it.
import ./grid { Grid }
import ./position { Position }
import ./squares { Square }

table symbol(is_white: Bool, is_king: Bool) -> Str {
  true  | false => "w"
  true  | true  => "W"
  false | false => "b"
  false | true  => "B"
}

// Each row begins with the number of its first square.
pub fn diagram(grid: Grid, position: Position) -> List<Text> {
  List.filled_by(grid.rows, row => {
    first = grid.square_at(row, 0) else grid.square_at(row, 1) else panic("a row has squares")
    cells = List.filled_by(grid.columns, column => cell(position, grid.square_at(row, column)))
    "{"{first}".pad_start(3)}  {cells.join(" ").trim_end()}"
  })
}

fn cell(position: Position, square: Square?) -> Text {
  piece = position.piece_on(square else return " ") else return "."
  symbol(piece.side is :white, piece.is_king)
}
