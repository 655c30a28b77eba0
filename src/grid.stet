// The shape of the board. Row 0 is Black's back row, and column 0 is on White's left. The squares
// that are played on are numbered from 1, a row at a time.
import json { Json }
import ./squares { Square }

pub type Length = Int where 3 <= it <= 16

// Which squares are played on: every other one, starting from the corner at White's left or right
// hand, or all of them.
pub type Layout = dark_left | dark_right | every_square

pub data Grid is Json { rows: Length, columns: Length, squares: Layout }

pub data Offset { rows: Int, columns: Int }

pub fn Offset.opposite(self) -> Offset { Offset { rows: -@rows, columns: -@columns } }

// Returns none if that cell is off the board or isn't played on.
pub fn Grid.square_at(self, row: Int, column: Int) -> Square? {
  if not (0 <= row < @rows and 0 <= column < @columns) { return none }
  if @squares is :every_square { return row * @columns + column + 1 }
  if (row + column) % 2 != @dark_parity() { return none }
  (row * @columns + column) / 2 + 1
}

// A cell is dark if its row and column add up to this, modulo 2.
fn Grid.dark_parity(self) -> Int {
  corner_column = if @squares is :dark_left { 0 } else { @columns - 1 }
  (@rows - 1 + corner_column) % 2
}

// Returns the row and the column.
pub fn Grid.locate(self, square: Square) -> (Int, Int) {
  // Of each two cells in reading order, one is dark.
  var cell = if @squares is :every_square { square - 1 } else { (square - 1) * 2 }
  if @square_at(cell / @columns, cell % @columns) is none { cell += 1 }
  (cell / @columns, cell % @columns)
}

pub fn Grid.neighbor(self, square: Square, offset: Offset) -> Square? {
  (row, column) = @locate(square)
  @square_at(row + offset.rows, column + offset.columns)
}

// Returns the squares after `from`, through `toward` and on to the edge of the board. It's empty if
// no row, column or diagonal joins those two.
pub fn Grid.line(self, from: Square, toward: Square) -> List<Square> {
  if from == toward { return [] }
  (start, target) = (@locate(from), @locate(toward))
  offset = Offset { rows: (target.0 - start.0).sign(), columns: (target.1 - start.1).sign() }
  var squares = List<Square>()
  for _ in 0..max(@rows, @columns) {
    squares.push(@neighbor(squares.last() else from, offset) else break)
  }

  if squares.has(toward) { squares } else { [] }
}

pub fn Grid.are_neighbors(self, a: Square, b: Square) -> Bool { @line(a, b).first() == b }

// Whether a piece that goes straight from `from` to `to` passes over `middle`.
pub fn Grid.is_between(self, from: Square, middle: Square, to: Square) -> Bool {
  line = @line(from, to)
  line.find(to) is some(end) and line[..end].has(middle)
}

// Reads a square's number. Returns none unless this board has that square.
pub fn Grid.parse_square(self, text: Str) -> Square? {
  square = try Square.of(try text.parse_digits(10))
  (row, _) = @locate(square)
  if row < @rows { square } else { none }
}

test "the international board" {
  grid = Grid { rows: 10, columns: 10, squares: :dark_left }
  expect grid.locate(1) == (0, 1) and grid.locate(46) == (9, 0)
  expect grid.neighbor(32, Offset { rows: -1, columns: 1 }) == 28
  expect grid.neighbor(36, Offset { rows: -1, columns: -1 }) is none
  expect grid.line(28, 19) == [23, 19, 14, 10, 5]
  expect grid.line(28, each(28, 29, 18, 24)) == []
  expect grid.is_between(28, 19, 10) and not grid.is_between(28, each(28, 10, 5, 24), 10)
  expect grid.are_neighbors(28, 23) and not grid.are_neighbors(28, each(28, 19, 29))
  expect grid.parse_square("50") == 50
  expect grid.parse_square(each("0", "51", "-1", "", "a1")) is none
}

test "squares are numbered in reading order, on a board of any shape" (grid: Grid) {
  var count = 0
  for row in 0..grid.rows {
    for column in 0..grid.columns {
      square = grid.square_at(row, column) else continue
      count += 1
      expect square == count and grid.locate(square) == (row, column)
      expect grid.parse_square("{count}") == square
    }
  }

  expect grid.parse_square("{count + 1}") is none
  corner = if grid.squares is :dark_right { grid.columns - 1 } else { 0 }
  expect grid.square_at(grid.rows - 1, corner) is not none
}
