// Where the pieces stand and whose turn it is, and how that's written in FEN, as in
// "W:W31-50:B1-20" or "B:WK4,28:B19".
import ./grid { Grid }
import ./squares { Square, Squares }

pub table Side | title: Str | letter: Str {
  white        | "White"    | "W"
  black        | "Black"    | "B"
}

pub fn Side.opponent(self) -> Side {
  if self is :white { :black } else { :white }
}

pub data Piece { side: Side, is_king: Bool }

pub type Position { pub to_move: Side, white: Squares, black: Squares, kings: Squares }

pub fn Position.empty(to_move: Side) -> Position {
  Position { to_move, white: Squares.empty(), black: Squares.empty(), kings: Squares.empty() }
}

pub fn Position.pieces_of(self, side: Side) -> Squares {
  if side is :white { @white } else { @black }
}

pub fn Position.occupied(self) -> Squares { @white.union(@black) }

pub fn Position.piece_on(self, square: Square) -> Piece? {
  if not @occupied().has(square) { return none }
  Piece { side: if @white.has(square) { :white } else { :black }, is_king: @kings.has(square) }
}

pub fn Position.remove(edit self, squares: Squares) {
  claim every square: Square {
    @piece_on(square) == if squares.has(square) { none } else { (old self).piece_on(square) }
  }

  @white = @white.difference(squares)
  @black = @black.difference(squares)
  @kings = @kings.difference(squares)
}

// Replaces any piece that's already there.
pub fn Position.put(edit self, square: Square, piece: Piece) {
  claim every other: Square {
    @piece_on(other) == if other == square { piece } else { (old self).piece_on(other) }
  }

  @remove(Squares.empty().adding(square))
  if piece.side is :white { @white = @white.adding(square) } else { @black = @black.adding(square) }
  if piece.is_king { @kings = @kings.adding(square) }
}

pub fn Position.fen(self) -> Text {
  "{@to_move.letter}:{@piece_list(:white)}:{@piece_list(:black)}"
}

// Three or more men on consecutive squares are written as a range.
fn Position.piece_list(self, side: Side) -> Text {
  men = @pieces_of(side).difference(@kings).list()
  var items = @pieces_of(side).intersection(@kings).list().map(square => "K{square}"), at = 0
  while at < men.size {
    var length = 1
    while men.get(at + length) is some(next) and next == men[at] + length { length += 1 }
    if length < 3 { length = 1 }
    items.push(if length == 1 { "{men[at]}" } else { "{men[at]}-{men[at + length - 1]}" })
    at += length
  }

  "{side.letter}{items.join(",")}"
}

// Returns none if the text isn't FEN, names a square twice, or names one that the board lacks.
pub fn parse_fen(grid: Grid, text: Str) -> Position? {
  [turn, first, second] = text.split(':').list() else return none
  var position = Position.empty(try Side.all.first_where(side => side.letter == turn))
  for side in Side.all {
    list = try (first.strip_prefix(side.letter) else second.strip_prefix(side.letter))
    if list.is_empty() { continue }
    for item in list.split(',') {
      (low, high) = item.trim_prefix("K").cut('-')
      (from, to) = (try grid.parse_square(low), try grid.parse_square(high else low))
      if from > to { return none }
      for square in from..=to {
        if position.occupied().has(square) { return none }
        position.put(square, Piece { side, is_king: item.starts_with("K") })
      }
    }
  }

  position
}

const large_grid = Grid { rows: 16, columns: 16, squares: :every_square }

expect parse_fen(large_grid, "B:BK1-2:W7,8,9,K4,11-12")?.fen() == "B:WK4,7-9,11,12:BK1,K2"
expect parse_fen(large_grid, each("", "W:W1", "X:W1:B2", "W:W1:W2", "W:W1:B1", "W:W3-2:B")) is none
expect parse_fen(large_grid, each("W:W257:B", "W:W1,:B", "W:WKK1:B", "W:W1:B2:B3")) is none

test "a position reads back from its FEN" (to_move: Side, pieces: List<(Square, Piece)>) {
  var position = Position.empty(to_move)
  for (square, piece) in pieces {
    position.put(square, piece)
    expect position.piece_on(square) == piece
  }

  expect parse_fen(large_grid, position.fen()) == position
}
