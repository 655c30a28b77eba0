// An event's movement and capture rules, as its settings file gives them.
import json { Json }
import ./grid { Grid, Offset }
import ./position { Piece, Position, Side, parse_fen }

// Directions are as the piece's owner sees them.
pub type Direction = diagonally_forward | diagonally_backward | forward | backward | sideways

// A flying piece crosses any number of empty squares, before a jump and after it.
pub type Range = short | flying

pub data Powers { move: List<Direction>, capture: List<Direction>, range: Range }

// Whichever it is, a capture that's begun has to be finished.
pub type Capturing = optional | compulsory | most_pieces

// A captured piece that stays until the end of the move blocks the way, and isn't jumped twice.
pub type Removal = after_the_move | at_once

pub type Crowning =
  | at_end_of_move  // A man that only passes through the far row stays a man.
  | ends_the_move   // A man that reaches the far row stops there.
  | at_once         // A man that reaches the far row captures on as a king.

pub data Rules {
  board: Grid,
  start: Position,
  men: Powers,
  kings: Powers,
  capturing: Capturing,
  captured_pieces_leave: Removal,
  crowning: Crowning,
}

// No rule has a default, since a wrong guess would change which moves are legal.
data SettingsFile is Json {
  board: Grid,
  start: Text,
  men: Powers,
  kings: Powers,
  capturing: Capturing,
  captured_pieces_leave: Removal,
  crowning: Crowning,
}

pub data BadSettings { reason: Text }

pub fn parse_rules(source: [u8]) -> Rules {
  file = json.decode_strict<SettingsFile>(source) catch e { fail BadSettings { reason: "{e}" } }
  SettingsFile { board, start, men, kings, capturing, captured_pieces_leave, crowning } = take file
  position = parse_fen(board, start) else fail BadSettings {
    reason: `"start": must be a position on this board, such as W:W31-50:B1-20`,
  }

  directions = men.move + men.capture + kings.move + kings.capture
  if board.squares is not :every_square and not directions.all(way => way.is_diagonal()) {
    fail BadSettings { reason: "pieces that keep to the dark squares can only go diagonally" }
  }

  Rules { board, start: position, men, kings, capturing, captured_pieces_leave, crowning }
}

fn Direction.is_diagonal(self) -> Bool { self is :diagonally_forward | :diagonally_backward }

pub fn Rules.powers_of(self, piece: Piece) -> read Powers {
  if piece.is_king { @kings } else { @men }
}

pub fn Rules.far_row(self, side: Side) -> Int {
  if side is :white { 0 } else { @board.rows - 1 }
}

// Returns each step that these directions allow, once.
pub fn offsets(directions: [Direction], side: Side) -> List<Offset> {
  ahead = if side is :white { -1 } else { 1 }
  var steps = List<Offset>()
  for direction in directions {
    (rows, sideways): (Int, List<Int>) = match direction {
      :diagonally_forward => (ahead, [-1, 1])
      :diagonally_backward => (-ahead, [-1, 1])
      :forward => (ahead, [0])
      :backward => (-ahead, [0])
      :sideways => (0, [-1, 1])
    }

    for columns in sideways { steps.push_unique(Offset { rows, columns }) }
  }

  steps
}
