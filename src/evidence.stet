// What the sensors say about a move or a position.
import ./grid { Grid }
import ./moves { Move, is_sound }
import ./position { Position }
import ./recording { Change, Recording }
import ./squares { Square, Squares, a_part_overlaps }
import ./steps { Step }

// Whether the occupied squares show that this move has been made. Captured pieces may be cleared
// later, except by a capture that ends where it began, which has nothing else to tell it from a
// piece that was straightened.
pub fn shows_made(board: Squares, move: Move) -> Bool {
  if move.from != move.to { return board.has(move.to) and not board.has(move.from) }
  board.has(move.to) and move.is_capture() and move.captured.intersection(board).is_empty()
}

pub proof fn a_move_changes_the_board(before: Position, board: Squares, move: Move) {
  require is_sound(before, move) and shows_made(board, move)
  claim board != before.occupied()

  spec opponents = before.pieces_of(before.to_move.opponent())
  prove before.occupied().has(move.from)
  a_part_overlaps(move.captured, opponents, before.occupied())
}

// Whether the piece, and all that it captured, are back where they were before this move.
pub fn shows_undone(board: Squares, move: Move) -> Bool {
  is_back = board.has(move.from) and (move.to == move.from or not board.has(move.to))
  is_back and move.captured.difference(board).is_empty()
}

// Whether this is a multiple capture, and the piece was set down at each of its stops in turn since
// it left its square. `changes` are those between the last move's landing and this one's.
pub fn is_traced(grid: Grid, changes: [Change], move: Move) -> Bool {
  if move.stops.is_empty() { return false }
  var end = changes.size, next = move.to
  for stop in reverse move.stops {
    at = changes[..end].find_last_where(change => change.places_on(stop)) else return false
    if was_put_back(grid, changes[at + 1..end], move.from, stop, next) { return false }
    (end, next) = (at, stop)
  }

  not changes[end].board.has(move.from)
}

// Whether the piece went back to `home` between two stops, and didn't just slide across it.
fn was_put_back(grid: Grid, leg: [Change], home: Square, stop: Square, next: Square) -> Bool {
  leg.any(change => change.places_on(home))
    and leg.any(
      change => change.action is :place and not grid.is_between(stop, change.square, next)
    )
}

// Returns where the lifts begin that run up to the change `end`, which is `end` if there are none.
pub fn start_of_lifts(recording: Recording, end: Int) -> Int {
  recording.changes[..end].find_last_where(change => change.action is :place).map(at => at + 1)
    else 0
}

// Pieces that are lifted until none is left, from the change `first` to the recording's end. Unless
// a pause sets them apart, the first few may belong to the last move.
pub data Packing { first: Int, follows_a_pause: Bool }

const pause_before_packing = 5s

pub fn find_packing(recording: Recording) -> Packing? {
  (changes, end) = (recording.changes, recording.changes.size)
  if not recording.board_before(end).is_empty() { return none }
  first = start_of_lifts(recording, end)
  var packing = Packing { first, follows_a_pause: false }, longest = pause_before_packing
  for at in max(first, 1)..end {
    pause = changes[at].time - changes[at - 1].time
    if pause > longest {
      (packing, longest) = (Packing { first: at, follows_a_pause: true }, pause)
    }
  }

  packing
}

// A position as it should look on the table, where captured pieces may not be cleared yet.
pub data Table { position: Position, uncleared: Squares }

pub fn Table.new(position: Position) -> Table { Table { position, uncleared: Squares.empty() } }

// `board` is the squares that are occupied once the step is taken.
pub fn Table.after(self, step: Step, board: Squares) -> Table {
  position = step.applied_to(@position)
  captured = if step is :legal(move) { move.captured } else { Squares.empty() }
  uncleared = @uncleared.union(captured).intersection(board).difference(position.occupied())
  Table { position, uncleared }
}

// Squares that should have a piece, and are empty.
pub fn Table.missing(self, board: Squares) -> Squares { @position.occupied().difference(board) }

// Squares that should be empty, and aren't.
pub fn Table.strays(self, board: Squares) -> Squares {
  board.difference(@position.occupied()).difference(@uncleared)
}

pub fn Table.mismatches(self, board: Squares) -> Squares { @missing(board).union(@strays(board)) }
