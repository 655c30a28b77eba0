// Later changes don't decide a legal slide whose piece stands until the opponent's move lands. That
// one is settled, and only the guesses that make it go on. This finds such slides.
import ./cursor { Cursor }
import ./evidence { shows_made }
import ./grid { Grid }
import ./guesses { Guess }
import ./moves { Move, legal_moves }
import ./position { Position }
import ./recording { Change, Recording }
import ./slides { Touchdown }
import ./squares { Square, Squares }

// A legal move, and the change that began to slide it.
pub data Slide { move: Move, start: Int }

// Returns the slide that this touchdown finishes, if it should be settled.
pub fn slide_to_settle(cursor: Cursor, guesses: [Guess], touchdown: Touchdown) -> Slide? {
  if cursor.is_in_transit() { return none }
  recording = cursor.recording
  (grid, board) = (cursor.rules.board, cursor.change().board)
  for guess in guesses {
    for move in guess.replies {
      if move.to != touchdown.square or not shows_made(board, move) { continue }
      after = move.applied_to(guess.table.position)
      if not stands_until_reply(touchdown, grid, recording, move.from, after) { continue }
      start = start_of_slide(touchdown, grid, recording, move) else continue
      if is_likeliest_before(guess, guesses, recording, move.from, start)
          and not may_be_opponents(cursor, guesses, touchdown, after) {
        return Slide { move, start }
      }
    }
  }

  none
}

// Whether this guess gave the best account of the board as a piece left `from`, at the change
// `start`. To one that has missed a move, other hands' work can look like a slide.
fn is_likeliest_before(
  guess: Guess,
  guesses: [Guess],
  recording: Recording,
  from: Square,
  start: Int,
) -> Bool {
  // A piece that only got there since the last move is already partway through a slide.
  if not recording.board_before(guess.turn_start).has(from) { return false }

  // What's sensed arriving before the piece has left may be another that was in the air.
  if recording.changes[start].action is :place
      and not guess.table.missing(recording.board_before(start)).is_empty() {
    return false
  }

  // Another guess may need that very change for its last move.
  likeliest = guesses.filter(other => not other.has_moved_since(start)).min_by(other => {
    other.table.strays(recording.board_before(max(start, other.turn_start))).count()
  })

  likeliest?.table == guess.table
}

// Whether the slide may have ended a step earlier, and this be an opponent's piece, which was
// already in the air or is sensed arriving first. What looks like the reply is then something else.
fn may_be_opponents(
  cursor: Cursor,
  guesses: [Guess],
  touchdown: Touchdown,
  after: Position,
) -> Bool {
  (later, to) = (cursor.recording.changes[cursor.at + 1..], touchdown.square)
  next = later.first_where(
    change => change.action is :place and not touchdown.others.has(change.square)
  ) else return false
  lifted = after.pieces_of(after.to_move).difference(later[0].board)
  rivals =
    guesses.flat_map(guess => guess.replies.filter(move => move.to == to and lifted.has(move.from)))

  if rivals.is_empty() { return false }

  // It may be the slid piece going back, if that was only straightened. Against a slide that kept
  // to its line, that takes a reply that isn't legal, and a rival from the next square.
  is_put_back = next.square == touchdown.left
  if is_put_back and cursor.at != cursor.lands_at { return true }
  if legal_moves(cursor.rules, after).any(move => shows_made(next.board, move)) { return false }
  if is_put_back and rivals.any(move => cursor.rules.board.are_neighbors(move.from, to)) {
    return true
  }

  // Or the slid piece was captured, and another of its side is making the move after that.
  rivals.any(move => move.is_capture())
    and not after.pieces_of(after.to_move.opponent()).difference(next.board).is_empty()
}

// If the piece came from the move's first square, and was set down on the way, returns the change
// that began that. Between its steps, pieces may only be straightened, or cleared if it takes them.
fn start_of_slide(touchdown: Touchdown, grid: Grid, recording: Recording, move: Move) -> Int? {
  if touchdown.left == touchdown.square { return none }
  (changes, captured) = (recording.changes, move.captured)
  var square = touchdown.square, last = touchdown.at, start: Int? = none

  // Each step is two changes. They're followed back past `move.from`, in case it was only crossed.
  loop {
    first = changes[..last].find_last_where(change => not captured.has(change.square)) else break
    (a, b) = (changes[first], changes[last])
    if a.action is :lift and b.places_on(square) {
      square = a.square
    } else if a.places_on(square) and b.action is :lift {
      if not is_overlap(grid, changes[..first], move, b.square, square) { break }
      square = b.square
    } else if not (a.action is :lift and b.places_on(a.square)) {
      break
    }

    if square == move.from and start is none { start = first }
    last = changes[..first].find_last_where(
      change => change.action is :place or not captured.has(change.square)
    ) else break
  }

  placements = changes[(try start)..=touchdown.at].count(change => change.action is :place)
  if square == move.from and placements > 1 { start } else { none }
}

// Whether the move's piece could be sensed on `to` before it leaves `from`, after these changes. In
// a capture, the pieces that are missing could be what arrives instead.
fn is_overlap(grid: Grid, earlier: [Change], move: Move, from: Square, to: Square) -> Bool {
  if not move.is_capture() { return not grid.line(from, to).is_empty() }
  grid.are_neighbors(from, to)
    and not (earlier.last() is some(change) and move.captured.has(change.square))
}

// Whether the piece is still on its square when the opponent's next move lands. It came from
// `from`, by a move that leaves the position `after`.
fn stands_until_reply(
  touchdown: Touchdown,
  grid: Grid,
  recording: Recording,
  from: Square,
  after: Position,
) -> Bool {
  var in_place = touchdown.others.union(after.occupied()), at = touchdown.at + 1
  while recording.changes.get(at)?.board is some(board) {
    in_place = in_place.intersection(board.union(after.occupied()))
    lifted = after.pieces_of(after.to_move).difference(board)
    arrived = board.difference(in_place)
    if arrived.is_empty() {
      at += 1
    } else if not board.has(touchdown.square) {
      break
    } else if lifted.is_empty() {
      // If a square that it seemed to leave is filled again, it was another piece that came here.
      if arrived.has(from) or (touchdown.left is some(left) and arrived.has(left)) { break }
      at += 1
    } else if slides_on(touchdown, grid, recording.changes[at..], lifted) {
      break
    } else {
      at = next_step(grid, recording, after, at, arrived) else return true
    }
  }

  false
}

// Whether these changes begin with the piece sliding on, sensed on two squares at once, while the
// `lifted` pieces are only held up and then put back.
fn slides_on(touchdown: Touchdown, grid: Grid, changes: [Change], lifted: Squares) -> Bool {
  [arrival, next, ..] = changes else return false
  if next.square != touchdown.square or not grid.are_neighbors(touchdown.square, arrival.square) {
    return false
  }

  line = grid.line(touchdown.square, arrival.square)
  elsewhere = changes[2..].first_where(change => not line.has(change.square)) else return false
  lifted.has(elsewhere.square)
}

// If a reply to the position `before`, which is on `arrived` after the change `at`, is slid on or
// taken back before anything else is played, returns the change that sets its piece down again.
fn next_step(
  grid: Grid,
  recording: Recording,
  before: Position,
  at: Int,
  arrived: Squares,
) -> Int? {
  (board, later) = (recording.changes[at].board, recording.changes[at + 1..])
  gap = try later.find_where(change => change.action is :place and not board.has(change.square))
  placed = later[gap]
  waiting = before.pieces_of(before.to_move.opponent()).intersection(board)
  is_same_piece = if waiting.difference(placed.board).is_empty() {
    later[gap..].first_items(2).any(change => arrived.intersection(change.board).is_empty())
  } else {
    // Either side could be capturing, but only the reply would keep to its line.
    left = arrived.difference(placed.board).list()
    before.pieces_of(before.to_move).difference(board).list().any(from => {
      left.any(square => grid.is_between(from, square, placed.square))
    })
  }

  if is_same_piece { at + 1 + gap } else { none }
}
