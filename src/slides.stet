// Follows a piece that's sensed on the squares that it crosses.
import ./evidence { end_of_straightening }
import ./grid { Grid }
import ./moves { Move }
import ./position { Position }
import ./recording { Change, Recording }
import ./squares { Square, Squares }

// A piece that has just been set down on `square`, and stands there after the change `at`.
pub data Touchdown {
  at: Int,
  square: Square,
  others: Squares,  // Where the other pieces are.
  left: Square?,    // A square that was emptied just before it arrived, or just after.
  arrived_first: Bool,
}

pub fn Touchdown.after(recording: Recording, at: Int) -> Touchdown? {
  recent = recording.changes[..=at].last_items(3)
  [.., previous, change] = recent else return none

  // A piece that's only put back was followed from when it was first set down.
  if recent.count(other => other.square == change.square) == 3 { return none }

  arrived_first = change.action is :lift
  (arrival, other) = if arrived_first { (previous, change) } else { (change, previous) }
  if arrival.action is :lift or not change.board.has(arrival.square) { return none }
  Touchdown {
    at,
    square: arrival.square,
    others: change.board.removing(arrival.square),
    left: if other.action is :lift { other.square } else { none },
    arrived_first,
  }
}

// Whether this could be the piece that makes the move. One that arrived before the mover left may
// be the piece that the move captures.
pub fn Touchdown.could_make(self, move: Move) -> Bool {
  if @arrived_first { return move.from == @left and not move.captured.has(@square) }
  not @others.has(move.from)
}

// If the piece came from the move's first square, and was set down on the way, returns the change
// that began that. Between its steps, pieces may only be straightened, or cleared if it takes them.
pub fn Touchdown.start_of_slide(self, grid: Grid, recording: Recording, move: Move) -> Int? {
  if @left == @square { return none }
  (changes, captured) = (recording.changes, move.captured)
  var square = @square, last = @at, start: Int? = none

  // Each step is two changes. They're followed back past `move.from`, in case it was only crossed.
  loop {
    first = changes[..last].find_last_where(change => not captured.has(change.square)) else break
    (a, b) = (changes[first], changes[last])
    if a.action is :lift and b.places_on(square) {
      square = a.square
    } else if a.places_on(square) and b.action is :lift {
      if not is_overlap(grid, changes[..first], move, b.square, square) { break }
      square = b.square
    } else if not (a.action is :lift and b.places_on(a.square)) {
      break
    }

    if square == move.from and start is none { start = first }
    last = changes[..first].find_last_where(
      change => change.action is :place or not captured.has(change.square)
    ) else break
  }

  placements = changes[(try start)..=@at].count(change => change.action is :place)
  if square == move.from and placements > 1 { start } else { none }
}

// Whether the move's piece could be sensed on `to` before it leaves `from`, after these changes. In
// a capture, the pieces that are missing could be what arrives instead.
fn is_overlap(grid: Grid, earlier: [Change], move: Move, from: Square, to: Square) -> Bool {
  if not move.is_capture() { return not grid.line(from, to).is_empty() }
  grid.are_neighbors(from, to)
    and not (earlier.last() is some(change) and move.captured.has(change.square))
}

// Whether the piece is still standing here when the opponent's next move lands. It came from
// `from`, by a move that leaves the position `after`.
pub fn Touchdown.stands_until_reply(
  self,
  grid: Grid,
  recording: Recording,
  from: Square,
  after: Position,
) -> Bool {
  var in_place = @others.union(after.occupied()), at = @at + 1
  while recording.changes.get(at)?.board is some(board) {
    in_place = in_place.intersection(board.union(after.occupied()))
    lifted = after.pieces_of(after.to_move).difference(board)
    arrived = board.difference(in_place)
    if arrived.is_empty() {
      at += 1
    } else if not board.has(@square) {
      break
    } else if lifted.is_empty() {
      // If a square that it seemed to leave is filled again, it was another piece that came here.
      if arrived.has(from) or (@left is some(left) and arrived.has(left)) { break }
      at += 1
    } else if @slides_on(grid, recording.changes[at..], lifted) {
      break
    } else {
      at = next_step(grid, recording, after, at, arrived) else return true
    }
  }

  false
}

// Whether these changes begin with this piece sliding on, sensed on two squares at once, while the
// `lifted` pieces are only held up and then put back.
fn Touchdown.slides_on(self, grid: Grid, changes: [Change], lifted: Squares) -> Bool {
  [arrival, next, ..] = changes else return false
  if next.square != @square or not grid.are_neighbors(@square, arrival.square) { return false }
  line = grid.line(@square, arrival.square)
  elsewhere = changes[2..].first_where(change => not line.has(change.square)) else return false
  lifted.has(elsewhere.square)
}

// If a reply to the position `before`, which is on `arrived` after the change `at`, is slid on or
// taken back before anything else is played, returns the change that sets its piece down again.
fn next_step(
  grid: Grid,
  recording: Recording,
  before: Position,
  at: Int,
  arrived: Squares,
) -> Int? {
  (board, later) = (recording.changes[at].board, recording.changes[at + 1..])
  gap = try later.find_where(change => change.action is :place and not board.has(change.square))
  placed = later[gap]
  waiting = before.pieces_of(before.to_move.opponent()).intersection(board)
  is_same_piece = if waiting.difference(placed.board).is_empty() {
    later[gap..].first_items(2).any(change => arrived.intersection(change.board).is_empty())
  } else {
    // Either side could be capturing, but only the reply would keep to its line.
    left = arrived.difference(placed.board).list()
    before.pieces_of(before.to_move).difference(board).list().any(from => {
      left.any(square => grid.is_between(from, square, placed.square))
    })
  }

  if is_same_piece { at + 1 + gap } else { none }
}

// A way for a piece to go: each square that it crosses in turn, and the pieces that it takes.
pub data Track { from: Square, squares: List<Square>, stops: List<Square> = [], captured: Squares }

pub fn Track.of(grid: Grid, move: Move) -> Track {
  var squares = List<Square>()
  for stop in move.stops + [move.to] {
    for square in grid.line(squares.last() else move.from, stop) {
      squares.push(square)
      if square == stop { break }
    }
  }

  Track { from: move.from, squares, stops: move.stops, captured: move.captured }
}

pub fn Track.straight(grid: Grid, from: Square, toward: Square) -> Track {
  Track { from, squares: grid.line(from, toward), captured: Squares.empty() }
}

// Whether the piece is on `from` before it gets to `to`.
pub fn Track.leads(self, from: Square, to: Square) -> Bool {
  @squares.find(to) is some(at) and (from == @from or @squares[..at].has(from))
}

// If the piece is moved on along the track, returns the change that leaves it on its last square.
// No other square may change meanwhile, except that its captures are cleared as it reaches them, or
// at one of its stops, and that other pieces are straightened while it's held.
pub fn Track.end_of_slide(self, grid: Grid, recording: Recording, touchdown: Touchdown) -> Int? {
  var reached = try @squares.find(touchdown.square), others = touchdown.others, end: Int? = none
  var straightened = touchdown.at
  for at in touchdown.at + 1..recording.changes.size {
    if at <= straightened { continue }
    (change, standing) = (recording.changes[at], @squares[reached])
    ahead = @squares[reached + 1..]
    if ahead.is_empty() or change.board == recording.board_before(at) { break }
    if others.has(change.square) {
      is_held = recording.board_before(at) == others
      if is_held
          and change.square != ahead[0]
          and end_of_straightening(recording, at) is some(last) {
        straightened = last
        continue
      }

      is_within_reach = @squares[..=reached + 1].has(change.square)
      if not (@captured.has(change.square) and (is_within_reach or @stops.has(standing))) { break }
      others = others.removing(change.square)
      continue
    }

    match change.board.difference(others).list() {
      [] => {}
      [square] if square == standing => {}
      [square] if grid.line(standing, ahead[0]).has(square) => {
        reached += 1 + (ahead.find(square) else break)

        // On the square of a piece that it takes, this may be that piece going back.
        if not @captured.has(square) or reached == @squares.size - 1 { end = at }
      }
      // It may be sensed on the next free square just before it leaves this one.
      [_, _]
        if change.square == ahead.first_where(square => not others.has(square))
          and recording.changes.get(at + 1)?.square == standing => {}
      else => break
    }
  }

  end
}
