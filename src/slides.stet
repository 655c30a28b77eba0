// Follows a piece that's sensed on the squares that it crosses.
import ./grid { Grid }
import ./moves { Move }
import ./recording { Recording }
import ./squares { Square, Squares }

// A piece that has just been set down on `square`, and stands there after the change `at`.
pub data Touchdown {
  at: Int,
  square: Square,
  others: Squares,  // Where the other pieces are.
  left: Square?,    // A square that was emptied just before it arrived, or just after.
  arrived_first: Bool,
}

pub fn Touchdown.after(recording: Recording, at: Int) -> Touchdown? {
  recent = recording.changes[..=at].last_items(3)
  [.., previous, change] = recent else return none

  // A piece that's only put back was followed from when it was first set down.
  if recent.count(other => other.square == change.square) == 3 { return none }

  arrived_first = change.action is :lift
  (arrival, other) = if arrived_first { (previous, change) } else { (change, previous) }
  if arrival.action is :lift or not change.board.has(arrival.square) { return none }
  Touchdown {
    at,
    square: arrival.square,
    others: change.board.removing(arrival.square),
    left: if other.action is :lift { other.square } else { none },
    arrived_first,
  }
}

// Whether this could be the piece that makes the move. One that arrived before the mover left may
// be the piece that the move captures.
pub fn Touchdown.could_make(self, move: Move) -> Bool {
  if @arrived_first { return move.from == @left and not move.captured.has(@square) }
  not @others.has(move.from)
}

// A way for a piece to go: each square that it crosses in turn, and the pieces that it takes.
pub data Track { from: Square, squares: List<Square>, captured: Squares }

pub fn Track.of(grid: Grid, move: Move) -> Track {
  var squares = List<Square>()
  for stop in move.stops + [move.to] {
    for square in grid.line(squares.last() else move.from, stop) {
      squares.push(square)
      if square == stop { break }
    }
  }

  Track { from: move.from, squares, captured: move.captured }
}

pub fn Track.straight(grid: Grid, from: Square, toward: Square) -> Track {
  Track { from, squares: grid.line(from, toward), captured: Squares.empty() }
}

// Whether the piece is on `from` before it gets to `to`.
pub fn Track.leads(self, from: Square, to: Square) -> Bool {
  @squares.find(to) is some(at) and (from == @from or @squares[..at].has(from))
}

// If the piece is moved on along the track, returns the change that leaves it on its last square.
// No other square may change meanwhile, except that its captures are cleared as it reaches them.
pub fn Track.end_of_slide(self, grid: Grid, recording: Recording, touchdown: Touchdown) -> Int? {
  var reached = try @squares.find(touchdown.square), others = touchdown.others, end: Int? = none
  for at in touchdown.at + 1..recording.changes.size {
    (change, standing) = (recording.changes[at], @squares[reached])
    ahead = @squares[reached + 1..]
    if ahead.is_empty() or change.board == recording.board_before(at) { break }
    if others.has(change.square) {
      is_within_reach = @squares[..=reached + 1].has(change.square)
      if not (is_within_reach and @captured.has(change.square)) { break }
      others = others.removing(change.square)
      continue
    }

    match change.board.difference(others).list() {
      [] => {}
      [square] if square == standing => {}
      [square] if grid.line(standing, ahead[0]).has(square) => {
        reached += 1 + (ahead.find(square) else break)

        // On the square of a piece that it takes, this may be that piece going back.
        if not @captured.has(square) or reached == @squares.size - 1 { end = at }
      }
      // It may be sensed on the next free square just before it leaves this one.
      [_, _]
        if change.square == ahead.first_where(square => not others.has(square))
          and recording.changes.get(at + 1)?.square == standing => {}
      else => break
    }
  }

  end
}
