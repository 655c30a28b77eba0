// Follows a piece that's sensed on the squares that it crosses.
import ./costs
import ./grid { Grid }
import ./guesses { Guess }
import ./moves { Move }
import ./recording { Recording }
import ./squares { Square, Squares }
import ./straightening { end_of_straightening }

// A piece that has just been set down on `square`, and stands there after the change `at`.
pub data Touchdown {
  at: Int,
  square: Square,
  others: Squares,  // Where the other pieces are.
  left: Square?,    // A square that was emptied just before it arrived, or just after.
  arrived_first: Bool,
}

pub fn Touchdown.after(recording: Recording, at: Int) -> Touchdown? {
  recent = recording.changes[..=at].last_items(3)
  [.., previous, change] = recent else return none

  // A piece that's only put back was followed from when it was first set down.
  if recent.count(other => other.square == change.square) == 3 { return none }

  arrived_first = change.action is :lift
  (arrival, other) = if arrived_first { (previous, change) } else { (change, previous) }
  if arrival.action is :lift or not change.board.has(arrival.square) { return none }
  Touchdown {
    at,
    square: arrival.square,
    others: change.board.removing(arrival.square),
    left: if other.action is :lift { other.square } else { none },
    arrived_first,
  }
}

// Whether this could be the piece that makes the move. One that arrived before the mover left may
// be the piece that the move captures.
pub fn Touchdown.could_make(self, move: Move) -> Bool {
  if @arrived_first { return move.from == @left and not move.captured.has(@square) }
  not @others.has(move.from)
}

// If the piece is then slid on, returns the change that finishes the slide.
pub fn Touchdown.slide_landing(self, grid: Grid, recording: Recording, guesses: [Guess]) -> Int? {
  var tracks = @possible_tracks(grid, guesses)

  // Where no move leads, a piece can still be slid, to take a move back or to play an illegal one.
  before = recording.board_before(@at - 1)
  if @left is some(from)
      and not tracks.any(track => track.leads(from, @square))
      and guesses.first_where(guess => guess.table.strays(before).is_empty()) is some(best)
      and best.table.missing(before).is_empty() {
    tracks.push(Track.straight(grid, from, @square))
  }

  tracks.filter_map(track => track.landing(grid, recording, self)).max()
}

// Returns the moves that the piece could be making. It asks the cheapest guess that accounts for
// the piece, and any within a move's cost of that, since a stale one would see slides in other
// hands' work. An irregularity can be cheapest while a move is under way, so it looks past those.
fn Touchdown.possible_tracks(self, grid: Grid, guesses: [Guess]) -> List<Track> {
  var tracks = List<Track>(), least: Int? = none
  for guess in guesses {
    if least is some(cost) and guess.trail.cost > cost + costs.move { break }

    // A guess that has more strays than the cheapest has missed a move.
    strays = guess.table.strays(@others)
    if not strays.difference(guesses[0].table.strays(@others)).is_empty() { continue }
    found = guess.replies
      .filter(move => @could_make(move))
      .map(move => Track.of(grid, move))
      .filter(track => track.squares.has(@square))
    accounts_for_it = not found.is_empty() or guess.table.position.occupied().has(@square)
    tracks.append(found)
    is_irregular = guess.trail.last_step() is some(:irregular(_))
    if accounts_for_it and not is_irregular and least is none { least = guess.trail.cost }
  }

  tracks
}

// A way for a piece to go: each square that it crosses in turn, and the pieces that it takes.
pub data Track { from: Square, squares: List<Square>, stops: List<Square> = [], captured: Squares }

pub fn Track.of(grid: Grid, move: Move) -> Track {
  var squares = List<Square>()
  for stop in move.stops + [move.to] {
    for square in grid.line(squares.last() else move.from, stop) {
      squares.push(square)
      if square == stop { break }
    }
  }

  Track { from: move.from, squares, stops: move.stops, captured: move.captured }
}

fn Track.straight(grid: Grid, from: Square, toward: Square) -> Track {
  Track { from, squares: grid.line(from, toward), captured: Squares.empty() }
}

// Whether the piece is on `from` before it gets to `to`.
fn Track.leads(self, from: Square, to: Square) -> Bool {
  @squares.find(to) is some(at) and (from == @from or @squares[..at].has(from))
}

// If the piece is moved on along the track, returns the change that leaves it on its last square.
// No other square may change meanwhile, except that its captures are cleared as it reaches them, or
// at one of its stops, and that other pieces are straightened while it's held.
fn Track.landing(self, grid: Grid, recording: Recording, touchdown: Touchdown) -> Int? {
  var reached = try @squares.find(touchdown.square), others = touchdown.others, landing: Int? = none
  var straightening_end = 0
  for at in touchdown.at + 1..recording.changes.size {
    if at < straightening_end { continue }
    (change, standing) = (recording.changes[at], @squares[reached])
    ahead = @squares[reached + 1..]
    if ahead.is_empty() or change.board == recording.board_before(at) { break }
    if others.has(change.square) {
      is_held = recording.board_before(at) == others
      if is_held
          and change.square != ahead[0]
          and end_of_straightening(recording, at) is some(end) {
        straightening_end = end
        continue
      }

      is_within_reach = @squares[..=reached + 1].has(change.square)
      if not (@captured.has(change.square) and (is_within_reach or @stops.has(standing))) { break }
      others = others.removing(change.square)
      continue
    }

    match change.board.difference(others).list() {
      [] => {}
      [square] if square == standing => {}
      [square] if grid.line(standing, ahead[0]).has(square) => {
        reached += 1 + (ahead.find(square) else break)

        // On the square of a piece that it takes, this may be that piece going back.
        if not @captured.has(square) or reached == @squares.size - 1 { landing = at }
      }
      // It may be sensed on the next free square just before it leaves this one.
      [_, _]
        if change.square == ahead.first_where(square => not others.has(square))
          and recording.changes.get(at + 1)?.square == standing => {}
      else => break
    }
  }

  landing
}
