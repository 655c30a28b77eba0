// A piece can be set down on its last square more than once. The search takes the first time that
// the board shows the move, and this finds the moves that really landed later.
import ./evidence { is_traced, shows_made }
import ./guesses { Guess }
import ./moves { Move, legal_moves }
import ./position { Position }
import ./reading { Ply, Reading }
import ./recording { Change, Recording }
import ./rules { Rules }
import ./slides { Touchdown }
import ./squares { Square, Squares }

// A piece is set down on the `tried` squares, and then where it was, at the change `back`. No other
// square changes meanwhile. `end` is the change after all of that.
type Detour { tried: Squares, back: Int, end: Int }

// Follows the piece that's on `home` before the change `first`.
fn Detour.at(changes: [Change], first: Int, home: Square) -> Detour? {
  var standing = home, tried = Squares.empty()

  // Each step is a lift and a placement, which may be sensed in either order.
  for at in first..changes.size - 1 by 2 {
    (lifted, placed) = if changes[at].action is :lift { (at, at + 1) } else { (at + 1, at) }
    (lift, place) = (changes[lifted], changes[placed])
    if lift.action is :place or lift.square != standing or place.action is :lift { break }
    standing = place.square
    if not changes[at + 1].board.has(standing) { break }
    if standing != home {
      tried = tried.adding(standing)
    } else if not tried.is_empty() {
      return Detour { tried, back: placed, end: at + 2 }
    }
  }

  none
}

// Whether the piece that makes `move` could legally have gone to a square that it tried. Otherwise
// it was only straightened roughly.
fn Detour.is_second_thought(self, move: Move, legal: [Move]) -> Bool {
  legal.any(other => other.from == move.from and @tried.has(other.to))
}

// If a piece has just made a move, and then tries another, returns the change that brings it back.
// The search treats that as one slide.
pub fn second_thought_landing(
  recording: Recording,
  guesses: [Guess],
  touchdown: Touchdown,
) -> Int? {
  detour = try Detour.at(recording.changes, touchdown.at + 1, touchdown.square)
  for guess in guesses {
    // If the piece was there already, it's only a stale guess that has it moving.
    if guess.table.position.occupied().difference(guess.at_risk).has(touchdown.square) { break }
    move = guess.replies.first_where(
      move => move.to == touchdown.square and touchdown.could_make(move)
    ) else continue
    return if detour.is_second_thought(move, guess.replies) { detour.back } else { none }
  }

  none
}

// A ply's position, and the changes up to the next one's landing. Its own begin at `first`.
type Surroundings { rules: read Rules, before: Position, changes: [Change], first: Int }

pub fn correct_landings(rules: Rules, recording: Recording, edit reading: Reading) {
  var before = reading.start
  for index in 0..reading.plies.size {
    first = reading.turn_start(index)
    end = reading.plies.get(index + 1)?.landed else reading.stop
    around = Surroundings { rules, before, changes: recording.changes[..end], first }
    edit ply = reading.plies[index]
    around.land_after_circuit(edit ply)
    around.land_after_second_thoughts(edit ply)
    before = ply.step.applied_to(before)
  }
}

// Straightening can pass for a capture that ends where it began. If the piece goes on to be set
// down at every stop of one, that's the move.
fn Surroundings.land_after_circuit(self, edit ply: Ply) {
  :legal(move) = copy ply.step else return
  if move.from != move.to { return }
  circuits = legal_moves(@rules, @before).filter(route => route.has_same_ends(move))
  var touched = Squares.empty()  // Since the piece was last on its own square.
  for at in @first..@changes.size {
    Change { action, square, .. } = @changes[at]
    if action is :lift { continue }
    touched = touched.adding(square)
    if square != move.to { continue }
    traced = circuits.filter(route => {
      route.stops.last() is some(stop)
        and touched.has(stop)
        and is_traced(@rules.board, @changes[@first..at], route)
    })

    touched = Squares.empty()
    if traced.is_empty() { continue }
    if at > ply.landed {
      after = move.applied_to(@before)
      ply.step = :legal(traced.last_where(route => route.applied_to(@before) == after) else move)
      @land_at(at, edit ply)
    }

    return
  }
}

fn Surroundings.land_after_second_thoughts(self, edit ply: Ply) {
  move = copy (ply.step.move() else return)
  var at = ply.end()

  // A slid piece may be sensed leaving the square before its last only once it has landed.
  crossed = @changes[@first..ply.landed].last_where(change => change.action is :place)?.square
  if crossed != move.to and @changes.get(at) is some(next) and next.square == crossed { at += 1 }

  while Detour.at(@changes, at, move.to) is some(detour) {
    if detour.is_second_thought(move, legal_moves(@rules, @before)) {
      @land_at(detour.back, edit ply)
    }

    at = detour.end
  }
}

// It does nothing unless the board shows the move again from then on.
fn Surroundings.land_at(self, at: Int, edit ply: Ply) {
  if at > ply.seen and ply.step.move() is some(move) {
    wait = @changes[at..].find_where(change => shows_made(change.board, move)) else return
    ply.seen = at + wait
  }

  ply.landed = at
}
