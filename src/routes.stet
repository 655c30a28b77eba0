// Which capture routes fit the evidence. The search follows one, and this finds the others.
import ./evidence { is_traced, shows_made }
import ./moves { Move, legal_moves }
import ./position { Position }
import ./recording { Recording }
import ./rules { Rules }
import ./search { Ply, Reading }
import ./squares { Squares }

// Returns the routes that fit the ply at `index`, beginning with the one that the search followed.
pub fn fitting_routes(
  rules: Rules,
  recording: Recording,
  reading: Reading,
  index: Int,
  before: Position,
) -> List<Move> {
  ply = reading.plies[index]
  others = legal_moves(rules, before).filter(route => {
    route != ply.move
      and fits_at_the_time(recording, ply, route)
      and fits_what_followed(rules, recording, reading, index, before, route)
  })

  [ply.move] + others
}

// Only a piece that was set down at every stop of one route rules another route out.
fn fits_at_the_time(recording: Recording, ply: Ply, route: Move) -> Bool {
  has_same_ends(route, ply.move)
    and shows_made(recording.changes[ply.seen].board, route)
    and (is_traced(recording, route, ply.landed) or not is_traced(recording, ply.move, ply.landed))
}

fn has_same_ends(a: Move, b: Move) -> Bool { a.from == b.from and a.to == b.to }

// A route that leaves another position is ruled out if a piece that it spares gets cleared, or if
// the later moves couldn't have been played from there.
fn fits_what_followed(
  rules: Rules,
  recording: Recording,
  reading: Reading,
  index: Int,
  before: Position,
  route: Move,
) -> Bool {
  var followed = reading.plies[index].move.applied_to(before)
  var rivals: List<Position> = [route.applied_to(before)], at = index
  while not rivals.is_empty() and not rivals.has(followed) {
    next = reading.plies.get(at + 1) else {
      board = recording.board_before(reading.stop)
      return rivals.any(rival => spares_only(rival, followed, board))
    }

    // A piece has to be off the board at both moves, or it may only have been straightened.
    board =
      recording.changes[reading.plies[at].seen].board.union(recording.board_before(next.landed))
    rivals.retain(rival => spares_only(rival, followed, board))
    rivals = positions_after(rules, rivals, next.move)
    followed = next.move.applied_to(followed)
    at += 1
  }

  not rivals.is_empty()
}

// Whether the pieces that only the rival has are all on the board.
fn spares_only(rival: Position, followed: Position, board: Squares) -> Bool {
  rival.occupied().difference(followed.occupied()).difference(board).is_empty()
}

// Where each position could go by a move between the same two squares.
fn positions_after(rules: Rules, positions: [Position], like: Move) -> List<Position> {
  var found = Set<Position>()
  for position in positions {
    for move in legal_moves(rules, position) {
      if has_same_ends(move, like) { _ = found.add(move.applied_to(position)) }
    }
  }

  found.keys()
}
