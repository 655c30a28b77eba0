// Which capture routes fit the evidence. The search follows one, and this finds the others.
import ./evidence { is_traced, shows_made, start_of_lifts }
import ./moves { Move, legal_moves }
import ./position { Position }
import ./reading { Ply, Reading }
import ./recording { Change, Recording }
import ./rules { Rules }
import ./squares { Squares }

// The move that the search chose for the ply at `index`, and what's known around it.
pub data Choice {
  rules: read Rules,
  recording: read Recording,
  reading: read Reading,
  index: Int,
  before: Position,
  move: read Move,
}

// Returns the routes that fit, beginning with the one that the search chose.
pub fn Choice.fitting_routes(self) -> List<Move> {
  require 0 <= @index < @reading.plies.size
  require 0
    <= @reading.plies[@index].landed
    <= @reading.plies[@index].seen
    < @recording.changes.size
  claim result.size > 0 and result[0] == @move

  spec sensed = @reading.on_the_way(@recording, @index)
  claim every route in legal_moves(@rules, @before) {
    if @fits_at_the_time(route, sensed) and @fits_what_followed(route) { result.has(route) }
  }

  // Only routes between the same two squares are shown beside it, and a traced one is never joined
  // by one that isn't.
  claim every route in result {
    (route.from, route.to) == (@move.from, @move.to)
      and (@is_traced(route, sensed) or not @is_traced(@move, sensed))
  }

  // Without a trace of the chosen route, no route that the sensors couldn't tell from it is hidden.
  spec ply = @reading.plies[@index]
  claim if shows_made(@recording.changes[ply.seen].board, @move) and not @is_traced(@move, sensed) {
    every route in legal_moves(@rules, @before) {
      if (route.from, route.to, route.captured, route.piece)
          == (@move.from, @move.to, @move.captured, @move.piece) {
        result.has(route)
      }
    }
  }

  on_the_way = @reading.on_the_way(@recording, @index)
  others = legal_moves(@rules, @before).filter(route => {
    route != @move and @fits_at_the_time(route, on_the_way) and @fits_what_followed(route)
  })

  [@move] + others
}

// Only a piece that was set down at every stop of one route rules another route out.
fn Choice.fits_at_the_time(self, route: Move, on_the_way: [Change]) -> Bool {
  ply = @reading.plies[@index]
  route.has_same_ends(@move)
    and shows_made(@recording.changes[ply.seen].board, route)
    and (@is_traced(route, on_the_way) or not @is_traced(@move, on_the_way))
}

fn Choice.is_traced(self, route: Move, on_the_way: [Change]) -> Bool {
  is_traced(@rules.board, on_the_way, route)
}

// A route that leaves another position is ruled out if a piece that it spares gets cleared, or if
// the later moves couldn't have been played from there.
fn Choice.fits_what_followed(self, route: Move) -> Bool {
  claim if route.applied_to(@before) == @move.applied_to(@before) { result }

  var followed = @move.applied_to(@before), rivals: List<Position> = [route.applied_to(@before)]
  var at = @index
  while not rivals.is_empty() and not rivals.has(followed) {
    next =
      @reading.plies.get(at + 1) else return rivals.any(rival => @fits_the_end(rival, followed))

    // A piece has to be off the board at both moves, or it may only have been straightened.
    board =
      @recording.changes[@reading.plies[at].seen].board.union(@recording.board_before(next.landed))
    rivals.retain(rival => spares_only(rival, followed, board))
    rivals = match next.step {
      :legal(reply) => positions_after(@rules, rivals, reply, @recording.changes[next.seen].board)
      :irregular(irregularity) => rivals
        .filter(rival => irregularity.could_happen_in(rival))
        .map(rival => next.step.applied_to(rival))
    }

    followed = next.step.applied_to(followed)
    at += 1
  }

  not rivals.is_empty()
}

// The rival may have had one more move, which the search took for straightening and clearing.
fn Choice.fits_the_end(self, rival: Position, followed: Position) -> Bool {
  board = @left_standing(followed)
  if spares_only(rival, followed, board) { return true }
  if not spares_only(rival, followed, @recording.changes[@last_ply().seen].board) { return false }

  afterward = @recording.changes[@last_ply().end()..@reading.stop]
  legal_moves(@rules, rival).any(move => {
    shows_made(board, move)
      and spares_only(move.applied_to(rival), followed, board)
      and afterward.any(change => could_land(move, change))
  })
}

fn could_land(move: Move, change: Change) -> Bool {
  change.places_on(move.to) and (move.from == move.to or not change.board.has(move.from))
}

fn Choice.last_ply(self) -> read Ply { @reading.plies[@reading.plies.size - 1] }

// The pieces that hadn't been cleared when the game ended in the position `last`. Once its own
// pieces come off, the lifts just before are packing too, unless they cleared every capture.
fn Choice.left_standing(self, last: Position) -> Squares {
  earliest = @last_ply().seen + 1
  var end = @reading.stop
  while end > earliest and not last.occupied().difference(@recording.board_before(end)).is_empty() {
    end -= 1
  }

  if end < @reading.end and @recording.board_before(end) != last.occupied() {
    end = max(start_of_lifts(@recording, end), earliest)
  }

  @recording.board_before(end).union(@recording.board_before(@reading.stop))
}

// Whether the pieces that only the rival has are all on the board.
fn spares_only(rival: Position, followed: Position, board: Squares) -> Bool {
  rival.occupied().difference(followed.occupied()).difference(board).is_empty()
}

// Where each position could go by a move that looks like this one on `board`. If two pieces were
// lifted and one was set down, either could have moved while the other was cleared.
fn positions_after(
  rules: Rules,
  positions: [Position],
  like: Move,
  board: Squares,
) -> List<Position> {
  var found = Set<Position>()
  for position in positions {
    for move in legal_moves(rules, position) {
      if move.has_same_ends(like) or (move.to == like.to and shows_made(board, move)) {
        _ = found.add(move.applied_to(position))
      }
    }
  }

  found.keys()
}
