// The legal moves in a position.
import ./grid { Offset }
import ./position { Piece, Position }
import ./rules { Rules, offsets }
import ./squares { Square, Squares, members_of_sets, taking_one_more }

pub data Move {
  from: Square,
  stops: List<Square>,  // Where a multiple capture touches down on its way.
  to: Square,
  captured: Squares,
  piece: Piece,  // As it is after the move, so perhaps newly crowned.
}

pub fn Move.is_capture(self) -> Bool { not @captured.is_empty() }
pub fn Move.has_same_ends(self, other: Move) -> Bool { @from == other.from and @to == other.to }

pub fn Move.applied_to(self, before: Position) -> Position {
  // The piece arrives, its old square and its captures are emptied, and nothing else changes.
  claim every square: Square {
    result.piece_on(square)
      == if square == @to {
        @piece
      } else if square == @from or @captured.has(square) {
        none
      } else {
        before.piece_on(square)
      }
  }

  claim result.to_move != @piece.side

  var after = before
  after.remove(@captured.adding(@from))
  after.put(@to, @piece)
  after.to_move = @piece.side.opponent()
  after
}

// A move starts from one of the mover's pieces, and only captures the opponent's. It lands on a
// square that's empty once those have been picked up.
pub spec fn is_sound(position: Position, move: Move) -> Bool {
  position.pieces_of(position.to_move).has(move.from)
    and move.captured.difference(position.pieces_of(position.to_move.opponent())).is_empty()
    and (move.to == move.from or move.captured.has(move.to) or not position.occupied().has(move.to))
}

// Two routes are two moves, even if they capture the same pieces.
pub fn legal_moves(rules: Rules, position: Position) -> List<Move> {
  claim every move in result { is_sound(position, move) }

  // Where capturing is required, no capture is offered beside a quiet move, nor beside a larger
  // one.
  claim if rules.capturing is not :optional {
    every a in result {
      every b in result { a.is_capture() == b.is_capture() }
    }
  }

  claim if rules.capturing is :most_pieces {
    every a in result {
      every b in result { a.captured.count() == b.captured.count() }
    }
  }

  var captures = List<Move>(), quiet = List<Move>()
  for from in position.pieces_of(position.to_move).list() {
    invariant every move in captures { is_sound(position, move) and move.is_capture() }
    invariant every move in quiet { is_sound(position, move) and not move.is_capture() }

    piece = position.piece_on(from) else panic("a side's pieces are on the board")
    standing = Move { from, stops: [], to: from, captured: Squares.empty(), piece }
    captures.append(finished_captures(rules, position, standing, none))
    quiet.append(quiet_moves(rules, position, standing))
  }

  most = captures.map(move => move.captured.count()).max() else return quiet
  match rules.capturing {
    :optional => captures + quiet
    :compulsory => captures
    :most_pieces => captures.filter(move => move.captured.count() == most)
  }
}

fn quiet_moves(rules: Rules, position: Position, standing: Move) -> List<Move> {
  claim if is_sound(position, standing) {
    every move in result { is_sound(position, move) }
  }

  claim every move in result { move.captured == standing.captured }

  powers = rules.powers_of(standing.piece)
  offsets(powers.move, standing.piece.side).flat_map(offset => {
    reach(rules, position.occupied(), standing, standing.from, offset)
      .map(to => crowned(rules, Move { ..standing, to }))
  })
}

// Returns every way to finish the capture by jumping at least once more. `heading` is the direction
// of its last jump.
fn finished_captures(
  rules: Rules,
  position: Position,
  so_far: Move,
  heading: Offset?,
) -> List<Move> {
  claim if is_sound(position, so_far) {
    every move in result { is_sound(position, move) }
  }

  claim every move in result { move.is_capture() }
  decreases (targets_of(position, so_far).weight(), 0)

  var finished = List<Move>()
  for offset in offsets(rules.powers_of(so_far.piece).capture, so_far.piece.side) {
    if heading == offset.opposite() { continue }
    jumps = next_jumps(rules, position, so_far, offset)

    // A piece with a choice of landing squares has to choose one that it can capture on from.
    var longer = List<Move>()
    for jump in jumps {
      invariant every move in longer { move.is_capture() }
      invariant if is_sound(position, so_far) {
        every move in longer { is_sound(position, move) }
      }

      longer.append(captures_after(rules, position, jump, offset))
    }

    finished.append(
      if longer.is_empty() { jumps.map(jump => crowned(rules, jump)) } else { longer }
    )
  }

  finished
}

// Returns the capture with one more jump in this direction, for each square that it could land on.
fn next_jumps(rules: Rules, position: Position, so_far: Move, offset: Offset) -> List<Move> {
  claim if is_sound(position, so_far) {
    every jump in result { is_sound(position, jump) }
  }

  claim every jump in result {
    jump.is_capture()
      and targets_of(position, jump).weight() < targets_of(position, so_far).weight()
  }

  others = position.occupied().removing(so_far.from)
  blocked = if rules.captured_pieces_leave is :at_once {
    others.difference(so_far.captured)
  } else {
    others
  }

  victim = rules.board.neighbor(run_up(rules, blocked, so_far, offset), offset) else return []
  if not targets_of(position, so_far).has(victim) { return [] }

  stops = if so_far.is_capture() { so_far.stops + [so_far.to] } else { [] }
  captured = so_far.captured.adding(victim)
  landings = reach(rules, blocked, so_far, victim, offset)
  proof taking_one_more(position.pieces_of(position.to_move.opponent()), so_far.captured, victim)
  prove every to in landings {
    to == so_far.from or captured.has(to) or not position.occupied().has(to)
  } by {
    members_of_sets(position.occupied(), so_far.captured, to, so_far.from)
    members_of_sets(others, so_far.captured, to, victim)
  }

  landings.map(to => Move { ..so_far, stops, to, captured })
}

fn captures_after(rules: Rules, position: Position, jump: Move, heading: Offset) -> List<Move> {
  claim if is_sound(position, jump) {
    every move in result { is_sound(position, move) }
  }

  claim every move in result { move.is_capture() }
  decreases (targets_of(position, jump).weight(), 1)

  match rules.crowning {
    :ends_the_move if crowned(rules, jump).piece != jump.piece => []
    :at_once => finished_captures(rules, position, crowned(rules, jump), heading)
    :at_end_of_move | :ends_the_move => finished_captures(rules, position, jump, heading)
  }
}

// The pieces that the move could still capture.
fn targets_of(position: Position, move: Move) -> Squares {
  position.pieces_of(position.to_move.opponent()).difference(move.captured)
}

// Returns the square that the piece would jump from, if it captured in this direction.
fn run_up(rules: Rules, blocked: Squares, move: Move, offset: Offset) -> Square {
  if rules.powers_of(move.piece).range is :short { return move.to }
  reach(rules, blocked, move, move.to, offset).last() else move.to
}

// Returns the empty squares beyond `start` that are within the moving piece's range.
fn reach(
  rules: Rules,
  blocked: Squares,
  move: Move,
  start: Square,
  offset: Offset,
) -> List<Square> {
  claim every square in result { not blocked.has(square) }

  is_short = rules.powers_of(move.piece).range is :short
  var squares = List<Square>(), at = start
  for _ in 0..if is_short { 1 } else { max(rules.board.rows, rules.board.columns) } {
    at = rules.board.neighbor(at, offset) else break
    if blocked.has(at) { break }
    squares.push(at)
  }

  squares
}

// Makes the piece a king if the move has brought it to the far row.
pub fn crowned(rules: Rules, take move: Move) -> Move {
  claim result == Move { ..old move, piece: result.piece }

  (row, _) = rules.board.locate(move.to)
  if row == rules.far_row(move.piece.side) { move.piece.is_king = true }
  move
}
