// The legal moves in a position.
import ./grid { Offset }
import ./position { Piece, Position }
import ./rules { Rules, offsets }
import ./squares { Square, Squares }

pub data Move {
  from: Square,
  stops: List<Square>,  // Where a multiple capture touches down on its way.
  to: Square,
  captured: Squares,
  piece: Piece,  // As it is after the move, so perhaps newly crowned.
}

pub fn Move.is_capture(self) -> Bool { not @captured.is_empty() }

// As in "32-28", or "28x19x10" with every square that a capture lands on.
pub fn Move.notation(self) -> Text {
  path = [@from] + @stops + [@to]
  path.map(square => "{square}").join(if @is_capture() { "x" } else { "-" })
}

pub fn Move.applied_to(self, before: Position) -> Position {
  var after = before
  after.remove(@captured.adding(@from))
  after.put(@to, @piece)
  after.to_move = @piece.side.opponent()
  after
}

// Two routes are two moves, even if they capture the same pieces.
pub fn legal_moves(rules: Rules, position: Position) -> List<Move> {
  var captures = List<Move>(), quiet = List<Move>()
  for from in position.pieces_of(position.to_move).list() {
    piece = position.piece_on(from) else panic("a side's pieces are on the board")
    standing = Move { from, stops: [], to: from, captured: Squares.empty(), piece }
    captures.append(finished_captures(rules, position, standing, none))
    quiet.append(quiet_moves(rules, position, standing))
  }

  most = captures.map(move => move.captured.count()).max() else return quiet
  match rules.capturing {
    :optional => captures + quiet
    :compulsory => captures
    :most_pieces => captures.filter(move => move.captured.count() == most)
  }
}

fn quiet_moves(rules: Rules, position: Position, standing: Move) -> List<Move> {
  powers = rules.powers_of(standing.piece)
  offsets(powers.move, standing.piece.side).flat_map(offset => {
    reach(rules, position.occupied(), standing, standing.from, offset)
      .map(to => crowned(rules, Move { ..standing, to }))
  })
}

// Returns every way to finish the capture by jumping at least once more. `heading` is the direction
// of its last jump.
fn finished_captures(
  rules: Rules,
  position: Position,
  so_far: Move,
  heading: Offset?,
) -> List<Move> {
  var blocked = position.occupied().removing(so_far.from)
  if rules.captured_pieces_leave is :at_once { blocked = blocked.difference(so_far.captured) }
  targets = position.pieces_of(position.to_move.opponent()).difference(so_far.captured)
  stops = if so_far.is_capture() { so_far.stops + [so_far.to] } else { [] }

  var finished = List<Move>()
  for offset in offsets(rules.powers_of(so_far.piece).capture, so_far.piece.side) {
    if heading == offset.opposite() { continue }
    takeoff = run_up(rules, blocked, so_far, offset)
    victim = rules.board.neighbor(takeoff, offset) else continue
    if not targets.has(victim) { continue }

    jumps = reach(rules, blocked, so_far, victim, offset)
      .map(to => Move { ..so_far, stops, to, captured: so_far.captured.adding(victim) })

    // A piece with a choice of landing squares has to choose one that it can capture on from.
    longer = jumps.flat_map(jump => captures_after(rules, position, jump, offset))
    finished.append(
      if longer.is_empty() { jumps.map(jump => crowned(rules, jump)) } else { longer }
    )
  }

  finished
}

fn captures_after(rules: Rules, position: Position, jump: Move, heading: Offset) -> List<Move> {
  match rules.crowning {
    :ends_the_move if crowned(rules, jump).piece != jump.piece => []
    :at_once => finished_captures(rules, position, crowned(rules, jump), heading)
    :at_end_of_move | :ends_the_move => finished_captures(rules, position, jump, heading)
  }
}

// Returns the square that the piece would jump from, if it captured in this direction.
fn run_up(rules: Rules, blocked: Squares, move: Move, offset: Offset) -> Square {
  if rules.powers_of(move.piece).range is :short { return move.to }
  reach(rules, blocked, move, move.to, offset).last() else move.to
}

// Returns the empty squares beyond `start` that are within the moving piece's range.
fn reach(
  rules: Rules,
  blocked: Squares,
  move: Move,
  start: Square,
  offset: Offset,
) -> List<Square> {
  var squares = List<Square>(), at = start
  loop {
    at = rules.board.neighbor(at, offset) else break
    if blocked.has(at) { break }
    squares.push(at)
    if rules.powers_of(move.piece).range is :short { break }
  }

  squares
}

// Makes the piece a king if the move has brought it to the far row.
pub fn crowned(rules: Rules, take move: Move) -> Move {
  (row, _) = rules.board.locate(move.to)
  if row == rules.far_row(move.piece.side) { move.piece.is_king = true }
  move
}
