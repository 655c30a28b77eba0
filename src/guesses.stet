// One of the search's guesses at the game so far, and what it pays for disagreeing with the board.
import ./costs
import ./evidence { Table, shows_made, shows_undone }
import ./moves { Move, legal_moves }
import ./recording { Change }
import ./rules { Rules }
import ./squares { Squares }
import ./trail { Trail }

pub data Guess {
  table: Table,
  trail: Trail,
  turn_start: Int,  // The next move's piece can't arrive before this change.
  replies: Frozen<List<Move>>,
  at_risk: Squares,  // What the replies could capture, which may be lifted before the move is made.
  was_taken_back: Bool = false,
}

pub fn Guess.new(rules: Rules, table: Table, take trail: Trail) -> Guess {
  replies = legal_moves(rules, table.position)
  var at_risk = Squares.empty()
  for reply in replies { at_risk = at_risk.union(reply.captured) }
  Guess { table, turn_start: trail.turn_start(), trail, replies: Frozen.of(replies), at_risk }
}

// Whether its last move landed after this change.
pub fn Guess.has_moved_since(self, at: Int) -> Bool { @turn_start > at + 1 }

pub fn Guess.uncleared_cost(self, board: Squares) -> Int {
  @table.uncleared.intersection(board).count() * costs.final_uncleared
}

pub fn Guess.final_cost(self, board: Squares) -> Int {
  @table.mismatches(board).count() * costs.final_mismatch + @uncleared_cost(board)
}

// Charges the guess for the board as it is after a change.
pub fn Guess.charge(edit self, board: Squares, is_at_rest: Bool) {
  // While hands are moving, a piece that's missing may be a capture that was cleared early.
  wrong = @table.mismatches(board)
  unexplained = wrong.difference(@at_risk).count()
  @trail.cost += unexplained * costs.mismatch

  // At rest those do count, but as one, since a single move takes them all.
  if is_at_rest {
    @trail.cost += min(wrong.count(), unexplained + 1) * costs.resting_mismatch
  }

  // This isn't fatal, since a reply can brush the piece's old square while it's being straightened.
  if @is_taken_back(board) { @was_taken_back = true }
  if @was_taken_back { @trail.cost += costs.taken_back }
}

// A reply that's capturing the piece can look the same, as it passes over the piece's old square.
pub fn Guess.is_taken_back(self, board: Squares) -> Bool {
  some(:legal(move)) = @trail.last_step() else return false
  shows_undone(board, move)
    and not @replies.any(reply => reply.captured.has(move.to) and not board.has(reply.from))
}

// How many pieces are off the board, other than any that may be captured.
pub fn Guess.in_hand(self, board: Squares) -> Int {
  @table.missing(board).difference(@at_risk).count() - @table.strays(board).count()
}

// Whether a change that seems to put a piece back may well be a landing.
pub fn Guess.may_land_by(self, change: Change) -> Bool {
  @table.uncleared.has(change.square)
    or @replies.any(reply => reply.to == change.square and shows_made(change.board, reply))
}
