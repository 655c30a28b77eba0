// The ways that a guess could go on at a change, and what each of them costs.
import ./costs
import ./cursor { Cursor }
import ./evidence { Table, is_traced, shows_made }
import ./guesses { Guess }
import ./moves { Move, crowned }
import ./position { Position, Side }
import ./reading { Ply }
import ./rules { Rules }
import ./squares { Square, Squares }
import ./steps { Step }
import ./trail { Trail }

// It only becomes a Guess if it's worth working out the replies.
pub data Branch { table: Table, trail: Trail }

pub fn all_branches(cursor: Cursor, guess: Guess) -> List<Branch> {
  var branches = legal_branches(cursor, guess)
  if retraction(cursor, guess) is some(branch) { branches.push(branch) }
  add_irregular_branches(cursor, guess, edit branches)
  branches
}

pub fn legal_branches(cursor: Cursor, guess: Guess, extra_cost: Int = 0) -> List<Branch> {
  board = cursor.change().board
  var branches = List<Branch>()
  for move in guess.replies {
    if not shows_made(board, move) or cursor.placed_at[move.to] < guess.turn_start { continue }
    cost = cost_of_move(cursor, guess, move) + extra_cost
    branches.push(branch_by(cursor, guess, :legal(move), cursor.landing(move), cost))
  }

  branches
}

// A guess that has given up can begin again, once the pieces are set up.
pub fn new_game(cursor: Cursor, stopped: Trail) -> Branch? {
  start = cursor.rules.start
  if cursor.change().board != start.occupied() { return none }
  Branch { table: Table.new(start), trail: stopped.then(:set_up_again(cursor.at + 1), 0) }
}

fn cost_of_move(cursor: Cursor, guess: Guess, move: Move) -> Int {
  landed = cursor.landing(move)
  var cost = costs.move
  if landed != cursor.placed_at[move.to] { cost += costs.overlap }
  if is_stale_arrival(cursor, guess, move) { cost += costs.stale_arrival }
  if cursor.is_packing()
      and cursor.packing?.follows_a_pause == false
      and not shows_made(cursor.recording.board_before(cursor.at), move) {
    cost -= costs.unpacked_bonus * max(move.captured.count(), 1)
  }

  on_the_way = cursor.recording.changes[guess.turn_start..landed]
  if is_traced(cursor.rules.board, on_the_way, move) { cost -= costs.traced_bonus }
  cost
}

// Whether the move's last square was emptied and filled again, well before its piece was lifted.
fn is_stale_arrival(cursor: Cursor, guess: Guess, move: Move) -> Bool {
  changes = cursor.recording.changes
  cursor.lifted_at[move.to] >= guess.turn_start
    and changes[cursor.landing(move)].time - changes[cursor.placed_at[move.to]].time >= costs.rest
}

// The guess without its last move, if the board is just as it was before that. The guess that never
// made the move is no substitute, since it has paid for all the time that the move stood.
fn retraction(cursor: Cursor, guess: Guess) -> Branch? {
  board = cursor.change().board
  if not (guess.has_moved_since(cursor.settled_at) and guess.is_taken_back(board)) { return none }
  (trail, table) = try guess.trail.before_last_ply()
  if not table.mismatches(board).is_empty() { return none }
  Branch { table, trail: trail.charged(costs.taken_back) }
}

fn add_irregular_branches(cursor: Cursor, guess: Guess, edit branches: List<Branch>) {
  (board, position) = (cursor.change().board, guess.table.position)
  missing = guess.table.missing(board)
  if missing.is_empty() { return }
  var arrivals = board.difference(position.occupied())
    .list()
    .filter(square => cursor.placed_at[square] >= guess.turn_start)

  // A captured piece that's straightened before it's cleared mustn't hide the one that moved.
  if arrivals.size > 1 {
    arrivals.retain(square => not guess.table.uncleared.has(square))
  }

  match arrivals {
    [] => {
      step = Step.irregular(:removal(missing))
      branches.push(branch_by(cursor, guess, step, cursor.at, costs.irregular))
    }
    [to] => for move in illegal_moves(cursor.rules, position, missing, to) {
      step = Step.irregular(:illegal_move(move))
      cost = costs.irregular
        + if move.piece.side == position.to_move { 0 } else { costs.out_of_turn }
      branches.push(branch_by(cursor, guess, step, cursor.landing(move), cost))
    }
    else => {}
  }
}

// Returns the ways that one missing piece could have gone to `to`, by any route, and taken the
// rest.
fn illegal_moves(rules: Rules, position: Position, missing: Squares, to: Square) -> List<Move> {
  Side.all.filter_map(side => {
    [from] = missing.intersection(position.pieces_of(side)).list() else return none
    piece = position.piece_on(from) else panic("a side's pieces are on the board")
    crowned(rules, Move { from, stops: [], to, captured: missing.removing(from), piece })
  })
}

fn branch_by(cursor: Cursor, guess: Guess, take step: Step, landed: Int, cost: Int) -> Branch {
  board = cursor.change().board
  table = guess.table.after(step, board)
  untidiness = table.mismatches(board).count() * costs.untidy_move
  cut_short = if cursor.is_in_transit() { costs.cut_short } else { 0 }
  ply = Ply { step, landed, seen: cursor.at }
  trail = guess.trail.then(:played(ply, guess.table), cost + untidiness + cut_short)
  Branch { table, trail }
}
