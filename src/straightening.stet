// Straightening is lifting pieces and putting them back. No guess pays for it, however many they
// are and however long they're held. But a move can leave the same changes, so this tells the
// search which of them to look at.
import ./cursor { Cursor }
import ./evidence { Table }
import ./guesses { Guess }
import ./recording { Change, Recording }
import ./squares { Square, Squares }

// If the changes from `first` on only lift pieces and put them back, returns the one after them.
pub fn end_of_straightening(recording: Recording, first: Int) -> Int? {
  before = recording.board_before(first)
  for at in first..recording.changes.size {
    board = recording.changes[at].board
    if board == before { return at + 1 }
    if not board.difference(before).is_empty() { break }
  }

  none
}

// What the search should make of one change.
pub type Verdict =
  | ignored                   // Not even a later move can have landed by it.
  | nothing_new               // It's sensed, but no moves are looked for.
  | possible_disguise(Table)  // Only legal moves are looked for. From this table, they cost more.
  | unlikely_landing          // Any step is looked for, but no guess pays for the board.
  | likely_landing            // It's explained like any other change.

// What's known of a piece that's in hand during the straightening.
type Hand =
  | empty(Table)     // There's none, and the board matched this table.
  | moves_on_next    // It's seen to go on afterward, so it can't land meanwhile.
  | sets_down_next   // A piece is set down afterward, so it probably doesn't land meanwhile.
  | may_have_landed  // The same, once a change has looked like its landing all the same.
  | unknown          // Nothing is set down afterward, so the first likely landing is believed.

// Straightening that the search is passing over, up to the change `end` at most.
pub type Straightening {
  hand: Hand,
  end: Int,
  seen: Set<(Square, Squares)> = Set(),  // A sensor that flickers only repeats itself.
  repeats_end: Int = 0,  // The changes before this only repeat the last likely landing.
}

// Returns the straightening that begins at the cursor, if the board matches the best guess. Moves
// are still looked for, since one to a captured piece's square looks the same, if the reply is then
// sensed on the square that it left.
pub fn Straightening.between_moves(cursor: Cursor, guesses: [Guess]) -> Straightening? {
  table = try guesses.first()?.table
  if not table.mismatches(cursor.recording.board_before(cursor.at)).is_empty() { return none }
  end = try end_of_straightening(cursor.recording, cursor.at)

  // The last change is left out, so that wrong guesses pay once the pieces are all back.
  Straightening { hand: :empty(table), end: end - 1 }
}

// Returns the straightening from the cursor up to `end`, if another piece is held meanwhile.
pub fn Straightening.while_held(cursor: Cursor, guesses: [Guess], end: Int) -> Straightening? {
  best = guesses.first() else return none
  later = cursor.recording.changes[end..]
  if not is_piece_held(best, cursor.recording.changes[cursor.at - 1], later) { return none }
  if moves_on_next(best, later) { return Straightening { hand: :moves_on_next, end } }
  Straightening { hand: if sets_down_next(best, later) { :sets_down_next } else { :unknown }, end }
}

// Judges the change at the cursor. Returns none once the straightening is over.
pub fn Straightening.judge(edit self, cursor: Cursor, guesses: [Guess]) -> Verdict? {
  if cursor.at >= @end { return none }
  match @hand {
    :empty(table) => if @is_new(cursor.change()) { :possible_disguise(table) } else { :nothing_new }
    :moves_on_next => :ignored
    :sets_down_next | :may_have_landed | :unknown =>
      @judge_as_landing(cursor.recording.changes, cursor.at, guesses)
  }
}

// The piece that's held may land on any square that's filled again, the first time that each one
// is.
fn Straightening.judge_as_landing(
  edit self,
  changes: [Change],
  at: Int,
  guesses: [Guess],
) -> Verdict? {
  if at < @repeats_end { return :nothing_new }
  change = changes[at]
  if change.action is :lift {
    // After a landing, a piece that isn't put straight back may be making the next move.
    is_put_back = changes.get(at + 1)?.square == change.square
    return if is_put_back or @hand is :sets_down_next { :nothing_new } else { none }
  }

  if not @is_new(change) { return :nothing_new }
  if not (guesses.first() is some(best) and best.may_land_by(change)) { return :unlikely_landing }
  @repeats_end = end_of_repeats(changes[..@end], at)
  if @hand is :unknown { @end = @repeats_end } else { @hand = :may_have_landed }
  :likely_landing
}

fn Straightening.is_new(edit self, change: Change) -> Bool {
  @seen.add((change.square, change.board))
}

// Returns the change after a placement, and after any pairs of changes that follow on its square.
fn end_of_repeats(changes: [Change], placed: Int) -> Int {
  var end = placed + 1
  while end + 1 < changes.size
      and changes[end..end + 2].all(again => again.square == changes[placed].square) {
    end += 2
  }

  end
}

// Whether a piece is in hand between the `last` change and the `later` ones. One that's set down at
// a stop of its capture counts as still in hand.
fn is_piece_held(best: Guess, last: Change, later: [Change]) -> Bool {
  Change { action, square, board, .. } = last
  if action is :lift {
    // The best guess may have the piece as captured, or as lost.
    is_lost = best.trail.last_step() is some(:irregular(:removal(_)))
    is_lifted = best.table.missing(board).has(square) and best.table.strays(board).is_empty()
    if is_lifted or is_lost or sets_down_next(best, later) { return true }
  }

  best.in_hand(board) > 0
    or best.replies.any(move => move.stops.has(square) and not board.has(move.from))
}

// Whether a piece is set down next, or once some of its captures have been cleared.
fn sets_down_next(best: Guess, later: [Change]) -> Bool {
  at = later.find_where(change => change.action is :place or not best.at_risk.has(change.square))
    else return false
  later[at].action is :place
    and (at == 0 or best.table.strays(later[at].board).has(later[at].square))
}

// Whether the only piece in hand goes on to touch a free square, and so can't have landed yet.
fn moves_on_next(best: Guess, later: [Change]) -> Bool {
  [touch, ..] = later else return false
  best.table.strays(touch.board).has(touch.square)
    and best.in_hand(touch.board) <= 0
    and later.first_items(3).first_where(change => change.action is :lift)?.square == touch.square
}
