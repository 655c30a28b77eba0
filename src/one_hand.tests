// Plays random games among kings, in which one piece moves at a time. It writes down what a board
// would sense, and also what it would have sensed if no piece had been slid.
import random
import ./hands { Played }
import ./moves { Move, crowned, legal_moves }
import ./position { Piece, Position, Side }
import ./rules { Rules }
import ./squares { Square, Squares }

// The milliseconds between changes, and the most before a move. Two gaps are less than the 5
// seconds that would call for a note.
pub table Pace | least_gap: Int | most_gap: Int | most_thought: Int {
  quick        | 100            | 500           | 800
  calm         | 200            | 600           | 60_000
  uneven       | 100            | 2400          | 4000
  slow         | 2000           | 2400          | 30_000
}

// When a capture's pieces are taken off the board.
type Clearing = before_it | as_it_reaches_them | once_it_is_past | after_it

pub type OneHand {
  rules: Rules,
  rng: random.Rng,
  pace: Pace,
  may_pause: Bool,
  may_waver: Bool,
  may_fidget: Bool,
  position: Position,
  pub readonly slid: Text,
  pub readonly carried: Text,
  pub readonly played: List<Played> = [],
  pub readonly pauses: List<(Int, Square)> = [],  // The turn, and where its piece stood 5 seconds.

  // The turns whose piece was slid, and still stood where it ended when the next move landed.
  pub readonly standing_slides: List<Int> = [],
  just_slid_to: Square? = none,
  now: Duration = 0s,
  last_landing: Duration = 0s,
}

fn squares_of(rules: Rules) -> List<Square> {
  List.filled_by(256, n => "{n + 1}").filter_map(n => rules.board.parse_square(n))
}

pub fn OneHand.new(
  rules: Rules,
  seed: Int,
  pace: Pace,
  may_pause: Bool = false,
  may_waver: Bool = false,
  may_fidget: Bool = false,
) -> OneHand {
  var rng = random.new(seed), position = Position.empty(:white)
  var squares = squares_of(rules)
  rng.shuffle(edit squares)
  for at, square in squares[..10] {
    side = Side.all[at % 2]
    is_king = at < 6 or rules.board.locate(square).0 == rules.far_row(side)
    position.put(square, Piece { side, is_king })
  }

  log = "0 position {position.fen()}\n"
  OneHand { rules, rng, pace, may_pause, may_waver, may_fidget, position, slid: log, carried: log }
}

pub fn OneHand.play_game(edit self, most_plies: Int) {
  for _ in 0..most_plies {
    move = @rng.choice(legal_moves(@rules, @position)) else break
    @play(move, @squares_crossed(move))
  }
}

// Passes over a capture, or carries a piece to a wrong square. That's the one that its player moved
// last, if it's still there. Returns false if there's no chance to.
pub fn OneHand.commit_foul(edit self) -> Bool {
  legal = legal_moves(@rules, @position).map(move => (move.from, move.to))
  shirks = legal_moves(Rules { ..@rules, capturing: :optional }, @position)
  if @rng.choice(shirks.filter(move => not legal.has((move.from, move.to)))) is some(move) {
    @play(move, @squares_crossed(move))
    return true
  }

  own = @position.pieces_of(@position.to_move).list()
  from = own.first_where(square => square == @played.get(@played.size - 2)?.move.to)
    else @rng.choice(own)
    else return false
  piece = @position.piece_on(from) else panic("a side's pieces are on the board")
  wrong =
    squares_of(@rules).filter(to => not @position.occupied().has(to) and not legal.has((from, to)))
  to = @rng.choice(wrong) else return false
  @play(crowned(@rules, Move { from, stops: [], to, captured: Squares.empty(), piece }), [to])
  true
}

pub fn OneHand.pack_away(edit self) {
  var squares = @position.occupied().list()
  @rng.shuffle(edit squares)
  @now += Duration.from_ms(@rng.below(@pace.most_thought))
  for square in squares { @sense("lift", square) }
}

fn OneHand.sense(edit self, verb: Str, square: Square, is_passing: Bool = false) {
  @now += Duration.from_ms(@rng.between(@pace.least_gap, @pace.most_gap))
  line = "{@now.float_seconds().to_fixed(3)} {verb} {square}\n"
  @slid += line
  if not is_passing { @carried += line }
}

fn OneHand.clear(edit self, edit uncleared: List<Square>, squares: [Square]) {
  for square in uncleared.filter(square => squares.has(square)) { @sense("lift", square) }
  uncleared.retain(square => not squares.has(square))
}

// `way` is the squares that the piece goes over, up to its last.
fn OneHand.play(edit self, move: Move, way: [Square]) {
  @now += Duration.from_ms(@rng.below(@pace.most_thought))
  captured = move.captured.list()
  clearing = Clearing.all[@rng.below(Clearing.all.size)]
  is_slid = @rng.chance(0.7)
  var uncleared = copy captured, standing = move.from, is_passing = false, steps = 0
  @clear(edit uncleared, if clearing is :before_it { captured[..] } else { [move.to] })
  for at, square in way {
    is_last = at == way.size - 1
    if clearing is :as_it_reaches_them { @clear(edit uncleared, [square]) }
    if not is_last and (uncleared.has(square) or not is_slid) { continue }
    @sense("lift", standing, is_passing)
    @fidget(move, uncleared, is_passing)
    (standing, is_passing) = (square, not is_last)
    @sense("place", standing, is_passing)
    steps += 1
    if is_passing { @pause_on(square) }
    if clearing is :once_it_is_past and is_passing {
      @clear(edit uncleared, way[max(at - 1, 0)..at])
    }
  }

  if @may_waver and @rng.chance(0.5) { @waver(move, uncleared) }
  if @just_slid_to is some(square) and (uncleared.has(square) or not captured.has(square)) {
    @standing_slides.push(@played.size - 1)
  }

  @just_slid_to = if steps > 1 { move.to } else { none }
  @played.push(Played { move, thinking: @now - @last_landing })
  @last_landing = @now
  @clear(edit uncleared, captured)
  @position = move.applied_to(@position)
}

fn OneHand.pause_on(edit self, square: Square) {
  if @may_pause and @rng.chance(0.3) {
    @now += 5s
    @pauses.push((@played.size, square))
  }
}

// Tries the piece that has just landed on other squares that it could go to, and brings it back.
fn OneHand.waver(edit self, move: Move, uncleared: [Square]) {
  ends = legal_moves(@rules, @position)
    .filter(other => other.from == move.from and not @position.occupied().has(other.to))
    .map(other => other.to)
  var tried: List<Square> = [move.to]
  for _ in 0..@rng.between(1, 8) { tried.push(@rng.choice(ends) else return) }
  tried.push(move.to)
  tried.dedup()
  for at in 1..tried.size {
    @pause_on(tried[at - 1])
    @sense("lift", tried[at - 1])
    @fidget(move, uncleared)
    @now += Duration.from_ms(@rng.below(@pace.most_thought))
    @sense("place", tried[at])
  }
}

// Straightens any of the other pieces, a few times or many, while the move's own is in hand.
fn OneHand.fidget(edit self, move: Move, uncleared: [Square], is_passing: Bool = false) {
  if not @may_fidget { return }
  var others = @position.occupied().difference(move.captured).removing(move.from).list()
  others.extend(uncleared)
  for _ in 0..[0, 1, 2, 9, 60][@rng.below(5)] {
    square = @rng.choice(others) else return
    @sense("lift", square, is_passing)
    @sense("place", square, is_passing)
  }
}

fn OneHand.squares_crossed(self, move: Move) -> List<Square> {
  var squares = List<Square>(), cell = @rules.board.locate(move.from)
  for stop in move.stops + [move.to] {
    goal = @rules.board.locate(stop)
    while cell != goal {
      cell = (cell.0 + (goal.0 - cell.0).sign(), cell.1 + (goal.1 - cell.1).sign())
      squares.push(@rules.board.square_at(cell.0, cell.1) else panic("a move keeps to the board"))
    }
  }

  squares
}
