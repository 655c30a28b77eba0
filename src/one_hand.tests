// Plays random games among kings, in which one piece moves at a time. It writes down what a board
// would sense, and also what it would have sensed if no piece had been slid.
import random
import ./grid { Grid }
import ./hands { Played }
import ./moves { Move, crowned, legal_moves }
import ./position { Piece, Position, Side }
import ./recording { Action }
import ./rules { Rules }
import ./squares { Square, Squares }

// The milliseconds between changes, and the most before a move. Two gaps are less than the 5
// seconds that would call for a note.
pub table Pace | least_gap: Int | most_gap: Int | most_thought: Int {
  quick        | 100            | 500           | 800
  calm         | 200            | 600           | 60_000
  uneven       | 100            | 2400          | 4000
  slow         | 2000           | 2400          | 30_000
}

// When a capture's pieces are taken off the board.
type Clearing = before_it | as_it_reaches_them | once_it_is_past | after_it

pub type Habit =
  | pausing    // Leaves a piece for 5 seconds on its way.
  | wavering   // Tries a piece on other squares, once it has landed.
  | fidgeting  // Straightens other pieces while one is in hand.

// A move that's under way. Its piece is passing if it stands where only a slide would take it.
type Trip { move: Move, uncleared: List<Square>, standing: Square, is_passing: Bool = false }

pub type OneHand {
  rules: Rules,
  rng: random.Rng,
  pace: Pace,
  habits: List<Habit>,
  position: Position,
  pub readonly slid: Text,
  pub readonly carried: Text,
  pub readonly played: List<Played> = [],
  pub readonly pauses: List<(Int, Square)> = [],  // The turn, and where its piece stood 5 seconds.

  // The turns whose piece was slid, and still stood where it ended when the next move landed.
  pub readonly standing_slides: List<Int> = [],
  just_slid_to: Square? = none,
  now: Duration = 0s,
  last_landing: Duration = 0s,
}

fn squares_of(grid: Grid) -> List<Square> {
  List
    .filled_by(grid.rows * grid.columns, cell => cell)
    .filter_map(cell => grid.square_at(cell / grid.columns, cell % grid.columns))
}

pub fn OneHand.new(rules: Rules, seed: Int, pace: Pace, habits: [Habit] = []) -> OneHand {
  var rng = random.new(seed), position = Position.empty(:white)
  var squares = squares_of(rules.board)
  rng.shuffle(edit squares)
  for at, square in squares[..10] {
    side = Side.all[at % 2]
    is_king = at < 6 or rules.board.locate(square).0 == rules.far_row(side)
    position.put(square, Piece { side, is_king })
  }

  log = "0 position {position.fen()}\n"
  OneHand { rules, rng, pace, habits, position, slid: log, carried: log }
}

pub fn OneHand.play_game(edit self, most_plies: Int) {
  for _ in 0..most_plies {
    move = @rng.choice(legal_moves(@rules, @position)) else break
    @play(move, @squares_crossed(move))
  }
}

// Passes over a capture, or carries a piece to a wrong square. That's the one that its player moved
// last, if it's still there. Returns false if there's no chance to.
pub fn OneHand.commit_foul(edit self) -> Bool {
  legal = legal_moves(@rules, @position).map(move => (move.from, move.to))
  shirks = legal_moves(Rules { ..@rules, capturing: :optional }, @position)
  if @rng.choice(shirks.filter(move => not legal.has((move.from, move.to)))) is some(move) {
    @play(move, @squares_crossed(move))
    return true
  }

  own = @position.pieces_of(@position.to_move).list()
  from = own.first_where(square => square == @played.get(@played.size - 2)?.move.to)
    else @rng.choice(own)
    else return false
  piece = @position.piece_on(from) else panic("a side's pieces are on the board")
  wrong = squares_of(@rules.board)
    .filter(to => not @position.occupied().has(to) and not legal.has((from, to)))
  to = @rng.choice(wrong) else return false
  @play(crowned(@rules, Move { from, stops: [], to, captured: Squares.empty(), piece }), [to])
  true
}

pub fn OneHand.pack_away(edit self) {
  var squares = @position.occupied().list()
  @rng.shuffle(edit squares)
  @think()
  for square in squares { @sense(:lift, square) }
}

fn OneHand.think(edit self) { @now += Duration.from_ms(@rng.below(@pace.most_thought)) }

fn OneHand.sense(edit self, action: Action, square: Square, is_passing: Bool = false) {
  @now += Duration.from_ms(@rng.between(@pace.least_gap, @pace.most_gap))
  line = "{@now.float_seconds().to_fixed(3)} {action.name} {square}\n"
  @slid += line
  if not is_passing { @carried += line }
}

// `way` is the squares that the piece goes over, up to its last.
fn OneHand.play(edit self, move: Move, way: [Square]) {
  @think()
  var trip = Trip { move, uncleared: move.captured.list(), standing: move.from }
  steps = @travel(edit trip, way)
  @waver(edit trip)
  @record(trip, was_slid: steps > 1)
  @clear(edit trip, move.captured.list())
}

// Slides or carries the piece to its last square. Returns how many times it was set down.
fn OneHand.travel(edit self, edit trip: Trip, way: [Square]) -> Int {
  clearing = Clearing.all[@rng.below(Clearing.all.size)]
  is_slid = @rng.chance(0.7)
  @clear(edit trip, if clearing is :before_it { trip.move.captured.list() } else { [trip.move.to] })
  var steps = 0
  for at, square in way {
    is_passing = at < way.size - 1
    if clearing is :as_it_reaches_them { @clear(edit trip, [square]) }
    if is_passing and (trip.uncleared.has(square) or not is_slid) { continue }
    @pick_up(trip)
    @set_down(edit trip, square, is_passing)
    steps += 1
    if clearing is :once_it_is_past and is_passing { @clear(edit trip, way[max(at - 1, 0)..at]) }
  }

  steps
}

fn OneHand.pick_up(edit self, trip: Trip) {
  @sense(:lift, trip.standing, trip.is_passing)
  @fidget(trip)
}

fn OneHand.set_down(edit self, edit trip: Trip, square: Square, is_passing: Bool = false) {
  (trip.standing, trip.is_passing) = (square, is_passing)
  @sense(:place, square, is_passing)
  if is_passing { @pause(trip) }
}

// Clears those of the captured pieces that are on these squares.
fn OneHand.clear(edit self, edit trip: Trip, squares: [Square]) {
  for square in trip.uncleared.filter(square => squares.has(square)) { @sense(:lift, square) }
  trip.uncleared.retain(square => not squares.has(square))
}

// The move's piece has just landed.
fn OneHand.record(edit self, trip: Trip, was_slid: Bool) {
  move = trip.move
  if @just_slid_to is some(square)
      and (trip.uncleared.has(square) or not move.captured.has(square)) {
    @standing_slides.push(@played.size - 1)
  }

  @just_slid_to = if was_slid { move.to } else { none }
  @played.push(Played { move, thinking: @now - @last_landing })
  @last_landing = @now
  @position = move.applied_to(@position)
}

fn OneHand.pause(edit self, trip: Trip) {
  if not (@habits.has(:pausing) and @rng.chance(0.3)) { return }
  @now += 5s
  @pauses.push((@played.size, trip.standing))
}

// Tries the piece that has just landed on other squares that it could go to, and brings it back.
fn OneHand.waver(edit self, edit trip: Trip) {
  if not (@habits.has(:wavering) and @rng.chance(0.5)) { return }
  ends = legal_moves(@rules, @position)
    .filter(other => other.from == trip.move.from and not @position.occupied().has(other.to))
    .map(other => other.to)
  var tried = List<Square>()
  for _ in 0..@rng.between(1, 8) { tried.push(@rng.choice(ends) else return) }
  tried.push(trip.move.to)
  for square in tried {
    if square == trip.standing { continue }
    @pause(trip)
    @pick_up(trip)
    @think()
    @set_down(edit trip, square)
  }
}

// Straightens any of the other pieces, a few times or many, while the move's own is in hand.
fn OneHand.fidget(edit self, trip: Trip) {
  if not @habits.has(:fidgeting) { return }
  var others = @position.occupied().difference(trip.move.captured).removing(trip.move.from).list()
  others.extend(trip.uncleared)
  for _ in 0..[0, 1, 2, 9, 60][@rng.below(5)] {
    square = @rng.choice(others) else return
    @sense(:lift, square, trip.is_passing)
    @sense(:place, square, trip.is_passing)
  }
}

fn OneHand.squares_crossed(self, move: Move) -> List<Square> {
  var squares = List<Square>(), cell = @rules.board.locate(move.from)
  for stop in move.stops + [move.to] {
    goal = @rules.board.locate(stop)
    while cell != goal {
      cell = (cell.0 + (goal.0 - cell.0).sign(), cell.1 + (goal.1 - cell.1).sign())
      squares.push(@rules.board.square_at(cell.0, cell.1) else panic("a move keeps to the board"))
    }
  }

  squares
}
