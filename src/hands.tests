// Plays random games with untidy hands, and writes down what a board would sense.
import random
import ./grid { Offset }
import ./moves { Move, crowned, legal_moves }
import ./position { Position }
import ./rules { Rules }
import ./squares { Square, Squares }

pub data Played { move: Move, thinking: Duration }

pub type Hands {
  rules: Rules,
  rng: random.Rng,
  untidiness: F64,  // The chance of each bad habit, at each opportunity.
  position: Position,
  pub readonly log: Text = "0 game\n",
  pub readonly played: List<Played> = [],
  now: Duration = 0s,
  last_landing: Duration = 0s,
  board: Squares,
  straightening: Square? = none,  // A piece that another hand is holding above its square.
  to_clear: List<Square> = [],
  just_captured: Squares = Squares.empty(),  // In the last two moves.
}

pub fn Hands.new(rules: Rules, seed: Int, untidiness: F64) -> Hands {
  Hands {
    rules,
    rng: random.new(seed),
    untidiness,
    position: rules.start,
    board: rules.start.occupied(),
  }
}

pub fn Hands.play_game(edit self, most_plies: Int) {
  for _ in 0..most_plies {
    @play(@rng.choice(legal_moves(@rules, @position)) else break)
  }

  @put_back()
  @clear(@board)
}

// Something that the rules don't allow.
pub type Foul = wrong_square | man_sideways | out_of_turn | shirked_capture | lost_piece

// Returns false if this position gives no chance to commit it.
pub fn Hands.commit(edit self, foul: Foul) -> Bool {
  var choices = List<Move>()
  match foul {
    :wrong_square => choices = @leaps()
    :man_sideways => choices = @leaps().filter(move => @takes_a_man_sideways(move))
    :shirked_capture => choices = legal_moves(Rules { ..@rules, capturing: :optional }, @position)
    :out_of_turn => {
      var passed = copy @position
      passed.to_move = passed.to_move.opponent()
      choices = legal_moves(@rules, passed)
    }
    :lost_piece => {
      square = @rng.choice(@board.list()) else return false
      @toggle(square)
      @position.remove(Squares.of([square]))
      return true
    }
  }

  legal = legal_moves(@rules, @position)
  choices.retain(move => not legal.any(other => (other.from, other.to) == (move.from, move.to)))
  @play(@rng.choice(choices) else return false)
  true
}

// Each way to carry one of the mover's pieces to an empty square that's up to three away.
fn Hands.leaps(self) -> List<Move> {
  var leaps = List<Move>()
  for from in @position.pieces_of(@position.to_move).list() {
    piece = @position.piece_on(from) else panic("a side's pieces are on the board")
    for at in 0..49 {
      to = @rules.board.neighbor(from, Offset { rows: at / 7 - 3, columns: at % 7 - 3 })
        else continue
      if @board.has(to) { continue }
      leaps.push(crowned(@rules, Move { from, stops: [], to, captured: Squares.empty(), piece }))
    }
  }

  leaps
}

// It goes two columns, so that it keeps to the dark squares.
fn Hands.takes_a_man_sideways(self, move: Move) -> Bool {
  not move.piece.is_king
    and @rules.board.neighbor(move.from, Offset { rows: 0, columns: 2 }) == move.to
}

// Lifts the pieces that a move would, and a few others, and slowly puts them back in any order.
pub fn Hands.straighten_several(edit self) {
  var held = Squares.of(@rng.sample(@board.list(), min(@board.count(), 2)))
  if @rng.choice(legal_moves(@rules, @position)) is some(move) {
    held = held.union(move.captured).adding(move.from)
  }

  var squares = held.list() + held.list()
  @rng.shuffle(edit squares)
  for square in squares {
    @now += Duration.from_ms(@rng.below(8000))
    @toggle(square)
  }
}

// Makes a move, lets it stand, takes it back, and plays it again or plays another. Returns the
// square where its piece stood.
pub fn Hands.think_again(edit self) -> Square? {
  moves = legal_moves(@rules, @position)
  tried = try @rng.choice(moves.filter(move => not @board.has(move.to)))
  for square in [tried.from, tried.to] + tried.captured.list() { @toggle(square) }
  @now += 20s
  for square in [tried.to, tried.from] + tried.captured.list() { @toggle(square) }

  if @rng.chance(0.5) {
    @play_game(1)
  } else {
    for square in [tried.from] + tried.captured.list() + [tried.to] { @toggle(square) }
    @record(tried)
  }

  tried.to
}

// Leaves each captured piece, and straightens it, until one of the next two moves needs its square
// or has landed. It prefers moves to those squares, and then to the one that was just left.
pub fn Hands.play_clearing_late(edit self, most_plies: Int) {
  for _ in 0..most_plies {
    (moves, last) = (legal_moves(@rules, @position), @played.last()?.move)
    move = @rng.choice(moves.filter(move => @to_clear.has(move.to)))
      else @rng.choice(moves.filter(move => move.to == last?.from))
      else @rng.choice(moves)
      else break
    overdue = Squares.of(@to_clear).difference(last?.captured else Squares.empty())
    @to_clear.append(move.captured.list())

    @now += Duration.from_ms(@rng.between(2000, 30_000))
    if not move.is_capture() and move.to == last?.from {
      @toggle(move.to)
      @toggle(move.from)
    } else {
      @toggle(move.from)
      @now += Duration.from_ms(@rng.below(8000))
      @clear(Squares.of([move.to]))
      @toggle(move.to)
    }

    @record(move)
    @clear(if move.from == move.to { @board } else { overdue })
    for square in copy @to_clear {
      @toggle(square)
      @toggle(square)
    }
  }

  @clear(@board)
}

pub fn Hands.pack_away(edit self) {
  var squares = @board.list()
  @rng.shuffle(edit squares)
  @now += 20s
  for square in squares { @toggle(square) }
}

// Takes some or all of the pieces off, and fills the starting squares again.
pub fn Hands.set_up_again(edit self) {
  start = @rules.start.occupied()
  @now += 20s
  var off = (if @rng.chance(0.5) { @board } else { @board.difference(start) }).list()
  @rng.shuffle(edit off)
  for square in off { @toggle(square) }

  var on = start.difference(@board).list()
  @rng.shuffle(edit on)
  for square in on { @toggle(square) }

  @position = @rules.start
  @played.clear()
}

fn Hands.feels_like_it(edit self) -> Bool { @rng.chance(@untidiness) }

fn Hands.toggle(edit self, square: Square) {
  @now += Duration.from_ms(@rng.between(20, 250))
  is_lift = @board.has(square)
  @board = if is_lift { @board.removing(square) } else { @board.adding(square) }
  @log += "{@now.float_seconds().to_fixed(3)} {if is_lift { "lift" } else { "place" }} {square}\n"
}

fn Hands.put_back(edit self) {
  if @straightening.take() is some(square) { @toggle(square) }
}

// Clears those of the captured pieces that are on these squares.
fn Hands.clear(edit self, squares: Squares) {
  for square in @to_clear.filter(square => squares.has(square)) { @toggle(square) }
  @to_clear.retain(square => not squares.has(square))
}

// What the other hands do meanwhile, away from the squares that the move needs.
fn Hands.use_other_hands(edit self, in_use: Squares) {
  if @rng.chance(0.7) { @put_back() }
  if not @feels_like_it() and @to_clear.pop() is some(square) { @toggle(square) }
  if @straightening is none and @feels_like_it() {
    @straightening = @rng.choice(@position.occupied().difference(in_use).list())
    if @straightening is some(square) { @toggle(square) }
  }
}

// Passes the piece in hand over an empty square near this one.
fn Hands.brush_near(edit self, square: Square, in_use: Squares) {
  (row, column) = @rules.board.locate(square)
  near = @rules.board.square_at(row + @rng.between(-1, 1), column + @rng.between(-1, 1)) else return
  if @board.union(@position.occupied()).union(in_use).has(near) { return }
  @toggle(near)
  @toggle(near)
}

// Picks up a piece, perhaps tries it somewhere, and puts it back.
fn Hands.hesitate(edit self) {
  move = @rng.choice(legal_moves(@rules, @position)) else return
  @put_back()
  @toggle(move.from)
  if not @board.has(move.to) and move.to != move.from and @feels_like_it() {
    @toggle(move.to)
    @toggle(move.to)
  }

  @toggle(move.from)
}

fn Hands.play(edit self, move: Move) {
  overdue = Squares.of(@to_clear)
  path = Squares.of([move.from] + move.stops + [move.to])
  in_use = path.union(move.captured)
  @now += Duration.from_ms(@rng.below(30_000))
  if @feels_like_it() { @hesitate() }
  if @straightening is some(square) and in_use.has(square) { @put_back() }

  var captured = move.captured.list()
  @rng.shuffle(edit captured)
  while @feels_like_it() and captured.pop() is some(square) { @toggle(square) }

  @carry(move, edit captured, path)
  @record(move)
  @just_captured = overdue.union(move.captured)

  @put_back()
  @clear(overdue)
  @to_clear.append(captured)
  if move.from == move.to { @clear(@board) }
  while @feels_like_it() { @use_other_hands(Squares.empty()) }
}

// The move's piece has just landed.
fn Hands.record(edit self, move: Move) {
  @played.push(Played { move, thinking: @now - @last_landing })
  @last_landing = @now
  @position = move.applied_to(@position)
}

// Takes the piece from its square to its destination, clearing some of its captures on the way.
fn Hands.carry(edit self, move: Move, edit captured: List<Square>, path: Squares) {
  in_use = path.union(move.captured)
  @use_other_hands(in_use)

  // On a square that's just been cleared, this could be the captured piece going back.
  if not move.is_capture() and not @just_captured.has(move.to) and @feels_like_it() {
    @toggle(move.to)  // A slide that's sensed on both squares at once.
    return @toggle(move.from)
  }

  @toggle(move.from)
  @clear(path)

  // Where captured pieces leave at once, the route may cross their squares.
  for square in captured.filter(square => path.has(square)) { @toggle(square) }
  captured.retain(square => not path.has(square))

  touches_down = @rng.chance(0.5)
  for stop in move.stops {
    if touches_down {
      @toggle(stop)
      @toggle(stop)
    }

    if @rng.chance(0.3) and captured.pop() is some(square) { @toggle(square) }
  }

  // A brush could pass for a stop on another route, which nobody could see through.
  while move.stops.is_empty() and @feels_like_it() { @brush_near(move.to, in_use) }
  @use_other_hands(in_use)
  @toggle(move.to)
}
