// The record of a game. Only this module can add to one, and everything that's printed as a move
// comes from it.
import ./evidence { a_move_changes_the_board, shows_made }
import ./moves { Move, is_sound, legal_moves }
import ./position { Position, Side }
import ./rules { Rules }
import ./squares { Squares }
import ./steps { Irregularity, Step }

pub data Turn {
  before: Position,
  side: Side,
  routes: List<Move>,  // Each legal one that fits, or none for an irregularity.
  after: Position,
  board: Squares,    // The squares that were occupied when it was seen.
  began: Duration?,  // This is none for the first move of a game whose start wasn't logged.
  ended: Duration,
  is_move: Bool,  // Legal or not. Otherwise, pieces only left the board.
}

// When the next turn's time begins. Only a move restarts the clock.
pub fn Turn.clock_after(self) -> Duration? {
  if @is_move { @ended } else { @began }
}

pub fn Turn.thinking(self) -> Duration? {
  claim (result is none) == (@began is none)
  claim if @began is some(began) and began <= @ended and result is some(time) { time >= 0s }
  claim if @began is some(began) {
    result == if @is_move { @ended - began } else { 0s }
  }

  (try @clock_after()) - try @began
}

pub spec fn records(turn: Turn, step: Step) -> Bool {
  turn.after == step.applied_to(turn.before)
    and (turn.routes.size == 0) == (step is :irregular(_))
    and turn.is_move == (step is not :irregular(:removal(_)))
}

pub type Scoresheet {
  pub readonly rules: Rules,
  pub readonly start: Position,
  pub readonly turns: List<Turn> = [],
  pub readonly clock_start: Duration?,
}
  // Each turn starts from the position that the one before it left.
  claim every at, turn in @turns {
    turn.before == if at == 0 { @start } else { @turns[at - 1].after }
  }
  // Every route is legal there, and the sensors showed it as made.
  claim every turn in @turns {
    every route in turn.routes {
      legal_moves(@rules, turn.before).has(route) and shows_made(turn.board, route)
    }
  }
  // No move is recorded while every piece is where it was.
  claim every turn in @turns {
    if turn.routes.size > 0 { turn.board != turn.before.occupied() }
  }
  // A move is put down to the side whose turn it was.
  claim every turn in @turns {
    if turn.routes.size > 0 { turn.side == turn.before.to_move }
  }
  // The game goes on from the first route.
  claim every turn in @turns {
    if turn.routes.size > 0 { turn.after == turn.routes[0].applied_to(turn.before) }
  }
  // Each turn's time begins when the last move ended, and doesn't run backward.
  claim every at, turn in @turns {
    if at > 0 { turn.began == @turns[at - 1].clock_after() } else { turn.began == @clock_start }
  }
  claim every turn in @turns {
    if turn.began is some(began) { began <= turn.ended }
  }

pub fn Scoresheet.new(rules: Rules, start: Position, clock_start: Duration?) -> Scoresheet {
  Scoresheet { rules, start, clock_start }
}

pub fn Scoresheet.position(self) -> Position { @position_after(@turns.size) }

// Returns the position once this many turns have been played.
pub fn Scoresheet.position_after(self, turns: Int) -> Position {
  if turns == 0 { @start } else { @turns[turns - 1].after }
}

// In microseconds. A time that's unknown counts as none.
pub spec fn time_taken(turn: Turn) -> Int {
  if turn.is_move { turn.ended.micros() - (turn.began else turn.ended).micros() } else { 0 }
}

pub spec fn time_taken_by(side: Side, turns: [Turn]) -> Int {
  turns.sum(turn => if turn.side == side { time_taken(turn) } else { 0 })
}

pub fn Scoresheet.thinking_time(self, side: Side) -> Duration {
  claim result.micros() == min(time_taken_by(side, @turns), 1 << 60)

  var total = 0s
  for turn in @turns {
    if turn.side == side and turn.thinking() is some(time) { total += time }
  }

  total
}

// When the clock first ran, if it did within this many turns.
spec fn clock_began(sheet: Scoresheet, count: Int) -> Duration? {
  require 0 <= count <= sheet.turns.size

  if count == 0 { return sheet.clock_start }
  clock_began(sheet, count - 1) else sheet.turns[count - 1].clock_after()
}

// No time is charged to both players or to neither: their totals add up to the length of the game.
pub proof fn time_is_charged_once(sheet: Scoresheet, count: Int) {
  require 0 < count <= sheet.turns.size

  spec turns = sheet.turns[..count]
  spec first = clock_began(sheet, count)
  spec last = turns[count - 1].clock_after()
  claim (first is none) == (last is none)
  claim time_taken_by(:white, turns) + time_taken_by(:black, turns)
    == (last else 0s).micros() - (first else 0s).micros()

  if count > 1 { time_is_charged_once(sheet, count - 1) }
}

fn Scoresheet.clock(self) -> Duration? {
  if @turns.last() is some(turn) { turn.clock_after() } else { @clock_start }
}

fn are_listed_and_made(routes: [Move], legal: [Move], board: Squares) -> Bool {
  routes.all(route => legal.has(route) and shows_made(board, route))
}

pub fn Scoresheet.add_move(edit self, take routes: List<Move>, board: Squares, ended: Duration) {
  require not routes.is_empty()
  require are_listed_and_made(routes, legal_moves(@rules, @position()), board)
  require (@clock() else ended) <= ended

  before = @position()
  spec legal = legal_moves(@rules, before)
  prove legal.has(routes[0]) and is_sound(before, routes[0])
  proof a_move_changes_the_board(before, board, routes[0])
  @turns.push(Turn {
    before,
    side: before.to_move,
    after: routes[0].applied_to(before),
    routes,
    board,
    began: @clock(),
    ended,
    is_move: true,
  })
}

pub fn Scoresheet.add_irregularity(
  edit self,
  irregularity: Irregularity,
  board: Squares,
  ended: Duration,
) {
  require (@clock() else ended) <= ended

  (before, step) = (@position(), Step.irregular(irregularity))
  side = step.move()?.piece.side else before.to_move
  @turns.push(Turn {
    before,
    side,
    routes: [],
    board,
    after: step.applied_to(before),
    began: @clock(),
    ended,
    is_move: irregularity is :illegal_move(_),
  })
}
