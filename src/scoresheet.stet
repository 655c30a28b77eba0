// The record of a game. Only this module can add to one, and everything that's printed as a move
// comes from it.
import ./evidence { shows_made }
import ./moves { Move, legal_moves }
import ./position { Position, Side }
import ./rules { Rules }
import ./squares { Squares }
import ./steps { Irregularity, Step }

pub data Turn {
  before: Position,
  side: Side,
  routes: List<Move>,  // Each legal one that fits, or none for an irregularity.
  after: Position,
  began: Duration?,  // This is none for the first move of a game whose start wasn't logged.
  ended: Duration,
}

pub fn Turn.thinking(self) -> Duration? { @ended - try @began }

pub type Scoresheet {
  pub readonly rules: Rules,
  pub readonly start: Position,
  pub readonly turns: List<Turn> = [],
  clock_start: Duration?,
}

pub fn Scoresheet.new(rules: Rules, start: Position, clock_start: Duration?) -> Scoresheet {
  Scoresheet { rules, start, clock_start }
}

pub fn Scoresheet.position(self) -> Position { @position_after(@turns.size) }

// Returns the position once this many turns have been played.
pub fn Scoresheet.position_after(self, turns: Int) -> Position {
  if turns == 0 { @start } else { @turns[turns - 1].after }
}

fn Scoresheet.clock(self) -> Duration? { @turns.last()?.ended else @clock_start }

// The game goes on from the first route. `board` is the squares that were occupied when the move
// was seen.
pub fn Scoresheet.add_move(edit self, take routes: List<Move>, board: Squares, ended: Duration) {
  require not routes.is_empty()
  require routes.all(move => legal_moves(@rules, @position()).has(move) and shows_made(board, move))
  require (@clock() else ended) <= ended

  before = @position()
  @turns.push(Turn {
    before,
    side: before.to_move,
    after: routes[0].applied_to(before),
    routes,
    began: @clock(),
    ended,
  })
}

pub fn Scoresheet.add_irregularity(edit self, irregularity: Irregularity, ended: Duration) {
  require (@clock() else ended) <= ended

  (before, step) = (@position(), Step.irregular(irregularity))
  side = step.move()?.piece.side else before.to_move
  @turns.push(Turn {
    before,
    side,
    routes: [],
    after: step.applied_to(before),
    began: @clock(),
    ended,
  })
}
