// What the sensors saw, from a known starting position onward.
import ./outcome { Outcome }
import ./position { Position }
import ./squares { Square, Squares }

pub type Action = lift | place

// Where something is in the log: its line, and its time as it's written there.
pub data Mark { line: Int, stamp: Text }

pub data Change {
  mark: Mark,
  time: Duration,
  action: Action,
  square: Square,
  board: Squares,  // The squares that are occupied afterward.
}

pub fn Change.places_on(self, square: Square) -> Bool { @action is :place and @square == square }

// A log's `result` line.
pub data Ending { mark: Mark, outcome: Outcome }

pub type Recording {
  pub readonly title: Text,
  pub readonly clock_start: Duration?,
  pub readonly start: Position,
  pub readonly changes: List<Change> = [],
  pub readonly ending: Ending? = none,
}

pub fn Recording.new(title: Str, clock_start: Duration?, start: Position) -> Recording {
  Recording { title, clock_start, start }
}

// A change after the result is no part of the game, and isn't kept.
pub fn Recording.add(edit self, take mark: Mark, time: Duration, action: Action, square: Square) {
  require (@changes.last()?.time else @clock_start else time) <= time

  if @ending is not none { return }
  before = @board_before(@changes.size)
  board = if action is :lift { before.removing(square) } else { before.adding(square) }
  @changes.push(Change { mark, time, action, square, board })
}

pub fn Recording.end(edit self, take ending: Ending) {
  require @ending is none

  @ending = ending
}

pub fn Recording.board_before(self, at: Int) -> Squares {
  if at == 0 { @start.occupied() } else { @changes[at - 1].board }
}

// Each run of the changes that are dropped has to leave the board as it found it.
pub fn Recording.without(self, dropped: Set<Int>) -> Recording {
  var rest = Recording { title: @title, clock_start: @clock_start, start: @start, ending: @ending }
  for at, change in @changes {
    if not dropped.has(at) { rest.changes.push(change) }
  }

  rest
}
