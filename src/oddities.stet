// Finds squares that disagreed with the game for longer than untidy hands would explain.
import ./evidence { Table }
import ./grid { Grid }
import ./moves { Move }
import ./reading { Ply, Reading }
import ./recording { Change, Recording }
import ./slides { Track }
import ./squares { Square, Squares }

// Each kind is worth a note once it has lasted through this many moves.
pub table Kind | notable_moves: Int {
  stray        | 2
  missing      | 2
  uncleared    | 3
}

// A piece that stands this long where it doesn't belong has probably been let go of.
const longest_pause = 5s

// It began at the change `since`, once `turn` turns had been played.
pub data Oddity {
  kind: Kind,
  square: Square,
  since: Int,
  turn: Int,
  moves: Int = 0,
  time: Duration = 0s,
}

// `passing` is where a piece that has left its square stands. It's a stray even on a square that
// the table has another piece on.
fn squares_of(kind: Kind, table: Table, board: Squares, passing: Squares) -> Squares {
  match kind {
    :stray => table.strays(board).union(passing)
    :missing => table.missing(board)
    :uncleared => table.uncleared.intersection(board)
  }
}

// Looks at the changes before `end`. `tables` has the table before each ply, and after the last.
pub fn find_oddities(
  grid: Grid,
  recording: Recording,
  reading: Reading,
  tables: [Table],
  end: Int,
) -> List<Oddity> {
  var open = List<Oddity>(), found = List<Oddity>(), turn = 0
  var passing = Squares.empty()
  plies = reading.plies
  for at in reading.first..end {
    if reading.idle.has(at) { continue }
    change = recording.changes[at]
    is_landing = plies.get(turn)?.landed == at

    // A lost piece may be written off at the same change as the move before it.
    while plies.get(turn)?.landed == at { turn += 1 }
    passing = if is_landing {
      Squares.empty()
    } else {
      passing_after(grid, tables[turn], plies.get(turn), change, passing)
    }

    var still_open = List<Oddity>()
    for edit oddity in open {
      oddity.time = change.time - recording.changes[oddity.since].time
      if squares_of(oddity.kind, tables[turn], change.board, passing).has(oddity.square) {
        if is_landing { oddity.moves += 1 }
        still_open.push(oddity)
      } else if oddity.outlasted_moves() or oddity.was_let_go(plies, change.board) {
        found.push(oddity)
      }
    }

    open = still_open
    for kind in Kind.all {
      known = Squares.of(open.filter(oddity => oddity.kind == kind).map(oddity => oddity.square))
      for square in squares_of(kind, tables[turn], change.board, passing).difference(known).list() {
        open.push(Oddity { kind, square, since: at, turn })
      }
    }
  }

  found + open.filter(oddity => oddity.outlasted_moves())
}

// Where a piece that has left its square stands after this change, given where it stood before. Any
// piece may be set down where a captured one was, and the next move's anywhere on its way.
fn passing_after(
  grid: Grid,
  table: Table,
  next: read Ply?,
  change: Change,
  before: Squares,
) -> Squares {
  if table.missing(change.board).is_empty() { return Squares.empty() }
  var within_reach = table.uncleared
  if next?.step is some(:legal(move)) and not change.board.has(move.from) {
    within_reach = within_reach.union(Squares.of(Track.of(grid, move).squares))
  }

  before.adding(change.square).intersection(change.board).intersection(within_reach)
}

fn Oddity.outlasted_moves(self) -> Bool { @moves >= @kind.notable_moves }

// Whether a stray piece stood for a while and was then taken away. A player may pause at the stops
// of a capture.
fn Oddity.was_let_go(self, plies: [Ply], board: Squares) -> Bool {
  is_stop = plies.get(@turn)?.step is some(:legal(move)) and move.stops.has(@square)
  @kind is :stray and @time >= longest_pause and not board.has(@square) and not is_stop
}
