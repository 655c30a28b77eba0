// Goes back over a recovered game, to find what an arbiter should look at.
import ./evidence { Table, is_traced }
import ./moves { Move, legal_moves }
import ./oddities { Oddity, find_oddities }
import ./outcome { Outcome }
import ./position { Position }
import ./reading { Reading }
import ./recording { Change, Ending, Mark, Recording }
import ./rules { Rules }
import ./scoresheet { Scoresheet, Turn, records }
import ./squares { Square, Squares }
import ./steps { Irregularity }

pub type Concern =
  | unsure_capture               // Routes that leave different positions fit the evidence.
  | unfitting_trace(List<Move>)  // The piece took these routes, and none that's listed.
  | impossible_change(Change)    // A lift from an empty square, or a placement on an occupied one.
  | irregular(Irregularity)
  | oddity(Oddity)
  | loose_end(LooseEnd)
  | doubtful_result(Outcome)  // The side to move has no move left, and the other hasn't won.

// How a game ends when the board doesn't match its last position.
pub data LooseEnd {
  changes: List<Change>,
  missing: Squares,
  strays: Squares,
  is_set_up_again: Bool,
}

// `mark` is where it begins in the log, and `turn` is how many turns had been played by then.
pub data Note { mark: Mark, turn: Int, concern: Concern }

type Audit {
  recording: read Recording,
  reading: read Reading,
  sheet: read Scoresheet,
  tables: List<Table>,  // Before each turn, and after the last.
}

pub spec fn is_record_of(sheet: Scoresheet, reading: Reading) -> Bool {
  sheet.start == reading.start
    and sheet.turns.size == reading.plies.size
    and every at, turn in sheet.turns { records(turn, reading.plies[at].step) }
}

// It isn't a legal move, or its routes leave different positions.
spec fn is_doubtful(turn: Turn) -> Bool {
  turn.routes.size == 0 or any route in turn.routes { route.applied_to(turn.before) != turn.after }
}

pub spec fn doubts_are_noted(sheet: Scoresheet, notes: [Note]) -> Bool {
  every at, turn in sheet.turns {
    if is_doubtful(turn) {
      any note in notes {
        note.turn == at and note.concern is :irregular(_) | :unsure_capture
      }
    }
  }
}

// The piece was set down at every stop of a legal route with the turn's ends, and of none that's
// listed.
spec fn is_ruled_out(rules: Rules, turn: Turn, on_the_way: [Change]) -> Bool {
  turn.routes.size > 0
    and every route in turn.routes { not is_traced(rules.board, on_the_way, route) }
    and any route in legal_moves(rules, turn.before) {
      (route.from, route.to) == (turn.routes[0].from, turn.routes[0].to)
        and is_traced(rules.board, on_the_way, route)
    }
}

pub spec fn stops_are_noted(
  recording: Recording,
  reading: Reading,
  sheet: Scoresheet,
  notes: [Note],
) -> Bool {
  opaque
  every at, turn in sheet.turns {
    if is_ruled_out(sheet.rules, turn, reading.on_the_way(recording, at)) {
      any note in notes {
        note.turn == at
          and reading.plies.get(at) is some(ply)
          and note.mark == recording.changes.get(ply.landed)?.mark
      }
    }
  }
}

// It's a lift from an empty square, or a placement on an occupied one.
spec fn is_impossible(recording: Recording, at: Int) -> Bool {
  recording.changes.get(at) is some(change)
    and recording.board_before(at).has(change.square) == (change.action is :place)
}

spec fn was_captured(reading: Reading, square: Square) -> Bool {
  any ply in reading.plies { ply.step is :legal(move) and move.captured.has(square) }
}

spec fn reports(note: Note, change: Change) -> Bool {
  (note.concern == :impossible_change(change) and note.mark == change.mark)
    or (note.concern is :loose_end(end) and end.changes.has(change))
}

pub spec fn impossible_changes_are_noted(
  recording: Recording,
  reading: Reading,
  notes: [Note],
) -> Bool {
  every at in reading.first..reading.end {
    if is_impossible(recording, at) {
      any note in notes { reports(note, recording.changes[at]) }
    }
  }
}

// Unless it's left empty, the board ends as the record does, or there's a note.
pub spec fn ending_is_noted(
  recording: Recording,
  reading: Reading,
  last: Position,
  notes: [Note],
) -> Bool {
  last_board = recording.board_before(reading.end)
  last_board.is_empty()
    or notes.any(note => note.concern is :loose_end(_))
    or every square: Square {
      if last.occupied().has(square) {
        last_board.has(square)
      } else {
        not last_board.has(square) or was_captured(reading, square)
      }
    }
}

// Returns the notes in the order of the log.
pub fn find_notes(recording: Recording, reading: Reading, sheet: Scoresheet) -> List<Note> {
  proved require is_record_of(sheet, reading)
  require 0 <= reading.first <= reading.end <= recording.changes.size
  claim doubts_are_noted(sheet, result)
  claim stops_are_noted(recording, reading, sheet, result)
  claim impossible_changes_are_noted(recording, reading, result)
  claim ending_is_noted(recording, reading, sheet.position(), result)

  var tables: List<Table> = [Table.new(reading.start)]
  for at, ply in reading.plies {
    invariant tables.size == at + 1 and tables[at].position == sheet.position_after(at)
    invariant every square: Square {
      if tables[at].uncleared.has(square) { was_captured(reading, square) }
    }

    tables.push(tables[at].after(ply.step, recording.changes[ply.landed].board))
  }

  audit = Audit { recording, reading, sheet, tables }
  loose_end = audit.loose_end()

  // A loose end speaks for all of its changes, but pieces that are packed away don't get one.
  checked = if loose_end is none { reading.end } else { audit.first_unexplained() }
  var notes = audit.doubtful_turns()
    + audit.unfitting_traces()
    + audit.impossible_changes(checked)
    + audit.oddities()
  if loose_end is some(note) { notes.push(note) }
  sorted = notes.sorted_by(note => note.mark.line)
  proof stops_stay_noted(recording, reading, sheet, audit.unfitting_traces(), sorted)
  sorted
}

proof fn stops_stay_noted(
  recording: Recording,
  reading: Reading,
  sheet: Scoresheet,
  notes: [Note],
  more: [Note],
) {
  require stops_are_noted(recording, reading, sheet, notes)
    and every note in notes { more.has(note) }
  claim stops_are_noted(recording, reading, sheet, more)
}

// A side that has no move left has lost, so any other result gets a note.
pub fn result_note(sheet: Scoresheet, ending: Ending) -> Note? {
  last = sheet.position()
  if ending.outcome.winner == last.to_move.opponent() { return none }
  if not legal_moves(sheet.rules, last).is_empty() { return none }
  Note { mark: ending.mark, turn: sheet.turns.size, concern: :doubtful_result(ending.outcome) }
}

fn Audit.doubtful_turns(self) -> List<Note> {
  proved require is_record_of(@sheet, @reading)
  claim doubts_are_noted(@sheet, result)

  var notes = List<Note>()
  for at, turn in @sheet.turns {
    ply = @reading.plies[at]
    mark = @recording.changes[ply.landed].mark
    if ply.step is :irregular(irregularity) {
      notes.push(Note { mark, turn: at, concern: :irregular(irregularity) })
    } else if turn.routes.any(route => route.applied_to(turn.before) != turn.after) {
      notes.push(Note { mark, turn: at, concern: :unsure_capture })
    }
  }

  notes
}

fn Audit.unfitting_traces(self) -> List<Note> {
  claim stops_are_noted(@recording, @reading, @sheet, result)

  var notes = List<Note>()
  for at, turn in @sheet.turns {
    traced = unlisted_traces(@sheet.rules, turn, @reading.on_the_way(@recording, at))
    if not traced.is_empty() {
      mark = @recording.changes[@reading.plies[at].landed].mark
      notes.push(Note { mark, turn: at, concern: :unfitting_trace(traced) })
    }
  }

  notes
}

// Returns the legal routes with the turn's ends that were traced, unless a listed one was.
fn unlisted_traces(rules: Rules, turn: Turn, on_the_way: [Change]) -> List<Move> {
  claim (result.size > 0) == is_ruled_out(rules, turn, on_the_way)

  listed = turn.routes.first() else return []
  if turn.routes.any(route => is_traced(rules.board, on_the_way, route)) { return [] }
  legal_moves(rules, turn.before)
    .filter(route => route.has_same_ends(listed) and is_traced(rules.board, on_the_way, route))
}

fn Audit.impossible_changes(self, end: Int) -> List<Note> {
  claim every at in @reading.first..end {
    if is_impossible(@recording, at) {
      any note in result { reports(note, @recording.changes[at]) }
    }
  }

  var notes = List<Note>()
  for at in @reading.first..end {
    change = @recording.changes[at]
    if @recording.board_before(at).has(change.square) == (change.action is :place) {
      turn = @reading.plies.partition_point(ply => ply.landed < at)
      notes.push(Note { mark: change.mark, turn, concern: :impossible_change(change) })
    }
  }

  notes
}

fn Audit.oddities(self) -> List<Note> {
  find_oddities(@sheet.rules.board, @recording, @reading, @tables, @first_unexplained())
    .map(oddity => {
      mark = @recording.changes[oddity.since].mark
      Note { mark, turn: oddity.turn, concern: :oddity(oddity) }
    })
}

fn Audit.last_table(self) -> Table { @tables[@tables.size - 1] }

// Returns the change from which the board never matches the game's last position again.
fn Audit.first_unexplained(self) -> Int {
  after_last_move = @reading.turn_start(@reading.plies.size)
  for at in reverse after_last_move..@reading.stop {
    if @last_table().mismatches(@recording.changes[at].board).is_empty() { return at + 1 }
  }

  after_last_move
}

// A game needs no note if it ends with its last position on the board, or is only packed away.
fn Audit.loose_end(self) -> Note? {
  (first, end) = (@first_unexplained(), @reading.end)
  (table, changes) = (@last_table(), @recording.changes[first..end])
  board = @recording.board_before(end)
  is_packed_away = board.is_empty() and changes.all(change => change.action is :lift)
  if table.mismatches(@recording.board_before(first)).is_empty()
      and (changes.is_empty() or is_packed_away) {
    return none
  }

  loose_end = LooseEnd {
    changes,
    missing: table.missing(board),
    strays: table.strays(board),
    is_set_up_again: board == @sheet.rules.start.occupied(),
  }

  mark = @recording.changes[min(first, end - 1)].mark
  Note { mark, turn: @sheet.turns.size, concern: :loose_end(loose_end) }
}
