// Watches the board beside a game's record, as an arbiter would, to say where they disagree. It
// takes its limits from NOTES.md, and uses none of the code that writes the notes.
import ./games { Game }
import ./recording { Recording }
import ./rulebook { Rulebook }
import ./scoresheet { Scoresheet }

// Returns the line of each lift from an empty square, and of each placement on an occupied one.
fn impossible_lines(recording: Recording) -> List<Int> {
  var board = Set.of(recording.start.occupied().list()), lines = List<Int>()
  for change in recording.changes {
    is_lift = change.action is :lift
    if board.has(change.square) != is_lift { lines.push(change.mark.line) }
    _ = if is_lift { board.swap_remove(change.square) } else { board.add(change.square) }
  }

  lines
}

// Returns the first line by which the board has disagreed with the record for too long. No two of
// the log's changes may have the same time.
fn first_disagreement(recording: Recording, sheet: Scoresheet) -> Int? {
  book = Rulebook.new(sheet.rules)
  var pieces = book.setup_of(sheet.start).pieces, board = Set.of(pieces.keys())
  var moves_left = Map<Int, Int>()  // For each wrong square, until it needs a note.
  var uncleared = Set<Int>()
  for change in recording.changes {
    _ = if change.action is :lift {
      board.swap_remove(change.square)
    } else {
      board.add(change.square)
    }

    _ = moves_left.swap_remove(change.square)
    for turn in sheet.turns {
      if turn.ended != change.time { continue }
      pieces = book.setup_of(turn.after).pieces
      for route in turn.routes.first_items(1) {
        for square in route.captured.list() { _ = uncleared.add(square) }
      }

      uncleared.retain(square => board.has(square) and not pieces.has(square))
    }

    if sheet.turns.any(turn => turn.ended == change.time) {
      for square in moves_left.keys() { moves_left[square] -= 1 }
    }

    for square in 1..=book.cells.size {
      if board.has(square) == pieces.has(square) {
        _ = moves_left.swap_remove(square)
      } else if moves_left.get_or_insert(square, if uncleared.has(square) { 3 } else { 2 }) <= 0 {
        return change.mark.line
      }
    }
  }

  is_in_place = moves_left.keys().all(square => uncleared.has(square))
  if is_in_place or board.is_empty() { none } else { recording.changes.last()?.mark.line }
}

// Expects a note for each impossible change, and one by the time that the board has disagreed with
// the record for too long. A note that the moves stop speaks for all that follows it.
pub fn expect_arbiter_told(recording: Recording, game: Game) {
  for line in impossible_lines(recording) {
    expect game.notes.any(note => match note.concern {
      :impossible_change(_) => note.mark.line == line
      :loose_end(_) => note.mark.line <= line
      else => false
    })
  }

  if first_disagreement(recording, game.sheet) is some(line) {
    expect game.notes.any(
      note => note.concern is :oddity(_) | :loose_end(_) and note.mark.line <= line
    )
  }
}
