// Puts the arbiter's notes in words, for both the report and the PDN.
import ./attention { Concern, LooseEnd, Note }
import ./moves { Move, legal_moves }
import ./notation { Style, clock_text, move_texts }
import ./oddities { Oddity }
import ./position { Position }
import ./recording { Change }
import ./rules { Rules }
import ./scoresheet { Scoresheet }

pub fn note_sentences(sheet: Scoresheet, note: Note, style: Style) -> List<Text> {
  position = sheet.position_after(note.turn)
  concern_lines(sheet.rules, note.concern, position, style)
    + forced_captures(sheet.rules, position, style)
}

fn concern_lines(rules: Rules, concern: Concern, position: Position, style: Style) -> List<Text> {
  match concern {
    :unsure_capture => [
      "The routes that fit leave different positions. The list goes on from the first.",
    ]
    :unfitting_trace(routes) => {
      traced = move_texts(rules, position, routes, style, :squares_only).join(" or ")
      ["The piece was set down as in {traced}, which doesn't fit what followed."]
    }
    :impossible_change(Change { action: :lift, square, .. }) => [
      "A lift was sensed from {square}, which was empty. The board may have missed a change.",
    ]
    :impossible_change(Change { action: :place, square, .. }) => [
      "A placement was sensed on {square}, which was occupied. The board may have missed a change.",
    ]
    :irregular(:illegal_move(move)) => [illegal_move_text(move, position)]
    :irregular(:removal(squares)) => ["Taken off the board with no move: {squares}. Play went on."]
    :oddity(oddity) => [oddity_text(oddity)]
    :loose_end(end) => loose_end_lines(end)
    :doubtful_result(outcome) => [
      "The result is {outcome.score}, but {position.to_move.title} has no move left.",
    ]
  }
}

// This avoids a move's notation, which is kept for legal ones.
fn illegal_move_text(move: Move, position: Position) -> Text {
  var text = "{move.piece.side.title}'s piece went from {move.from} to {move.to}"
  if move.is_capture() { text += " and took {move.captured}" }
  text + if move.piece.side == position.to_move { ", which isn't legal." } else { ", out of turn." }
}

fn oddity_text(oddity: Oddity) -> Text {
  var span = "for {clock_text(oddity.time)}"
  if oddity.moves > 0 {
    span += ", through {oddity.moves.with_noun("move", "moves")}"
  }

  match oddity.kind {
    :stray => "A piece stood on {oddity.square} {span}, which no move explains."
    :missing => "The piece on {oddity.square} was off the board {span}."
    :uncleared => "The captured piece on {oddity.square} stayed on the board {span}."
  }
}

// A note lists at most this many changes, squares or compulsory captures.
const most_listed = 8

fn loose_end_lines(end: LooseEnd) -> List<Text> {
  var lines: List<Text> = ["The moves stop here, and the board doesn't end in this position."]
  if end.changes is [first, ..] {
    listed =
      end.changes.first_items(most_listed).map(change => "{change.action.name} {change.square}")
    span = clock_text(end.changes[end.changes.size - 1].time - first.time)
    more = if end.changes.size > most_listed {
      ", ... ({end.changes.size} changes in {span})"
    } else {
      ""
    }

    lines.push("Not explained: {listed.join(", ")}{more}.")
  }

  if end.is_set_up_again {
    lines.push("Those changes end with the pieces set up for a new game.")
  } else if end.missing.count() + end.strays.count() <= most_listed {
    if not end.missing.is_empty() { lines.push("Left empty: {end.missing}.") }
    if not end.strays.is_empty() { lines.push("Left occupied: {end.strays}.") }
  }

  lines
}

fn forced_captures(rules: Rules, position: Position, style: Style) -> List<Text> {
  moves = legal_moves(rules, position)
  if moves.is_empty() or not moves.all(move => move.is_capture()) { return [] }
  var choices = move_texts(rules, position, moves.first_items(most_listed), style, :squares_only)
  if moves.size > most_listed { choices.push("one of {moves.size - most_listed} more") }
  ["{position.to_move.title} has to capture: {choices.join(" or ")}."]
}
