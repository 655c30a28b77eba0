// Writes out the recovered games.
import printf
import unicode
import ./attention { Concern, LooseEnd, Note }
import ./diagram { diagram }
import ./games { Game }
import ./moves { Move, legal_moves }
import ./notation { Style, move_texts }
import ./oddities { Oddity }
import ./position { Position, Side }
import ./recording { Change }
import ./rules { Rules }
import ./scoresheet { Scoresheet }

pub fn report(games: [Game], style: Style) -> Text {
  if games.is_empty() { return "The log has no games.\n" }
  List.filled_by(games.size, at => game_text(at + 1, games[at], style)).join("\n")
}

fn game_text(number: Int, game: Game, style: Style) -> Text {
  sheet = game.sheet
  var text = "Game {number}"
  if not game.title.is_empty() { text += ": {printf.replace_control_chars(game.title)}" }
  if sheet.start != sheet.rules.start { text += "\nStarting position: {sheet.start.fen()}" }
  text += "\n\n"
  text += if sheet.turns.is_empty() {
    "No moves.\n"
  } else {
    "{move_list(sheet, style)}\n{summary(sheet)}"
  }

  if game.outcome is some(outcome) { text += "Result: {outcome.score}\n" }
  if not game.notes.is_empty() { text += "\nFor the arbiter\n" }
  numbers = move_numbers(sheet)
  for note in game.notes {
    text += "\n{note_text(sheet, numbers[note.turn], note, style)}"
  }

  text
}

fn move_list(sheet: Scoresheet, style: Style) -> Text {
  var rows: List<List<Text>> = [["Move", "Side", "Thinking", "Played"]]
  numbers = move_numbers(sheet)
  for at, turn in sheet.turns {
    thinking = turn.thinking().map(time => clock_text(time)) else "unknown"
    routes = move_texts(sheet.rules, turn.before, turn.routes, style, :with_captured)
    played = routes.first() else "(irregular, leaving {turn.after.fen()})"
    rows.push(["{numbers[at]}", turn.side.title, thinking, played])
    for index in 1..routes.size { rows.push(["", "", "or", routes[index]]) }
  }

  unicode.format_table(rows, [:right, :left, :right])
}

// Returns the number of each turn, and then of the one that would come next.
pub fn move_numbers(sheet: Scoresheet) -> List<Int> {
  first_mover = sheet.rules.start.to_move
  var numbers: List<Int> = [1], number = 1
  for turn in sheet.turns {
    if turn.side != first_mover and turn.after.to_move == first_mover { number += 1 }
    numbers.push(number)
  }

  numbers
}

fn summary(sheet: Scoresheet) -> Text {
  totals = Side.all.map(side => "{side.title} {clock_text(sheet.thinking_time(side))}")
  last = sheet.position()
  var text = "Thinking time: {totals.join(", ")}\nFinal position: {last.fen()}\n"
  if legal_moves(sheet.rules, last).is_empty() {
    text += "{last.to_move.title} has no move left.\n"
  }

  text
}

fn note_text(sheet: Scoresheet, move_number: Int, note: Note, style: Style) -> Text {
  (position, mark) = (sheet.position_after(note.turn), note.mark)
  heading =
    "Move {move_number}, {position.to_move.title} to play (line {mark.line}, at {mark.stamp})"
  lines =
    note_sentences(sheet, note, style) + diagram(sheet.rules.board, position) + [position.fen()]
  "{heading}\n{lines.map(line => "  {line}\n").join("")}"
}

pub fn note_sentences(sheet: Scoresheet, note: Note, style: Style) -> List<Text> {
  position = sheet.position_after(note.turn)
  concern_lines(sheet.rules, note.concern, position, style)
    + forced_captures(sheet.rules, position, style)
}

fn concern_lines(rules: Rules, concern: Concern, position: Position, style: Style) -> List<Text> {
  match concern {
    :unsure_capture => [
      "The routes that fit leave different positions. The list goes on from the first.",
    ]
    :unfitting_trace(routes) => {
      traced = move_texts(rules, position, routes, style, :squares_only).join(" or ")
      ["The piece was set down as in {traced}, which doesn't fit what followed."]
    }
    :impossible_change(Change { action: :lift, square, .. }) => [
      "A lift was sensed from {square}, which was empty. The board may have missed a change.",
    ]
    :impossible_change(Change { action: :place, square, .. }) => [
      "A placement was sensed on {square}, which was occupied. The board may have missed a change.",
    ]
    :irregular(:illegal_move(move)) => [illegal_move_text(move, position)]
    :irregular(:removal(squares)) => ["Taken off the board with no move: {squares}. Play went on."]
    :oddity(oddity) => [oddity_text(oddity)]
    :loose_end(end) => loose_end_lines(end)
    :doubtful_result(outcome) => [
      "The result is {outcome.score}, but {position.to_move.title} has no move left.",
    ]
  }
}

// This avoids a move's notation, which is kept for legal ones.
fn illegal_move_text(move: Move, position: Position) -> Text {
  var text = "{move.piece.side.title}'s piece went from {move.from} to {move.to}"
  if move.is_capture() { text += " and took {move.captured}" }
  text + if move.piece.side == position.to_move { ", which isn't legal." } else { ", out of turn." }
}

fn oddity_text(oddity: Oddity) -> Text {
  var span = "for {clock_text(oddity.time)}"
  if oddity.moves > 0 {
    span += ", through {oddity.moves.with_noun("move", "moves")}"
  }

  match oddity.kind {
    :stray => "A piece stood on {oddity.square} {span}, which no move explains."
    :missing => "The piece on {oddity.square} was off the board {span}."
    :uncleared => "The captured piece on {oddity.square} stayed on the board {span}."
  }
}

// A note lists at most this many changes, squares or compulsory captures.
const most_listed = 8

fn loose_end_lines(end: LooseEnd) -> List<Text> {
  var lines: List<Text> = ["The moves stop here, and the board doesn't end in this position."]
  if end.changes is [first, ..] {
    listed =
      end.changes.first_items(most_listed).map(change => "{change.action.name} {change.square}")
    span = clock_text(end.changes[end.changes.size - 1].time - first.time)
    more = if end.changes.size > most_listed {
      ", ... ({end.changes.size} changes in {span})"
    } else {
      ""
    }

    lines.push("Not explained: {listed.join(", ")}{more}.")
  }

  if end.is_set_up_again {
    lines.push("Those changes end with the pieces set up for a new game.")
  } else if end.missing.count() + end.strays.count() <= most_listed {
    if not end.missing.is_empty() { lines.push("Left empty: {end.missing}.") }
    if not end.strays.is_empty() { lines.push("Left occupied: {end.strays}.") }
  }

  lines
}

fn forced_captures(rules: Rules, position: Position, style: Style) -> List<Text> {
  moves = legal_moves(rules, position)
  if moves.is_empty() or not moves.all(move => move.is_capture()) { return [] }
  var choices = move_texts(rules, position, moves.first_items(most_listed), style, :squares_only)
  if moves.size > most_listed { choices.push("one of {moves.size - most_listed} more") }
  ["{position.to_move.title} has to capture: {choices.join(" or ")}."]
}

pub fn nearest_tenths(time: Duration) -> Int { (time.ms() + 50) / 100 }

// Minutes and seconds, to the nearest tenth.
fn clock_text(time: Duration) -> Text {
  tenths = nearest_tenths(time)
  "{tenths / 600}:{(tenths / 10 % 60).zero_pad(2)}.{tenths % 10}"
}

expect [0s, 4.24s, 59.96s, 2h].map(time => clock_text(time))
  == ["0:00.0", "0:04.2", "1:00.0", "120:00.0"]
