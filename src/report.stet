// Writes out the recovered games.
import printf
import unicode
import ./attention { Note }
import ./diagram { diagram }
import ./games { Game }
import ./moves { Move, legal_moves }
import ./notation { Style, clock_text, move_numbers, move_texts }
import ./position { Side }
import ./scoresheet { Scoresheet }
import ./sentences { note_sentences }

pub fn report(games: [Game], style: Style) -> Text {
  if games.is_empty() { return "The log has no games.\n" }
  List.filled_by(games.size, at => game_text(at + 1, games[at], style)).join("\n")
}

fn game_text(number: Int, game: Game, style: Style) -> Text {
  sheet = game.sheet
  var text = "Game {number}"
  if not game.title.is_empty() { text += ": {printf.replace_control_chars(game.title)}" }
  if sheet.start != sheet.rules.start { text += "\nStarting position: {sheet.start.fen()}" }
  text += "\n\n"
  text += if sheet.turns.is_empty() {
    "No moves.\n"
  } else {
    "{move_list(sheet, style)}\n{summary(sheet)}"
  }

  if game.outcome is some(outcome) { text += "Result: {outcome.score}\n" }
  if not game.notes.is_empty() { text += "\nFor the arbiter\n" }
  numbers = move_numbers(sheet)
  for note in game.notes {
    text += "\n{note_text(sheet, numbers[note.turn], note, style)}"
  }

  text
}

fn move_list(sheet: Scoresheet, style: Style) -> Text {
  var rows: List<List<Text>> = [["Move", "Side", "Thinking", "Played"]]
  numbers = move_numbers(sheet)
  for at, turn in sheet.turns {
    thinking = turn.thinking().map(time => clock_text(time)) else "unknown"
    routes = move_texts(sheet.rules, turn.before, turn.routes, style, :with_captured)
    played = routes.first() else "(irregular, leaving {turn.after.fen()})"
    rows.push(["{numbers[at]}", turn.side.title, thinking, played])
    for index in 1..routes.size { rows.push(["", "", "or", routes[index]]) }
  }

  unicode.format_table(rows, [:right, :left, :right])
}

fn summary(sheet: Scoresheet) -> Text {
  totals = Side.all.map(side => "{side.title} {clock_text(sheet.thinking_time(side))}")
  last = sheet.position()
  var text = "Thinking time: {totals.join(", ")}\nFinal position: {last.fen()}\n"
  if legal_moves(sheet.rules, last).is_empty() {
    text += "{last.to_move.title} has no move left.\n"
  }

  text
}

fn note_text(sheet: Scoresheet, move_number: Int, note: Note, style: Style) -> Text {
  (position, mark) = (sheet.position_after(note.turn), note.mark)
  heading =
    "Move {move_number}, {position.to_move.title} to play (line {mark.line}, at {mark.stamp})"
  lines =
    note_sentences(sheet, note, style) + diagram(sheet.rules.board, position) + [position.fen()]
  "{heading}\n{lines.map(line => "  {line}\n").join("")}"
}
