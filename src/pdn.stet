// Writes the recovered games as PDN, which draughts databases read.
import printf
import ./attention { Note }
import ./games { Game }
import ./notation { Style, elapsed_text, move_numbers, move_texts }
import ./scoresheet { Scoresheet, Turn }
import ./sentences { note_sentences }

// A name, and its value.
type Tag = (Text, Text)

// The user's own tags, which come first in every game.
pub type GivenTags = List<Tag>
  where it.all(tag => is_word(tag.0)), "takes a name of ASCII letters only",
    not it.any(tag => is_reserved(tag.0)), "can't set White, Black, Title, Result or FEN",
    Set.of(it.map(tag => tag.0)).size == it.size, "has the same name twice"

fn is_word(name: Str) -> Bool {
  not name.is_empty() and name.bytes.all(byte => byte.is_letter())
}

fn is_reserved(name: Str) -> Bool { name is "White" | "Black" | "Title" | "Result" | "FEN" }

// What a reader assumes if there's no FEN tag, whatever the event's settings say.
const usual_start = "W:W31-50:B1-20"

pub fn pdn(games: [Game], given: GivenTags, style: Style) -> Text {
  games.map(game => game_text(game, given, style)).join("\n")
}

fn game_text(game: Game, given: GivenTags, style: Style) -> Text {
  lines = (given + tags_of(game)).map(tag => tag_line(tag)) + [""] + move_lines(game, style)
  "{lines.join("\n")}\n{score(game)}\n"
}

fn score(game: Game) -> Str { game.outcome?.score else "*" }

fn tags_of(game: Game) -> List<Tag> {
  var tags: List<Tag> = match game.title.cut_text(" - ") {
    (white, some(black)) => [("White", white), ("Black", black)]
    ("", none) => [("White", "?"), ("Black", "?")]
    (title, none) => [("White", "?"), ("Black", "?"), ("Title", title)]
  }

  tags.push(("Result", score(game)))
  start = game.sheet.start.fen()
  if start != usual_start { tags.push(("FEN", start)) }
  tags
}

fn tag_line(tag: Tag) -> Text {
  (name, value) = tag
  escaped = printf.replace_control_chars(value).replace(`\`, `\\`).replace(`"`, `\"`)
  "[{name} \"{escaped}\"]"
}

spec fn are_placed(
  sheet: Scoresheet,
  notes: [Note],
  style: Style,
  by_position: [List<Text>],
) -> Bool {
  every note in notes {
    0 <= note.turn < by_position.size and by_position[note.turn].has(note_line(sheet, note, style))
  }
}

// Returns a line for each turn, and one for each note, before the turn from its position.
fn move_lines(game: Game, style: Style) -> List<Text> {
  claim every note in game.notes { result.has(note_line(game.sheet, note, style)) }

  sheet = game.sheet
  numbers = move_numbers(sheet)
  var by_position = List.filled(sheet.turns.size + 1, List<Text>())
  for at, note in game.notes {
    invariant are_placed(sheet, game.notes[..at], style, by_position)

    by_position[note.turn].push(note_line(sheet, note, style))
  }

  for at, turn in sheet.turns {
    by_position[at].push(turn_line(sheet, numbers[at], turn, style))
  }

  by_position.flat_map(lines => lines)
}

fn note_line(sheet: Scoresheet, note: Note, style: Style) -> Text {
  "\{Line {note.mark.line}: {note_sentences(sheet, note, style).join(" ")}}"
}

fn turn_line(sheet: Scoresheet, number: Int, turn: Turn, style: Style) -> Text {
  routes = move_texts(sheet.rules, turn.before, turn.routes, style, :squares_only)
  played = routes.first() else return "/FEN \"{turn.after.fen()}\"/"
  label = if turn.side == sheet.rules.start.to_move { "{number}." } else { "{number}..." }
  var line = "{label} {played}"
  if turn.thinking() is some(time) { line += " \{[%emt {elapsed_text(time)}]}" }
  for route in routes[1..] { line += " ({label} {route})" }
  line
}
