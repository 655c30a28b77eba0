// Replays PDN by the model of the rules, as a database would, with none of the code that writes it.
import ./position { Side }
import ./printout { Printout, read_fen }
import ./rulebook { Route, Rulebook, Setup }

// `setups` has the position before each turn, and after the last.
pub data Replay {
  tags: List<(Text, Text)>,
  setups: List<Setup>,
  turns: List<ReplayedTurn> = [],
  comments: List<(Int, Text)> = [],  // With how many turns came before each.
  score: Text,
}

// An irregular turn has no label and no routes. The time is in tenths of a second.
pub data ReplayedTurn { label: Text = "", thinking: Int? = none, routes: List<Route> = [] }

// Panics at anything that README.md's form of PDN has no place for, or at a move that isn't legal.
// With `reads_short`, a capture may be given by its ends, if no other legal one has them.
pub fn replay_pdn(book: Rulebook, pdn: Str, reads_short: Bool = false) -> List<Replay> {
  sections = (pdn.strip_suffix("\n") else panic("PDN ends with a line break")).split_text("\n\n")
  sections.list()
    .chunks(2)
    .map(game => replay_game(book, game[0].lines(), game[1].lines(), reads_short))
}

fn replay_game(book: Rulebook, tag_lines: [Str], lines: [Str], reads_short: Bool) -> Replay {
  tags = tag_lines.map(line => read_tag(line))
  start = read_fen(tags.first_where(tag => tag.0 == "FEN")?.1 else "W:W31-50:B1-20")
  var replay = Replay { tags, setups: [start], score: lines[lines.size - 1] }
  for line in lines[..lines.size - 1] {
    if inside(line, "\{", "}") is some(comment) {
      expect not comment.has('}')
      replay.comments.push((replay.turns.size, comment))
    } else if inside(line, `/FEN "`, `"/`) is some(fen) {
      replay.turns.push(ReplayedTurn {})
      replay.setups.push(read_fen(fen))
    } else {
      turn = read_turn(book.moves(replay.setups[replay.turns.size]), line, reads_short)
      replay.setups.push(turn.routes[0].after)
      replay.turns.push(turn)
    }
  }

  replay
}

fn inside(text: Str, open: Str, close: Str) -> Str? {
  (try text.strip_prefix(open)).strip_suffix(close)
}

fn read_tag(line: Str) -> (Text, Text) {
  (name, some(quoted)) =
    (inside(line, "[", `"]`) else panic("not a tag")).cut_text(` "`) else panic("a tag has a value")
  var value = "", is_escaped = false
  for char in quoted.chars {
    if char == '\\' and not is_escaped {
      is_escaped = true
      continue
    }

    expect is_escaped == (char is '\\' | '"')
    value.push_char(char)
    is_escaped = false
  }

  expect not is_escaped
  (name, value)
}

fn read_turn(legal: [Route], line: Str, reads_short: Bool) -> ReplayedTurn {
  parts = line.split_text(" (").list()
  words = parts[0].split(' ').list()
  thinking: Int? = match words {
    [_, _] => none
    [_, _, "\{[%emt", time] => read_time(inside(time, "", "]}") else panic("a comment is closed"))
    else => panic("a move is a number, its squares and perhaps a time")
  }

  label = "{words[0]} "
  others = parts[1..].map(part => inside(part, label, ")") else panic("not a variation"))
  routes = ([words[1]] + others).map(squares => {
    var meant = legal.filter(route => route.notation() == squares)
    if reads_short and meant.is_empty() {
      meant = legal.filter(route => route.short_notation() == squares)
    }

    [route] = meant else panic("{squares} isn't just one legal move")
    route
  })

  ReplayedTurn { label: words[0], thinking, routes }
}

fn read_time(time: Str) -> Int {
  [hours, minutes, seconds] = time.split(':').list() else panic("a time is H:MM:SS.S")
  expect minutes.size == 2 and minutes < "60" and seconds.size == 4 and seconds < "60"
  numbers = [hours, minutes, seconds.replace(".", "")].filter_map(text => text.to_int())
  numbers[0] * 36_000 + numbers[1] * 600 + numbers[2]
}

// Expects the same moves, routes, times, positions, notes and result as the printed report has.
pub fn Replay.expect_same_as(self, printed: Printout, settings_start: Setup) {
  expect @setups[0] == (printed.start else settings_start) and @turns.size == printed.rows.size
  for at, row in printed.rows {
    turn = @turns[at]
    expect turn.routes.map(route => (route.path, route.taken)) == row.routes
    if row.leaves is some(after) {
      expect @setups[at + 1] == after
    } else {
      expect turn.label == "{row.number}{dots(row.side, settings_start.to_move)}"
      expect turn.thinking == row.thinking
    }
  }

  if @turns.size > 0 { expect printed.last == @setups[@turns.size] }
  expect @score == (printed.score else "*") and @tags.has(("Result", @score))

  // A note's sentences end in full stops, and the rows of its diagram begin with numbers.
  expect @comments.size == printed.notes.size
  for note in printed.notes {
    sentences = note.body.filter(line => line[0].is_letter() and line.ends_with("."))
    comment = "Line {note.line}: {sentences.join(" ")}"
    setup = read_fen(note.body[note.body.size - 1])
    expect @comments.any(((turn, text)) => text == comment and @setups[turn] == setup)
  }
}

fn dots(side: Side, first_mover: Side) -> Str {
  if side == first_mover { "." } else { "..." }
}
