// Writes out the recovered games.
import printf
import unicode
import ./games { Game }
import ./moves { Move, legal_moves }
import ./position { Side }
import ./scoresheet { Scoresheet }

pub fn report(games: [Game]) -> Text {
  if games.is_empty() { return "The log has no games.\n" }
  List.filled_by(games.size, at => game_text(at + 1, games[at])).join("\n")
}

fn game_text(number: Int, game: Game) -> Text {
  sheet = game.sheet
  var text = "Game {number}"
  if not game.title.is_empty() { text += ": {printf.replace_control_chars(game.title)}" }
  if sheet.start != sheet.rules.start { text += "\nStarting position: {sheet.start.fen()}" }
  text += "\n\n"
  text += if sheet.turns.is_empty() {
    "No moves.\n"
  } else {
    "{move_list(sheet)}\n{summary(sheet)}"
  }

  text
}

fn move_list(sheet: Scoresheet) -> Text {
  var rows: List<List<Text>> = [["Move", "Side", "Thinking", "Played"]]
  numbers = move_numbers(sheet)
  for at, turn in sheet.turns {
    thinking = turn.thinking().map(time => clock_text(time)) else "unknown"
    rows.push(["{numbers[at]}", turn.before.to_move.title, thinking, move_text(turn.routes[0])])
    for route in turn.routes[1..] { rows.push(["", "", "or", move_text(route)]) }
  }

  unicode.format_table(rows, [:right, :left, :right])
}

// Returns the number of each turn, and then of the one that would come next.
fn move_numbers(sheet: Scoresheet) -> List<Int> {
  var numbers: List<Int> = [1], number = 1
  for turn in sheet.turns {
    if turn.after.to_move == sheet.rules.start.to_move { number += 1 }
    numbers.push(number)
  }

  numbers
}

fn move_text(move: Move) -> Text {
  if move.is_capture() {
    "{move.notation()} takes {move.captured.numbers()}"
  } else {
    move.notation()
  }
}

fn summary(sheet: Scoresheet) -> Text {
  totals = Side.all.map(side => {
    var total = 0s
    for turn in sheet.turns {
      if turn.before.to_move == side and turn.thinking() is some(time) { total += time }
    }

    "{side.title} {clock_text(total)}"
  })

  last = sheet.position()
  var text = "Thinking time: {totals.join(", ")}\nFinal position: {last.fen()}\n"
  if legal_moves(sheet.rules, last).is_empty() {
    text += "{last.to_move.title} has no move left.\n"
  }

  text
}

// Minutes and seconds, to the nearest tenth.
fn clock_text(time: Duration) -> Text {
  tenths = (time.ms() + 50) / 100
  "{tenths / 600}:{(tenths / 10 % 60).zero_pad(2)}.{tenths % 10}"
}

expect [0s, 4.24s, 59.96s, 2h].map(time => clock_text(time))
  == ["0:00.0", "0:04.2", "1:00.0", "120:00.0"]
