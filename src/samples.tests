// Rules, positions and logs that the tests share.
import ./board_log { parse_log }
import ./grid { Grid }
import ./position { Position, parse_fen }
import ./recording { Change, Mark, Recording }
import ./rules { Powers, Rules, parse_rules }

pub const international_json: [u8] = embed "../rules/international.json"
pub const orthogonal_json: [u8] = embed "../rules/orthogonal.json"

pub type Variant = international | brazilian | russian | english | orthogonal | mirrored_casual

pub fn Variant.rules(self) -> Rules {
  match self {
    :international => parse_rules(international_json) catch e { panic("{e.reason}") }
    :orthogonal => parse_rules(orthogonal_json) catch e { panic("{e.reason}") }
    :brazilian => {
      rules = Rules { ..international(), board: Grid { rows: 8, columns: 8, squares: :dark_left } }
      Rules { ..rules, start: position_of(rules, "W:W21-32:B1-12") }
    }
    :russian => Rules { ..Variant.brazilian.rules(), capturing: :compulsory, crowning: :at_once }
    :english => {
      rules = Variant.brazilian.rules()
      Rules {
        ..rules,
        men: Powers { ..rules.men, capture: [:diagonally_forward] },
        kings: Powers { ..rules.kings, range: :short },
        capturing: :compulsory,
        crowning: :ends_the_move,
      }
    }
    :mirrored_casual => Rules {
      ..international(),
      board: Grid { rows: 10, columns: 10, squares: :dark_right },
      capturing: :optional,
      crowning: :ends_the_move,
    }
  }
}

pub fn international() -> Rules { Variant.international.rules() }

pub fn position_of(rules: Rules, fen: Str) -> Position {
  parse_fen(rules.board, fen) else panic("a test's position is FEN")
}

// Writes a log from a shorthand. "-32 +28" lifts from 32 and places on 28, a second apart, and "9s"
// waits that much longer. A word with a colon is the starting position.
pub fn log_of(shorthand: Str) -> Text {
  var log = "0 game\n", now = 0
  for word in shorthand.words() {
    if word.has(':') {
      log += "0 position {word}\n"
    } else if word.strip_suffix("s") is some(seconds) {
      now += seconds.to_int() else panic("a wait is a number of seconds")
    } else {
      now += 1
      log += "{now} {if word.starts_with("-") { "lift" } else { "place" }} {word[1..]}\n"
    }
  }

  log
}

// The same, where each change begins with its time, as in "1.4-32 2+28".
pub fn timed_log_of(shorthand: Str) -> Text {
  shorthand.words()
    .map(word => {
      if word.has(':') { return "0 position {word}\n" }
      "{word.replace("-", " lift ").replace("+", " place ")}\n"
    })
    .join("")
}

pub fn recording_of(rules: Rules, log: Str) -> Recording {
  recordings = parse_log(rules, log) catch e { panic("line {e.line} of a test's log is wrong") }
  recordings[0]
}

pub fn change_at(recording: Recording, mark: Mark) -> Change {
  recording.changes.first_where(change => change.mark == mark) else panic("no change is there")
}
