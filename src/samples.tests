// Rules, positions and logs that the tests share.
import ./board_log { parse_log }
import ./games { Game, recover_games }
import ./grid { Grid }
import ./position { Position, parse_fen }
import ./recording { Change, Mark, Recording }
import ./rules { Powers, Rules, parse_rules }

pub const international_json: [u8] = embed "../rules/international.json"
pub const orthogonal_json: [u8] = embed "../rules/orthogonal.json"

pub type Variant = international | brazilian | russian | english | orthogonal | mirrored_casual

pub fn Variant.rules(self) -> Rules {
  match self {
    :international => parse_rules(international_json) catch e { panic("{e.reason}") }
    :orthogonal => parse_rules(orthogonal_json) catch e { panic("{e.reason}") }
    :brazilian => {
      rules = Rules { ..international(), board: Grid { rows: 8, columns: 8, squares: :dark_left } }
      Rules { ..rules, start: position_of(rules, "W:W21-32:B1-12") }
    }
    :russian => Rules { ..Variant.brazilian.rules(), capturing: :compulsory, crowning: :at_once }
    :english => {
      rules = Variant.brazilian.rules()
      Rules {
        ..rules,
        men: Powers { ..rules.men, capture: [:diagonally_forward] },
        kings: Powers { ..rules.kings, range: :short },
        capturing: :compulsory,
        crowning: :ends_the_move,
      }
    }
    :mirrored_casual => Rules {
      ..international(),
      board: Grid { rows: 10, columns: 10, squares: :dark_right },
      capturing: :optional,
      crowning: :ends_the_move,
    }
  }
}

pub fn international() -> Rules { Variant.international.rules() }

pub fn position_of(rules: Rules, fen: Str) -> Position {
  parse_fen(rules.board, fen) else panic("a test's position is FEN")
}

// A few squares, so that random changes often make moves, fouls and several notes at a time.
// White's man on 38 can capture in a circle.
pub const small_world = "W:W38,K46:B22,23,32,33,K5"
pub const squares_in_reach: List<Int> = [38, 46, 22, 23, 32, 33, 5, 18, 27, 28, 29, 37, 41, 10]

// Writes a log from a shorthand. "-32 +28" lifts from 32 and places on 28, a second apart, and "9s"
// waits that much longer. A change may also give its own time, as in "1.4-32". The clock starts at
// 0, with a `position` line if the shorthand begins with FEN, and otherwise with a `game` line.
pub fn log_of(shorthand: Str) -> Text {
  var start = "0 game\n", changes = "", now = 0
  for word in shorthand.words() {
    if word.has(':') {
      start = "0 position {word}\n"
    } else if word.strip_suffix("s") is some(seconds) {
      now += seconds.to_int() else panic("a wait is a number of seconds")
    } else {
      timed = if word[0].is_digit() { "{word}" } else { "{now + 1}{word}" }
      line = timed.replace("-", " lift ").replace("+", " place ")
      now = line.cut(' ').0.cut('.').0.to_int() else panic("a time is a number of seconds")
      changes += "{line}\n"
    }
  }

  start + changes
}

pub fn recording_of(rules: Rules, log: Str) -> Recording {
  recordings = parse_log(rules, log) catch e { panic("line {e.line} of a test's log is wrong") }
  recordings[0]
}

// The log's first game, and one more for each time that the pieces are set up again.
pub fn games_of(rules: Rules, log: Str) -> List<Game> {
  recover_games(rules, recording_of(rules, log))
}

pub fn change_at(recording: Recording, mark: Mark) -> Change {
  recording.changes.first_where(change => change.mark == mark) else panic("no change is there")
}
