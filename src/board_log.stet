// Reads a board's log, whose format is in README.md.
import ./outcome { parse_outcome }
import ./position { parse_fen }
import ./recording { Action, Ending, Mark, Recording }
import ./rules { Rules }

pub table Problem | message: Str {
  not_utf8        | "the line isn't UTF-8"
  bad_time        | "expected a time, such as 14:05:09.25 or 312.5"
  bad_word        | "expected lift, place, game, position or result after the time"
  bad_square      | "expected the number of a square on this board"
  bad_position    | "expected a position on this board, such as W:W31-50:B1-20"
  bad_result      | "expected a result of 2-0, 1-1, 0-2 or 0-0"
  late_position   | "a position has to come before the game's first lift or placement"
  after_result    | "the game already has a result, so a game line has to come first"
  out_of_order    | "the time is earlier than the one before it"
}

pub data BadLine { line: Int, problem: Problem }

// Returns a recording for each `game` line, and one for any lines before the first of those.
pub fn parse_log(rules: Rules, log: [u8]) -> List<Recording> {
  var recordings = List<Recording>(), clock = LogClock {}, line = 0
  for bytes in (log.strip_prefix("\u{feff}") else log).split('\n') {
    line += 1
    if bytes.trim().is_empty() or bytes.trim().starts_with("#") { continue }
    add_line(rules, edit recordings, edit clock, line, bytes) catch problem {
      fail BadLine { line, problem }
    }
  }

  recordings
}

spec fn is_game_line(bytes: [u8]) -> Bool {
  bytes.utf8() is some(text) and text.words().list().get(1) == "game"
}

fn add_line(
  rules: Rules,
  edit recordings: List<Recording>,
  edit clock: LogClock,
  line: Int,
  bytes: [u8],
) {
  // After a result, only a `game` line does anything, and all it does is begin another recording.
  claim if (old recordings).last()?.ending is not none and recordings != old recordings {
    is_game_line(bytes) and recordings[..recordings.size - 1] == old recordings
  }

  words = (bytes.utf8() else fail Problem.not_utf8).words().list()
  if words.get(1) == "game" { clock = LogClock {} }  // It may be on another day, or count from 0.
  time = clock.read(words[0])
  verb = words.get(1) else fail Problem.bad_word
  rest = words[2..].join(" ")
  if verb == "game" {
    return recordings.push(Recording.new(rest, time, rules.start))
  }

  if recordings.is_empty() { recordings.push(Recording.new("", none, rules.start)) }
  edit current = recordings[recordings.size - 1]
  if verb is "position" | "result" and current.ending is not none { fail Problem.after_result }
  if verb == "position" {
    if not current.changes.is_empty() { fail Problem.late_position }
    start = parse_fen(rules.board, rest) else fail Problem.bad_position
    current = Recording.new(current.title, time, start)
    return
  }

  mark = Mark { line, stamp: words[0] }
  if verb == "result" {
    return current.end(Ending { mark, outcome: parse_outcome(rest) else fail Problem.bad_result })
  }

  action = Action.from_name(verb) else fail Problem.bad_word
  square = rules.board.parse_square(rest) else fail Problem.bad_square
  current.add(mark, time, action, square)
}

// A time of day that goes back, and would make a longer gap than this, is taken to be mistyped.
const longest_gap_over_midnight = 3h

// Turns a log's times into ones that keep rising past midnight.
type LogClock { latest: Duration = 0s, past_days: Duration = 0s }

fn LogClock.read(edit self, stamp: Str) -> Duration {
  // An hour of 24 or more counts from the game's first day, and is refused just if it goes back.
  claim if parse_time(stamp) is some(written) and stamp.has(':') and written >= 24h {
    if written < old @latest { fails } else { succeeds and result == written }
  }

  // Any other time adds at most 3 hours to the clock if it goes back, and is unchanged if not.
  claim if succeeds
      and parse_time(stamp) is some(written)
      and (written < 24h or not stamp.has(':')) {
    if (old @past_days) + written < old @latest {
      old @latest <= result <= (old @latest) + 3h
    } else {
      result == (old @past_days) + written
    }
  }

  claim if succeeds { @latest == result }

  var time = parse_time(stamp) else fail Problem.bad_time
  includes_past_days = stamp.has(':') and time >= 24h
  if not includes_past_days {
    time += @past_days
    if stamp.has(':') and time < @latest and time + 24h - @latest <= longest_gap_over_midnight {
      @past_days += 24h
      time += 24h
    }
  }

  if time < @latest { fail Problem.out_of_order }
  @latest = time
  time
}

// Reads H:MM:SS or a count of seconds. Either may have a fraction, of which six places are kept.
fn parse_time(stamp: Str) -> Duration? {
  (whole, fraction) = stamp.cut('.')
  places = fraction else "0"
  if places.is_empty() or not places.bytes.all(byte => byte.is_digit()) { return none }
  micros = try places.first_bytes(6).pad_end(6, '0').parse_digits(10)

  seconds = match whole.split(':').list() {
    [count] => i128(try count.parse_digits(10))
    [hours, minutes, rest] =>
      i128(try hours.parse_digits(10)) * 3600 + try sixtieths(minutes) * 60 + try sixtieths(rest)
    else => return none
  }

  Duration.checked_from_micros(try Int.of(seconds * 1_000_000 + i128(micros)))
}

fn sixtieths(digits: Str) -> Int? {
  number = try digits.parse_digits(10)
  if digits.size == 2 and number < 60 { Int(number) } else { none }
}
