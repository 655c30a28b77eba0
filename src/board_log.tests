import ./samples { international }

fn read_log(log: Str) -> List<Recording> { parse_log(international(), log) }

test "each game line begins a recording" {
  games = read_log(
    "\u{feff}# board 4\r\n1 lift 32\r\n\n9 game  Diop - Ndiaye\n9 position B:W28:B19\n"
      + "12.5 lift 19\n13\tplace 23"
  )

  expect games.map(game => (game.title, game.clock_start)) == [("", none), ("Diop - Ndiaye", 9s)]
  expect games[1].start.fen() == "B:W28:B19"
  expect games[1].changes.map(change => (change.mark.line, change.time, change.board.text()))
    == [(6, 12.5s, "28"), (7, 13s, "23, 28")]
  expect read_log("").is_empty()
}

test "times keep rising past midnight" {
  games = read_log("23:59:59.5 lift 32\n00:00:00.25 place 28\n0:00:01.1234567 lift 19")
  expect games[0].changes.map(change => change.time - 24h) == [-500ms, 250ms, 1_123_456us]
}

test "each game has its own clock" {
  games = read_log("18:00:00 game\n18:00:05 lift 32\n09:00:00 game\n0 game")
  expect games.map(game => game.clock_start) == [18h, 9h, 0s]
}

test "a line that can't be read is refused, by its number" {
  (text, problem) = each(
    ("lift 32", Problem.bad_time),
    ("1:60:00 lift 32", Problem.bad_time),
    ("7. lift 32", Problem.bad_time),
    ("9999999999999999 lift 32", Problem.bad_time),
    ("7", Problem.bad_word),
    ("7 drop 32", Problem.bad_word),
    ("7 lift 51", Problem.bad_square),
    ("7 lift 31 32", Problem.bad_square),
    ("7 result", Problem.bad_result),
    ("7 result 1-0", Problem.bad_result),
    ("7 result *", Problem.bad_result),
    ("7 result 2-0 resigned", Problem.bad_result),
    ("4 result 2-0", Problem.out_of_order),
    ("7 position W:W1:B2", Problem.late_position),
    ("4 lift 31", Problem.out_of_order),
    ("0:00:04.9 place 28", Problem.out_of_order),
  )

  expect read_log("5 lift 32\n{text}") fails BadLine { line: 2, problem }
}

test "a line that can't follow a result is refused, by its number" {
  (text, problem) = each(
    ("9 result 2-0", Problem.after_result),
    ("9 position W:W1:B2", Problem.after_result),
    ("9 lift 51", Problem.bad_square),
    ("9 drop 32", Problem.bad_word),
    ("6 lift 32", Problem.out_of_order),
  )

  before = each("5 game\n7 result 2-0", "5 result 2-0\n7 lift 32")
  expect read_log("{before}\n{text}") fails BadLine { line: 3, problem }
}

test "a result ends the recording, until the next game line" {
  score = each("2-0", "1-1", "0-2", "0-0")
  games = read_log("1 lift 32\n2 result {score}\n3 place 28\n0 game\n0 position W:W1:B2\n1 lift 1")
  expect games.map(game => game.changes.map(change => change.mark.line)) == [[1], [6]]
  expect games[0].ending?.outcome.score == score and games[1].ending is none
  expect games[0].ending?.mark == Mark { line: 2, stamp: "2" }
}

expect read_log("1 position W:W51:B2") fails BadLine { line: 1, problem: :bad_position }
expect parse_log(international(), [255]) fails BadLine { line: 1, problem: :not_utf8 }

fn time_of_day(time: Duration) -> Text {
  (seconds, ms) = (time.ms() / 1000 % 86_400, time.ms() % 1000)
  "{seconds / 3600}:{(seconds / 60 % 60).zero_pad(2)}:{(seconds % 60).zero_pad(2)}.{ms.zero_pad(3)}"
}

// The time between two lines. It's under a day, and often at the limit or just beside it.
type Gap { hours: u8, ms: u8 }

fn Gap.time(self) -> Duration {
  Duration.from_ms((Int(@hours) * 3_600_000 + @ms % 3 - 1).floor_mod(86_400_000))
}

test "times of day are read as they passed, up to a gap of over 3 hours at midnight" (
  gaps: List<Gap>,
) {
  var log = "", times = List<Duration>()
  for at, gap in gaps {
    before = times.last() else 0s
    times.push(before + gap.time())
    log += "{time_of_day(times[at])} lift 32\n"
    if times[at].ms() / 86_400_000 > before.ms() / 86_400_000 and gap.time() > 3h {
      expect read_log(log) fails BadLine { line: at + 1, problem: :out_of_order }
      return
    }

    expect read_log(log)[0].changes.map(change => change.time) == times
  }
}

test "an hour past 24 counts from the first day, however many midnights have passed" {
  last = each(22, 24, 26, 46, 48, 50, 74)
  log = List.filled_by(last / 2 + 1, n => "{n * 2 % 24}:00:00 lift 32\n").join("")
  for hour in 24..100 {
    adjourned = "{log}{hour}:00:00 lift 32"
    if hour < last {
      expect read_log(adjourned) fails BadLine { line: last / 2 + 2, problem: :out_of_order }
    } else {
      expect read_log(adjourned)[0].changes.last()?.time == 1h * hour
    }
  }
}
