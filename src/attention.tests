import random
import ./games { recover_games }
import ./hands { Hands }
import ./one_hand { OneHand, Pace }
import ./rules { Rules }
import ./samples { Variant, change_at, games_of, log_of, recording_of }
import ./witness { expect_arbiter_told }

// Describes each note by its concern, its turn and its first change.
fn notes(shorthand: Str, variant: Variant = :international) -> List<Text> {
  rules = variant.rules()
  recording = recording_of(rules, log_of(shorthand))
  recover_games(rules, recording)[0].notes.map(note => {
    concern: Text = match note.concern {
      :loose_end(end) => "loose_end [{end.missing}] [{end.strays}]"
      :oddity(oddity) => "{oddity.kind} {oddity.square} for {oddity.time}, {oddity.moves} moves"
      :impossible_change(_) => "impossible_change"
      else => "{note.concern}"
    }

    change = change_at(recording, note.mark)
    "{concern} after {note.turn}: {change.action.name} {change.square}"
  })
}

test "a game that ends tidily needs no note" {
  ending = each("", "-28 +28", "-19 +23 -28 +19", "-19 +23 -28 +19 -23")
  expect notes("-32 +28 {ending}") == []
  expect notes("W:W32,33:B1,2 -32 +28 9s -1 -28 -33 -2") == []
  expect notes("W:W28,46:B1,23 -28 +19 -23 +29 -29 9s -1 -19 -46") == []
}

test "a log that ends with the board out of place" {
  expect notes("-32 +28 -19") == ["loose_end [19] [] after 1: lift 19"]
  expect notes("-32 +28 +25") == ["loose_end [] [25] after 1: place 25"]
  expect notes("-32 -1 +28") == ["loose_end [1] [] after 1: place 28"]
}

test "a change that the board can't have seen" {
  expect notes("-32 +28 +28 -25 -19 +23")
    == ["impossible_change after 1: place 28", "impossible_change after 1: lift 25"]
}

test "routes need an arbiter only if they leave different positions" {
  expect notes("W:WK46:B1,37,19 -46 +14 -37 -19") == []
  expect notes("W:W22,29:B4,9,10,17,18 -22 +6", :english) == ["unsure_capture after 0: place 6"]
}

test "a single jump has no stops to show, so another route's rule it out" {
  start = "B:W6,7,14,15,23:BK18"
  around = "-18 +9 -9 +2 -2 +11 -11 +18 -18 +27"
  expect notes("{start} -18 +27 {each("-23 9s -6 +1", "-6 -7 -14 -15 -23")}", :russian) == []
  expect notes("{start} {around} -23 9s -6 +1", :russian) is [note]
    and note.starts_with("unfitting_trace")
}

test "a move that stood for a while and was taken back" {
  expect notes("-32 +28 3s -28 +32 -33 +29") == []
  expect notes("-32 +28 20s -28 +32 -33 +29") == ["stray 28 for 21s, 0 moves after 0: place 28"]
  expect notes("-32 +28 20s -28 +32") == ["stray 28 for 21s, 0 moves after 0: place 28"]
}

test "a move that was played in place of a capture, and then corrected" {
  expect notes("-32 +28 -19 +23 -31 +27 30s -27 +31 -28 +19 -23")
    == ["stray 27 for 31s, 0 moves after 2: place 27"]
}

test "a player may pause in the middle of a capture" {
  expect notes("W:W28:B1,23,14 -28 +19 20s -19 +10 -23 -14") == []
}

test "a pause partway through a slide gets a note" {
  (start, finish) = ("B:WK46,36:BK5,15 -5 +10 -10 +14", "-14 +19 -46 +5 -19")
  expect notes("{start} 3s {finish}") == []
  expect notes("{start} 4s {finish}") == ["stray 14 for 5s, 0 moves after 0: place 14"]
}

test "a pause where a captured piece has just been cleared gets a note" {
  expect notes("W:W28:BK34,23 -28 +19 -23 -34 +29 -29 +23 9s -23 +18")
    == ["stray 23 for 10s, 0 moves after 1: place 23"]
  expect notes("W:WK32:B1,23 -23 -32 +28 -28 +23 9s -23 +19")
    == ["stray 23 for 10s, 0 moves after 0: place 23"]
}

test "a move that's taken back from a square that was just cleared" {
  expect notes("-32 +28 -19 +23 -28 +19 -23 9s -14 +23 30s -23 +14 9s -13 +24 -19")
    == ["stray 23 for 31s, 0 moves after 3: place 23"]
}

test "a capture that's begun, put back and thought over is no pause" {
  expect notes("W:W28:B1,23 -23 -28 +23 +28 20s -23 -28 +19") == []
  expect notes("W:W38:B5,22,23,32,33 -38 +38 20s -38 -22 -23 -32 -33 +38") == []
}

test "a captured piece that stays while the game goes on" {
  game = "W:W28,46:B1,23 -28 +19 -1 +6 -46 +41"
  expect notes("{game} -23 -6 +11") == []
  expect notes("{game} -6 +11 -23") == ["uncleared 23 for 7s, 3 moves after 1: place 19"]
  expect notes("{game} -6 +11") == ["uncleared 23 for 6s, 3 moves after 1: place 19"]
}

test "a piece that's off the board while the game goes on" {
  expect notes("-32 +28 -1 -19 +23 -28 +19 -23 +1") == ["missing 1 for 6s, 2 moves after 1: lift 1"]
}

test "the notes keep up with the game after a piece is knocked off in the middle of a move" {
  game = "W:W46:B1,5 -46 +41 9s -1 -5 +6 9s"
  later = "-41 +36 9s -6 +11 9s -36 +31 9s -11 +16 9s"
  lost = "irregular(removal(5)) after 2: place 6"
  expect notes("{game} {later}") == [lost]
  expect notes("{game} {later} +25 -31 +26 -16 +21 -25")
    == [lost, "stray 25 for 5s, 2 moves after 7: place 25"]
}

test "a missed placement is noticed when the pieces are packed away" {
  expect notes("W:W32,33:B1,2 -32 +28 9s -1 9s -6 -28 -33 -2")
    == ["impossible_change after 1: lift 6"]
}

// How many changes in a row one square's sensor misses. After two, its next change looks possible.
table Lapse | changes: Int {
  once      | 1
  twice     | 2
  for_good  | 1_000_000
}

// Leaves this line out of the log, and perhaps later ones about the same square.
fn with_lapse(log: Str, first: Int, lapse: Lapse) -> Text {
  lines = log.lines()
  var kept = "", missed = 0
  for at, line in lines {
    is_same_square = line.cut_last(' ').1 == lines[first].cut_last(' ').1
    if at >= first and is_same_square and missed < lapse.changes {
      missed += 1
    } else {
      kept += "{line}\n"
    }
  }

  kept
}

fn expect_lapse_reported(rules: Rules, log: Str, line: Int, lapse: Lapse) {
  recording = recording_of(rules, with_lapse(log, line, lapse))
  games = recover_games(rules, recording)
  expect games.size == 1
  expect_arbiter_told(recording, games[0])
}

test "the arbiter is told of changes that the board missed in a random game" {
  set_time_limit(120s)
  (rules, lapse, seed) = (each(Variant.all).rules(), each(Lapse.all), each(0..24))
  var rng = random.new(seed), hands = Hands.new(rules, seed, [0.0, 0.3][seed % 2])
  hands.play_game(rng.between(4, 100))
  expect_lapse_reported(rules, hands.log, rng.between(1, hands.log.lines().size - 1), lapse)
}

test "the arbiter is told of a missed change near a game's end, whether or not it's packed away" {
  set_time_limit(120s)
  (rules, seed, from_end) = (each(Variant.all).rules(), each(0..3), each(1..=8))
  var hands = Hands.new(rules, seed, 0.3)
  hands.play_game(14)
  line = hands.log.lines().size - from_end
  if each(false, true) { hands.pack_away() }
  expect_lapse_reported(rules, hands.log, line, :once)
}

test "the arbiter is told of changes that the board missed in the middle of a slide" {
  set_time_limit(120s)
  (rules, lapse, seed) = (each(Variant.all).rules(), each(Lapse.all), each(0..24))
  var rng = random.new(seed), hand = OneHand.new(rules, seed, Pace.all[seed % 4])
  hand.play_game(16)
  expect_lapse_reported(rules, hand.slid, rng.between(1, hand.slid.lines().size - 1), lapse)
}

// Returns those of the four results that get a note when the game ends like this.
fn doubted_results(shorthand: Str) -> List<Str> {
  rules = Variant.international.rules()
  ["2-0", "1-1", "0-2", "0-0"].filter(score => {
    game = games_of(rules, log_of(shorthand) + "99 result {score}")[0]
    game.notes.last()?.concern is some(:doubtful_result(_))
  })
}

test "a side that has no move left has to lose" {
  expect doubted_results("W:W28:B23 -28 +19 -23") == ["1-1", "0-2", "0-0"]
  expect doubted_results("B:W28:B23 -23 +32 -28") == ["2-0", "1-1", "0-0"]
  expect doubted_results("-32 +28") == []
}

test "a result is doubted even if the side is only blocked, or the game has no moves or other notes" {
  expect doubted_results("B:W41,47:B36") == ["1-1", "0-2", "0-0"]
  expect doubted_results("W:W28:B23 -28 +19 -23 +1") == ["1-1", "0-2", "0-0"]

  // It's the other side that's blocked.
  expect doubted_results("W:W41,47:B36") == []
}
