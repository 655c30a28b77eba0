import random
import ./hands { Foul, Hands, Played }
import ./moves { Move, legal_moves }
import ./one_hand { Habit, OneHand, Pace }
import ./samples {
  Variant, change_at, games_of, international, log_of, position_of, recording_of, small_world,
  squares_in_reach,
}
import ./squares { Square, Squares }
import ./witness { expect_arbiter_told }

test "random games are recovered through untidy hands" {
  set_time_limit(120s)
  (rules, untidiness, seed) = (each(Variant.all).rules(), each(0.0, 0.3, 0.6), each(0..12))
  var hands = Hands.new(rules, seed, untidiness)
  hands.play_game(200)
  games = games_of(rules, hands.log)
  expect games.size == 1 and games[0].sheet.turns.size == hands.played.size
  expect games[0].notes.is_empty()
  for at, turn in games[0].sheet.turns {
    Played { move, thinking } = hands.played[at]
    expect turn.routes.has(move) and turn.after == move.applied_to(turn.before)
    expect turn.thinking() == thinking
  }
}

// Expects just these moves and thinking times, and no note except that two routes fit.
fn expect_recovered(rules: Rules, log: Str, played: [Played]) {
  games = games_of(rules, log)
  expect games.size == 1 and games[0].notes.all(note => note.concern is :unsure_capture)
  expect_played(games[0], played)
}

fn expect_played(game: Game, played: [Played]) {
  expect game.sheet.turns.size == played.size
  for at, turn in game.sheet.turns {
    expect turn.routes.has(played[at].move) and turn.thinking() == played[at].thinking
  }
}

test "slid or carried, at any pace, the moves and thinking times are those that were played" {
  set_time_limit(120s)
  (rules, pace, seed) = (each(Variant.all).rules(), each(Pace.all), each(0..25))
  var hand = OneHand.new(rules, seed, pace)
  hand.play_game(16)
  expect_recovered(rules, hand.carried, hand.played)
  expect_recovered(rules, hand.slid, hand.played)
}

test "a piece that tries other legal squares lands when it comes back" {
  set_time_limit(120s)
  (rules, pace, seed) = (each(Variant.all).rules(), each(Pace.all), each(0..10))
  var hand = OneHand.new(rules, seed, pace, [:wavering])
  hand.play_game(1 + seed)
  expect_recovered(rules, hand.carried, hand.played)
  expect_recovered(rules, hand.slid, hand.played)
}

test "straightening other pieces while one is held changes no move and no time" {
  set_time_limit(120s)
  (rules, pace, seed) = (each(Variant.all).rules(), each(Pace.all), each(0..8))
  habits: List<Habit> = if seed % 2 == 0 { [:fidgeting] } else { [:fidgeting, :wavering] }
  var hand = OneHand.new(rules, seed, pace, habits)
  hand.play_game(1 + seed)
  expect_recovered(rules, hand.slid, hand.played)

  // If a capture is straightened and then cleared, its captor seems to have paused in its place.
  game = games_of(rules, hand.carried)[0]
  expect_played(game, hand.played)
  for note in game.notes {
    expect note.concern is :unsure_capture
      or (note.concern is :oddity(oddity)
        and hand.played[note.turn].move.captured.has(oddity.square))
  }
}

test "a slide that stands until the reply lands is listed, whatever fouls follow it" {
  set_time_limit(120s)
  (rules, pace, seed) = (each(Variant.all).rules(), each(Pace.all), each(0..60))
  var hand = OneHand.new(rules, seed, pace)
  hand.play_game(1 + seed % 4)
  legal_turns = hand.played.size
  for _ in 0..1 + seed % 3 {
    if hand.commit_foul() { hand.play_game(1) }
  }

  turns = games_of(rules, hand.slid)[0].sheet.turns
  for at in hand.standing_slides.filter(at => at < legal_turns) {
    landed = hand.played[..=at].sum(played => played.thinking.ms())
    expect turns.any(turn => turn.routes.has(hand.played[at].move) and turn.ended.ms() == landed)
  }
}

test "pieces that are lifted and put back between the moves change no move and no time" {
  set_time_limit(120s)
  rules = each(Variant.all).rules()
  var hands = Hands.new(rules, each(0..12), 0.0)
  for _ in 0..60 {
    hands.play_game(1)
    hands.straighten_several()
  }

  expect_recovered(rules, hands.log, hands.played)
}

test "each pause partway through a slide, or on a square that's tried, gets a note and ends no move" {
  set_time_limit(120s)
  (rules, seed) = (each(Variant.all).rules(), each(0..25))
  habits: List<Habit> = each([:pausing], [:pausing, :wavering])
  var hand = OneHand.new(rules, seed, :calm, habits)
  hand.play_game(16)
  recording = recording_of(rules, hand.slid)
  game = recover_games(rules, recording)[0]
  expect game.sheet.turns.map(turn => turn.thinking() else 0s)
    == hand.played.map(played => played.thinking)

  // A player may pause at a stop of the route that's listed first, or where the piece started.
  noted = game.notes.filter(note => note.concern is :oddity(_))
  expect noted.map(note => (note.turn, change_at(recording, note.mark).square))
    == hand.pauses.filter(((turn, square)) => {
      route = game.sheet.turns[turn].routes[0]
      square != route.from and not route.stops.has(square)
    })
}

test "a move that stands and is taken back gets a note, isn't listed, and moves no landing" {
  set_time_limit(120s)
  rules = each(Variant.all).rules()
  var hands = Hands.new(rules, each(0..6), 0.0)
  var stood = List<(Int, Square)>()
  for turn in 0..50 { stood.push((turn, hands.think_again() else break)) }
  recording = recording_of(rules, hands.log)
  game = recover_games(rules, recording)[0]
  expect_played(game, hands.played)
  expect game.notes.map(note => (note.turn, change_at(recording, note.mark).square))
    == stood.filter(((turn, square)) => not game.sheet.turns[turn].routes[0].stops.has(square))
}

test "captured pieces that are straightened and left in the way change no move and no time" {
  set_time_limit(120s)
  rules = each(Variant.all).rules()
  var hands = Hands.new(rules, each(0..12), 0.0)
  hands.play_clearing_late(100)
  expect_recovered(rules, hands.log, hands.played)
}

test "packing the pieces away, in any order, changes no move and no time" {
  set_time_limit(120s)
  (rules, pace, seed) = (each(Variant.all).rules(), each(Pace.all), each(0..60))
  var hand = OneHand.new(rules, seed, pace)
  hand.play_game(3)
  hand.pack_away()
  expect_recovered(rules, hand.carried, hand.played)
}

test "games that follow each other in one log are told apart" {
  set_time_limit(120s)
  (rules, seed) = (each(Variant.all).rules(), each(0..6))
  var hands = Hands.new(rules, seed, 0.3), played = List<List<Played>>()
  for most_plies in [200, 12, 41] {
    hands.play_game(most_plies)
    played.push(hands.played)
    hands.set_up_again()
  }

  games = games_of(rules, hands.log)
  expect games.map(game => game.sheet.turns.size) == played.map(moves => moves.size)
  for number, game in games {
    for at, turn in game.sheet.turns { expect turn.routes.has(played[number][at].move) }
    expect (game.sheet.turns[0].thinking() is none) == (number > 0)
    expect game.notes.map(note => note.concern is :loose_end(end) and end.is_set_up_again) == [true]
  }
}

test "an illegal move in a random game is reported, and costs no other move" {
  set_time_limit(120s)
  (rules, seed) = (international(), each(6..36))
  var hands = Hands.new(rules, seed, 0.3)
  hands.play_game(seed)
  expect hands.commit(:man_sideways)
  hands.play_game(12)

  games = games_of(rules, hands.log)
  expect games.size == 1 and games[0].sheet.turns.size == hands.played.size
  expect games[0].notes.map(note => (note.turn, note.concern))
    == [(seed, :irregular(:illegal_move(hands.played[seed].move)))]
  for at, turn in games[0].sheet.turns {
    expect if at == seed { turn.routes.is_empty() } else { turn.routes.has(hands.played[at].move) }
  }
}

// Plays to a point anywhere in a game, and then to the first chance of this foul. Returns the turn
// at which it was committed.
fn play_to_a_foul(edit hands: Hands, foul: Foul, seed: Int) -> Int? {
  var rng = random.new(seed), whole = copy hands
  whole.play_game(150)
  hands.play_game(rng.below(whole.played.size))
  for _ in 0..20 {
    turn = hands.played.size
    if hands.commit(foul) { return turn }
    hands.play_game(1)
  }

  none
}

// The search reads these games differently, and the arbiter is still told at the right move. In the
// first, the piece brushes a square that it could legally go to. In the others, the log ends as the
// piece is captured onto the square that it came from, so the list stops before it.
const misread_fouls: List<(Variant, Foul, Int)> = [
  (:international, :wrong_square, 2),
  (:brazilian, :shirked_capture, 10),
  (:russian, :shirked_capture, 10),
]

test "an illegal move by any piece, under any rules, is reported and costs no other move" {
  set_time_limit(120s)
  (variant, foul, seed) =
    (each(Variant.all), each(Foul.wrong_square, Foul.shirked_capture), each(0..16))
  rules = variant.rules()
  var hands = Hands.new(rules, seed, 0.3)
  fouled = play_to_a_foul(edit hands, foul, seed) else return
  hands.play_game(seed % 9)

  recording = recording_of(rules, hands.log)
  games = recover_games(rules, recording)
  expect games.size == 1 and games[0].notes.size == 1
  expect_arbiter_told(recording, games[0])
  (note, turns) = (games[0].notes[0], games[0].sheet.turns)
  if misread_fouls.has((variant, foul, seed)) {
    began = turns[fouled - 1].ended
    expect began < change_at(recording, note.mark).time <= began + hands.played[fouled].thinking
    return
  }

  expect note.turn == fouled and turns.size == hands.played.size
  expect note.concern == :irregular(:illegal_move(Move { ..hands.played[fouled].move, stops: [] }))
  for at, turn in turns {
    Played { move, thinking } = hands.played[at]
    expect if at == fouled { turn.routes.is_empty() } else { turn.routes.has(move) }
    expect turn.side == move.piece.side and turn.thinking() == thinking
  }
}

// These can look just like a legal game, as when a king moves twice along one line.
test "a move out of turn or a lost piece gets a note, unless the board agrees with a legal game" {
  set_time_limit(120s)
  (rules, seed) = (each(Variant.all).rules(), each(0..16))
  var hands = Hands.new(rules, seed, 0.3)
  _ = play_to_a_foul(edit hands, each(Foul.out_of_turn, Foul.lost_piece), seed) else return
  hands.play_game(seed % 9)

  recording = recording_of(rules, hands.log)
  game = recover_games(rules, recording)[0]
  expect_arbiter_told(recording, game)
  for at, turn in game.sheet.turns {
    expect turn.routes.is_empty()
      == game.notes.any(note => note.turn == at and note.concern is :irregular(_))
  }
}

fn thinking_times(rules: Rules, log: Str) -> List<Duration?> {
  turns = games_of(rules, log)[0].sheet.turns
  turns.filter(turn => not turn.routes.is_empty()).map(turn => turn.thinking())
}

test "a lost piece doesn't start the clock again" {
  later = "9s -1 +6 9s -41 +36 9s -6 +11 9s -36 +31"
  rules = international()
  expect thinking_times(rules, log_of("W:W46:B1,5 -46 +41 50s -5 {later}"))[1] == 62s

  // Nor does it start one that wasn't running.
  log = log_of("-5 9s -32 +28 9s -16 +21 9s -37 +32 9s -11 +16").trim_prefix("0 game")
  expect thinking_times(rules, log) == [none, 11s, 11s, 11s]
}

test "wherever a piece is lost, each move is timed from the landing of the move before it" {
  set_time_limit(120s)
  (rules, seed) = (each(Variant.all).rules(), each(0..12))
  var hands = Hands.new(rules, seed, 0.0)
  hands.play_game(seed * 2)
  expect hands.commit(:lost_piece)
  hands.play_game(8)
  expect thinking_times(rules, hands.log).filter_map(time => time)
    == hands.played.map(played => played.thinking)
}

type Touch { square: u8, is_followed_by_a_pause: Bool }
type Touches = List<Touch> where it.size <= 40

// Each touch lifts the piece from one of these squares, or places one there if it's empty.
fn shorthand_of(touches: [Touch], squares: [Int], edit board: Squares) -> Text {
  var shorthand = ""
  for touch in touches {
    square = squares[touch.square % squares.size]
    shorthand += if board.has(square) { " -{square}" } else { " +{square}" }
    board = if board.has(square) { board.removing(square) } else { board.adding(square) }
    if touch.is_followed_by_a_pause { shorthand += " 9s" }
  }

  shorthand
}

test "pieces that are only lifted and put back, in any order, never move" (touches: Touches) {
  rules = international()
  home = position_of(rules, small_world).occupied()
  var board = copy home
  var shorthand =
    small_world + shorthand_of(touches, home.list().map(square => Int(square)), edit board)
  for square in home.difference(board).list() { shorthand += " +{square}" }
  games = games_of(rules, log_of(shorthand))
  expect games.map(game => game.sheet.turns.size) == [0]
}

test "whatever is sensed, the moves are legal, and no mismatch goes unreported" (touches: Touches) {
  rules = Rules { ..international(), capturing: :optional }
  var position = position_of(rules, small_world), board = position.occupied()
  log = log_of(small_world + shorthand_of(touches, squares_in_reach, edit board))
  game = games_of(rules, log)[0]

  var captured = Squares.empty()
  for at, turn in game.sheet.turns {
    for route in turn.routes {
      expect legal_moves(rules, position).has(route)
      captured = captured.union(route.captured)
    }

    expect not turn.routes.is_empty() or game.notes.any(note => note.turn == at)
    position = turn.routes.first().map(route => route.applied_to(position)) else turn.after
  }

  is_in_place = position.occupied().difference(board).is_empty()
    and board.difference(position.occupied()).difference(captured).is_empty()
  expect is_in_place or board.is_empty() or not game.notes.is_empty()
}

// Puts a result after this many of a log's lines, at the time of the last of them.
fn with_result(lines: [Str], count: Int) -> Text {
  result_line = "{lines[count - 1].cut(' ').0} result 1-1"
  "{lines[..count].join("\n")}\n{result_line}\n{lines[count..].join("\n")}"
}

test "wherever a result comes, the games are those of a log that ends there" {
  set_time_limit(120s)
  (rules, seed) = (each(Variant.all).rules(), each(0..12))
  var rng = random.new(seed), hands = Hands.new(rules, seed, 0.3)
  hands.play_game(12)
  hands.set_up_again()
  hands.play_game(12)
  hands.pack_away()
  lines = hands.log.lines()
  count = rng.between(1, lines.size)

  var expected = games_of(rules, lines[..count].join("\n"))
  expected[expected.size - 1].outcome = :draw
  expect games_of(rules, with_result(lines, count)) == expected
}

test "the last game that's listed gets the result, though the pieces are set up after it" {
  rules = international()
  var hands = Hands.new(rules, 0, 0.0)
  for _ in 0..2 {
    hands.play_game(30)
    hands.set_up_again()
  }

  games = games_of(rules, "{hands.log}9999 result 0-2")
  expect games.map(game => game.outcome) == [none, :black_wins]
}
