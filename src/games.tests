import ./hands { Hands, Played }
import ./moves { legal_moves }
import ./one_hand { OneHand, Pace }
import ./samples { Variant, international, log_of, position_of, recording_of }
import ./squares { Squares }

test "random games are recovered through untidy hands" {
  set_time_limit(120s)
  (rules, untidiness, seed) = (each(Variant.all).rules(), each(0.0, 0.3, 0.6), each(0..12))
  var hands = Hands.new(rules, seed, untidiness)
  hands.play_game(200)
  games = recover_games(rules, recording_of(rules, hands.log))
  expect games.size == 1 and games[0].sheet.turns.size == hands.played.size
  expect games[0].notes.is_empty()
  for at, turn in games[0].sheet.turns {
    Played { move, thinking } = hands.played[at]
    expect turn.routes.has(move) and turn.after == move.applied_to(turn.before)
    expect turn.thinking() == thinking
  }
}

// Expects just these moves and thinking times, and no note except that two routes fit.
fn expect_recovered(rules: Rules, log: Str, played: [Played]) {
  games = recover_games(rules, recording_of(rules, log))
  expect games.size == 1 and games[0].sheet.turns.size == played.size
  expect games[0].notes.all(note => note.concern is :unsure_capture)
  for at, turn in games[0].sheet.turns {
    expect turn.routes.has(played[at].move) and turn.thinking() == played[at].thinking
  }
}

test "slid or carried, at any pace, the moves and thinking times are those that were played" {
  set_time_limit(120s)
  (rules, pace, seed) = (each(Variant.all).rules(), each(Pace.all), each(0..25))
  var hand = OneHand.new(rules, seed, pace)
  hand.play_game(16)
  expect_recovered(rules, hand.carried, hand.played)
  expect_recovered(rules, hand.slid, hand.played)
}

test "each pause partway through a slide gets a note, and doesn't end the move" {
  set_time_limit(120s)
  (rules, seed) = (each(Variant.all).rules(), each(0..25))
  var hand = OneHand.new(rules, seed, :calm, may_pause: true)
  hand.play_game(16)
  game = recover_games(rules, recording_of(rules, hand.slid))[0]
  expect game.sheet.turns.map(turn => turn.thinking() else 0s)
    == hand.played.map(played => played.thinking)

  // A player may pause at a stop of the route that's listed first.
  noted = game.notes.filter(note => note.concern is :oddity(_))
  expect noted.map(note => (note.turn, note.change.square)) == hand.pauses.filter(
    ((turn, square)) => not game.sheet.turns[turn].routes[0].stops.has(square)
  )
}

test "games that follow each other in one log are told apart" {
  set_time_limit(120s)
  (rules, seed) = (each(Variant.all).rules(), each(0..6))
  var hands = Hands.new(rules, seed, 0.3), played = List<List<Played>>()
  for most_plies in [200, 12, 41] {
    hands.play_game(most_plies)
    played.push(hands.played)
    hands.set_up_again()
  }

  games = recover_games(rules, recording_of(rules, hands.log))
  expect games.map(game => game.sheet.turns.size) == played.map(moves => moves.size)
  for number, game in games {
    for at, turn in game.sheet.turns { expect turn.routes.has(played[number][at].move) }
    expect (game.sheet.turns[0].thinking() is none) == (number > 0)
    expect game.notes.map(note => note.concern is :loose_end(end) and end.is_set_up_again) == [true]
  }
}

test "an illegal move in a random game is reported, and costs no other move" {
  set_time_limit(120s)
  (rules, seed) = (international(), each(6..36))
  var hands = Hands.new(rules, seed, 0.3)
  hands.play_game(seed)
  cheat = hands.cheat() else panic("a man can go sideways this early")
  hands.play_game(12)

  games = recover_games(rules, recording_of(rules, hands.log))
  expect games.size == 1 and games[0].sheet.turns.size == hands.played.size
  expect games[0].notes.map(note => (note.turn, note.concern))
    == [(seed, :irregular(:illegal_move(cheat)))]
  for at, turn in games[0].sheet.turns {
    expect if at == seed { turn.routes.is_empty() } else { turn.routes.has(hands.played[at].move) }
  }
}

// A few squares, so that random changes often make moves. White's man on 38 can capture in a
// circle.
const small_world = "W:W38,K46:B22,23,32,33,K5"
const squares_in_reach: List<Int> = [38, 46, 22, 23, 32, 33, 5, 18, 27, 28, 29, 37, 41, 10]

type Touch { square: u8, is_followed_by_a_pause: Bool }
type Touches = List<Touch> where it.size <= 40

// Each touch lifts the piece from one of these squares, or places one there if it's empty.
fn shorthand_of(touches: [Touch], squares: [Int], edit board: Squares) -> Text {
  var shorthand = ""
  for touch in touches {
    square = squares[touch.square % squares.size]
    shorthand += if board.has(square) { " -{square}" } else { " +{square}" }
    board = if board.has(square) { board.removing(square) } else { board.adding(square) }
    if touch.is_followed_by_a_pause { shorthand += " 9s" }
  }

  shorthand
}

test "pieces that are only lifted and put back, in any order, never move" (touches: Touches) {
  rules = international()
  home = position_of(rules, small_world).occupied()
  var board = copy home
  var shorthand =
    small_world + shorthand_of(touches, home.list().map(square => Int(square)), edit board)
  for square in home.difference(board).list() { shorthand += " +{square}" }
  games = recover_games(rules, recording_of(rules, log_of(shorthand)))
  expect games.map(game => game.sheet.turns.size) == [0]
}

test "whatever is sensed, the moves are legal, and no mismatch goes unreported" (touches: Touches) {
  rules = Rules { ..international(), capturing: :optional }
  var position = position_of(rules, small_world), board = position.occupied()
  log = log_of(small_world + shorthand_of(touches, squares_in_reach, edit board))
  game = recover_games(rules, recording_of(rules, log))[0]

  var captured = Squares.empty()
  for at, turn in game.sheet.turns {
    for route in turn.routes {
      expect legal_moves(rules, position).has(route)
      captured = captured.union(route.captured)
    }

    expect not turn.routes.is_empty() or game.notes.any(note => note.turn == at)
    position = turn.routes.first().map(route => route.applied_to(position)) else turn.after
  }

  is_in_place = position.occupied().difference(board).is_empty()
    and board.difference(position.occupied()).difference(captured).is_empty()
  expect is_in_place or board.is_empty() or not game.notes.is_empty()
}
