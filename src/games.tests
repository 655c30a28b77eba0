import ./hands { Hands, Played }
import ./samples { Variant, recording_of }

test "random games are recovered through untidy hands" {
  set_time_limit(120s)
  (rules, untidiness, seed) = (each(Variant.all).rules(), each(0.0, 0.3, 0.6), each(0..12))
  var hands = Hands.new(rules, seed, untidiness)
  hands.play_game(200)
  games = recover_games(rules, recording_of(rules, hands.log))
  expect games.size == 1 and games[0].sheet.turns.size == hands.played.size
  expect games[0].notes.is_empty()
  for at, turn in games[0].sheet.turns {
    Played { move, thinking } = hands.played[at]
    expect turn.routes.has(move) and turn.after == move.applied_to(turn.before)
    expect turn.thinking() == thinking
  }
}

test "games that follow each other in one log are told apart" {
  set_time_limit(120s)
  (rules, seed) = (each(Variant.all).rules(), each(0..6))
  var hands = Hands.new(rules, seed, 0.3), played = List<List<Played>>()
  for most_plies in [200, 12, 41] {
    hands.play_game(most_plies)
    played.push(hands.played)
    hands.set_up_again()
  }

  games = recover_games(rules, recording_of(rules, hands.log))
  expect games.map(game => game.sheet.turns.size) == played.map(moves => moves.size)
  for number, game in games {
    for at, turn in game.sheet.turns { expect turn.routes.has(played[number][at].move) }
    expect (game.sheet.turns[0].thinking() is none) == (number > 0)
    expect game.notes.map(note => note.concern is :loose_end(end) and end.is_set_up_again) == [true]
  }
}
