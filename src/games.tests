import ./hands { Played, play_game }
import ./samples { Variant, recording_of }

test "random games are recovered through untidy hands" {
  set_time_limit(120s)
  (rules, untidiness, seed) = (each(Variant.all).rules(), each(0.0, 0.3, 0.6), each(0..12))
  hands = play_game(rules, seed, untidiness, 200)
  games = recover_games(rules, recording_of(rules, hands.log))
  expect games.size == 1 and games[0].sheet.turns.size == hands.played.size
  expect games[0].notes.is_empty()
  for at, turn in games[0].sheet.turns {
    Played { move, thinking } = hands.played[at]
    expect turn.routes.has(move) and turn.after == move.applied_to(turn.before)
    expect turn.thinking() == thinking
  }
}
