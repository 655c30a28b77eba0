// These print random games and read them back. The printed moves are replayed by the model of the
// rules, and everything else is compared with the record. Their PDN is replayed too, and compared
// with the report. With --short, both have to be what an editor would make of the full ones.
import random
import ./editor { shorten_pdn, shorten_report }
import ./forks { Fork, Touches }
import ./hands { Foul, Hands }
import ./pdn { pdn }
import ./printout { PrintedNote, Printout, Row, read_diagram, read_fen, read_report }
import ./replay { replay_pdn }
import ./rulebook { Rulebook, Setup }
import ./rules { Rules }
import ./samples { Variant, games_of, log_of, small_world, squares_in_reach }
import ./scoresheet { Turn }

fn tenths(micros: Int) -> Int { (micros + 50_000) / 100_000 }

fn expect_true_report(rules: Rules, log: Str) {
  games = games_of(rules, log)
  (full_report, full_pdn) = (report(games, :full), pdn(games, [], :full))
  printouts = read_report(full_report)
  expect printouts.map(printed => printed.heading)
    == List.filled_by(games.size, at => "Game {at + 1}")
  for at, game in games { expect_true_game(rules, game, printouts[at]) }

  book = Rulebook.new(rules)
  replays = replay_pdn(book, full_pdn)
  expect replays.size == games.size
  for at, replay in replays {
    replay.expect_same_as(printouts[at], book.setup_of(rules.start))
    expect replay.comments.map(comment => comment.0)
      == games[at].notes.map(note => note.turn).sorted()
  }

  expect report(games, :short) == shorten_report(book, full_report, printouts, replays)
  short_pdn = pdn(games, [], :short)
  expect short_pdn == shorten_pdn(book, full_pdn, replays)
  for at, replay in replay_pdn(book, short_pdn, reads_short: true) {
    expect replay.turns == replays[at].turns and replay.setups == replays[at].setups
  }
}

fn expect_true_game(rules: Rules, game: Game, printed: Printout) {
  (book, turns) = (Rulebook.new(rules), game.sheet.turns)
  expect printed.rows.size == turns.size and printed.notes.size == game.notes.size
  expect printed.score == game.outcome?.score

  // The position and the move's number before each turn, and after the last.
  var setups: List<Setup> = [printed.start else book.setup_of(rules.start)]
  var numbers: List<Int> = [1]
  expect setups[0] == book.setup_of(game.sheet.start)
  for at, row in printed.rows {
    expect row.number == numbers[at]
    expect_true_row(turns[at], row)
    after = replayed(book, setups[at], row)
    expect after == book.setup_of(turns[at].after)
    ends_a_round =
      (row.side, after.to_move) == (rules.start.to_move.opponent(), rules.start.to_move)
    numbers.push(row.number + if ends_a_round { 1 } else { 0 })
    setups.push(after)
  }

  if turns.size > 0 {
    expect_true_summary(book, turns, setups[turns.size], printed)
  }

  for at, note in game.notes {
    expect printed.notes[at].number == numbers[note.turn]
    expect_true_note(book, note, setups[note.turn], printed.notes[at])
  }
}

fn micros_of(turn: Turn) -> Int? {
  turn.began.map(began => if turn.is_move { turn.ended.micros() - began.micros() } else { 0 })
}

fn expect_true_row(turn: Turn, row: Row) {
  expect row.side == turn.side and row.thinking == micros_of(turn).map(micros => tenths(micros))
  expect row.routes == turn.routes.map(move => {
    path = [move.from] + move.stops + [move.to]
    (path.map(square => Int(square)), move.captured.list().map(square => Int(square)))
  })
}

// Expects each printed route to be legal, and returns the position after the first.
fn replayed(book: Rulebook, before: Setup, row: Row) -> Setup {
  if row.leaves is some(after) { return after }
  legal = book.moves(before)
  routes = row.routes.filter_map(
    printed => legal.find_where(route => (route.path, route.taken) == printed)
  )
  expect row.side == before.to_move and Set.of(routes).size == row.routes.size
  legal[routes[0]].after
}

fn expect_true_summary(book: Rulebook, turns: [Turn], last: Setup, printed: Printout) {
  expect printed.totals == Side.all.map(side => {
    (
      side,
      tenths(turns.filter(turn => turn.side == side).filter_map(turn => micros_of(turn)).sum()),
    )
  })

  expect printed.last == last
  expect printed.stuck == if book.moves(last).is_empty() { last.to_move } else { none }
}

fn expect_true_note(book: Rulebook, note: Note, setup: Setup, printed: PrintedNote) {
  expect (printed.line, printed.stamp) == (note.mark.line, note.mark.stamp)
  rows = book.cells[book.cells.size - 1].0 + 1
  drawing = printed.body.last_items(rows + 1)
  expect printed.to_play == setup.to_move and read_fen(drawing[rows]) == setup
  expect read_diagram(book, drawing[..rows]) == setup.pieces

  // The captures that a note calls compulsory are printed moves too.
  legal = book.moves(setup)
  forced = if legal.any(route => route.taken.is_empty()) { 0 } else { legal.size }
  listed = printed.body
    .filter_map(line => line.strip_prefix("{setup.to_move.title} has to capture: "))
    .flat_map(list => list.trim_suffix(".").split_text(" or ").list())
  expect listed.size == min(forced, 9)
  expect legal.count(route => listed.has(route.notation())) == min(forced, 8)
  if forced > 8 { expect listed[8] == "one of {forced - 8} more" }
}

test "whole games, one after another, are printed as they were recorded" {
  set_time_limit(120s)
  var rules = each(Variant.all).rules()
  rules.start.to_move = each(Side.all)
  var hands = Hands.new(rules, each(0..2), 0.3)
  hands.play_game(200)
  hands.set_up_again()
  hands.play_game(9)
  expect_true_report(rules, hands.log)
}

test "games with a foul, and their notes, are printed as they were recorded" {
  set_time_limit(120s)
  (rules, seed) = (each(Variant.all).rules(), each(0..4))
  var hands = Hands.new(rules, seed, 0.3)
  hands.play_game(seed * 11)
  _ = hands.commit(each(Foul.all))
  hands.play_game(6)
  expect_true_report(rules, if seed % 3 == 0 { hands.log.trim_prefix("0 game") } else { hands.log })
}

test "captures that have several routes are printed as they were recorded" {
  set_time_limit(120s)
  (rules, touches) = (each(Variant.all).rules(), each(Touches.nowhere, Touches.some_stops))
  var played = Fork.play(rules, each(0..12), touches, must_differ: each(false, true))
  played.play_on()
  expect_true_report(rules, log_of(played.shorthand))
}

test "games that are played out, and given each result, are printed as they were recorded" {
  set_time_limit(120s)
  (rules, score) = (each(Variant.all).rules(), each("2-0", "1-1", "0-2", "0-0"))
  var hands = Hands.new(rules, 2, 0.0)
  hands.play_game(200)
  expect_true_report(rules, "{hands.log}99999 result {score}")
}

test "whatever is sensed, the games are printed as they were recorded" {
  set_time_limit(120s)
  rules = Rules { ..Variant.international.rules(), capturing: :optional }
  var rng = random.new(each(0..150)), shorthand: Text = small_world
  var board = Set.of(read_fen(small_world).pieces.keys())
  for _ in 0..rng.below(40) {
    square = squares_in_reach[rng.below(squares_in_reach.size)]
    is_lift = board.has(square) != rng.chance(0.1)
    _ = if is_lift { board.swap_remove(square) } else { board.add(square) }
    shorthand += " {if is_lift { "-" } else { "+" }}{square} {rng.below(2) * 9}s"
  }

  expect_true_report(rules, log_of(shorthand))
}
