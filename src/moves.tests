import random
import ./grid { Grid }
import ./notation { move_text }
import ./position { Side }
import ./rulebook { Route, Rulebook }
import ./rules { Capturing, Crowning, Powers, Removal }
import ./samples { Variant, international, position_of }

// Counts the lines of play of this length. As in the published counts, routes with the same ends
// and the same captured pieces count once.
fn count_lines(rules: Rules, position: Position, depth: Int) -> Int {
  if depth == 0 { return 1 }
  var seen = Set<(Square, Square, Squares)>(), count = 0
  for move in legal_moves(rules, position) {
    if seen.add((move.from, move.to, move.captured)) {
      count += count_lines(rules, move.applied_to(position), depth - 1)
    }
  }

  count
}

test "the published move counts from each starting position" {
  (variant, depth, count) = each(
    (Variant.international, 5, 27_117),
    (Variant.brazilian, 6, 37_628),
    (Variant.russian, 6, 37_986),
    (Variant.english, 6, 36_768),
    (Variant.orthogonal, 4, 7_538),
  )

  rules = variant.rules()
  expect count_lines(rules, rules.start, depth) == count
}

test "the published move counts from two positions that are full of captures" {
  rules = international()
  woldouby = position_of(rules, "W:W25,27,28,30,32-35,37,38:B12-14,16,18,19,21,23,24,26")
  expect count_lines(rules, woldouby, 9) == 22_369
  kings = position_of(rules, "B:W6,9-11,20-23,30,K31,33,37,41-44,46:BK17,K24")
  expect count_lines(rules, kings, 4) == 5_432
}

fn moves_in(variant: Variant, fen: Str) -> Text {
  rules = variant.rules()
  legal_moves(rules, position_of(rules, fen)).map(move => move_text(move)).sorted().join(" ")
}

test "which captures have to be made" {
  expect moves_in(:brazilian, "W:W22,28:B18,10,24") == "22x15x6"
  expect moves_in(:russian, "W:W22,28:B18,10,24") == "22x15x6 28x19"
  expect moves_in(:mirrored_casual, "W:W28:B23") == "28-24 28x17"
}

test "a flying king lands where it can capture on" {
  expect moves_in(:russian, "W:WK29:B22") == "29x11 29x15 29x18 29x4 29x8"
  expect moves_in(:russian, "W:WK29:B22,19") == "29x15x24 29x15x28"
}

test "a capture can end where it began, by either way around" {
  expect moves_in(:international, "W:W38:B22,23,32,33") == "38x27x18x29x38 38x29x18x27x38"
}

test "a man that reaches the far row in the middle of a capture" {
  rules = international()
  before = position_of(rules, "W:W12:B8,9")
  results = Crowning.all.flat_map(crowning => {
    legal_moves(Rules { ..rules, crowning }, before).map(move => move.applied_to(before).fen())
  })

  expect results == ["B:W14:B", "B:WK3:B9", "B:WK14:B", "B:WK20:B", "B:WK25:B"]
}

test "a captured piece blocks the way, unless it leaves at once" {
  rules = Variant.orthogonal.rules()
  before = position_of(rules, "W:WK29:B28,19,12,22,26")
  most = Removal.all.map(captured_pieces_leave => {
    legal_moves(Rules { ..rules, captured_pieces_leave }, before)[0].captured.count()
  })

  expect most == [4, 5]
}

test "a king doesn't turn straight back between jumps" {
  expect moves_in(:orthogonal, "W:WK4:B2,7") == "4x1 4x8"
}

// Expects the model's moves, each taking the same pieces and leaving the same position.
fn expect_the_models_moves(rules: Rules, position: Position) {
  book = Rulebook.new(rules)
  found = legal_moves(rules, position).map(move => {
    path = ([move.from] + move.stops + [move.to]).map(square => Int(square))
    taken = move.captured.list().map(square => Int(square))
    Route { path, taken, after: book.setup_of(move.applied_to(position)) }
  })

  expect found.sorted_by(route => route.notation())
    == book.moves(book.setup_of(position)).sorted_by(route => route.notation())
}

fn scattered(rules: Rules, to_move: Side, seed: Int) -> Position {
  var rng = random.new(seed), position = Position.empty(to_move)
  for square in 1..=Rulebook.new(rules).cells.size {
    if rng.chance(0.7) { continue }
    position.put(square, Piece { side: Side.all[rng.below(2)], is_king: rng.chance(0.4) })
  }

  position
}

test "the moves match the model's, under any rules" (
  men: Powers,
  kings: Powers,
  options: (Capturing, Removal, Crowning),
  side: Side,
  seed: u32,
) {
  (board, start) = (Grid { rows: 6, columns: 5, squares: :every_square }, Position.empty(side))
  (capturing, captured_pieces_leave, crowning) = options
  rules = Rules { board, start, men, kings, capturing, captured_pieces_leave, crowning }
  expect_the_models_moves(rules, scattered(rules, side, seed))
}

test "the moves match the model's in each kind of draughts, on its own board and on odd ones" {
  usual = each(Variant.all).rules()
  (rows, columns) = each((usual.board.rows, usual.board.columns), (7, 9), (8, 5), (3, 16))
  rules = Rules { ..usual, board: Grid { ..usual.board, rows, columns } }
  for seed in 0..100 {
    expect_the_models_moves(rules, scattered(rules, Side.all[seed % 2], seed))
  }
}
