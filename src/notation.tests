import ./samples { Variant, position_of }

// The short form of each legal move that ends on this square.
fn short_moves_to(to: Int, rules: Rules, fen: Str) -> List<Text> {
  position = position_of(rules, fen)
  moves = legal_moves(rules, position).filter(move => move.to == to)
  move_texts(rules, position, moves, :short, :squares_only).sorted()
}

test "a long capture isn't shortened into a legal single jump" {
  expect short_moves_to(27, Variant.russian.rules(), "W:WK18:B6,7,15,23")
    == ["18x11x2x9x27", "18x27"]
}

test "a quiet move between the same squares doesn't keep a capture long" {
  rules = Rules { ..Variant.orthogonal.rules(), capturing: :optional }
  expect short_moves_to(43, rules, "W:WK41:B26,33,35") == ["41-43", "41x43"]
}

test "another piece's capture that ends on the same square doesn't keep a capture long" {
  expect short_moves_to(14, Variant.english.rules(), "W:W30,32:B17,18,25,27") == ["30x14", "32x14"]
}

test "a capture that ends where it began shows which way it went around" {
  expect short_moves_to(38, Variant.international.rules(), "W:W38:B22,23,32,33")
    == ["38x27x18x29x38", "38x29x18x27x38"]
}
