import ./samples { international_json }

// Returns why the international settings are refused, once they've been edited.
fn refusal(before: Str, after: Str) -> Text {
  _ = parse_rules(international_json.replace(before, after)) catch e { return e.reason }
  "accepted"
}

test "the international settings are read" {
  rules = parse_rules(international_json)
  expect rules.start.pieces_of(:white).count() == 20 and rules.start.to_move == :white
  expect rules.kings.range == :flying and rules.capturing == :most_pieces
}

test "a rule that's missing, misspelled or impossible is refused" {
  expect refusal(`"capturing": "most_pieces",`, "").contains("capturing")
  expect refusal("crowning", "crowing").contains("crowing")
  expect refusal("flying", "soaring").contains("kings.range")
  expect refusal(`"rows": 10`, `"rows": 17`).contains("board.rows")
  expect refusal("31-50", "31-51").contains("start")
  expect refusal("diagonally_backward", "sideways").contains("only go diagonally")
}

test "Black's forward is White's backward, and a repeated direction counts once" {
  expect offsets([:forward, :forward], :black) == offsets([:backward], :white)
}
