import ./samples { international, log_of, recording_of }

fn reading(shorthand: Str) -> Reading {
  read_games(international(), recording_of(international(), log_of(shorthand)))[0]
}

fn Ply.text(self) -> Text {
  match @step {
    :legal(move) => move.notation()
    :irregular(:illegal_move(move)) => "({move.notation()})"
    :irregular(:removal(squares)) => "({squares})"
  }
}

fn moves_from(shorthand: Str) -> Text { reading(shorthand).plies.map(ply => ply.text()).join(" ") }

test "lifting a piece and putting it back is no move" {
  expect moves_from(each("", "-32", "-32 +32", "-32 -19 +32 +19", "-32 +28 -28 +32")) == ""
  expect moves_from("-32 +28 -28 +32 -33 +29") == "33-29"
  expect moves_from("-32 +28 -28 +28 -19 +19 -18 +23") == "32-28 18-23"
}

test "nor is lifting every piece, and holding them for a while" {
  circle = "W:W38,K46:B22,23,32,33,K5"
  expect moves_from("{circle} -32 -22 -5 -38 -23 9s -46 9s +38 +32 9s +5 9s +22 +23 +46") == ""
}

test "a move that's taken back and made again lands the second time" {
  expect reading("-32 +28 -28 +32 -32 +28").plies.map(ply => ply.landed) == [5]
}

test "a slide ends where the piece comes to rest" {
  expect moves_from("-32 +27 -27 +28 -19 +23") == "32-28 19-23"
  expect moves_from("W:WK46:B15 +41 -46 +37 -41 +32 -37 -15 +20") == "46-32 15-20"
}

test "a king slides onto the square that a piece has left, as that piece is straightened" {
  game = reading("B:WK48:B30 -30 +35 -35 +30 -48 +35")
  expect game.plies.map(ply => (ply.text(), ply.landed)) == [("30-35", 1), ("48-30", 4)]
}

test "a capture brushes the square that its victim came from" {
  brushes = "+19 -19 ".repeat(6)
  expect moves_from("B:W28:B19 -19 +23 9s -23 -28 {brushes} +19") == "19-23 28x19"
  expect moves_from("B:W29:B19 -19 +23 9s -23 -29 {brushes} +18") == "19-23 29x18"
}

test "a player may pick up a piece before the other has put one down" {
  expect moves_from("-32 -19 +28 +23") == "32-28 19-23"
}

test "a captured piece is cleared before, during or after the move" {
  capture = each("-23 -28 +19", "-28 -23 +19", "-28 +19 -23", "-28 +19 -23 +23 -23", "-28 +19")
  expect moves_from("-32 +28 -19 +23 {capture}") == "32-28 19-23 28x19"
}

test "a recapture lands on a square that's only just been cleared" {
  exchange = each("-28 +19 -14 -23 +23 -19", "-28 +19 -23 +23 -19 -14 -23 +23")
  plies = reading("-32 +28 -19 +23 {exchange}").plies
  expect plies.map(ply => ply.text()) == ["32-28", "19-23", "28x19", "14x23"]
  expect plies[3].landed == if exchange.ends_with("-19") { 8 } else { 11 }
}

test "a capture that ends where it began needs its pieces cleared" {
  circle = "W:W38:B5,22,23,32,33"
  expect moves_from("{circle} -38 +38") == ""
  expect moves_from("{circle} -38 +38 -22 -23 -32 -33 +22 +23 +32 +33") == ""
  expect reading("{circle} -38 +38 -5 +10 -22 -33 -23 -32").plies.map(ply => ply.step.move()?.to)
    == [38, 10]
}

test "a capture that touches down on its last square along the way lands the second time" {
  plies = reading("W:W49:B22,23,32,33,43 -49 +38 -38 +29 -29 +18 -18 +27 -27 +38").plies
  expect plies.map(ply => (ply.text(), ply.landed)) == [("49x38x29x18x27x38", 9)]
}

test "the search stops where the changes make no sense" {
  sweep = List.filled_by(15, n => "-{n + 1}").join(" ")
  game = reading("-32 +28 -19 +23 {sweep}")
  expect game.plies.size == 2 and 4 <= game.stop < 12
}

test "moves that return to an earlier position aren't lost" {
  wait = each("", "5s")
  expect moves_from("W:WK46:BK1 -46 +41 {wait} -1 +6 {wait} -41 +46 {wait} -6 +1")
    == "46-41 1-6 41-46 6-1"
}

test "play goes on after an illegal move that was let stand" {
  rest_of_game = "9s -16 +21 9s -35 +30 9s -11 +16 9s -40 +35"
  later = "16-21 35-30 11-16 40-35"
  expect moves_from("-34 +25 {rest_of_game}") == "(34-25) {later}"
  expect moves_from("-32 +28 9s -37 +32 {rest_of_game}") == "32-28 (37-32) {later}"
}

test "a capture that was passed over, or that took too few, is no move" {
  expect moves_from("-32 +28 -19 +23 -31 +27") == "32-28 19-23 (31-27)"
  expect moves_from("W:W28,46:B1,14,22,23 -28 +17 -22 9s -1 +6 9s -46 +41") == "(28x17) 1-6 46-41"
}

test "play goes on after the wrong piece is cleared, or one is lost" {
  rest_of_game = "9s -1 +6 9s -46 +41 9s -6 +11 9s -41 +36 9s -11 +16 9s"
  later = "1-6 46-41 6-11 41-36 11-16"
  expect moves_from("W:W28,46:B1,5,23 -28 +19 -23 -5 {rest_of_game}") == "28x19 (5) {later}"
  expect moves_from("W:W28,46:B1,5,23 -28 +19 -5 {rest_of_game}") == "28x19 (5) {later}"

  // Here the piece that was jumped goes on playing.
  expect moves_from("W:W28,46:B1,5,23 -28 +19 -5 9s -23 +14 -19 9s -46 +41 9s -14 +19")
    == "(28x19) 23x14 46-41 14-19"
}

test "two moves that are both taken back aren't listed" {
  expect moves_from("-32 +28 9s -19 +23 9s -23 +19 9s -28 +32 9s -34 +29") == "34-29"
}
