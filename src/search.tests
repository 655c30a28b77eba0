import ./notation { move_text }
import ./reading { Ply }
import ./samples { Variant, international, log_of, recording_of }

fn reading_of(shorthand: Str, rules: Rules = international()) -> Reading {
  read_games(rules, recording_of(rules, log_of(shorthand)))[0]
}

fn text_of(ply: Ply) -> Text {
  match ply.step {
    :legal(move) => move_text(move)
    :irregular(:illegal_move(move)) => "({move_text(move)})"
    :irregular(:removal(squares)) => "({squares})"
  }
}

fn moves_from(shorthand: Str, rules: Rules = international()) -> Text {
  reading_of(shorthand, rules).plies.map(ply => text_of(ply)).join(" ")
}

test "lifting a piece and putting it back is no move" {
  expect moves_from(each("", "-32", "-32 +32", "-32 -19 +32 +19", "-32 +28 -28 +32")) == ""
  expect moves_from("-32 +28 -28 +32 -33 +29") == "33-29"
  expect moves_from("-32 +28 -28 +28 -19 +19 -18 +23") == "32-28 18-23"
}

test "lifting every piece, and holding them for a while, is no move" {
  circle = "W:W38,K46:B22,23,32,33,K5"
  expect moves_from("{circle} -32 -22 -5 -38 -23 9s -46 9s +38 +32 9s +5 9s +22 +23 +46") == ""
}

test "straightening is no capture when the pieces that it could take are the first packed away" {
  expect moves_from("W:W38,46:B5,22,23,32,33 -38 +38 60s -22 -23 -32 -33 -5 -46 -38") == ""
}

test "a move that's taken back and made again lands the second time" {
  expect reading_of("-32 +28 -28 +32 -32 +28").plies.map(ply => ply.landed) == [5]
}

test "a piece that tries another legal square lands again, however it gets there and back" {
  (shorthand, landed) = each(
    ("-32 +28 -28 +28 -28 +27 -27 +27 -27 +28 -28 +28", 9),
    ("-32 +28 -28 +22 -22 +27 -27 +28 -28 +23 -23 +28", 7),
    ("-32 +28 +27 -28 +28 -27", 4),
    ("W:WK46:B15 +41 -46 +37 -41 -37 +41 -41 +37", 7),
    ("-32 +22 -22 +27 -27 +22 9s -19 +23", 5),
  )

  expect reading_of(shorthand).plies[0].landed == landed
}

test "a landing stands if the square that's tried isn't legal, or another square changes meanwhile" {
  shorthand = each(
    "-32 +28 -28 +29 -29 +28",
    "W:W28:B1,23 -28 +19 -19 +22 -22 +19 -23",
    "-32 +28 +27 -27 -28 +28",
    "-32 +28 -1 +1 -28 +27 -27 +28",
    "-32 +28 -28 +27 -1 +1 -27 +28",
    "-32 +28 -28 +27 -19 -27 +28 +23",
  )

  expect reading_of(shorthand).plies[0].landed == 1
}

test "a move that offers a piece can be taken back, and then made again or replaced" {
  again = reading_of("-32 +28 -19 +23 20s -23 +19 -19 +23 9s -28 +19 -23")
  expect again.plies.map(ply => ply.landed) == [1, 7, 9]

  rules = Variant.orthogonal.rules()
  shorthand = "B:WK38:B36 -36 +37 20s -37 2s +36 30s -36 +35 60s -38 +34 -35"
  expect moves_from(shorthand, rules) == "36-35 38x34"
}

test "a slide ends where the piece comes to rest" {
  expect moves_from("-32 +27 -27 +28 -19 +23") == "32-28 19-23"
  expect moves_from("W:WK46:B15 +41 -46 +37 -41 +32 -37 -15 +20") == "46-32 15-20"
}

// White's king can take Black's anywhere on the long diagonal.
const facing_kings = "B:WK46,36:BK5,15"

test "a slide goes on after a pause, or after the piece is straightened on its way" {
  delay = each("", "60s", "-10 +10", "9s -10 +10 9s")
  capture = each("-46 +5 -19", "-19 -46 +5")
  expect moves_from("{facing_kings} -5 +10 {delay} -10 +14 -14 +19 {capture}") == "5-19 46x5"
}

test "a slide may be sensed on two squares at once" {
  slide = each("+10 -5 +14 -10 +19 -14", "-5 +10 +14 -10 +19 -14")
  game = reading_of("{facing_kings} {slide} -19 -46 +5")
  expect game.plies.map(ply => (text_of(ply), ply.landed)) == [("5-19", 4), ("46x5", 8)]
}

test "a slide is followed while another piece is held up, or lies where it shouldn't" {
  (before, after) = each(("-15", "+15"), ("+25", "-25"))
  slide = "-5 +10 -10 +14 -14 +19 -19 +23"
  expect moves_from("{facing_kings} {before} {slide} -23 -46 +5 {after}") == "5-23 46x5"
}

test "a slide that overshoots lands when it comes back" {
  game = reading_of("{facing_kings} -5 +10 -10 +14 -14 +19 -19 +14 -46 +5 -14")
  expect game.plies.map(ply => (text_of(ply), ply.landed)) == [("5-14", 7), ("46x5", 9)]
}

test "a slide that's slid back is no move, however slowly" {
  there_and_back = "-5 +10 -10 +14 -14 +19 -19 +23 -23 +19 -19 +14 -14 +10 -10 +5"
  slowly = there_and_back.replace(" ", " 2s ")
  expect moves_from("{facing_kings} {each(there_and_back[..], slowly[..])} -15 +20") == "15-20"
}

test "a slow slide that passes over a capture is one illegal move" {
  slide = "-46 +41 -41 +37 -37 +32 -32 +28 -28 +23".replace(" ", " 2s ")
  expect moves_from("W:WK46,35:B1,30 {slide} 9s -1 +6 9s -35 +24 -30 9s -6 +11")
    == "(46-23) 1-6 35x24 6-11"
}

test "a piece stops short if the longer move isn't legal" {
  expect moves_from("W:WK46,28:B1,2 -46 +41 -41 +37 -37 +32 20s -32 +23 -1 +6 -28 +22")
    == "46-32 (32-23) 1-6 28-22"
}

test "a piece stops short if the later moves couldn't follow the longer move" {
  // The captor is sensed arriving before it has left.
  expect moves_from("B:WK5,36:BK10,15 -10 +14 -14 +19 -5 -15 +20") == "10-14 5x19 15-20"

  // The captured king is dragged off the board.
  expect moves_from("B:W15,36:BK5,1 -5 +10 -10 +14 -14 +19 -19 -15 +4 -1 +6") == "5-10 15x4 1-6"
}

// From 41, which it crosses, the king could go on to 47. From 32 it can't.
const slid_to_32 = "W:WK46,36:B1,2 -46 +41 -41 +37 -37 +32"

test "a slide stands once the reply lands, however the piece got there" {
  slide = each(
    "+41 -46 +37 -41 +32 -37",
    "-46 +41 -41 +32",
    "-46 +41 -41 +37 -37 +32 -32 +28 -28 +32",
    "-46 +41 -2 +2 -41 +37 -37 +37 -37 +32",
    "-1 -46 +41 -41 +37 -37 +32 +1",
    "-46 +41 -41 +37 -37 +32 -32 +32 -36 +36",
  )

  expect moves_from("W:WK46,36:B1,2 {slide} -1 +6 -32 +47 -2 +7") == "46-32 1-6 (32-47) 2-7"
}

test "a slide stands once the reply lands, however the reply got there" {
  reply = each("+6 -1", "-2 +8 -8 +2 -1 +6", "-1 +7 -7 +6", "-1 -32 +32 +6")
  expect moves_from("{slid_to_32} {reply} -32 +47 -2 +7") == "46-32 1-6 (32-47) 2-7"
  expect moves_from("W:WK46,36:BK1,2 -46 +41 -41 +32 -1 +7 -7 +12 -32 +47") == "46-32 1-12 (32-47)"
}

test "a slide stands even if its own side moves out of turn before the reply" {
  expect moves_from("{slid_to_32} -36 +31 -1 +6 -32 +47 9s -2 +7 9s -31 +26")
    == "46-32 (36-31) 1-6 (32-47) 2-7 31-26"
}

test "a slide stands even if a foul puts the pieces back where they were" {
  expect moves_from("{slid_to_32} -1 +6 -32 +46 -6 +1") == "46-32 1-6 32-46 (6-1)"
}

test "a slid capture stands once the reply lands" {
  capture = each("-37 -46 +41 -41 +37 -37 +32 -32 +28", "-46 +32 -32 +28 -37")
  expect moves_from("W:WK46,36:B1,2,37 {capture} -1 +6 -28 +49") == "46x28 1-6 (28-49)"
}

test "a slide stands if its piece is captured, and not yet cleared" {
  expect moves_from("W:WK46,36:B19,23 -46 +37 -37 +32 -32 +28 -23 +32") == "46-28 23x32"
}

test "a reply that's taken back at once settles nothing" {
  expect moves_from("{slid_to_32} -1 +6 -6 +1 -32 +28 -2 +7") == "46-28 2-7"
  expect moves_from("{slid_to_32} -1 +6 -6 +1 -32 +46 -36 +31") == "36-31"
}

test "a reply that's still sliding when the slid piece is lifted settles nothing" {
  dragged = "-5 +10 -10 +14 -14 +19"
  expect moves_from("B:W15,36:BK5,1 {dragged} -15 +10 -19 -10 +4 -1 +6") == "5-10 15x4 1-6"
}

test "a piece that's straightened as the reply arrives hasn't slid on" {
  expect moves_from("W:WK46,36:B1,2 -46 +28 -28 +7 -1 +28 9s -36 +31") == "46-28 1-7 36-31"
}

test "a piece that's held up during a slide isn't the reply" {
  expect moves_from("W:WK46,36:B1,2 +41 -46 +37 -41 -1 +32 -37 +1 -2 +7") == "46-32 2-7"
}

test "two pieces that pass each other on a line aren't one slide" {
  rules = Rules { ..international(), capturing: :optional }
  shorthand = "W:WK46:B1,K23 -46 +28 -23 +19 -28 {each("+14 -19", "-19 +14")}"
  expect moves_from(shorthand, rules) == "46-28 23-19 28x14"
}

test "a king slides onto the square that a piece has left, as that piece is straightened" {
  game = reading_of("B:WK48:B30 -30 +35 -35 +30 -48 +35")
  expect game.plies.map(ply => (text_of(ply), ply.landed)) == [("30-35", 1), ("48-30", 4)]
}

test "a capture brushes the square that its victim came from" {
  brushes = "+19 -19 ".repeat(6)
  expect moves_from("B:W28:B19 -19 +23 9s -23 -28 {brushes} +19") == "19-23 28x19"
  expect moves_from("B:W29:B19 -19 +23 9s -23 -29 {brushes} +18") == "19-23 29x18"
}

test "a player may pick up a piece before the other has put one down" {
  expect moves_from("-32 -19 +28 +23") == "32-28 19-23"
}

test "a captured piece is cleared before, during or after the move" {
  capture = each("-23 -28 +19", "-28 -23 +19", "-28 +19 -23", "-28 +19 -23 +23 -23", "-28 +19")
  expect moves_from("-32 +28 -19 +23 {capture}") == "32-28 19-23 28x19"
}

test "a long capture's pieces may all be cleared first, however slowly" {
  slowly = "-41 -32 -23 -14 -46 +10".replace(" ", " 2s ")
  expect moves_from("W:WK46:B1,14,23,32,41 {slowly} 2s -1 +6") == "46x37x28x19x10 1-6"
}

test "a long capture's pieces may be cleared between its stops, before it has reached them" {
  slowly = "-27 -28 -3 +21 -21 +32 -19 -12 -32 +23 -9 -23 +14 -14 +3".replace(" ", " 2s ")
  expect moves_from("W:WK3:BK7,K11,K12,K26,K27,K28,9,19,22,24 {slowly}") == "3x21x32x23x14x3"
}

test "a recapture lands on a square that's only just been cleared" {
  exchange = each("-28 +19 -14 -23 +23 -19", "-28 +19 -23 +23 -19 -14 -23 +23")
  plies = reading_of("-32 +28 -19 +23 {exchange}").plies
  expect plies.map(ply => text_of(ply)) == ["32-28", "19-23", "28x19", "14x23"]
  expect plies[3].landed == if exchange.ends_with("-19") { 8 } else { 11 }
}

test "a captured piece that's straightened isn't the recapture landing" {
  straightened = "-32 +28 -19 +23 -28 +19 -23 +23 60s"
  expect moves_from("{straightened} -14") == "32-28 19-23 28x19"
  expect reading_of("{straightened} -14 30s -23 +23 -19").plies[3].landed == 10
}

test "a recapture is told from the straightening around it" {
  held = "-32 +28 -19 +23 -28 +19 -14 -1 +1 -23 -2 +2 +23 -3 +3 -23 +23 -19"
  expect reading_of(held).plies.map(ply => (text_of(ply), ply.landed)).last() == ("14x23", 12)
}

test "a captured piece that's straightened isn't the landing of one that then slides there" {
  plies = reading_of("W:W28,50:BK40,23 -28 +19 -40 -23 +23 +34 -34 +29 -23 -29 +23").plies
  expect plies.map(ply => (text_of(ply), ply.landed)) == [("28x19", 1), ("40-23", 10)]
}

test "any piece may be straightened, at any point while one is in hand" {
  (shorthand, fidget, moves) = each(
    ("-32 -19 +28 [] +23", "-1 +1", "32-28 19-23"),
    ("-32 [] +28", "-1 -2 +1 +2", "32-28"),
    ("-32 +28 -19 +23 -28 +19 -13 [] +24 -19 -23", "-23 +23", "32-28 19-23 28x19 13x24"),
    ("W:W28:B1,14,23 -28 +19 [] -19 +10 -23 -14", "-1 +1", "28x19x10"),
    ("-32 [] +32", "-1 +1", ""),
  )

  expect moves_from(shorthand.replace("[]", "{fidget} 9s ".repeat(50))) == moves
}

test "a piece may be straightened while the one in hand could have been captured by the last move" {
  rules = Variant.english.rules()
  (from, to, capture) = each((18, 23, "22x13x6"), (17, 21, "22x15x6"))
  shorthand = "W:W22,29:B4,9,10,17,18 -22 +6 -{from} {"-4 +4 9s ".repeat(50)} +{to}"
  expect moves_from(shorthand, rules) == "{capture} {from}-{to}"
}

test "a late clearing and two moves aren't passed over as straightening" {
  late = each("-39 9s -50 +39", "9s -50 -39 +39")
  expect moves_from("W:WK22,26,32,37:B30,39,45 -22 +50 -30 +35 {late} 2s +50 -45 -26 +21")
    == "22x50 30-35 50-39 45-50 26-21"
}

test "a capture that ends where it began needs its pieces cleared" {
  circle = "W:W38:B5,22,23,32,33"
  expect moves_from("{circle} -38 +38") == ""
  expect moves_from("{circle} -38 +38 -22 -23 -32 -33 +22 +23 +32 +33") == ""
  expect reading_of("{circle} -38 +38 -5 +10 -22 -33 -23 -32").plies.map(ply => ply.step.move()?.to)
    == [38, 10]
}

test "a capture that touches down on its last square along the way lands the second time" {
  plies = reading_of("W:W49:B22,23,32,33,43 -49 +38 -38 +29 -29 +18 -18 +27 -27 +38").plies
  expect plies.map(ply => (text_of(ply), ply.landed)) == [("49x38x29x18x27x38", 9)]
}

test "the search stops where the changes make no sense" {
  sweep = List.filled_by(15, n => "-{n + 1}").join(" ")
  game = reading_of("-32 +28 -19 +23 {sweep}")
  expect game.plies.size == 2 and 4 <= game.stop < 12
}

test "the last move isn't lost when the pieces are packed away" {
  rules = Rules { ..international(), capturing: :optional }
  start = "B:WK13,27,28,33,K47:B15,23,35,K44,K45"
  shorthand = "{start} -15 +20 20s -33 -20 -47 -28 -44 -27 -35 -45 -13 -23"
  expect moves_from(shorthand, rules) == "15-20"
}

test "the last move isn't lost if its own last lifts run straight into the packing" {
  cleared = "-22 -23 -32 -33".replace(" ", each(" ", " 3s "))
  circle = reading_of("W:W38,46:B5,22,23,32,33 -38 +38 {cleared} -5 -46 -38")
  expect circle.plies.map(ply => ply.step.move()?.to) == [38]
  expect moves_from("W:WK46:B15 +41 -46 +37 -41 +32 -37 -32 -15") == "46-32"
  expect moves_from("W:W28,46:B10,14,23 -28 +19 -23 9s +23 -14 -19 -46 -10 -23") == "28x19 14x23"
}

test "packing doesn't lose an exchange that leaves the same squares occupied until it's cleared" {
  exchange = "-30 +24 -35 +30 -24 +35 -30"
  rules = Rules { ..international(), capturing: :optional }
  shorthand = "B:WK15,16,35:B5,K25,K30,K44 {exchange} 20s -25 -35 -15 -16 -44 -5"
  expect reading_of(shorthand, rules).plies.size == 3
}

test "moves that return to an earlier position aren't lost" {
  wait = each("", "5s")
  expect moves_from("W:WK46:BK1 -46 +41 {wait} -1 +6 {wait} -41 +46 {wait} -6 +1")
    == "46-41 1-6 41-46 6-1"
}

test "play goes on after an illegal move that was let stand" {
  rest_of_game = "9s -16 +21 9s -35 +30 9s -11 +16 9s -40 +35"
  later = "16-21 35-30 11-16 40-35"
  expect moves_from("-34 +25 {rest_of_game}") == "(34-25) {later}"
  expect moves_from("-32 +28 9s -37 +32 {rest_of_game}") == "32-28 (37-32) {later}"
}

test "an illegal move is seen after a captured piece is straightened and left" {
  expect moves_from("W:W28,46:B1,23 -28 +19 -23 +23 9s -1 +8 9s -46 +41") == "28x19 (1-8) 46-41"
}

test "a capture that was passed over, or that took too few, is no move" {
  expect moves_from("-32 +28 -19 +23 -31 +27") == "32-28 19-23 (31-27)"
  expect moves_from("W:W28,46:B1,14,22,23 -28 +17 -22 9s -1 +6 9s -46 +41") == "(28x17) 1-6 46-41"
}

test "play goes on after the wrong piece is cleared, or one is lost" {
  rest_of_game = "9s -1 +6 9s -46 +41 9s -6 +11 9s -41 +36 9s -11 +16 9s"
  later = "1-6 46-41 6-11 41-36 11-16"
  expect moves_from("W:W28,46:B1,5,23 -28 +19 -23 -5 {rest_of_game}") == "28x19 (5) {later}"
  expect moves_from("W:W28,46:B1,5,23 -28 +19 -5 {rest_of_game}") == "28x19 (5) {later}"

  // Here the piece that was jumped goes on playing.
  expect moves_from("W:W28,46:B1,5,23 -28 +19 -5 9s -23 +14 -19 9s -46 +41 9s -14 +19")
    == "(28x19) 23x14 46-41 14-19"
}

test "two moves that are both taken back aren't listed" {
  expect moves_from("-32 +28 9s -19 +23 9s -23 +19 9s -28 +32 9s -34 +29") == "34-29"
}
